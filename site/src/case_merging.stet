// A form takes in another supervisor's save a row at a time, and asks about each row that both have
// changed. It doesn't know that a difference belongs to a sale and a feature, which are
// its *owners*.
import editing { Draft }
import ../../src/case_form { CaseForm, RangedDifference }

// After each change to the draft, this sees that an owner and its differences stay or go together.
pub view KeepRowsTogether(edit draft: Draft<CaseForm>, saved: CaseForm) {
  var earlier = version_of(@draft)
  var ever_saved = Set.of(saved.differences.map(it => it.id))
  live theirs = version_of(Draft.of(saved))

  task follow_changes {
    restart on @draft, saved

    await next_draw()  // A save comes into the draft just after the draw that shows it.
    var mine = version_of(@draft)
    put_back_owners(edit mine, @earlier, @theirs, @ever_saved)
    put_back_differences(edit mine, @earlier, @theirs, @ever_saved)
    renew_kept_rows(edit mine, @theirs, @ever_saved)

    // Any other difference without its owners isn't on the screen, where it could be mended.
    shown = copy mine
    mine.draft.differences.retain(row => shown.has_owners(row))
    if mine.draft != @draft { @draft = mine.draft }
    @earlier = version_of(@draft)
    for difference in saved.differences { @ever_saved.add(difference.id) }
  }
}

// A saved difference that one supervisor has changed is left behind when the other removes its
// owner. Their change is there once I've chosen it, so its owners come back too. Mine is there
// unasked, and putting its owners back has the form ask about them.
fn put_back_owners(edit mine: Version, earlier: Version, theirs: Version, ever_saved: Set<Int>) {
  for row in mine.draft.differences.filter(it => not mine.has_owners(it)) {
    difference = row.value() else continue
    if not is_finished(difference) { continue }
    if not ever_saved.has(difference.id) or earlier.has(row) == theirs.has(row) { continue }

    source = if theirs.has(row) { theirs.draft } else { earlier.draft }
    for i, sale in source.sales {
      if id_in(sale.id) == difference.sale_id and mine.sale_ids.add(difference.sale_id) {
        mine.draft.sales.insert(min(i, mine.draft.sales.size), sale)
      }
    }

    for i, feature in source.features {
      if id_in(feature.id) == difference.feature_id
          and mine.feature_ids.add(difference.feature_id) {
        mine.draft.features.insert(min(i, mine.draft.features.size), feature)
      }
    }
  }
}

fn put_back_differences(
  edit mine: Version,
  earlier: Version,
  theirs: Version,
  ever_saved: Set<Int>,
) {
  // An owner that has come from their version brings the differences that it has there.
  for i, row in theirs.draft.differences {
    if not earlier.has_owners(row) { mine.put_back(i, row) }
  }

  // One that they've removed, but that's still in mine, keeps those that it had.
  for i, row in earlier.draft.differences {
    if ever_saved.has(id_in(row.id)) and not theirs.has_owners(row) { mine.put_back(i, row) }
  }
}

fn is_finished(difference: RangedDifference) -> Bool {
  match (difference.low, difference.high) {
    (some(low), some(high)) => low <= high
    (low, high) => low is none and high is none
  }
}

// The form would ask about each difference that they removed with its owner. With a new id it
// counts as added, so the one answer about the owner decides.
fn renew_kept_rows(edit mine: Version, theirs: Version, ever_saved: Set<Int>) {
  for edit row in mine.draft.differences {
    id = id_in(row.id)
    if ever_saved.has(id) and not theirs.has_owners(row) {
      row.kept_id.set(id)
      row.id.set(Random.below(1 << 50))
    }
  }
}

// A draft, with the ids of its rows.
data Version {
  draft: Draft<CaseForm>,
  sale_ids: Set<Int>,
  feature_ids: Set<Int>,
  difference_ids: Set<Int>,
}

fn version_of(draft: Draft<CaseForm>) -> Version {
  Version {
    draft,
    sale_ids: Set.of(draft.sales.map(it => id_in(it.id))),
    feature_ids: Set.of(draft.features.map(it => id_in(it.id))),
    difference_ids: Set.of(draft.differences.map(it => id_in(it.id))),
  }
}

fn id_in(part: Draft<Int>) -> Int { part.value() else panic("an id is set as its row is added") }

fn Version.has(self, row: Draft<RangedDifference>) -> Bool { @difference_ids.has(id_in(row.id)) }

fn Version.has_owners(self, row: Draft<RangedDifference>) -> Bool {
  @sale_ids.has(id_in(row.sale_id)) and @feature_ids.has(id_in(row.feature_id))
}

fn Version.put_back(edit self, position: Int, row: Draft<RangedDifference>) {
  if @has_owners(row) and @difference_ids.add(id_in(row.id)) {
    @draft.differences.insert(min(position, @draft.differences.size), row)
  }
}
