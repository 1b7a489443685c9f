// A form merges another supervisor's save a row at a time, and asks about each row that both have
// changed. It doesn't know that a difference belongs to a sale and a feature, its *owners*.
import editing { Draft }
import ../../src/case_form { CaseForm, RangedDifference }

// Sees that an owner and its differences stay or go together.
pub view KeepRowsTogether(edit draft: Draft<CaseForm>, saved: CaseForm) {
  // These are as they were before the latest change.
  var was_saved = saved
  var earlier = ids_in(@draft)
  live theirs = Draft.of(saved)

  task follow_changes {
    restart on @draft, saved

    if saved != @was_saved and @draft.value() != @was_saved {
      hold_removed_rows(edit @draft, ids_in(@theirs), @was_saved)
    }

    await next_draw()  // A save is merged just after the draw that shows it.
    var mine = copy @draft
    release_owners(edit mine)
    put_back_owners(edit mine, @theirs, @earlier, @was_saved)
    match_differences_to_owners(edit mine, @theirs, @earlier)
    (@was_saved, @earlier) = (saved, ids_in(mine))
    if mine != @draft { @draft = mine }
  }
}

// The merge would take away the differences of an owner that they've removed, or ask about each.
// With new ids those count as added, and stay for as long as the owner does.
fn hold_removed_rows(edit draft: Draft<CaseForm>, theirs: Ids, was_saved: CaseForm) {
  for edit row in draft.differences {
    was = was_saved.differences.first_where(it => (it.id, 0) == key_of(row)) else continue
    if theirs.has_owners(row) { continue }

    is_reworked = row.value() is some(difference) and difference != was and is_finished(difference)
    row.disguise.set(1 + Random.below(1 << 50))
    if not is_reworked { continue }

    // The form only asks about an owner whose own fields have changed, so this marks one of them.
    for edit sale in draft.sales {
      if id_in(sale.id) == was.sale_id and not theirs.sales.has(was.sale_id) {
        editing.enter_invalid(edit sale.address, Text(sale.address.text()))
      }
    }

    for edit feature in draft.features {
      if id_in(feature.id) == was.feature_id and not theirs.features.has(was.feature_id) {
        editing.enter_invalid(edit feature.name, Text(feature.name.text()))
      }
    }
  }
}

fn is_finished(difference: RangedDifference) -> Bool {
  match (difference.low, difference.high) {
    (some(low), some(high)) => low <= high
    (low, high) => low is none and high is none
  }
}

// Takes those marks off again.
fn release_owners(edit draft: Draft<CaseForm>) {
  for edit sale in draft.sales {
    if sale.address.value() is none { editing.enter(edit sale.address, Text(sale.address.text())) }
  }

  for edit feature in draft.features {
    if feature.name.value() is none { editing.enter(edit feature.name, Text(feature.name.text())) }
  }
}

// A difference that "Use theirs" has just brought in needs its owners. One that's new in their save
// has come unasked, and doesn't undo a removal.
fn put_back_owners(
  edit mine: Draft<CaseForm>,
  theirs: Draft<CaseForm>,
  earlier: Ids,
  was_saved: CaseForm,
) {
  ids = ids_in(mine)
  chosen = was_saved.differences.filter(
    it => ids.differences.has((it.id, 0)) and not earlier.differences.has((it.id, 0))
  )
  for i, sale in theirs.sales {
    id = id_in(sale.id)
    if chosen.any(it => it.sale_id == id) and not ids.sales.has(id) {
      mine.sales.insert(min(i, mine.sales.size), sale)
    }
  }

  for i, feature in theirs.features {
    id = id_in(feature.id)
    if chosen.any(it => it.feature_id == id) and not ids.features.has(id) {
      mine.features.insert(min(i, mine.features.size), feature)
    }
  }
}

fn match_differences_to_owners(edit mine: Draft<CaseForm>, theirs: Draft<CaseForm>, earlier: Ids) {
  ids = ids_in(mine)

  // An owner that has just come from their version brings the differences that it has there.
  for i, row in theirs.differences {
    if not earlier.has_owners(row) and not ids.differences.has(key_of(row)) {
      mine.differences.insert(min(i, mine.differences.size), row)
    }
  }

  // A difference without its owners isn't on the screen, so a slip in it couldn't be mended.
  mine.differences.retain(row => ids.has_owners(row))
}

data Ids { sales: Set<Int>, features: Set<Int>, differences: Set<(Int, Int)> }

fn ids_in(draft: Draft<CaseForm>) -> Ids {
  Ids {
    sales: Set.of(draft.sales.map(it => id_in(it.id))),
    features: Set.of(draft.features.map(it => id_in(it.id))),
    differences: Set.of(draft.differences.map(key_of)),
  }
}

fn id_in(part: Draft<Int>) -> Int { part.value() else panic("an id is set as its row is added") }

fn Ids.has_owners(self, row: Draft<RangedDifference>) -> Bool {
  @sales.has(id_in(row.sale_id)) and @features.has(id_in(row.feature_id))
}

fn key_of(row: Draft<RangedDifference>) -> (Int, Int) { (id_in(row.id), id_in(row.disguise)) }
