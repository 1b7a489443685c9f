// Keeps a sale or a feature together with its differences when two supervisors' edits meet.
//
// Stet's form merges the other's save a row at a time, and asks about each row that both have
// changed. It can't be told that a difference belongs to a sale and a feature, its *owners*. That
// takes three tricks, in this order:
//
// 1. *The disguise.* If they've removed an owner, the merge would take away its differences, or ask
//    about each, even though the owner may be kept. A row with a new key counts as one that was
//    added here, so the merge leaves it alone. It's still saved under its own id.
// 2. *The flag.* The form only asks about an owner whose own fields have changed. So if just one of
//    its differences has, the owner's name is marked invalid, which counts as a change.
// 3. *The straddle.* The form merges just after the draw that shows a save, and may ask at once. So
//    one task does 1 and 2 before that draw, and waits for it. Then it takes the flags off, and has
//    the differences follow their owners.
//
// If an upgrade of Stet breaks editing_together.tests, check that timing first.
import editing { Draft }
import ../../share/range_ends { flaw_in }
import ../../share/sheet { Label }
import ../../src/case_form { CaseForm, RangedDifference }

pub view KeepRowsTogether(edit draft: Draft<CaseForm>, saved: CaseForm) {
  // The saved case and the draft's rows, as they were when the task last finished.
  var previous_save = saved
  var my_previous_rows = rows_in(@draft)
  live theirs = Draft.of(saved)

  // Answering a question changes only the draft, so this follows that too.
  task straddle_the_merge {
    restart on @draft, saved

    if saved != @previous_save and @draft.value() != @previous_save {
      disguise_and_flag(edit @draft, rows_in(@theirs), @previous_save)
    }

    await next_draw()
    var mine = copy @draft
    remove_flags(edit mine)
    put_back_owners(edit mine, @theirs, @my_previous_rows, @previous_save)
    match_differences_to_owners(edit mine, @theirs, @my_previous_rows)
    (@previous_save, @my_previous_rows) = (saved, rows_in(mine))
    if mine != @draft { @draft = mine }
  }
}

// ## Before the merge

fn disguise_and_flag(edit mine: Draft<CaseForm>, their_rows: Rows, previous_save: CaseForm) {
  var to_flag = List<Owner>()
  for edit row in mine.differences {
    removed = owners_of(row).filter(owner => not their_rows.owners.has(owner))
    if removed.is_empty() { continue }

    was = previous_save.differences.first_where(it => saved_key(it) == key_of(row)) else continue
    if row.value() is some(now) and now != was and flaw_in(now.low, now.high) is none {
      to_flag.extend(removed)
    }

    row.disguise.set(1 + Random.below(1 << 50))
  }

  for owner in to_flag {
    if edit name_of(edit mine, owner) is some(name) {
      editing.enter_invalid(edit name, Text(name.text()))
    }
  }
}

// ## After the merge

// A name that really doesn't fit is still refused when it's entered again.
fn remove_flags(edit mine: Draft<CaseForm>) {
  for owner, _ in rows_in(mine).owners {
    if edit name_of(edit mine, owner) is some(name) and name.value() is none {
      editing.enter(edit name, Text(name.text()))
    }
  }
}

// A difference that "Use theirs" has just brought in needs its owners. One that's new in their save
// has come unasked, and doesn't undo a removal.
fn put_back_owners(
  edit mine: Draft<CaseForm>,
  theirs: Draft<CaseForm>,
  my_previous_rows: Rows,
  previous_save: CaseForm,
) {
  my_rows = rows_in(mine)
  needed = previous_save.differences
    .filter(it => my_rows.differences.has(saved_key(it)))
    .filter(it => not my_previous_rows.differences.has(saved_key(it)))
    .flat_map(it => [Owner.sale(it.sale_id), Owner.feature(it.feature_id)])
  for owner, i in rows_in(theirs).owners {
    if not needed.has(owner) or my_rows.owners.has(owner) { continue }
    match owner {
      :sale(_) => mine.sales.insert(min(i, mine.sales.size), theirs.sales[i])
      :feature(_) => mine.features.insert(min(i, mine.features.size), theirs.features[i])
    }
  }
}

fn match_differences_to_owners(
  edit mine: Draft<CaseForm>,
  theirs: Draft<CaseForm>,
  my_previous_rows: Rows,
) {
  my_rows = rows_in(mine)

  // An owner that has just come from their version brings the differences that it has there.
  for i, row in theirs.differences {
    if not my_previous_rows.has_owners(row) and not my_rows.differences.has(key_of(row)) {
      mine.differences.insert(min(i, mine.differences.size), row)
    }
  }

  // A difference without its owners isn't on the screen, so a slip in it couldn't be mended.
  mine.differences.retain(row => my_rows.has_owners(row))
}

// ## Telling rows apart

type Owner = sale(id: Int) | feature(id: Int)

// A difference's id, and its disguise.
type RowKey = (Int, Int)

// Which rows a draft has. Each owner is with its position among the sales or the features.
data Rows { owners: Map<Owner, Int>, differences: Set<RowKey> }

fn rows_in(draft: Draft<CaseForm>) -> Rows {
  var owners = Map<Owner, Int>()
  for position, sale in draft.sales { owners[:sale(id_in(sale.id))] = position }
  for position, feature in draft.features { owners[:feature(id_in(feature.id))] = position }
  Rows { owners, differences: Set.of(draft.differences.map(key_of)) }
}

fn Rows.has_owners(self, row: Draft<RangedDifference>) -> Bool {
  owners_of(row).all(owner => @owners.has(owner))
}

fn owners_of(row: Draft<RangedDifference>) -> [Owner; 2] {
  [:sale(id_in(row.sale_id)), :feature(id_in(row.feature_id))]
}

fn name_of(draft: Draft<CaseForm>, owner: Owner) -> edit Draft<Label>? {
  match owner {
    :sale(id) => draft.sales[try draft.sales.find_where(it => id_in(it.id) == id)].address
    :feature(id) => draft.features[try draft.features.find_where(it => id_in(it.id) == id)].name
  }
}

fn key_of(row: Draft<RangedDifference>) -> RowKey { (id_in(row.id), id_in(row.disguise)) }
fn saved_key(difference: RangedDifference) -> RowKey { (difference.id, difference.disguise) }
fn id_in(part: Draft<Int>) -> Int { part.value() else panic("an id is set as its row is added") }
