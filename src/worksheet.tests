import ./case_form
import ./fixtures { elm_street }

fn saved_amounts(entries: List<Entry>) -> List<(Int, Amount)> {
  work = to_work(Worksheet { entries }, case_form.sheet_of(elm_street()))
  work.amounts.map((id, amount) => (id, amount))
}

test "a zero is saved, but not a blank or an entry for a difference that the case doesn't have" {
  entries: List<Entry> = [
    Entry { id: 9, amount: 500 },
    Entry { id: 2, amount: 0 },
    Entry { id: 1, amount: none },
  ]
  expect saved_amounts(entries) == [(2, 0)]
}

test "of two entries for one difference, the later is saved" {
  expect saved_amounts([Entry { id: 1, amount: 5 }, Entry { id: 1, amount: 7 }]) == [(1, 7)]
  expect saved_amounts([Entry { id: 1, amount: 5 }, Entry { id: 1, amount: none }]).is_empty()
}
