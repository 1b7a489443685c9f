import ./case_form
import ./fixtures { elm_street, maple_court }

fn saved_amounts(entries: List<Entry>) -> List<(Int, Amount)> {
  work = to_work(Worksheet { entries }, case_form.sheet_of(elm_street()))
  work.amounts.map((id, amount) => (id, amount))
}

test "a zero is saved, but not a blank or an entry for a difference that the case doesn't have" {
  entries: List<Entry> = [
    Entry { id: 9, amount: 500 },
    Entry { id: 2, amount: 0 },
    Entry { id: 1, amount: none },
  ]
  expect saved_amounts(entries) == [(2, 0)]
}

test "of two entries for one difference, the later is saved" {
  expect saved_amounts([Entry { id: 1, amount: 5 }, Entry { id: 1, amount: 7 }]) == [(1, 7)]
  expect saved_amounts([Entry { id: 1, amount: 5 }, Entry { id: 1, amount: none }]).is_empty()
}

test "a weight is saved only for a sale that the case has, and only if it asks" {
  sheet = Sheet { ..case_form.sheet_of(maple_court()), asks_for_weights: each(true, false) }
  weights: List<WeightEntry> = [
    WeightEntry { id: 99, weight: 50 },
    WeightEntry { id: 22, weight: 0 },
    WeightEntry { id: 21, weight: none },
  ]
  saved = to_work(Worksheet { entries: [], weights }, sheet).weights
  expect saved.map((id, weight) => (id, weight))
    == (if sheet.asks_for_weights { [(22, 0)] } else { [] })
}
