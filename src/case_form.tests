import ./fixtures { elm_street, maple_court }

test "a range has both ends, in order, or neither" {
  var form = elm_street()
  form.differences[1].high = -6_001
  expect answers_of(form) fails e and e.field == "differences[1].high"
  form.differences[1].high = -6_000
  expect answers_of(form).ranges.get(2) == Range { low: -6_000, high: -6_000 }
  form.differences[1].high = none
  expect answers_of(form) fails e and e.message.contains("both ends")
  form.differences[1].low = none
  expect answers_of(form).ranges.keys() == [1, 3, 4]
}

test "so does a weight range" {
  var form = maple_court()
  form.sales[1].high = 19
  expect answers_of(form) fails e and e.field == "sales[1].high" and e.message.contains("below")
  form.sales[1].high = 20
  expect answers_of(form).weight_ranges.get(21) == WeightRange { low: 20, high: 20 }
  form.sales[1].low = none
  expect answers_of(form) fails e and e.message.contains("both ends")
  form.sales[1].high = none
  expect answers_of(form).weight_ranges.keys() == [20, 22]
}

test "a difference goes with its sale or its feature" {
  var form = elm_street()
  _ = form.sales.remove(0)
  _ = form.features.remove(2)
  expect sheet_of(form).differences.map(it => it.id) == [3]
  expect answers_of(form).ranges.keys() == [3]
}

test "a difference that was kept is saved under the id that it had" {
  var form = elm_street()
  form.differences[1].disguise = 99
  expect join(sheet_of(form), answers_of(form)) == elm_street()
}

test "nothing is in a case twice" {
  var form = elm_street()
  match each(0..5) {
    0 => form.sales.push(form.sales[0])
    1 => form.features.push(form.features[0])
    2 => form.differences[1].id = 1
    3 => (form.differences[1].id, form.differences[1].disguise) = (1, 99)
    else => form.differences[1].feature_id = 10
  }

  expect sheet_of(form) fails e and e.message.contains("twice")
}

test "a seventh sale is refused" {
  var form = elm_street()
  for id in 0..4 {
    form.sales.push(RangedSale { id, address: "Elsewhere", price: 1 })
  }

  expect sheet_of(form).sales.size == 6
  form.sales.push(RangedSale { id: 4, address: "Elsewhere", price: 1 })
  expect sheet_of(form) fails e and e.message.contains("up to 6 sales")
}

test "a twenty-sixth feature is refused" {
  var form = elm_street()
  for id in 100..122 {
    form.features.push(Feature { id, name: "View", detail: "None" })
  }

  expect sheet_of(form).features.size == 25
  form.features.push(Feature { id: 122, name: "View", detail: "None" })
  expect sheet_of(form) fails e and e.message.contains("25 features")
}
