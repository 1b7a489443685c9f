import ./sheet { Difference, Feature }

fn two_sales(asks_for_weights: Bool) -> Sheet {
  Sheet {
    title: "Two sales",
    address: "1 Elm St",
    asks_for_weights,
    features: [Feature { id: 10, name: "Garage", detail: "2-car" }],
    sales: [
      Sale { id: 20, address: "2 Oak Ave", price: 300_000 },
      Sale { id: 21, address: "3 Pine Rd", price: 320_000 },
    ],
    differences: [
      Difference { id: 1, sale_id: 20, feature_id: 10, detail: "1-car" },
      Difference { id: 2, sale_id: 21, feature_id: 10, detail: "3-car" },
    ],
  }
}

test "a blank amount counts as 0" {
  var amounts = Map<Int, Int>()
  amounts[1] = 9_000
  expect value_so_far(two_sales(false), amounts, []) == 314_500
  expect value_so_far(two_sales(true), amounts, [60, 40]) == 313_400
}

test "there's no value until every sale has a weight, and they total 100" {
  percents: List<Weight> = each([], [100], [60, 39], [60, 41])
  expect value_so_far(two_sales(true), Map(), percents) is none
}
