fn ranges_of(ends: [(Weight, Weight)]) -> List<WeightRange> {
  ends.map(((low, high)) => WeightRange { low, high })
}

test "a weighted value is to the nearest dollar, with halves up" {
  expect weighted_value([309_000, 310_000, 355_000], [60, 30, 10]) == 313_900
  expect weighted_value([1, 0], [50, 50]) == 1 and weighted_value([1, 0], [49, 51]) == 0
  expect weighted_value([-1, 0], [50, 50]) == 0 and weighted_value([-1, 0], [51, 49]) == -1
}

test "the least leans on the cheapest sales and the most on the dearest, as far as allowed" {
  ranges = ranges_of([(50, 70), (20, 40), (0, 20)])
  expect least_value([308_000, 306_000, 350_000], ranges) == 307_200  // 60, 40 and 0
  expect most_value([310_000, 312_000, 360_000], ranges) == 320_600   // 50, 30 and 20
}

test "ranges allow some weights even if their ends total exactly 100" {
  expect can_total_100(ranges_of([(80, 90), (20, 40)]))
    and can_total_100(ranges_of([(0, 60), (0, 40)]))
  expect not can_total_100(ranges_of([(81, 90), (20, 40)]))
  expect not can_total_100(ranges_of([(0, 59), (0, 40)]))
}

// A sale's price, and a range that's drawn around a weight so that the three can total 100.
data Drawn { price: i16, below: Weight, above: Weight }

test "the least and the most are those of trying every weight" (
  drawn: [Drawn; 3],
  cuts: (Weight, Weight),
) {
  middles = [min(cuts.0, cuts.1), (cuts.0 - cuts.1).abs(), 100 - max(cuts.0, cuts.1)]
  ranges = List.filled_by(3, i => WeightRange {
    low: max(0, middles[i] - drawn[i].below),
    high: min(100, middles[i] + drawn[i].above),
  })

  prices = drawn.map(it => Int(it.price))
  var values = List<Int>()
  for first in Int(ranges[0].low)..=ranges[0].high {
    for second in Int(ranges[1].low)..=ranges[1].high {
      third = 100 - first - second
      if not (ranges[2].low <= third <= ranges[2].high) { continue }
      values.push((first * prices[0] + second * prices[1] + third * prices[2] + 50).floor_div(100))
    }
  }

  expect least_value(prices, ranges) == values.min() and most_value(prices, ranges) == values.max()
}
