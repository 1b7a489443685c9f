// Why favoring the cheapest sales gives the least value.
part of weights

// Each weight is in its range: at the top for a price below the pivot, and at the bottom for one
// above.
spec fn turns_at(pivot: Int, prices: [Int], ranges: [WeightRange], weights: [Weight]) -> Bool {
  weights.size == prices.size and ranges.size == prices.size and every i in 0..prices.size {
    ranges[i].low <= weights[i] <= ranges[i].high
      and (if prices[i] < pivot { weights[i] == ranges[i].high })
      and (if prices[i] > pivot { weights[i] == ranges[i].low })
  }
}

// A point can then only be taken from a sale that costs at most the pivot, and given to one that
// costs at least that. This is about the first `count` sales.
proof fn moving_weight_costs_more(
  pivot: Int,
  prices: [Int],
  ranges: [WeightRange],
  weights: [Weight],
  other: [Weight],
  count: Int,
) {
  require turns_at(pivot, prices, ranges, weights),
    are_acceptable(other, ranges),
    0 <= count <= prices.size
  claim range_list(0, count).sum(i => prices[i] * other[i])
      - range_list(0, count).sum(i => prices[i] * weights[i])
    >= pivot * (other[..count].sum(it => Int(it)) - weights[..count].sum(it => Int(it)))
  decreases count

  if count > 0 {
    last = count - 1
    moving_weight_costs_more(pivot, prices, ranges, weights, other, last)
    prove (prices[last] - pivot) * (other[last] - weights[last]) >= 0
  }
}

proof fn negating_prices(prices: [Int], negated: [Int], weights: [Weight], count: Int) {
  require negated == prices.map(price => -price), 0 <= count <= min(prices.size, weights.size)
  claim range_list(0, count).sum(i => negated[i] * weights[i])
    == -range_list(0, count).sum(i => prices[i] * weights[i])
  decreases count

  if count > 0 { negating_prices(prices, negated, weights, count - 1) }
}
