// Leaning on some sales more than others. Each list here has an item for each sale, in one order.
part weights_lemmas

pub type Weight = Int where 0 <= it <= 100, "Enter a whole percent, from 0 to 100."

// Both ends are inside.
pub data WeightRange { low: Weight, high: Weight } where low <= high

pub spec fn are_acceptable(weights: [Weight], ranges: [WeightRange]) -> Bool {
  weights.size == ranges.size
    and weights.sum(it => Int(it)) == 100
    and every i in 0..ranges.size { ranges[i].low <= weights[i] <= ranges[i].high }
}

// Whether any weights in these ranges are acceptable.
pub fn can_total_100(ranges: [WeightRange]) -> Bool {
  ranges.sum(it => Int(it.low)) <= 100 <= ranges.sum(it => Int(it.high))
}

// A percent of a dollar is a cent.
pub spec fn weighted_cents(prices: [Int], weights: [Weight]) -> Int {
  range_list(0, min(prices.size, weights.size)).sum(i => prices[i] * weights[i])
}

pub spec fn weighted_dollars(prices: [Int], weights: [Weight]) -> Int {
  claim -50 < 100 * result - weighted_cents(prices, weights) <= 50

  (weighted_cents(prices, weights) + 50).floor_div(100)
}

// The weighted average of the prices, to the nearest dollar, with halves up.
pub fn weighted_value(prices: [Int], weights: [Weight]) -> Int {
  require weights.size == prices.size
  claim result == weighted_dollars(prices, weights)

  var cents = 0
  for i, price in prices {
    invariant cents == range_list(0, i).sum(j => prices[j] * weights[j])

    cents += price * weights[i]
  }

  (cents + 50).floor_div(100)
}

// Whether acceptable weights can give these prices that value, and no lower one.
pub spec fn is_least_value(value: Int, prices: [Int], ranges: [WeightRange]) -> Bool {
  (any weights: List<Weight> {
    are_acceptable(weights, ranges) and weighted_dollars(prices, weights) == value
  })
    and every weights: List<Weight> {
      if are_acceptable(weights, ranges) { weighted_dollars(prices, weights) >= value }
    }
}

pub spec fn is_most_value(value: Int, prices: [Int], ranges: [WeightRange]) -> Bool {
  (any weights: List<Weight> {
    are_acceptable(weights, ranges) and weighted_dollars(prices, weights) == value
  })
    and every weights: List<Weight> {
      if are_acceptable(weights, ranges) { weighted_dollars(prices, weights) <= value }
    }
}

pub fn least_value(prices: [Int], ranges: [WeightRange]) -> Int {
  require ranges.size == prices.size, can_total_100(ranges)
  claim is_least_value(result, prices, ranges)

  weighted_value(prices, favoring_the_cheapest(prices, ranges))
}

pub fn most_value(prices: [Int], ranges: [WeightRange]) -> Int {
  require ranges.size == prices.size, can_total_100(ranges)
  claim is_most_value(result, prices, ranges)

  negated = prices.map(price => -price)
  weights = favoring_the_cheapest(negated, ranges)
  prove every other: List<Weight> {
    weighted_cents(negated, other) == -weighted_cents(prices, other)
  } by {
    negating_prices(prices, negated, other, min(prices.size, other.size))
  }

  weighted_value(prices, weights)
}

// Each sale starts at its low end, and what's left of the 100 goes to the cheapest that have room.
fn favoring_the_cheapest(prices: [Int], ranges: [WeightRange]) -> List<Weight> {
  require ranges.size == prices.size, can_total_100(ranges)
  claim are_acceptable(result, ranges)
  claim every other: List<Weight> {
    if are_acceptable(other, ranges) {
      weighted_cents(prices, result) <= weighted_cents(prices, other)
    }
  }

  var weights = ranges.map(range => range.low)
  var left = 100 - ranges.sum(range => Int(range.low))
  spec var pivot = prices.min() else 0
  while left > 0 {
    invariant left >= 0 and weights.sum(it => Int(it)) + left == 100
    invariant turns_at(pivot, prices, ranges, weights)

    cheapest = cheapest_with_room(prices, ranges, weights) else panic("the high ends reach 100")
    extra = min(left, ranges[cheapest].high - weights[cheapest])
    weights[cheapest] += extra
    left -= extra
    spec pivot = prices[cheapest]
  }

  prove every other: List<Weight> {
    if are_acceptable(other, ranges) {
      weighted_cents(prices, weights) <= weighted_cents(prices, other)
    }
  } by {
    moving_weight_costs_more(pivot, prices, ranges, weights, other, prices.size)
  }

  weights
}

fn cheapest_with_room(prices: [Int], ranges: [WeightRange], weights: [Weight]) -> Int? {
  require ranges.size == prices.size, weights.size == prices.size
  claim is_cheapest_with_room(result, prices, ranges, weights)

  var cheapest: Int? = none
  for i, price in prices {
    invariant is_cheapest_with_room(cheapest, prices[..i], ranges, weights)

    if weights[i] >= ranges[i].high { continue }
    if cheapest is some(best) and prices[best] <= price { continue }
    cheapest = i
  }

  cheapest
}

spec fn is_cheapest_with_room(
  found: Int?,
  prices: [Int],
  ranges: [WeightRange],
  weights: [Weight],
) -> Bool {
  require prices.size <= ranges.size, prices.size <= weights.size

  match found {
    none => every i in 0..prices.size { weights[i] >= ranges[i].high }
    some(best) => 0 <= best < prices.size
      and weights[best] < ranges[best].high
      and every i in 0..prices.size { weights[i] >= ranges[i].high or prices[best] <= prices[i] }
  }
}

// No weight is negative, so raising a price never lowers the value.
pub proof fn rises_with_prices(lower: [Int], higher: [Int], weights: [Weight]) {
  require lower.size == weights.size, higher.size == weights.size
  require every i in 0..weights.size { lower[i] <= higher[i] }
  claim weighted_dollars(lower, weights) <= weighted_dollars(higher, weights)

  sum_le(range_list(0, weights.size), i => lower[i] * weights[i], i => higher[i] * weights[i])
}
