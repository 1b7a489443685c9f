// Leaning on some sales more than others. Each list here has an item for each sale, in one order.

pub type Weight = Int where 0 <= it <= 100, "Enter a whole percent, from 0 to 100."

// Both ends are inside.
pub data WeightRange { low: Weight, high: Weight } where low <= high

pub spec fn are_acceptable(weights: [Weight], ranges: [WeightRange]) -> Bool {
  weights.size == ranges.size
    and weights.sum(it => Int(it)) == 100
    and every i in 0..ranges.size { ranges[i].low <= weights[i] <= ranges[i].high }
}

// Whether any weights in these ranges are acceptable.
pub fn can_total_100(ranges: [WeightRange]) -> Bool {
  ranges.sum(it => Int(it.low)) <= 100 <= ranges.sum(it => Int(it.high))
}

// A percent of a dollar is a cent.
pub spec fn weighted_cents(prices: [Int], weights: [Weight]) -> Int {
  range_list(0, min(prices.size, weights.size)).sum(i => prices[i] * weights[i])
}

// The weighted average of the prices, to the nearest dollar, with halves up.
pub fn weighted_value(prices: [Int], weights: [Weight]) -> Int {
  require weights.size == prices.size
  claim -50 < 100 * result - weighted_cents(prices, weights) <= 50

  var cents = 0
  for i, price in prices {
    invariant cents == range_list(0, i).sum(j => prices[j] * weights[j])

    cents += price * weights[i]
  }

  (cents + 50).floor_div(100)
}

// Whether acceptable weights can give these prices that value, and no lower one.
pub spec fn is_least_value(value: Int, prices: [Int], ranges: [WeightRange]) -> Bool {
  (any weights: List<Weight> {
    are_acceptable(weights, ranges) and weighted_value(prices, weights) == value
  })
    and every weights: List<Weight> {
      if are_acceptable(weights, ranges) { weighted_value(prices, weights) >= value }
    }
}

pub spec fn is_most_value(value: Int, prices: [Int], ranges: [WeightRange]) -> Bool {
  (any weights: List<Weight> {
    are_acceptable(weights, ranges) and weighted_value(prices, weights) == value
  })
    and every weights: List<Weight> {
      if are_acceptable(weights, ranges) { weighted_value(prices, weights) <= value }
    }
}

pub fn least_value(prices: [Int], ranges: [WeightRange]) -> Int {
  require ranges.size == prices.size, can_total_100(ranges)
  claim is_least_value(result, prices, ranges)

  weighted_value(prices, favoring_the_cheapest(prices, ranges))
}

pub fn most_value(prices: [Int], ranges: [WeightRange]) -> Int {
  require ranges.size == prices.size, can_total_100(ranges)
  claim is_most_value(result, prices, ranges)

  weighted_value(prices, favoring_the_cheapest(prices.map(price => -price), ranges))
}

// Each sale starts at its low end, and what's left of the 100 goes to the cheapest that have room.
fn favoring_the_cheapest(prices: [Int], ranges: [WeightRange]) -> List<Weight> {
  require ranges.size == prices.size, can_total_100(ranges)

  var weights = ranges.map(range => range.low)
  var left = 100 - ranges.sum(range => Int(range.low))
  while left > 0 {
    cheapest = cheapest_with_room(prices, ranges, weights) else panic("the high ends reach 100")
    extra = min(left, ranges[cheapest].high - weights[cheapest])
    weights[cheapest] += extra
    left -= extra
  }

  weights
}

fn cheapest_with_room(prices: [Int], ranges: [WeightRange], weights: [Weight]) -> Int? {
  var cheapest: Int? = none
  for i, price in prices {
    if weights[i] >= ranges[i].high { continue }
    if cheapest is some(best) and prices[best] <= price { continue }
    cheapest = i
  }

  cheapest
}
