// How an attempt is marked when its case asks for weights.
import ./dollars { Price }
import ./marking { Adjustment, Marking, mark, verdict_for }
import ./weights {
  Weight, WeightRange, can_total_100, is_least_value, is_most_value, least_value, most_value,
  weighted_value,
}

// The weight that a trainee gave one sale, and what the supervisor would accept.
pub data Weighting { weight: Weight, range: WeightRange }

// How many points the weight is above its range. It's negative for one that's below.
pub fn Weighting.error(self) -> Int {
  claim (result == 0) == (@range.low <= @weight <= @range.high)
  claim if @weight > @range.high { @weight - result == @range.high }
  claim if @weight < @range.low { @weight - result == @range.low }

  Int(@weight) - Int(@weight).clamp(@range.low, @range.high)
}

pub data WeightedSale { price: Price, adjustments: List<Adjustment>, weighting: Weighting }

pub fn mark_weighted(sales: [WeightedSale], large_error: Price) -> Marking {
  require sales.sum(it => Int(it.weighting.weight)) == 100
  require can_total_100(sales.map(it => it.weighting.range))

  ranges = sales.map(it => it.weighting.range)
  adjusted = sales.map(sale => sale.price + sale.adjustments.sum(it => Int(it.amount)))
  low_ends = sales.map(sale => sale.price + sale.adjustments.sum(it => Int(it.range.low)))
  high_ends = sales.map(sale => sale.price + sale.adjustments.sum(it => Int(it.range.high)))
  value = weighted_value(adjusted, sales.map(it => it.weighting.weight))
  (lowest, highest) = (least_value(low_ends, ranges), most_value(high_ends, ranges))
  rescued_from = if lowest <= value <= highest {
    nearest_miss(adjusted, ranges, lowest, highest)
  } else {
    none
  }

  weighting_score = sales.sum(it => it.weighting.error().abs())

  plain = mark(sales.map(it => it.price), sales.flat_map(it => it.adjustments), large_error)
  verdict = verdict_for(
    has_errors: plain.score > 0 or weighting_score > 0,
    is_above: value > highest,
    is_below: value < lowest,
    is_lucky: plain.cancels or rescued_from is not none,
  )

  Marking { ..plain, value, lowest, highest, verdict, weighting_score, rescued_from }
}

// If all acceptable weights give too high a value, or all too low a one, returns the nearest.
fn nearest_miss(prices: [Int], ranges: [WeightRange], lowest: Int, highest: Int) -> Int? {
  (least, most) = (least_value(prices, ranges), most_value(prices, ranges))
  if least > highest { least } else if most < lowest { most } else { none }
}
