// How an attempt is marked when its case asks for weights.
import ./dollars { Price }
import ./marking { Adjustment, Marking, mark, verdict_for }
import ./weights {
  Weight, WeightRange, are_acceptable, can_total_100, is_least_value, is_most_value, least_value,
  most_value, rises_with_prices, weighted_dollars, weighted_value,
}

// The weight that a trainee gave one sale, and what the supervisor would accept.
pub data Weighting { weight: Weight, range: WeightRange }

// How many points the weight is above its range. It's negative for one that's below.
pub fn Weighting.error(self) -> Int {
  claim (result == 0) == (@range.low <= @weight <= @range.high)
  claim if @weight > @range.high { @weight - result == @range.high }
  claim if @weight < @range.low { @weight - result == @range.low }

  Int(@weight) - Int(@weight).clamp(@range.low, @range.high)
}

pub data WeightedSale { price: Price, adjustments: List<Adjustment>, weighting: Weighting }

pub fn mark_weighted(sales: [WeightedSale], large_error: Price) -> Marking {
  require sales.sum(it => Int(it.weighting.weight)) == 100
  require can_total_100(sales.map(it => it.weighting.range))
  claim are_values_of(sales, result.value, result.lowest, result.highest, result.rescued_from)
  claim result.weighting_score == sales.sum(it => it.weighting.error().abs())

  // No choice of weights changes the dollar score.
  spec adjustments = sales.flat_map(it => it.adjustments)
  claim result.highs == adjustments.sum(it => max(0, it.amount - it.range.high))
  claim result.lows == adjustments.sum(it => max(0, it.range.low - it.amount))
  claim result.score == adjustments.sum(it => it.error().abs())
  claim result.cancels == (result.highs >= large_error and result.lows >= large_error)

  spec is_believable = result.lowest <= result.value <= result.highest
  claim (result.verdict == :too_high) == (result.value > result.highest)
  claim (result.verdict == :too_low) == (result.value < result.lowest)
  claim (result.verdict == :wrong_reasons)
    == (is_believable and (result.cancels or result.rescued_from is not none))

  // No mistake is hidden by another, and nobody is faulted who made none.
  claim (result.verdict == :right_reasons) == is_faultless(sales)
  claim if is_faultless(sales) { is_believable }

  Values { value, lowest, highest, rescued_from } = values_of(sales)
  plain = mark(sales.map(it => it.price), sales.flat_map(it => it.adjustments), large_error)
  weighting_score = sales.sum(it => it.weighting.error().abs())
  prove (plain.score == 0) == every sale in sales { sale.is_adjusted_in_range() }
  prove (weighting_score == 0) == every sale in sales { sale.weighting.error() == 0 }
  verdict = verdict_for(
    has_errors: plain.score > 0 or weighting_score > 0,
    is_above: value > highest,
    is_below: value < lowest,
    is_lucky: plain.cancels or rescued_from is not none,
  )

  Marking { ..plain, value, lowest, highest, verdict, weighting_score, rescued_from }
}

// These are as in a Marking.
data Values { value: Int, lowest: Int, highest: Int, rescued_from: Int? }

fn values_of(sales: [WeightedSale]) -> Values {
  require sales.sum(it => Int(it.weighting.weight)) == 100
  require can_total_100(sales.map(it => it.weighting.range))
  claim are_values_of(sales, result.value, result.lowest, result.highest, result.rescued_from)
  claim result.lowest <= result.highest
  claim if is_faultless(sales) {
    result.lowest <= result.value <= result.highest and result.rescued_from is none
  }

  ranges = sales.map(it => it.weighting.range)
  percents = sales.map(it => it.weighting.weight)
  adjusted = sales.map(sale => sale.price + sale.adjustments.sum(it => Int(it.amount)))
  low_ends = sales.map(sale => sale.price + sale.adjustments.sum(it => Int(it.range.low)))
  high_ends = sales.map(sale => sale.price + sale.adjustments.sum(it => Int(it.range.high)))
  prove identical(adjusted, sales.map(it => it.adjusted()))
  prove identical(low_ends, sales.map(it => it.at_low_ends()))
  prove identical(high_ends, sales.map(it => it.at_high_ends()))
  value = weighted_value(adjusted, percents)
  (lowest, highest) = (least_value(low_ends, ranges), most_value(high_ends, ranges))
  prove every other: List<Weight> {
    if are_acceptable(other, ranges) { weighted_dollars(low_ends, other) <= highest }
  } by {
    prove every sale in sales { sale.at_low_ends() <= sale.at_high_ends() }
    rises_with_prices(low_ends, high_ends, other)
  }

  prove if is_faultless(sales) { are_acceptable(percents, ranges) }
  prove if is_faultless(sales) { lowest <= value <= highest } by {
    prove every sale in sales { sale.at_low_ends() <= sale.adjusted() <= sale.at_high_ends() }
    rises_with_prices(low_ends, adjusted, percents)
    rises_with_prices(adjusted, high_ends, percents)
  }

  is_believable = lowest <= value <= highest
  rescued_from = if is_believable { nearest_miss(adjusted, ranges, lowest, highest) } else { none }
  Values { value, lowest, highest, rescued_from }
}

// If all acceptable weights give too high a value, or all too low a one, returns the nearest.
fn nearest_miss(prices: [Int], ranges: [WeightRange], lowest: Int, highest: Int) -> Int? {
  require ranges.size == prices.size, can_total_100(ranges)
  claim is_nearest_miss(result, prices, ranges, lowest, highest)

  (least, most) = (least_value(prices, ranges), most_value(prices, ranges))
  if least > highest { least } else if most < lowest { most } else { none }
}

// ## What the values should be
// These call none of the code above.

pub spec fn WeightedSale.adjusted(self) -> Int { @price + @adjustments.sum(it => Int(it.amount)) }
spec fn WeightedSale.at_low_ends(self) -> Int { @price + @adjustments.sum(it => Int(it.range.low)) }

spec fn WeightedSale.at_high_ends(self) -> Int {
  @price + @adjustments.sum(it => Int(it.range.high))
}

spec fn WeightedSale.is_adjusted_in_range(self) -> Bool {
  every it in @adjustments { it.range.low <= it.amount <= it.range.high }
}

spec fn is_faultless(sales: [WeightedSale]) -> Bool {
  every sale in sales {
    sale.is_adjusted_in_range()
      and sale.weighting.range.low <= sale.weighting.weight <= sale.weighting.range.high
  }
}

spec fn are_values_of(
  sales: [WeightedSale],
  value: Int,
  lowest: Int,
  highest: Int,
  rescued_from: Int?,
) -> Bool {
  ranges = sales.map(it => it.weighting.range)
  adjusted = sales.map(it => it.adjusted())
  value == weighted_dollars(adjusted, sales.map(it => it.weighting.weight))
    and is_least_value(lowest, sales.map(it => it.at_low_ends()), ranges)
    and is_most_value(highest, sales.map(it => it.at_high_ends()), ranges)
    and if lowest <= value <= highest {
      is_nearest_miss(rescued_from, adjusted, ranges, lowest, highest)
    } else {
      rescued_from is none
    }
}

spec fn is_nearest_miss(
  found: Int?,
  prices: [Int],
  ranges: [WeightRange],
  lowest: Int,
  highest: Int,
) -> Bool {
  match found {
    some(value) => (value > highest and is_least_value(value, prices, ranges))
      or (value < lowest and is_most_value(value, prices, ranges))
    none => (any percents: List<Weight> {
      are_acceptable(percents, ranges) and weighted_dollars(prices, percents) <= highest
    })
      and any percents: List<Weight> {
        are_acceptable(percents, ranges) and weighted_dollars(prices, percents) >= lowest
      }
  }
}
