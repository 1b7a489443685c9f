// How an attempt is marked. The ranges are passed in, so nothing here is secret.
import ./dollars { Amount, Price, Range }

// What a trainee entered for one difference, and what the supervisor would accept.
pub data Adjustment { amount: Amount, range: Range }

// How far the amount is above its range. It's negative for one that's below.
pub fn Adjustment.error(self) -> Int {
  claim (result == 0) == (@range.low <= @amount <= @range.high)
  claim if @amount > @range.high { @amount - result == @range.high }
  claim if @amount < @range.low { @amount - result == @range.low }

  Int(@amount) - Int(@amount).clamp(@range.low, @range.high)
}

// The value that some sales point to: the average of their prices once `net_adjustment` has been
// added, to the nearest dollar.
pub fn indicated_value(prices: [Price], net_adjustment: Int) -> Int {
  require prices.size > 0
  claim is_nearest_average(result, prices, net_adjustment)

  adjusted_total = prices.sum(price => Int(price)) + net_adjustment
  (2 * adjusted_total + prices.size).floor_div(2 * prices.size)
}

pub spec fn is_nearest_average(value: Int, prices: [Price], net_adjustment: Int) -> Bool {
  total = prices.sum(price => Int(price)) + net_adjustment
  gap = value * prices.size - total
  2 * gap <= prices.size and 2 * gap > -prices.size
}

pub table Verdict | label: Str {
  right_reasons   | "Right for the right reasons"
  believable      | "Believable, with errors"
  wrong_reasons   | "Right for the wrong reasons"
  too_high        | "Too high"
  too_low         | "Too low"
}

pub data Marking {
  value: Int,

  // The least and the most that the value could be with everything in its range.
  // believable_values.stet works out the same for a case's own screen.
  lowest: Int,
  highest: Int,

  // The distances above the ranges, and those below them, each added up.
  highs: Int,
  lows: Int,
  score: Int,
  verdict: Verdict,

  // Whether the highs and the lows each add up to a large error, whatever the value is.
  cancels: Bool,

  // The points by which the weights are outside their ranges, if the case asks for weights.
  weighting_score: Int? = none,

  // If the weights rescued a believable value, the nearest that acceptable ones would have given.
  rescued_from: Int? = none,
}

// Marks the adjustments to these sales, which may be all of a case's or just one.
pub fn mark(prices: [Price], adjustments: [Adjustment], large_error: Price) -> Marking {
  require prices.size > 0
  claim is_nearest_average(result.value, prices, adjustments.sum(it => Int(it.amount)))
  claim is_nearest_average(result.lowest, prices, adjustments.sum(it => Int(it.range.low)))
  claim is_nearest_average(result.highest, prices, adjustments.sum(it => Int(it.range.high)))
  claim result.highs == adjustments.sum(it => max(0, it.amount - it.range.high))
  claim result.lows == adjustments.sum(it => max(0, it.range.low - it.amount))
  claim result.score == adjustments.sum(it => it.error().abs())
  claim result.score == result.highs + result.lows
  claim result.weighting_score is none and result.rescued_from is none
  claim result.cancels == (result.highs >= large_error and result.lows >= large_error)
  claim (result.verdict == :too_high) == (result.value > result.highest)
  claim (result.verdict == :too_low) == (result.value < result.lowest)
  claim (result.verdict == :wrong_reasons)
    == (result.lowest <= result.value <= result.highest
      and result.highs >= large_error
      and result.lows >= large_error)

  // No mistake is hidden by another, and nobody is faulted who made none.
  spec is_faultless = every it in adjustments { it.range.low <= it.amount <= it.range.high }
  claim every it in adjustments { result.score >= it.error().abs() }
  claim (result.score == 0) == is_faultless
  claim (result.verdict == :right_reasons) == is_faultless
  claim if is_faultless { result.lowest <= result.value <= result.highest }
  claim every over in adjustments {
    every under in adjustments {
      if over.error() >= large_error and -under.error() >= large_error { result.cancels }
    }
  }

  value = indicated_value(prices, adjustments.sum(it => Int(it.amount)))
  lowest = indicated_value(prices, adjustments.sum(it => Int(it.range.low)))
  highest = indicated_value(prices, adjustments.sum(it => Int(it.range.high)))
  highs = adjustments.sum(it => max(0, it.error()))
  lows = adjustments.sum(it => max(0, -it.error()))
  score = highs + lows
  cancels = min(highs, lows) >= large_error
  verdict = verdict_for(
    has_errors: score > 0,
    is_above: value > highest,
    is_below: value < lowest,
    is_lucky: cancels,
  )

  Marking { value, lowest, highest, highs, lows, score, verdict, cancels }
}

pub table verdict_for(has_errors: Bool, is_above: Bool, is_below: Bool, is_lucky: Bool) -> Verdict {
  false | _    | _    | _     => :right_reasons
  _     | true | _    | _     => :too_high
  _     | _    | true | _     => :too_low
  _     | _    | _    | true  => :wrong_reasons
  _     | _    | _    | false => :believable
}
