// How a group of adjustments went, such as everyone's for one garage.
import ../share/marking { Adjustment }

// `lows` and `highs` are dollars, and the rest are counts.
pub data Tally { below: Int = 0, inside: Int = 0, above: Int = 0, lows: Int = 0, highs: Int = 0 }

pub fn Tally.add(edit self, adjustment: Adjustment) {
  spec amount = adjustment.amount
  spec range = adjustment.range
  claim @below == old @below + (if amount < range.low { 1 } else { 0 })
  claim @inside == old @inside + (if range.low <= amount <= range.high { 1 } else { 0 })
  claim @above == old @above + (if amount > range.high { 1 } else { 0 })
  claim @lows == old @lows + max(0, range.low - amount)
  claim @highs == old @highs + max(0, amount - range.high)

  // No mistake makes up for an earlier one.
  claim @lows >= old @lows and @highs >= old @highs
  claim @lows + @highs == old @lows + old @highs + adjustment.error().abs()

  error = adjustment.error()
  if error < 0 {
    @below += 1
    @lows -= error
  } else if error > 0 {
    @above += 1
    @highs += error
  } else {
    @inside += 1
  }
}
