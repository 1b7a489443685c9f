// How a group of adjustments went, such as everyone's for one garage.
import ../share/marking { Adjustment }

// `lows` and `highs` are dollars, or points for weights, and the rest are counts.
pub data Tally { below: Int = 0, inside: Int = 0, above: Int = 0, lows: Int = 0, highs: Int = 0 }

// Whether this is the tally of just these adjustments. The highs and the lows are added up apart.
pub spec fn Tally.is_of(self, adjustments: [Adjustment]) -> Bool {
  @below == adjustments.count(it => it.amount < it.range.low)
    and @inside == adjustments.count(it => it.range.low <= it.amount <= it.range.high)
    and @above == adjustments.count(it => it.amount > it.range.high)
    and @lows == adjustments.sum(it => max(0, it.range.low - it.amount))
    and @highs == adjustments.sum(it => max(0, it.amount - it.range.high))
}

pub fn Tally.add(edit self, adjustment: Adjustment) {
  spec amount = adjustment.amount
  spec range = adjustment.range
  claim @below == old @below + (if amount < range.low { 1 } else { 0 })
  claim @inside == old @inside + (if range.low <= amount <= range.high { 1 } else { 0 })
  claim @above == old @above + (if amount > range.high { 1 } else { 0 })
  claim @lows == old @lows + max(0, range.low - amount)
  claim @highs == old @highs + max(0, amount - range.high)

  // No mistake makes up for an earlier one.
  claim @lows >= old @lows and @highs >= old @highs
  claim @lows + @highs == old @lows + old @highs + adjustment.error().abs()

  error = adjustment.error()
  if error < 0 {
    @below += 1
    @lows -= error
  } else if error > 0 {
    @above += 1
    @highs += error
  } else {
    @inside += 1
  }
}

// The subtotals of some parts come to the total of all their items.
pub proof fn adds_up_in_parts<P: Exact, T: Exact>(
  parts: [P],
  items: fn(P) -> List<T>,
  amount: fn(T) -> Int,
  subtotal: fn(P) -> Int,
) {
  require every part in parts { subtotal(part) == items(part).sum(amount) }
  claim parts.flat_map(items).sum(amount) == parts.sum(subtotal)
}
