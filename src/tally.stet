// How a group of adjustments or weights went, such as everyone's for one garage. Each counts by its
// error, which is how far it's above its range, and is negative if it's below.

// `lows` and `highs` are dollars, or points for weights, and the rest are counts.
pub data Tally { below: Int = 0, inside: Int = 0, above: Int = 0, lows: Int = 0, highs: Int = 0 }

// Whether this is the tally of just these errors. The highs and the lows are added up apart.
pub spec fn Tally.is_of(self, errors: [Int]) -> Bool {
  @below == errors.count(it => it < 0)
    and @inside == errors.count(it => it == 0)
    and @above == errors.count(it => it > 0)
    and @lows == errors.sum(it => max(0, -it))
    and @highs == errors.sum(it => max(0, it))
}

pub fn Tally.add(edit self, error: Int) {
  claim @below == old @below + (if error < 0 { 1 } else { 0 })
  claim @inside == old @inside + (if error == 0 { 1 } else { 0 })
  claim @above == old @above + (if error > 0 { 1 } else { 0 })
  claim @lows == old @lows + max(0, -error)
  claim @highs == old @highs + max(0, error)

  if error < 0 {
    @below += 1
    @lows -= error
  } else if error > 0 {
    @above += 1
    @highs += error
  } else {
    @inside += 1
  }
}

// The subtotals of some parts come to the total of all their items.
pub proof fn adds_up_in_parts<P: Exact, T: Exact>(
  parts: [P],
  items: fn(P) -> List<T>,
  amount: fn(T) -> Int,
  subtotal: fn(P) -> Int,
) {
  require every part in parts { subtotal(part) == items(part).sum(amount) }
  claim parts.flat_map(items).sum(amount) == parts.sum(subtotal)
}
