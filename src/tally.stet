// How a group of adjustments went, such as everyone's for one garage.
import ../share/marking { Adjustment }

// `lows` and `highs` are dollars, and the rest are counts.
pub data Tally { below: Int = 0, inside: Int = 0, above: Int = 0, lows: Int = 0, highs: Int = 0 }

pub fn Tally.add(edit self, adjustment: Adjustment) {
  error = adjustment.error()
  if error < 0 {
    @below += 1
    @lows -= error
  } else if error > 0 {
    @above += 1
    @highs += error
  } else {
    @inside += 1
  }
}
