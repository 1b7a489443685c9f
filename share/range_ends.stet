// Whether what's typed for a range, of dollars or of weights, can be saved in a draft.

pub table Flaw | message: Str {
  one_end      | "Give both ends of the range, or neither for now."
  backward     | "The highest can't be below the lowest."
}

// Returns none for a range that's finished, or that's left blank at both ends for now.
pub fn flaw_in(lowest: Int?, highest: Int?) -> Flaw? {
  match (lowest, highest) {
    (none, none) => none
    (some(low), some(high)) => if low <= high { none } else { :backward }
    else => :one_end
  }
}

expect flaw_in(none, none) is none and flaw_in(-5, -5) is none and flaw_in(-5, 5) is none
expect flaw_in(5, 4) == Flaw.backward
expect flaw_in(0, none) == Flaw.one_end and flaw_in(none, 0) == Flaw.one_end
