// Sums of money. Appraisers work in whole dollars.

pub type Price = Int where 1 <= it <= 999_999_999, "Enter whole dollars, from $1 to $999,999,999."

// What's added to a sale's price. It's negative if it's taken off.
pub type Amount = Int
  where -999_999_999 <= it <= 999_999_999, "Enter whole dollars, up to $999,999,999 either way."

// Both ends are inside.
pub data Range { low: Amount, high: Amount } where low <= high
