import ../share/dollars { Amount, Range }
import ../share/marking { Adjustment }

test "a high and an equal low both count, and the ends of a range are inside it" {
  amounts: List<Amount> = [9_000, 1_000, 4_000, 6_000, 3_999]
  var tally = Tally {}
  for amount in amounts {
    tally.add(Adjustment { amount, range: Range { low: 4_000, high: 6_000 } }.error())
  }

  expect tally == Tally { below: 2, inside: 2, above: 1, lows: 3_001, highs: 3_000 }
}
