import ./dollars { Amount, Range }
import ./marking { Verdict }

// Marks Maple Court, each of whose sales has one difference. $307,200 to $320,600 is believable.
fn marked(amounts: [Amount], percents: [Weight]) -> Marking {
  rows: List<(Price, Amount, Amount, Weight, Weight)> = [
    (300_000, 8_000, 10_000, 50, 70),
    (320_000, -14_000, -8_000, 20, 40),
    (400_000, -50_000, -40_000, 0, 20),
  ]
  sales = List.filled_by(3, i => {
    (price, low, high, least, most) = rows[i]
    WeightedSale {
      price,
      adjustments: [Adjustment { amount: amounts[i], range: Range { low, high } }],
      weighting: Weighting { weight: percents[i], range: WeightRange { low: least, high: most } },
    }
  })

  mark_weighted(sales, 5_000)
}

// The value, the score, the weighting score and the verdict.
fn summary(amounts: [Amount], percents: [Weight]) -> (Int, Int, Int, Verdict) {
  Marking { value, score, weighting_score, verdict, .. } = marked(amounts, percents)
  (value, score, weighting_score else never, verdict)
}

const in_range: List<Amount> = [9_000, -10_000, -45_000]

test "acceptable weights and adjustments in range are right for the right reasons" {
  expect summary(in_range, [60, 30, 10]) == (313_900, 0, 0, :right_reasons)
  expect summary([9_001, -10_000, -45_000], [50, 40, 10]) == (314_001, 0, 0, :right_reasons)
  expect marked(in_range, [60, 30, 10]) is Marking { lowest: 307_200, highest: 320_600, .. }
}

test "weights outside their ranges add up, and leave the dollar score alone" {
  expect summary(in_range, [45, 35, 20]) == (318_550, 0, 5, :believable)
  expect summary(in_range, [34, 33, 33]) == (324_510, 0, 29, :too_high)
}

test "an error counts in full in a sale that has no weight" {
  expect summary([9_000, -10_000, 45_000], [60, 40, 0]) == (309_400, 85_000, 0, :believable)
}

test "weights rescue a value that all acceptable ones would leave too low, after rounding" {
  expect summary([-9_000, -30_000, -45_000], [30, 30, 40]) == (316_300, 33_000, 40, :wrong_reasons)
  expect marked([-9_000, -30_000, -45_000], [30, 30, 40])
    is Marking { highs: 0, rescued_from: some(303_600), .. }
  expect summary([-4_750, -24_750, -45_000], [30, 30, 40]) == (319_150, 23_500, 40, :believable)
  expect summary([-4_751, -24_750, -45_000], [30, 30, 40]) == (319_150, 23_501, 40, :believable)
  expect summary([-4_752, -24_750, -45_000], [30, 30, 40]) == (319_149, 23_502, 40, :wrong_reasons)
  expect marked([-4_752, -24_750, -45_000], [30, 30, 40]).rescued_from == 307_199
}

test "weights rescue a value that would be too high, and large errors can cancel as well" {
  expect summary([30_000, 10_000, -110_000], [30, 30, 40]) == (314_000, 98_000, 40, :wrong_reasons)
  expect marked([30_000, 10_000, -110_000], [30, 30, 40])
    is Marking { highs: 38_000, lows: 60_000, cancels: true, rescued_from: some(322_000), .. }

  // With a fifth on Cedar and the rest on $330,000, the least is $320,600.40, and then $320,600.60.
  expect marked([30_000, 10_000, -116_998], [30, 30, 40]).rescued_from is none
  expect marked([30_000, 10_000, -116_997], [30, 30, 40]).rescued_from == 320_601
}

test "a value that isn't believable wasn't rescued" {
  expect marked([-9_000, -30_000, -45_000], [50, 50, 0])
    is Marking { verdict: :too_low, rescued_from: none, .. }
}

test "large errors that cancel are the wrong reasons, even with acceptable weights" {
  expect summary([15_000, -19_000, -45_000], [60, 30, 10]) == (314_800, 10_000, 0, :wrong_reasons)
}
