// Marks adjustments to one $300,000 sale. Each may be from $4,000 to $6,000, and $3,000 is large.
fn marked(amounts: [Amount]) -> Marking {
  range = Range { low: 4_000, high: 6_000 }
  mark([300_000], amounts.map(amount => Adjustment { amount, range }), 3_000)
}

test "an error is the distance from the nearer end of the range" {
  range = Range { low: -6_000, high: -4_000 }
  amounts: List<Amount> = [-6_001, -6_000, -5_000, -4_000, -3_999, 5_000]
  expect amounts.map(amount => Adjustment { amount, range }.error()) == [-1, 0, 0, 0, 1, 9_000]
}

test "a high and a low that cancel out both count" {
  expect marked([16_000, -5_000]) == Marking {
    value: 311_000,
    lowest: 308_000,
    highest: 312_000,
    highs: 10_000,
    lows: 9_000,
    score: 19_000,
    verdict: :wrong_reasons,
    cancels: true,
  }
}

test "errors are large from exactly the supervisor's figure, in each direction" {
  expect marked([9_000, 1_000]).verdict == :wrong_reasons
  expect marked([8_999, 1_000]).verdict == :believable
  expect marked([9_000, 1_001]).verdict == :believable
}

test "several small lows can hide one large high" {
  expect marked([12_000, 3_000, 3_000, 3_000]).verdict == :wrong_reasons
}

test "a value is believable up to each end, and beyond that it's too high or too low" {
  expect marked([16_000, -4_000]).verdict == :wrong_reasons
  expect marked([16_001, -4_000]).verdict == :too_high
  expect marked([16_000, -8_000]).verdict == :wrong_reasons
  expect marked([16_000, -8_001]).verdict == :too_low
}

test "large errors cancel even if the value isn't believable" {
  expect marked([90_000, 1_000]).cancels and not marked([90_000, 1_001]).cancels
  expect marked([9_000, -90_000]).cancels and not marked([8_999, -90_000]).cancels
  expect marked([90_000, 3_000, 3_000, 3_000]).cancels
}

test "adjustments at the ends of their ranges are faultless" {
  marking = marked([each(4_000, 6_000), each(4_000, 6_000)])
  expect marking.score == 0 and marking.verdict == :right_reasons
}

test "the value is the average of the adjusted prices, with half a dollar rounded up" {
  expect indicated_value([100, 200], 1) == 151
  expect indicated_value([100, 200, 300], 1) == 200
  expect indicated_value([100, 200, 300], 2) == 201
  expect indicated_value([100, 200, 300], -605) == -2
}
