// These read a marking back from the page. fixtures.tests has the figures, worked out by hand.
import test_tabs { BrowserTab, css }
import server/scenarios
import ../share/believable_values { Span, believable, plain_span }
import ../share/dollars { Amount }
import ../share/weights { Weight }
import ./account { joined }
import ./case_form
import ./fixtures {
  backward, canceling, elm_hand_in, elm_street, faultless, hand_in_amounts, maple_amounts,
  maple_court, one_sale, published, published_sample, supervisor,
}
import ./main { play }
import ./sample_case

with scenarios, test_tabs

fn marking_of(amounts: [Amount]) -> BrowserTab {
  (id, ann) = (published(supervisor(), elm_street()), joined("ann"))
  _ = ann.send(elm_hand_in(id, amounts, reasoning: "I went by cost."))
  ann.open_tab("/practice/{id}")
}

pub fn has_style(tab: BrowserTab, selector: Str, style: Str) -> Bool {
  tab.attribute(css(selector), "style") is some(all) and all.contains(style)
}

test "a believable value that hides large errors is pointed out" {
  play(() => {
    tab = marking_of(canceling)
    expect tab.texts(css(".verdict h2, .verdict div p, .score strong")) == [
      "Right for the wrong reasons",
      "The final value of $311,000 is believable, but it hides $10,000 of highs and $9,000 of lows. The worst high is Garage at 2 Oak Ave, and the worst low is Pool at 3 Pine Rd.",
      "$19,000",
    ]
    expect tab.texts(css(".balance b")) == ["$9,000 low", "$10,000 high"]
    expect has_style(tab, ".balance .low i", "width: 90")
    expect tab.has_text(
      css(".balance"),
      "these come to +$1,000. The score adds them up instead, to $19,000.",
    )
    expect tab.is_visible("I went by cost.") and tab.count(css("input")) == 0
  })
}

test "each adjustment is charted by its distance from its range, on one scale" {
  play(() => {
    tab = marking_of(canceling)
    expect tab.texts(css(".entered strong")) == ["+$20,000", "−$9,000", "+$12,000", "−$21,000"]
    expect tab.texts(css(".entered small")) == [
      "Range +$8,000 to +$10,000",
      "Range −$6,000 to −$4,000",
      "Range +$11,000 to +$12,000",
      "Range −$15,000 to −$12,000",
    ]
    expect tab.texts(css(".error-chart b"))
      == ["$10,000 high", "$3,000 low", "In range", "$6,000 low"]
    expect has_style(tab, ".error-chart .high i", "width: 100")
    expect has_style(tab, ".error-chart > :nth-child(4) .low i", "width: 30")
    expect has_style(tab, ".error-chart > :last-child .low i", "width: 60")
    expect tab.texts(css(".chart-group p"))
      == ["Sold for $300,000, adjusted to $311,000", "Sold for $320,000, adjusted to $311,000"]
    expect tab.count(css(".error-chart .badge")) == 0
  })
}

test "errors that cancel within one sale are pointed out, even if the final value is off" {
  play(() => {
    tab = marking_of([16_000, -12_000, 0, -14_000])
    expect tab.is_visible(
      "The final value of $305,000 is $4,000 below the least that the ranges allow. It also hides $6,000 of highs and $17,000 of lows. The worst high is Garage at 2 Oak Ave, and the worst low is Garage at 3 Pine Rd."
    )
    expect tab.texts(css(".chart-group h3, .chart-group .badge"))
      == ["2 Oak Ave", "Large errors cancel in this sale", "3 Pine Rd"]
  })
}

// The verdict, its explanation and the score, and then the badge of any sale that's pointed out.
fn summary_of(id: Str, amounts: [Amount]) -> List<Text> {
  ann = joined("ann")
  hand_in_amounts(ann, id, amounts)
  tab = ann.open_tab("/practice/{id}")
  tab.texts(css(".verdict h2, .verdict div p, .score strong, .chart-group .badge"))
}

test "large errors are pointed out when the value just misses" {
  play(() => {
    expect summary_of(published(supervisor(), one_sale()), [41_000, -48_000]) == [
      "Too high",
      "The final value of $393,000 is $1,000 above the most that the ranges allow. It also hides $30,000 of highs and $27,000 of lows. The worst high is Garage at 2 Oak Ave, and the worst low is Basement at 2 Oak Ave.",
      "$57,000",
      "Large errors cancel in this sale",
    ]
  })
}

test "a value that's too low is pointed out if its highs are exactly a large error" {
  play(() => {
    expect summary_of(published(supervisor(), one_sale()), [16_000, -40_000]) == [
      "Too low",
      "The final value of $376,000 is $12,000 below the least that the ranges allow. It also hides $5,000 of highs and $19,000 of lows. The worst high is Garage at 2 Oak Ave, and the worst low is Basement at 2 Oak Ave.",
      "$24,000",
      "Large errors cancel in this sale",
    ]
  })
}

test "a value that's too low isn't pointed out if its highs are a dollar short" {
  play(() => {
    expect summary_of(published(supervisor(), one_sale()), [15_999, -40_000]) == [
      "Too low",
      "The final value of $375,999 is $12,001 below the least that the ranges allow.",
      "$23,999",
    ]
  })
}

test "errors that cancel between two sales point out the attempt, but neither sale" {
  // These are the low ends, but for the third and the eleventh.
  amounts: List<Amount> = [
    3_000, 8_250, 51_000, -18_000, 12_000, -13_000, -9_000, 7_900, -4_000, -11_000, 4_000, -500,
  ]
  play(() => {
    expect summary_of(published_sample(supervisor()), amounts) == [
      "Too high",
      "The final value of $413,217 is $2,434 above the most that the ranges allow. It also hides $40,000 of highs and $6,000 of lows. The worst high is Garage at 27 Birch Lane, and the worst low is Kitchen at 66 Juniper Way.",
      "$46,000",
    ]
  })
}

test "a wrong sign is named, and the value is drawn outside the believable band" {
  play(() => {
    tab = marking_of(backward)
    expect tab.is_visible(
      "The final value of $315,750 is $2,750 above the most that the ranges allow."
    )
    expect tab.texts(css(".entered .badge + strong")) == ["+$5,000"]

    // The gauge runs from $307,313 to $317,437.
    expect tab.has_text(css(".band"), "$309,000 to $313,000")
    expect has_style(tab, ".band", "left: 16.7%") and has_style(tab, ".band", "width: 39.5%")
    expect has_style(tab, ".needle", "left: 83.3%")
  })
}

test "a direction is wrong either way round, but not for a zero or a range that reaches zero" {
  play(() => {
    var form = elm_street()
    (form.differences[1].high, form.differences[2].low) = (0, 0)
    (id, ann) = (published(supervisor(), form), joined("ann"))
    _ = ann.send(elm_hand_in(id, [-9_000, 5_000, -11_500, 0]))
    expect ann.open_tab("/practice/{id}").texts(css(".entered .badge + strong")) == ["−$9,000"]
  })
}

test "a faultless attempt scores nothing" {
  play(() => {
    tab = marking_of(faultless)
    expect tab.texts(css(".verdict h2, .score strong")) == ["Right for the right reasons", "$0"]
  })
}

test "an attempt that's a dollar out isn't faultless" {
  play(() => {
    tab = marking_of([10_001, -5_000, 11_500, -14_000])
    expect tab.texts(css(".verdict h2, .score strong")) == ["Believable, with errors", "$1"]
  })
}

test "the longest bar sets the scale, even if it's a low" {
  play(() => {
    tab = marking_of([12_000, -5_000, 11_500, -23_000])
    expect has_style(tab, ".error-chart .high i", "width: 25")
    expect has_style(tab, ".error-chart .low i", "width: 100")
  })
}

// ## Weights

fn maple_report(amounts: [Amount], percents: [Weight]) -> BrowserTab {
  (id, ann) = (published(supervisor(), maple_court()), joined("ann"))
  hand_in_amounts(ann, id, amounts, percents: percents)
  ann.open_tab("/practice/{id}")
}

// The verdict, its explanation, the score and the weighting score.
fn expect_banner(amounts: [Amount], percents: [Weight], expected: List<Text>) {
  play(() => {
    tab = maple_report(amounts, percents)
    expect tab.texts(css(".verdict h2, .verdict div p, .score strong")) == expected
    expect tab.has_text(css(".band"), "$307,200 to $320,600")
    expect tab.has_text(css(".balance"), "the weighting score is {expected[3]}.")
  })
}

test "with both scores at zero, an attempt is right for the right reasons" {
  expect_banner(
    maple_amounts,
    [60, 30, 10],
    [
      "Right for the right reasons",
      "The final value of $313,900 is believable, and every adjustment and weight behind it is inside its range.",
      "$0",
      "0",
    ],
  )
}

test "only the weights are faulted if only they are outside" {
  expect_banner(
    maple_amounts,
    [45, 35, 20],
    [
      "Believable, with errors",
      "The final value of $318,550 is believable, but not every weight behind it is inside its range.",
      "$0",
      "5",
    ],
  )
}

test "weights alone can make a value too high" {
  expect_banner(
    maple_amounts,
    [34, 33, 33],
    [
      "Too high",
      "The final value of $324,510 is $3,910 above the most that the ranges allow.",
      "$0",
      "29",
    ],
  )
}

test "only the adjustments are faulted if only they are outside" {
  expect_banner(
    [9_000, -10_000, 45_000],
    [60, 40, 0],
    [
      "Believable, with errors",
      "The final value of $309,400 is believable, but not every adjustment behind it is inside its range.",
      "$85,000",
      "0",
    ],
  )
}

test "both are faulted if both are outside" {
  expect_banner(
    [-4_750, -24_750, -45_000],
    [30, 30, 40],
    [
      "Believable, with errors",
      "The final value of $319,150 is believable, but both adjustments and weights behind it are outside their ranges.",
      "$23,500",
      "40",
    ],
  )
}

test "a value that the weights rescued is right for the wrong reasons" {
  expect_banner(
    [-9_000, -30_000, -45_000],
    [30, 30, 40],
    [
      "Right for the wrong reasons",
      "The final value of $316,300 is believable, but only because the weights rescued it. With these adjusted prices, acceptable weights would give $303,600 at most.",
      "$33,000",
      "40",
    ],
  )
}

test "if large errors cancel as well, both reasons are given" {
  expect_banner(
    [30_000, 10_000, -110_000],
    [30, 30, 40],
    [
      "Right for the wrong reasons",
      "The final value of $314,000 is believable, but only because the weights rescued it. With these adjusted prices, acceptable weights would give $322,000 at least. It also hides $38,000 of highs and $60,000 of lows. The worst high is Garage at 1 Ash St, and the worst low is Living area at 3 Cedar St.",
      "$98,000",
      "40",
    ],
  )
}

test "each weight is charted by its distance from its range, and leaves its sale's marking alone" {
  play(() => {
    tab = maple_report(maple_amounts, [34, 41, 25])
    expect tab.texts(css(".weight-chart .entered > *"))
      == ["34%", "Range 50% to 70%", "41%", "Range 20% to 40%", "25%", "Range 0% to 20%"]
    expect tab.texts(css(".weight-chart b")) == ["16 points low", "1 point high", "5 points high"]
    expect has_style(tab, ".weight-chart .low i", "width: 100")
    expect has_style(tab, ".weight-chart > :last-child .high i", "width: 31.3")
    expect tab.texts(css(".error-chart b")) == ["In range", "In range", "In range"]
    expect tab.has_text(css(".error-chart"), "Sold for $400,000, adjusted to $355,000")
  })
}

// ## A case's own screen

test "a case's believable values are those that its attempts are marked against" {
  form = each(elm_street(), one_sale(), maple_court(), sample_case.alder_court())
  (sheet, answers) = (case_form.sheet_of(form), case_form.answers_of(form))
  var work = Work { amounts: Map.of(sheet.differences, it => (it.id, Amount(0))) }
  for i, sale in sheet.sales {
    work.weights[sale.id] = if i == 0 { 100 } else { 0 }
  }

  Marking { lowest, highest, .. } = overall(sheet, answers, work)
  expect believable(sheet, answers.ranges, answers.weight_ranges) == Span { lowest, highest }
  for marked in by_sale(sheet, answers, work) {
    expect plain_span([marked.sale], sheet, answers.ranges)
      == Span { lowest: marked.marking.lowest, highest: marked.marking.highest }
  }
}
