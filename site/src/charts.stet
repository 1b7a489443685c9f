// The pieces that the charts are made of. Lows are blue and to the left, and highs are orange and
// to the right.
import ../../share/marking { Marking }
import ../../src/tally { Tally }
import ./money { dollars }

// What percentage `part` is of `whole`, to one decimal place.
pub fn percent(part: Int, whole: Int) -> F64 {
  if whole == 0 { 0.0 } else { (F64(part) * 1000.0 / F64(whole)).round() / 10.0 }
}

// A stretch of dollars that's drawn from left to right.
pub data Axis { start: Int, length: Int }

// An axis that has these two values on it, with a margin at each end.
pub fn Axis.around(least: Int, most: Int) -> Axis {
  margin = max((most - least) / 4, 500)
  Axis { start: least - margin, length: most - least + 2 * margin }
}

pub fn Axis.position(self, value: Int) -> F64 { percent(value - @start, @length) }

pub view AxisLabels() {
  <div class="sides labels" aria-hidden="true">
    <span>"← Too low"</span><span>"Too high →"</span>
  </div>
}

// A card of rows of bars. The rows are given the longest of `bar_lengths`, so that they share one
// scale and any two bars can be compared.
pub view Chart(
  heading: Str,
  bar_lengths: [Int],
  rows: view(Int),
  has_groups: Bool = false,
  ...div,
) {
  <div class="card" ...>
    <div class="chart-row"><h2>{heading}</h2><AxisLabels/></div>
    // Each group begins with a line, so a chart without groups needs its own under the heading.
    if not has_groups { <div class="chart-line"></div> }
    rows(bar_lengths.max() else 0)
  </div>
}

// What a chart's errors are measured in. Those of weights are percentage points.
pub type Unit = dollars | points

fn Unit.write(self, size: Int) -> Text {
  if self == :dollars { dollars(size) } else { size.with_noun("point", "points") }
}

// A bar to each side of a line that stands for "in range". `longest` fills its side.
pub view ErrorBars(low: Int, high: Int, longest: Int, unit: Unit = :dollars) {
  <div class="sides">
    <span class="low">
      if low > 0 {
        <b>"{unit.write(low)} low"</b>
        <i style.width="{percent(low, longest)}%"></i>
      }
    </span>
    <span class="high">
      if high > 0 {
        <i style.width="{percent(high, longest)}%"></i>
        <b>"{unit.write(high)} high"</b>
      } else if low == 0 {
        <b class="inside">"In range"</b>
      }
    </span>
  </div>
}

// Where a final value falls, beside the values that are believable.
pub view ValueGauge(marking: Marking) {
  live axis = Axis.around(min(marking.value, marking.lowest), max(marking.value, marking.highest))

  <div class="gauge">
    <div
      class="band"
      style.left="{@axis.position(marking.lowest)}%"
      style.width="{percent(marking.highest - marking.lowest, @axis.length)}%"
    >
      <small>"Believable" <br/> "{dollars(marking.lowest)} to {dollars(marking.highest)}"</small>
    </div>
    <div class="needle" style.left="{@axis.position(marking.value)}%">
      <b>{dollars(marking.value)}</b>
    </div>
  </div>
}

pub fn longer_bar(tally: Tally) -> Int { max(tally.lows, tally.highs) }

// One row of a chart, for a group of adjustments or weights.
pub view TallyRow(name: Str, tally: Tally, longest: Int, detail: Str = "", unit: Unit = :dollars) {
  <div class="chart-row">
    <div class="facts">
      <p>{name} <small>{detail}</small></p>
      <p class="entered">
        <strong>"{tally.inside} of {tally.below + tally.inside + tally.above} in range"</strong>
        <small>"{tally.below} low, {tally.above} high"</small>
      </p>
    </div>
    <ErrorBars low={tally.lows} high={tally.highs} longest={longest} unit={unit}/>
  </div>
}
