// An attempt's marking, as its trainee and the supervisors both see it.
import icons { Icon }
import locale
import ../../share/marking { Marking }
import ../../src/attempts { Report }
import ./badges { tone }
import ./charts { AxisLabels, ErrorBars, ValueGauge }
import ./download_button { DownloadButton }
import ./error_chart { ErrorChart }
import ./feedback { FeedbackNote }
import ./layout { Paragraphs }
import ./money { dollars, signed }
import ./weight_chart { WeightChart }

pub view ReportView(report: Report) {
  // This takes the worksheet's place, and the trainee may have scrolled to the end of that.
  task start_at_the_top { Window.scroll_to("report") }

  <title>"{report.sheet.title}: {report.trainee}"</title>
  <header>
    <hgroup id="report">
      <h1>{report.sheet.title}</h1>
      <p>
        "Handed in by " <a href="/trainees/{report.trainee_id}">{report.trainee}</a>
        ", {locale.date_time(report.handed_in)}"
      </p>
    </hgroup>
    <DownloadButton case_id={report.case_id} is_for_class={report.is_for_supervisor}/>
  </header>
  <VerdictBanner report={report}/>
  <FeedbackNote report={report}/>
  <div class="halves">
    <div class="card stack"><h2>"The final value"</h2><ValueGauge marking={report.marking}/></div>
    <Balance marking={report.marking}/>
  </div>
  <ErrorChart sales={report.sales}/>
  if report.sheet.asks_for_weights { <WeightChart sales={report.sales}/> }
  <div class="halves">
    <Writing heading="{report.trainee}'s reasoning" text={report.reasoning}/>
    <Writing heading="Market notes" text={report.sheet.notes}/>
  </div>
}

view VerdictBanner(report: Report) {
  live verdict = report.marking.verdict

  <div class="verdict verdict-{tone(@verdict)}">
    <Icon name={if @verdict == :right_reasons { icons.badge_check } else { icons.scale }}/>
    <div>
      <h2>{@verdict.label}</h2>
      <p>{explanation(report)}</p>
    </div>
    <p class="score">
      <small>"Score"</small> <strong>{dollars(report.marking.score)}</strong> <small>
        "$0 is perfect"
      </small>
    </p>
    if report.marking.weighting_score is some(points) {
      <p class="score">
        <small>"Weighting score"</small> <strong>{points}</strong> <small>"0 is perfect"</small>
      </p>
    }
  </div>
}

fn explanation(report: Report) -> Text {
  Marking { value, lowest, highest, highs, lows, verdict, cancels, .. } = report.marking
  opening: Text = "The final value of {dollars(value)}"
  hidden: Text = "{dollars(highs)} of highs and {dollars(lows)} of lows. {worst_errors(report)}"
  ending: Text = if cancels { " It also hides {hidden}" } else { "" }
  entered = if report.sheet.asks_for_weights { "adjustment and weight" } else { "adjustment" }
  match verdict {
    :right_reasons => "{opening} is believable, and every {entered} behind it is inside its range."
    :believable => "{opening} is believable, but {what_was_outside(report.marking)}."
    :wrong_reasons => match report.marking.rescued_from {
      some(nearest) => "{opening} is believable, but {rescue(nearest, highest)}{ending}"
      none => "{opening} is believable, but it hides {hidden}"
    }
    :too_high =>
      "{opening} is {dollars(value - highest)} above the most that the ranges allow.{ending}"
    :too_low =>
      "{opening} is {dollars(lowest - value)} below the least that the ranges allow.{ending}"
  }
}

fn rescue(nearest: Int, highest: Int) -> Text {
  bound = if nearest > highest { "at least" } else { "at most" }
  "only because the weights rescued it. With these adjusted prices, acceptable weights would give {dollars(nearest)} {bound}."
}

fn what_was_outside(marking: Marking) -> Str {
  if marking.weighting_score is none | some(0) {
    "not every adjustment behind it is inside its range"
  } else if marking.score == 0 {
    "not every weight behind it is inside its range"
  } else {
    "both adjustments and weights behind it are outside their ranges"
  }
}

// Names the adjustment that's furthest above its range, and the one that's furthest below.
fn worst_errors(report: Report) -> Text {
  var errors = List<(Int, Text)>()
  for marked in report.sales {
    for line in marked.lines {
      errors.push((line.adjustment.error(), "{line.feature.name} at {marked.sale.address}"))
    }
  }

  (_, highest) = errors.max_by(it => it.0) else return ""
  (_, lowest) = errors.min_by(it => it.0) else return ""
  "The worst high is {highest}, and the worst low is {lowest}."
}

view Balance(marking: Marking) {
  <div class="card stack balance">
    <h2>"The errors behind it"</h2>
    <div>
      <AxisLabels/>
      <ErrorBars
        low={marking.lows}
        high={marking.highs}
        longest={max(marking.lows, marking.highs)}
      />
    </div>
    <p class="muted">
      if marking.highs > 0 and marking.lows > 0 {
        "Set against each other, these come to {signed(marking.highs - marking.lows)}. The score adds them up instead, to {dollars(marking.score)}."
      } else {
        "The score adds up how far each adjustment is outside its range."
      }
      if marking.weighting_score is some(points) {
        " The weights are marked apart, and the weighting score is {points}."
      }
    </p>
  </div>
}

view Writing(heading: Str, text: Str) {
  if text.is_blank() { return }
  <div class="card stack"><h2>{heading}</h2><Paragraphs text={text}/></div>
}
