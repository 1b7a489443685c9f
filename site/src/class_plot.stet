// Each trainee's final value, plotted against their score. Anyone who is high up inside the
// believable band was lucky.
import ../../src/review { Result }
import ./badges { scores_text, tone }
import ./charts { Axis, percent }
import ./money { dollars }

pub view ClassPlot(case_id: Str, attempts: List<Result>) {
  // The believable values are the same in every marking of one case.
  band = attempts.first()?.marking else return
  values = attempts.map(it => it.marking.value) + [band.lowest, band.highest]
  axis = Axis.around(values.min() else 0, values.max() else 0)
  top = round_up(attempts.map(it => it.marking.score).max() else 0)

  <div class="plot">
    <div
      class="band"
      style.left="{axis.position(band.lowest)}%"
      style.width="{percent(band.highest - band.lowest, axis.length)}%"
    >
      <small>
        "Believable final values" <br/> "{dollars(band.lowest)} to {dollars(band.highest)}"
      </small>
    </div>
    for step in 0..=2 {
      <div class="level" style.bottom="{step * 50}%"><small>{dollars(top * step / 2)}</small></div>
    }
    for attempt in attempts {
      marking = attempt.marking
      words: Text = "{attempt.trainee}: {dollars(marking.value)}, with {scores_text(marking)}"
      <a
        class="dot verdict-{tone(marking.verdict)}"
        href="/cases/{case_id}/attempts/{attempt.trainee_id}"
        style.left="{axis.position(marking.value)}%"
        style.bottom="{percent(marking.score, top)}%"
        aria-label={words}
        data-tip="{words}"
      >
        {initials(attempt.trainee)}
      </a>
    }
  </div>
}

// A round figure for the top of the plot.
fn round_up(score: Int) -> Int {
  step = if score <= 10_000 { 2_000 } else { 10_000 }
  max(1, score.ceil_div(step)) * step
}

fn initials(name: Str) -> Text {
  var letters = ""
  for word in name.split(' ') {
    for letter in word.chars {
      if letters.char_count() < 2 { letters.push_char(letter) }
      break
    }
  }

  letters
}
