// Small labels that several screens use.
import locale
import ../../share/marking { Marking, Verdict }
import ../../src/state { Status }
import ./money { dollars }

pub table tone(verdict: Verdict) -> Literal {
  :right_reasons        => "success"
  :believable           => "primary"
  :wrong_reasons        => "danger"
  :too_high or :too_low => "warning"
}

pub view VerdictBadge(verdict: Verdict) {
  <span class="badge {tone(verdict)}">{verdict.label}</span>
}

// An attempt's score, and its weighting score if it has one, for the end of a sentence.
pub fn scores_text(marking: Marking) -> Text {
  score: Text = "a score of {dollars(marking.score)}"
  if marking.weighting_score is some(points) {
    "{score} and a weighting score of {points}"
  } else {
    score
  }
}

// Two of the figures in a row of stats.
pub view VerdictCounts(verdicts: List<Verdict>) {
  for verdict in [Verdict.right_reasons, Verdict.wrong_reasons] {
    <div><dt>{verdict.label}</dt><dd>{verdicts.count(it => it == verdict)}</dd></div>
  }
}

pub view StatusBadge(status: Status) {
  match status {
    :draft => <span class="status warning">"Draft"</span>
    :open => <span class="status success">"Open"</span>
    :closed => <span class="status">"Closed"</span>
  }
}

pub view Deadline(status: Status, deadline: Moment?) {
  match deadline {
    some(time) if status == :closed => "Closed {locale.date_time(time)}"
    some(time) => "Due {locale.date_time(time)}"
    none => "No deadline"
  }
}
