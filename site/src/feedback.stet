// What a supervisor has written about an attempt.
import editing { Draft }
import widgets/relative_time { RelativeTime }
import ../../share/sheet { Prose }
import ../../src/attempts { Report }
import ../../src/review
import ./discarding { may_discard }
import ./layout { Paragraphs }

pub view FeedbackNote(report: Report) {
  var is_editing = false

  if @is_editing {
    <FeedbackForm report={report} on.close={@is_editing = false}/>
  } else if report.feedback is some(feedback) {
    <div class="note stack">
      <div class="row">
        <h2>"Feedback from {feedback.author}"</h2>
        <RelativeTime at={feedback.written} is_past={true} class="muted"/>
        if report.is_for_supervisor {
          <button class="small end" on.click={@is_editing = true}>"Edit feedback"</button>
        }
      </div>
      <Paragraphs text={feedback.text}/>
    </div>
  } else if report.is_for_supervisor {
    <div class="row">
      <button class="primary" on.click={@is_editing = true}>"Give feedback"</button>
    </div>
  }
}

view FeedbackForm(report: Report, on.close) {
  live saved: Prose = report.feedback?.text else ""
  var draft = Draft.of(@saved)

  <form
    id="feedback"
    class="note full-width"
    edits={edit @draft}
    key={report.trainee_id}
    on.submit={
      await Server.review.give_feedback(report.case_id, report.trainee_id, form)
      on.close()
    }
  >
    <label>
      "Feedback for {report.trainee}" <textarea value={edit @draft} autofocus></textarea>
    </label>
    <footer>
      <button type="button" on.click={if await may_discard("feedback") { on.close() }}>
        "Cancel"
      </button>
      <button class="primary">"Save feedback"</button>
    </footer>
  </form>
}
