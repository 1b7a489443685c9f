// A trainee's screen for one case, which is a worksheet until they hand it in.
import ../../src/practice
import ./layout { Shell }
import ./worksheet_form { WorksheetForm }

view PracticeScreen(id: Text) at "/practice/{id}" in Shell {
  live opened = await Server.practice.open(id)

  match @opened {
    :working(assignment) => <WorksheetForm assignment={assignment}/>
    :marked(report) => <h1>{report.marking.verdict.label}</h1>
  }
}
