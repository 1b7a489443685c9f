// The screens for one trainee's work on one case.
import ../../src/attempts
import ../../src/practice
import ./layout { Shell }
import ./report_view { ReportView }
import ./worksheet_form { WorksheetForm }

// This is a worksheet until the trainee hands it in, and then it's their marking.
view PracticeScreen(id: Text) at "/practice/{id}" in Shell {
  live opened = await Server.practice.open(id)

  match @opened {
    :working(assignment) => <WorksheetForm assignment={assignment}/>
    :marked(report) => <ReportView report={report}/>
  }
}

view AttemptScreen(id: Text, trainee_id: Text) at "/cases/{id}/attempts/{trainee_id}" in Shell {
  live report = await Server.attempts.report(id, trainee_id)

  if @report.is_for_supervisor { <nav><a href="/cases/{id}">"← Everyone's results"</a></nav> }
  <ReportView report={@report}/>
}
