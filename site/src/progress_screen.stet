// One trainee's record, which they and the supervisors can see.
import extra/data_table { column }
import ../../src/progress { PastAttempt, Progress, Topic }
import ./badges { VerdictBadge, VerdictCounts }
import ./charts { Chart, TallyRow, longer_bar }
import ./layout { Shell }
import ./money { dollars }
import ./weighting_column { weighting_columns }

view ProgressScreen(trainee_id: Text) at "/trainees/{trainee_id}" in Shell {
  live record = await Server.progress.of_trainee(trainee_id)

  <title>"{@record.trainee}'s progress"</title>
  <h1>"{@record.trainee}'s progress"</h1>
  if @record.history.is_empty() {
    <p class="empty">
      "Once a case has been handed in, this shows which features need more practice."
    </p>
  } else {
    <Summary record={@record}/>
    <History trainee_id={trainee_id} history={@record.history}/>
    <Topics topics={@record.topics}/>
  }
}

view Summary(record: Progress) {
  live inside = record.topics.sum(topic => topic.tally.inside)
  live outside = record.topics.sum(topic => topic.tally.below + topic.tally.above)

  <dl class="stats">
    <div><dt>"Cases handed in"</dt><dd>{record.history.size}</dd></div>
    <VerdictCounts verdicts={record.history.map(it => it.marking.verdict)}/>
    <div><dt>"Adjustments in range"</dt><dd>"{@inside} of {@inside + @outside}"</dd></div>
  </dl>
}

view History(trainee_id: Str, history: List<PastAttempt>) {
  live columns = [
    column("title", "Case", cell_class: "wrap"),
    column("marking.verdict", "Verdict"),
    column("handed_in", "Handed in"),
    column("marking.score", "Score"),
  ] + weighting_columns(history.map(it => it.marking))
  live table = data_table.table(history, it => it.case_id, @columns, default_sort: "-handed_in")

  <data_table.Table table={@table} label="Attempts">
    view cell(attempt, field) {
      match field {
        "title" => <a class="row-link" href="/cases/{attempt.case_id}/attempts/{trainee_id}">
          {attempt.title}
        </a>
        "marking.verdict" => <VerdictBadge verdict={attempt.marking.verdict}/>
        "marking.score" => <strong>{dollars(attempt.marking.score)}</strong>
        else => "{@table.cell_text(attempt, field)}"
      }
    }
  </data_table.Table>
  if @table.page_count > 1 { <data_table.Footer table={@table}/> }
}

view Topics(topics: List<Topic>) {
  <Chart
    heading="Errors by feature, worst first"
    bar_lengths={topics.map(it => longer_bar(it.tally))}
  >
    view rows(longest) {
      for topic in topics key topic.name {
        <TallyRow name={topic.name} tally={topic.tally} longest={longest}/>
      }
    }
  </Chart>
}
