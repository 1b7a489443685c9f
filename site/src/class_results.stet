// How everyone did on one case.
import locale
import extra/data_table { DataTable, FilterOption, column }
import ../../share/marking { Verdict }
import ../../share/sheet { Sheet }
import ../../src/people { Person }
import ../../src/review { Result, Results }
import ../../src/tally { Tally }
import ./badges { VerdictBadge, VerdictCounts }
import ./charts { Chart, TallyRow, longer_bar }
import ./class_plot { ClassPlot }
import ./money { dollars }
import ./weighting_column { weighting_columns }

pub view ClassResults(case_id: Str, sheet: Sheet, results: Results, everyone: List<Person>) {
  live attempts = results.attempts
  live waiting = everyone
    .filter(person => person.role == :trainee and not person.is_disabled)
    .filter(person => not @attempts.any(attempt => attempt.trainee_id == person.id))

  if @attempts.is_empty() {
    <p class="empty">"Nobody has handed in yet."</p>
  } else {
    <Summary attempts={@attempts} expected={@attempts.size + @waiting.size}/>
    <div class="card">
      <hgroup>
        <h2>"Score against final value"</h2>
        <p>
          "A trainee who is high up inside the band has a believable value, and a lot of error behind it."
        </p>
      </hgroup>
      <ClassPlot case_id={case_id} attempts={@attempts}/>
    </div>
    <ResultTable case_id={case_id} attempts={@attempts}/>
  }
  if not @waiting.is_empty() {
    <p class="muted">"Not handed in: {locale.list(@waiting.map(person => person.name))}"</p>
  }
  if not @attempts.is_empty() { <TroubleSpots sheet={sheet} tallies={results.tallies}/> }
  if not results.weight_tallies.is_empty() {
    <ClassWeights sheet={sheet} tallies={results.weight_tallies}/>
  }
}

view Summary(attempts: List<Result>, expected: Int) {
  live total = attempts.sum(attempt => attempt.marking.score)
  live points = attempts.filter_map(attempt => attempt.marking.weighting_score)
  live count = max(1, attempts.size)

  <dl class="stats">
    <div><dt>"Handed in"</dt><dd>"{attempts.size} of {expected}"</dd></div>
    <VerdictCounts verdicts={attempts.map(it => it.marking.verdict)}/>
    <div><dt>"Average score"</dt><dd>{dollars((@total + @count / 2) / @count)}</dd></div>
    if not @points.is_empty() {
      <div><dt>"Average weighting score"</dt><dd>{(@points.sum() + @count / 2) / @count}</dd></div>
    }
  </dl>
}

view ResultTable(case_id: Str, attempts: List<Result>) {
  live verdicts = Verdict.all.map(it => FilterOption { value: it.name, label: it.label })
  live columns = [
    column("trainee", "Trainee"),
    column("marking.verdict", "Verdict", options: @verdicts),
    column("handed_in", "Handed in"),
    column("has_feedback", "Feedback"),
    column("marking.value", "Final value"),
    column("marking.lows", "Lows"),
    column("marking.highs", "Highs"),
    column("marking.score", "Score"),
  ] + weighting_columns(attempts.map(it => it.marking))
  live table =
    data_table.table(attempts, it => it.trainee_id, @columns, default_sort: "-marking.score")

  <DataTable table={@table} label="Attempts">
    view cell(attempt, field) {
      match field {
        "trainee" => <a class="row-link" href="/cases/{case_id}/attempts/{attempt.trainee_id}">
          {attempt.trainee}
        </a>
        "marking.verdict" => <VerdictBadge verdict={attempt.marking.verdict}/>
        "has_feedback" => if attempt.has_feedback {
          "Given"
        } else {
          <span class="muted">"Not yet"</span>
        }
        "marking.value" => "{dollars(attempt.marking.value)}"
        "marking.lows" => "{dollars(attempt.marking.lows)}"
        "marking.highs" => "{dollars(attempt.marking.highs)}"
        "marking.score" => <strong>{dollars(attempt.marking.score)}</strong>
        else => "{@table.cell_text(attempt, field)}"
      }
    }
  </DataTable>
}

view TroubleSpots(sheet: Sheet, tallies: Map<Int, Tally>) {
  <Chart
    heading="Everyone's errors, added up"
    bar_lengths={tallies.values().map(longer_bar)}
    has_groups={true}
  >
    view rows(longest) {
      for sale in sheet.sales {
        <div class="chart-group"><h3>{sale.address}</h3></div>
        for feature in sheet.features {
          difference = sheet.difference(sale.id, feature.id) else continue
          tally = tallies.get(difference.id) else continue
          <TallyRow
            name={feature.name}
            detail="{difference.detail} → {feature.detail}"
            tally={tally}
            longest={longest}
          />
        }
      }
    }
  </Chart>
}

view ClassWeights(sheet: Sheet, tallies: Map<Int, Tally>) {
  <Chart
    class="class-weights"
    heading="Everyone's weights"
    bar_lengths={tallies.values().map(longer_bar)}
  >
    view rows(longest) {
      for sale in sheet.sales {
        tally = tallies.get(sale.id) else continue
        <TallyRow name={sale.address} tally={tally} longest={longest} unit={:points}/>
      }
    }
  </Chart>
}
