// The first screen, which lists the cases. A trainee and a supervisor each have their own version.
import icons { Icon }
import router
import extra/data_table { DataTable, column }
import ../../src/authoring
import ../../src/home { SupervisedCase, TraineeCase }
import ./badges { Deadline, StatusBadge, VerdictBadge, scores_text }
import ./layout { Shell }
import ./money { dollars }

view HomeScreen() at "/" in Shell {
  live listed = await Server.home.cases()

  match @listed {
    :training(cases) => <TraineeHome cases={cases}/>
    :supervising(cases) => <SupervisorHome cases={cases}/>
  }
}

view TraineeHome(cases: List<TraineeCase>) {
  live to_do = cases
    .filter(it => it.marking is none and it.status == :open)
    .sorted_by(it => (it.deadline is none, it.deadline else Moment.epoch()))
  live marked = cases.filter(it => it.marking is not none)
  live missed = cases.filter(it => it.marking is none and it.status == :closed)

  <hgroup>
    <h1>"Your cases"</h1>
    <p>"Each adjustment is marked by itself, so two mistakes never make a right answer."</p>
  </hgroup>
  if @to_do.is_empty() {
    <p class="empty">"There's nothing to do until your supervisor opens a case."</p>
  }
  <CaseCards heading="To do" cases={@to_do}/>
  <CaseCards heading="Handed in" cases={@marked}/>
  <CaseCards heading="Closed before you handed in" cases={@missed}/>
}

view CaseCards(heading: Str, cases: List<TraineeCase>) {
  if cases.is_empty() { return }
  <h2>{heading}</h2>
  <ul class="cards" aria-label={heading}>
    for listed in cases { <CaseCard listed={listed}/> }
  </ul>
}

view CaseCard(listed: TraineeCase) {
  <li class="card stack">
    <hgroup>
      <h3><a href="/practice/{listed.id}">{listed.title}</a></h3>
      <p>{listed.address}</p>
    </hgroup>
    if listed.marking is some(marking) {
      <p>"Valued at {dollars(marking.value)}, with {scores_text(marking)}"</p>
      <div class="row">
        <VerdictBadge verdict={marking.verdict}/>
        if listed.has_feedback { <span class="badge">"Has feedback"</span> }
      </div>
    } else {
      <progress
        aria-label="Adjustments entered"
        value={listed.entered}
        max={listed.adjustments}
      ></progress>
      <p>"{listed.entered} of {listed.adjustments.with_noun("adjustment", "adjustments")} saved"</p>
      <div class="row">
        <span class="muted"><Deadline status={listed.status} deadline={listed.deadline}/></span>
        if listed.status == :open {
          <strong class="next end">
            if listed.entered == 0 { "Start →" } else { "Continue →" }
          </strong>
        }
      </div>
    }
  </li>
}

view SupervisorHome(cases: List<SupervisedCase>) {
  <header>
    <hgroup>
      <h1>"Cases"</h1>
      <p>
        "Write a practice case, publish it, and see whose answer is right for the right reasons."
      </p>
    </hgroup>
    <button
      on.click={
        id = await Server.authoring.add_sample()
        router.push("/cases/{id}")
      }
    >
      "Start from the sample"
    </button>
    <a class="button primary" href="/new-case"><Icon name={icons.plus}/>"New case"</a>
  </header>
  if cases.is_empty() {
    <p class="empty">
      "There are no cases yet. The sample is a finished one, to publish or to change."
    </p>
  } else {
    <CaseTable cases={cases}/>
  }
}

view CaseTable(cases: List<SupervisedCase>) {
  live columns = [
    column("title", "Case", cell_class: "wrap"),
    column("address", "Practice house", cell_class: "wrap"),
    column("status", "Status", filter: true),
    column("deadline", "Deadline"),
    column("adjustments", "Adjustments"),
    column("handed_in", "Handed in"),
  ]
  live table = data_table.table(cases, listed => listed.id, @columns)

  <DataTable table={@table} label="Cases">
    view cell(listed, field) {
      match field {
        "title" => <a class="row-link" href="/cases/{listed.id}">{listed.title}</a>
        "status" => <StatusBadge status={listed.status}/>
        else => "{@table.cell_text(listed, field)}"
      }
    }
  </DataTable>
}
