// These save rows as earlier releases did, and then start the server on them. One could publish two
// cases with the same ranges, which `State.rules` now refuses.
import test_tabs { css }
import server/private_rows { Private }
import server/rules
import server/saved_state
import server/scenarios { kill, main_host, start }
import server/store
import ../share/dollars { Amount, Price, Range }
import ../share/sheet { Difference, Feature, Label, Prose, Sale, Sheet }
import ./account { joined }
import ./case_form
import ./fixtures { canceling, elm_hand_in, elm_street, supervisor, version }
import ./home { trainee_cases }
import ./main { play }
import ./publishing
import ./state { AnswerKey, Case, WorkKey }

with scenarios, test_tabs

type EarlierState {
  cases: store.Table<Text, Case> = store.Table(),
  answer_keys: store.Table<Text, Private<AnswerKey>> = store.Table(),
}

EarlierState is store.Tables

EarlierState is saved_state.Stored {
  fn rules(_before: EarlierState, _after: EarlierState, edit _tx: saved_state.Tx) {}
}

const earlier_database = saved_state.Database<EarlierState>.new()

fn save_twins(folder: Path) {
  (sheet, answers) = (case_form.sheet_of(elm_street()), case_form.answers_of(elm_street()))
  copied = Sheet { ..sheet, title: "Elm Street (copy)" }
  with saved_state.Store = earlier_database.open_in(folder) {
    earlier_database.change(rules.no_caller(), (db, _) => {
      db.cases.insert("original", Case { sheet, is_published: true })
      db.cases.insert("copy", Case { sheet: copied, is_published: true })
      for id in ["original", "copy"] { db.answer_keys.insert(id, Private(id, answers)) }
    })

    earlier_database.close()
  }
}

fn restart_with_twins() {
  kill()
  main_host().run_function(() => save_twins("earlier"))
  start(["DATA=earlier"])
}

test "cases that were published with the same ranges can be closed, and reopened with a warning" {
  play(() => {
    restart_with_twins()
    (tab, ann) = (supervisor().open_tab("/cases/original"), joined("ann"))
    _ = ann.send(elm_hand_in("original", canceling))
    for step in ["More", "Close now", "Reopen"] { tab.click(step) }
    expect trainee_cases(ann).map(it => it.status) == [:closed, :open]
    expect tab.texts(css("dialog .alert")) == [
      "This case has ranges in common with Elm Street (copy). A trainee who hands in one can read them before trying another.",
    ]

    tab.click("Confirm")
    expect trainee_cases(ann).map(it => it.status) == [:open, :open]
    expect ann.open_tab("/practice/original").texts(css(".score strong")) == ["$19,000"]
  })
}

test "once one of those is withdrawn, it needs new ranges" {
  play(() => {
    restart_with_twins()
    sue = supervisor()
    sue.send(Server.publishing.withdraw(version("copy", 1)))
    expect sue.send(Server.publishing.publish(version("copy", 2), none)) fails e
      and e.message.contains("ranges in common")
  })
}

// ## Before weights
// These are the types as that release saved them.

data PlainSheet {
  title: Label,
  address: Label,
  notes: Prose = "",
  features: List<Feature> = [],
  sales: List<Sale> = [],
  differences: List<Difference> = [],
}

data PlainCase {
  sheet: PlainSheet,
  is_published: Bool = false,
  deadline: Moment? = none,
  revision: Int = 1,
  withdrawn: Moment? = none,
}

data PlainKey { large_error: Price, ranges: Map<Int, Range> }
data PlainWork { amounts: Map<Int, Amount> = Map(), reasoning: Prose = "" }
data PlainAttempt { work: PlainWork, handed_in: Moment }

type PlainState {
  cases: store.Table<Text, PlainCase> = store.Table(),
  answer_keys: store.Table<Text, Private<PlainKey>> = store.Table(),
  attempts: store.Table<WorkKey, Private<PlainAttempt>> = store.Table(),
}

PlainState is store.Tables

PlainState is saved_state.Stored {
  fn rules(_before: PlainState, _after: PlainState, edit _tx: saved_state.Tx) {}
}

const plain_database = saved_state.Database<PlainState>.new()

fn save_plain_attempt(folder: Path) {
  Sheet { title, address, features, sales, differences, .. } = case_form.sheet_of(elm_street())
  sheet = PlainSheet { title, address, features, sales, differences }
  answers = PlainKey { large_error: 5_000, ranges: case_form.answers_of(elm_street()).ranges }
  work = PlainWork { amounts: Map.of([1, 2, 3, 4], id => (id, canceling[id - 1])) }
  attempt = PlainAttempt { work, handed_in: Moment.epoch() }
  with saved_state.Store = plain_database.open_in(folder) {
    plain_database.change(rules.no_caller(), (db, _) => {
      db.cases.insert("elm", PlainCase { sheet, is_published: true })
      db.answer_keys.insert("elm", Private("elm", answers))
      db.attempts.insert(("elm", "ann"), Private("ann", attempt))
    })

    plain_database.close()
  }
}

test "an attempt from before weights has the same marking, and no weighting score" {
  play(() => {
    kill()
    main_host().run_function(() => save_plain_attempt("earlier"))
    start(["DATA=earlier"])
    tab = supervisor().open_tab("/cases/elm/attempts/ann")
    expect tab.texts(css(".verdict h2, .score strong, .needle"))
      == ["Right for the wrong reasons", "$19,000", "$311,000"]
    expect not tab.screen().lower_ascii().contains("weight")
  })
}
