// An earlier release could publish two cases with the same ranges. `State.rules` now refuses that,
// so this saves such rows without the rules, and then starts the server on them.
import test_tabs { css }
import server/private_rows { Private }
import server/rules
import server/saved_state
import server/scenarios { kill, main_host, start }
import server/store
import ../share/sheet { Sheet }
import ./account { joined }
import ./case_form
import ./fixtures { canceling, elm_street, handing_in, supervisor, version }
import ./home { trainee_cases }
import ./main { play }
import ./publishing
import ./state { AnswerKey, Case }

with scenarios, test_tabs

type EarlierState {
  cases: store.Table<Text, Case> = store.Table(),
  answer_keys: store.Table<Text, Private<AnswerKey>> = store.Table(),
}

EarlierState is store.Tables

EarlierState is saved_state.Stored {
  fn rules(_before: EarlierState, _after: EarlierState, edit _tx: saved_state.Tx) {}
}

const earlier_database = saved_state.Database<EarlierState>.new()

fn save_twins(folder: Path) {
  (sheet, answers) = (case_form.sheet_of(elm_street()), case_form.answers_of(elm_street()))
  copied = Sheet { ..sheet, title: "Elm Street (copy)" }
  with saved_state.Store = earlier_database.open_in(folder) {
    earlier_database.change(rules.no_caller(), (db, _) => {
      db.cases.insert("original", Case { sheet, is_published: true })
      db.cases.insert("copy", Case { sheet: copied, is_published: true })
      for id in ["original", "copy"] { db.answer_keys.insert(id, Private(id, answers)) }
    })

    earlier_database.close()
  }
}

fn restart_with_twins() {
  kill()
  main_host().run_function(() => save_twins("earlier"))
  start(["DATA=earlier"])
}

test "cases that were published with the same ranges can be closed, and reopened with a warning" {
  play(() => {
    restart_with_twins()
    (tab, ann) = (supervisor().open_tab("/cases/original"), joined("ann"))
    _ = ann.send(handing_in("original", canceling))
    for step in ["More", "Close now", "Reopen"] { tab.click(step) }
    expect trainee_cases(ann).map(it => it.status) == [:closed, :open]
    expect tab.texts(css("dialog .alert")) == [
      "This case has ranges in common with Elm Street (copy). A trainee who hands in one can read them before trying another.",
    ]

    tab.click("Confirm")
    expect trainee_cases(ann).map(it => it.status) == [:open, :open]
    expect ann.open_tab("/practice/original").texts(css(".score strong")) == ["$19,000"]
  })
}

test "once one of those is withdrawn, it needs new ranges" {
  play(() => {
    restart_with_twins()
    sue = supervisor()
    sue.send(Server.publishing.withdraw(version("copy", 1)))
    expect sue.send(Server.publishing.publish(version("copy", 2), none)) fails e
      and e.message.contains("ranges in common")
  })
}
