// A case is corrected while a trainee's worksheet is open, and they don't see it withdrawn.
import calls { Edit }
import test_tabs { BrowserTab, css }
import server/scenarios { TestClient, wait }
import ./account { joined }
import ./authoring
import ./case_form { CaseForm }
import ./fixtures { maple_court, published, supervisor, version }
import ./main { play }
import ./practice
import ./publishing

with scenarios

type Absence = other_tab | offline

data Scene { sue: TestClient, ann: TestClient, id: Text, tab: BrowserTab }

fn opened(asks_for_weights: Bool = false) -> Scene {
  (sue, ann) = (supervisor(), joined("ann"))
  id = published(sue, CaseForm { ..maple_court(), asks_for_weights })
  tab = ann.open_tab("/practice/{id}")
  Scene { sue, ann, id, tab }
}

fn Scene.type_amounts(self, third: Str = "-45000") {
  @tab.type("Garage at 1 Ash St", "9000")
  @tab.type("Basement at 2 Beech St", "-10000")
  @tab.type("Living area at 3 Cedar St", third)
}

fn Scene.correct(self, absence: Absence, make_edit: fn(edit CaseForm)) {
  if absence == :other_tab { @tab.hide() } else { @tab.set_network(:offline) }
  wait(10s)
  @sue.send(Server.publishing.withdraw(version(@id, 2)))
  was = @sue.send(Server.authoring.draft(@id))
  var corrected = copy was
  make_edit(edit corrected)
  _ = @sue.send(Server.authoring.update(@id, Edit.of(was, corrected)))
  @sue.send(Server.publishing.publish(version(@id, 4), none))
  if absence == :other_tab { @tab.show() } else { @tab.set_network(:ok) }
  wait(40s)
}

fn remove_cedar_street(edit form: CaseForm) { form.sales.truncate(2) }

fn Scene.saved_amounts(self) -> List<Int?> {
  :working(assignment) = @ann.send(Server.practice.open(@id)) else panic("it's been handed in")
  assignment.worksheet.entries.map(it => it.amount.map(amount => Int(amount)))
}

// The value is shown, asked about and marked, and nothing stops the hand-in.
fn Scene.expect_hands_in(self, value: Int, fields: Int = 2) {
  expect @tab.is_visible("Final value ${value.with_commas()}")
  expect @tab.has_text(css(".running-value"), "with {fields} of {fields} entered")
  expect @tab.has_text(css("main"), "withdrawn for correction")
  @tab.click("Hand in")
  expect @tab.is_visible("Hand in a value of ${value.with_commas()}?")
  @tab.click("Hand in for marking")
  :marked(report) = @ann.send(Server.practice.open(@id)) else panic("it wasn't handed in")
  expect report.marking.value == value and report.marking.score == 0
  expect @tab.is_visible("Right for the right reasons")
}

test "a removed sale's amount counts nowhere, even if it was a slip" with test_tabs {
  (absence, third) = (each(Absence.other_tab, Absence.offline), each("-45000", "45,00"))
  play(() => {
    scene = opened()
    scene.type_amounts(third: third)
    scene.correct(absence, remove_cedar_street)
    expect scene.tab.value("Garage at 1 Ash St") == "+$9,000"
    expect scene.tab.value("Basement at 2 Beech St") == "−$10,000"
    scene.expect_hands_in(309_500)
  })
}

test "nor does a removed difference's" with test_tabs {
  absence = each(Absence.other_tab, Absence.offline)
  play(() => {
    scene = opened()
    scene.type_amounts()
    scene.correct(absence, (edit form) => { _ = form.differences.remove(0) })
    scene.expect_hands_in(321_667)
  })
}

test "a slip in a removed field doesn't stop a save" with test_tabs {
  play(() => {
    scene = opened()
    scene.type_amounts(third: "45,00")
    scene.correct(:other_tab, remove_cedar_street)
    scene.tab.click("Save for later")
    expect scene.saved_amounts() == [some(9_000), some(-10_000)]
    scene.expect_hands_in(309_500)
  })
}

test "a slip in a removed sale's weight doesn't stop a hand-in" with test_tabs {
  play(() => {
    scene = opened(asks_for_weights: true)
    scene.type_amounts()
    for (address, weight) in [("1 Ash St", "60"), ("2 Beech St", "40"), ("3 Cedar St", "1x")] {
      scene.tab.type("Weight of {address}", weight)
    }

    scene.correct(:other_tab, remove_cedar_street)
    scene.expect_hands_in(309_400)
  })
}
