import calls { Edit }
import test_tabs { css, open_tab }
import server/scenarios { TestClient }
import ./account { joined }
import ./case_form { CaseForm }
import ./fixtures {
  canceling, faultless, hand_in_amounts, published, save_amounts, supervisor, version, widened,
}
import ./main { play }
import ./publishing

with scenarios, test_tabs

pub fn supervised_cases(viewer: TestClient) -> List<SupervisedCase> {
  :supervising(listed) = viewer.send(Server.home.cases()) else panic("that's a trainee")
  listed
}

pub fn trainee_cases(viewer: TestClient) -> List<TraineeCase> {
  :training(listed) = viewer.send(Server.home.cases()) else panic("that's a supervisor")
  listed
}

test "a visitor is asked to sign in, and a new trainee finds no cases" {
  play(() => {
    visitor = open_tab("/")
    expect visitor.is_visible("Sign in") and not visitor.is_visible("Create an account")
    expect joined("ann").open_tab("/").has_text(css(".empty"), "There's nothing to do")
  })
}

test "the sample is ready to publish" {
  play(() => {
    sue = supervisor()
    tab = sue.open_tab("/")
    expect tab.has_text(css(".empty"), "There are no cases yet.")
    tab.click("Start from the sample")
    sue.send(Server.publishing.publish(version(supervised_cases(sue)[0].id, 1), none))
  })
}

test "a trainee's cases are grouped by how far they've got, and a supervisor's are counted" {
  play(() => {
    (sue, ann) = (supervisor(), joined("ann"))
    [due, begun, done, missed] = [("Due", 1), ("Begun", 2), ("Done", 0), ("Missed", 3)].map(
      ((title, dollars)) => published(sue, CaseForm { ..widened(dollars), title })
    ) else never
    sue.send(Server.publishing.set_deadline(version(due, 2), Clock.now() + 1h))
    save_amounts(ann, begun, [0, 1, 2])
    hand_in_amounts(ann, done, canceling)
    bo = joined("bo")
    hand_in_amounts(bo, done, faultless)
    hand_in_amounts(bo, missed, faultless)
    sue.send(Server.publishing.close(version(missed, 2)))

    tab = ann.open_tab("/")
    expect tab.texts(css("h2, h3"))
      == ["To do", "Due", "Begun", "Handed in", "Done", "Closed before you handed in", "Missed"]
    expect tab.is_visible("3 of 4 adjustments saved")
    expect tab.is_visible("Valued at $311,000, with a score of $19,000")
    expect tab.texts(css(".badge")) == ["Right for the wrong reasons"]

    office = sue.open_tab("/")
    expect office.texts(css("td:nth-child(1)")) == ["Missed", "Done", "Begun", "Due"]
    expect office.texts(css("td .status")) == ["Closed", "Open", "Open", "Open"]
    expect office.texts(css("td:nth-child(6)")) == ["1", "2", "0", "0"]
  })
}
