// Sue and Admin have one draft open in the editor, and Admin saves first.
import test_tabs { BrowserTab, css }
import server/scenarios { TestClient, wait }
import ./account { signed_in }
import ./authoring
import ./case_form { CaseForm }
import ./fixtures { maple_court, supervisor }
import ./main { play }

with scenarios

data Scene { client: TestClient, id: Text, sue: BrowserTab, admin: BrowserTab }

fn plain() -> CaseForm { CaseForm { ..maple_court(), asks_for_weights: false } }

fn opened(form: CaseForm) -> Scene {
  client = supervisor()
  id = client.send(Server.authoring.add(form))
  editor: Text = "/cases/{id}/edit"
  (sue, admin) = (client.open_tab(editor), signed_in("admin").open_tab(editor, browser: "admin"))
  Scene { client, id, sue, admin }
}

fn Scene.saved(self) -> CaseForm { @client.send(Server.authoring.draft(@id)) }

fn Scene.admin_saves(self) {
  @admin.click("Save draft")
  expect @admin.address() == "/cases/{@id}"
  wait(15s)
}

// Sue is asked one question, and her next press saves.
fn Scene.sue_chooses(self, answer: Str) {
  for step in ["Save draft", answer, "Save draft"] { @sue.click(step) }
  expect @sue.address() == "/cases/{@id}"
}

fn Scene.expect_believable(self, values: Str) {
  expect @sue.has_text(css("main"), "A final value of {values} is believable.")
}

// ## Keeping what the other has removed

// Sue keeps a row by "Use theirs" if she removed it, and otherwise by "Keep mine".
fn answer_for(sue_removes: Bool, keeps: Bool) -> Str {
  if sue_removes == keeps { "Use theirs" } else { "Keep mine" }
}

test "a sale that's kept comes back whole, and one that isn't goes whole" with test_tabs {
  (sue_removes, keeps) = (each(true, false), each(true, false))
  play(() => {
    scene = opened(plain())
    (remover, changer) = if sue_removes {
      (scene.sue, scene.admin)
    } else {
      (scene.admin, scene.sue)
    }

    remover.click("Remove sale 3")
    changer.type("Price of sale 3", "410,000")
    scene.admin_saves()
    scene.sue_chooses(answer_for(sue_removes, keeps))

    var expected = plain()
    expected.sales[2].price = 410_000
    if not keeps {
      expected.sales.truncate(2)
      expected.differences.truncate(2)
    }

    expect scene.saved() == expected
    scene.expect_believable(if keeps { "$324,667 to $330,667" } else { "$307,000 to $311,000" })
  })
}

test "so does a feature that's kept" with test_tabs {
  sue_removes = each(true, false)
  play(() => {
    scene = opened(plain())
    (remover, changer) = if sue_removes {
      (scene.sue, scene.admin)
    } else {
      (scene.admin, scene.sue)
    }

    remover.click("Remove feature 1")
    changer.type("What the house has for feature 1", "3-car")
    scene.admin_saves()
    scene.sue_chooses(answer_for(sue_removes, true))

    var expected = plain()
    expected.features[0].detail = "3-car"
    expect scene.saved() == expected
    scene.expect_believable("$321,333 to $327,333")
  })
}
