// Two supervisors work on one draft at once.
import calls { Edit }
import test_tabs { BrowserTab, css }
import server/scenarios { TestClient, wait }
import ../share/dollars { Amount }
import ./account { joined, signed_in }
import ./authoring
import ./case_form { CaseForm, RangedDifference }
import ./fixtures { elm_street, maple_court, published, supervisor, version, withdraw }
import ./main { play }

with scenarios

test "a draft isn't overwritten or deleted from a screen that's behind" {
  play(() => {
    (sue, sam) = (supervisor(), supervisor("sam"))
    id = sue.send(Server.authoring.add(elm_street()))
    change = Edit.of(elm_street(), CaseForm { ..elm_street(), large_error: 1 })
    _ = sam.send(Server.authoring.update(id, change))

    late_change = Edit.of(elm_street(), CaseForm { ..elm_street(), large_error: 2 })
    expect sue.send(Server.authoring.update(id, late_change)) fails e
      and e.code == "changed_elsewhere"
    expect sue.send(Server.authoring.delete(version(id, 1))) fails e
      and e.code == "changed_elsewhere"
  })
}

test "two supervisors edit one draft, and both changes are kept" with test_tabs {
  play(() => {
    (sue, sam) = (supervisor(), supervisor("sam"))
    id = sue.send(Server.authoring.add(elm_street()))
    (first, second) = (sue.open_tab("/cases/{id}/edit"), sam.open_tab("/cases/{id}/edit"))
    second.type("Highest for Garage, sale 1", "10,500")
    first.click("Remove sale 2")
    first.click("Save draft")
    wait(15s)
    second.click("Save draft")
    expect second.address() == "/cases/{id}/edit"  // The first press only shows what has changed.
    second.click("Save draft")
    saved = sue.send(Server.authoring.draft(id))
    expect saved.differences.map(it => it.high) == [some(10_500), some(-4_000)]
  })
}

// Sue and Admin have one draft open in the editor, and Admin saves first.
data Scene { client: TestClient, id: Text, sue: BrowserTab, admin: BrowserTab }

const notes = "Prices are flat."

fn plain() -> CaseForm { CaseForm { ..maple_court(), asks_for_weights: false } }

fn opened(form: CaseForm) -> Scene {
  client = supervisor()
  editing(client, client.send(Server.authoring.add(form)))
}

fn editing(client: TestClient, id: Str) -> Scene {
  editor: Text = "/cases/{id}/edit"
  (sue, admin) = (client.open_tab(editor), signed_in("admin").open_tab(editor, browser: "admin"))
  Scene { client, id, sue, admin }
}

fn Scene.saved(self) -> CaseForm { @client.send(Server.authoring.draft(@id)) }

// When Sue's page learns of Admin's save.
type Hearing = at_once | back_in_her_tab | as_she_saves

fn Scene.admin_saves(self, hearing: Hearing = :at_once) {
  if hearing == :back_in_her_tab { @sue.hide() }
  if hearing == :as_she_saves { @sue.set_network(:offline) }
  wait(10s)
  @admin.click("Save draft")
  expect @admin.address() == "/cases/{@id}"
  if hearing == :as_she_saves {
    @sue.click("Save draft")
    @sue.set_network(:ok)
  }

  @sue.show()
  wait(15s)
}

// Sue is asked one question, and her next press saves.
fn Scene.sue_chooses(self, answer: Str) {
  for step in ["Save draft", answer, "Save draft"] { @sue.click(step) }
  expect @sue.address() == "/cases/{@id}"
}

fn Scene.expect_believable(self, values: Str) {
  expect @sue.has_text(css("main"), "A final value of {values} is believable.")
}

// ## Keeping what the other has removed

// Sue keeps a row by "Use theirs" if she removed it, and otherwise by "Keep mine".
fn answer_for(sue_removes: Bool, keeps: Bool) -> Str {
  if sue_removes == keeps { "Use theirs" } else { "Keep mine" }
}

test "a sale that's kept comes back whole, and one that isn't goes whole" with test_tabs {
  (sue_removes, keeps) = (each(true, false), each(true, false))
  play(() => {
    scene = opened(plain())
    (remover, changer) = if sue_removes {
      (scene.sue, scene.admin)
    } else {
      (scene.admin, scene.sue)
    }

    remover.click("Remove sale 3")
    changer.type("Price of sale 3", "410,000")
    scene.admin_saves()
    scene.sue_chooses(answer_for(sue_removes, keeps))

    var expected = plain()
    expected.sales[2].price = 410_000
    if not keeps {
      expected.sales.truncate(2)
      expected.differences.truncate(2)
    }

    expect scene.saved() == expected
    scene.expect_believable(if keeps { "$324,667 to $330,667" } else { "$307,000 to $311,000" })
  })
}

test "so does a feature that's kept" with test_tabs {
  sue_removes = each(true, false)
  play(() => {
    scene = opened(plain())
    (remover, changer) = if sue_removes {
      (scene.sue, scene.admin)
    } else {
      (scene.admin, scene.sue)
    }

    remover.click("Remove feature 1")
    changer.type("What the house has for feature 1", "3-car")
    scene.admin_saves()
    scene.sue_chooses(answer_for(sue_removes, true))

    var expected = plain()
    expected.features[0].detail = "3-car"
    expect scene.saved() == expected
    scene.expect_believable("$321,333 to $327,333")
  })
}

test "a sale that's waiting to be kept shows its range, even after a reload" with test_tabs {
  play(() => {
    scene = opened(plain())
    scene.sue.type("Address of sale 3", "3 Cedar Ave")
    scene.admin.click("Remove sale 3")
    scene.admin_saves()
    expect scene.sue.value("Lowest for Living area, sale 3") == "−$50,000"
    scene.sue.reload()
    scene.sue_chooses("Keep mine")
    expect scene.saved().differences == plain().differences
  })
}

test "a new range is asked about by its sale, even if the removal is learned of late"
    with test_tabs {
  (answer, sales) = each(("Use theirs", 2), ("Keep mine", 3))
  play(() => {
    scene = opened(plain())
    scene.sue.type("Highest for Living area, sale 3", "-41,000")
    scene.admin.click("Remove sale 3")
    scene.admin_saves(hearing: :as_she_saves)
    expect scene.sue.has_text(css(".form-error"), "“3 Cedar St” was removed")
    for step in [answer, "Save draft"] { scene.sue.click(step) }
    expect scene.saved().sales.size == sales and scene.saved().differences.size == sales
  })
}

test "a reload before that question lets the sale go, and keeps her other typing" with test_tabs {
  play(() => {
    scene = opened(plain())
    scene.sue.type("Market notes", notes)
    scene.sue.type("Highest for Living area, sale 3", "-41,000")
    scene.admin.click("Remove sale 3")
    scene.admin_saves()
    scene.sue.reload()
    scene.sue_saves()
    expect scene.saved().notes == notes and scene.saved().sales.size == 2
  })
}

test "an editor that hasn't been touched just follows a removal" with test_tabs {
  play(() => {
    scene = opened(plain())
    scene.admin.click("Remove sale 3")
    scene.admin_saves()
    scene.sue.type("Market notes", notes)
    scene.sue.click("Save draft")
    expect scene.saved().notes == notes and scene.saved().differences.size == 2
  })
}

// Sue changes the price of 3 Cedar St, which Admin removes.
fn Scene.clash_over_cedar_street(self) {
  @sue.type("Price of sale 3", "410,000")
  @admin.click("Remove sale 3")
  @admin_saves()
}

test "a trainee's saved amount is still there for a sale that's kept" with test_tabs {
  play(() => {
    client = supervisor()
    id = published(client, plain())
    tab = joined("ann").open_tab("/practice/{id}")
    tab.type("Garage at 1 Ash St", "9000")
    tab.type("Basement at 2 Beech St", "-10000")
    tab.type("Living area at 3 Cedar St", "-45000")
    tab.click("Save for later")
    tab.visit("/")
    withdraw(client, id)

    scene = editing(client, id)
    scene.clash_over_cedar_street()
    scene.sue_chooses("Keep mine")
    for step in ["Publish", "Confirm"] { scene.sue.click(step) }
    tab.visit("/practice/{id}")
    expect tab.value("Living area at 3 Cedar St") == "−$45,000"
    expect tab.is_visible("Final value $328,000") and tab.has_text(css("footer"), "3 of 3 entered")
  })
}

test "a sale that's kept in a copy still has its range in common with the original" with test_tabs {
  play(() => {
    client = supervisor()
    scene = editing(client, client.send(Server.authoring.duplicate(published(client, plain()))))
    scene.sue.type("Highest for Garage, sale 1", "11000")
    scene.sue.type("Highest for Basement, sale 2", "-7000")
    scene.clash_over_cedar_street()
    scene.sue_chooses("Keep mine")
    expect scene.sue.is_disabled("Publish")
    expect scene.sue.texts(css(".alert li")) == ["Living area at 3 Cedar St"]
  })
}

test "a removed sale is still asked about after the other has saved again" with test_tabs {
  keeps = each(true, false)
  play(() => {
    scene = opened(plain())
    scene.clash_over_cedar_street()
    scene.admin.click("Edit")
    scene.admin.type("Title", "Oak Court")
    scene.admin_saves()
    scene.sue.click("Save draft")
    expect scene.sue.has_text(css("form"), "“3 Cedar St” was removed")
    for step in [answer_for(false, keeps), "Save draft"] { scene.sue.click(step) }

    var expected = CaseForm { ..plain(), title: "Oak Court" }
    expected.sales[2].price = 410_000
    if not keeps {
      expected.sales.truncate(2)
      expected.differences.truncate(2)
    }

    expect scene.saved() == expected
  })
}

test "a sale that one removes and a feature that the other removes both go" with test_tabs {
  play(() => {
    scene = opened(plain())
    scene.sue.click("Remove sale 3")
    scene.admin.click("Remove feature 1")
    scene.admin_saves()
    scene.sue.click("Save draft")
    expect scene.saved().sales.size == 3 and not scene.sue.is_visible("Keep mine")
    scene.sue.click("Save draft")

    CaseForm { sales, features, differences, .. } = scene.saved()
    expect sales == plain().sales[..2] and features == plain().features[1..]
    expect differences == [plain().differences[1]]
    scene.expect_believable("$303,000 to $306,000")
  })
}

test "a removed feature comes back if the other added to it just before a reload" with test_tabs {
  play(() => {
    scene = opened(plain())
    scene.sue.click("Remove feature 1")
    wait(2s)
    scene.sue.hide()
    wait(10s)
    scene.admin.click("Add a difference in Garage, sale 2")
    scene.admin.type("Garage, sale 2", "None")
    scene.admin.type("Lowest for Garage, sale 2", "16,000")
    scene.admin.type("Highest for Garage, sale 2", "20,000")
    scene.admin.click("Save draft")
    theirs = scene.saved()
    expect theirs.differences.map(it => it.high)
      == [10_000, -8_000, -40_000, 20_000].map(it => Amount.of(it))

    scene.sue.reload()
    scene.sue.show()
    scene.sue.click("Save draft")
    expect scene.sue.address() == "/cases/{scene.id}/edit" and scene.saved() == theirs
    expect scene.sue.value("Feature 1") == "Garage"
    scene.sue.click("Save draft")
    expect scene.sue.address() == "/cases/{scene.id}" and scene.saved() == theirs
  })
}

// A sale or a feature of Elm Street, whose differences each have one of both.
table Owner | remove: Str        | field: Str                         | id: Int {
  oak       | "Remove sale 1"    | "Address of sale 1"                | 20
  pine      | "Remove sale 2"    | "Address of sale 2"                | 21
  garage    | "Remove feature 1" | "What the house has for feature 1" | 10
  pool      | "Remove feature 3" | "What the house has for feature 3" | 12
}

type Change = nothing | new_range | removal

// Each sale and feature of Elm Street meet in a cell, which has words such as "Garage, sale 1".
data Cell { words: Text, sale_id: Int, feature_id: Int }

fn cells_of(owner: Owner) -> List<Cell> {
  var cells = List<Cell>()
  for i, sale in elm_street().sales {
    for feature in elm_street().features {
      if owner.id != sale.id and owner.id != feature.id { continue }
      words: Text = "{feature.name}, sale {i + 1}"
      cells.push(Cell { words, sale_id: sale.id, feature_id: feature.id })
    }
  }

  cells
}

// Makes the change on the page and in `form`. A new range in an empty cell adds a difference.
fn make_change(tab: BrowserTab, edit form: CaseForm, cell: Cell, change: Change) {
  Cell { words, sale_id, feature_id } = cell
  found = form.differences.find_where(it => (it.sale_id, it.feature_id) == (sale_id, feature_id))
  match (change, found) {
    (:nothing, _) | (:removal, none) => return
    (:removal, some(i)) => {
      tab.click("Remove the difference in {words}")
      _ = form.differences.remove(i)
    }
    (:new_range, some(i)) => {
      tab.type("Highest for {words}", "20000")
      form.differences[i].high = 20_000
    }
    (:new_range, none) => {
      tab.click("Add a difference in {words}")
      for field in ["", "Lowest for ", "Highest for "] { tab.type("{field}{words}", "7") }
      form.differences.push(RangedDifference {
        id: 0,
        sale_id,
        feature_id,
        detail: "7",
        low: 7,
        high: 7,
      })
    }
  }
}

// The differences are in order, and one that the page added has the id 0.
fn comparable(take form: CaseForm) -> CaseForm {
  for edit it in form.differences {
    if not elm_street().differences.any(saved => saved.id == it.id) { it.id = 0 }
  }

  form.differences.sort_by(it => (it.sale_id, it.feature_id))
  form
}

test "whatever one changed in what the other removed, the chosen version is saved" (
  owner: Owner,
  sue_removes: Bool,
  keeps: Bool,
  is_renamed: Bool,
  changes: [Change; 3],
  changes_before_removing: [Change; 3],
  reloads: Bool,
  hearing: Hearing,
) with test_tabs {
  set_time_limit(5m)
  play(() => {
    scene = opened(elm_street())
    (remover, changer) = if sue_removes {
      (scene.sue, scene.admin)
    } else {
      (scene.admin, scene.sue)
    }

    var removed = elm_street(), changed = elm_street()
    for i, cell in cells_of(owner) {
      make_change(remover, edit removed, cell, changes_before_removing[i])
      make_change(changer, edit changed, cell, changes[i])
    }

    remover.click(owner.remove)
    removed.sales.retain(it => it.id != owner.id)
    removed.features.retain(it => it.id != owner.id)
    removed.differences.retain(it => it.sale_id != owner.id and it.feature_id != owner.id)
    if is_renamed {
      changer.type(owner.field, "New")
      for edit it in changed.sales {
        if it.id == owner.id { it.address = "New" }
      }

      for edit it in changed.features {
        if it.id == owner.id { it.detail = "New" }
      }
    }

    wait(2s)
    if reloads { scene.sue.reload() }
    scene.admin_saves(hearing: hearing)

    // There's a choice to make when a saved row has been changed. So there is for one that Admin
    // has added, if her page knew of it before she pressed.
    asks_about_new = sue_removes and hearing != :as_she_saves
    is_asked = is_renamed
      or changed.differences.any(it => it.high == 20_000 or (asks_about_new and it.id == 0))
    answer = answer_for(sue_removes, keeps)
    if hearing != :as_she_saves { scene.sue.click("Save draft") }
    expect scene.sue.is_visible(answer) == is_asked
    for _ in 0..scene.sue.count(answer) {
      scene.sue.click(css(".form-error:nth-of-type(2) button", text: answer))
    }

    if scene.sue.is_visible("Save draft") { scene.sue.click("Save draft") }
    expect scene.sue.address() == "/cases/{scene.id}"
    expect comparable(scene.saved())
      == comparable(if is_asked and keeps { changed } else { removed })
  })
}

// ## Fields that leave the screen

// The first press may only say that the draft has changed.
fn Scene.sue_saves(self) {
  @sue.click("Save draft")
  expect not @sue.is_visible("Keep mine")
  if @sue.is_visible("Save draft") { @sue.click("Save draft") }
  expect @sue.address() == "/cases/{@id}"
}

test "a blank difference goes with the sale that the other has removed" with test_tabs {
  (is_away, reloads) = (each(false, true), each(false, true))
  play(() => {
    scene = opened(plain())
    scene.sue.type("Market notes", notes)
    scene.sue.click("Add a difference in Basement, sale 3")
    wait(2s)
    if is_away { scene.sue.hide() }
    scene.admin.click("Remove sale 3")
    scene.admin_saves()
    if reloads { scene.sue.reload() }
    scene.sue.show()
    wait(15s)
    scene.sue_saves()

    var expected = CaseForm { ..plain(), notes }
    expected.sales.truncate(2)
    expected.differences.truncate(2)
    expect scene.saved() == expected
  })
}

test "half a weight range is undone when the other turns weights off" with test_tabs {
  reloads = each(false, true)
  play(() => {
    scene = opened(maple_court())
    scene.sue.type("Market notes", notes)
    scene.sue.type("Highest weight for sale 1", "")
    scene.admin.click("Ask trainees to weight the sales")
    scene.admin_saves()
    if reloads { scene.sue.reload() }
    scene.sue_saves()
    expect scene.saved() == CaseForm { ..plain(), notes }

    for step in ["Edit", "Ask trainees to weight the sales"] { scene.sue.click(step) }
    expect [1, 2, 3].flat_map(
      sale => ["Lowest", "Highest"].map(end => scene.sue.value("{end} weight for sale {sale}"))
    ) == ["50", "70", "20", "40", "0", "20"]
  })
}

table Slip   | amount: Str | weight: Str {
  blank      | ""          | ""
  unreadable | "4,5"       | "1x"
  too_low    | "-60000"    | "19"
}

// What's wrong with the fields of 2 Beech St, which differs in its Basement.
data Flaws { has_blank_difference: Bool, has_no_detail: Bool, amount: Slip?, weight: Slip? }

test "whatever is wrong with a field, it stops nothing once it has left the screen" (
  flaws: Flaws,
  removes_sale: Bool,
  sue_hides: Bool,
  reloads: Bool,
) with test_tabs {
  set_time_limit(5m)
  play(() => {
    scene = opened(maple_court())
    sue = scene.sue
    sue.type("Market notes", notes)
    if flaws.has_blank_difference { sue.click("Add a difference in Garage, sale 2") }
    if flaws.has_no_detail { sue.type("Basement, sale 2", "") }
    if flaws.amount is some(slip) { sue.type("Highest for Basement, sale 2", slip.amount) }

    // A sale that she has changed would stay on her screen, so this is in one that isn't removed.
    weighted_sale = if removes_sale { 1 } else { 2 }
    if flaws.weight is some(slip) {
      sue.type("Highest weight for sale {weighted_sale}", slip.weight)
    }

    hider = if sue_hides { sue } else { scene.admin }
    var expected = CaseForm { ..plain(), notes }
    hider.click("Ask trainees to weight the sales")
    if removes_sale {
      hider.click("Remove sale 2")
      _ = expected.sales.remove(1)
      _ = expected.differences.remove(1)
    } else {
      for feature in ["Remove feature 2", "Remove feature 1"] { hider.click(feature) }
      expected.features.remove_range(0, 2)
      expected.differences.remove_range(0, 2)
    }

    if sue_hides { wait(2s) } else { scene.admin_saves() }
    if reloads { sue.reload() }
    scene.sue_saves()
    expect scene.saved() == expected
  })
}
