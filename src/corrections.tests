// A case is withdrawn, corrected and published again after a trainee has begun it.
import calls { Edit }
import test_tabs { BrowserTab, css }
import server/scenarios { TestClient, becomes_true, wait }
import ./account { joined }
import ./authoring
import ./case_form { CaseForm }
import ./fixtures {
  assignment_of, correct, elm_hand_in, elm_street, faultless, hand_in_amounts, maple_amounts,
  maple_court, published, republish, save_amounts, supervisor, version, withdraw,
}
import ./main { play }
import ./practice { running_value, type_canceling, type_maple_court }
import ./publishing

with scenarios

test "a worksheet lasts while its case is withdrawn and corrected" {
  play(() => {
    (sue, ann) = (supervisor(), joined("ann"))
    id = published(sue, elm_street())
    save_amounts(ann, id, [9_000, -5_000])
    withdraw(sue, id)
    expect ann.send(Server.practice.open(id)) fails e and e.kind is :not_found

    republish(sue, id, form => { _ = form.differences.remove(0) })
    entries = assignment_of(ann, id).worksheet.entries
    expect entries.map(it => it.amount) == [some(-5_000), none, none]

    sue.send(Server.publishing.withdraw(version(id, 5)))
    sue.send(Server.authoring.delete(version(id, 6)))
  })
}

test "an attempt isn't marked against a case that the trainee hasn't seen" {
  play(() => {
    (sue, ann) = (supervisor(), joined("ann"))
    id = published(sue, elm_street())
    withdraw(sue, id)
    expect ann.send(elm_hand_in(id, faultless)) fails e and e.kind is :not_found

    republish(sue, id, form => { form.differences[0].detail = "3-car" })
    expect ann.send(elm_hand_in(id, faultless)) fails e and e.code == "changed_elsewhere"
  })
}

test "typing lasts while a case is withdrawn and corrected" with test_tabs {
  play(() => {
    sue = supervisor()
    id = published(sue, elm_street())
    tab = joined("ann").open_tab("/practice/{id}")
    type_canceling(tab)
    withdraw(sue, id)
    expect becomes_true(15s, () => tab.has_text(css("h1"), "It may have been withdrawn."))

    republish(sue, id, form => { form.sales[0].price = 302_000 })
    expect becomes_true(15s, () => tab.is_visible("Final value $312,000"))
  })
}

// Where a trainee's work is while their case is being corrected.
type Whereabouts = open_tab | closed_tab | saved

test "wherever their work was, a trainee is told of a correction before they hand in"
    with test_tabs {
  set_time_limit(2m)
  whereabouts = each(Whereabouts.open_tab, Whereabouts.closed_tab, Whereabouts.saved)
  var corrected = elm_street()
  if each(true, false) {
    corrected.differences[0].detail = "3-car"
  } else {
    corrected.notes = "A garage bay is worth about $4,000."
  }

  play(() => {
    (sue, ann) = (supervisor(), joined("ann"))
    id = published(sue, elm_street())
    var tab = ann.open_tab("/practice/{id}")
    type_canceling(tab)
    expect tab.count(css(".alert")) == 0
    if whereabouts == :saved { tab.click("Save for later") }
    wait(2s)
    if whereabouts != :open_tab { tab.close() }

    withdraw(sue, id)
    wait(15s)
    republish(sue, id, form => { form = copy corrected })
    match whereabouts {
      :open_tab => wait(15s)
      :closed_tab => tab = ann.open_tab("/practice/{id}")
      :saved => tab = ann.open_tab("/practice/{id}", browser: "phone")
    }

    warning = "withdrawn for correction on Mar 1, 2027"
    expect tab.has_text(css("main"), warning)
    tab.click("Hand in")
    expect tab.has_text(css("dialog"), warning)
    tab.click("Hand in for marking")
    expect tab.is_visible("Right for the wrong reasons")
  })
}

// ## Weights

// Ann saves weights of 60, 30 and 10, and the case is then corrected. Returns its id.
fn saved_and_corrected(ann: TestClient, make_edit: fn(edit CaseForm)) -> Text {
  sue = supervisor()
  id = published(sue, maple_court())
  tab = ann.open_tab("/practice/{id}")
  type_maple_court(tab, ["60", "30", "10"])
  tab.click("Save for later")
  tab.close()
  correct(sue, id, make_edit)
  id
}

test "weights are kept through a correction, but a removed sale's is ignored" with test_tabs {
  play(() => {
    ann = joined("ann")
    id = saved_and_corrected(ann, form => form.sales.truncate(2))
    tab = ann.open_tab("/practice/{id}")
    expect tab.value("Weight of 1 Ash St") == "60" and tab.value("Weight of 2 Beech St") == "30"
    expect running_value(tab) == "Weights total 90%"
    expect hand_in_amounts(ann, id, maple_amounts[..2], percents: [60, 30]) fails e
      and e.message.contains("total 100%")

    tab.type("Weight of 2 Beech St", "40")
    tab.click("Hand in")
    expect tab.is_visible("Hand in a value of $309,400?")
    tab.click("Hand in for marking")
    expect tab.is_visible("Right for the right reasons")
  })
}

test "weights are ignored once a case no longer asks for them" with test_tabs {
  play(() => {
    ann = joined("ann")
    id = saved_and_corrected(ann, form => { form.asks_for_weights = false })
    tab = ann.open_tab("/practice/{id}")
    expect running_value(tab) == "Final value $324,667" and tab.count(css(".weight")) == 0
    for step in ["Hand in", "Hand in for marking"] { tab.click(step) }
    expect tab.has_text(css(".verdict"), "The final value of $324,667 is believable")
    expect not tab.screen().lower_ascii().contains("weight")
  })
}

test "typing lasts while a correction begins to ask for weights, or stops" with test_tabs {
  asks = each(true, false)
  play(() => {
    sue = supervisor()
    id = published(sue, CaseForm { ..maple_court(), asks_for_weights: not asks })
    tab = joined("ann").open_tab("/practice/{id}")
    tab.type("Garage at 1 Ash St", "9,000")
    correct(sue, id, form => { form.asks_for_weights = asks })
    wait(15s)
    expect running_value(tab) == (if asks { "Weights total 0%" } else { "Final value $343,000" })
    expect tab.count(css(".weight")) == (if asks { 3 } else { 0 })
    expect tab.value("Garage at 1 Ash St") == "9,000"
  })
}

// ## An open worksheet whose trainee doesn't see the case withdrawn

type Absence = other_tab | offline

data Scene { sue: TestClient, ann: TestClient, id: Text, tab: BrowserTab }

fn opened(asks_for_weights: Bool = false) -> Scene {
  (sue, ann) = (supervisor(), joined("ann"))
  id = published(sue, CaseForm { ..maple_court(), asks_for_weights })
  tab = ann.open_tab("/practice/{id}")
  Scene { sue, ann, id, tab }
}

fn Scene.type_amounts(self, third: Str = "-45000") {
  @tab.type("Garage at 1 Ash St", "9000")
  @tab.type("Basement at 2 Beech St", "-10000")
  @tab.type("Living area at 3 Cedar St", third)
}

fn Scene.miss_correction(self, absence: Absence, make_edit: fn(edit CaseForm)) {
  if absence == :other_tab { @tab.hide() } else { @tab.set_network(:offline) }
  wait(10s)
  correct(@sue, @id, make_edit)
  if absence == :other_tab { @tab.show() } else { @tab.set_network(:ok) }
  wait(40s)
}

fn remove_cedar_street(edit form: CaseForm) { form.sales.truncate(2) }

fn Scene.saved_amounts(self) -> List<Int?> {
  assignment_of(@ann, @id).worksheet.entries.map(it => it.amount.map(amount => Int(amount)))
}

// The value is shown, asked about and marked, and nothing stops the hand-in.
fn Scene.expect_hands_in(self, value: Int, fields: Int = 2) {
  expect @tab.is_visible("Final value ${value.with_commas()}")
  expect @tab.has_text(css(".running-value"), "with {fields} of {fields} entered")
  expect @tab.has_text(css("main"), "withdrawn for correction")
  @tab.click("Hand in")
  expect @tab.is_visible("Hand in a value of ${value.with_commas()}?")
  @tab.click("Hand in for marking")
  :marked(report) = @ann.send(Server.practice.open(@id)) else panic("it wasn't handed in")
  expect report.marking.value == value and report.marking.score == 0
  expect @tab.is_visible("Right for the right reasons")
}

test "a removed sale's amount counts nowhere, even if it was a slip" with test_tabs {
  (absence, third) = (each(Absence.other_tab, Absence.offline), each("-45000", "45,00"))
  play(() => {
    scene = opened()
    scene.type_amounts(third: third)
    scene.miss_correction(absence, remove_cedar_street)
    expect scene.tab.value("Garage at 1 Ash St") == "+$9,000"
    expect scene.tab.value("Basement at 2 Beech St") == "−$10,000"
    scene.expect_hands_in(309_500)
  })
}

test "nor does a removed difference's" with test_tabs {
  absence = each(Absence.other_tab, Absence.offline)
  play(() => {
    scene = opened()
    scene.type_amounts()
    scene.miss_correction(absence, (edit form) => { _ = form.differences.remove(0) })
    scene.expect_hands_in(321_667)
  })
}

test "a correction that removes a sale and changes a price gives the new value" with test_tabs {
  play(() => {
    scene = opened()
    scene.type_amounts()
    scene.miss_correction(:other_tab, (edit form) => {
      remove_cedar_street(edit form)
      form.sales[0].price = 303_000
    })

    scene.expect_hands_in(311_000)
  })
}

test "a slip in a removed field doesn't stop a save" with test_tabs {
  play(() => {
    scene = opened()
    scene.type_amounts(third: "45,00")
    scene.miss_correction(:other_tab, remove_cedar_street)
    scene.tab.click("Save for later")
    expect scene.saved_amounts() == [some(9_000), some(-10_000)]
    scene.expect_hands_in(309_500)
  })
}

test "a slip in a removed sale's weight doesn't stop a hand-in" with test_tabs {
  play(() => {
    scene = opened(asks_for_weights: true)
    scene.type_amounts()
    for (address, weight) in [("1 Ash St", "60"), ("2 Beech St", "40"), ("3 Cedar St", "1x")] {
      scene.tab.type("Weight of {address}", weight)
    }

    scene.miss_correction(:other_tab, remove_cedar_street)
    scene.expect_hands_in(309_400)
  })
}

test "typing lasts through a press that's refused after a removal, and a reload" with test_tabs {
  play(() => {
    scene = opened()
    scene.type_amounts()
    scene.tab.type("Basement at 2 Beech St", "-10,00")
    scene.miss_correction(:other_tab, remove_cedar_street)
    scene.tab.click("Hand in")
    expect scene.tab.texts(css(".cell .field-error")) == ["Enter a whole number."]
    wait(2s)
    scene.tab.reload()
    expect scene.tab.value("Basement at 2 Beech St") == "-10,00"
    scene.tab.type("Basement at 2 Beech St", "-10,000")
    scene.expect_hands_in(309_500)
  })
}

test "a removal doesn't let typing overwrite another device's save unasked" with test_tabs {
  reloads = each(false, true)
  play(() => {
    scene = opened()
    scene.type_amounts()
    phone = scene.ann.open_tab("/practice/{scene.id}", browser: "phone")
    phone.type("Garage at 1 Ash St", "8,500")
    phone.click("Save for later")
    wait(15s)
    if reloads { scene.tab.reload() }
    scene.miss_correction(:other_tab, remove_cedar_street)
    scene.tab.click("Save for later")
    expect scene.saved_amounts() == [some(8_500), none]
  })
}

test "a removal that's learned of during a save isn't asked about either" with test_tabs {
  play(() => {
    scene = opened()
    scene.type_amounts()
    scene.tab.set_network(:offline)
    wait(10s)
    correct(scene.sue, scene.id, remove_cedar_street)
    scene.tab.click("Save for later")
    scene.tab.set_network(:ok)
    wait(15s)
    expect not scene.tab.is_visible("Keep mine")
    scene.expect_hands_in(309_500)
  })
}

test "a removal takes away a question about the old value" with test_tabs {
  play(() => {
    scene = opened()
    scene.type_amounts()
    scene.tab.click("Hand in")
    expect scene.tab.is_visible("Hand in a value of $324,667?")
    scene.miss_correction(:other_tab, remove_cedar_street)
    expect not scene.tab.is_visible("Hand in for marking")
    scene.expect_hands_in(309_500)
  })
}

test "a new price stops one hand-in, whether it came before the question or after" with test_tabs {
  is_after = each(false, true)
  play(() => {
    scene = opened()
    scene.type_amounts()
    if is_after { scene.tab.click("Hand in") }
    scene.miss_correction(:other_tab, (edit form) => { form.sales[0].price = 303_000 })
    if not is_after { scene.tab.click("Hand in") }
    scene.tab.click("Hand in for marking")
    expect scene.saved_amounts() == [none, none, none]
    scene.expect_hands_in(325_667, fields: 3)
  })
}

// ## Any typing, and any removal

type Typing = nothing | figure | slip

// Each of Maple Court's sales has one difference, in a feature of its own.
type Loss = nothing | difference | feature | sale

type Position = Int where 0 <= it <= 2
data SaleStory { amount: Typing, weight: Typing, loss: Loss }

fn enter(tab: BrowserTab, field: Str, typing: Typing, figure: Int) {
  if typing != :nothing {
    tab.type(field, if typing == :figure { "{figure}" } else { "4,5" })
  }
}

test "whatever was typed and removed, the fields on the screen are all that count" (
  drawn: [SaleStory; 3],
  untouched: Position,
  asked: Bool,
  still_asks: Bool,
  was_saved: Bool,
  saves: Bool,
  absence: Absence,
) with test_tabs {
  set_time_limit(5m)
  var stories = drawn
  stories[untouched].loss = :nothing  // A published case needs something to adjust.
  left = [0, 1, 2].filter(i => stories[i].loss != :sale)
  asks = asked and still_asks and left.size > 1
  CaseForm { sales, features, differences, .. } = maple_court()
  amount_fields = [0, 1, 2].map(i => "{features[i].name} at {sales[i].address}")
  play(() => {
    scene = opened(asks_for_weights: asked)
    tab = scene.tab
    if was_saved {
      for field in amount_fields { tab.type(field, "1") }
      tab.click("Save for later")
    }

    for i, story in stories {
      enter(tab, amount_fields[i], story.amount, maple_amounts[i])
      if asked { enter(tab, "Weight of {sales[i].address}", story.weight, 30) }
    }

    scene.miss_correction(absence, (edit form) => {
      form.asks_for_weights = asks
      for edit sale in form.sales { (sale.low, sale.high) = (0, 100) }
      for i, story in stories {
        form.sales.retain(it => story.loss != :sale or it.id != sales[i].id)
        form.features.retain(it => story.loss != :feature or it.id != features[i].id)
        form.differences.retain(it => story.loss != :difference or it.id != differences[i].id)
      }
    })

    // She finishes the fields that she can see, and leaves alone those that she got right.
    var total = 0, total_weight = 0
    for i in left {
      has_field = stories[i].loss == :nothing
      if has_field and stories[i].amount != :figure {
        enter(tab, amount_fields[i], :figure, maple_amounts[i])
      }

      weight = if not asks { 1 } else if i == left.last() { 100 - total_weight } else { 30 }
      if asks and (stories[i].weight != :figure or weight != 30) {
        enter(tab, "Weight of {sales[i].address}", :figure, weight)
      }

      total += weight * (sales[i].price + (if has_field { Int(maple_amounts[i]) } else { 0 }))
      total_weight += weight
    }

    if saves {
      tab.click("Save for later")
      expect scene.saved_amounts().all(it => it is some(amount) and amount != 1)
    }

    value = (2 * total + total_weight) / (2 * total_weight)
    scene.expect_hands_in(value, fields: stories.count(it => it.loss == :nothing))
  })
}
