import calls { Edit }
import test_tabs { css }
import server/scenarios { TestClient, wait }
import ../share/weights { Weight }
import ./account { joined }
import ./case_form { CaseForm }
import ./fixtures {
  assignment_of, elm_street, elm_worksheet, maple_court, published, save_amounts, supervisor,
  version, widened,
}
import ./main { play }
import ./state { Status }
import ./home { supervised_cases, trainee_cases }

with scenarios

fn statuses(viewer: TestClient) -> List<Status> { trainee_cases(viewer).map(it => it.status) }

test "trainees see a case only while it's published, and then it can't be changed" {
  play(() => {
    (sue, ann) = (supervisor(), joined("ann"))
    id = sue.send(Server.authoring.add(elm_street()))
    expect statuses(ann).is_empty()

    sue.send(Server.publishing.publish(version(id, 1), none))
    expect statuses(ann) == [:open]
    change = Edit.of(elm_street(), elm_street())
    expect sue.send(Server.authoring.update(id, change)) fails e and e.message.contains("published")
    expect sue.send(Server.authoring.delete(version(id, 2))) fails e
      and e.message.contains("published")

    sue.send(Server.publishing.withdraw(version(id, 2)))
    expect statuses(ann).is_empty()
    again = Server.publishing.withdraw(version(id, 3))
    expect sue.send(again) fails e and e.message.contains("draft")
  })
}

test "a case isn't published with a range missing, or with nothing to adjust" {
  play(() => {
    sue = supervisor()
    var form = elm_street()
    (form.differences[3].low, form.differences[3].high) = (none, none)
    expect published(sue, form) fails e and e.message.contains("every difference a range")
    form.differences.clear()
    expect published(sue, form) fails e and e.message.contains("Add a sale that differs")
  })
}

test "a case closes at its deadline or by hand, and can be reopened" {
  play(() => {
    (sue, ann) = (supervisor(), joined("ann"))
    id = sue.send(Server.authoring.add(elm_street()))
    expect sue.send(Server.publishing.close(version(id, 1))) fails e and e.message.contains("draft")
    too_early = Server.publishing.publish(version(id, 1), Clock.now() - 1m)
    expect sue.send(too_early) fails e and e.message == "That time has already passed."

    sue.send(Server.publishing.publish(version(id, 1), Clock.now() + 1h))
    wait(59m)
    expect statuses(ann) == [:open]
    wait(1m)
    expect statuses(ann) == [:closed]

    sue.send(Server.publishing.set_deadline(version(id, 2), none))
    expect statuses(ann) == [:open]
    expect sue.send(Server.publishing.close(version(id, 2))) fails e
      and e.code == "changed_elsewhere"
    sue.send(Server.publishing.close(version(id, 3)))
    expect statuses(ann) == [:closed]
  })
}

// ## Through the page

test "a supervisor checks the ranges, publishes, closes and reopens" with test_tabs {
  play(() => {
    (sue, ann) = (supervisor(), joined("ann"))
    tab = sue.open_tab("/cases/{sue.send(Server.authoring.add(elm_street()))}")
    expect tab.is_visible("$309,000 to $313,000")
    expect tab.texts(css(".totals dd")) == ["$302,000 to $306,000", "$316,000 to $320,000"]
    expect tab.texts(css(".cell .badge")) == [
      "+$8,000 to +$10,000",
      "−$6,000 to −$4,000",
      "+$11,000 to +$12,000",
      "−$15,000 to −$12,000",
    ]

    tab.click("Publish")
    tab.type("Deadline", "2027-02-01T17:00")
    tab.click("Confirm")
    expect tab.has_text(css("dialog"), "That time has already passed.")
    tab.type("Deadline", "2027-03-05T17:00")
    tab.click("Confirm")
    expect tab.has_text(css("hgroup"), "Due Mar 5, 2027") and statuses(ann) == [:open]
    tab.click("Change the deadline")
    expect tab.value("Deadline") == "2027-03-05T17:00"
    tab.click("Cancel")

    tab.click("More")
    tab.click("Close now")
    expect statuses(ann) == [:closed]
    tab.click("Reopen")
    tab.click("Confirm")
    expect tab.is_visible("No deadline") and statuses(ann) == [:open]
  })
}

test "a supervisor withdraws a case, copies it and deletes it" with test_tabs {
  play(() => {
    sue = supervisor()
    tab = sue.open_tab("/cases/{published(sue, elm_street())}")
    for step in ["More", "Withdraw to edit", "More", "Make a copy"] { tab.click(step) }
    expect tab.value("Title") == "Elm Street (copy)"
    tab.back()
    for step in ["More", "Delete the draft", "Delete"] { tab.click(step) }
    expect tab.address() == "/"
      and supervised_cases(sue).map(it => it.title) == ["Elm Street (copy)"]
  })
}

// ## Weights

// What a draft's screen says that it lacks. It can be published just when that's nothing.
fn lacking(form: CaseForm) -> List<Text> {
  sue = supervisor()
  id = sue.send(Server.authoring.add(form))
  tab = sue.open_tab("/cases/{id}")
  shown = tab.texts(css(".alert"))
  expect tab.is_disabled("Publish") == not shown.is_empty()
  publishing = Server.publishing.publish(version(id, 1), none)
  if shown is [reason] {
    expect sue.send(publishing) fails e and e.message == reason
  } else {
    sue.send(publishing)
  }

  shown
}

test "the weight ranges' low ends total at most 100, and their high ends at least" with test_tabs {
  rows: List<(Weight, Weight, List<Text>)> = [
    (81, 90, ["The weight ranges' low ends total 101%, and can't be more than 100%."]),
    (30, 39, ["The weight ranges' high ends total 99%, and have to reach 100%."]),
    (80, 90, []),
    (30, 40, []),
  ]
  (low, high, expected) = rows[each(0..4)]
  var form = maple_court()
  (form.sales[0].low, form.sales[0].high) = (low, high)
  play(() => { expect lacking(form) == expected })
}

test "every sale needs a weight range, but only if the case asks for weights" with test_tabs {
  var form = CaseForm { ..maple_court(), asks_for_weights: each(true, false) }
  (form.sales[2].low, form.sales[2].high) = (none, none)
  play(() => {
    expect lacking(form)
      == (if form.asks_for_weights { ["Give 3 Cedar St a weight range."] } else { [] })
  })
}

test "weights need two sales, and a draft's screen says all that it lacks" with test_tabs {
  var form = maple_court()
  form.sales.truncate(1)
  form.sales[0].high = 100
  (form.differences[0].low, form.differences[0].high) = (none, none)
  play(() => {
    expect lacking(form) == [
      "Give every difference a range before you publish. A case that asks for weights needs two sales or more.",
    ]
  })
}

test "a supervisor sees the weight ranges, and the values that they make believable"
    with test_tabs {
  asks_for_weights = each(true, false)
  play(() => {
    sue = supervisor()
    id = sue.send(Server.authoring.add(CaseForm { ..maple_court(), asks_for_weights }))
    tab = sue.open_tab("/cases/{id}")
    expect tab.is_visible(
      if asks_for_weights { "$307,200 to $320,600" } else { "$321,333 to $327,333" }
    )
    expect tab.texts(css(".totals .badge"))
      == (if asks_for_weights { ["50% to 70%", "20% to 40%", "0% to 20%"] } else { [] })
  })
}

// ## Deleting

// Begins to delete a draft, and then cancels. Returns what the question warned of.
fn deletion_warnings(author: TestClient, id: Str) -> List<Text> {
  tab = author.open_tab("/cases/{id}")
  for step in ["More", "Delete the draft"] { tab.click(step) }
  warnings = tab.texts(css("dialog p"))
  tab.click("Cancel")
  warnings
}

// Saves a worksheet in a case that has just been published, which is then withdrawn.
fn begin_and_withdraw(trainee: TestClient, author: TestClient, id: Str) {
  save_amounts(trainee, id, [9_000])
  author.send(Server.publishing.withdraw(version(id, 2)))
}

test "deleting a withdrawn case warns of worksheets, whether or not it has any" with test_tabs {
  play(() => {
    (sue, ann) = (supervisor(), joined("ann"))
    (begun, untouched) = (published(sue, elm_street()), published(sue, widened(1)))
    begin_and_withdraw(ann, sue, begun)
    sue.send(Server.publishing.withdraw(version(untouched, 2)))
    _ = sue.send(Server.authoring.update(untouched, Edit.of(widened(1), widened(2))))
    for id in [begun, untouched] {
      expect deletion_warnings(sue, id) == [
        "This case was once published. Any worksheets that trainees saved for it will be deleted with it.",
      ]
    }

    sue.send(Server.publishing.publish(version(begun, 3), none))
    expect assignment_of(ann, begun).worksheet == elm_worksheet([9_000])
  })
}

test "deleting a draft that was never published gives no warning, even for a copy" with test_tabs {
  play(() => {
    sue = supervisor()
    (original, edited) = (published(sue, elm_street()), sue.send(Server.authoring.add(widened(1))))
    begin_and_withdraw(joined("ann"), sue, original)
    for i in 1..=2 {
      _ = sue.send(Server.authoring.update(edited, Edit.of(widened(i), widened(i + 1))))
    }

    expect deletion_warnings(sue, edited).is_empty()
    expect deletion_warnings(sue, sue.send(Server.authoring.duplicate(original))).is_empty()
  })
}

test "a question that gave no warning can't delete a case that's since been begun" with test_tabs {
  delay = each(0s, 30s)  // The longer one lets the screen catch up, behind the question.
  play(() => {
    (sue, sam, ann) = (supervisor(), supervisor("sam"), joined("ann"))
    id = sue.send(Server.authoring.add(elm_street()))
    tab = sue.open_tab("/cases/{id}")
    for step in ["More", "Delete the draft"] { tab.click(step) }
    sam.send(Server.publishing.publish(version(id, 1), none))
    begin_and_withdraw(ann, sam, id)
    wait(delay)
    tab.click("Delete")
    expect supervised_cases(sue).size == 1
    for step in ["More", "Delete the draft"] { tab.click(step) }
    expect tab.has_text(css("dialog"), "Any worksheets")
    tab.click("Delete")
    expect supervised_cases(sue).is_empty()
  })
}
