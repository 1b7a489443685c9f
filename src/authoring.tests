import test_tabs { css }
import server/scenarios { wait }
import ./account { joined, sign_in_by_form }
import ./fixtures { elm_street, maple_court, supervisor, version }
import ./main { play }
import ./home { supervised_cases }

with scenarios

test "a draft is read back as it was written, and can be copied and deleted" {
  play(() => {
    sue = supervisor()
    id = sue.send(Server.authoring.add(elm_street()))
    expect sue.send(Server.authoring.draft(id)) == elm_street()

    copy_id = sue.send(Server.authoring.duplicate(id))
    sue.send(Server.authoring.delete(version(id, 1)))
    expect sue.send(Server.authoring.draft(id)) fails e and e.kind is :not_found
    expect sue.send(Server.authoring.draft(copy_id))
      == CaseForm { ..elm_street(), title: "Elm Street (copy)" }
  })
}

test "a copy's title says so only if that fits in 80 characters" {
  (length, ending) = each((73, " (copy)"), (74, ""))
  title = "x".repeat(length)
  play(() => {
    sue = supervisor()
    id = sue.send(Server.authoring.add(CaseForm { ..maple_court(), title }))
    copy_id = sue.send(Server.authoring.duplicate(id))
    expect sue.send(Server.authoring.draft(copy_id)).title == "{title}{ending}"
  })
}

test "weight ranges are read back and copied, even while the draft doesn't ask for weights" {
  form = CaseForm { ..maple_court(), asks_for_weights: each(true, false) }
  play(() => {
    sue = supervisor()
    id = sue.send(Server.authoring.add(form))
    expect sue.send(Server.authoring.draft(id)) == form
    expect sue.send(Server.authoring.draft(sue.send(Server.authoring.duplicate(id))))
      == CaseForm { ..form, title: "Maple Court (copy)" }
  })
}

test "a trainee can't read, write, copy or delete a draft" {
  play(() => {
    (id, ann) = (supervisor().send(Server.authoring.add(elm_street())), joined("ann"))
    change = Edit.of(elm_street(), elm_street())
    expect ann.send(Server.authoring.draft(id)) fails e and e.kind is :forbidden
    expect ann.send(Server.authoring.add(elm_street())) fails e and e.kind is :forbidden
    expect ann.send(Server.authoring.update(id, change)) fails e and e.kind is :forbidden
    expect ann.send(Server.authoring.duplicate(id)) fails e and e.kind is :forbidden
    expect ann.send(Server.authoring.delete(version(id, 1))) fails e and e.kind is :forbidden
  })
}

// ## Through the page

test "a supervisor writes a case, and mends a range that's backward" with test_tabs {
  play(() => {
    sue = supervisor()
    tab = sue.open_tab("/new-case")
    tab.type("Title", "Cottage")
    tab.type("Address", "9 Mill Ln")
    tab.click("Add a feature")
    expect tab.is_focused("Feature 1")
    tab.type("Feature 1", "Deck")
    tab.type("What the house has for feature 1", "None")
    tab.click("Add a sale")
    tab.type("Address of sale 1", "7 Mill Ln")
    tab.type("Price of sale 1", "$250,000")
    tab.click("Add a difference in Deck, sale 1")
    expect tab.is_focused("Deck, sale 1")
    tab.type("Deck, sale 1", "Cedar")
    tab.type("Lowest for Deck, sale 1", "-2,000")
    tab.type("Highest for Deck, sale 1", "(4,000)")
    tab.click("Save draft")
    expect tab.texts(css(".difference .field-error")) == ["The highest can't be below the lowest."]

    tab.type("Lowest for Deck, sale 1", "-6000")
    tab.click("Save draft")
    saved = sue.send(Server.authoring.draft(supervised_cases(sue)[0].id))
    expect saved.title == "Cottage"
      and saved.large_error == 5_000
      and saved.sales[0].price == 250_000
    expect saved.differences.map(it => (it.low, it.high)) == [(some(-6_000), some(-4_000))]
  })
}

test "a supervisor asks for weights, and mends a weight range" with test_tabs {
  play(() => {
    sue = supervisor()
    id = sue.send(Server.authoring.add(elm_street()))
    tab = sue.open_tab("/cases/{id}/edit")
    expect not tab.is_visible("Lowest weight for sale 1")
    tab.click("Ask trainees to weight the sales")
    tab.type("Lowest weight for sale 1", "50%")
    for (typed, message) in [
      ("101", "Enter a whole percent, from 0 to 100."),
      ("49", "The highest can't be below the lowest."),
      ("", "Give both ends of the range, or neither for now."),
    ] {
      tab.type("Highest weight for sale 1", typed)
      tab.click("Save draft")
      expect tab.texts(css(".weight-range .field-error")) == [message]
    }

    tab.type("Highest weight for sale 1", "70")
    tab.click("Save draft")
    saved = sue.send(Server.authoring.draft(id))
    expect saved.asks_for_weights
    expect saved.sales.map(it => (it.low, it.high)) == [(some(50), some(70)), (none, none)]
  })
}

test "an unfinished weight range doesn't stop a draft that no longer asks" with test_tabs {
  typed = each("", "10", "lots")
  play(() => {
    sue = supervisor()
    id = sue.send(Server.authoring.add(maple_court()))
    tab = sue.open_tab("/cases/{id}/edit")
    tab.type("Highest weight for sale 2", typed)
    for step in ["Ask trainees to weight the sales", "Save draft"] { tab.click(step) }
    saved = sue.send(Server.authoring.draft(id))
    expect saved == CaseForm { ..maple_court(), asks_for_weights: false }
  })
}

test "a weight range that's finished, or cleared at both ends, is saved that way" with test_tabs {
  play(() => {
    sue = supervisor()
    id = sue.send(Server.authoring.add(maple_court()))
    tab = sue.open_tab("/cases/{id}/edit")
    tab.type("Highest weight for sale 1", "80")
    for end in ["Lowest", "Highest"] { tab.type("{end} weight for sale 2", "") }
    for step in ["Ask trainees to weight the sales", "Save draft"] { tab.click(step) }
    expect sue.send(Server.authoring.draft(id)).sales.map(it => it.high)
      == [some(80), none, some(20)]
  })
}

test "an unfinished weight range that was never saved is cleared with the box" with test_tabs {
  play(() => {
    sue = supervisor()
    tab = sue.open_tab("/new-case")
    for step in ["Add a sale", "Ask trainees to weight the sales"] { tab.click(step) }
    for field in [
      "Title",
      "Address",
      "Address of sale 1",
      "Price of sale 1",
      "Lowest weight for sale 1",
    ] {
      tab.type(field, "50")
    }

    for step in ["Ask trainees to weight the sales", "Save draft"] { tab.click(step) }
    expect sue.send(Server.authoring.draft(supervised_cases(sue)[0].id)).sales[0].low is none
  })
}

test "a supervisor reorders features, and removes a sale and a feature" with test_tabs {
  play(() => {
    sue = supervisor()
    id = sue.send(Server.authoring.add(elm_street()))
    tab = sue.open_tab("/cases/{id}/edit")
    expect tab.value("Lowest for Pool, sale 2") == "−$15,000"
    tab.click("Remove sale 1")
    tab.click("Remove feature 1")
    tab.click("Move Baths")
    tab.press("down")
    tab.press("enter")
    tab.click("Save draft")

    saved = sue.send(Server.authoring.draft(id))
    expect saved.features.map(it => it.id) == [12, 11] and saved.sales.map(it => it.id) == [21]
    expect saved.differences == [elm_street().differences[3]]
  })
}

test "unsaved ranges last through a reload, but not a sign-out" with test_tabs {
  play(() => {
    sue = supervisor()
    editor: Text = "/cases/{sue.send(Server.authoring.add(elm_street()))}/edit"
    tab = sue.open_tab(editor)
    tab.type("Highest for Garage, sale 1", "10500")
    wait(2s)
    tab.reload()
    expect tab.value("Highest for Garage, sale 1") == "+$10,500"

    tab.set_allowed(:dialogs, true)
    tab.click("Account menu")
    tab.click("Sign out")
    sign_in_by_form(tab, "sue", "a-password")
    tab.visit(editor)
    expect tab.value("Highest for Garage, sale 1") == "+$10,000"
  })
}

// ## Cancel

const question = "Discard your unsaved changes?"

test "Cancel asks before it erases a new case, and declining keeps it" with test_tabs {
  play(() => {
    tab = supervisor().open_tab("/new-case")
    tab.type("Title", "Cottage")
    tab.click("Cancel")
    expect tab.is_visible(question)
    tab.click("Keep editing")
    expect tab.value("Title") == "Cottage"
    wait(2s)
    tab.reload()
    expect tab.value("Title") == "Cottage"

    for step in ["Cancel", "Discard changes"] { tab.click(step) }
    expect tab.address() == "/"
    tab.visit("/new-case")
    expect tab.value("Title") == ""
  })
}

test "Cancel asks before it erases changes to a draft, which stays as it was saved" with test_tabs {
  play(() => {
    sue = supervisor()
    id = sue.send(Server.authoring.add(maple_court()))
    tab = sue.open_tab("/cases/{id}/edit")
    tab.type("Market notes", "Prices are flat.")
    tab.click("Cancel")
    expect tab.is_visible(question)
    tab.click("Discard changes")
    expect tab.address() == "/cases/{id}" and sue.send(Server.authoring.draft(id)) == maple_court()
    tab.click("Edit")
    expect tab.value("Market notes") == ""
  })
}

test "with nothing changed, Cancel leaves at once" with test_tabs {
  play(() => {
    sue = supervisor()
    id = sue.send(Server.authoring.add(maple_court()))
    (editor, exit) = each((Text("/new-case"), Text("/")), ("/cases/{id}/edit", "/cases/{id}"))
    tab = sue.open_tab(editor)
    tab.click("Cancel")
    expect tab.address() == exit
  })
}

// What has happened in the editor since it opened.
table Story      | would_be_erased: Bool {
  slip           | true
  tick           | true
  new_row        | true
  removed_row    | true
  refused_save   | true
  undone         | false
  others_save    | false
  others_removal | false
  only_listed    | false
}

test "Cancel asks just when it would erase something, and declining changes nothing"
    with test_tabs {
  set_time_limit(2m)
  (story, reloads) = (each(Story.all), each(false, true))
  play(() => {
    sue = supervisor()
    id = sue.send(Server.authoring.add(maple_court()))
    tab = sue.open_tab("/cases/{id}/edit")
    var theirs = maple_court()
    match story {
      :slip => tab.type("Price of sale 1", "3,00")
      :tick => tab.click("Ask trainees to weight the sales")
      :new_row => tab.click("Add a sale")
      :removed_row => tab.click("Remove feature 2")
      :refused_save => {
        tab.type("Highest weight for sale 1", "")
        tab.click("Save draft")
      }
      :only_listed => {
        tab.type("Price of sale 3", "410,000")
        wait(2s)
        tab.visit("/")
        theirs.sales.truncate(2)
      }
      :undone => for title in ["Oak Court", "Maple Court"] { tab.type("Title", title) }
      :others_save => theirs.notes = "Prices are flat."
      :others_removal => theirs.sales.truncate(2)
    }

    _ = supervisor("sam").send(Server.authoring.update(id, Edit.of(maple_court(), theirs)))
    if story == :only_listed { tab.visit("/cases/{id}/edit") }
    wait(15s)
    if reloads { tab.reload() }
    before = tab.screen()
    tab.click("Cancel")
    expect tab.is_visible(question) == story.would_be_erased
    if story.would_be_erased {
      tab.click("Keep editing")
      expect tab.screen() == before
      for step in ["Cancel", "Discard changes"] { tab.click(step) }
    }

    expect tab.address() == "/cases/{id}"

    // Typing that couldn't be put back has its own Discard button, and Cancel leaves it alone.
    tab.click("Edit")
    expect tab.screen().contains("410,000") == (story == :only_listed)
  })
}
