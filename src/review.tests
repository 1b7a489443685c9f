import test_tabs { BrowserTab, css }
import server/scenarios { becomes_true }
import ./account { joined }
import ./fixtures {
  backward, canceling, elm_street, faultless, hand_in_amounts, maple_amounts, maple_court,
  published, supervisor, widened,
}
import ./main { play }
import ./marked_sheet { has_style }
import ./people { invited }

with scenarios, test_tabs

// Three trainees have handed in. Di has only handed in another case, and Ed has left.
fn open_results() -> BrowserTab {
  sue = supervisor()
  (id, other_id) = (published(sue, elm_street()), published(sue, widened(1)))
  hand_in_amounts(joined("ann"), id, faultless)
  hand_in_amounts(joined("bo"), id, canceling)
  hand_in_amounts(joined("cy"), id, backward)
  hand_in_amounts(joined("di"), other_id, backward)
  sue.send(Server.people.set_disabled(invited("ed").1, true))
  sue.open_tab("/cases/{id}")
}

test "the results list the worst score first, and say who is missing" {
  play(() => {
    tab = open_results()
    expect tab.texts(css(".stats dd")) == ["3 of 4", "1", "1", "$9,333"]
    expect tab.is_visible("Not handed in: di")
    expect tab.texts(css("td:first-child")) == ["bo", "cy", "ann"]
    expect tab.texts(css("td .badge"))
      == ["Right for the wrong reasons", "Too high", "Right for the right reasons"]
    expect tab.texts(css("td:nth-child(5)")) == ["$311,000", "$315,750", "$310,750"]
    expect tab.texts(css("td:nth-child(6)")) == ["$9,000", "$0", "$0"]
    expect tab.texts(css("td:nth-child(7)")) == ["$10,000", "$9,000", "$0"]
    expect tab.texts(css("td:nth-child(8)")) == ["$19,000", "$9,000", "$0"]

    expect not tab.screen().lower_ascii().contains("weight")

    tab.click("cy")
    expect tab.texts(css(".score strong")) == ["$9,000"]
  })
}

test "the charts place each trainee, and add up each adjustment's errors" {
  play(() => {
    tab = open_results()

    // The plot runs from $307,313 to $317,437, and up to $20,000.
    expect tab.texts(css(".level")) == ["$0", "$10,000", "$20,000"]
    expect has_style(tab, ".band", "left: 16.7%") and has_style(tab, ".band", "width: 39.5%")
    bo = ".dot.verdict-danger"
    expect has_style(tab, bo, "left: 36.4%") and has_style(tab, bo, "bottom: 95")
    expect tab.name_of(css(bo)) == "bo: $311,000, with a score of $19,000"

    expect tab.texts(css(".entered strong"))
      == ["2 of 3 in range", "1 of 3 in range", "3 of 3 in range", "2 of 3 in range"]
    expect tab.texts(css(".entered small"))
      == ["0 low, 1 high", "1 low, 1 high", "0 low, 0 high", "1 low, 0 high"]
    expect tab.texts(css(".sides b"))
      == ["$10,000 high", "$3,000 low", "$9,000 high", "In range", "$6,000 low"]
    expect has_style(tab, ".chart-row:last-child .low i", "width: 60")
  })
}

fn open_weighted_results() -> BrowserTab {
  sue = supervisor()
  id = published(sue, maple_court())
  hand_in_amounts(joined("ann"), id, maple_amounts, percents: [45, 35, 20])
  hand_in_amounts(joined("bo"), id, maple_amounts, percents: [34, 33, 33])
  sue.open_tab("/cases/{id}")
}

test "the results have a weighting score beside each score" {
  play(() => {
    tab = open_weighted_results()
    expect tab.texts(css(".stats dd")) == ["2 of 2", "0", "0", "$0", "17"]
    tab.click("Weighting score")
    expect tab.texts(css("td:nth-child(1), td:nth-child(5), td:nth-child(8), td:nth-child(9)"))
      == ["ann", "$318,550", "$0", "5", "bo", "$324,510", "$0", "29"]
    expect tab.name_of(css(".dot.verdict-warning"))
      == "bo: $324,510, with a score of $0 and a weighting score of 29"
    expect tab.has_text(css(".band"), "$307,200 to $320,600")
  })
}

test "the results count each sale's low, in-range and high weights" {
  play(() => {
    tab = open_weighted_results()
    expect tab.texts(css(".class-weights .facts p:first-child"))
      == ["1 Ash St", "2 Beech St", "3 Cedar St"]
    expect tab.texts(css(".class-weights .entered strong"))
      == ["0 of 2 in range", "2 of 2 in range", "1 of 2 in range"]
    expect tab.texts(css(".class-weights .entered small"))
      == ["2 low, 0 high", "0 low, 0 high", "0 low, 1 high"]
    expect tab.texts(css(".class-weights b")) == ["21 points low", "In range", "13 points high"]
  })
}

test "someone who hasn't accepted their invitation is listed as not having handed in" {
  play(() => {
    sue = supervisor()
    sue.send(Server.people.invite("Flo", "flo@example.com", :trainee))
    expect sue.open_tab("/cases/{published(sue, elm_street())}").is_visible("Not handed in: Flo")
  })
}

test "an attempt appears as it's handed in, and the case can then no longer be withdrawn" {
  play(() => {
    (sue, ann) = (supervisor(), joined("ann"))
    id = published(sue, elm_street())
    tab = sue.open_tab("/cases/{id}")
    expect tab.is_visible("Nobody has handed in yet.")
    hand_in_amounts(ann, id, faultless)
    expect becomes_true(15s, () => tab.texts(css(".stats dd")) == ["1 of 1", "1", "0", "$0"])
    tab.click("More")
    expect not tab.is_visible("Withdraw to edit")
    expect ann.open_tab("/cases/{id}").is_visible("That's only for supervisors.")
  })
}

test "feedback reaches its trainee, who can't change it" {
  play(() => {
    (sue, (ann, ann_id)) = (supervisor(), invited("ann"))
    id = published(sue, elm_street())
    praise = Server.review.give_feedback(id, ann_id, Edit.of("", "Perfect."))
    expect sue.send(praise) fails e and e.kind is :not_found
    hand_in_amounts(ann, id, canceling)
    expect ann.send(praise) fails e and e.kind is :forbidden

    office = sue.open_tab("/cases/{id}/attempts/{ann_id}")
    office.click("Give feedback")
    office.type("Feedback for ann", "Cost isn't value.")
    office.click("Save feedback")
    expect supervisor("sam").send(praise) fails e and e.code == "changed_elsewhere"
    expect sue.open_tab("/cases/{id}").is_visible("Given")

    tab = ann.open_tab("/")
    expect tab.is_visible("Has feedback")
    tab.click("Elm Street")
    expect tab.texts(css(".note h2, .note p, .note button"))
      == ["Feedback from sue", "Cost isn't value."]

    office.click("Edit feedback")
    office.type("Feedback for ann", " ")
    office.click("Save feedback")
    expect becomes_true(15s, () => not tab.is_visible("Feedback from sue"))
  })
}

test "Cancel asks before it erases unsaved feedback, and otherwise doesn't" with test_tabs {
  play(() => {
    (sue, (ann, ann_id)) = (supervisor(), invited("ann"))
    id = published(sue, elm_street())
    hand_in_amounts(ann, id, canceling)
    tab = sue.open_tab("/cases/{id}/attempts/{ann_id}")
    for step in ["Give feedback", "Cancel", "Give feedback"] { tab.click(step) }
    tab.type("Feedback for ann", "Cost isn't value.")
    tab.click("Cancel")
    expect tab.is_visible("Discard your unsaved changes?")
    tab.click("Keep editing")
    expect tab.value("Feedback for ann") == "Cost isn't value."
    for step in ["Cancel", "Discard changes", "Give feedback"] { tab.click(step) }
    expect tab.value("Feedback for ann") == ""
  })
}
