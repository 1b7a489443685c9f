import test_tabs { css }
import server/scenarios { wait }
import ./account { joined }
import ./fixtures {
  backward, canceling, elm_street, faultless, hand_in_amounts, maple_amounts, maple_court,
  published, supervisor, widened,
}
import ./main { play }
import ./marked_sheet { has_style }
import ./people { invited }

with scenarios, test_tabs

test "a trainee's progress adds up their own attempts, feature by feature" {
  play(() => {
    (sue, (ann, ann_id), bo) = (supervisor(), invited("ann"), joined("bo"))
    [first, second, third] =
      [widened(1), elm_street(), widened(2)].map(form => published(sue, form)) else never
    tab = ann.open_tab("/")
    tab.click("Progress")
    expect tab.count(css(".empty")) == 1

    hand_in_amounts(ann, second, canceling)
    wait(1m)
    hand_in_amounts(ann, first, backward)
    hand_in_amounts(bo, third, faultless)
    tab.reload()
    expect tab.texts(css(".stats dd")) == ["2", "0", "1", "4 of 8"]
    expect tab.texts(css("td strong")) == ["$9,000", "$19,000"]
    expect tab.texts(css(".facts p:first-child")) == ["Baths", "Garage", "Pool"]
    expect tab.texts(css(".entered strong"))
      == ["0 of 2 in range", "3 of 4 in range", "1 of 2 in range"]
    expect tab.texts(css(".sides b")) == ["$3,000 low", "$9,000 high", "$10,000 high", "$6,000 low"]
    expect has_style(tab, ".chart-row:last-child .low i", "width: 60")

    reading = Server.progress.of_trainee(ann_id)
    expect sue.send(reading) == ann.send(reading)
    expect bo.send(reading) fails e and e.kind is :not_found
  })
}

test "a weighting score is beside the score on a case's card and in the history, if there is one" {
  play(() => {
    (sue, ann) = (supervisor(), joined("ann"))
    hand_in_amounts(ann, published(sue, elm_street()), canceling)
    tab = ann.open_tab("/")
    tab.click("Progress")
    expect not tab.is_visible("Weighting score")

    wait(1m)
    hand_in_amounts(ann, published(sue, maple_court()), maple_amounts, percents: [45, 35, 20])
    tab.reload()
    expect tab.is_visible("Weighting score")
    expect tab.texts(css("td:nth-child(4), td:nth-child(5)")) == ["$0", "5", "$19,000", ""]
    tab.click("Cases")
    expect tab.texts(css(".card > p")) == [
      "Valued at $318,550, with a score of $0 and a weighting score of 5",
      "Valued at $311,000, with a score of $19,000",
    ]
  })
}

test "features are one topic however their name is capitalized" {
  play(() => {
    (id, (ann, ann_id)) = (published(supervisor(), elm_street()), invited("ann"))
    hand_in_amounts(ann, id, canceling)
    var report = ann.send(Server.attempts.report(id, ann_id))
    report.sales[1].lines[0].feature.name = "garage "
    expect topics_in([report]).map(topic => topic.name) == ["Garage", "Pool", "Baths"]
  })
}
