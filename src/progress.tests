import test_tabs { css }
import server/scenarios { wait }
import ./account { joined }
import ./fixtures {
  backward, canceling, elm_street, faultless, handing_in, published, supervisor, widened,
}
import ./main { play }
import ./marked_sheet { has_style }
import ./people { invited }

with scenarios, test_tabs

test "a trainee's progress adds up their own attempts, feature by feature" {
  play(() => {
    (sue, (ann, ann_id), bo) = (supervisor(), invited("ann"), joined("bo"))
    [first, second, third] =
      [widened(1), elm_street(), widened(2)].map(form => published(sue, form)) else never
    tab = ann.open_tab("/")
    tab.click("Progress")
    expect tab.count(css(".empty")) == 1

    _ = ann.send(handing_in(second, canceling))
    wait(1m)
    _ = ann.send(handing_in(first, backward))
    _ = bo.send(handing_in(third, faultless))
    tab.reload()
    expect tab.texts(css(".stats dd")) == ["2", "0", "1", "4 of 8"]
    expect tab.texts(css("td strong")) == ["$9,000", "$19,000"]
    expect tab.texts(css(".facts p:first-child")) == ["Baths", "Garage", "Pool"]
    expect tab.texts(css(".entered strong"))
      == ["0 of 2 in range", "3 of 4 in range", "1 of 2 in range"]
    expect tab.texts(css(".sides b")) == ["$3,000 low", "$9,000 high", "$10,000 high", "$6,000 low"]
    expect has_style(tab, ".chart-row:last-child .low i", "width: 60")

    reading = Server.progress.of_trainee(ann_id)
    expect sue.send(reading) == ann.send(reading)
    expect bo.send(reading) fails e and e.kind is :not_found
  })
}

test "features are one topic however their name is capitalized" {
  play(() => {
    (id, (ann, ann_id)) = (published(supervisor(), elm_street()), invited("ann"))
    _ = ann.send(handing_in(id, canceling))
    var report = ann.send(Server.attempts.report(id, ann_id))
    report.sales[1].lines[0].feature.name = "garage "
    expect topics_in([report]).map(topic => topic.name) == ["Garage", "Pool", "Baths"]
  })
}
