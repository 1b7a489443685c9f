import calls { Edit }
import tasks
import test_tabs { css }
import server/scenarios { TestClient }
import ./account { joined }
import ./attempts
import ./authoring
import ./case_form { CaseForm }
import ./fixtures {
  elm_street, hand_in_amounts, maple_court, published, published_sample, revise, supervisor,
  version, widened,
}
import ./home { trainee_cases }
import ./main { play }
import ./people { invited }
import ./practice
import ./publishing
import ./review

with scenarios, test_tabs

const sample_title = "A ranch on Alder Court"

const refusal =
  "This draft has ranges in common with a published case. Change those before you publish."

// What a draft's screen says is in the way: the cases, and then each sale's adjustments.
fn in_the_way(author: TestClient, id: Str) -> List<Text> {
  tab = author.open_tab("/cases/{id}")
  shown = tab.texts(css(".alert strong, .alert li"))
  expect tab.is_disabled("Publish") == not shown.is_empty()
  shown
}

// Returns false if it's refused for its ranges, which mustn't change it.
fn publishes(author: TestClient, id: Str) -> Bool {
  before = author.send(Server.review.overview(id))
  author.send(
    Server.publishing.publish(version(id, before.version.revision), Clock.now() + 24h)
  ) catch e {
    expect e.message == refusal and author.send(Server.review.overview(id)) == before
    return false
  }

  true
}

test "a trainee can't try a copy with the ranges that its original showed them" {
  play(() => {
    (sue, (ann, ann_id)) = (supervisor(), invited("ann"))
    original = published_sample(sue)
    id = sue.send(Server.authoring.duplicate(original))
    _ = sue.post_call(Server.publishing.publish(version(id, 1), none))

    hand_in_amounts(ann, original, [0; 12])
    shown = ann.send(Server.attempts.report(original, ann_id)).sales.flat_map(sale => sale.lines)
    expect hand_in_amounts(ann, id, shown.map(line => line.adjustment.range.low)) fails e
      and e.kind is :not_found
  })
}

test "a copy or a second sample stays a draft, whether the original is open or closed" {
  (is_copy, is_closed) = (each(true, false), each(false, true))
  play(() => {
    (sue, ann) = (supervisor(), joined("ann"))
    original = published_sample(sue)
    id = sue.send(
      if is_copy { Server.authoring.duplicate(original) } else { Server.authoring.add_sample() }
    )
    if is_closed { sue.send(Server.publishing.close(version(original, 2))) }
    expect in_the_way(sue, id) == [
      sample_title,
      "Date of sale, Living area, Garage, and Basement at 27 Birch Lane",
      "Location, Living area, and Bathrooms at 903 Harbor Road",
      "Date of sale, Bathrooms, Garage, Kitchen, and Pool at 66 Juniper Way",
    ]
    expect not publishes(sue, id)
    expect trainee_cases(ann).map(it => it.id) == [original]
    expect ann.send(Server.practice.open(id)) fails e and e.kind is :not_found
  })
}

test "a copy is refused until its last range has been changed" {
  play(() => {
    (sue, ann) = (supervisor(), joined("ann"))
    id = sue.send(Server.authoring.duplicate(published_sample(sue)))
    revise(sue, id, form => {
      for edit it in form.differences {
        if it.detail != "1-car" { (it.low, it.high) = (1, 2) }
      }
    })

    expect in_the_way(sue, id) == [sample_title, "Garage at 27 Birch Lane"]
    expect not publishes(sue, id)

    tab = sue.open_tab("/cases/{id}/edit")
    tab.type("Lowest for Garage, sale 1", "+9,000")
    tab.type("Highest for Garage, sale 1", "+12,000")
    for step in ["Save draft", "Publish"] { tab.click(step) }
    expect tab.count(css(".alert")) == 0
    tab.click("Confirm")
    expect ann.send(Server.practice.open(id)) is :working(_)
  })
}

test "any one of the original's ranges stops a copy" {
  unchanged = each(0..=4)  // There's no fifth difference, so 4 changes them all.
  places = ["Garage at 2 Oak Ave", "Baths at 2 Oak Ave", "Garage at 3 Pine Rd", "Pool at 3 Pine Rd"]
  play(() => {
    sue = supervisor()
    id = sue.send(Server.authoring.duplicate(published(sue, elm_street())))
    revise(sue, id, form => {
      for i in 0..4 {
        if i != unchanged { (form.differences[i].low, form.differences[i].high) = (1, 2) }
      }
    })

    expect in_the_way(sue, id)
      == (if unchanged < 4 { ["Elm Street", places[unchanged]] } else { [] })
    expect publishes(sue, id) == (unchanged == 4)
  })
}

test "each published case that's in the way is named, and no draft or other case is" {
  play(() => {
    sue = supervisor()
    for i, title in ["First", "Unrelated", "Second"] {
      _ = published(sue, CaseForm { ..widened(i), title })
    }

    var form = widened(3)
    _ = sue.send(Server.authoring.add(form))
    form.differences[1] = widened(0).differences[1]
    form.differences[2] = widened(2).differences[2]
    expect in_the_way(sue, sue.send(Server.authoring.add(form)))
      == ["Second and First", "Baths at 2 Oak Ave", "Garage at 3 Pine Rd"]
    expect in_the_way(sue, sue.send(Server.authoring.add_sample())).is_empty()
  })
}

test "the longest title that's in the way fits on a phone" {
  play(() => {
    sue = supervisor()
    _ = published(sue, CaseForm { ..elm_street(), title: "W".repeat(80) })
    tab = sue.open_tab("/cases/{sue.send(Server.authoring.add(elm_street()))}")
    tab.resize(390, 800)
    expect tab.is_visible("W".repeat(80)) and not tab.overflows_horizontally(css(".alert"))
  })
}

test "a supervisor who was about to publish is refused if another gets there first" {
  play(() => {
    sue = supervisor()
    [first, second] = List.filled_by(2, _ => sue.send(Server.authoring.add_sample())) else never
    tab = sue.open_tab("/cases/{second}")
    tab.click("Publish")
    expect tab.count(css(".alert")) == 0
    expect publishes(supervisor("sam"), first)
    tab.click("Confirm")
    expect tab.has_text(css("dialog"), refusal)
    expect sue.send(Server.review.overview(second)).status == :draft
  })
}

test "of two samples that are published at once, just one is, until that's withdrawn" {
  play(() => {
    (authors, ann) = ([supervisor(), supervisor("sam")], joined("ann"))
    ids = authors.map(author => author.send(Server.authoring.add_sample()))
    replies = simulate(only: [], () => {
      tasks.map_index(
        2,
        i => authors[i].post_call(Server.publishing.publish(version(ids[i], 1), none)),
      )
    })

    (winner, loser) = if replies[0].status() == 200 { (0, 1) } else { (1, 0) }
    expect replies[winner].status() == 200 and replies[loser].contains(refusal)
    expect trainee_cases(ann).map(it => it.id) == [ids[winner]]

    authors[winner].send(Server.publishing.withdraw(version(ids[winner], 2)))
    expect publishes(authors[loser], ids[loser])
    expect not publishes(authors[winner], ids[winner])
  })
}

// ## Weight ranges

// A copy of that Maple Court, with new ranges for all but Cedar's weight.
fn nearly_new_copy(author: TestClient, original: CaseForm) -> Text {
  id = author.send(Server.authoring.duplicate(published(author, original)))
  revise(author, id, form => {
    form.asks_for_weights = true
    for edit it in form.differences { (it.low, it.high) = (1, 2) }
    (form.sales[0].low, form.sales[0].high) = (55, 75)
    (form.sales[1].low, form.sales[1].high) = (15, 35)
  })

  id
}

test "a weight range in common stops a copy, until it's changed or the copy stops asking" {
  still_asks = each(true, false)
  play(() => {
    sue = supervisor()
    id = nearly_new_copy(sue, maple_court())
    expect in_the_way(sue, id) == ["Maple Court", "The weight of 3 Cedar St"]
    expect not publishes(sue, id)
    revise(sue, id, form => {
      if still_asks { form.sales[2].high = 15 } else { form.asks_for_weights = false }
    })

    expect in_the_way(sue, id).is_empty() and publishes(sue, id)
  })
}

test "a case that doesn't ask for weights isn't in the way of one that has its weight ranges" {
  play(() => {
    sue = supervisor()
    id = nearly_new_copy(sue, CaseForm { ..maple_court(), asks_for_weights: false })
    expect in_the_way(sue, id).is_empty() and publishes(sue, id)
  })
}

test "an unchanged copy has both kinds of range named" {
  play(() => {
    sue = supervisor()
    expect in_the_way(sue, sue.send(Server.authoring.duplicate(published(sue, maple_court())))) == [
      "Maple Court",
      "Garage at 1 Ash St", "The weight of 1 Ash St",
      "Basement at 2 Beech St", "The weight of 2 Beech St",
      "Living area at 3 Cedar St", "The weight of 3 Cedar St",
    ]
  })
}
