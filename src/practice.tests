import test_tabs { BrowserTab, css }
import server/scenarios { TestClient, becomes_true, kill, start, wait }
import ../share/weights { Weight }
import ./account { joined, signed_in }
import ./case_form { CaseForm }
import ./fixtures {
  assignment_of, elm_street, elm_worksheet, hand_in_amounts, maple_court, published,
  published_sample, save_amounts, six_sales, supervisor, version,
}
import ./main { play }
import ./publishing

with scenarios

fn saved_worksheet(trainee: TestClient, id: Str) -> Worksheet {
  assignment_of(trainee, id).worksheet
}

test "each trainee's unfinished worksheet is their own, and lasts through a restart" {
  play(() => {
    (id, ann, bo) = (published(supervisor(), elm_street()), joined("ann"), joined("bo"))
    save_amounts(ann, id, [9_000, 0])
    kill()
    start([])
    expect saved_worksheet(ann, id) == elm_worksheet([9_000, 0])
    expect saved_worksheet(bo, id) == elm_worksheet([])
  })
}

// ## Through the page

// Fills in Elm Street with the amounts in `canceling`.
pub fn type_canceling(tab: BrowserTab) {
  tab.type("Garage at 2 Oak Ave", "20,000")
  tab.type("Baths at 2 Oak Ave", "-9000")
  tab.type("Garage at 3 Pine Rd", "+$12,000")
  tab.type("Pool at 3 Pine Rd", "(21,000)")
}

const verdict = "Right for the wrong reasons"

test "the worksheet adds up what's typed, and is saved for another device" with test_tabs {
  play(() => {
    (id, ann) = (published(supervisor(), elm_street()), joined("ann"))
    tab = ann.open_tab("/")
    tab.click("Elm Street")
    expect tab.is_visible("Final value $310,000") and tab.count(css(".cell.same")) == 2
    type_canceling(tab)
    expect tab.texts(css(".totals dd")) == [
      "$29,000 (9.7%)", "+$11,000 (+3.7%)", "$311,000", "$33,000 (10.3%)", "−$9,000 (−2.8%)",
      "$311,000",
    ]
    expect tab.is_visible("Final value $311,000")

    tab.type("Pool at 3 Pine Rd", "")
    expect tab.is_visible("Final value $321,500") and tab.has_text(css("footer"), "3 of 4 entered")
    tab.click("Save for later")
    expect saved_worksheet(ann, id) == elm_worksheet([20_000, -9_000, 12_000])
    expect ann.open_tab("/practice/{id}", browser: "phone").value("Baths at 2 Oak Ave") == "−$9,000"
  })
}

test "the worksheet and the report give each sale's gross and net, as percentages too"
    with test_tabs {
  play(() => {
    (id, ann) = (published_sample(supervisor()), joined("ann"))
    tab = ann.open_tab("/practice/{id}")
    tab.type("Date of sale at 27 Birch Lane", "+3,500")
    tab.type("Living area at 27 Birch Lane", "+9,000")
    tab.type("Garage at 27 Birch Lane", "+25,000")
    tab.type("Basement at 27 Birch Lane", "-32,000")
    birch: List<Text> = ["$69,500 (17.5%)", "+$5,500 (+1.4%)"]
    expect tab.texts(css(".totals dd"))[..2] == birch

    hand_in_amounts(ann, id, [3_500, 9_000, 25_000, -32_000, 0, -12_000, -8_000, 0, 0, 0, 0, 0])
    report = ann.open_tab("/practice/{id}", browser: "phone")
    expect report.texts(css(".gross-and-net dd"))
      == birch + ["$20,000 (4.9%)", "−$20,000 (−4.9%)", "$0 (0.0%)", "$0 (0.0%)"]
    expect report.has_text(css(".band"), "$400,883 to $410,783")
  })
}

test "the example in README.md gives the marking that it shows" with test_tabs {
  play(() => {
    office = signed_in("admin").open_tab("/")
    for step in ["Start from the sample", "Publish", "Confirm"] { office.click(step) }
    tab = joined("ann").open_tab("/")
    tab.click("A ranch on Alder Court")
    for (field, amount) in [
      ("Date of sale at 27 Birch Lane", "3500"),
      ("Living area at 27 Birch Lane", "9000"),
      ("Garage at 27 Birch Lane", "25000"),
      ("Basement at 27 Birch Lane", "-32000"),
      ("Location at 903 Harbor Road", "15000"),
      ("Living area at 903 Harbor Road", "-12000"),
      ("Bathrooms at 903 Harbor Road", "-8000"),
      ("Date of sale at 66 Juniper Way", "9000"),
      ("Bathrooms at 66 Juniper Way", "-3500"),
      ("Garage at 66 Juniper Way", "-9500"),
      ("Kitchen at 66 Juniper Way", "12000"),
      ("Pool at 66 Juniper Way", "0"),
    ] {
      tab.type(field, amount)
    }

    for step in ["Hand in", "Hand in for marking"] { tab.click(step) }
    expect tab.texts(css(".verdict h2, .verdict div p, .score strong")) == [
      "Right for the wrong reasons",
      "The final value of $405,833 is believable, but it hides $14,000 of highs and $14,000 of lows. The worst high is Garage at 27 Birch Lane, and the worst low is Basement at 27 Birch Lane.",
      "$28,000",
    ]
    expect tab.has_text(css(".band"), "$400,883 to $410,783")
  })
}

test "a blank or a slip stops a hand-in, and typing lasts through a reload" with test_tabs {
  play(() => {
    id = published(supervisor(), elm_street())
    tab = joined("ann").open_tab("/practice/{id}")
    type_canceling(tab)
    tab.type("Baths at 2 Oak Ave", "")
    tab.click("Hand in")
    expect tab.texts(css(".cell .field-error")) == ["Enter an amount, or 0 if it's worth nothing."]
    tab.type("Baths at 2 Oak Ave", each("-9,00", "-9 00", "-9$00"))
    tab.click("Hand in")
    expect tab.count(css(".cell .field-error")) == 1 and not tab.is_visible("Hand in for marking")

    tab.type("Baths at 2 Oak Ave", "-9,000")
    wait(2s)
    tab.reload()
    tab.click("Hand in")
    expect tab.is_visible("Hand in a value of $311,000?")
    tab.click("Keep working")
    expect tab.is_enabled("Hand in")
  })
}

test "handing in works whatever the network does, and ends the worksheet everywhere"
    with test_tabs {
  play(() => {
    (id, ann) = (published(supervisor(), elm_street()), joined("ann"))
    (tab, phone) =
      (ann.open_tab("/practice/{id}"), ann.open_tab("/practice/{id}", browser: "phone"))
    type_canceling(tab)
    tab.click("Hand in")
    tab.set_network(each(:ok, :lost_request(1), :lost_reply(1)))
    tab.click("Hand in for marking")
    expect becomes_true(1m, () => tab.is_visible(verdict) and phone.is_visible(verdict))
    wait(1m)
    expect tab.screen() == phone.screen()
  })
}

test "a deadline that passes while the worksheet is open is explained" with test_tabs {
  play(() => {
    sue = supervisor()
    id = published(sue, elm_street())
    sue.send(Server.publishing.set_deadline(version(id, 2), Clock.now() + 2m))
    tab = joined("ann").open_tab("/practice/{id}")
    type_canceling(tab)
    tab.click("Hand in")
    wait(2m)
    tab.click("Hand in for marking")
    expect tab.has_text(css("main"), "This case has closed.") and tab.is_disabled("Hand in")
    expect tab.is_visible("Final value $311,000")
  })
}

test "on a phone, nothing overflows, and the marking opens at its verdict" with test_tabs {
  play(() => {
    id = published(supervisor(), elm_street())
    tab = joined("ann").open_tab("/practice/{id}")
    tab.resize(390, 700)
    expect not tab.overflows_horizontally(css("html"))
    type_canceling(tab)
    tab.type("Your reasoning", "I went by cost.")
    tab.click("Hand in")
    tab.click("Hand in for marking")
    wait(1s)
    expect 0.0 < tab.bounding_box(css(".verdict")).y < 300.0
    expect not tab.overflows_horizontally(css("html"))
  })
}

test "at 1,280 pixels, all six sales show without scrolling sideways" with test_tabs {
  set_time_limit(2m)
  (price, amount) = each((1_250_000, "-125,000"), (999_999_999, "-999,999,999"))
  var form = CaseForm { ..six_sales(price), asks_for_weights: each(false, true) }
  for edit sale in form.sales { (sale.low, sale.high) = (0, 100) }
  play(() => {
    tab = joined("ann").open_tab("/practice/{published(supervisor(), form)}")
    tab.resize(1_280, 800)
    tab.type("Garage at 607 Massachusetts Avenue", amount)
    columns = tab.bounding_boxes(css(".column"))
    expect columns.size == 7 and columns.all(it => it.x >= 0.0 and it.x + it.width <= 1_280.0)
    for box in ["html", ".grid", ".column:last-child"] {
      expect not tab.overflows_horizontally(css(box))
    }
  })
}

test "figures that change while the trainee is confirming aren't handed in" with test_tabs {
  play(() => {
    (id, ann) = (published(supervisor(), elm_street()), joined("ann"))
    save_amounts(ann, id, [1, 2, 3, 4])
    tab = ann.open_tab("/practice/{id}")
    tab.click("Hand in")
    _ = ann.send(
      Server.practice.save(id, Edit.of(elm_worksheet([1, 2, 3, 4]), elm_worksheet([4, 3, 2, 1])))
    )
    wait(15s)
    tab.click("Hand in for marking")
    expect tab.has_text(css("main"), "changed since you saw it") and tab.is_enabled("Hand in")
  })
}

// ## Weights

pub fn type_maple_court(tab: BrowserTab, weights: [Str]) {
  tab.type("Garage at 1 Ash St", "9,000")
  tab.type("Basement at 2 Beech St", "-10,000")
  tab.type("Living area at 3 Cedar St", "-45,000")
  for i, sale in maple_court().sales { tab.type("Weight of {sale.address}", weights[i]) }
}

fn saved_weights(trainee: TestClient, id: Str) -> List<Weight?> {
  saved_worksheet(trainee, id).weights.map(it => it.weight)
}

pub fn running_value(tab: BrowserTab) -> Text { tab.texts(css(".running-value strong")).join("") }

test "the worksheet's value is the weighted average, and that's what's handed in" with test_tabs {
  play(() => {
    tab = joined("ann").open_tab("/practice/{published(supervisor(), maple_court())}")
    expect running_value(tab) == "Weights total 0%"
    type_maple_court(tab, ["60", "30%", "10"])
    expect running_value(tab) == "Final value $313,900"
    expect tab.texts(css(".totals dd:nth-of-type(2)"))
      == ["+$9,000 (+3.0%)", "−$10,000 (−3.1%)", "−$45,000 (−11.3%)"]

    type_maple_court(tab, ["50", "40", "10"])
    tab.type("Garage at 1 Ash St", "9,001")
    wait(2s)
    tab.reload()
    tab.click("Hand in")
    expect tab.is_visible("Hand in a value of $314,001?")
    tab.click("Hand in for marking")
    expect tab.is_visible("Right for the right reasons")
  })
}

test "unfinished weights can be saved, but give no value and can't be handed in" with test_tabs {
  blank_message = "Enter a weight, or 0 to leave this sale out."
  (second, third, total, message) = each(
    ("30", "", 90, blank_message),
    ("40", "", 100, blank_message),
    ("30", "11", 101, "Your weights total 101%. They have to total 100%."),
  )
  play(() => {
    (id, ann) = (published(supervisor(), maple_court()), joined("ann"))
    tab = ann.open_tab("/practice/{id}")
    type_maple_court(tab, ["60", second, third])
    tab.click("Save for later")
    expect saved_weights(ann, id) == ["60", second, third].map(it => Weight.of(try it.to_int()))
    expect running_value(tab) == "Weights total {total}%"
    tab.click("Hand in")
    expect tab.has_text(css("form"), message) and not tab.is_visible("Hand in for marking")

    saved = saved_worksheet(ann, id)
    seen = Seen.of(case_form.sheet_of(maple_court()))
    expect ann.send(Server.practice.hand_in(id, seen, Edit.of(saved, saved))) fails e
      and e.message.contains("total 100%")
  })
}

test "a weight is a whole percent from 0 to 100" with test_tabs {
  play(() => {
    (id, ann) = (published(supervisor(), maple_court()), joined("ann"))
    tab = ann.open_tab("/practice/{id}")
    for typed in ["101", "-1", "33.5", "33.5%", "1,0", "%"] {
      tab.type("Weight of 1 Ash St", typed)
      tab.click("Save for later")
      expect tab.count(css(".weight .field-error")) == 1 and saved_weights(ann, id)[0] is none
    }
  })
}
