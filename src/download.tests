import calls { Edit }
import csv
import test_tabs { BrowserTab, css }
import server/scenarios { TestClient, becomes_true, wait }
import ../share/dollars { Amount }
import ./authoring
import ./case_form { CaseForm }
import ./fixtures {
  elm_street, hand_in_amounts, maple_amounts, maple_court, one_sale, published, published_sample,
  republish, save_amounts, supervisor, version, withdraw,
}
import ./main { play }
import ./people { invited }
import ./publishing
import ./spreadsheet { lines_of }

with scenarios

fn named(name: Str) -> TestClient { invited(name.lower_ascii(), shown_as: name).0 }

fn lines_for(client: TestClient, id: Str) -> List<Text> {
  lines_of(client.send(Server.download.case_work(id)).text)
}

const cys_amounts: List<Amount> = [-9_000, -30_000, -45_000]

const cys_lines: List<Text> = [
  "Cy,1 Ash St,Garage,-9000,8000,10000,-17000,,,",
  "Cy,1 Ash St,Weight,30,50,70,-20,,,",
  "Cy,2 Beech St,Basement,-30000,-14000,-8000,-16000,,,",
  "Cy,2 Beech St,Weight,30,20,40,0,,,",
  "Cy,3 Cedar St,Living area,-45000,-50000,-40000,0,,,",
  "Cy,3 Cedar St,Weight,40,0,20,20,,,",
  "Cy,,Final value,316300,307200,320600,0,33000,40,Right for the wrong reasons",
]

// ## A trainee's file

test "each trainee's file has their own attempt, with its ranges and its marking" {
  play(() => {
    id = published(supervisor(), maple_court())
    (cy, bo, ann) = (named("Cy"), named("bo"), named("Ann"))
    hand_in_amounts(cy, id, cys_amounts, percents: [30, 30, 40])
    hand_in_amounts(bo, id, maple_amounts, percents: [34, 33, 33])
    hand_in_amounts(ann, id, maple_amounts, percents: [45, 35, 20])
    expect lines_for(cy, id) == cys_lines
    expect lines_for(bo, id)[6..] == ["bo,,Final value,324510,307200,320600,3910,0,29,Too high"]
    expect lines_for(ann, id)[6..]
      == [`Ann,,Final value,318550,307200,320600,0,0,5,"Believable, with errors"`]
  })
}

test "a case that doesn't ask for weights has no lines for them, and no weighting score" {
  play(() => {
    (id, ann) = (published_sample(supervisor()), named("Ann"))
    hand_in_amounts(ann, id, [
      3_500, 9_000, 25_000, -32_000, -14_000, 12_000, -8_000, 9_000, -3_500, -9_000, 14_001, 0,
    ])
    lines = lines_for(ann, id)
    expect lines.size == 13 and not lines.any(line => line.contains("Weight"))
    expect lines[5] == "Ann,903 Harbor Road,Living area,12000,-13000,-11000,23000,,,"
    expect lines[12] == "Ann,,Final value,405000,400883,410783,0,77001,,Right for the wrong reasons"
  })
}

test "lines follow the sales and the features, and a value that's too low has a negative error" {
  play(() => {
    var form = elm_street()
    form.sales.reverse()
    form.features.reverse()
    (id, ann) = (published(supervisor(), form), named("Ann"))
    save_amounts(ann, id, [1, 2, 3, -30_006])
    expect lines_for(ann, id) == [
      "Ann,3 Pine Rd,Pool,-30006,,,,,,",
      "Ann,3 Pine Rd,Garage,3,,,,,,",
      "Ann,2 Oak Ave,Baths,2,,,,,,",
      "Ann,2 Oak Ave,Garage,1,,,,,,",
      "Ann,,Final value,295000,,,,,,",
    ]

    hand_in_amounts(ann, id, [1, 2, 3, -30_006])
    expect lines_for(ann, id) == [
      "Ann,3 Pine Rd,Pool,-30006,-15000,-12000,-15006,,,",
      "Ann,3 Pine Rd,Garage,3,11000,12000,-10997,,,",
      "Ann,2 Oak Ave,Baths,2,-6000,-4000,4002,,,",
      "Ann,2 Oak Ave,Garage,1,8000,10000,-7999,,,",
      "Ann,,Final value,295000,309000,313000,-14000,38004,,Too low",
    ]
  })
}

test "names come out as they were typed, but not as formulas" {
  play(() => {
    address = `4 "Old" Mill Rd, Unit 2`
    var form = CaseForm { ..one_sale(), title: "Café / lot 2" }
    (form.sales[0].address, form.features[0].name) = (address, "=1+1")
    (id, zoe) = (published(supervisor(), form), invited("zoe", shown_as: "Zoë").0)
    hand_in_amounts(zoe, id, [10_000, -20_000])
    file = zoe.send(Server.download.case_work(id))
    expect file.name == "Café / lot 2.csv"
    expect csv.rows(file.text, ',')[1..] == [
      ["Zoë", address, "'=1+1", "10000", "9000", "11000", "0", "", "", ""],
      ["Zoë", address, "Basement", "-20000", "-21000", "-19000", "0", "", "", ""],
      [
        "Zoë",
        "",
        "Final value",
        "390000",
        "388000",
        "392000",
        "0",
        "0",
        "",
        "Right for the right reasons",
      ],
    ]
  })
}

test "a worksheet's file has what's saved and no ranges, even once the case has closed" {
  play(() => {
    (sue, ann) = (supervisor(), named("Ann"))
    id = published(sue, maple_court())
    hand_in_amounts(named("Cy"), id, cys_amounts, percents: [30, 30, 40])
    expect lines_for(ann, id).map(line => Text(line.split(',').list()[3])) == List.filled(7, "")

    save_amounts(ann, id, [9_000, 0], percents: [60, 40])
    expect lines_for(ann, id)[5..] == ["Ann,3 Cedar St,Weight,,,,,,,", "Ann,,Final value,,,,,,,"]

    save_amounts(ann, id, [9_000, 0], percents: [60, 30, 10])
    sue.send(Server.publishing.close(version(id, 2)))
    expect lines_for(ann, id) == [
      "Ann,1 Ash St,Garage,9000,,,,,,",
      "Ann,1 Ash St,Weight,60,,,,,,",
      "Ann,2 Beech St,Basement,0,,,,,,",
      "Ann,2 Beech St,Weight,30,,,,,,",
      "Ann,3 Cedar St,Living area,,,,,,,",
      "Ann,3 Cedar St,Weight,10,,,,,,",
      "Ann,,Final value,321400,,,,,,",
    ]
  })
}

test "a worksheet's file leaves out what a correction has taken off the screen" {
  play(() => {
    (sue, ann) = (supervisor(), named("Ann"))
    id = published(sue, maple_court())
    save_amounts(ann, id, maple_amounts, percents: [60, 30, 10])
    withdraw(sue, id)
    expect lines_for(ann, id) fails e and e.kind is :not_found

    asks_for_weights = each(true, false)
    republish(sue, id, form => {
      form.asks_for_weights = asks_for_weights
      form.sales.truncate(2)
      form.differences.truncate(2)
    })

    if asks_for_weights {
      expect lines_for(ann, id)[4..] == ["Ann,,Final value,,,,,,,"]
    } else {
      expect lines_for(ann, id)[2..] == ["Ann,,Final value,309500,,,,,,"]
    }
  })
}

// ## The class's file

test "the class's file has each attempt in order of name, and is the same once the case closes" {
  play(() => {
    sue = supervisor()
    id = published(sue, maple_court())
    expect lines_for(sue, id).is_empty()

    (cy, bo, ann) = (named("Cy"), named("bo"), named("Ann"))
    hand_in_amounts(cy, id, cys_amounts, percents: [30, 30, 40])
    hand_in_amounts(bo, id, maple_amounts, percents: [34, 33, 33])
    hand_in_amounts(ann, id, maple_amounts, percents: [45, 35, 20])
    lines = lines_for(sue, id)
    expect lines.size == 21 and lines == lines_for(ann, id) + lines_for(bo, id) + cys_lines

    sue.send(Server.publishing.close(version(id, 2)))
    expect lines_for(sue, id) == lines
  })
}

test "trainees with the same name are kept apart, and accents don't move a name to the end" {
  play(() => {
    sue = supervisor()
    id = published(sue, one_sale())
    names: List<Text> = ["Zoe", "Ann", "Zoë", "Émile", "ann", "Zoe", "Ann"]
    for i, name in names {
      hand_in_amounts(invited("t{i}", shown_as: name).0, id, [i, 10 * i])
    }

    lines = lines_for(sue, id)
    expect lines.size == 21
    for place, i in [1, 4, 6, 3, 0, 5, 2] {
      cells = csv.rows(lines[3 * place..3 * place + 3].join("\n"), ',')
      expect cells.all(line => line[0] == names[i])
      expect cells.map(line => Text(line[3])) == ["{i}", "{10 * i}", "{400_000 + 11 * i}"]
    }
  })
}

test "the class's file has no worksheet and no other case, but keeps a trainee who has left" {
  play(() => {
    (sue, di, (cy, cy_id)) = (supervisor(), named("Di"), invited("cy", shown_as: "Cy"))
    id = published(sue, maple_court())
    save_amounts(di, id, maple_amounts, percents: [60, 30, 10])
    hand_in_amounts(di, published(sue, one_sale()), [0, 0])
    hand_in_amounts(cy, id, cys_amounts, percents: [30, 30, 40])
    sue.send(Server.people.set_disabled(cy_id, true))
    expect lines_for(sue, id) == cys_lines
  })
}

test "nobody gets a file for a draft, or for a case that doesn't exist" {
  play(() => {
    sue = supervisor()
    id: Text = each(sue.send(Server.authoring.add(maple_court())), "nothing")
    for client in [copy sue, named("Ann")] {
      expect lines_for(client, id) fails e and e.kind is :not_found
    }
  })
}

// ## Through the page

fn press_download(tab: BrowserTab, name: Str) -> List<Text> {
  earlier = tab.downloads().size
  tab.click("Download")
  expect becomes_true(1m, () => tab.downloads().size == earlier + 1)
  file = copy tab.downloads()[earlier]
  expect file.name == name
  lines_of(file.body.utf8() else panic("a file is in UTF-8"))
}

test "a worksheet downloads what was last saved, and its unsaved typing stays" with test_tabs {
  play(() => {
    (sue, ann) = (supervisor(), named("Ann"))
    id = published(sue, one_sale())
    tab = ann.open_tab("/practice/{id}")
    expect press_download(tab, "One sale.csv")[2] == "Ann,,Final value,400000,,,,,,"
    tab.type("Garage at 2 Oak Ave", "9,500")
    tab.click("Save for later")
    expect tab.is_visible("Final value $409,500")

    tab.type("Garage at 2 Oak Ave", "7")
    tab.type("Basement at 2 Oak Ave", "-20,00")
    tab.type("Your reasoning", "Not sure yet")
    if each(false, true) { tab.set_network(:lost_reply(1), only: "download") }
    saved: List<Text> = [
      "Ann,2 Oak Ave,Garage,9500,,,,,,",
      "Ann,2 Oak Ave,Basement,,,,,,,",
      "Ann,,Final value,409500,,,,,,",
    ]
    expect press_download(tab, "One sale.csv") == saved and lines_for(ann, id) == saved
    expect tab.value("Garage at 2 Oak Ave") == "+$7"
      and tab.value("Basement at 2 Oak Ave") == "-20,00"
    expect tab.value("Your reasoning") == "Not sure yet" and tab.count(css(".field-error")) == 0

    sue.send(Server.publishing.close(version(id, 2)))
    expect becomes_true(1m, () => tab.is_disabled("Hand in"))
    expect press_download(tab, "One sale.csv") == saved
  })
}

test "a download that fails saves no file, and loses no typing" with test_tabs {
  play(() => {
    id = published(supervisor(), one_sale())
    tab = named("Ann").open_tab("/practice/{id}")
    tab.type("Your reasoning", "Not sure yet")
    tab.set_network(:offline)
    tab.click("Download")
    wait(2m)
    expect tab.downloads().is_empty() and tab.value("Your reasoning") == "Not sure yet"
    tab.set_network(:ok)
    expect press_download(tab, "One sale.csv").size == 3
  })
}

test "a trainee downloads their report, and a supervisor the class's from either screen"
    with test_tabs {
  play(() => {
    (sue, ann, (cy, cy_id)) = (supervisor(), named("Ann"), invited("cy", shown_as: "Cy"))
    id = published(sue, maple_court())
    results = sue.open_tab("/cases/{id}")
    expect press_download(results, "Maple Court.csv").is_empty()

    hand_in_amounts(cy, id, cys_amounts, percents: [30, 30, 40])
    hand_in_amounts(ann, id, maple_amounts, percents: [45, 35, 20])
    if each(false, true) { sue.send(Server.publishing.close(version(id, 2))) }
    report = cy.open_tab(each("/practice/{id}", "/cases/{id}/attempts/{cy_id}"), browser: "phone")
    expect press_download(report, "Maple Court.csv") == cys_lines

    everyone = lines_for(ann, id) + cys_lines
    expect press_download(results, "Maple Court.csv") == everyone
    results.visit("/cases/{id}/attempts/{cy_id}")
    expect press_download(results, "Maple Court.csv") == everyone
    expect results.attribute("Download", "data-tip")
      == "The whole class's attempts, as a spreadsheet"
  })
}

test "a draft has no Download button" with test_tabs {
  play(() => {
    sue = supervisor()
    tab = sue.open_tab("/cases/{sue.send(Server.authoring.add(maple_court()))}")
    expect tab.is_visible("Publish") and not tab.is_visible("Download")
  })
}
