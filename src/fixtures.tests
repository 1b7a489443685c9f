// The cases that the tests share, with figures worked out by hand, and the steps of their scenes.
import calls { Edit, ExportCall, Seen }
import server/scenarios { TestClient }
import ../share/dollars { Amount, Price }
import ../share/sheet { Feature, Sheet }
import ../share/weights { Weight }
import ./authoring { Version }
import ./case_form { CaseForm, RangedDifference, RangedSale }
import ./people { invited }
import ./practice { Assignment }
import ./publishing
import ./worksheet { Entry, WeightEntry, Worksheet }

// ## Cases

// The sales average $310,000. The low ends add up to −$2,000 and the high ends to $6,000, so a
// value from $309,000 to $313,000 is believable.
pub fn elm_street() -> CaseForm {
  CaseForm {
    title: "Elm Street",
    address: "1 Elm St",
    notes: "A garage bay is worth about $9,000.",
    large_error: 5_000,
    features: [
      Feature { id: 10, name: "Garage", detail: "2-car" },
      Feature { id: 11, name: "Baths", detail: "2" },
      Feature { id: 12, name: "Pool", detail: "None" },
    ],
    sales: [
      RangedSale { id: 20, address: "2 Oak Ave", price: 300_000 },
      RangedSale { id: 21, address: "3 Pine Rd", price: 320_000 },
    ],
    differences: [
      difference(1, 20, 10, "1-car", 8_000, 10_000),
      difference(2, 20, 11, "3", -6_000, -4_000),
      difference(3, 21, 10, "Carport", 11_000, 12_000),
      difference(4, 21, 12, "Heated", -15_000, -12_000),
    ],
  }
}

// In Elm Street, these give $310,750, with no errors.
pub const faultless: List<Amount> = [9_000, -5_000, 11_500, -14_000]

// These give $311,000, from errors of +$10,000, −$3,000, none and −$6,000.
pub const canceling: List<Amount> = [20_000, -9_000, 12_000, -21_000]

// These give $315,750, since the second has the wrong sign, which is an error of +$9,000.
pub const backward: List<Amount> = [9_000, 5_000, 11_500, -14_000]

// Elm Street with each low end a few dollars lower, for a scene that needs cases with no range in
// common. `faultless` and `backward` have the same errors in all of them.
pub fn widened(dollars: Int) -> CaseForm {
  var form = elm_street()
  for edit it in form.differences { it.low = it.low.map(low => low - dollars) }
  form
}

// A value from $388,000 to $392,000 is believable.
pub fn one_sale() -> CaseForm {
  CaseForm {
    title: "One sale",
    address: "1 Elm St",
    large_error: 5_000,
    features: [
      Feature { id: 10, name: "Garage", detail: "2-car" },
      Feature { id: 11, name: "Basement", detail: "Unfinished" },
    ],
    sales: [RangedSale { id: 20, address: "2 Oak Ave", price: 400_000 }],
    differences: [
      difference(1, 20, 10, "1-car", 9_000, 11_000),
      difference(2, 20, 11, "Finished", -21_000, -19_000),
    ],
  }
}

// This asks for weights. A value from $307,200 to $320,600 is believable.
pub fn maple_court() -> CaseForm {
  CaseForm {
    title: "Maple Court",
    address: "9 Maple Court",
    large_error: 5_000,
    asks_for_weights: true,
    features: [
      Feature { id: 10, name: "Garage", detail: "2-car" },
      Feature { id: 11, name: "Basement", detail: "Unfinished" },
      Feature { id: 12, name: "Living area", detail: "1,800 sq ft" },
    ],
    sales: [
      RangedSale { id: 20, address: "1 Ash St", price: 300_000, low: 50, high: 70 },
      RangedSale { id: 21, address: "2 Beech St", price: 320_000, low: 20, high: 40 },
      RangedSale { id: 22, address: "3 Cedar St", price: 400_000, low: 0, high: 20 },
    ],
    differences: [
      difference(31, 20, 10, "1-car", 8_000, 10_000),
      difference(32, 21, 11, "Finished", -14_000, -8_000),
      difference(33, 22, 12, "2,550 sq ft", -50_000, -40_000),
    ],
  }
}

// These are in Maple Court's ranges, and adjust its sales to $309,000, $310,000 and $355,000.
pub const maple_amounts: List<Amount> = [9_000, -10_000, -45_000]

// Six sales at that price, each of which differs in every feature.
pub fn six_sales(price: Price) -> CaseForm {
  CaseForm {
    ..elm_street(),
    sales: List.filled_by(6, id => RangedSale {
      id,
      address: "{id + 1}07 Massachusetts Avenue",
      price,
    }),
    differences: List.filled_by(
      18,
      id => difference(id, id / 3, 10 + id % 3, "Original, 1988", -15_000, -12_000),
    ),
  }
}

fn difference(
  id: Int,
  sale_id: Int,
  feature_id: Int,
  detail: Str,
  low: Amount,
  high: Amount,
) -> RangedDifference {
  RangedDifference { id, sale_id, feature_id, detail, low, high }
}

// ## A supervisor's steps

pub fn supervisor(name: Str = "sue") -> TestClient { invited(name, :supervisor).0 }

pub fn version(id: Str, revision: Int) -> Seen<Version> { Seen.of(Version { id, revision }) }

// Returns the id of a case that's open, and at its second revision.
pub fn published(author: TestClient, form: CaseForm) -> Text {
  id = author.send(Server.authoring.add(form))
  author.send(Server.publishing.publish(version(id, 1), none))
  id
}

pub fn published_sample(author: TestClient) -> Text {
  id = author.send(Server.authoring.add_sample())
  author.send(Server.publishing.publish(version(id, 1), none))
  id
}

// Edits a draft, and saves it.
pub fn revise(author: TestClient, id: Str, make_edit: fn(edit CaseForm)) {
  saved = author.send(Server.authoring.draft(id))
  var form = copy saved
  make_edit(edit form)
  _ = author.send(Server.authoring.update(id, Edit.of(saved, form)))
}

// Withdraws a case that `published` gave, edits it and publishes it again.
pub fn correct(author: TestClient, id: Str, make_edit: fn(edit CaseForm)) {
  withdraw(author, id)
  republish(author, id, make_edit)
}

// These are its two halves, for a test of what happens in between.
pub fn withdraw(author: TestClient, id: Str) {
  author.send(Server.publishing.withdraw(version(id, 2)))
}

pub fn republish(author: TestClient, id: Str, make_edit: fn(edit CaseForm)) {
  revise(author, id, make_edit)
  author.send(Server.publishing.publish(version(id, 4), none))
}

// ## A trainee's steps

// What the trainee's worksheet screen is sent.
pub fn assignment_of(trainee: TestClient, id: Str) -> Assignment {
  :working(assignment) = trainee.send(Server.practice.open(id)) else panic("it's been handed in")
  assignment
}

// These two work on any case, from a screen that's up to date.
pub fn save_amounts(trainee: TestClient, id: Str, amounts: [Amount], percents: [Weight] = []) {
  Assignment { sheet, worksheet: saved, .. } = assignment_of(trainee, id)
  change = Edit.of(saved, worksheet_for(sheet, amounts, percents))
  _ = trainee.send(Server.practice.save(id, change))
}

pub fn hand_in_amounts(trainee: TestClient, id: Str, amounts: [Amount], percents: [Weight] = []) {
  Assignment { sheet, worksheet: saved, .. } = assignment_of(trainee, id)
  change = Edit.of(saved, worksheet_for(sheet, amounts, percents))
  _ = trainee.send(Server.practice.hand_in(id, Seen.of(sheet), change))
}

// The figures go in the first few fields, in their order, and the rest are blank.
fn worksheet_for(sheet: Sheet, amounts: [Amount], percents: [Weight]) -> Worksheet {
  (differences, sales) = (sheet.differences, sheet.sales_to_weight())
  expect amounts.size <= differences.size and percents.size <= sales.size
  Worksheet {
    entries: List.filled_by(differences.size, i => Entry {
      id: differences[i].id,
      amount: amounts.get(i),
    }),
    weights: List.filled_by(sales.size, i => WeightEntry {
      id: sales[i].id,
      weight: percents.get(i),
    }),
  }
}

pub fn elm_worksheet(amounts: [Amount]) -> Worksheet {
  worksheet_for(case_form.sheet_of(elm_street()), amounts, [])
}

// The call from a screen that shows Elm Street with nothing saved. It doesn't open the case first,
// so it suits a test of a refusal, a race or a screen that's out of date.
pub fn elm_hand_in(id: Str, amounts: [Amount], reasoning: Str = "") -> ExportCall<Worksheet> {
  change = Edit.of(elm_worksheet([]), Worksheet { ..elm_worksheet(amounts), reasoning })
  Server.practice.hand_in(id, Seen.of(case_form.sheet_of(elm_street())), change)
}
