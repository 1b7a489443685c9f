// A file's lines after its first, which this checks.
pub fn lines_of(file: Str) -> List<Text> {
  first = "\u{feff}Trainee,Sale,Item,Entered,Low,High,Error,Score,Weighting score,Verdict\r\n"
  rest = file.strip_prefix(first) else panic("the first line is wrong")
  rest.lines().map(line => Text(line))
}

fn garage() -> Row {
  Row { trainee: "Cy", sale: "1 Ash St", item: "Garage", entered: -9_000 }
}

test "with no rows, a file has only its first line" { expect lines_of(to_csv([])).is_empty() }

test "numbers are plain, and a cell with nothing to show is empty" {
  last = Row {
    trainee: "Ann",
    item: "Final value",
    entered: 25_999_999_974,
    low: -2,
    high: 3,
    error: 0,
    score: 5,
    weighting_score: 6,
    verdict: :believable,
  }

  expect lines_of(to_csv([garage(), Row { ..garage(), entered: none }, last])) == [
    "Cy,1 Ash St,Garage,-9000,,,,,,",
    "Cy,1 Ash St,Garage,,,,,,,",
    `Ann,,Final value,25999999974,-2,3,0,5,6,"Believable, with errors"`,
  ]
}

test "commas, quotes, accents and line breaks survive" {
  typed: Text =
    each("Zoë", "Émile O'Neil", `4 "Old" Mill Rd, Unit 2`, "\"", "Two\r\nlines", "A - B")
  file = to_csv([Row { ..garage(), trainee: typed, sale: typed, item: typed }])
  expect csv.rows(file, ',')[1..] == [[typed, typed, typed, "-9000", "", "", "", "", "", ""]]
}

test "a formula is marked as text, whichever of the three cells it's in" {
  typed: Text = each("=1+1", "+1+1", "-1+1", "@SUM(A1)", "\t=1+1", "\r=1+1")
  file = to_csv([Row { ..garage(), trainee: typed, sale: typed, item: typed }])
  for cell in csv.rows(file, ',')[1][..3] {
    expect cell.starts_with("'") and cell.ends_with(typed[1..])
  }
}

test "a formula is marked where a spreadsheet that splits at semicolons would find it" {
  file = to_csv([Row { ..garage(), item: "Garage;=1+1" }])
  expect csv.rows(file, ',')[1][2] == "Garage;'=1+1"
}

type Piece = u8 where it < 14

fn typed_from(pieces: [Piece]) -> Text {
  choices: [Str; 14] = ["=", "+", "-", "@", ",", ";", "\"", "'", " ", "\t", "\r\n", "1", "é", "A"]
  pieces.map(piece => Text(choices[piece])).join("")
}

test "whatever is typed, a line has ten cells, none is a formula, and only ' marks are added" (
  name: List<Piece>,
  address: List<Piece>,
  feature: List<Piece>,
  entered: Int,
) {
  typed = [typed_from(name), typed_from(address), typed_from(feature)]
  file = to_csv([Row { trainee: typed[0], sale: typed[1], item: typed[2], entered }])
  [_, cells] = csv.rows(file, ',') else panic("there should be two lines")
  expect cells[3..] == ["{entered}", "", "", "", "", "", ""]
  for i, cell in cells[..3] {
    expect csv.unescape_formula(cell) == typed[i]
    expect not cell.starts_with("=") and not cell.starts_with("@")
  }
}
