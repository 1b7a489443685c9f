// Writes the CSV file that people download.
import csv
import ../share/marking { Verdict }

// Excel reads accents wrongly unless a file begins with this.
const byte_order_mark = "\u{feff}"
const header = "Trainee,Sale,Item,Entered,Low,High,Error,Score,Weighting score,Verdict"

// One line of a file. A none is an empty cell.
pub data Row {
  trainee: Text,
  sale: Text = "",
  item: Text,
  entered: Int?,
  low: Int? = none,
  high: Int? = none,
  error: Int? = none,
  score: Int? = none,
  weighting_score: Int? = none,
  verdict: Verdict? = none,
}

// A writer for people quotes every cell of a row that has a negative number. So only the cells that
// someone typed go through one, and the numbers stay plain.
pub fn to_csv(rows: [Row]) -> Text {
  var text: Text = "{byte_order_mark}{header}\r\n"
  for row in rows { text.add("{typed_cells(row)},{figure_cells(row)}\r\n") }
  text
}

fn typed_cells(row: Row) -> Text {
  claim csv.is_formula_free(result)

  var writer = csv.Writer.for_people(',', [:words, :words, :words])
  writer.write_row([row.trainee, row.sale, row.item])
  without_line_ending(writer.take_text())
}

fn figure_cells(row: Row) -> Text {
  figures = [row.entered, row.low, row.high, row.error, row.score, row.weighting_score]
  var writer = csv.Writer.for_programs(',')
  for figure in figures {
    writer.write_cell(if figure is some(number) { "{number}" } else { "" })
  }

  writer.write_cell(row.verdict?.label else "")
  without_line_ending(writer.take_text())
}

fn without_line_ending(line: Str) -> Text {
  line.strip_suffix("\r\n") else panic("a writer ends each row")
}
