// Lays out one trainee's work on a case as the lines of a spreadsheet.
import ../share/marking { Marking }
import ../share/running_value { value_so_far }
import ../share/sheet { Sale, Sheet }
import ./attempts { Report }
import ./marked_sheet { MarkedSale }
import ./spreadsheet { Row }
import ./state { Work }

const weight_item = "Weight"
const final_item = "Final value"

pub fn of_attempt(report: Report) -> List<Row> {
  report.sales.flat_map(marked => marked_rows(report.trainee, marked))
    + [final_row(report.trainee, report.marking)]
}

fn marked_rows(trainee: Str, marked: MarkedSale) -> List<Row> {
  sale = marked.sale.address
  var rows = marked.lines.map(line => Row {
    trainee,
    sale,
    item: line.feature.name,
    entered: line.adjustment.amount,
    low: line.adjustment.range.low,
    high: line.adjustment.range.high,
    error: line.adjustment.error(),
  })

  if marked.weighting is some(weighting) {
    rows.push(Row {
      trainee,
      sale,
      item: weight_item,
      entered: weighting.weight,
      low: weighting.range.low,
      high: weighting.range.high,
      error: weighting.error(),
    })
  }

  rows
}

fn final_row(trainee: Str, marking: Marking) -> Row {
  Marking { value, lowest, highest, score, weighting_score, verdict, .. } = marking
  Row {
    trainee,
    item: final_item,
    entered: value,
    low: lowest,
    high: highest,
    error: max(0, value - highest) - max(0, lowest - value),
    score,
    weighting_score,
    verdict,
  }
}

// This is for work that hasn't been handed in, so it's given no ranges to show.
pub fn of_worksheet(trainee: Str, sheet: Sheet, work: Work) -> List<Row> {
  // The work may still have an amount or a weight that a correction has taken off the screen.
  amounts = Map.of(sheet.differences, it => (it.id, Int(work.amounts.get(it.id) else 0)))
  percents = sheet.sales.filter_map(sale => work.weights.get(sale.id))
  sheet.sales.flat_map(sale => unmarked_rows(trainee, sale, sheet, work))
    + [Row { trainee, item: final_item, entered: value_so_far(sheet, amounts, percents) }]
}

fn unmarked_rows(trainee: Str, sale: Sale, sheet: Sheet, work: Work) -> List<Row> {
  var rows = sheet.features.filter_map(feature => {
    entered = work.amounts.get((try sheet.difference(sale.id, feature.id)).id)
    Row { trainee, sale: sale.address, item: feature.name, entered }
  })

  if sheet.asks_for_weights {
    rows.push(Row {
      trainee,
      sale: sale.address,
      item: weight_item,
      entered: work.weights.get(sale.id),
    })
  }

  rows
}
