// Lays out one trainee's work on a case as the lines of a spreadsheet.
part work_rows_lemmas

import ../share/marking { Marking }
import ../share/running_value { value_so_far }
import ../share/sheet { Difference, Feature, Sale, Sheet }
import ./attempts { Report }
import ./marked_sheet { MarkedSale }
import ./spreadsheet { Row }
import ./state { AnswerKey, Work }

const weight_item = "Weight"
const final_item = "Final value"

pub fn of_attempt(report: Report) -> List<Row> {
  claim every row in result { row.trainee == report.trainee and has_true_error(row) }
  claim result.last() is some(last) and shows_marking(last, report.marking)
  claim every answers: AnswerKey {
    every work: Work {
      if marks(report, answers, work) {
        show_work(result[..result.size - 1], report.sheet, answers, work)
      }
    }
  }

  rows = report.sales.flat_map(marked => marked_rows(report.trainee, marked))
  prove every answers: AnswerKey {
    every work: Work {
      if marks(report, answers, work) { show_work(rows, report.sheet, answers, work) }
    }
  } by {
    if marks(report, answers, work) { marked_rows_show_work(report, answers, work) }
  }

  rows + [final_row(report.trainee, report.marking)]
}

fn marked_rows(trainee: Str, marked: MarkedSale) -> List<Row> {
  sale = marked.sale.address
  var rows = marked.lines.map(line => Row {
    trainee,
    sale,
    item: line.feature.name,
    entered: line.adjustment.amount,
    low: line.adjustment.range.low,
    high: line.adjustment.range.high,
    error: line.adjustment.error(),
  })

  if marked.weighting is some(weighting) {
    rows.push(Row {
      trainee,
      sale,
      item: weight_item,
      entered: weighting.weight,
      low: weighting.range.low,
      high: weighting.range.high,
      error: weighting.error(),
    })
  }

  rows
}

fn final_row(trainee: Str, marking: Marking) -> Row {
  Marking { value, lowest, highest, score, weighting_score, verdict, .. } = marking
  Row {
    trainee,
    item: final_item,
    entered: value,
    low: lowest,
    high: highest,
    error: if value > highest { value - highest } else { min(0, value - lowest) },
    score,
    weighting_score,
    verdict,
  }
}

// This is for work that hasn't been handed in, so it's given no ranges to show.
pub fn of_worksheet(trainee: Str, sheet: Sheet, work: Work) -> List<Row> {
  claim result.last()?.item == final_item
    and show_work(result[..result.size - 1], sheet, none, work)
  claim every row in result {
    row == Row { trainee, sale: row.sale, item: row.item, entered: row.entered }
  }

  // `value_so_far` takes plain Ints, and a Map of Amounts doesn't convert by itself.
  amounts = Map.of(sheet.differences, it => (it.id, Int(work.amounts.get(it.id) else 0)))
  percents = sheet.sales.filter_map(sale => work.weights.get(sale.id))
  rows = sheet.sales.flat_map(sale => unmarked_rows(trainee, sale, sheet, work))
  proof sales_make_the_whole(
    sheet.sales,
    sale => sale,
    sale => unmarked_rows(trainee, sale, sheet, work),
    sheet,
    none,
    work,
  )
  rows + [Row { trainee, item: final_item, entered: value_so_far(sheet, amounts, percents) }]
}

fn unmarked_rows(trainee: Str, sale: Sale, sheet: Sheet, work: Work) -> List<Row> {
  claim if sheet.sales.has(sale) { show_sale(result, sale, sheet, none, work) }
  claim every row in result {
    row == Row { trainee, sale: row.sale, item: row.item, entered: row.entered }
  }

  var rows = sheet.features.filter_map(feature => unmarked_row(trainee, sale, feature, sheet, work))
  prove every it in sheet.differences {
    if it.sale_id == sale.id and sheet.sales.has(sale) {
      any feature in sheet.features {
        unmarked_row(trainee, sale, feature, sheet, work) is some(row)
          and shows_amount(row, it, sheet, none, work)
      }
    }
  }

  if sheet.asks_for_weights {
    rows.push(Row {
      trainee,
      sale: sale.address,
      item: weight_item,
      entered: work.weights.get(sale.id),
    })
  }

  rows
}

// Returns none if the sale is like the practice house in that feature.
fn unmarked_row(trainee: Str, sale: Sale, feature: Feature, sheet: Sheet, work: Work) -> Row? {
  claim every it in sheet.differences {
    if it.sale_id == sale.id and it.feature_id == feature.id {
      result
        == Row { trainee, sale: sale.address, item: feature.name, entered: work.amounts.get(it.id) }
    }
  }

  difference = try sheet.difference(sale.id, feature.id)
  Row { trainee, sale: sale.address, item: feature.name, entered: work.amounts.get(difference.id) }
}

// ## What the lines should be
// These call none of the code above.

// attempts.stet proves this of the saved ranges and the saved attempt.
spec fn marks(report: Report, answers: AnswerKey, work: Work) -> Bool {
  marked_sheet.marks_each_sale(report.sales, report.sheet, answers, work)
    and marked_sheet.marks_the_whole(report.marking, report.sheet, answers, work)
}

// Error is how far Entered is above High, or, with a minus sign, below Low.
spec fn has_true_error(row: Row) -> Bool {
  (some(entered), some(low), some(high)) = (row.entered, row.low, row.high) else return false
  row.error
    == (if entered > high { entered - high } else if entered < low { entered - low } else { 0 })
}

spec fn shows_marking(row: Row, marking: Marking) -> Bool {
  row.sale == ""
    and row.item == "Final value"
    and row.entered == marking.value
    and row.low == marking.lowest
    and row.high == marking.highest
    and row.score == marking.score
    and row.weighting_score == marking.weighting_score
    and row.verdict == marking.verdict
}

// Each difference and each weight has a line, and no line has anything else. With no answers, no
// line has a range.
spec fn show_work(rows: [Row], sheet: Sheet, answers: AnswerKey?, work: Work) -> Bool {
  (every it in sheet.differences {
    any row in rows { shows_amount(row, it, sheet, answers, work) }
  })
    and (every it in sheet.sales_to_weight() {
      any row in rows { shows_weight(row, it, answers, work) }
    })
    and every row in rows { is_true_row(row, sheet, answers, work) }
}

spec fn show_sale(rows: [Row], sale: Sale, sheet: Sheet, answers: AnswerKey?, work: Work) -> Bool {
  (every it in sheet.differences {
    if it.sale_id == sale.id {
      any row in rows { shows_amount(row, it, sheet, answers, work) }
    }
  })
    and (if sheet.asks_for_weights {
      any row in rows { shows_weight(row, sale, answers, work) }
    })
    and every row in rows { is_true_row(row, sheet, answers, work) }
}

spec fn is_true_row(row: Row, sheet: Sheet, answers: AnswerKey?, work: Work) -> Bool {
  row.score is none
    and row.weighting_score is none
    and row.verdict is none
    and ((any it in sheet.differences { shows_amount(row, it, sheet, answers, work) })
      or any it in sheet.sales_to_weight() { shows_weight(row, it, answers, work) })
}

spec fn shows_amount(
  row: Row,
  difference: Difference,
  sheet: Sheet,
  answers: AnswerKey?,
  work: Work,
) -> Bool {
  range = answers?.ranges.get(difference.id)
  (any sale in sheet.sales { sale.id == difference.sale_id and row.sale == sale.address })
    and (any feature in sheet.features {
      feature.id == difference.feature_id and row.item == feature.name
    })
    and row.entered == work.amounts.get(difference.id)
    and row.low == range?.low
    and row.high == range?.high
}

spec fn shows_weight(row: Row, sale: Sale, answers: AnswerKey?, work: Work) -> Bool {
  range = answers?.weight_ranges.get(sale.id)
  row.sale == sale.address
    and row.item == "Weight"
    and row.entered == work.weights.get(sale.id)
    and row.low == range?.low
    and row.high == range?.high
}
