// Facts that work_rows.stet's proofs use.
part of work_rows

// Each difference is in a sale, so the sales' lines together leave none out.
proof fn sales_make_the_whole<P: Exact>(
  parts: [P],
  sale_of: fn(P) -> Sale,
  rows_of: fn(P) -> List<Row>,
  sheet: Sheet,
  answers: AnswerKey?,
  work: Work,
) {
  require parts.map(sale_of) == sheet.sales
  require every part in parts {
    show_sale(rows_of(part), sale_of(part), sheet, answers, work)
  }

  claim show_work(parts.flat_map(rows_of), sheet, answers, work)

  prove every it in sheet.differences {
    any part in parts { sale_of(part).id == it.sale_id }
  }

  prove every part in parts {
    every row in rows_of(part) { parts.flat_map(rows_of).has(row) }
  }
}

proof fn marked_rows_show_sale(
  trainee: Str,
  marked: MarkedSale,
  sheet: Sheet,
  answers: AnswerKey,
  work: Work,
) {
  require sheet.sales.has(marked.sale), marked_sheet.marks_one_sale(marked, sheet, answers, work)
  require answers.covers(sheet), work.covers(sheet)
  require if sheet.asks_for_weights {
    work.weights.has(marked.sale.id) and answers.weight_ranges.has(marked.sale.id)
  }

  claim show_sale(marked_rows(trainee, marked), marked.sale, sheet, answers, work)

  rows = marked_rows(trainee, marked)
  ids = marked.lines.map(it => it.id)
  own_ids = sheet.differences.filter(it => it.sale_id == marked.sale.id).map(it => it.id)
  prove every id: Int { ids.has(id) == own_ids.has(id) }
  prove every it in sheet.differences { (it.sale_id == marked.sale.id) == own_ids.has(it.id) }
  prove every i in 0..marked.lines.size { own_ids.has(marked.lines[i].id) }
  prove every i in 0..marked.lines.size {
    every it in sheet.differences {
      if it.id == marked.lines[i].id { shows_amount(rows[i], it, sheet, answers, work) }
    }
  }
}

proof fn marked_rows_show_work(report: Report, answers: AnswerKey, work: Work) {
  require marks(report, answers, work)
  claim show_work(
    report.sales.flat_map(marked => marked_rows(report.trainee, marked)),
    report.sheet,
    answers,
    work,
  )

  prove every marked in report.sales {
    show_sale(marked_rows(report.trainee, marked), marked.sale, report.sheet, answers, work)
  } by {
    marked_rows_show_sale(report.trainee, marked, report.sheet, answers, work)
  }

  sales_make_the_whole(
    report.sales,
    it => it.sale,
    marked => marked_rows(report.trainee, marked),
    report.sheet,
    answers,
    work,
  )
}
