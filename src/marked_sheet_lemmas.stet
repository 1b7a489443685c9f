// Facts that marked_sheet.stet's proofs use.
part of marked_sheet

proof fn same_ids_once_each(ids: [Int], others: [Int]) {
  require ids.all_distinct(id => id), others.all_distinct(id => id)
  require every id in ids { others.has(id) }, every id in others { ids.has(id) }
  claim is_permutation(ids, others)
}

// Each difference is in just one sale, so the sales' subtotals come to the total.
proof fn adds_up_by_sale(sheet: Sheet, amount: fn(Difference) -> Int) {
  claim sheet.sales.sum(sale => differences_in(sale, sheet).sum(amount))
    == sheet.differences.sum(amount)

  sum_by_rows_or_columns(
    sheet.sales,
    sheet.differences,
    (sale, it) => if it.sale_id == sale.id { amount(it) } else { 0 },
    sale => differences_in(sale, sheet).sum(amount),
    amount,
  )
}

// A worksheet and a marking take the same weights from the work.
proof fn same_weights(sheet: Sheet, answers: AnswerKey, work: Work) {
  require every it in sheet.sales { work.weights.has(it.id) }
  claim identical(
    sheet.sales.filter_map(it => work.weights.get(it.id)),
    sheet.sales.map(it => saved_sale(it, sheet, answers, work)).map(it => it.weighting.weight),
  )
}

// They come to the same adjusted prices too.
proof fn same_adjusted_prices(
  sheet: Sheet,
  answers: AnswerKey,
  work: Work,
  amounts: Map<Int, Int>,
) {
  require every it in sheet.differences { amounts.get(it.id) == work.amounts.get(it.id) }
  claim identical(
    adjusted_prices(sheet, amounts),
    sheet.sales.map(it => saved_sale(it, sheet, answers, work)).map(it => it.adjusted()),
  )

  prove every sale in sheet.sales {
    differences_in(sale, sheet).sum(it => amounts.get(it.id) else 0)
      == saved_sale(sale, sheet, answers, work).adjustments.sum(it => Int(it.amount))
  }
}
