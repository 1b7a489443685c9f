// Facts about lists that marked_sheet.stet's proofs use.
part of marked_sheet

proof fn same_ids_once_each(ids: [Int], others: [Int]) {
  require ids.all_distinct(id => id), others.all_distinct(id => id)
  require every id in ids { others.has(id) }, every id in others { ids.has(id) }
  claim is_permutation(ids, others)

  prove every id in ids + others { ids.count_of(id) == others.count_of(id) } by {
    is_there_once(ids, id)
    is_there_once(others, id)
  }
}

proof fn is_there_once(ids: [Int], id: Int) {
  require ids.all_distinct(it => it)
  claim ids.count_of(id) == (if ids.has(id) { 1 } else { 0 })
}

// Each difference is in just one sale, so the sales' subtotals come to the total.
proof fn adds_up_by_sale(sheet: Sheet, amount: fn(Difference) -> Int) {
  claim sheet.sales.sum(sale => differences_in(sale, sheet).sum(amount))
    == sheet.differences.sum(amount)

  prove every it in sheet.differences {
    amount(it) == sheet.sales.sum(sale => if it.sale_id == sale.id { amount(it) } else { 0 })
  } by {
    goes_to_one_sale(sheet.sales, it.sale_id, amount(it))
  }

  sum_by_rows_or_columns(
    sheet.sales,
    sheet.differences,
    (sale, it) => if it.sale_id == sale.id { amount(it) } else { 0 },
    sale => differences_in(sale, sheet).sum(amount),
    amount,
  )
}

proof fn goes_to_one_sale(sales: [Sale], sale_id: Int, amount: Int) {
  require sales.all_distinct(it => it.id)
  claim sales.sum(sale => if sale_id == sale.id { amount } else { 0 })
    == (if any sale in sales { sale.id == sale_id } { amount } else { 0 })
}
