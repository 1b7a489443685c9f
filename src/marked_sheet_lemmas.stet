// Facts about lists that marked_sheet.stet's proofs use.
part of marked_sheet

proof fn same_ids_once_each(ids: [Int], others: [Int]) {
  require ids.all_distinct(id => id), others.all_distinct(id => id)
  require every id in ids { others.has(id) }, every id in others { ids.has(id) }
  claim is_permutation(ids, others)
}

// Each difference is in just one sale, so the sales' subtotals come to the total.
proof fn adds_up_by_sale(sheet: Sheet, amount: fn(Difference) -> Int) {
  claim sheet.sales.sum(sale => differences_in(sale, sheet).sum(amount))
    == sheet.differences.sum(amount)

  sum_by_rows_or_columns(
    sheet.sales,
    sheet.differences,
    (sale, it) => if it.sale_id == sale.id { amount(it) } else { 0 },
    sale => differences_in(sale, sheet).sum(amount),
    amount,
  )
}
