// The value of work that hasn't been handed in. `amounts` is by the id of each difference, and any
// that the case no longer has is ignored.
import ./marking { indicated_value }
import ./sheet { Sale, Sheet }
import ./weights { Weight, weighted_dollars, weighted_value }

// A blank amount counts as 0, but there's no value until any weights are finished. `percents` is in
// the order of the sales, without the blanks.
pub fn value_so_far(sheet: Sheet, amounts: Map<Int, Int>, percents: [Weight]) -> Int? {
  spec is_weighted = percents.size == sheet.sales.size and percents.sum(it => Int(it)) == 100
  claim if sheet.asks_for_weights and is_weighted {
    result == weighted_dollars(adjusted_prices(sheet, amounts), percents)
  }

  if not sheet.asks_for_weights {
    net_adjustment = sheet.differences.sum(it => amounts.get(it.id) else 0)
    return indicated_value(sheet.sales.map(sale => sale.price), net_adjustment)
  }

  if percents.size < sheet.sales.size or percents.sum(weight => Int(weight)) != 100 { return none }
  adjusted = sheet.sales.map(sale => sale.price + amounts_of(sale, sheet, amounts).sum())
  prove identical(adjusted, adjusted_prices(sheet, amounts))
  weighted_value(adjusted, percents)
}

pub fn amounts_of(sale: Sale, sheet: Sheet, amounts: Map<Int, Int>) -> List<Int> {
  sheet.differences.filter(it => it.sale_id == sale.id).map(it => amounts.get(it.id) else 0)
}

pub spec fn adjusted_prices(sheet: Sheet, amounts: Map<Int, Int>) -> [Int] {
  sheet.sales.map(
    sale => sale.price
      + sheet.differences.filter(it => it.sale_id == sale.id).sum(it => amounts.get(it.id) else 0)
  )
}
