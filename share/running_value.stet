// The value of work that hasn't been handed in. `amounts` is by the id of each difference.
import ./marking { indicated_value }
import ./sheet { Sale, Sheet }
import ./weights { Weight, weighted_value }

// A blank amount counts as 0, but there's no value until any weights are finished. `percents` is in
// the order of the sales, without the blanks.
pub fn value_so_far(sheet: Sheet, amounts: Map<Int, Int>, percents: [Weight]) -> Int? {
  if not sheet.asks_for_weights {
    return indicated_value(sheet.sales.map(sale => sale.price), amounts.values().sum())
  }

  if percents.size < sheet.sales.size or percents.sum(weight => Int(weight)) != 100 { return none }
  weighted_value(
    sheet.sales.map(sale => sale.price + amounts_of(sale, sheet, amounts).sum()),
    percents,
  )
}

pub fn amounts_of(sale: Sale, sheet: Sheet, amounts: Map<Int, Int>) -> List<Int> {
  sheet.differences.filter(it => it.sale_id == sale.id).map(it => amounts.get(it.id) else 0)
}
