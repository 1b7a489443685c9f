// The believable values of a finished case, for a supervisor's screen, where there's no attempt to
// mark. They have to match a Marking's `lowest` and `highest`, so change them with the marking.
import ./dollars { Range }
import ./marking { indicated_value }
import ./sheet { Sale, Sheet }
import ./weights { WeightRange, least_value, most_value }

// The least and the most that a value can be, with everything in its range.
pub data Span { lowest: Int, highest: Int }

// `ranges` is by the id of each difference, and `weight_ranges` by that of each sale.
pub fn believable(
  sheet: Sheet,
  ranges: Map<Int, Range>,
  weight_ranges: Map<Int, WeightRange>,
) -> Span {
  if not sheet.asks_for_weights { return plain_span(sheet.sales, sheet, ranges) }
  spans = sheet.sales.map(sale => plain_span([sale], sheet, ranges))
  acceptable = sheet.sales.filter_map(sale => copy weight_ranges.get(sale.id))
  Span {
    lowest: least_value(spans.map(it => it.lowest), acceptable),
    highest: most_value(spans.map(it => it.highest), acceptable),
  }
}

// The same for the plain average of these sales, which may be all of the sheet's or just one.
pub fn plain_span(sales: [Sale], sheet: Sheet, ranges: Map<Int, Range>) -> Span {
  prices = sales.map(sale => sale.price)
  own = sheet.differences
    .filter(difference => sales.any(sale => sale.id == difference.sale_id))
    .filter_map(difference => copy ranges.get(difference.id))
  Span {
    lowest: indicated_value(prices, own.sum(range => Int(range.low))),
    highest: indicated_value(prices, own.sum(range => Int(range.high))),
  }
}
