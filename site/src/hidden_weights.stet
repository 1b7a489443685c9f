// A case's weight ranges stay in its draft, out of sight, while it doesn't ask for weights.
import editing { Draft }
import ../../share/range_ends { flaw_in }
import ../../share/weights { Weight }
import ../../src/case_form { CaseForm, RangedSale }

// Whoever turned weights off, an unfinished range would stop the form for no visible reason. So it
// goes back to what was saved.
pub view UndoUnfinishedWeightRanges(edit draft: Draft<CaseForm>, saved_sales: [RangedSale]) {
  task undo {
    run while @draft.asks_for_weights.value() == false
    restart on @draft.sales

    for edit sale in @draft.sales {
      if can_save_range(sale) { continue }
      saved = saved_sales.first_where(it => it.id == sale.id.value())
      sale.low.set(saved?.low)
      sale.high.set(saved?.high)
    }
  }
}

fn can_save_range(sale: Draft<RangedSale>) -> Bool {
  is_readable(sale.low)
    and is_readable(sale.high)
    and flaw_in(sale.low.value(), sale.high.value()) is none
}

// A field has no value if it's blank, but also if its text isn't a weight.
fn is_readable(end: Draft<Weight?>) -> Bool { end.value() is not none or end.text().is_blank() }
