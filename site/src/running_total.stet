// What a worksheet comes to so far, as it's typed.
import editing { Draft }
import ../../share/running_value { amounts_of, value_so_far }
import ../../share/sheet { Sale, Sheet }
import ../../share/weights { Weight }
import ../../src/worksheet { Worksheet }
import ./gross_and_net { GrossAndNet }
import ./money { dollars }

// `amounts` is by the id of each difference. There's no final value until any weights are finished.
pub data RunningTotal { amounts: Map<Int, Int>, total_weight: Int, final_value: Int? }

pub fn total_of(draft: Draft<Worksheet>, sheet: Sheet) -> RunningTotal {
  (amounts, percents) = (entered_amounts(draft), entered_weights(draft, sheet))
  final_value = value_so_far(sheet, amounts, percents)
  RunningTotal { amounts, total_weight: percents.sum(weight => Int(weight)), final_value }
}

pub view RunningValue(sheet: Sheet, total: RunningTotal) {
  <p class="running-value">
    if total.final_value is some(value) {
      average = if sheet.asks_for_weights { "weighted average" } else { "average" }
      <strong>"Final value {dollars(value)}"</strong>
      <small>
        "The {average} of the adjusted prices, with {total.amounts.size} of {sheet.differences.size} entered"
      </small>
    } else {
      <strong>"Weights total {total.total_weight}%"</strong>
      <small>"There's no final value until every sale has a weight, and they total 100%"</small>
    }
  </p>
}

pub view SaleTotals(sheet: Sheet, sale: Sale, amounts: Map<Int, Int>) {
  live own = amounts_of(sale, sheet, amounts)

  <GrossAndNet sale={sale} amounts={@own}/>
  <dt>"Adjusted price"</dt>
  <dd><strong>{dollars(sale.price + @own.sum())}</strong></dd>
}

fn entered_amounts(draft: Draft<Worksheet>) -> Map<Int, Int> {
  var amounts = Map<Int, Int>()
  for entry in draft.entries {
    if entry.id.value() is some(id) and entry.amount.value() is some(amount) {
      amounts[id] = amount
    }
  }

  amounts
}

// In the order of the sales, leaving out any that's blank or isn't a weight.
fn entered_weights(draft: Draft<Worksheet>, sheet: Sheet) -> List<Weight> {
  sheet.sales.filter_map(sale => {
    entry = try draft.weights.first_where(it => it.id.value() == sale.id)
    entry.weight.value()
  })
}
