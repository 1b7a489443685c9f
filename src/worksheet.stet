// A trainee's work as their form has it, with a field for each difference and each weight.
import ../share/dollars { Amount }
import ../share/sheet { Prose, Sale, Sheet }
import ../share/weights { Weight }
import ./state { Work }

// `id` is the difference's.
pub data Entry { key id: Int, amount: Amount? }

// `id` is the sale's.
pub data WeightEntry { key id: Int, weight: Weight? }

pub data Worksheet { entries: List<Entry>, reasoning: Prose = "", weights: List<WeightEntry> = [] }

// Each field, with what the work has for it. With no work, every field is blank.
pub spec fn showing(work: Work?, sheet: Sheet) -> Worksheet {
  Worksheet {
    entries: sheet.differences.map(it => Entry { id: it.id, amount: work?.amounts.get(it.id) }),
    reasoning: work?.reasoning else "",
    weights: sheet.sales_to_weight()
      .map(it => WeightEntry { id: it.id, weight: work?.weights.get(it.id) }),
  }
}

// Whether the work has just what was entered here, for the differences that the case has. Only a
// call that's made by hand can have two entries for one difference, and then one of them is kept.
pub spec fn Worksheet.is_saved_as(self, work: Work, sheet: Sheet) -> Bool {
  work.reasoning == @reasoning
    and are_saved_as(@weights, work.weights, sheet.sales_to_weight())
    and (every id, _ in work.amounts {
      any it in sheet.differences { it.id == id }
    })
    and every it in sheet.differences {
      if any entry in @entries { entry.id == it.id } {
        any entry in @entries {
          entry.id == it.id and entry.amount == work.amounts.get(it.id)
        }
      } else {
        not work.amounts.has(it.id)
      }
    }
}

// The same for the weights of these sales.
spec fn are_saved_as(entries: [WeightEntry], weights: Map<Int, Weight>, sales: [Sale]) -> Bool {
  (every id, _ in weights {
    any it in sales { it.id == id }
  })
    and every it in sales {
      if any entry in entries { entry.id == it.id } {
        any entry in entries { entry.id == it.id and entry.weight == weights.get(it.id) }
      } else {
        not weights.has(it.id)
      }
    }
}

// Whether every difference has an entry, none is blank, and any weights are finished too.
pub spec fn Worksheet.is_filled_in(self, sheet: Sheet) -> Bool {
  (every entry in @entries { entry.amount is not none })
    and (if sheet.asks_for_weights { @is_weighted(sheet) })
    and every it in sheet.differences {
      any entry in @entries { entry.id == it.id }
    }
}

// Whether each sale has a weight, in the form's own order, and they total 100.
spec fn Worksheet.is_weighted(self, sheet: Sheet) -> Bool {
  @weights.map(it => it.id) == sheet.sales.map(it => it.id)
    and (every it in @weights { it.weight is not none })
    and @weights.sum(it => Int(it.weight else 0)) == 100
}

pub fn from_work(work: Work, sheet: Sheet) -> Worksheet {
  claim result == showing(work, sheet)

  entries = sheet.differences.map(it => Entry { id: it.id, amount: work.amounts.get(it.id) })
  weights =
    sheet.sales_to_weight().map(it => WeightEntry { id: it.id, weight: work.weights.get(it.id) })
  Worksheet { entries, reasoning: work.reasoning, weights }
}

// Leaves out the blanks, and any entry that the case doesn't ask for.
pub fn to_work(worksheet: Worksheet, sheet: Sheet) -> Work {
  claim worksheet.is_saved_as(result, sheet)
  claim if worksheet.is_filled_in(sheet) { result.covers(sheet) and result.covers_weights(sheet) }

  entered = Map.of(worksheet.entries, entry => (entry.id, entry.amount))
  var amounts = Map<Int, Amount>()
  for difference in sheet.differences {
    if entered.get(difference.id) is some(some(amount)) { amounts[difference.id] = amount }
  }

  weights = weights_of(worksheet.weights, sheet.sales_to_weight())
  prove if sheet.asks_for_weights and worksheet.is_weighted(sheet) {
    sheet.sales.map(sale => weights.get(sale.id)) == worksheet.weights.map(it => it.weight)
  }

  Work { amounts, reasoning: worksheet.reasoning, weights }
}

fn weights_of(entries: [WeightEntry], sales: [Sale]) -> Map<Int, Weight> {
  claim are_saved_as(entries, result, sales)

  entered = Map.of(entries, entry => (entry.id, entry.weight))
  var weights = Map<Int, Weight>()
  for sale in sales {
    if entered.get(sale.id) is some(some(weight)) { weights[sale.id] = weight }
  }

  weights
}
