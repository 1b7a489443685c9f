// Lays an attempt's amounts and a case's ranges over its sheet, and marks them.
import ../share/marking { Adjustment, Marking, mark }
import ../share/sheet { Difference, Feature, Sale, Sheet }
import ./state { AnswerKey, Work }

// `id` is the difference's, and `detail` is what the sale has.
pub data Line { key id: Int, feature: Feature, detail: Text, adjustment: Adjustment }

pub data MarkedSale { sale: Sale, lines: List<Line>, marking: Marking }

pub fn overall(sheet: Sheet, answers: AnswerKey, work: Work) -> Marking {
  adjustments = sheet.differences.map(difference => adjustment_for(difference, answers, work))
  mark(sheet.sales.map(sale => sale.price), adjustments, answers.large_error)
}

pub fn by_sale(sheet: Sheet, answers: AnswerKey, work: Work) -> List<MarkedSale> {
  sheet.sales.map(sale => {
    lines = sheet.features.filter_map(feature => {
      difference = try sheet.difference(sale.id, feature.id)
      adjustment = adjustment_for(difference, answers, work)
      some(Line { id: difference.id, feature, detail: difference.detail, adjustment })
    })

    marking = mark([sale.price], lines.map(line => line.adjustment), answers.large_error)
    MarkedSale { sale, lines, marking }
  })
}

// `State.rules` sees to it that neither part is missing.
fn adjustment_for(difference: Difference, answers: AnswerKey, work: Work) -> Adjustment {
  Adjustment {
    amount: work.amounts.get(difference.id) else panic("an attempt has every amount"),
    range: answers.ranges.get(difference.id) else panic("a published case has every range"),
  }
}
