// Lays an attempt's amounts and weights and a case's ranges over its sheet, and marks them.
part marked_sheet_lemmas

import ../share/dollars { Range }
import ../share/marking { Adjustment, Marking, is_nearest_average, mark }
import ../share/running_value { adjusted_prices, value_so_far }
import ../share/sheet { Difference, Feature, Sale, Sheet }
import ../share/weighted_marking { WeightedSale, Weighting, mark_weighted }
import ../share/weights { WeightRange, can_total_100, weighted_dollars }
import ./state { AnswerKey, Work }
import ./tally

// `id` is the difference's, and `detail` is what the sale has.
pub data Line { key id: Int, feature: Feature, detail: Text, adjustment: Adjustment }

// `weighting` is none unless the case asks for weights, and `marking` ignores it.
pub data MarkedSale { sale: Sale, lines: List<Line>, marking: Marking, weighting: Weighting? }

pub fn overall(sheet: Sheet, answers: AnswerKey, work: Work) -> Marking {
  claim marks_the_whole(result, sheet, answers, work)
  claim result.score == sheet.differences.sum(it => distance(it.id, answers, work))

  if sheet.asks_for_weights { return weighted_overall(sheet, answers, work) }
  adjustments = sheet.differences.map(difference => adjustment_for(difference, answers, work))
  prove adjustments.sum(it => it.error().abs())
    == sheet.differences.sum(it => distance(it.id, answers, work))
  mark(sheet.sales.map(sale => sale.price), adjustments, answers.large_error)
}

fn weighted_overall(sheet: Sheet, answers: AnswerKey, work: Work) -> Marking {
  require sheet.asks_for_weights
  claim marks_the_whole(result, sheet, answers, work)
  claim result.score == sheet.differences.sum(it => distance(it.id, answers, work))

  sales = sheet.sales.map(sale => weighted_sale(sale, sheet, answers, work))
  prove identical(sales, sheet.sales.map(it => saved_sale(it, sheet, answers, work)))
  proof adds_up_by_sale(sheet, it => distance(it.id, answers, work))
  proof tally.adds_up_in_parts(
    sales,
    it => it.adjustments,
    it => it.error().abs(),
    sale => sale.adjustments.sum(it => it.error().abs()),
  )
  prove sales.sum(sale => sale.adjustments.sum(it => it.error().abs())) == sheet.sales.sum(
    sale => differences_in(sale, sheet).sum(it => distance(it.id, answers, work))
  )
  mark_weighted(sales, answers.large_error)
}

fn weighted_sale(sale: Sale, sheet: Sheet, answers: AnswerKey, work: Work) -> WeightedSale {
  claim identical(result, saved_sale(sale, sheet, answers, work))
  claim work.weights.has(sale.id) and answers.weight_ranges.has(sale.id)
  claim every it in differences_in(sale, sheet) {
    work.amounts.has(it.id) and answers.ranges.has(it.id)
  }

  claim result.adjustments.sum(it => it.error().abs())
    == differences_in(sale, sheet).sum(it => distance(it.id, answers, work))

  own = sheet.differences.filter(it => it.sale_id == sale.id)
  WeightedSale {
    price: sale.price,
    adjustments: own.map(difference => adjustment_for(difference, answers, work)),
    weighting: weighting_for(sale, answers, work),
  }
}

pub fn by_sale(sheet: Sheet, answers: AnswerKey, work: Work) -> List<MarkedSale> {
  claim marks_each_sale(result, sheet, answers, work)
  claim every marked in result { marked.adds_up() }
  claim result.sum(it => it.marking.score)
    == sheet.differences.sum(it => distance(it.id, answers, work))

  proof adds_up_by_sale(sheet, it => distance(it.id, answers, work))
  sheet.sales.map(sale => marked_sale(sale, sheet, answers, work))
}

fn marked_sale(sale: Sale, sheet: Sheet, answers: AnswerKey, work: Work) -> MarkedSale {
  spec own = differences_in(sale, sheet)
  claim result.sale == sale and marks_one_sale(result, sheet, answers, work) and result.adds_up()
  claim result.marking.score == own.sum(it => distance(it.id, answers, work))

  lines = lines_for(sale, sheet, answers, work)
  adjustments = lines.map(line => line.adjustment)
  marking = mark([sale.price], adjustments, answers.large_error)
  prove every line in lines {
    line.adjustment.error().abs() == distance(line.id, answers, work)
  }

  prove marking.score == lines.sum(it => it.adjustment.error().abs())
  proof permutation_sum(
    lines.map(it => it.id),
    own.map(it => it.id),
    id => distance(id, answers, work),
  )
  prove marking.score == lines.sum(it => distance(it.id, answers, work))
  weighting = if sheet.asks_for_weights { some(weighting_for(sale, answers, work)) } else { none }
  MarkedSale { sale, lines, marking, weighting }
}

fn lines_for(sale: Sale, sheet: Sheet, answers: AnswerKey, work: Work) -> List<Line> {
  spec own = differences_in(sale, sheet)
  claim is_permutation(result.map(it => it.id), own.map(it => it.id))
  claim every line in result { is_true_line(line, sheet, answers, work) }

  lines = sheet.features.filter_map(feature => line_for(sale, feature, sheet, answers, work))
  prove lines.map(it => it.feature)
    == sheet.features.filter(feature => own.any(it => it.feature_id == feature.id))
  prove every line in lines {
    any it in own { it.id == line.id and it.feature_id == line.feature.id }
  }

  prove every it in own {
    any line in lines { line.id == it.id }
  }

  prove lines.all_distinct(it => it.feature.id)
  prove lines.all_distinct(it => it.id)
  proof same_ids_once_each(lines.map(it => it.id), own.map(it => it.id))
  lines
}

// Returns none if the sale is like the practice house in that feature.
fn line_for(sale: Sale, feature: Feature, sheet: Sheet, answers: AnswerKey, work: Work) -> Line? {
  spec own = differences_in(sale, sheet)
  claim (result is not none) == own.any(it => it.feature_id == feature.id)
  claim if result is some(line) {
    line.feature == feature
      and line.adjustment == saved_adjustment(line.id, answers, work)
      and every it in own {
        if it.feature_id == feature.id { it.id == line.id and it.detail == line.detail }
      }
  }

  difference = try sheet.difference(sale.id, feature.id)
  adjustment = adjustment_for(difference, answers, work)
  Line { id: difference.id, feature, detail: difference.detail, adjustment }
}

// `State.rules` sees to it that neither part is missing.
fn adjustment_for(difference: Difference, answers: AnswerKey, work: Work) -> Adjustment {
  claim work.amounts.has(difference.id) and answers.ranges.has(difference.id)
  claim result == saved_adjustment(difference.id, answers, work)

  Adjustment {
    amount: work.amounts.get(difference.id) else panic("an attempt has every amount"),
    range: answers.ranges.get(difference.id) else panic("a published case has every range"),
  }
}

// And so it does here, if the case asks for weights.
fn weighting_for(sale: Sale, answers: AnswerKey, work: Work) -> Weighting {
  claim work.weights.has(sale.id) and answers.weight_ranges.has(sale.id)
  claim result == saved_weighting(sale.id, answers, work)

  Weighting {
    weight: work.weights.get(sale.id) else panic("an attempt has every weight"),
    range: answers.weight_ranges.get(sale.id) else panic("a published case has every weight range"),
  }
}

// A worksheet shows the value that its work is marked at. `amounts` may also have any that a
// correction has taken off the screen.
pub proof fn marks_the_value_shown(
  marking: Marking,
  sheet: Sheet,
  answers: AnswerKey,
  work: Work,
  amounts: Map<Int, Int>,
) {
  require marks_the_whole(marking, sheet, answers, work)
  require every it in sheet.differences { amounts.get(it.id) == work.amounts.get(it.id) }

  spec percents = sheet.sales.filter_map(it => work.weights.get(it.id))
  claim if value_so_far(sheet, amounts, percents) returns shown { shown == marking.value }

  if sheet.asks_for_weights {
    same_weights(sheet, answers, work)
    same_adjusted_prices(sheet, answers, work, amounts)
    prove percents.sum(it => Int(it)) == 100
  } else {
    adjustments = sheet.differences.map(it => saved_adjustment(it.id, answers, work))
    prove sheet.differences.sum(it => amounts.get(it.id) else 0)
      == adjustments.sum(it => Int(it.amount))
  }
}

// ## What a right marking is
// Of the code, these call only `mark`, `mark_weighted` and `error`, which have claims of their own.

// The amount and the range that are saved for a difference. `marks_the_whole` says that both exist.
spec fn saved_adjustment(id: Int, answers: AnswerKey, work: Work) -> Adjustment {
  Adjustment {
    amount: work.amounts.get(id) else 0,
    range: answers.ranges.get(id) else Range { low: 0, high: 0 },
  }
}

// The same for a sale's weight.
spec fn saved_weighting(id: Int, answers: AnswerKey, work: Work) -> Weighting {
  Weighting {
    weight: work.weights.get(id) else 0,
    range: answers.weight_ranges.get(id) else WeightRange { low: 0, high: 0 },
  }
}

spec fn saved_sale(sale: Sale, sheet: Sheet, answers: AnswerKey, work: Work) -> WeightedSale {
  WeightedSale {
    price: sale.price,
    adjustments: differences_in(sale, sheet).map(it => saved_adjustment(it.id, answers, work)),
    weighting: saved_weighting(sale.id, answers, work),
  }
}

spec fn distance(id: Int, answers: AnswerKey, work: Work) -> Int {
  Adjustment { amount, range } = saved_adjustment(id, answers, work)
  max(0, amount - range.high) + max(0, range.low - amount)
}

// Each branch ends by repeating what `mark_weighted` or `mark` claims of the value. Those claims
// only hold of a call that returns, and the prover can't rule out an overflow in the calls here.
// So `marks_the_value_shown` can't be proved without the repeats.
pub spec fn marks_the_whole(
  marking: Marking,
  sheet: Sheet,
  answers: AnswerKey,
  work: Work,
) -> Bool {
  adjustments = sheet.differences.map(it => saved_adjustment(it.id, answers, work))
  (every it in sheet.differences { work.amounts.has(it.id) and answers.ranges.has(it.id) })
    and sheet.sales.size > 0
    and if sheet.asks_for_weights {
      sales = sheet.sales.map(it => saved_sale(it, sheet, answers, work))
      (every it in sheet.sales { work.weights.has(it.id) and answers.weight_ranges.has(it.id) })
        and sales.sum(it => Int(it.weighting.weight)) == 100
        and can_total_100(sales.map(it => it.weighting.range))
        and marking == mark_weighted(sales, answers.large_error)
        and marking.value
          == weighted_dollars(sales.map(it => it.adjusted()), sales.map(it => it.weighting.weight))
    } else {
      prices = sheet.sales.map(sale => sale.price)
      marking == mark(prices, adjustments, answers.large_error)
        and is_nearest_average(marking.value, prices, adjustments.sum(it => Int(it.amount)))
    }
}

pub spec fn marks_each_sale(
  sales: [MarkedSale],
  sheet: Sheet,
  answers: AnswerKey,
  work: Work,
) -> Bool {
  sales.map(it => it.sale) == sheet.sales
    and every marked in sales { marks_one_sale(marked, sheet, answers, work) }
}

// The sale has one line for each of its differences and no other, and is marked on those lines.
pub spec fn marks_one_sale(
  marked: MarkedSale,
  sheet: Sheet,
  answers: AnswerKey,
  work: Work,
) -> Bool {
  MarkedSale { sale, lines, marking, weighting } = marked
  is_permutation(lines.map(it => it.id), differences_in(sale, sheet).map(it => it.id))
    and (every line in lines { is_true_line(line, sheet, answers, work) })
    and marking == mark([sale.price], lines.map(line => line.adjustment), answers.large_error)
    and weighting
      == (if sheet.asks_for_weights { some(saved_weighting(sale.id, answers, work)) } else { none })
}

pub spec fn MarkedSale.adds_up(self) -> Bool {
  @marking.score == @lines.sum(line => line.adjustment.error().abs())
}

spec fn differences_in(sale: Sale, sheet: Sheet) -> [Difference] {
  sheet.differences.filter(it => it.sale_id == sale.id)
}

spec fn is_true_line(line: Line, sheet: Sheet, answers: AnswerKey, work: Work) -> Bool {
  line.adjustment == saved_adjustment(line.id, answers, work)
    and sheet.features.has(line.feature)
    and any it in sheet.differences {
      it.id == line.id and it.feature_id == line.feature.id and it.detail == line.detail
    }
}
