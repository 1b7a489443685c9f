// A case as a supervisor edits it, with each range beside its difference or its sale. It's saved in
// two parts, so that the sheet can be shown without the ranges.
import calls
import ../share/dollars { Amount, Price, Range }
import ../share/range_ends { flaw_in }
import ../share/sheet {
  Difference, Feature, Label, Prose, Sale, Sheet, fit_together, max_features, max_sales,
}
import ../share/weights { Weight, WeightRange }
import ./state { AnswerKey }

// A draft may leave both ends blank for now.
pub data RangedDifference {
  key id: Int,
  sale_id: Int,
  feature_id: Int,
  detail: Label,
  low: Amount? = none,
  high: Amount? = none,

  // Only the page uses this, to have its form take the row for a new one. See case_merging.stet.
  key disguise: Int = 0,
}

// The same goes for the ends of a sale's weight range.
pub data RangedSale {
  key id: Int,
  address: Label,
  price: Price,
  low: Weight? = none,
  high: Weight? = none,
}

pub data CaseForm {
  title: Label,
  address: Label,
  notes: Prose = "",
  large_error: Price = 5_000,
  features: List<Feature> = [],
  sales: List<RangedSale> = [],
  differences: List<RangedDifference> = [],
  asks_for_weights: Bool = false,
}

// The differences that the form shows, which are those whose sale and feature are still there.
spec fn CaseForm.shown_differences(self) -> [RangedDifference] {
  @differences.filter(
    it => @sales.any(sale => sale.id == it.sale_id)
      and @features.any(feature => feature.id == it.feature_id)
  )
}

spec fn CaseForm.has_distinct_ids(self) -> Bool {
  @shown_differences().all_distinct(it => it.id) and @sales.all_distinct(it => it.id)
}

pub spec fn CaseForm.has_sheet(self, sheet: Sheet) -> Bool {
  (sheet.title, sheet.address, sheet.notes) == (@title, @address, @notes)
    and sheet.features == @features
    and sheet.asks_for_weights == @asks_for_weights
    and sheet.sales.map(it => (it.id, it.address, it.price))
      == @sales.map(it => (it.id, it.address, it.price))
    and sheet.differences.map(it => (it.id, it.sale_id, it.feature_id, it.detail))
      == @shown_differences().map(it => (it.id, it.sale_id, it.feature_id, it.detail))
}

// Whether each difference and sale has the ends that were typed beside it, or none if they're
// blank.
pub spec fn CaseForm.has_answers(self, answers: AnswerKey) -> Bool {
  answers.large_error == @large_error
    and has_typed_ends(answers.weight_ranges, @sales)
    and every it in @shown_differences() {
      answers.ranges.get(it.id)?.low == it.low and answers.ranges.get(it.id)?.high == it.high
    }
}

spec fn has_typed_ends(ranges: Map<Int, WeightRange>, sales: [RangedSale]) -> Bool {
  every it in sales {
    ranges.get(it.id)?.low == it.low and ranges.get(it.id)?.high == it.high
  }
}

pub fn join(sheet: Sheet, answers: AnswerKey) -> CaseForm {
  Sheet { title, address, notes, features, asks_for_weights, .. } = sheet
  sales = sheet.sales.map(sale => {
    range = answers.weight_ranges.get(sale.id)
    RangedSale {
      id: sale.id,
      address: sale.address,
      price: sale.price,
      low: range?.low,
      high: range?.high,
    }
  })

  differences = sheet.differences.map(difference => {
    Difference { id, sale_id, feature_id, detail } = difference
    range = answers.ranges.get(id)
    RangedDifference { id, sale_id, feature_id, detail, low: range?.low, high: range?.high }
  })

  CaseForm {
    title,
    address,
    notes,
    large_error: answers.large_error,
    features,
    sales,
    differences,
    asks_for_weights,
  }
}

pub fn sheet_of(form: CaseForm) -> Sheet {
  claim if succeeds { form.has_sheet(result) and form.has_distinct_ids() }

  CaseForm { title, address, notes, features, asks_for_weights, .. } = form
  sales = form.sales.map(it => Sale { id: it.id, address: it.address, price: it.price })
  if sales.size > max_sales or features.size > max_features {
    fail calls.invalid("A case can have up to {max_sales} sales and {max_features} features.")
  }

  differences = form.differences.filter(it => is_attached(form, it)).map(it => Difference {
    id: it.id,
    sale_id: it.sale_id,
    feature_id: it.feature_id,
    detail: it.detail,
  })

  if not fit_together(features, sales, differences) {
    fail calls.invalid("A sale, a feature or a difference is in this case twice. Remove one.")
  }

  Sheet { title, address, notes, features, sales, differences, asks_for_weights }
}

pub fn answers_of(form: CaseForm) -> AnswerKey {
  claim if succeeds and form.has_distinct_ids() { form.has_answers(result) }

  var ranges = Map<Int, Range>()
  for position, difference in form.differences {
    // Each range so far was typed beside its difference, and none that was typed has been missed.
    invariant every id, range in ranges {
      any it in form.shown_differences() {
        it.id == id and it.low == range.low and it.high == range.high
      }
    }

    invariant every it in form.differences[..position] {
      if is_attached(form, it) { ranges.has(it.id) or (it.low is none and it.high is none) }
    }

    if is_attached(form, difference) and range_of(difference, position) is some(range) {
      ranges[difference.id] = range
    }
  }

  AnswerKey { large_error: form.large_error, ranges, weight_ranges: weight_ranges_of(form.sales) }
}

fn weight_ranges_of(sales: [RangedSale]) -> Map<Int, WeightRange> {
  claim if succeeds and sales.all_distinct(it => it.id) { has_typed_ends(result, sales) }

  var ranges = Map<Int, WeightRange>()
  for position, sale in sales {
    invariant every id, _ in ranges {
      any it in sales[..position] { it.id == id }
    }

    invariant if sales.all_distinct(it => it.id) { has_typed_ends(ranges, sales[..position]) }

    check_ends(sale.low, sale.high, "sales[{position}].high")
    if sale.low is some(low) and sale.high is some(high) {
      ranges[sale.id] = WeightRange { low, high }
    }
  }

  ranges
}

// One supervisor may remove a sale or a feature while another adds a difference to it. The form no
// longer shows that difference, so it's dropped.
fn is_attached(form: CaseForm, difference: RangedDifference) -> Bool {
  form.sales.any(sale => sale.id == difference.sale_id)
    and form.features.any(feature => feature.id == difference.feature_id)
}

fn range_of(difference: RangedDifference, position: Int) -> Range? {
  check_ends(difference.low, difference.high, "differences[{position}].high")
  Range { low: try difference.low, high: try difference.high }
}

fn check_ends(lowest: Int?, highest: Int?, field: Str) {
  if flaw_in(lowest, highest) is some(flaw) { fail calls.invalid(flaw.message, field: field) }
}
