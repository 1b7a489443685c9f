// A case as a supervisor edits it, with each range beside its difference. It's saved in two parts,
// so that the sheet can be shown without the ranges.
import calls
import ../share/dollars { Amount, Price, Range }
import ../share/sheet {
  Difference, Feature, Label, Prose, Sale, Sheet, fit_together, max_features, max_sales,
}
import ./state { AnswerKey }

// A draft may leave both ends blank for now.
pub data RangedDifference {
  key id: Int,
  sale_id: Int,
  feature_id: Int,
  detail: Label,
  low: Amount? = none,
  high: Amount? = none,
}

pub data CaseForm {
  title: Label,
  address: Label,
  notes: Prose = "",
  large_error: Price = 5_000,
  features: List<Feature> = [],
  sales: List<Sale> = [],
  differences: List<RangedDifference> = [],
}

// The differences that the form shows, which are those whose sale and feature are still there.
spec fn CaseForm.shown_differences(self) -> [RangedDifference] {
  @differences.filter(
    it => @sales.any(sale => sale.id == it.sale_id)
      and @features.any(feature => feature.id == it.feature_id)
  )
}

pub spec fn CaseForm.has_sheet(self, sheet: Sheet) -> Bool {
  (sheet.title, sheet.address, sheet.notes) == (@title, @address, @notes)
    and sheet.features == @features
    and sheet.sales == @sales
    and sheet.differences.map(it => (it.id, it.sale_id, it.feature_id, it.detail))
      == @shown_differences().map(it => (it.id, it.sale_id, it.feature_id, it.detail))
}

// Whether each difference has the ends that were typed beside it, or no range if they're blank.
pub spec fn CaseForm.has_answers(self, answers: AnswerKey) -> Bool {
  answers.large_error == @large_error and every it in @shown_differences() {
    answers.ranges.get(it.id)?.low == it.low and answers.ranges.get(it.id)?.high == it.high
  }
}

pub fn join(sheet: Sheet, answers: AnswerKey) -> CaseForm {
  Sheet { title, address, notes, features, sales, .. } = sheet
  differences = sheet.differences.map(difference => {
    Difference { id, sale_id, feature_id, detail } = difference
    range = answers.ranges.get(id)
    RangedDifference { id, sale_id, feature_id, detail, low: range?.low, high: range?.high }
  })

  CaseForm { title, address, notes, large_error: answers.large_error, features, sales, differences }
}

pub fn sheet_of(form: CaseForm) -> Sheet {
  claim if succeeds {
    form.has_sheet(result) and form.shown_differences().all_distinct(it => it.id)
  }

  CaseForm { title, address, notes, features, sales, .. } = form
  if sales.size > max_sales or features.size > max_features {
    fail calls.invalid("A case can have up to {max_sales} sales and {max_features} features.")
  }

  differences = form.differences.filter(it => is_attached(form, it)).map(it => Difference {
    id: it.id,
    sale_id: it.sale_id,
    feature_id: it.feature_id,
    detail: it.detail,
  })

  if not fit_together(features, sales, differences) {
    fail calls.invalid("A sale, a feature or a difference is in this case twice. Remove one.")
  }

  Sheet { title, address, notes, features, sales, differences }
}

pub fn answers_of(form: CaseForm) -> AnswerKey {
  claim if succeeds and form.shown_differences().all_distinct(it => it.id) {
    form.has_answers(result)
  }

  var ranges = Map<Int, Range>()
  for position, difference in form.differences {
    // Each range so far was typed beside its difference, and none that was typed has been missed.
    invariant every id, range in ranges {
      any it in form.shown_differences() {
        it.id == id and it.low == range.low and it.high == range.high
      }
    }

    invariant every it in form.differences[..position] {
      if is_attached(form, it) { ranges.has(it.id) or (it.low is none and it.high is none) }
    }

    if is_attached(form, difference) and range_of(difference, position) is some(range) {
      ranges[difference.id] = range
    }
  }

  AnswerKey { large_error: form.large_error, ranges }
}

// One supervisor may remove a sale or a feature while another adds a difference to it. The form no
// longer shows that difference, so it's dropped.
fn is_attached(form: CaseForm, difference: RangedDifference) -> Bool {
  form.sales.any(sale => sale.id == difference.sale_id)
    and form.features.any(feature => feature.id == difference.feature_id)
}

fn range_of(difference: RangedDifference, position: Int) -> Range? {
  field: Text = "differences[{position}].high"
  match (difference.low, difference.high) {
    (none, none) => none
    (some(low), some(high)) if low <= high => Range { low, high }
    (some(_), some(_)) => fail calls.invalid("The highest can't be below the lowest.", field: field)
    else => fail calls.invalid("Give both ends of the range, or neither for now.", field: field)
  }
}
