// A copy keeps its original's ranges, and so does each use of the sample. Handing in one such case
// would show a trainee ranges of the others, so a draft needs new ones before it's published.
import server/backend { User }
import ./access
import ./state { AnswerKey, State }

// What one case has in common with the other cases that are published.
pub data SharedRanges {
  titles: List<Text>,  // of the others, newest first
  difference_ids: List<Int>,
  sale_ids: List<Int>,  // of those whose weight ranges are in common
}

pub fn shared_ranges(db: State, user: User, id: Str, answers: AnswerKey) -> SharedRanges {
  claim if access.supervises(user) { result.is_of(db, id, answers) }
  claim if access.supervises(user) { result.titles.is_empty() == has_own_ranges(db, id, answers) }

  others = cases_in_the_way(db, user, id, answers)
  difference_ids =
    answers.ranges.keys().filter(it => others.any(other => is_shared(it, answers, other.answers)))
  sale_ids = answers.weight_ranges.keys().filter(it => others.any(other => other.sale_ids.has(it)))
  prove if others.size > 0 { is_in_the_way(db, others[0].id, id, answers) }
  prove every difference_id: Int {
    difference_ids.has(difference_id)
      == any other in others { gives_away(db, other.id, id, answers, difference_id) }
  }

  prove every other_id: Text {
    every difference_id: Int {
      if gives_away(db, other_id, id, answers, difference_id) {
        is_in_the_way(db, other_id, id, answers)
      }
    }
  }

  SharedRanges { titles: others.map(other => other.title), difference_ids, sale_ids }
}

data OtherCase { id: Text, title: Text, answers: AnswerKey, sale_ids: List<Int> }

fn cases_in_the_way(db: State, user: User, id: Str, answers: AnswerKey) -> List<OtherCase> {
  claim every other in result {
    is_in_the_way(db, other.id, id, answers)
      and db.cases.row(other.id)?.sheet.title == other.title
      and identical(db.saved_answers(other.id), some(other.answers))
      and every sale_id: Int {
        other.sale_ids.has(sale_id) == gives_weight_away(db, other.id, id, answers, sale_id)
      }
  }

  claim if access.supervises(user) {
    every other_id: Text {
      if is_in_the_way(db, other_id, id, answers) { result.any(other => other.id == other_id) }
    }
  }

  asks_for_weights = access.case(db, user, id)?.sheet.asks_for_weights == true
  access.cases(db, user).filter_map(((other_id, saved)) => {
    if other_id == id or not saved.is_published { return none }
    theirs = try access.answer_key(db, user, other_id)
    both_ask = asks_for_weights and saved.sheet.asks_for_weights
    sale_ids =
      answers.weight_ranges.keys().filter(it => both_ask and is_weight_shared(it, answers, theirs))
    if sale_ids.is_empty() and not answers.ranges.any((it, _) => is_shared(it, answers, theirs)) {
      return none
    }

    some(OtherCase { id: other_id, title: saved.sheet.title, answers: theirs, sale_ids })
  })
}

// A new difference gets a random id, so ranges that were typed apart don't count, even if equal.
fn is_shared(difference_id: Int, ours: AnswerKey, theirs: AnswerKey) -> Bool {
  ours.ranges.get(difference_id) is some(range) and theirs.ranges.get(difference_id) == range
}

// So does a new sale.
fn is_weight_shared(sale_id: Int, ours: AnswerKey, theirs: AnswerKey) -> Bool {
  ours.weight_ranges.get(sale_id) is some(range) and theirs.weight_ranges.get(sale_id) == range
}

// ## What's in common
// These call none of the code above.

// Whether a trainee who handed in the other case would see this case's range for that difference.
spec fn gives_away(
  db: State,
  other_id: Str,
  id: Str,
  answers: AnswerKey,
  difference_id: Int,
) -> Bool {
  other_id != id
    and db.cases.row(other_id)?.is_published == true
    and db.saved_answers(other_id) is some(theirs)
    and answers.ranges.has(difference_id)
    and theirs.ranges.get(difference_id) == answers.ranges.get(difference_id)
}

// The same for a sale's weight range, which is only used or shown in a case that asks for weights.
spec fn gives_weight_away(
  db: State,
  other_id: Str,
  id: Str,
  answers: AnswerKey,
  sale_id: Int,
) -> Bool {
  other_id != id
    and db.cases.row(id)?.sheet.asks_for_weights == true
    and db.cases.row(other_id) is some(other)
    and other.is_published
    and other.sheet.asks_for_weights
    and db.saved_answers(other_id) is some(theirs)
    and answers.weight_ranges.has(sale_id)
    and theirs.weight_ranges.get(sale_id) == answers.weight_ranges.get(sale_id)
}

spec fn is_in_the_way(db: State, other_id: Str, id: Str, answers: AnswerKey) -> Bool {
  (any difference_id, _ in answers.ranges { gives_away(db, other_id, id, answers, difference_id) })
    or any sale_id, _ in answers.weight_ranges {
      gives_weight_away(db, other_id, id, answers, sale_id)
    }
}

pub spec fn has_own_ranges(db: State, id: Str, answers: AnswerKey) -> Bool {
  every other_id: Text { not is_in_the_way(db, other_id, id, answers) }
}

// Whether this names just the cases that are in the way, and just the ranges that they give away.
pub spec fn SharedRanges.is_of(self, db: State, id: Str, answers: AnswerKey) -> Bool {
  (every title: Text {
    @titles.has(title) == any other_id: Text {
      db.cases.row(other_id)?.sheet.title == title and is_in_the_way(db, other_id, id, answers)
    }
  })
    and (every sale_id: Int {
      @sale_ids.has(sale_id)
        == any other_id: Text { gives_weight_away(db, other_id, id, answers, sale_id) }
    })
    and every difference_id: Int {
      @difference_ids.has(difference_id)
        == any other_id: Text { gives_away(db, other_id, id, answers, difference_id) }
    }
}
