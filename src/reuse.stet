// A copy keeps its original's ranges, and so does each use of the sample. Handing in one such case
// would show a trainee ranges of the others, so a draft needs new ones before it's published.
import server/backend { User }
import ./access
import ./state { AnswerKey, Case, State }

// What one case has in common with the other cases that are published.
pub data SharedRanges {
  titles: List<Text>,  // of the others, newest first
  difference_ids: List<Int>,
  sale_ids: List<Int>,  // of those whose weight ranges are in common
}

pub fn shared_ranges(db: State, user: User, id: Str, answers: AnswerKey) -> SharedRanges {
  claim if access.supervises(user) { result.is_of(db, id, answers) }
  claim if access.supervises(user) { result.titles.is_empty() == has_own_ranges(db, id, answers) }

  others = cases_in_the_way(db, user, id, answers)
  prove if access.supervises(user) and others.size > 0 {
    is_in_the_way(db, others[0].id, id, answers)
  }

  prove every other_id: Text {
    every it: Int {
      if gives_away(db, other_id, id, answers, it)
          or gives_weight_away(db, other_id, id, answers, it) {
        is_in_the_way(db, other_id, id, answers)
      }
    }
  }

  difference_ids =
    answers.ranges.keys().filter(it => others.any(other => other.difference_ids.has(it)))
  sale_ids = answers.weight_ranges.keys().filter(it => others.any(other => other.sale_ids.has(it)))
  prove if access.supervises(user) {
    every it: Int {
      difference_ids.has(it) == any other in others { gives_away(db, other.id, id, answers, it) }
    }
  }

  prove if access.supervises(user) {
    every it: Int {
      sale_ids.has(it) == any other in others { gives_weight_away(db, other.id, id, answers, it) }
    }
  }

  SharedRanges { titles: others.map(other => other.title), difference_ids, sale_ids }
}

// A published case, and the ranges that it has in common with ours.
data OtherCase { id: Text, title: Text, difference_ids: List<Int>, sale_ids: List<Int> }

fn cases_in_the_way(db: State, user: User, id: Str, answers: AnswerKey) -> List<OtherCase> {
  claim if access.supervises(user) {
    every other in result { other.is_of(db, id, answers) }
  }

  claim if access.supervises(user) {
    every other_id: Text {
      if is_in_the_way(db, other_id, id, answers) { result.any(other => other.id == other_id) }
    }
  }

  asks_for_weights = access.case(db, user, id)?.sheet.asks_for_weights == true
  access.cases(db, user).filter_map(
    ((other_id, saved)) => compared(db, user, id, answers, asks_for_weights, other_id, saved)
  )
}

fn compared(
  db: State,
  user: User,
  id: Str,
  ours: AnswerKey,
  asks_for_weights: Bool,
  other_id: Str,
  saved: Case,
) -> OtherCase? {
  claim if access.supervises(user)
      and identical(db.cases.row(other_id), some(saved))
      and asks_for_weights == (db.cases.row(id)?.sheet.asks_for_weights == true) {
    match result {
      some(other) => other.id == other_id and other.is_of(db, id, ours)
      none => not is_in_the_way(db, other_id, id, ours)
    }
  }

  if other_id == id or not saved.is_published { return none }
  theirs = try access.answer_key(db, user, other_id)
  difference_ids = ids_in_common(ours.ranges, theirs.ranges)
  both_ask = asks_for_weights and saved.sheet.asks_for_weights
  sale_ids = if both_ask { ids_in_common(ours.weight_ranges, theirs.weight_ranges) } else { [] }
  if difference_ids.is_empty() and sale_ids.is_empty() { return none }
  prove if difference_ids.size > 0 { difference_ids.has(difference_ids[0]) }
  prove if sale_ids.size > 0 { sale_ids.has(sale_ids[0]) }
  OtherCase { id: other_id, title: saved.sheet.title, difference_ids, sale_ids }
}

// A new difference or sale gets a random id, so ranges that were typed apart don't count, even if
// equal.
fn ids_in_common<R: Equal + Copy>(ours: Map<Int, R>, theirs: Map<Int, R>) -> List<Int> {
  claim every id: Int {
    result.has(id) == (ours.has(id) and theirs.get(id) == ours.get(id))
  }

  ours.keys().filter(id => theirs.get(id) == ours.get(id))
}

// ## What's in common
// These call none of the code above.

// Whether a trainee who handed in the other case would see this case's range for that difference.
spec fn gives_away(
  db: State,
  other_id: Str,
  id: Str,
  answers: AnswerKey,
  difference_id: Int,
) -> Bool {
  other_id != id
    and db.cases.row(other_id)?.is_published == true
    and db.saved_answers(other_id) is some(theirs)
    and answers.ranges.has(difference_id)
    and theirs.ranges.get(difference_id) == answers.ranges.get(difference_id)
}

// The same for a sale's weight range, which is only used or shown in a case that asks for weights.
spec fn gives_weight_away(
  db: State,
  other_id: Str,
  id: Str,
  answers: AnswerKey,
  sale_id: Int,
) -> Bool {
  other_id != id
    and db.cases.row(id)?.sheet.asks_for_weights == true
    and db.cases.row(other_id) is some(other)
    and other.is_published
    and other.sheet.asks_for_weights
    and db.saved_answers(other_id) is some(theirs)
    and answers.weight_ranges.has(sale_id)
    and theirs.weight_ranges.get(sale_id) == answers.weight_ranges.get(sale_id)
}

spec fn is_in_the_way(db: State, other_id: Str, id: Str, answers: AnswerKey) -> Bool {
  (any difference_id, _ in answers.ranges { gives_away(db, other_id, id, answers, difference_id) })
    or any sale_id, _ in answers.weight_ranges {
      gives_weight_away(db, other_id, id, answers, sale_id)
    }
}

spec fn OtherCase.is_of(self, db: State, id: Str, answers: AnswerKey) -> Bool {
  is_in_the_way(db, @id, id, answers)
    and db.cases.row(@id)?.sheet.title == @title
    and (every it: Int {
      @difference_ids.has(it) == gives_away(db, @id, id, answers, it)
    })
    and every it: Int {
      @sale_ids.has(it) == gives_weight_away(db, @id, id, answers, it)
    }
}

pub spec fn has_own_ranges(db: State, id: Str, answers: AnswerKey) -> Bool {
  every other_id: Text { not is_in_the_way(db, other_id, id, answers) }
}

// Whether this names just the cases that are in the way, and just the ranges that they give away.
pub spec fn SharedRanges.is_of(self, db: State, id: Str, answers: AnswerKey) -> Bool {
  (every title: Text {
    @titles.has(title) == any other_id: Text {
      db.cases.row(other_id)?.sheet.title == title and is_in_the_way(db, other_id, id, answers)
    }
  })
    and (every sale_id: Int {
      @sale_ids.has(sale_id)
        == any other_id: Text { gives_weight_away(db, other_id, id, answers, sale_id) }
    })
    and every difference_id: Int {
      @difference_ids.has(difference_id)
        == any other_id: Text { gives_away(db, other_id, id, answers, difference_id) }
    }
}
