// How the whole class did on one case.
part of review

pub data Result {
  key trainee_id: Text,
  trainee: Text,
  handed_in: Moment,
  marking: Marking,
  has_feedback: Bool,
}

pub Result is fields.Fields

// `tallies` is by the id of each difference, and `weight_tallies` of each sale that's weighted.
pub data Results {
  attempts: List<Result> = [],
  tallies: Map<Int, Tally> = Map(),
  weight_tallies: Map<Int, Tally> = Map(),
}

export query results(user: User, db: State, id: Text) -> Results {
  claim if not access.supervises(user) {
    fails calls.CallError(refusal) and access.is_for_supervisors(refusal)
  }

  claim if access.supervises(user) and attempts.can_mark_all(db, id) { succeeds }
  claim if succeeds {
    result.attempts.all_distinct(it => it.trainee_id) and every trainee_id: Text {
      result.attempts.any(it => it.trainee_id == trainee_id)
        == (db.attempts.row((id, trainee_id)) is not none)
    }
  }

  claim if succeeds {
    every it in result.attempts { attempts.is_marking_of(it.marking, db, id, it.trainee_id) }
  }

  // One trainee's mistakes never hide another's: every dollar of every score is in a tally.
  claim if succeeds {
    result.tallies.values().sum(it => it.lows + it.highs)
      == result.attempts.sum(it => it.marking.score)
  }

  marked = access.who_handed_in(db, user, id).map(it => marked_attempt(db, user, id, it))
  proof tally.adds_up_in_parts(
    marked,
    it => it.adjustment_errors,
    it => it.error.abs(),
    it => it.row.marking.score,
  )
  Results {
    attempts: marked.map(it => it.row),
    tallies: tallies_of(marked.flat_map(it => it.adjustment_errors)),
    weight_tallies: tallies_of(marked.flat_map(it => it.weight_errors)),
  }
}

// What one attempt adds to the results.
data MarkedAttempt { row: Result, adjustment_errors: List<Placed>, weight_errors: List<Placed> }

// An adjustment's error, with the id of its difference, or a weight's with that of its sale.
data Placed { id: Int, error: Int }

fn marked_attempt(db: State, user: User, id: Str, trainee_id: Str) -> MarkedAttempt {
  claim if succeeds {
    result.row.trainee_id == trainee_id
      and attempts.is_marking_of(result.row.marking, db, id, trainee_id)
      and result.adjustment_errors.sum(it => it.error.abs()) == result.row.marking.score
  }

  Report { trainee, handed_in, marking, sales, feedback, .. } =
    attempts.report(user, db, id, trainee_id)
  proof tally.adds_up_in_parts(
    sales,
    sale => sale.lines.map(adjustment_error),
    it => it.error.abs(),
    sale => sale.marking.score,
  )
  MarkedAttempt {
    row: Result { trainee_id, trainee, handed_in, marking, has_feedback: feedback is not none },
    adjustment_errors: sales.flat_map(sale => sale.lines.map(adjustment_error)),
    weight_errors: sales.filter_map(weight_error),
  }
}

fn adjustment_error(line: Line) -> Placed {
  claim result.error == line.adjustment.error()

  Placed { id: line.id, error: line.adjustment.error() }
}

fn weight_error(marked: MarkedSale) -> Placed? {
  claim result?.error == marked.weighting?.error()

  Placed { id: marked.sale.id, error: (try marked.weighting).error() }
}

fn tallies_of(placed: [Placed]) -> Map<Int, Tally> {
  claim every id: Int { (result.get(id) else Tally {}).is_of(errors_at(id, placed)) }
  claim result.values().sum(it => it.lows + it.highs) == placed.sum(it => it.error.abs())

  var tallies = Map<Int, Tally>()
  for done, next in placed {
    invariant every id: Int {
      (tallies.get(id) else Tally {}).is_of(errors_at(id, placed[..done]))
    }

    tallies.get_or_insert(next.id, Tally {}).add(next.error)
    prove every id: Int {
      identical(
        errors_at(id, placed[..done + 1]),
        errors_at(id, placed[..done]) + (if id == next.id { [next.error] } else { [] }),
      )
    }

    prove (tallies.get(next.id) else Tally {}).is_of(
      errors_at(next.id, placed[..done]) + [next.error]
    )
  }

  tallies
}

spec fn errors_at(id: Int, placed: [Placed]) -> [Int] {
  placed.filter(it => it.id == id).map(it => it.error)
}
