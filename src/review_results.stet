// How the whole class did on one case.
part of review

pub data Result {
  key trainee_id: Text,
  trainee: Text,
  handed_in: Moment,
  marking: Marking,
  has_feedback: Bool,
}

pub Result is fields.Fields

// `tallies` is by the id of each difference, and `weight_tallies` of each sale that's weighted.
pub data Results {
  attempts: List<Result> = [],
  tallies: Map<Int, Tally> = Map(),
  weight_tallies: Map<Int, Tally> = Map(),
}

export query results(user: User, db: State, id: Text) -> Results {
  claim if not access.supervises(user) {
    fails calls.CallError(refusal) and access.is_for_supervisors(refusal)
  }

  claim if access.supervises(user) and attempts.can_mark_all(db, id) { succeeds }
  claim if succeeds {
    result.attempts.all_distinct(it => it.trainee_id) and every trainee_id: Text {
      result.attempts.any(it => it.trainee_id == trainee_id)
        == (db.attempts.row((id, trainee_id)) is not none)
    }
  }

  claim if succeeds {
    every it in result.attempts { attempts.is_marking_of(it.marking, db, id, it.trainee_id) }
  }

  // One trainee's mistakes never hide another's: every dollar of every score is in a tally.
  claim if succeeds {
    result.tallies.values().sum(it => it.lows + it.highs)
      == result.attempts.sum(it => it.marking.score)
  }

  found = access.who_handed_in(db, user, id).map(trainee_id => result_of(db, user, id, trainee_id))
  proof tally.adds_up_in_parts(
    found,
    it => it.1,
    it => it.adjustment.error().abs(),
    it => it.0.marking.score,
  )
  Results {
    attempts: found.map(it => it.0),
    tallies: tallies_of(found.flat_map(it => it.1)),
    weight_tallies: tallies_of(found.flat_map(it => it.2)),
  }
}

// An adjustment, with the id of its difference, or a weight with that of its sale.
data Placed { id: Int, adjustment: Adjustment }

// Returns an attempt's result, its adjustments and its weights.
fn result_of(
  db: State,
  user: User,
  id: Str,
  trainee_id: Str,
) -> (Result, List<Placed>, List<Placed>) {
  claim if succeeds {
    result.0.trainee_id == trainee_id
      and attempts.is_marking_of(result.0.marking, db, id, trainee_id)
      and result.1.sum(it => it.adjustment.error().abs()) == result.0.marking.score
  }

  Report { trainee, handed_in, marking, sales, feedback, .. } =
    attempts.report(user, db, id, trainee_id)
  placed =
    sales.flat_map(sale => sale.lines.map(it => Placed { id: it.id, adjustment: it.adjustment }))
  proof tally.adds_up_in_parts(
    sales,
    sale => sale.lines.map(it => Placed { id: it.id, adjustment: it.adjustment }),
    it => it.adjustment.error().abs(),
    sale => sale.marking.score,
  )
  row = Result { trainee_id, trainee, handed_in, marking, has_feedback: feedback is not none }
  (row, placed, sales.filter_map(placed_weight))
}

// A weight is tallied against its range just as an amount is.
fn placed_weight(marked: MarkedSale) -> Placed? {
  Weighting { weight, range } = try marked.weighting
  adjustment = Adjustment { amount: weight, range: Range { low: range.low, high: range.high } }
  Placed { id: marked.sale.id, adjustment }
}

fn tallies_of(placed: [Placed]) -> Map<Int, Tally> {
  claim every id: Int { (result.get(id) else Tally {}).is_of(placed_at(id, placed)) }
  claim result.values().sum(it => it.lows + it.highs)
    == placed.sum(it => it.adjustment.error().abs())

  var tallies = Map<Int, Tally>()
  for done, next in placed {
    invariant every id: Int {
      (tallies.get(id) else Tally {}).is_of(placed_at(id, placed[..done]))
    }

    tallies.get_or_insert(next.id, Tally {}).add(next.adjustment)
    prove every id: Int {
      identical(
        placed_at(id, placed[..done + 1]),
        placed_at(id, placed[..done]) + (if id == next.id { [next.adjustment] } else { [] }),
      )
    }

    prove (tallies.get(next.id) else Tally {}).is_of(
      placed_at(next.id, placed[..done]) + [next.adjustment]
    )
  }

  tallies
}

spec fn placed_at(id: Int, placed: [Placed]) -> [Adjustment] {
  placed.filter(it => it.id == id).map(it => it.adjustment)
}
