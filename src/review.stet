// What a supervisor sees of one case.
import calls { Edit }
import fields
import server/backend { Now, User }
import server/private_rows { Private }
import ../share/dollars { Range }
import ../share/marking { Adjustment, Marking }
import ../share/sheet { Prose, Sheet }
import ../share/weighted_marking { Weighting }
import ../share/weights { WeightRange }
import ./access
import ./attempts { Report }
import ./authoring { Version }
import ./marked_sheet { MarkedSale }
import ./publishing
import ./reuse { SharedRanges }
import ./state { Feedback, State, Status }
import ./tally { Tally }

pub data Overview {
  version: Version,
  sheet: Sheet,
  status: Status,
  deadline: Moment?,
  large_error: Int,
  ranges: Map<Int, Range>,
  weight_ranges: Map<Int, WeightRange>,
  shared: SharedRanges,  // A draft can't be published while it has any.

  // What it still lacks, if it's too unfinished to publish.
  obstacle: Text?,
  has_attempts: Bool,
  was_withdrawn: Bool,
}

export query overview(user: User, now: Now, db: State, id: Text) -> Overview {
  // The ranges that a supervisor checks are the ones that mark the attempts.
  claim if succeeds {
    db.saved_answers(id) is some(kept)
      and identical(result.ranges, kept.ranges)
      and identical(result.weight_ranges, kept.weight_ranges)
      and result.large_error == kept.large_error
      and result.shared.is_of(db, id, kept)
  }

  saved = access.case_to_supervise(db, user, id)
  answers = access.answers_to_supervise(db, user, id)
  Overview {
    version: Version { id, revision: saved.revision },
    sheet: saved.sheet,
    status: saved.status(now),
    deadline: saved.deadline,
    large_error: answers.large_error,
    ranges: answers.ranges,
    weight_ranges: answers.weight_ranges,
    shared: reuse.shared_ranges(db, user, id, answers),
    obstacle: publishing.obstacle(saved.sheet, answers),
    has_attempts: db.attempts.count_under(id) > 0,
    was_withdrawn: saved.withdrawn is not none,
  }
}

pub data Result {
  key trainee_id: Text,
  trainee: Text,
  handed_in: Moment,
  marking: Marking,
  has_feedback: Bool,
}

pub Result is fields.Fields

// `tallies` is by the id of each difference, and `weight_tallies` of each sale that's weighted.
pub data Results {
  attempts: List<Result> = [],
  tallies: Map<Int, Tally> = Map(),
  weight_tallies: Map<Int, Tally> = Map(),
}

export query results(user: User, db: State, id: Text) -> Results {
  claim if not access.supervises(user) {
    fails calls.CallError(refusal) and access.is_for_supervisors(refusal)
  }

  spec can_mark_all = every trainee_id: Text {
    if db.attempts.row((id, trainee_id)) is not none {
      attempts.is_ready_to_mark(db, id, trainee_id)
    }
  }

  claim if access.supervises(user) and can_mark_all { succeeds }
  claim if succeeds {
    result.attempts.all_distinct(it => it.trainee_id) and every trainee_id: Text {
      result.attempts.any(it => it.trainee_id == trainee_id)
        == (db.attempts.row((id, trainee_id)) is not none)
    }
  }

  claim if succeeds {
    every it in result.attempts { attempts.is_marking_of(it.marking, db, id, it.trainee_id) }
  }

  // One trainee's mistakes never hide another's: every dollar of every score is in a tally.
  claim if succeeds {
    result.tallies.values().sum(it => it.lows + it.highs)
      == result.attempts.sum(it => it.marking.score)
  }

  found = access.who_handed_in(db, user, id).map(trainee_id => result_of(db, user, id, trainee_id))
  proof tally.adds_up_in_parts(
    found,
    it => it.1,
    it => it.adjustment.error().abs(),
    it => it.0.marking.score,
  )
  Results {
    attempts: found.map(it => it.0),
    tallies: tallies_of(found.flat_map(it => it.1)),
    weight_tallies: tallies_of(found.flat_map(it => it.2)),
  }
}

// An adjustment, with the id of its difference, or a weight with that of its sale.
data Placed { id: Int, adjustment: Adjustment }

// Returns an attempt's result, its adjustments and its weights.
fn result_of(
  db: State,
  user: User,
  id: Str,
  trainee_id: Str,
) -> (Result, List<Placed>, List<Placed>) {
  claim if succeeds {
    result.0.trainee_id == trainee_id
      and attempts.is_marking_of(result.0.marking, db, id, trainee_id)
      and result.1.sum(it => it.adjustment.error().abs()) == result.0.marking.score
  }

  Report { trainee, handed_in, marking, sales, feedback, .. } =
    attempts.report(user, db, id, trainee_id)
  placed =
    sales.flat_map(sale => sale.lines.map(it => Placed { id: it.id, adjustment: it.adjustment }))
  proof tally.adds_up_in_parts(
    sales,
    sale => sale.lines.map(it => Placed { id: it.id, adjustment: it.adjustment }),
    it => it.adjustment.error().abs(),
    sale => sale.marking.score,
  )
  row = Result { trainee_id, trainee, handed_in, marking, has_feedback: feedback is not none }
  (row, placed, sales.filter_map(placed_weight))
}

// A weight is tallied against its range just as an amount is.
fn placed_weight(marked: MarkedSale) -> Placed? {
  Weighting { weight, range } = try marked.weighting
  adjustment = Adjustment { amount: weight, range: Range { low: range.low, high: range.high } }
  Placed { id: marked.sale.id, adjustment }
}

fn tallies_of(placed: [Placed]) -> Map<Int, Tally> {
  claim every id: Int { (result.get(id) else Tally {}).is_of(placed_at(id, placed)) }
  claim result.values().sum(it => it.lows + it.highs)
    == placed.sum(it => it.adjustment.error().abs())

  var tallies = Map<Int, Tally>()
  for done, next in placed {
    invariant every id: Int {
      (tallies.get(id) else Tally {}).is_of(placed_at(id, placed[..done]))
    }

    tallies.get_or_insert(next.id, Tally {}).add(next.adjustment)
    prove every id: Int {
      identical(
        placed_at(id, placed[..done + 1]),
        placed_at(id, placed[..done]) + (if id == next.id { [next.adjustment] } else { [] }),
      )
    }

    prove (tallies.get(next.id) else Tally {}).is_of(
      placed_at(next.id, placed[..done]) + [next.adjustment]
    )
  }

  tallies
}

spec fn placed_at(id: Int, placed: [Placed]) -> [Adjustment] {
  placed.filter(it => it.id == id).map(it => it.adjustment)
}

// An attempt has one piece of feedback, and saving a blank one removes it.
export mutation give_feedback(
  user: User,
  now: Now,
  edit db: State,
  id: Text,
  trainee_id: Text,
  change: Edit<Prose>,
) -> Prose {
  claim if succeeds {
    typed = change.over((old db).saved_feedback(id, trainee_id)?.text else "")
    kept = db.saved_feedback(id, trainee_id)
    if typed.is_blank() { kept is none } else { kept?.text == typed }
  }

  access.check_supervises(user)
  saved: Prose = attempts.report(user, db, id, trainee_id).feedback?.text else ""
  text = change.over(saved)
  if text.is_blank() {
    db.feedback.remove((id, trainee_id))
    return ""
  }

  if text != saved {
    db.feedback.put((id, trainee_id), Private(trainee_id, Feedback {
      text,
      author_id: user.id,
      written: now,
    }))
  }

  text
}
