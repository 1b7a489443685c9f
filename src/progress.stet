// How one trainee has done, over all the cases that they've handed in.
import fields
import unicode
import server/backend { User }
import ../share/marking { Marking }
import ./access
import ./attempts { Report }
import ./marked_sheet { Line }
import ./state { State }
import ./tally { Tally }

pub data PastAttempt { case_id: Text, title: Text, handed_in: Moment, marking: Marking }

pub PastAttempt is fields.Fields

pub data Topic { name: Text, tally: Tally = Tally {} }

// `topics` has the feature with the most error first.
pub data Progress { trainee: Text, history: List<PastAttempt>, topics: List<Topic> }

export query of_trainee(user: User, db: State, trainee_id: Text) -> Progress {
  claim succeeds
    == ((trainee_id == user.id or access.supervises(user)) and db.names.row(trainee_id) is not none)

  // The history has each of their attempts once, with its own marking.
  claim if succeeds { result.history.all_distinct(it => it.case_id) }
  claim if succeeds {
    every it in result.history {
      attempts.is_marking_of(it.marking, db, it.case_id, trainee_id)
    }
  }

  claim every id: Text {
    if succeeds and attempts.is_ready_to_mark(db, id, trainee_id) {
      result.history.any(it => it.case_id == id)
    }
  }

  // A high in one case never hides a low in another: every dollar of every score is in a tally.
  claim if succeeds {
    total_error(result.topics) == result.history.sum(it => it.marking.score)
  }

  trainee = access.trainee_name(db, user, trainee_id)
  summarize(trainee, reports_of(db, user, trainee_id))
}

fn reports_of(db: State, user: User, trainee_id: Str) -> List<Report> {
  claim result.all_distinct(it => it.case_id)
  claim every it in result {
    attempts.is_marking_of(it.marking, db, it.case_id, trainee_id) and it.adds_up()
  }

  claim every id: Text {
    if attempts.is_ready_to_mark(db, id, trainee_id)
        and (trainee_id == user.id or access.supervises(user)) {
      result.any(it => it.case_id == id)
    }
  }

  visible = access.cases(db, user)
  found = visible.map(((id, _)) => attempts.find_report(db, user, id, trainee_id))
  prove every i in 0..found.size {
    if found[i] is some(report) { report.case_id == visible[i].0 }
  }

  found.filter_map(report => report)
}

fn summarize(trainee: Str, reports: [Report]) -> Progress {
  history = reports.map(it => PastAttempt {
    case_id: it.case_id,
    title: it.sheet.title,
    handed_in: it.handed_in,
    marking: it.marking,
  })

  Progress { trainee, history, topics: topics_in(reports) }
}

// Features of different cases are one topic if they have the same name.
fn topics_in(reports: [Report]) -> List<Topic> {
  claim if every report in reports { report.adds_up() } {
    total_error(result) == reports.sum(it => it.marking.score)
  }

  var topics = Map<Text, Topic>()
  for done, report in reports {
    invariant if every it in reports { it.adds_up() } {
      total_error(topics.values()) == reports[..done].sum(it => it.marking.score)
    }

    proof tally.adds_up_in_parts(
      report.sales,
      sale => sale.lines,
      line => line.adjustment.error().abs(),
      sale => sale.lines.sum(line => line.adjustment.error().abs()),
    )
    add_lines(edit topics, report.sales.flat_map(sale => sale.lines))
  }

  topics.values().sorted_by(topic => -(topic.tally.lows + topic.tally.highs))
}

fn add_lines(edit topics: Map<Text, Topic>, lines: [Line]) {
  claim total_error(topics.values())
    == total_error((old topics).values()) + lines.sum(line => line.adjustment.error().abs())
  claim topics.values().sum(it => it.tally.highs)
    == (old topics).values().sum(it => it.tally.highs)
      + lines.sum(line => max(0, line.adjustment.amount - line.adjustment.range.high))

  for line in lines {
    name = line.feature.name
    topics.get_or_insert(unicode.name_key(name), Topic { name }).tally.add(line.adjustment.error())
  }
}

spec fn total_error(topics: [Topic]) -> Int { topics.sum(it => it.tally.lows + it.tally.highs) }
