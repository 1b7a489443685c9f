// How one trainee has done, over all the cases that they've handed in.
import fields
import unicode
import server/backend { User }
import ../share/marking { Marking }
import ./access
import ./attempts { Report }
import ./state { State }
import ./tally { Tally }

pub data PastAttempt { case_id: Text, title: Text, handed_in: Moment, marking: Marking }

pub PastAttempt is fields.Fields

pub data Topic { name: Text, tally: Tally = Tally {} }

// `topics` has the feature with the most error first.
pub data Progress { trainee: Text, history: List<PastAttempt>, topics: List<Topic> }

export query of_trainee(user: User, db: State, trainee_id: Text) -> Progress {
  trainee = access.trainee_name(db, user, trainee_id)
  found = access.cases(db, user).map(((id, _)) => attempts.find_report(db, user, id, trainee_id))
  summarize(trainee, found.filter_map(report => report))
}

fn summarize(trainee: Str, reports: [Report]) -> Progress {
  history = reports.map(it => PastAttempt {
    case_id: it.case_id,
    title: it.sheet.title,
    handed_in: it.handed_in,
    marking: it.marking,
  })

  Progress { trainee, history, topics: topics_in(reports) }
}

// Features of different cases are one topic if they have the same name.
fn topics_in(reports: [Report]) -> List<Topic> {
  var topics = Map<Text, Topic>()
  for report in reports {
    for line in report.sales.flat_map(sale => sale.lines) {
      name = line.feature.name
      topics.get_or_insert(unicode.name_key(name), Topic { name }).tally.add(line.adjustment)
    }
  }

  topics.values().sorted_by(topic => -(topic.tally.lows + topic.tally.highs))
}
