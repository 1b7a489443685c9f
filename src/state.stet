// What the server saves, and the rules that it follows. Rows are held in memory, and each change is
// synced to a log on disk before the reply is sent.
import server/members
import server/private_rows { Private }
import server/saved_state
import server/store
import ../share/dollars { Amount, Price, Range }
import ../share/sheet { Prose, Sheet }
import ../share/weights { Weight, WeightRange }
import ./roles { Role }

// A form shows the message that follows each `where`.
pub type UserName = Text
  where not it.is_blank() and it.char_count() <= 100, "Enter a name of up to 100 characters."

// `revision` goes up with each change. `withdrawn` is when it was last taken back from trainees, so
// any work from before then may be for another sheet.
pub data Case {
  sheet: Sheet,
  is_published: Bool = false,
  deadline: Moment? = none,
  revision: Int = 1,
  withdrawn: Moment? = none,
}

pub type Status = draft | open | closed

pub fn Case.status(self, now: Moment) -> Status {
  claim (result == :draft) == not @is_published
  claim (result == :open) == (@is_published and (if @deadline is some(time) { now < time }))

  if not @is_published { return :draft }
  if @deadline is some(deadline) and deadline <= now { :closed } else { :open }
}

// The secret part of a case. `ranges` is by the id of each difference, and `weight_ranges` by the
// id of each sale. Those count only while the sheet asks for weights.
pub data AnswerKey {
  large_error: Price,
  ranges: Map<Int, Range>,
  weight_ranges: Map<Int, WeightRange> = Map(),
}

pub fn AnswerKey.covers(self, sheet: Sheet) -> Bool {
  claim result == every difference in sheet.differences { @ranges.has(difference.id) }

  sheet.differences.all(difference => @ranges.has(difference.id))
}

// Whether the sheet asks for no weights, or has sales to choose among and ranges that can be met.
pub fn AnswerKey.covers_weights(self, sheet: Sheet) -> Bool {
  spec lows = sheet.sales.sum(sale => Int(@weight_ranges.get(sale.id)?.low else 0))
  spec highs = sheet.sales.sum(sale => Int(@weight_ranges.get(sale.id)?.high else 0))
  spec has_each = every sale in sheet.sales { @weight_ranges.has(sale.id) }
  claim result
    == (if sheet.asks_for_weights { sheet.sales.size > 1 and has_each and lows <= 100 <= highs })

  not sheet.asks_for_weights
    or (sheet.sales.size >= 2
      and sheet.sales.all(sale => @weight_ranges.has(sale.id))
      and sheet.sales.sum(sale => Int(@weight_ranges.get(sale.id)?.low else 0)) <= 100
      and sheet.sales.sum(sale => Int(@weight_ranges.get(sale.id)?.high else 0)) >= 100)
}

// What a trainee has entered. `amounts` is by the id of each difference, and `weights` of each
// sale.
pub data Work {
  amounts: Map<Int, Amount> = Map(),
  reasoning: Prose = "",
  weights: Map<Int, Weight> = Map(),
}

pub fn Work.covers(self, sheet: Sheet) -> Bool {
  claim result == every difference in sheet.differences { @amounts.has(difference.id) }

  sheet.differences.all(difference => @amounts.has(difference.id))
}

// Whether the sheet asks for no weights, or each of its sales has one and they total 100.
pub fn Work.covers_weights(self, sheet: Sheet) -> Bool {
  spec total = sheet.sales.sum(sale => Int(@weights.get(sale.id) else 0))
  spec has_each = every sale in sheet.sales { @weights.has(sale.id) }
  claim result == (if sheet.asks_for_weights { has_each and total == 100 })

  not sheet.asks_for_weights
    or (sheet.sales.all(sale => @weights.has(sale.id))
      and sheet.sales.sum(sale => Int(@weights.get(sale.id) else 0)) == 100)
}

// A case may have lost some of its differences since the work was saved.
pub fn Work.count_entered(self, sheet: Sheet) -> Int {
  sheet.differences.count(difference => @amounts.has(difference.id))
}

pub data Attempt { work: Work, handed_in: Moment }

pub data Feedback { text: Prose, author_id: Text, written: Moment }

// A case's id, and then a trainee's.
pub type WorkKey = (Text, Text)

pub type State {
  // By user id. Show these to others, and not email addresses.
  pub names: store.Table<Text, UserName> = store.Table(),
  pub cases: store.Table<Text, Case> = store.Table(),  // by id

  // By case id, which is also each row's owner.
  pub answer_keys: store.Table<Text, Private<AnswerKey>> = store.Table(),

  // Each of these rows is owned by its trainee.
  pub worksheets: store.Table<WorkKey, Private<Work>> = store.Table(),
  pub attempts: store.Table<WorkKey, Private<Attempt>> = store.Table(),
  pub feedback: store.Table<WorkKey, Private<Feedback>> = store.Table(),
}

pub State is store.Tables

pub const database = saved_state.Database<State>.new()

// Users sign in with an email address that they've shown is theirs. Their session is in a cookie.
pub const store_options: saved_state.Options = saved_state.Options {
  members: members.Options {
    token_transport: :cookie,
    names: :confirmed_emails,
    // So that an admin who leaves can be removed by another. Any admin can then demote or disable
    // the rest.
    top_role: Role.admin.rank(),
  },
}

pub State is saved_state.Stored {
  keeps_members = true
  keeps_jobs = true
  staff_role = Role.supervisor.rank()  // The lowest rank for an export that takes `Staff`.

  // This runs after every change, whichever mutation, job or sign-up made it. If a rule is broken,
  // nothing is saved. state.tests breaks each one on purpose.
  fn rules(before: State, after: State, edit tx: saved_state.Tx) {
    State { names, cases, answer_keys, worksheets, attempts, feedback } = after
    is_supervisor = roles.supervises(tx.role)

    is_joining = names.all_changes(before.names, (member_id, old_name, _) => {
      member_id == tx.user_id and old_name is none
    })

    tx.guard_rule(
      "only a supervisor can change a name, or set another's",
      is_joining or is_supervisor,
    )

    leaves_cases = cases.all_changes(before.cases, (_, _, _) => false)
      and answer_keys.all_changes(before.answer_keys, (_, _, _) => false)
    kept_authors = tx.keeps_rule(
      "only a supervisor can change a case or its ranges",
      is_supervisor or leaves_cases,
    )
    proved require kept_authors

    sheets_stay = cases.all_changes(before.cases, (id, old_case, new_case) => {
      not before.is_published(id) or new_case?.sheet == old_case?.sheet
    })

    ranges_stay =
      answer_keys.all_changes(before.answer_keys, (id, _, _) => not before.is_published(id))
    kept_published =
      tx.keeps_rule("only a draft can be edited or deleted", sheets_stay and ranges_stay)
    proved require kept_published

    // Only a draft can be edited, so every change to a sheet that trainees have seen is dated.
    are_dated = cases.all_changes(before.cases, (_, old_case, new_case) => {
      (some(was), some(saved)) = (old_case, new_case) else return true
      is_withdrawal = was.is_published and not saved.is_published
      saved.withdrawn == (if is_withdrawal { some(tx.now) } else { was.withdrawn })
    })

    kept_dates = tx.keeps_rule("a case says when it was last withdrawn", are_dated)
    proved require kept_dates

    has_ranges = cases.all_changes(before.cases, (id, _, _) => {
      before.is_published(id) or not after.is_published(id) or after.has_every_range(id)
    })

    kept_ranges = tx.keeps_rule("a published case has a range for every adjustment", has_ranges)
    proved require kept_ranges

    can_be_weighted = cases.all_changes(before.cases, (id, _, _) => {
      before.is_published(id) or not after.is_published(id) or after.has_weight_ranges(id)
    })

    kept_weight_ranges =
      tx.keeps_rule("a published case's weight ranges can be met", can_be_weighted)
    proved require kept_weight_ranges

    // Handing in either case would show a trainee that range of the other. Earlier releases let
    // such cases be published, and those stay so.
    has_own_ranges = cases.all_changes(before.cases, (id, _, _) => {
      before.is_published(id) or not after.is_published(id) or not after.shares_a_range(id)
    })

    kept_own_ranges =
      tx.keeps_rule("a newly published case has no other published case's range", has_own_ranges)
    proved require kept_own_ranges

    // An attempt at a case with no sales could neither be marked nor removed.
    has_work = cases.all_changes(before.cases, (id, _, new_case) => {
      before.is_published(id)
        or not after.is_published(id)
        or new_case?.sheet.differences.is_empty() == false
    })

    kept_work = tx.keeps_rule("a published case has something to adjust", has_work)
    proved require kept_work

    // A worksheet also goes when its case is deleted.
    only_own_worksheets = worksheets.all_changes(
      before.worksheets,
      (key, _, new_row) => match new_row {
        some(row) => key.1 == tx.user_id and row.owner == tx.user_id
        none => key.1 == tx.user_id or not cases.has(key.0)
      },
    )
    kept_worksheets =
      tx.keeps_rule("only its trainee can write in a worksheet", only_own_worksheets)
    proved require kept_worksheets

    attempts_stay = attempts.all_old_rows(before.attempts, _ => false)
    kept_attempts = tx.keeps_rule("nobody can change or remove an attempt", attempts_stay)
    proved require kept_attempts

    are_fair = attempts.all_changes(before.attempts, (key, _, _) => {
      key.1 == tx.user_id and not is_supervisor and after.is_whole_and_in_time(key, tx.now)
    })

    kept_fair = tx.keeps_rule("a trainee hands in their own whole attempt, in time", are_fair)
    proved require kept_fair

    markings_stay = cases.all_changes(before.cases, (id, _, _) => {
      not before.is_published(id) or after.is_published(id) or attempts.count_under(id) == 0
    })

    kept_markings = tx.keeps_rule("a case that has an attempt stays published", markings_stay)
    proved require kept_markings

    is_on_attempt =
      feedback.all_changes(before.feedback, (key, _, _) => is_supervisor and attempts.has(key))
    kept_feedback = tx.keeps_rule("only a supervisor gives feedback, on an attempt", is_on_attempt)
    proved require kept_feedback
  }
}

pub spec fn State.published_cases(self) -> [(Text, Case)] {
  @cases.entries().filter(entry => entry.1.is_published)
}

// What's inside the private rows, for claims to speak of. Code can't call these.
pub spec fn State.saved_answers(self, case_id: Str) -> AnswerKey? {
  (try @answer_keys.row(case_id)).read(private_rows.read_as(case_id))
}

pub spec fn State.saved_work(self, case_id: Str, trainee_id: Str) -> Work? {
  (try @worksheets.row((case_id, trainee_id))).read(private_rows.read_as(trainee_id))
}

pub spec fn State.saved_attempt(self, case_id: Str, trainee_id: Str) -> Attempt? {
  (try @attempts.row((case_id, trainee_id))).read(private_rows.read_as(trainee_id))
}

pub spec fn State.saved_feedback(self, case_id: Str, trainee_id: Str) -> Feedback? {
  (try @feedback.row((case_id, trainee_id))).read(private_rows.read_as(trainee_id))
}

fn State.is_published(self, case_id: Str) -> Bool { @cases.get(case_id)?.is_published == true }

fn State.answers(self, case_id: Str) -> AnswerKey? {
  stored = try @answer_keys.get(case_id)
  stored.read(private_rows.read_as(case_id))
}

fn State.has_every_range(self, case_id: Str) -> Bool {
  @cases.get(case_id) is some(saved)
    and @answers(case_id) is some(answers)
    and answers.covers(saved.sheet)
}

fn State.has_weight_ranges(self, case_id: Str) -> Bool {
  @cases.get(case_id) is some(saved)
    and @answers(case_id) is some(answers)
    and answers.covers_weights(saved.sheet)
}

// Whether another published case has the same range for the same difference, or the same sale's
// weight. This doesn't ask reuse.stet, or a mistake there would change the rule along with the
// code.
fn State.shares_a_range(self, case_id: Str) -> Bool {
  claim result == any other_id: Text { @has_a_range_of(case_id, other_id) }

  ours = @answers(case_id) else return false
  @cases.all().keys().any(other_id => {
    other_id != case_id
      and @is_published(other_id)
      and @answers(other_id) is some(theirs)
      and (ours.ranges.any((id, range) => theirs.ranges.get(id) == range)
        or (@asks_for_weights(case_id)
          and @asks_for_weights(other_id)
          and ours.weight_ranges.any((id, range) => theirs.weight_ranges.get(id) == range)))
  })
}

pub spec fn State.has_a_range_of(self, case_id: Str, other_id: Str) -> Bool {
  other_id != case_id
    and @cases.row(other_id) is some(other)
    and other.is_published
    and @saved_answers(case_id) is some(ours)
    and @saved_answers(other_id) is some(theirs)
    and ((any id, range in ours.ranges { theirs.ranges.get(id) == range })
      or (@cases.row(case_id)?.sheet.asks_for_weights == true
        and other.sheet.asks_for_weights
        and any id, range in ours.weight_ranges { theirs.weight_ranges.get(id) == range }))
}

fn State.asks_for_weights(self, case_id: Str) -> Bool {
  @cases.get(case_id)?.sheet.asks_for_weights == true
}

fn State.is_whole_and_in_time(self, key: WorkKey, now: Moment) -> Bool {
  (case_id, trainee_id) = key
  @cases.get(case_id) is some(saved)
    and saved.status(now) == :open
    and @attempts.get(key) is some(stored)
    and stored.read(private_rows.read_as(trainee_id)) is some(attempt)
    and attempt.work.covers(saved.sheet)
    and attempt.work.covers_weights(saved.sheet)
}
