// These tests break each rule in `State.rules` on purpose. The mutations never do, so nothing else
// would notice if a rule were weakened or removed.
import ../share/weights { Weight }
import ./case_form { CaseForm }
import ./fixtures { canceling, elm_street, elm_worksheet, faultless, maple_court, widened }
import ./worksheet

fn sample_case() -> Case {
  Case { sheet: case_form.sheet_of(elm_street()) catch _ { never } }
}

fn open_case() -> Case { Case { ..sample_case(), is_published: true } }

fn withdrawn_case() -> Case { Case { ..sample_case(), withdrawn: Moment.epoch() } }

fn sample_key(id: Str) -> Private<AnswerKey> {
  Private(id, case_form.answers_of(elm_street()) catch _ { never })
}

// This has no range in common with `sample_key`.
fn other_answers() -> AnswerKey {
  case_form.answers_of(widened(1)) catch _ { never }
}

fn attempt_by(trainee_id: Str, amounts: [Amount]) -> Private<Attempt> {
  work = worksheet.to_work(elm_worksheet(amounts), sample_case().sheet)
  Private(trainee_id, Attempt { work, handed_in: Moment.epoch() })
}

// Ann has begun the open case. She has handed in the closed one, and another that's still open.
// The open case and the closed one have the same ranges, as an earlier release allowed.
fn sample_state() -> State {
  var sample = State {}
  sample.names.insert("bo", "Bo")
  sample.cases.insert("draft", sample_case())
  sample.answer_keys.insert("draft", Private("draft", other_answers()))
  sample.cases.insert("withdrawn", withdrawn_case())
  sample.cases.insert("open", open_case())
  sample.answer_keys.insert("open", sample_key("open"))
  sample.worksheets.insert(("open", "ann"), Private("ann", Work {}))
  sample.cases.insert("closed", Case { ..open_case(), deadline: Moment.epoch() })
  sample.answer_keys.insert("closed", sample_key("closed"))
  sample.attempts.insert(("closed", "ann"), attempt_by("ann", canceling))
  sample.cases.insert("tried", open_case())
  sample.attempts.insert(("tried", "ann"), attempt_by("ann", canceling))
  sample
}

// Returns whether the rules let someone make this edit. Sue is a supervisor, and the rest are
// trainees.
fn is_allowed(user_id: Str, make_edit: fn(edit State)) -> Bool {
  role: Role = if user_id == "sue" { :supervisor } else { :trainee }
  before = sample_state()
  var after = copy before, tx = saved_state.fake_tx(user_id, Moment.epoch(), role.rank())
  make_edit(edit after)
  saved_state.run_rules(before, after, edit tx)
  tx.broken_rule is none
}

test "only a supervisor can change a name, or set another's" {
  expect is_allowed("sue", db => db.names.put("bo", "Ann"))
  expect not is_allowed("bo", db => db.names.put("bo", "Ann"))
  expect is_allowed(each("ann", "sue"), db => db.names.put("ann", "Ann"))
  expect not is_allowed("bo", db => db.names.put("ann", "Ann"))
}

test "only a supervisor can change a case or its ranges" {
  who = each("sue", "ann")
  expect is_allowed(who, db => db.cases.put("new", sample_case())) == (who == "sue")
  expect is_allowed(who, db => db.cases.remove("draft")) == (who == "sue")
  expect is_allowed(who, db => db.answer_keys.remove("draft")) == (who == "sue")
}

fn empty_key(id: Str) -> Private<AnswerKey> {
  Private(id, AnswerKey { large_error: 1, ranges: Map() })
}

test "only a draft can be edited or deleted" {
  id = each("draft", "open")
  expect is_allowed("sue", db => db.cases.remove(id)) == (id == "draft")
  expect is_allowed("sue", db => db.answer_keys.put(id, empty_key(id))) == (id == "draft")
  may_reprice = is_allowed("sue", db => {
    _ = db.cases.update(id, it => { it.sheet.sales[0].price = 1 })
  })

  expect may_reprice == (id == "draft")
}

test "a published case has a range for every adjustment" {
  expect is_allowed("sue", db => db.cases.put("draft", open_case()))
  expect not is_allowed("sue", db => db.cases.put("new", open_case()))
  expect not is_allowed("sue", db => {
    db.answer_keys.put("draft", empty_key("draft"))
    db.cases.put("draft", open_case())
  })
}

fn put_published(edit db: State, id: Str, form: CaseForm) {
  db.cases.put(id, Case { sheet: case_form.sheet_of(form) catch _ { never }, is_published: true })
  db.answer_keys.put(id, Private(id, case_form.answers_of(form) catch _ { never }))
}

// Maple Court, with none of the dollar ranges of any other case here.
fn weighted_form(dollars: Amount = 1) -> CaseForm {
  var form = maple_court()
  for edit it in form.differences { (it.low, it.high) = (dollars, dollars) }
  form
}

fn may_publish_with(low: Weight?, high: Weight?, sales: Int = 3, asks: Bool = true) -> Bool {
  var form = CaseForm { ..weighted_form(), asks_for_weights: asks }
  form.sales.truncate(sales)
  (form.sales[0].low, form.sales[0].high) = (low, high)
  is_allowed("sue", db => put_published(edit db, "new", form))
}

test "a published case's weight ranges can be met" {
  expect may_publish_with(80, 90) and not may_publish_with(81, 90)
  expect may_publish_with(30, 40) and not may_publish_with(30, 39)
  expect may_publish_with(0, 100, sales: 2) and not may_publish_with(0, 100, sales: 1)
  expect may_publish_with(none, none, asks: false)

  var form = weighted_form()
  (form.sales[2].low, form.sales[2].high) = (none, none)
  expect not is_allowed("sue", db => put_published(edit db, "new", form))
}

test "a newly published case has no other published case's range" {
  // The open case has $8,000 to $10,000 for its first difference.
  (id, low, high) = (each(1, 2), each(8_000, 8_001), each(10_000, 10_001))
  var answers = other_answers()
  answers.ranges[id] = Range { low, high }
  expect is_allowed("sue", db => db.answer_keys.put("draft", Private("draft", answers)))
  may_publish = is_allowed("sue", db => {
    db.answer_keys.put("draft", Private("draft", answers))
    db.cases.put("draft", open_case())
  })

  expect may_publish == ((id, low, high) != (1, 8_000, 10_000))
}

test "nor its weight range for the same sale, if both ask for weights" {
  first = CaseForm { ..weighted_form(1), asks_for_weights: each(true, false) }
  var second = CaseForm { ..weighted_form(2), asks_for_weights: each(true, false) }
  (second.sales[0].low, second.sales[1].low, second.sales[2].high) = (51, 21, each(20, 21))
  may_publish = is_allowed("sue", db => {
    put_published(edit db, "first", first)
    put_published(edit db, "second", second)
  })

  is_shared = first.asks_for_weights and second.asks_for_weights and second.sales[2].high == 20
  expect may_publish == not is_shared
}

test "a draft's twin stops it being published if that's open or closed, even in the same change" {
  twin = each(sample_case(), open_case(), Case { ..open_case(), deadline: Moment.epoch() })
  may_publish = is_allowed("sue", db => {
    db.answer_keys.put("twin", Private("twin", other_answers()))
    db.cases.put("twin", twin)
    db.cases.put("draft", open_case())
  })

  expect may_publish == not twin.is_published
}

test "cases that were already published with the same ranges can be closed and reopened" {
  deadline = each(none, some(Moment.epoch()))
  id = each("open", "closed")
  expect is_allowed("sue", db => db.cases.put(id, Case { ..open_case(), deadline }))
}

test "a published case has something to adjust" {
  is_published = each(false, true)
  empty = Case { sheet: Sheet { title: "Empty", address: "1 Elm St" }, is_published }
  expect is_allowed("sue", db => db.cases.put("draft", empty)) == not is_published
}

test "only its trainee can write in a worksheet" {
  (who, owner) = (each("ann", "bo", "sue"), each("ann", "bo"))
  changed = Private(owner, Work { reasoning: "A guess" })
  expect is_allowed(who, db => db.worksheets.put(("open", "ann"), changed))
    == (who == "ann" and owner == "ann")
  expect is_allowed(who, db => db.worksheets.remove(("open", "ann"))) == (who == "ann")
}

test "nobody can change or remove an attempt" {
  who = each("ann", "sue")
  expect not is_allowed(who, db => db.attempts.put(("tried", "ann"), attempt_by("ann", faultless)))
  expect not is_allowed(who, db => db.attempts.remove(("tried", "ann")))
}

fn may_hand_in(who: Str, case_id: Str, trainee_id: Str, amounts: [Amount]) -> Bool {
  is_allowed(who, db => db.attempts.put((case_id, trainee_id), attempt_by(trainee_id, amounts)))
}

test "a trainee hands in their own whole attempt, in time" {
  expect may_hand_in("bo", "open", "bo", faultless)
  expect not may_hand_in("ann", "open", "bo", faultless)
  expect not may_hand_in("sue", "open", "sue", faultless)
  expect not may_hand_in("bo", "open", "bo", [0, 0, 0])
  expect not may_hand_in("bo", each("draft", "closed", "missing"), "bo", faultless)
}

fn may_hand_in_weights(by_sale: [(Int, Weight)]) -> Bool {
  var before = State {}, tx = saved_state.fake_tx("bo", Moment.epoch(), Role.trainee.rank())
  put_published(edit before, "maple", maple_court())
  work = Work { amounts: Map.of([31, 32, 33], id => (id, 0)), weights: Map.of(by_sale, it => it) }
  var after = copy before
  after.attempts.put(("maple", "bo"), Private("bo", Attempt { work, handed_in: Moment.epoch() }))
  saved_state.run_rules(before, after, edit tx)
  tx.broken_rule is none
}

test "a whole attempt has a weight for each sale, and they total 100" {
  expect may_hand_in_weights([(20, 60), (21, 40), (22, 0)])
  expect not may_hand_in_weights([(20, 60), (21, 40)])
  expect not may_hand_in_weights([(20, 60), (21, 30), (22, each(9, 11))])
  expect not may_hand_in_weights([(20, 60), (21, 30), (22, 0), (23, 10)])
}

test "a case that has an attempt stays published" {
  expect is_allowed("sue", db => db.cases.put("open", withdrawn_case()))
  expect not is_allowed("sue", db => db.cases.put("tried", withdrawn_case()))
}

test "a case says when it was last withdrawn" {
  id = each("open", "withdrawn")
  expect is_allowed("sue", db => db.cases.put(id, Case { ..withdrawn_case(), revision: 9 }))
  misdated = Case { ..sample_case(), withdrawn: each(none, some(Moment.epoch() - 1h)) }
  expect not is_allowed("sue", db => db.cases.put(id, misdated))
}

test "only a supervisor gives feedback, on an attempt" {
  row = Private("ann", Feedback { text: "Good.", author_id: "sue", written: Moment.epoch() })
  expect is_allowed("sue", db => db.feedback.put(("tried", "ann"), row))
  expect not is_allowed("ann", db => db.feedback.put(("tried", "ann"), row))
  expect not is_allowed("sue", db => db.feedback.put(("open", "ann"), row))
}
