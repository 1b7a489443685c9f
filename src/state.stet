// What the server saves, and the rules that it follows. Rows are held in memory, and each change is
// synced to a log on disk before the reply is sent.
import server/members
import server/private_rows { Private }
import server/saved_state
import server/store
import ../share/dollars { Price, Range }
import ../share/sheet { Sheet }
import ./roles { Role }

// A form shows the message that follows each `where`.
pub type UserName = Text
  where not it.is_blank() and it.char_count() <= 100, "Enter a name of up to 100 characters."

// `revision` goes up with each change.
pub data Case { sheet: Sheet, is_published: Bool = false, revision: Int = 1 }

// The secret part of a case. `ranges` is by the id of each difference.
pub data AnswerKey { large_error: Price, ranges: Map<Int, Range> }

pub type State {
  // By user id. Show these to others, and not email addresses.
  pub names: store.Table<Text, UserName> = store.Table(),
  pub cases: store.Table<Text, Case> = store.Table(),  // by id

  // By case id, which is also each row's owner.
  pub answer_keys: store.Table<Text, Private<AnswerKey>> = store.Table(),
}

pub State is store.Tables

pub const database = saved_state.Database<State>.new()

// Users sign in with an email address that they've shown is theirs. Their session is in a cookie.
pub const store_options: saved_state.Options = saved_state.Options {
  members: members.Options {
    token_transport: :cookie,
    names: :confirmed_emails,
    // So that an admin who leaves can be removed by another. Any admin can then demote or disable
    // the rest.
    top_role: Role.admin.rank(),
  },
}

pub State is saved_state.Stored {
  keeps_members = true
  keeps_jobs = true
  staff_role = Role.supervisor.rank()  // The lowest rank for an export that takes `Staff`.

  // This runs after every change, whichever mutation, job or sign-up made it. If a rule is broken,
  // nothing is saved. state.tests breaks each one on purpose.
  fn rules(before: State, after: State, edit tx: saved_state.Tx) {
    State { names, cases, answer_keys } = after
    is_supervisor = roles.supervises(tx.role)

    only_own_name = names.all_changes(before.names, (member_id, _, _) => member_id == tx.user_id)
    tx.guard_rule("only a supervisor can set someone else's name", only_own_name or is_supervisor)

    leaves_cases = cases.all_changes(before.cases, (_, _, _) => false)
      and answer_keys.all_changes(before.answer_keys, (_, _, _) => false)
    kept_authors = tx.keeps_rule(
      "only a supervisor can change a case or its ranges",
      is_supervisor or leaves_cases,
    )
    proved require kept_authors
  }
}
