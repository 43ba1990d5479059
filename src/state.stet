// What the server saves, and the rules that it follows. Rows are held in memory, and each change is
// synced to a log on disk before the reply is sent.
import time
import server/members
import server/private_rows { Private }
import server/saved_state
import server/store
import ../share/answers { Mark }
import ../share/shifts { Shift, shift_at }
import ./roles { Role }

// A form shows the message that follows each `where`.
pub type UserName = Text
  where not it.is_blank() and it.char_count() <= 100, "Enter a name of up to 100 characters."

pub type State {
  // By user id. Show these to others, and not email addresses.
  pub names: store.Table<Text, UserName> = store.Table(),

  // By the shift's number and the member's id. Only access.stet can look inside these.
  pub answers: store.Table<(Int, Text), Private<Mark>> = store.Table(),
}

pub State is store.Tables

pub const database = saved_state.Database<State>.new()

// Users sign in with an email address that they've shown is theirs. Their session is in a cookie.
pub const store_options: saved_state.Options = saved_state.Options {
  members: members.Options {
    token_transport: :cookie,
    names: :confirmed_emails,
    top_role: Role.captain.rank(),  // so that a captain who leaves can be removed by another
  },
}

pub State is saved_state.Stored {
  keeps_members = true
  keeps_jobs = true
  staff_role = Role.captain.rank()  // The lowest rank for an export that takes `Staff`.

  // This runs after every change, whichever mutation, job or sign-up made it. If a rule is broken,
  // nothing is saved. state.tests breaks each on purpose.
  fn rules(before: State, after: State, edit tx: saved_state.Tx) {
    State { names, answers } = after

    only_own_name = names.all_changes(before.names, (member_id, _, _) => member_id == tx.user_id)
    tx.guard_rule(
      "only a captain can set someone else's name",
      only_own_name or tx.role >= Role.captain.rank(),
    )

    only_own_answers = answers.all_changes(before.answers, ((_, member_id), _, answer) => {
      member_id == tx.user_id and (answer is none or answer?.owner == member_id)
    })

    kept_own_answers = tx.keeps_rule("nobody can change someone else's answer", only_own_answers)
    proved require kept_own_answers

    current = current_shift(tx.now).number()
    is_in_time = answers.all_changes(before.answers, ((shift, _), _, _) => shift >= current)
    kept_in_time = tx.keeps_rule("a shift that's over can't be marked or accepted", is_in_time)
    proved require kept_in_time
  }
}

pub fn current_shift(now: Moment) -> Shift { shift_at(time.date(now), time.time_of_day(now).hour) }

// Saves an answer for whoever is making the change.
pub fn State.save_answer(edit self, tx: saved_state.Tx, shift: Shift, answer: Mark) {
  @answers.put((shift.number(), tx.user_id), Private(tx.user_id, answer))
}
