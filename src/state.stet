// What the server saves. Rows are held in memory, and each change is synced to disk before the
// reply is sent. The parts read and write the tables, and saved_rules.stet says which changes are
// allowed.
part brigade_clock
part saved_answers
part saved_appeals
part saved_log
part saved_notices
part saved_plans
part saved_rules

import calls
import tzdata
import zone
import server/members
import server/private_rows
import server/private_rows { Private }
import server/saved_state
import server/store
import ../share/shifts { Shift, oldest_kept, shift_at, shift_numbered }
import ./answers { Answer, Mark, Spell, UsualWeek, after_marking, still_kept }
import ./invitations { Senders }
import ./roles { Role }
import ./seats { Seat, SeatName, is_qualified }
import ./warnings { is_warned, is_warned_of, new_warnings, stand_ins_among }

// A form shows the message that follows each `where`.
pub type UserName = Text
  where not it.is_blank() and it.char_count() <= 100, "Enter a name of up to 100 characters."

pub type BrigadeName = Text
  where not it.is_blank() and it.char_count() <= 40, "Enter a name of up to 40 characters."

// `zone` is a name such as "Europe/Berlin". Until it's chosen, shifts change by UTC.
pub data Brigade { name: BrigadeName = "Honest Brigade", zone: Text? = none }

// `change` follows the captain's name, as in "qualified Ann as Driver".
pub data LogEntry { at: Moment, captain_id: Text, change: Text }

// Hand marks and replies, by the shift's number and the member's id.
type Answers = store.Table<(Int, Text), Private<Answer>>

// Both are by the member's id.
type UsualWeeks = store.Table<Text, Private<UsualWeek>>
type Spells = store.Table<Text, Private<List<Spell>>>

// `line` is the last line of the log that the change wrote. So an id is never used again, and says
// nothing of any other notice.
pub data NoticeId { line: Int, seat_id: Text }

// A captain's change made a member easy to guess on this seat, which had this name then.
pub data Notice { at: Moment, seat: SeatName }

// By the member's id, and then the notice's.
type Notices = store.Table<(Text, Int, Text), Notice>

pub type State {
  pub brigade: Brigade = Brigade {},

  // By user id. Show these to others, and not email addresses.
  pub names: store.Table<Text, UserName> = store.Table(),

  // These aren't pub, so no route can count their rows, or compare one with a guess.
  answers: Answers = store.Table(),
  usual_weeks: UsualWeeks = store.Table(),
  spells: Spells = store.Table(),

  pub wants_reminders: store.Table<Text, Bool> = store.Table(),  // by member id, and always true
  pub wants_friday_mail: store.Table<Text, Bool> = store.Table(),  // likewise
  pub last_mailing: Moment? = none,  // when a day's reminders were last queued

  pub truck: List<Seat> = [],                           // in the order that they're filled
  pub log: store.Table<Int, LogEntry> = store.Table(),  // numbered from 0

  // For each line of the log, the name that its captain had. That isn't in the LogEntry, so that
  // the lines from before names were saved can be given one without being edited.
  pub signatures: store.Table<Int, UserName> = store.Table(),

  // This isn't pub, so no route can tell whether someone else's notice has been dismissed.
  notices: Notices = store.Table(),

  pub appeals: store.Table<Int, Bool> = store.Table(),  // by the shift's number, and always true

  // The unused ones, by the id of whoever is invited.
  pub invitations: store.Table<Text, Senders> = store.Table(),
}

pub State is store.Tables

pub const database = saved_state.Database<State>.new()

// Users sign in with an email address that they've shown is theirs. Their session is in a cookie.
pub const store_options: saved_state.Options = saved_state.Options {
  members: members.Options {
    token_transport: :cookie,
    names: :confirmed_emails,
    top_role: Role.captain.rank(),  // so that a captain who leaves can be removed by another
  },
}

pub State is saved_state.Stored {
  keeps_members = true
  keeps_jobs = true
  staff_role = Role.captain.rank()  // The lowest rank for an export that takes `Staff`.

  // This covers any change to the truck, including one that's added later. It can't see who was a
  // captain before, so people.set_role gives the notices for a change of role.
  fn add_to_change(before: State, edit after: State, edit tx: saved_state.Tx) {
    if after.truck != before.truck {
      after.give_notices(tx, before.truck, stand_ins_among(tx.members))
    }
  }

  // This only hands each field to its rules, which are all in saved_rules.stet.
  fn rules(before: State, after: State, edit tx: saved_state.Tx) {
    // A new field won't compile until it's listed here.
    State {
      brigade,
      names,
      answers,
      usual_weeks,
      spells,
      wants_reminders,
      wants_friday_mail,
      last_mailing: _,
      truck,
      log,
      signatures,
      notices,
      appeals,
      invitations,
    } = after

    name_rules(before, names, edit tx)
    settings_rules(before, brigade, edit tx)
    mail_rules(before, wants_reminders, wants_friday_mail, edit tx)
    answer_rules(before, answers, edit tx)
    plan_rules(before, usual_weeks, spells, edit tx)
    appeal_rules(before, appeals, edit tx)
    truck_rules(before, truck, log, edit tx)
    log_rules(before, log, signatures, edit tx)
    notice_rules(before, notices, edit tx)
    invitation_rules(invitations, edit tx)

    // Only a function with such a line of its own passes its helpers' on to its callers. Without
    // it, the prover would ask the rules of any two States, and not of the changes that are made.
    proved require true
  }
}
