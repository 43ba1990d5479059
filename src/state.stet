// What the server saves, and the rules that it follows. Rows are held in memory, and each change is
// synced to a log on disk before the reply is sent.
part brigade_clock
part saved_answers
part saved_appeals
part saved_log
part saved_notices
part saved_plans

import calls
import tzdata
import zone
import server/members
import server/private_rows
import server/private_rows { Private }
import server/saved_state
import server/store
import ../share/shifts { Shift, oldest_kept, shift_at, shift_numbered }
import ./answers { Answer, Mark, Spell, UsualWeek, after_marking, still_kept }
import ./invitations { Senders }
import ./roles { Role }
import ./seats { Seat, SeatName, is_qualified }
import ./warnings { is_warned, is_warned_of, new_warnings, stand_ins_among }

// A form shows the message that follows each `where`.
pub type UserName = Text
  where not it.is_blank() and it.char_count() <= 100, "Enter a name of up to 100 characters."

pub type BrigadeName = Text
  where not it.is_blank() and it.char_count() <= 40, "Enter a name of up to 40 characters."

// `zone` is a name such as "Europe/Berlin". Until it's chosen, shifts change by UTC.
pub data Brigade { name: BrigadeName = "Honest Brigade", zone: Text? = none }

// `change` follows the captain's name, as in "qualified Ann as Driver".
pub data LogEntry { at: Moment, captain_id: Text, change: Text }

// Hand marks and replies, by the shift's number and the member's id.
type Answers = store.Table<(Int, Text), Private<Answer>>

// Both are by the member's id.
type UsualWeeks = store.Table<Text, Private<UsualWeek>>
type Spells = store.Table<Text, Private<List<Spell>>>

// `line` is the last line of the log that the change wrote. So an id is never used again, and says
// nothing of any other notice.
pub data NoticeId { line: Int, seat_id: Text }

// A captain's change made a member easy to guess on this seat, which had this name then.
pub data Notice { at: Moment, seat: SeatName }

// By the member's id, and then the notice's.
type Notices = store.Table<(Text, Int, Text), Notice>

pub type State {
  pub brigade: Brigade = Brigade {},

  // By user id. Show these to others, and not email addresses.
  pub names: store.Table<Text, UserName> = store.Table(),

  // These aren't pub, so no route can count their rows, or compare one with a guess.
  answers: Answers = store.Table(),
  usual_weeks: UsualWeeks = store.Table(),
  spells: Spells = store.Table(),

  pub wants_reminders: store.Table<Text, Bool> = store.Table(),  // by member id, and always true
  pub wants_friday_mail: store.Table<Text, Bool> = store.Table(),  // likewise
  pub last_mailing: Moment? = none,  // when a day's reminders were last queued

  pub truck: List<Seat> = [],                           // in the order that they're filled
  pub log: store.Table<Int, LogEntry> = store.Table(),  // numbered from 0

  // For each line of the log, the name that its captain had. That isn't in the LogEntry, so that
  // the lines from before names were saved can be given one without being edited.
  pub signatures: store.Table<Int, UserName> = store.Table(),

  // This isn't pub, so no route can tell whether someone else's notice has been dismissed.
  notices: Notices = store.Table(),

  pub appeals: store.Table<Int, Bool> = store.Table(),  // by the shift's number, and always true

  // The unused ones, by the id of whoever is invited.
  pub invitations: store.Table<Text, Senders> = store.Table(),
}

pub State is store.Tables

pub const database = saved_state.Database<State>.new()

// Users sign in with an email address that they've shown is theirs. Their session is in a cookie.
pub const store_options: saved_state.Options = saved_state.Options {
  members: members.Options {
    token_transport: :cookie,
    names: :confirmed_emails,
    top_role: Role.captain.rank(),  // so that a captain who leaves can be removed by another
  },
}

pub State is saved_state.Stored {
  keeps_members = true
  keeps_jobs = true
  staff_role = Role.captain.rank()  // The lowest rank for an export that takes `Staff`.

  // This covers any change to the truck, including one that's added later. It can't see who was a
  // captain before, so people.set_role gives the notices for a change of role.
  fn add_to_change(before: State, edit after: State, edit tx: saved_state.Tx) {
    if after.truck != before.truck {
      after.give_notices(tx, before.truck, stand_ins_among(tx.members))
    }
  }

  // This runs after every change, whichever mutation, job or sign-up made it. If a rule is broken,
  // nothing is saved. state.tests breaks each on purpose.
  fn rules(before: State, after: State, edit tx: saved_state.Tx) {
    State {
      brigade,
      names,
      answers,
      usual_weeks,
      spells,
      wants_reminders,
      wants_friday_mail,
      last_mailing: _,
      truck,
      log,
      signatures,
      notices,
      appeals,
      invitations,
    } = after

    is_captain = tx.role >= Role.captain.rank()

    only_own_name = names.all_changes(before.names, (member_id, _, _) => member_id == tx.user_id)
    kept_names =
      tx.keeps_rule("only a captain can set someone else's name", only_own_name or is_captain)
    proved require kept_names

    kept_settings = tx.keeps_rule(
      "only a captain can change the settings",
      brigade == before.brigade or is_captain,
    )
    proved require kept_settings

    is_own_choice = wants_reminders.all_changes(
      before.wants_reminders,
      (id, _, _) => id == tx.user_id,
    ) and wants_friday_mail.all_changes(before.wants_friday_mail, (id, _, _) => id == tx.user_id)
    kept_choice = tx.keeps_rule("only a member decides whether they're mailed", is_own_choice)
    proved require kept_choice

    notices_stay = notices.all_changes(before.notices, ((member_id, _, _), old_notice, notice) => {
      old_notice is none or (notice is none and member_id == tx.user_id)
    })

    kept_notices =
      tx.keeps_rule("a notice stays as it is until its member dismisses it", notices_stay)
    proved require kept_notices

    only_old_appeals_go = appeals.all_changes(before.appeals, (shift, _, appeal) => {
      appeal is none and shift < oldest_kept(before.brigade.current_shift(tx.now))
    })

    kept_appeals =
      tx.keeps_rule("only a captain can make or end an appeal", only_old_appeals_go or is_captain)
    proved require kept_appeals

    are_from_captains = invitations.all().values().all(senders => senders.are_captains(tx.members))
    tx.guard_rule("everyone who sent an unused invitation is still a captain", are_from_captains)

    answer_rules(before, answers, edit tx)
    plan_rules(before, usual_weeks, spells, edit tx)
    truck_rules(before, truck, log, edit tx)
    signature_rules(before, log, signatures, edit tx)
  }
}

fn answer_rules(before: State, answers: Answers, edit tx: saved_state.Tx) {
  // An answer is only ever deleted for being old, or because its member has left.
  current = before.brigade.current_shift(tx.now)
  only_own_answers = answers.all_changes(before.answers, ((shift, member_id), _, answer) => {
    if answer is some(row) {
      member_id == tx.user_id and row.owner == member_id
    } else {
      shift < oldest_kept(current) or tx.members.get(member_id)?.disabled == true
    }
  })

  kept_own_answers = tx.keeps_rule("nobody can change someone else's answer", only_own_answers)
  proved require kept_own_answers

  is_in_time = answers.all_changes(before.answers, ((shift, _), _, answer) => {
    answer is none or shift >= current.number()
  })

  kept_in_time = tx.keeps_rule("a shift that's over can't be marked or accepted", is_in_time)
  proved require kept_in_time

  only_from_pinch = answers.all_changes(before.answers, ((number, member_id), _, answer) => {
    answer != Private(member_id, Answer.accepted)
      or (shift_numbered(number) is some(shift) and before.answer_of(member_id, shift) == :pinch)
  })

  kept_pinch =
    tx.keeps_rule("only a shift that's marked 'in a pinch' can be accepted", only_from_pinch)
  proved require kept_pinch
}

fn plan_rules(before: State, usual_weeks: UsualWeeks, spells: Spells, edit tx: saved_state.Tx) {
  only_own_week = usual_weeks.all_changes(before.usual_weeks, (member_id, _, week) => {
    is_own_or_leavers(tx, member_id, week?.owner)
  })

  kept_own_week = tx.keeps_rule("nobody can change someone else's usual week", only_own_week)
  proved require kept_own_week

  current = before.brigade.current_shift(tx.now)
  only_own_spells = spells.all_changes(before.spells, (member_id, _, row) => {
    is_own_or_leavers(tx, member_id, row?.owner)
      or row == row_of(member_id, still_kept(before.spells_of(member_id), current))
  })

  kept_own_spells = tx.keeps_rule("nobody can change someone else's dates away", only_own_spells)
  proved require kept_own_spells
}

// `owner` is that of the member's new row, or none if their row was deleted.
fn is_own_or_leavers(tx: saved_state.Tx, member_id: Text, owner: Text?) -> Bool {
  if owner is some(id) {
    member_id == tx.user_id and id == member_id
  } else {
    member_id == tx.user_id or tx.members.get(member_id)?.disabled == true
  }
}

fn truck_rules(
  before: State,
  truck: List<Seat>,
  log: store.Table<Int, LogEntry>,
  edit tx: saved_state.Tx,
) {
  is_captain = tx.role >= Role.captain.rank()
  is_same_truck = truck == before.truck
  kept_truck = tx.keeps_rule("only a captain can change the truck", is_same_truck or is_captain)
  proved require kept_truck

  is_logged = is_same_truck or log.size() > before.log.size()
  kept_logged = tx.keeps_rule("every change to the truck is logged", is_logged)
  proved require kept_logged

  is_only_added_to = log.all_changes(before.log, (_, old_entry, entry) => {
    old_entry is none and entry?.captain_id == tx.user_id
  })

  kept_log = tx.keeps_rule("the log is only added to, in one's own name", is_only_added_to)
  proved require kept_log

  // A rule can't see who was a member before the change, so this is proved in two halves. The other
  // is in people.stet, where whoever leaves is taken off every seat.
  only_members_added = truck.all(seat => seat.qualified.all(id => {
    tx.members.get(id)?.disabled == false or is_qualified(before.truck, id)
  }))

  kept_added = tx.keeps_rule("nobody who has left is given a seat", only_members_added)
  proved require kept_added

  are_members = truck.all(seat => seat.qualified.all(id => tx.members.get(id)?.disabled == false))
  tx.guard_rule("nobody who has left is qualified for a seat", are_members)
}

fn signature_rules(
  before: State,
  log: store.Table<Int, LogEntry>,
  signatures: store.Table<Int, UserName>,
  edit tx: saved_state.Tx,
) {
  are_signed = log.all_changes(before.log, (number, _, _) => signatures.has(number))
  kept_signed = tx.keeps_rule("every new line of the log is signed", are_signed)
  proved require kept_signed

  are_true = signatures.all_changes(before.signatures, (number, old_name, name) => {
    old_name is none and log.get(number) is some(entry) and name == before.name_of(entry.captain_id)
  })

  kept_true = tx.keeps_rule("a line is signed once, with the name of its captain", are_true)
  proved require kept_true
}
