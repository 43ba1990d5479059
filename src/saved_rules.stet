// The rules that every change has to pass, whichever mutation, job or sign-up made it. If one is
// broken, nothing is saved. Each subject has a function, and state.tests breaks each rule on
// purpose.
//
// A `keeps_rule` is also proved of every change. A `guard_rule` is only checked as the change is
// made.
part of state

fn is_by_captain(tx: saved_state.Tx) -> Bool { tx.role >= Role.captain.rank() }

fn name_rules(before: State, names: store.Table<Text, UserName>, edit tx: saved_state.Tx) {
  only_own_name = names.all_changes(before.names, (member_id, _, _) => member_id == tx.user_id)
  kept_names =
    tx.keeps_rule("only a captain can set someone else's name", only_own_name or is_by_captain(tx))
  proved require kept_names
}

fn settings_rules(before: State, brigade: Brigade, edit tx: saved_state.Tx) {
  kept_settings = tx.keeps_rule(
    "only a captain can change the settings",
    brigade == before.brigade or is_by_captain(tx),
  )
  proved require kept_settings
}

fn mail_rules(
  before: State,
  wants_reminders: store.Table<Text, Bool>,
  wants_friday_mail: store.Table<Text, Bool>,
  edit tx: saved_state.Tx,
) {
  is_own_choice = wants_reminders.all_changes(
    before.wants_reminders,
    (id, _, _) => id == tx.user_id,
  ) and wants_friday_mail.all_changes(before.wants_friday_mail, (id, _, _) => id == tx.user_id)
  kept_choice = tx.keeps_rule("only a member decides whether they're mailed", is_own_choice)
  proved require kept_choice
}

fn answer_rules(before: State, answers: Answers, edit tx: saved_state.Tx) {
  // An answer is only ever deleted for being old, or because its member has left.
  current = before.brigade.current_shift(tx.now)
  only_own_answers = answers.all_changes(before.answers, ((shift, member_id), _, answer) => {
    if answer is some(row) {
      member_id == tx.user_id and row.owner == member_id
    } else {
      shift < oldest_kept(current) or tx.members.get(member_id)?.disabled == true
    }
  })

  kept_own_answers = tx.keeps_rule("nobody can change someone else's answer", only_own_answers)
  proved require kept_own_answers

  is_in_time = answers.all_changes(before.answers, ((shift, _), _, answer) => {
    answer is none or shift >= current.number()
  })

  kept_in_time = tx.keeps_rule("a shift that's over can't be marked or accepted", is_in_time)
  proved require kept_in_time

  only_from_pinch = answers.all_changes(before.answers, ((number, member_id), _, answer) => {
    answer != Private(member_id, Answer.accepted)
      or (shift_numbered(number) is some(shift) and before.answer_of(member_id, shift) == :pinch)
  })

  kept_pinch =
    tx.keeps_rule("only a shift that's marked 'in a pinch' can be accepted", only_from_pinch)
  proved require kept_pinch
}

fn plan_rules(before: State, usual_weeks: UsualWeeks, spells: Spells, edit tx: saved_state.Tx) {
  only_own_week = usual_weeks.all_changes(before.usual_weeks, (member_id, _, week) => {
    is_own_or_leavers(tx, member_id, week?.owner)
  })

  kept_own_week = tx.keeps_rule("nobody can change someone else's usual week", only_own_week)
  proved require kept_own_week

  current = before.brigade.current_shift(tx.now)
  only_own_spells = spells.all_changes(before.spells, (member_id, _, row) => {
    is_own_or_leavers(tx, member_id, row?.owner)
      or row == row_of(member_id, still_kept(before.spells_of(member_id), current))
  })

  kept_own_spells = tx.keeps_rule("nobody can change someone else's dates away", only_own_spells)
  proved require kept_own_spells
}

// `owner` is that of the member's new row, or none if their row was deleted.
fn is_own_or_leavers(tx: saved_state.Tx, member_id: Text, owner: Text?) -> Bool {
  if owner is some(id) {
    member_id == tx.user_id and id == member_id
  } else {
    member_id == tx.user_id or tx.members.get(member_id)?.disabled == true
  }
}

fn appeal_rules(before: State, appeals: store.Table<Int, Bool>, edit tx: saved_state.Tx) {
  only_old_ones_go = appeals.all_changes(before.appeals, (shift, _, appeal) => {
    appeal is none and shift < oldest_kept(before.brigade.current_shift(tx.now))
  })

  kept_appeals =
    tx.keeps_rule("only a captain can make or end an appeal", only_old_ones_go or is_by_captain(tx))
  proved require kept_appeals
}

fn truck_rules(
  before: State,
  truck: List<Seat>,
  log: store.Table<Int, LogEntry>,
  edit tx: saved_state.Tx,
) {
  is_same_truck = truck == before.truck
  kept_truck =
    tx.keeps_rule("only a captain can change the truck", is_same_truck or is_by_captain(tx))
  proved require kept_truck

  is_logged = is_same_truck or log.size() > before.log.size()
  kept_logged = tx.keeps_rule("every change to the truck is logged", is_logged)
  proved require kept_logged

  // A rule can't see who was a member before the change, so this is proved in two halves. The other
  // is in people.stet, where whoever leaves is taken off every seat.
  only_members_added = truck.all(seat => seat.qualified.all(id => {
    tx.members.get(id)?.disabled == false or is_qualified(before.truck, id)
  }))

  kept_added = tx.keeps_rule("nobody who has left is given a seat", only_members_added)
  proved require kept_added

  are_members = truck.all(seat => seat.qualified.all(id => tx.members.get(id)?.disabled == false))
  tx.guard_rule("nobody who has left is qualified for a seat", are_members)
}

fn log_rules(
  before: State,
  log: store.Table<Int, LogEntry>,
  signatures: store.Table<Int, UserName>,
  edit tx: saved_state.Tx,
) {
  is_only_added_to = log.all_changes(before.log, (_, old_entry, entry) => {
    old_entry is none and entry?.captain_id == tx.user_id
  })

  kept_log = tx.keeps_rule("the log is only added to, in one's own name", is_only_added_to)
  proved require kept_log

  are_signed = log.all_changes(before.log, (number, _, _) => signatures.has(number))
  kept_signed = tx.keeps_rule("every new line of the log is signed", are_signed)
  proved require kept_signed

  are_true = signatures.all_changes(before.signatures, (number, old_name, name) => {
    old_name is none and log.get(number) is some(entry) and name == before.name_of(entry.captain_id)
  })

  kept_true = tx.keeps_rule("a line is signed once, with the name of its captain", are_true)
  proved require kept_true
}

fn notice_rules(before: State, notices: Notices, edit tx: saved_state.Tx) {
  notices_stay = notices.all_changes(before.notices, ((member_id, _, _), old_notice, notice) => {
    old_notice is none or (notice is none and member_id == tx.user_id)
  })

  kept_notices =
    tx.keeps_rule("a notice stays as it is until its member dismisses it", notices_stay)
  proved require kept_notices
}

fn invitation_rules(invitations: store.Table<Text, Senders>, edit tx: saved_state.Tx) {
  are_from_captains = invitations.all().values().all(senders => senders.are_captains(tx.members))
  tx.guard_rule("everyone who sent an unused invitation is still a captain", are_from_captains)
}
