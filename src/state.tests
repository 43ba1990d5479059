// These tests break each rule in `State.rules` on purpose. The mutations never do, so nothing else
// would notice if a rule were weakened or removed.
import ../share/shifts { day_of, march, night_of }
import ../share/spells { Span }

// Only this module can build a State.
pub fn empty_state() -> State { State {} }

// Returns whether the rules let `user_id` make this edit on Tuesday night. Ann could do Tuesday in
// a pinch but not Wednesday night, and Di has written in the log.
fn is_allowed(user_id: Str, role: Int = 0, make_edit: fn(edit State)) -> Bool {
  var before = State {}
  for shift in [day_of(2), night_of(2)] { set_answer(edit before, shift, "ann", :pinch) }
  set_answer(edit before, night_of(3), "ann", :impossible)
  put_entry(edit before, 0, "di")
  now = march(2).start_of_day() + 20h
  var after = copy before, tx = saved_state.fake_tx(user_id, now, role)
  make_edit(edit after)
  saved_state.run_rules(before, after, edit tx)
  tx.broken_rule is none  // It's an Error, whose text() is the rule's message, or else its name.
}

fn set_answer(edit current: State, shift: Shift, member_id: Str, answer: Answer) {
  current.answers.put((shift.number(), member_id), Private(member_id, answer))
}

test "only a captain can set someone else's name" {
  expect is_allowed("ann", current => current.names.put("ann", "Ann"))
  expect not is_allowed("bo", current => current.names.put("ann", "Ann"))
  expect is_allowed("bo", Role.captain.rank(), current => current.names.put("ann", "Ann"))
}

test "only a captain can change the settings" {
  role = each(Role.all)
  expect (role is :captain)
    == is_allowed("cy", role.rank(), current => { current.brigade.zone = "Asia/Tokyo" })
}

test "nobody can change someone else's answer" {
  role = each(Role.all).rank()
  tonight: (Int, Text) = (night_of(2).number(), "ann")
  expect is_allowed("ann", role, current => set_answer(edit current, night_of(2), "ann", :free))
  expect not is_allowed("bo", role, current => set_answer(edit current, day_of(3), "ann", :free))
  expect not is_allowed("bo", role, current => current.answers.remove(tonight))
  expect not is_allowed("ann", role, current => current.answers.put(tonight, Private("bo", :free)))
}

test "an answer can't be deleted while it's still of use" {
  expect not is_allowed(
    each("", "ann"),
    current => current.answers.remove((day_of(2).number(), "ann")),
  )
}

test "someone's answers can be deleted once they've left, but never rewritten" {
  var before = State {}
  var tx = saved_state.fake_tx("cy", march(2).start_of_day(), Role.captain.rank())
  id = members.add_account(edit tx, "ann@example.com", members.no_password(), database).id
  (has_left, is_deleted) = (each(true, false), each(true, false))
  if has_left {
    members.disable(edit tx, id, members.allowed_by_app(), database)
  }

  set_answer(edit before, day_of(3), id, :pinch)
  var after = copy before
  if is_deleted {
    after.answers.remove((day_of(3).number(), id))
  } else {
    set_answer(edit after, day_of(3), id, :free)
  }

  saved_state.run_rules(before, after, edit tx)
  expect (tx.broken_rule is none) == (has_left and is_deleted)
}

test "a shift that's over can't be marked or accepted" {
  expect not is_allowed("ann", current => set_answer(edit current, day_of(2), "ann", :free))
}

test "only a shift that's marked 'in a pinch' can be accepted" {
  expect is_allowed("ann", current => set_answer(edit current, night_of(2), "ann", :accepted))
  shift = each(day_of(3), night_of(3))
  expect not is_allowed("ann", current => set_answer(edit current, shift, "ann", :accepted))
}

fn set_usual(edit current: State, member_id: Str, mark: Mark, through: Int = 28) {
  week = UsualWeek { marks: [some(mark); 14], through: march(through) }
  current.usual_weeks.put(member_id, Private(member_id, week))
}

test "a usual 'in a pinch' can be accepted, unless it has run out or a hand mark says otherwise" {
  (mark, through, is_marked) = (each(Mark.all), each(7, 14), each(true, false))
  var before = State {}, tx = saved_state.fake_tx("ann", march(2).start_of_day())
  set_usual(edit before, "ann", mark, through: through)
  if is_marked { set_answer(edit before, day_of(8), "ann", :declined) }
  var after = copy before
  set_answer(edit after, day_of(8), "ann", :accepted)
  saved_state.run_rules(before, after, edit tx)
  expect (tx.broken_rule is none) == (mark is :pinch and through == 14 and not is_marked)
}

test "nobody can change someone else's usual week" {
  (user_id, is_removed) = (each("ann", "cy", ""), each(true, false))
  var before = State {}, tx = saved_state.fake_tx(user_id, Moment.epoch(), Role.captain.rank())
  set_usual(edit before, "ann", :impossible)
  var after = copy before
  if is_removed { after.usual_weeks.remove("ann") } else { set_usual(edit after, "ann", :free) }
  saved_state.run_rules(before, after, edit tx)
  expect (tx.broken_rule is none) == (user_id == "ann")
}

fn spell(first: Int, last: Int) -> Spell {
  Spell { id: "{first}", dates: Span { first: march(first), last: march(last) } }
}

test "a shift away can't be accepted" {
  var before = State {}, tx = saved_state.fake_tx("ann", march(2).start_of_day())
  set_answer(edit before, day_of(8), "ann", :pinch)
  before.put_spells("ann", [spell(8, 8)])
  var after = copy before
  set_answer(edit after, day_of(8), "ann", :accepted)
  saved_state.run_rules(before, after, edit tx)
  expect tx.broken_rule is not none
}

test "nobody can change someone else's dates away" {
  user_id = each("ann", "cy", "")
  var before = State {}
  var tx = saved_state.fake_tx(user_id, march(2).start_of_day(), Role.captain.rank())
  before.put_spells("ann", [spell(3, 4), spell(8, 8)])
  var after = copy before
  after.put_spells("ann", each([], [spell(3, 4)], [spell(3, 4), spell(8, 8), spell(9, 9)]))
  saved_state.run_rules(before, after, edit tx)
  expect (tx.broken_rule is none) == (user_id == "ann")
}

test "a spell can be deleted for its age once it ended before last week" {
  last = each(7, 8)
  var before = State {}, tx = saved_state.fake_tx("", march(17).start_of_day())
  before.put_spells("ann", [spell(3, last), spell(20, 21)])
  var after = copy before
  after.put_spells("ann", [spell(20, 21)])
  saved_state.run_rules(before, after, edit tx)
  expect (tx.broken_rule is none) == (last == 7)
}

test "only a member decides whether they're mailed" {
  user_id = each("ann", "bo")
  expect (user_id == "ann")
    == is_allowed(user_id, Role.captain.rank(), current => current.wants_reminders.put("ann", true))
  expect (user_id == "ann") == is_allowed(
    user_id,
    Role.captain.rank(),
    current => current.wants_friday_mail.put("ann", true),
  )
}

test "only a captain can make or end an appeal, unless it's from before last week" {
  (role, is_made, shift) =
    (each(Role.all), each(true, false), each(night_of(7), day_of(8), day_of(20)))
  var before = State {}, tx = saved_state.fake_tx("cy", march(17).start_of_day(), role.rank())
  if not is_made { before.appeals.put(shift.number(), true) }
  var after = copy before
  if is_made {
    after.appeals.put(shift.number(), true)
  } else {
    after.appeals.remove(shift.number())
  }

  saved_state.run_rules(before, after, edit tx)
  expect (tx.broken_rule is none) == (role is :captain or (not is_made and shift == night_of(7)))
}

fn add_seat(edit current: State, qualified: List<Text> = []) {
  current.truck.push(Seat { id: "1", name: "Driver", places: 1, qualified })
}

fn put_entry(edit current: State, number: Int, captain_id: Str) {
  current.log.put(number, LogEntry {
    at: Moment.epoch(),
    captain_id,
    change: "added seat {number}",
  })

  if not current.signatures.has(number) {
    current.signatures.put(number, current.name_of(captain_id))
  }
}

test "only a captain can change the truck" {
  role = each(Role.all)
  expect (role is :captain) == is_allowed("cy", role.rank(), current => {
    add_seat(edit current)
    put_entry(edit current, 1, "cy")
  })
}

test "every change to the truck is logged" {
  expect not is_allowed("cy", Role.captain.rank(), current => add_seat(edit current))
}

test "the log is only added to, in one's own name" {
  rank = Role.captain.rank()
  expect is_allowed("cy", rank, current => put_entry(edit current, 1, "cy"))
  expect not is_allowed("cy", rank, current => put_entry(edit current, 1, "di"))
  expect not is_allowed("cy", rank, current => put_entry(edit current, 0, "cy"))
  expect not is_allowed("di", rank, current => current.log.remove(0))
}

test "every new line of the log is signed" {
  expect not is_allowed("cy", Role.captain.rank(), current => {
    put_entry(edit current, 1, "cy")
    current.signatures.remove(1)
  })
}

test "a line is signed once, with the name of its captain" {
  rank = Role.captain.rank()
  expect not is_allowed("di", rank, current => current.signatures.put(each(0, 1), "Cy"))
  expect not is_allowed("di", rank, current => current.signatures.remove(0))
  expect not is_allowed("cy", rank, current => {
    put_entry(edit current, 1, "cy")
    current.signatures.put(1, "Di")
  })
}

test "an earlier release's line keeps the name that it showed before the upgrade" {
  var before = State {}, tx = saved_state.fake_tx("", Moment.epoch())
  before.names.put("di", "Di")
  for number in [0, 1] { put_entry(edit before, number, "di") }
  before.signatures.remove(0)
  before.names.put("di", "Diana")
  var after = copy before
  after.sign_old_lines()
  saved_state.run_rules(before, after, edit tx)
  expect tx.broken_rule is none and after.signatures.all().values() == ["Diana", "Di"]
}

test "nobody who has left is qualified for a seat" {
  expect not is_allowed("cy", Role.captain.rank(), current => {
    add_seat(edit current, qualified: ["gone"])
    put_entry(edit current, 1, "cy")
  })
}

test "a seat can't be given to someone who has left, and nor can they keep one" {
  var before = State {}, tx = saved_state.fake_tx("cy", Moment.epoch(), Role.captain.rank())
  had_seat = each(true, false)
  add_seat(edit before, qualified: if had_seat { ["gone"] } else { [] })
  var after = copy before
  after.truck[0].qualified = ["gone"]
  put_entry(edit after, 0, "cy")
  saved_state.run_rules(before, after, edit tx)
  expect tx.broken_rule?.text()
    == if had_seat {
      "nobody who has left is qualified for a seat"
    } else {
      "nobody who has left is given a seat"
    }
}

test "everyone who sent an unused invitation is still a captain" {
  var tx = saved_state.fake_tx("cy", Moment.epoch(), Role.captain.rank())
  id = members.add_account(edit tx, "kay@example.com", members.no_password(), database).id
  (role, has_left) = (each(Role.all), each(true, false))
  members.set_role(edit tx, id, role.rank(), members.allowed_by_app(), database)
  if has_left {
    members.disable(edit tx, id, members.allowed_by_app(), database)
  }

  var saved = State {}
  saved.invitations.put("lee", :captains([id]))
  saved_state.run_rules(saved, saved, edit tx)
  expect (tx.broken_rule is none) == (role is :captain and not has_left)
}

test "a notice stays as it is until its member dismisses it" {
  (user_id, is_removed) = (each("ann", "cy", ""), each(true, false))
  var before = State {}, tx = saved_state.fake_tx(user_id, Moment.epoch(), Role.captain.rank())
  notice = Notice { at: Moment.epoch(), seat: "Driver" }
  before.notices.put(("ann", 0, "1"), notice)
  var after = copy before
  if is_removed {
    after.notices.remove(("ann", 0, "1"))
  } else {
    after.notices.put(("ann", 0, "1"), Notice { ..notice, seat: "Pump" })
  }

  saved_state.run_rules(before, after, edit tx)
  expect (tx.broken_rule is none) == (is_removed and user_id == "ann")
}
