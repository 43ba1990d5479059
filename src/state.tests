// These tests break each rule in saved_rules.stet on purpose. The mutations never do, so nothing
// else would notice if a rule were weakened or removed.
import ../share/shifts { day_of, march, night_of }
import ../share/spells { Span }

// Only this module can build a State.
pub fn empty_state() -> State { State {} }

// A change that this user makes on the night of that day in March. A job's user is "".
pub fn change_by(user_id: Str, role: Role = :member, day: Int = 2) -> saved_state.Tx {
  saved_state.fake_tx(user_id, march(day).start_of_day() + 20h, role.rank())
}

// The name of the first rule that this edit breaks.
fn broken_rule(before: State, tx: saved_state.Tx, make_edit: fn(edit State)) -> Text? {
  var after = copy before, checked = copy tx
  make_edit(edit after)
  saved_state.run_rules(before, after, edit checked)
  checked.broken_rule.map(error => "{error.text()}")
}

pub fn is_allowed(before: State, tx: saved_state.Tx, make_edit: fn(edit State)) -> Bool {
  broken_rule(before, tx, make_edit) is none
}

// Ann could do Tuesday in a pinch but not Wednesday night, and Di has written in the log.
fn sample() -> State {
  var db = State {}
  for shift in [day_of(2), night_of(2)] { set_answer(edit db, shift, "ann", :pinch) }
  set_answer(edit db, night_of(3), "ann", :impossible)
  put_entry(edit db, 0, "di")
  db
}

// Returns the new account's id.
fn add_account(edit tx: saved_state.Tx, role: Role, has_left: Bool) -> Text {
  id = members.add_account(edit tx, "kay@example.com", members.no_password(), database).id
  members.set_role(edit tx, id, role.rank(), members.allowed_by_app(), database)
  if has_left {
    members.disable(edit tx, id, members.allowed_by_app(), database)
  }

  id
}

// ## Names, settings and mail

test "only a captain can set someone else's name" {
  expect is_allowed(sample(), change_by("ann"), db => db.names.put("ann", "Ann"))
  expect not is_allowed(sample(), change_by("bo"), db => db.names.put("ann", "Ann"))
  expect is_allowed(sample(), change_by("bo", :captain), db => db.names.put("ann", "Ann"))
}

test "only a captain can change the settings" {
  role = each(Role.all)
  expect (role is :captain)
    == is_allowed(sample(), change_by("cy", role), db => { db.brigade.zone = "Asia/Tokyo" })
}

test "only a member decides whether they're mailed" {
  user_id = each("ann", "bo")
  (tx, is_own) = (change_by(user_id, :captain), user_id == "ann")
  expect is_allowed(sample(), tx, db => db.wants_reminders.put("ann", true)) == is_own
  expect is_allowed(sample(), tx, db => db.wants_friday_mail.put("ann", true)) == is_own
}

// ## Answers

fn set_answer(edit db: State, shift: Shift, member_id: Str, answer: Answer) {
  db.answers.put((shift.number(), member_id), Private(member_id, answer))
}

fn can_ann_accept(before: State, shift: Shift) -> Bool {
  is_allowed(before, change_by("ann"), db => set_answer(edit db, shift, "ann", :accepted))
}

test "nobody can change someone else's answer" {
  role = each(Role.all)
  (ann, bo) = (change_by("ann", role), change_by("bo", role))
  tonight: (Int, Text) = (night_of(2).number(), "ann")
  expect is_allowed(sample(), ann, db => set_answer(edit db, night_of(2), "ann", :free))
  expect not is_allowed(sample(), bo, db => set_answer(edit db, day_of(3), "ann", :free))
  expect not is_allowed(sample(), bo, db => db.answers.remove(tonight))
  expect not is_allowed(sample(), ann, db => db.answers.put(tonight, Private("bo", :free)))
}

test "an answer can't be deleted while it's still of use" {
  tx = change_by(each("", "ann"))
  expect not is_allowed(sample(), tx, db => db.answers.remove((day_of(2).number(), "ann")))
}

test "someone's answers can be deleted once they've left, but never rewritten" {
  var before = State {}, tx = change_by("cy", :captain)
  has_left = each(true, false)
  id = add_account(edit tx, :member, has_left)
  set_answer(edit before, day_of(3), id, :pinch)
  expect is_allowed(before, tx, db => db.answers.remove((day_of(3).number(), id))) == has_left
  expect not is_allowed(before, tx, db => set_answer(edit db, day_of(3), id, :free))
}

test "a shift that's over can't be marked or accepted" {
  tx = change_by("ann")
  expect not is_allowed(sample(), tx, db => set_answer(edit db, day_of(2), "ann", :free))
}

test "only a shift that's marked 'in a pinch' can be accepted" {
  expect can_ann_accept(sample(), night_of(2))
  expect not can_ann_accept(sample(), each(day_of(3), night_of(3)))
}

test "a usual 'in a pinch' can be accepted, unless it has run out or a hand mark says otherwise" {
  (mark, through, is_marked) = (each(Mark.all), each(7, 14), each(true, false))
  var before = State {}
  set_usual(edit before, "ann", mark, through: through)
  if is_marked { set_answer(edit before, day_of(8), "ann", :declined) }
  expect can_ann_accept(before, day_of(8)) == (mark is :pinch and through == 14 and not is_marked)
}

test "a shift away can't be accepted" {
  var before = State {}
  set_answer(edit before, day_of(8), "ann", :pinch)
  before.put_spells("ann", [spell(8, 8)])
  expect not can_ann_accept(before, day_of(8))
}

// ## Usual weeks and dates away

fn set_usual(edit db: State, member_id: Str, mark: Mark, through: Int = 28) {
  week = UsualWeek { marks: [some(mark); 14], through: march(through) }
  db.usual_weeks.put(member_id, Private(member_id, week))
}

fn spell(first: Int, last: Int) -> Spell {
  Spell { id: "{first}", dates: Span { first: march(first), last: march(last) } }
}

test "nobody can change someone else's usual week" {
  user_id = each("ann", "cy", "")
  (tx, is_own) = (change_by(user_id, :captain), user_id == "ann")
  var before = State {}
  set_usual(edit before, "ann", :impossible)
  expect is_allowed(before, tx, db => db.usual_weeks.remove("ann")) == is_own
  expect is_allowed(before, tx, db => set_usual(edit db, "ann", :free)) == is_own
}

test "nobody can change someone else's dates away" {
  user_id = each("ann", "cy", "")
  var before = State {}
  before.put_spells("ann", [spell(3, 4), spell(8, 8)])
  spells: List<Spell> = each([], [spell(3, 4)], [spell(3, 4), spell(8, 8), spell(9, 9)])
  expect is_allowed(before, change_by(user_id, :captain), db => db.put_spells("ann", spells))
    == (user_id == "ann")
}

test "a spell can be deleted for its age once it ended before last week" {
  last = each(7, 8)
  var before = State {}
  before.put_spells("ann", [spell(3, last), spell(20, 21)])
  expect is_allowed(before, change_by("", day: 17), db => db.put_spells("ann", [spell(20, 21)]))
    == (last == 7)
}

// ## Appeals

test "only a captain can make or end an appeal, unless it's from before last week" {
  (role, shift) = (each(Role.all), each(night_of(7), day_of(8), day_of(20)))
  tx = change_by("cy", role, day: 17)
  var before = State {}
  expect is_allowed(before, tx, db => db.appeals.put(shift.number(), true)) == (role is :captain)
  before.appeals.put(shift.number(), true)
  expect is_allowed(before, tx, db => db.appeals.remove(shift.number()))
    == (role is :captain or shift == night_of(7))
}

// ## The truck

fn add_seat(edit db: State, qualified: List<Text> = []) {
  db.truck.push(Seat { id: "1", name: "Driver", places: 1, qualified })
}

test "only a captain can change the truck" {
  role = each(Role.all)
  expect (role is :captain) == is_allowed(sample(), change_by("cy", role), db => {
    add_seat(edit db)
    put_entry(edit db, 1, "cy")
  })
}

test "every change to the truck is logged" {
  expect not is_allowed(sample(), change_by("cy", :captain), db => add_seat(edit db))
}

test "nobody who has left is qualified for a seat" {
  expect not is_allowed(sample(), change_by("cy", :captain), db => {
    add_seat(edit db, qualified: ["gone"])
    put_entry(edit db, 1, "cy")
  })
}

test "a seat can't be given to someone who has left, and nor can they keep one" {
  had_seat = each(true, false)
  var before = State {}
  add_seat(edit before, qualified: if had_seat { ["gone"] } else { [] })
  broken = broken_rule(before, change_by("cy", :captain), db => {
    db.truck[0].qualified = ["gone"]
    put_entry(edit db, 0, "cy")
  })

  expect broken
    == if had_seat {
      "nobody who has left is qualified for a seat"
    } else {
      "nobody who has left is given a seat"
    }
}

// ## The log

pub fn put_entry(edit db: State, number: Int, captain_id: Str) {
  db.log.put(number, LogEntry { at: Moment.epoch(), captain_id, change: "added seat {number}" })
  if not db.signatures.has(number) { db.signatures.put(number, db.name_of(captain_id)) }
}

test "the log is only added to, in one's own name" {
  (cy, di) = (change_by("cy", :captain), change_by("di", :captain))
  expect is_allowed(sample(), cy, db => put_entry(edit db, 1, "cy"))
  expect not is_allowed(sample(), cy, db => put_entry(edit db, 1, "di"))
  expect not is_allowed(sample(), cy, db => put_entry(edit db, 0, "cy"))
  expect not is_allowed(sample(), di, db => db.log.remove(0))
}

test "every new line of the log is signed" {
  expect not is_allowed(sample(), change_by("cy", :captain), db => {
    put_entry(edit db, 1, "cy")
    db.signatures.remove(1)
  })
}

test "a line is signed once, with the name of its captain" {
  (cy, di) = (change_by("cy", :captain), change_by("di", :captain))
  expect not is_allowed(sample(), di, db => db.signatures.put(each(0, 1), "Cy"))
  expect not is_allowed(sample(), di, db => db.signatures.remove(0))
  expect not is_allowed(sample(), cy, db => {
    put_entry(edit db, 1, "cy")
    db.signatures.put(1, "Di")
  })
}

// ## Notices and invitations

test "a notice stays as it is until its member dismisses it" {
  user_id = each("ann", "cy", "")
  (tx, notice) = (change_by(user_id, :captain), Notice { at: Moment.epoch(), seat: "Driver" })
  key: (Text, Int, Text) = ("ann", 0, "1")
  var before = State {}
  before.notices.put(key, notice)
  expect is_allowed(before, tx, db => db.notices.remove(key)) == (user_id == "ann")
  expect not is_allowed(before, tx, db => db.notices.put(key, Notice { ..notice, seat: "Pump" }))
}

test "everyone who sent an unused invitation is still a captain" {
  (role, has_left) = (each(Role.all), each(true, false))
  var before = State {}, tx = change_by("cy", :captain)
  before.invitations.put("lee", :captains([add_account(edit tx, role, has_left)]))
  expect is_allowed(before, tx, _ => {}) == (role is :captain and not has_left)
}
