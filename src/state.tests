// These tests break each rule in `State.rules` on purpose. The mutations never do, so nothing else
// would notice if a rule were weakened or removed.
import ../share/shifts { day_of, march, night_of }

// Returns whether the rules let `user_id` make this edit on Tuesday night. Ann has marked that day
// and that night.
fn is_allowed(user_id: Str, role: Int = 0, make_edit: fn(edit State)) -> Bool {
  var before = State {}
  for shift in [day_of(2), night_of(2)] { set_answer(edit before, shift, "ann", :pinch) }
  now = march(2).start_of_day() + 20h
  var after = copy before, tx = saved_state.fake_tx(user_id, now, role)
  make_edit(edit after)
  saved_state.run_rules(before, after, edit tx)
  tx.broken_rule is none  // It's an Error, whose text() is the rule's message, or else its name.
}

fn set_answer(edit current: State, shift: Shift, member_id: Str, answer: Mark) {
  current.answers.put((shift.number(), member_id), Private(member_id, answer))
}

test "only a captain can set someone else's name" {
  expect is_allowed("ann", current => current.names.put("ann", "Ann"))
  expect not is_allowed("bo", current => current.names.put("ann", "Ann"))
  expect is_allowed("bo", Role.captain.rank(), current => current.names.put("ann", "Ann"))
}

test "nobody can change someone else's answer" {
  role = each(Role.all).rank()
  tonight: (Int, Text) = (night_of(2).number(), "ann")
  expect is_allowed("ann", role, current => set_answer(edit current, night_of(2), "ann", :free))
  expect not is_allowed("bo", role, current => set_answer(edit current, day_of(3), "ann", :free))
  expect not is_allowed("bo", role, current => current.answers.remove(tonight))
  expect not is_allowed("ann", role, current => current.answers.put(tonight, Private("bo", :free)))
}

test "a shift that's over can't be marked or accepted" {
  expect not is_allowed("ann", current => set_answer(edit current, day_of(2), "ann", :free))
}
