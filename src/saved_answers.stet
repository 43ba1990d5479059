// The only ways to the table of answers. main.stet limits who may read one and who may use
// `put_answer`, and the others give nothing back, so don't add one that does.
part of state

// The answer that counts, for a shift that isn't over.
pub fn State.answer_of(self, member_id: Str, shift: Shift) -> Answer? {
  spec by_hand = @hand_answer_of(member_id, shift)
  claim if @is_away(member_id, shift) {
    result == some(Answer.impossible)
  } else if by_hand is not none {
    result == by_hand
  } else if @usual_week_of(member_id) is some(week)
      and (shift.date <= week.through or week.marks[shift.slot()] == some(Mark.impossible)) {
    result?.mark == week.marks[shift.slot()]
      and result is not some(:accepted | :declined | :offered)
  } else {
    result is none
  }

  if @is_away(member_id, shift) { return :impossible }
  if @hand_answer_of(member_id, shift) is some(answer) { return answer }
  after_marking(none, try (try @usual_week_of(member_id)).mark_for(shift))
}

pub fn State.hand_answer_of(self, member_id: Str, shift: Shift) -> Answer? {
  spec saved = @answers.row((shift.number(), member_id))
  claim every answer: Answer {
    (result == some(answer)) == (saved == some(Private(member_id, answer)))
  }

  stored = try @answers.get((shift.number(), member_id))
  stored.read(private_rows.read_as(member_id))
}

pub fn State.put_answer(edit self, member_id: Str, shift: Shift, answer: Answer) {
  @answers.put((shift.number(), member_id), Private(member_id, answer))
}

// Refuses unless whoever is making the change may mark this shift, or reply about it.
pub fn State.check_can_answer(self, tx: saved_state.Tx, shift: Shift) {
  claim succeeds == @can_answer(tx, shift)

  @brigade.check_open(shift, tx.now)
  if @is_away(tx.user_id, shift) {
    fail calls.invalid("You're away then. Cancel those dates first.")
  }
}

pub spec fn State.can_answer(self, tx: saved_state.Tx, shift: Shift) -> Bool {
  shift.is_open(@brigade.current_shift(tx.now)) and not @is_away(tx.user_id, shift)
}

// Saves an answer for whoever is making the change.
pub fn State.save_answer(edit self, tx: saved_state.Tx, shift: Shift, answer: Answer) {
  claim succeeds == (old self).can_answer(tx, shift)
  claim if succeeds { @answer_of(tx.user_id, shift) == some(answer) }
  claim if succeeds { @hand_answer_of(tx.user_id, shift) == some(answer) }
  claim if succeeds { @changed_only(old self, tx.user_id, [shift]) }

  @check_can_answer(tx, shift)
  @put_answer(tx.user_id, shift, answer)
}

// The member's answers for every other shift are as they were `before`.
pub spec fn State.changed_only(self, before: State, member_id: Str, shifts: [Shift]) -> Bool {
  every other: Shift { shifts.has(other) or @is_as_before(before, member_id, other) }
}

// The same answer counts, and any hand mark beneath a spell is the same too.
pub spec fn State.is_as_before(self, before: State, member_id: Str, shift: Shift) -> Bool {
  @answer_of(member_id, shift) == before.answer_of(member_id, shift)
    and @hand_answer_of(member_id, shift) == before.hand_answer_of(member_id, shift)
}

pub fn State.save_marks(edit self, tx: saved_state.Tx, marks: [(Shift, Mark)]) {
  claim accepts_nothing(old @answers, @answers)
  claim if succeeds {
    @changed_only(old self, tx.user_id, marks.map(pair => pair.0))
  }

  for (shift, mark) in marks {
    invariant @changed_only(old self, tx.user_id, marks.map(pair => pair.0))
    invariant @brigade == old @brigade and accepts_nothing(old @answers, @answers)
    invariant every key: (Int, Text) {
      if key.0 < @brigade.current_shift(tx.now).number() {
        @answers.row(key) == (old @answers).row(key)
      }
    }

    answer = after_marking(none, mark)
    prove every id: Text { Private(tx.user_id, answer) != Private(id, Answer.accepted) }
    @save_answer(tx, shift, answer)
  }
}

// Declines these shifts, for whoever is making the change.
pub fn State.back_out(edit self, tx: saved_state.Tx, shifts: [Shift]) {
  claim identical(self, State { ..old self, answers: @answers })
  claim accepts_nothing(old @answers, @answers)
  claim if every shift in shifts { (old self).can_answer(tx, shift) } { succeeds }
  claim if succeeds { @has_declined_just(old self, tx.user_id, shifts) }

  for done, shift in shifts {
    invariant identical(self, State { ..old self, answers: @answers })
    invariant accepts_nothing(old @answers, @answers)
    invariant @has_declined_just(old self, tx.user_id, shifts[..done])

    @save_answer(tx, shift, :declined)
  }
}

pub spec fn State.has_declined_just(self, before: State, member_id: Str, shifts: [Shift]) -> Bool {
  every shift: Shift {
    @hand_answer_of(member_id, shift)
      == if shifts.has(shift) {
        some(Answer.declined)
      } else {
        before.hand_answer_of(member_id, shift)
      }
  }
}

spec fn accepts_nothing(before: Answers, after: Answers) -> Bool {
  every key: (Int, Text) {
    identical(after.row(key), before.row(key))
      or after.row(key) != some(Private(key.1, Answer.accepted))
  }
}

pub fn State.forget_old_answers(edit self, now: Moment) {
  _ = @answers.remove_range(:before(oldest_kept(@brigade.current_shift(now))))
}

pub fn State.forget_leaver(edit self, tx: saved_state.Tx, member_id: Str) {
  require tx.members.get(member_id)?.disabled == true
  claim every key: (Int, Text) {
    @answers.row(key) == if key.1 == member_id { none } else { (old @answers).row(key) }
  }

  for key in @answers.all().keys() {
    if key.1 == member_id { @answers.remove(key) }
  }

  @usual_weeks.remove(member_id)
  @spells.remove(member_id)
}
