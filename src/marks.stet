// A member's own marks.
import calls
import time { Date }
import server/backend { Tx, Now, User }
import ../share/shifts { Shift, open_weeks, shifts_of_week, week_to_show }
import ./access
import ./answers { Answer, Mark, after_marking }
import ./state { State }

pub type Source = away | hand | usual

// A blank has no mark and no source.
pub data MyShift { shift: Shift, mark: Mark?, source: Source?, is_accepted: Bool }

// `can_copy` says that the week before has a mark to copy to a shift that's still blank in this
// one.
pub data MyWeek { current: Shift, monday: Date, shifts: List<MyShift>, can_copy: Bool }

export query week(user: User, db: State, now: Now, wanted: Date?) -> MyWeek {
  claim succeeds and every mine in result.shifts {
    answer = if mine.shift.is_over(db.brigade.current_shift(now)) {
      db.hand_answer_of(user.id, mine.shift)
    } else {
      db.answer_of(user.id, mine.shift)
    }

    mine.mark == answer?.mark and mine.is_accepted == (answer == some(Answer.accepted))
  }

  current = db.brigade.current_shift(now)
  monday = week_to_show(wanted, current)
  shifts = shifts_of_week(monday).map(shift => my_shift(db, user, shift, current))
  can_copy = not last_weeks_marks(db, user, monday, current).is_empty()
  MyWeek { current, monday, shifts, can_copy }
}

fn my_shift(db: State, user: User, shift: Shift, current: Shift) -> MyShift {
  by_hand = access.own_hand_answer(db, user, shift)
  answer = if shift.is_over(current) { by_hand } else { access.own_answer(db, user, shift) }
  is_away =
    not shift.is_over(current) and access.own_spells(db, user).any(spell => spell.dates.has(shift))
  source: Source = if is_away { :away } else if by_hand is none { :usual } else { :hand }
  MyShift {
    shift,
    mark: answer?.mark,
    source: answer.map(_ => source),
    is_accepted: answer == :accepted,
  }
}

export mutation set(user: User, edit db: State, edit tx: Tx, shift: Shift, mark: Mark) {
  claim succeeds == (old db).can_answer(old tx, shift)
  claim if succeeds { db.answer_of(tx.user_id, shift)?.mark == mark }
  claim if succeeds { db.hand_answer_of(tx.user_id, shift)?.mark == mark }
  claim if succeeds { db.hand_answer_of(tx.user_id, shift) != some(Answer.offered) }
  claim if succeeds { db.changed_only(old db, tx.user_id, [shift]) }

  // A mark never replies for its member, and marking "in a pinch" again doesn't undo their reply.
  claim if succeeds {
    every reply in [Answer.accepted, Answer.declined] {
      (db.answer_of(tx.user_id, shift) == some(reply))
        == (mark is :pinch and (old db).answer_of(user.id, shift) == some(reply))
    }
  }

  db.save_answer(tx, shift, after_marking(access.own_answer(db, user, shift), mark))
}

// This and `copy_last_week` only fill blanks, so a screen that's out of date can't undo a mark.
export mutation set_the_rest(user: User, edit db: State, edit tx: Tx, monday: Date, mark: Mark) {
  claim if succeeds and user.id == tx.user_id { keeps_answers(old db, db, user.id) }

  current = db.brigade.current_shift(tx.now)
  check_week_open(monday, current)
  blanks = blank_shifts(db, user, monday, current)
  db.save_marks(tx, blanks.map(shift => (shift, mark)))
}

export mutation copy_last_week(user: User, edit db: State, edit tx: Tx, monday: Date) {
  claim if succeeds and user.id == tx.user_id { keeps_answers(old db, db, user.id) }

  // Answering an appeal never counts a member for another shift.
  claim if succeeds and user.id == tx.user_id {
    every shift: Shift {
      db.is_as_before(old db, user.id, shift) or has_chosen(old db, user.id, shift.a_week_earlier())
    }
  }

  current = db.brigade.current_shift(tx.now)
  check_week_open(monday, current)
  copies = last_weeks_marks(db, user, monday, current)
  db.save_marks(tx, copies)
}

// Whatever the member had said, such as "impossible", still stands. In a real call `user` is
// whoever is making the change, but the prover doesn't know that, so the claims say so.
spec fn keeps_answers(before: State, after: State, member_id: Str) -> Bool {
  every shift: Shift {
    before.answer_of(member_id, shift) is none or after.is_as_before(before, member_id, shift)
  }
}

// The member gave the shift a mark by hand, and not by answering an appeal.
spec fn has_chosen(db: State, member_id: Str, shift: Shift) -> Bool {
  db.hand_answer_of(member_id, shift) is not none | some(:offered)
}

// Each blank shift of a week, with the mark that `user` chose for it the week before.
fn last_weeks_marks(db: State, user: User, monday: Date, current: Shift) -> List<(Shift, Mark)> {
  claim every pair in result { db.answer_of(user.id, pair.0) is none }
  claim every pair in result { has_chosen(db, user.id, pair.0.a_week_earlier()) }

  blank_shifts(db, user, monday, current).filter_map(shift => {
    answer = try access.own_hand_answer(db, user, shift.a_week_earlier())
    if answer is :offered { none } else { (shift, answer.mark) }
  })
}

// The shifts of a week that `user` could still mark, and that have no mark of any kind.
fn blank_shifts(db: State, user: User, monday: Date, current: Shift) -> List<Shift> {
  claim every shift in result { db.answer_of(user.id, shift) is none }

  shifts_of_week(monday).filter(shift => {
    not shift.is_over(current) and access.own_answer(db, user, shift) is none
  })
}

fn check_week_open(monday: Date, current: Shift) {
  if not open_weeks(current).has(monday) {
    fail calls.invalid("You can only mark this week and the next three.")
  }
}
