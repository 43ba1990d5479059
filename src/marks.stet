// A member's own marks.
import calls
import time { Date }
import server/backend { Tx, Now, User }
import server/private_rows { Private }
import ../share/answers { Mark }
import ../share/shifts { Shift, shifts_of_week, week_to_show }
import ./access
import ./state { current_shift, State }

pub data MyShift { shift: Shift, mark: Mark? }
pub data MyWeek { current: Shift, monday: Date, shifts: List<MyShift> }

export query week(user: User, db: State, now: Now, wanted: Date?) -> MyWeek {
  current = current_shift(now)
  monday = week_to_show(wanted, current)
  shifts = shifts_of_week(monday)
    .map(shift => { MyShift { shift, mark: access.own_answer(db, user, shift) } })

  MyWeek { current, monday, shifts }
}

export mutation set(edit db: State, edit tx: Tx, shift: Shift, mark: Mark) {
  check_open(shift, current_shift(tx.now))
  db.answers.put((shift.number(), tx.user_id), Private(tx.user_id, mark))
}

pub fn check_open(shift: Shift, current: Shift) {
  if shift.is_over(current) { fail calls.invalid("That shift is already over.") }
  if shift.is_too_far_ahead(current) {
    fail calls.invalid("That's too far ahead. You can mark this week and the next three.")
  }
}
