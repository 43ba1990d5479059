// A member's own usual week, which stands in for the marks that they haven't made by hand.
import calls
import time { Date }
import server/backend { Now, Tx, User }
import ../share/shifts { Slot }
import ./access
import ./answers { Mark }
import ./state { State }

// `marks` is by slot.
pub data MyUsualWeek { marks: [Mark?; 14], through: Date, has_run_out: Bool }

export query mine(user: User, db: State, now: Now) -> MyUsualWeek? {
  week = try access.own_usual_week(db, user)
  has_run_out = week.through < db.brigade.current_shift(now).date
  MyUsualWeek { marks: week.marks, through: week.through, has_run_out }
}

// This changes one shift, so a screen that's out of date can't undo a change to another.
export mutation set(user: User, edit db: State, edit tx: Tx, slot: Slot, mark: Mark?) {
  spec before = (old db).usual_week_of(user.id)?.marks else blank_week
  claim succeeds and any marks: [Mark?; 14] {
    db.has_saved_usual(old db, tx, marks) and every at in 0..14 {
      marks[at] == if at == slot { mark } else { before[at] }
    }
  }

  var marks = access.own_usual_week(db, user)?.marks else blank_week
  marks[slot] = mark
  db.save_usual_week(tx, marks)
}

// "Still right".
export mutation renew(user: User, edit db: State, edit tx: Tx) {
  claim if (old db).usual_week_of(user.id) is some(saved) {
    succeeds and db.has_saved_usual(old db, tx, saved.marks)
  }

  week = access.own_usual_week(db, user) else fail calls.invalid("You have no usual week.")
  db.save_usual_week(tx, week.marks)
}

export mutation clear(edit db: State, edit tx: Tx) {
  claim succeeds and db.has_saved_usual(old db, tx, [none; 14])

  db.save_usual_week(tx, blank_week)
}

const blank_week: [Mark?; 14] = [none; 14]
