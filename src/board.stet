// The captain's view of a week, which says how each shift stands and never who is available.
import time { Date }
import server/backend { Now, Staff }
import ../share/shifts { Shift, is_in_week, shifts_of_week, week_to_show }
import ./access
import ./state { State }

pub type Standing = over | covered | short

// This leaves out which skills would help, since that can show who is sitting in a seat.
pub data SeatCover { key name: Text, places: Int, empty: Size }

// A shift that's over has no seats, since today's truck would tell its story wrongly. Only a
// short one shows its appeal.
pub data BoardShift { shift: Shift, standing: Standing, seats: List<SeatCover>, has_appeal: Bool }
pub data Board { current: Shift, monday: Date, has_seats: Bool, shifts: List<BoardShift> }

export query week(_: Staff, db: State, now: Now, wanted: Date?) -> Board {
  claim succeeds and result.current == db.brigade.current_shift(now)
  claim succeeds and every listed in result.shifts { is_true(db, listed, result.current) }

  // No shift of the week is left off the board.
  claim succeeds and every shift: Shift {
    if is_in_week(shift.date, result.monday) and result.monday.plus_days(6) is not none {
      result.shifts.any(listed => listed.shift == shift)
    }
  }

  current = db.brigade.current_shift(now)
  monday = week_to_show(wanted, current)
  shifts = shifts_of_week(monday).map(shift => describe(db, shift, current))
  Board { current, monday, has_seats: not db.truck.is_empty(), shifts }
}

spec fn is_true(db: State, listed: BoardShift, current: Shift) -> Bool {
  BoardShift { shift, standing, seats, has_appeal } = listed
  if shift.is_over(current) {
    return standing is :over and seats.is_empty() and not has_appeal
  }

  standing == (if access.has_crew(db, shift) { Standing.covered } else { Standing.short })
    and has_appeal == (standing is :short and db.has_appeal(shift))
    and access.are_gaps(db, shift, seats.map(seat => seat.empty))
    and every at, seat in seats {
      seat.name == db.truck[at].name and seat.places == db.truck[at].places
    }
}

fn describe(db: State, shift: Shift, current: Shift) -> BoardShift {
  claim result.shift == shift and is_true(db, result, current)

  if shift.is_over(current) {
    return BoardShift { shift, standing: :over, seats: [], has_appeal: false }
  }

  cover = access.cover(db, shift)
  seats = List.filled_by(db.truck.size, at => SeatCover {
    name: db.truck[at].name,
    places: db.truck[at].places,
    empty: cover.empty[at],
  })

  standing: Standing = if cover.is_covered { :covered } else { :short }
  BoardShift { shift, standing, seats, has_appeal: standing is :short and db.has_appeal(shift) }
}
