// The captain's view of a week, which says how each shift stands and never who is available.
import time { Date }
import server/backend { Now, Staff }
import ../share/shifts { Shift, shifts_of_week, week_to_show }
import ./access
import ./state { State }

pub type Standing = over | covered | short

// See `Cover` for what `is_wanted` means.
pub data SeatCover { key name: Text, places: Int, empty: Size, is_wanted: Bool }

// A shift that's over has no seats, since today's truck would tell its story wrongly.
pub data BoardShift { shift: Shift, standing: Standing, seats: List<SeatCover> }
pub data Board { current: Shift, monday: Date, has_seats: Bool, shifts: List<BoardShift> }

export query week(_: Staff, db: State, now: Now, wanted: Date?) -> Board {
  current = db.brigade.current_shift(now)
  monday = week_to_show(wanted, current)
  shifts = shifts_of_week(monday).map(shift => describe(db, shift, current))
  Board { current, monday, has_seats: not db.truck.is_empty(), shifts }
}

fn describe(db: State, shift: Shift, current: Shift) -> BoardShift {
  claim (result.standing is :covered) == (not shift.is_over(current) and access.has_crew(db, shift))
  claim if not shift.is_over(current) {
    access.are_gaps(db, shift, result.seats.map(seat => seat.empty))
      and every at, seat in result.seats {
        seat.name == db.truck[at].name
          and seat.places == db.truck[at].places
          and seat.is_wanted == access.is_wanted(db, shift, at)
      }
  }

  if shift.is_over(current) { return BoardShift { shift, standing: :over, seats: [] } }
  cover = access.cover(db, shift)
  seats = List.filled_by(db.truck.size, at => SeatCover {
    name: db.truck[at].name,
    places: db.truck[at].places,
    empty: cover.empty[at],
    is_wanted: cover.wanted[at],
  })

  BoardShift { shift, standing: if cover.is_covered { :covered } else { :short }, seats }
}
