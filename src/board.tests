import calls { Edit }
import server/scenarios { TestClient, anonymous, wait }
import ../share/answers { Mark }
import ../share/shifts { day_of, night_of }
import ./main { play }
import ./people { id_of, invited }
import ./truck { SeatDetails, qualify, seat_named, with_usual_truck }
import ./marks

with scenarios

// The truck needs a driver, a crew leader and two firefighters. Ann can drive or lead, Bo can only
// drive, and Cy, Di and Ed are firefighters.
pub data Station {
  captain: TestClient,
  ann: TestClient,
  bo: TestClient,
  cy: TestClient,
  di: TestClient,
  ed: TestClient,
}

pub fn station() -> Station {
  captain = with_usual_truck()
  Station {
    ann: recruit(captain, "ann", ["Driver", "Crew leader"]),
    bo: recruit(captain, "bo", ["Driver"]),
    cy: recruit(captain, "cy", ["Firefighter"]),
    di: recruit(captain, "di", ["Firefighter"]),
    ed: recruit(captain, "ed", ["Firefighter"]),
    captain,
  }
}

fn recruit(captain: TestClient, name: Str, seats: [Str]) -> TestClient {
  (member, id) = invited(name)
  for seat in seats { qualify(captain, id, seat) }
  member
}

pub fn all_mark(members: [TestClient], shift: Shift, mark: Mark) {
  for member in members { member.send(Server.marks.set(shift, mark)) }
}

// What the captain is told of a shift, as in "covered" or "short: Driver, Firefighter".
pub fn Station.report(self, shift: Shift) -> Text {
  board = @captain.send(Server.board.week(shift.date))
  found = board.shifts.first_where(it => it.shift == shift) else panic("it isn't on the board")
  missing = found.seats.flat_map(seat => List.filled(seat.empty, seat.name))
  if missing.is_empty() {
    found.standing.name
  } else {
    "{found.standing.name}: {missing.join(", ")}"
  }
}

test "a shift is covered once a crew is free, and only that shift" {
  play(() => {
    crew = station()
    all_mark([crew.ann, crew.cy, crew.di, crew.ed], night_of(2), :free)
    expect crew.report(night_of(2)) == "short: Crew leader"
    all_mark([crew.bo], night_of(2), :free)
    expect crew.report(night_of(2)) == "covered"
    for shift in [day_of(2), day_of(3), night_of(9)] {
      expect crew.report(shift) == "short: Driver, Crew leader, Firefighter, Firefighter"
    }

    all_mark([crew.cy, crew.di], night_of(2), each(:pinch, :impossible))
    expect crew.report(night_of(2)) == "short: Firefighter"
  })
}

test "cover follows the truck, and who is still in the brigade" {
  play(() => {
    crew = station()
    all_mark([crew.ann, crew.bo, crew.cy, crew.di], day_of(4), :free)
    crew.captain.send(Server.people.remove(id_of(crew.captain, "di")))
    expect crew.report(day_of(4)) == "short: Firefighter"
    seat = seat_named(crew.captain, "Firefighter")
    fewer = Edit.of(seat.details, SeatDetails { ..seat.details, places: 1 })
    _ = crew.captain.send(Server.truck.change_seat(seat.id, fewer))
    expect crew.report(day_of(4)) == "covered"
  })
}

test "nothing is said of a shift that's over" {
  play(() => {
    crew = station()
    wait(9h)
    expect crew.report(day_of(1)) == "over" and crew.report(night_of(1)).starts_with("short")
  })
}

test "only a captain sees the gaps" {
  play(() => {
    expect station().ann.send(Server.board.week(none)) fails e and e.kind is :forbidden
    expect anonymous().send(Server.board.week(none)) fails e and e.kind is :signed_out
  })
}
