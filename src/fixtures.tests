// The brigades that scenes start from.
import server/scenarios { TestClient, kill, start, wait }
import ../share/shifts { Shift, day_of, night_of }
import ./appeals
import ./helpers {
  all_mark, as_captain, covered, disqualify, id_of, inbox_of, joined, qualify, signed_in, usually,
}
import ./marks
import ./people
import ./requests
import ./truck { SeatDetails }

// ## The usual truck

// Returns the captain of a truck with a driver, a crew leader and two firefighters.
pub fn with_usual_truck() -> TestClient {
  captain = as_captain()
  captain.send(Server.truck.add_usual_seats())
  captain
}

// The truck needs a driver, a crew leader and two firefighters. Ann can drive or lead, Bo can only
// drive, and Cy, Di and Ed are firefighters.
pub data Station {
  captain: TestClient,
  ann: TestClient,
  bo: TestClient,
  cy: TestClient,
  di: TestClient,
  ed: TestClient,
}

pub fn station() -> Station {
  captain = with_usual_truck()
  Station {
    ann: recruit(captain, "ann", ["Driver", "Crew leader"]),
    bo: recruit(captain, "bo", ["Driver"]),
    cy: recruit(captain, "cy", ["Firefighter"]),
    di: recruit(captain, "di", ["Firefighter"]),
    ed: recruit(captain, "ed", ["Firefighter"]),
    captain,
  }
}

pub fn recruit(captain: TestClient, name: Str, seats: [Str]) -> TestClient {
  member = joined(name)
  for seat in seats { qualify(captain, name, seat) }
  member
}

// Tuesday night has a driver and a leader, and lacks one firefighter. Di and Ed could, in a pinch.
pub fn one_short() -> Station {
  crew = station()
  all_mark([crew.ann, crew.bo, crew.cy], night_of(2), :free)
  all_mark([crew.di, crew.ed], night_of(2), :pinch)
  crew
}

// ## One place

// The truck has one place, for a driver. Ann, Bo and Fay can drive, and Cy can't.
pub data Drivers {
  captain: TestClient,
  ann: TestClient,
  bo: TestClient,
  cy: TestClient,
  fay: TestClient,
}

pub fn three_drivers() -> Drivers {
  captain = as_captain()
  (ann, bo, cy, fay) = (joined("Ann"), joined("Bo"), joined("Cy"), joined("Fay"))
  captain.send(Server.truck.add_seat(SeatDetails { name: "Driver" }))
  for name in ["Ann", "Bo", "Fay"] { qualify(captain, name, "Driver") }
  Drivers { captain, ann, bo, cy, fay }
}

pub fn Drivers.id(self, name: Str) -> Text { id_of(@captain, name) }

// Only Ann and Bo can take the truck's one place.
pub fn two_drivers() -> Drivers {
  crew = three_drivers()
  disqualify(crew.captain, "Fay", "Driver")
  crew
}

// Usually Ann is free on Tuesday's day, could do its night in a pinch, and can't do Wednesday's
// day.
pub fn with_usual_week() -> Drivers {
  crew = two_drivers()
  usually(crew.ann, day_of(2), :free)
  usually(crew.ann, night_of(2), :pinch)
  usually(crew.ann, day_of(3), :impossible)
  crew
}

// Ann covers Saturday's day and, by accepting a request, its night. Bo covers Sunday's day.
pub fn covered_weekend() -> Drivers {
  crew = three_drivers()
  crew.ann.send(Server.marks.set(day_of(6), :free))
  crew.ann.send(Server.marks.set(night_of(6), :pinch))
  crew.ann.send(Server.requests.reply(night_of(6), :accept))
  crew.bo.send(Server.marks.set(day_of(7), :free))
  expect covered(crew.captain) == [day_of(6), night_of(6), day_of(7)]
  crew
}

// Brings her back to the covered weekend, once she has been removed.
pub fn expect_ann_to_start_afresh(crew: Drivers) {
  crew.captain.send(Server.people.bring_back(crew.id("Ann")))
  qualify(crew.captain, "Ann", "Driver")
  expect covered(crew.captain) == [day_of(7)]
  ann = signed_in("Ann")
  expect ann.send(Server.marks.week(none)).shifts.all(it => it.mark is none)
  expect inbox_of(ann) == requests.Inbox { waiting: [], accepted: [], declined: [] }
}

// A session doesn't last for weeks unused, so everyone signs in again.
pub fn Drivers.skip_weeks(edit self, weeks: Int) {
  kill()
  wait(weeks * 7 * 24h)
  start([])
  (ann, bo, cy, fay) = (signed_in("Ann"), signed_in("Bo"), signed_in("Cy"), signed_in("Fay"))
  self = Drivers { captain: as_captain(), ann, bo, cy, fay }
}

// ## Two seats

// The truck needs a driver and then a firefighter. Ann can be either, Bo can drive, Cy is a
// firefighter, and Di and the captain are neither.
pub data SmallCrew {
  captain: TestClient,
  ann: TestClient,
  bo: TestClient,
  cy: TestClient,
  di: TestClient,
}

pub fn small_crew() -> SmallCrew {
  captain = as_captain()
  (ann, bo, cy, di) = (joined("Ann"), joined("Bo"), joined("Cy"), joined("Di"))
  for name in ["Driver", "Firefighter"] {
    captain.send(Server.truck.add_seat(SeatDetails { name }))
  }

  for name in ["Ann", "Bo"] { qualify(captain, name, "Driver") }
  for name in ["Ann", "Cy"] { qualify(captain, name, "Firefighter") }
  SmallCrew { captain, ann, bo, cy, di }
}

pub fn SmallCrew.appeal(self, shift: Shift = night_of(2)) {
  @captain.send(Server.appeals.make(shift))
}
