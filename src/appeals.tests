import calls { Seen }
import server/scenarios { TestClient, anonymous, kill, start, stored_rows, wait }
import ../share/shifts { day_of, march, night_of, open_weeks }
import ./account { as_captain, joined }
import ./board { all_mark }
import ./main { play }
import ./people { id_of, invited }
import ./truck { Qualification, SeatDetails, qualify, seat_named }
import ./usual { in_2027 }
import ./privacy

with scenarios

// The truck needs a driver and then a firefighter. Ann can be either, Bo can drive, Cy is a
// firefighter, and Di and the captain are neither.
pub data SmallCrew {
  captain: TestClient,
  ann: TestClient,
  bo: TestClient,
  cy: TestClient,
  di: TestClient,
}

pub fn small_crew() -> SmallCrew {
  captain = as_captain()
  (ann, bo, cy, di) = (joined("Ann"), joined("Bo"), joined("Cy"), joined("Di"))
  for name in ["Driver", "Firefighter"] {
    captain.send(Server.truck.add_seat(SeatDetails { name }))
  }

  for name in ["Ann", "Bo"] { qualify(captain, id_of(captain, name), "Driver") }
  for name in ["Ann", "Cy"] { qualify(captain, id_of(captain, name), "Firefighter") }
  SmallCrew { captain, ann, bo, cy, di }
}

pub fn SmallCrew.appeal(self, shift: Shift = night_of(2)) {
  @captain.send(Server.appeals.make(shift))
}

// The shifts of all four weeks that have an appeal on the board.
pub fn SmallCrew.on_board(self) -> List<Shift> {
  open_weeks(@captain.send(Server.board.week(none)).current)
    .flat_map(monday => @captain.send(Server.board.week(monday)).shifts)
    .filter(it => it.has_appeal)
    .map(it => it.shift)
}

// The seats that Tuesday night lacks.
fn SmallCrew.lacking(self) -> List<Text> {
  tuesday_night = @captain.send(Server.board.week(none)).shifts[3]
  tuesday_night.seats.filter(seat => seat.empty > 0).map(seat => seat.name)
}

// ## Making and ending one

test "an appeal is on the board for just its shift, and changes no mark, gap or log" {
  play(() => {
    crew = small_crew()
    log = crew.di.send(Server.privacy.log(none))
    crew.appeal()
    expect crew.on_board() == [night_of(2)] and crew.lacking() == ["Driver", "Firefighter"]
    expect stored_rows("answers").is_empty()
    crew.captain.send(Server.appeals.end(night_of(2)))
    expect crew.on_board().is_empty() and crew.di.send(Server.privacy.log(none)) == log
  })
}

test "making an appeal twice or ending it twice changes nothing, and any captain can end it" {
  play(() => {
    crew = small_crew()
    for day in [2, 2, 3] { crew.appeal(shift: night_of(day)) }
    kill()
    start([])
    expect crew.on_board() == [night_of(2), night_of(3)]
    (second, _) = invited("Eve", :captain)
    for _ in 0..2 {
      second.send(Server.appeals.end(night_of(2)))
      expect crew.on_board() == [night_of(3)]
    }
  })
}

test "only a captain can make or end an appeal" {
  play(() => {
    crew = small_crew()
    crew.appeal()
    for call in [Server.appeals.make(night_of(3)), Server.appeals.end(night_of(2))] {
      expect crew.bo.send(call) fails e and e.kind is :forbidden
      expect anonymous().send(call) fails e and e.kind is :signed_out
    }

    expect crew.on_board() == [night_of(2)]
  })
}

test "an appeal is refused unless its shift is open and short, and the truck has seats" {
  play(() => {
    crew = small_crew()
    last_night = Shift { date: in_2027(2, 28), watch: :night }
    expect crew.appeal(shift: last_night) fails e and e.message == "That shift is already over."
    expect crew.appeal(shift: day_of(29)) fails e and e.message.contains("too far ahead")
    all_mark([crew.bo, crew.cy], night_of(2), :free)
    expect crew.appeal() fails e and e.message == "That shift is already covered."
    for shift in [day_of(1), night_of(28)] { crew.appeal(shift: shift) }
    expect crew.on_board() == [day_of(1), night_of(28)]

    for seat in crew.captain.send(Server.truck.list()) {
      crew.captain.send(Server.truck.remove_seat(Seen.of(seat)))
    }

    expect crew.appeal() fails e and e.message == "The truck has no seats to fill."
    expect stored_rows("appeals").size == 2
  })
}

test "the board hides an appeal while its shift is covered, and it can still be ended" {
  play(() => {
    (crew, is_ended) = (small_crew(), each(true, false))
    crew.appeal()
    all_mark([crew.bo, crew.cy], night_of(2), :free)
    expect crew.on_board().is_empty()
    if is_ended { crew.captain.send(Server.appeals.end(night_of(2))) }
    all_mark([crew.cy], night_of(2), :impossible)
    expect crew.on_board().is_empty() == is_ended
  })
}

test "an appeal leaves the board with its shift, and is deleted with that shift's answers" {
  play(() => {
    crew = small_crew()
    for shift in [night_of(7), day_of(8)] { crew.appeal(shift: shift) }
    wait(6 * 24h + 10h)
    expect crew.on_board() == [night_of(7), day_of(8)]
    wait(24h)
    expect crew.on_board().is_empty()
    wait(8 * 24h)
    expect stored_rows("appeals").size == 1
    wait(7 * 24h)
    expect stored_rows("appeals").is_empty()
  })
}
