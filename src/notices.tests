import calls { Edit, Seen }
import tasks
import test_tabs { css }
import server/scenarios { TestClient, anonymous, becomes_true, checkpoint, start, wait }
import ./fixtures { Drivers, three_drivers }
import ./helpers {
  as_captain, disqualify, invited, joins, mailed_code, qualify, seat_named, send_invitation,
  signed_in, ticking,
}
import ./main { play }
import ./people
import ./privacy
import ./reset
import ./roles { Role }
import ./truck { ListedSeat, SeatDetails }

with scenarios

// The three drivers, with the notice that Ann got as the first of them dismissed.
fn settled() -> Drivers {
  crew = three_drivers()
  for notice in crew.ann.send(Server.notices.mine()) {
    crew.ann.send(Server.notices.dismiss(notice.id))
  }

  crew
}

// Everyone's notices, as in "Ann: Driver".
fn all_notices(crew: Drivers) -> List<Text> {
  active = crew.captain.send(Server.people.list()).filter(it => it.standing is :active)
  active.flat_map(person => {
    signed_in(person.name).send(Server.notices.mine()).map(it => "{person.name}: {it.seat}")
  })
}

fn warned_seats(member: TestClient) -> List<Text> {
  member.send(Server.privacy.my_seats()).filter(it => it.gives_me_away).map(it => it.name)
}

test "a notice outlasts the change, the seat and its member's removal" {
  play(() => {
    crew = settled()
    crew.captain.send(Server.truck.add_seat(SeatDetails { name: "Medic" }))
    qualify(crew.captain, "Ann", "Medic")
    medic = seat_named(crew.captain, "Medic")
    renaming = Edit.of(medic.details, SeatDetails { name: "Pump" })
    _ = crew.captain.send(Server.truck.change_seat(medic.id, renaming))
    crew.captain.send(Server.truck.remove_seat(Seen.of(seat_named(crew.captain, "Pump"))))
    expect all_notices(crew) == ["Ann: Medic"]

    id = crew.ann.send(Server.notices.mine())[0].id
    crew.captain.send(Server.people.remove(crew.id("Ann")))
    crew.captain.send(Server.people.bring_back(crew.id("Ann")))
    for other in [copy crew.captain, copy crew.bo] { other.send(Server.notices.dismiss(id)) }
    expect all_notices(crew) == ["Ann: Medic"]
  })
}

test "making the other driver a captain gives a notice, each time that it changes his role" {
  play(() => {
    crew = settled()
    disqualify(crew.captain, "Fay", "Driver")
    for role in [Role.captain, :captain, :member] {
      crew.captain.send(Server.people.set_role(crew.id("Bo"), role))
      expect all_notices(crew) == ["Ann: Driver"]
    }

    crew.captain.send(Server.people.set_role(crew.id("Bo"), :captain))
    expect all_notices(crew) == ["Ann: Driver", "Ann: Driver"]
  })
}

test "removing the other driver gives a notice" {
  play(() => {
    crew = settled()
    disqualify(crew.captain, "Bo", "Driver")
    crew.captain.send(Server.people.remove(crew.id("Fay")))
    expect all_notices(crew) == ["Ann: Driver"]
  })
}

test "there's no notice for the captain who made the change, or for anyone who hasn't joined" {
  play(() => {
    crew = settled()
    for name in ["Medic", "Pump"] {
      crew.captain.send(Server.truck.add_seat(SeatDetails { name }))
    }

    qualify(crew.captain, "Captain", "Medic")
    code = send_invitation(crew.captain, "Gus")
    qualify(crew.captain, "Gus", "Pump")
    expect joins(code)
    expect warned_seats(crew.captain) == ["Medic"] and warned_seats(signed_in("gus")) == ["Pump"]

    // Nor do warnings that stand give one, at a start or at the next change.
    start([])
    qualify(crew.captain, "Cy", "Driver")
    expect all_notices(crew) == []
  })
}

test "two captains who each take a driver off at once give the last one a single notice" {
  play(() => {
    crew = settled()
    crew.captain.send(Server.people.set_role(crew.id("Cy"), :captain))
    seat_id = seat_named(crew.captain, "Driver").id
    changes = [(copy crew.captain, crew.id("Bo")), (copy crew.cy, crew.id("Fay"))]
    simulate(only: [], () => {
      _ = tasks.map_index(2, i => changes[i].0.send(ticking(seat_id, changes[i].1, false)))
      expect crew.ann.send(Server.notices.count()) == 1
    })
  })
}

// ## Through the page

const privacy_count = "a[href='/privacy'] .count"

// The captain takes Bo off the seat, Fay an hour later, and puts both back an hour after that.
fn single_out_ann(crew: Drivers) {
  before = all_notices(crew)
  disqualify(crew.captain, "Bo", "Driver")
  expect all_notices(crew) == before
  wait(1h)
  disqualify(crew.captain, "Fay", "Driver")
  wait(1h)
  for name in ["Bo", "Fay"] { qualify(crew.captain, name, "Driver") }
}

test "a member has a notice for each time that they were singled out, and dismisses the older"
    with test_tabs {
  play(() => {
    (crew, since) = (settled(), checkpoint())
    single_out_ann(crew)
    start([])
    tab = crew.ann.open_tab("/privacy")
    expect tab.texts(css(privacy_count)) == ["1"] and not tab.is_visible("Easy to guess")
    expect tab.texts(css("main h2"))[0] == "Notices"
    expect tab.texts(css(".notices b")) == ["A change made you easy to guess as Driver"]
    expect tab.has_text(css(".notices li"), "A captain may have been able to tell")
    tab.close()

    single_out_ann(crew)
    again = crew.ann.open_tab("/requests")
    expect again.texts(css(privacy_count)) == ["2"]
    again.visit("/privacy")
    expect again.texts(css(".when")) == ["Mar 1, 2027, 12:00 PM", "Mar 1, 2027, 10:00 AM"]
    again.click("Dismiss: Driver, Mar 1, 2027, 10:00 AM")
    expect again.texts(css(".when")) == ["Mar 1, 2027, 12:00 PM"]
    expect again.texts(css(privacy_count)) == ["1"]
    again.click("Dismiss: Driver, Mar 1, 2027, 12:00 PM")
    expect again.count(css(privacy_count)) == 0 and not again.is_visible("Notices")
    expect since.outgoing_calls("MAIL").is_empty()
  })
}

test "a notice reaches a screen that's open, and its seat can't turn it back to front"
    with test_tabs {
  play(() => {
    crew = settled()
    tab = crew.cy.open_tab("/privacy")
    crew.captain.send(Server.truck.add_seat(SeatDetails { name: "Spy\u{202e}" }))
    qualify(crew.captain, "Cy", "Spy\u{202e}")
    expect becomes_true(10s, () => tab.texts(css(privacy_count)) == ["1"])
    expect tab.texts(css(".notices b")) == ["A change made you easy to guess as Spy\u{fffd}"]
  })
}

// ## Any changes, against what the Privacy screens say before and after each

type Who = captain | ann | bo | cy | gus
type Position = Int where 0 <= it <= 2

type Step =
  | tick(Who, Position)
  | make(Who, Role)
  | remove(Who)
  | bring_back(Who)
  | invite_gus(Role)
  | withdraw_gus
  | gus_joins
  | add_seat
  | rename_and_resize(Position)
  | move_seat(Position)
  | remove_seat(Position)
  | dismiss_oldest(Who)

// `signed_in` has everyone who can sign in, and `owed` has the seats that their notices should
// name.
data Trial { signed_in: Map<Who, TestClient>, owed: Map<Who, List<Text>> = Map(), code: Text = "" }

fn Trial.seats(self) -> List<ListedSeat> { @signed_in[:captain].send(Server.truck.list()) }

fn Trial.id(self, who: Who) -> Text {
  everyone = @signed_in[:captain].send(Server.people.list())
  Text(everyone.first_where(it => it.name.lower_ascii() == who.name)?.id else "nobody")
}

// Who has "Easy to guess", with each seat's id and name.
fn Trial.warnings(self) -> List<(Who, Text, Text)> {
  var found = List<(Who, Text, Text)>()
  seats = @seats()
  for who, member in @signed_in {
    for mine in member.send(Server.privacy.my_seats()) {
      for seat in seats {
        if mine.gives_me_away and seat.details.name == mine.name {
          found.push((who, seat.id, mine.name))
        }
      }
    }
  }

  found
}

// Many of these are refused, or change nothing. `name` is one that no seat has.
fn Trial.take_step(edit self, by: TestClient, step: Step, name: Text) {
  seats = @seats()
  match step {
    :tick(who, at) => {
      seat = seats.get(at) else return
      _ = by.post_call(ticking(seat.id, @id(who), not seat.qualified.has(@id(who))))
    }
    :make(:captain, _) | :remove(:captain) => {}
    :make(who, role) => _ = by.post_call(Server.people.set_role(@id(who), role))
    :remove(who) => if by.post_call(Server.people.remove(@id(who))).status() == 200 {
      _ = @signed_in.swap_remove(who)
    }
    :bring_back(who) => _ = by.post_call(Server.people.bring_back(@id(who)))
    :invite_gus(role) => {
      wait(1h)  // since an address is only mailed so often
      since = checkpoint()
      if by.post_call(Server.people.invite("gus", "gus@example.com", role)).status() == 200 {
        @code = mailed_code("gus", since)
      }
    }
    :withdraw_gus => _ = by.post_call(Server.people.withdraw(@id(:gus)))
    :gus_joins => _ = anonymous().post_call(Server.reset.set_password(@code, "a-password"))
    :add_seat => _ = by.post_call(Server.truck.add_seat(SeatDetails { name }))
    :rename_and_resize(at) => {
      seat = seats.get(at) else return
      resized = SeatDetails { name, places: seat.details.places % 2 + 1 }
      _ = by.post_call(Server.truck.change_seat(seat.id, Edit.of(seat.details, resized)))
    }
    :move_seat(at) => _ = by.post_call(Server.truck.move_seat((seats.get(at) else return).id, none))
    :remove_seat(at) =>
      _ = by.post_call(Server.truck.remove_seat(Seen.of(seats.get(at) else return)))
    :dismiss_oldest(who) => {
      member = @signed_in.get(who) else return
      notices = member.send(Server.notices.mine())
      oldest = notices.last() else return
      member.send(Server.notices.dismiss(oldest.id))
      _ = @owed.get_or_insert(who, []).remove(0)
    }
  }
}

fn Trial.check_step(edit self, actor: Who, step: Step, name: Text) {
  by = copy @signed_in.get(actor) else return
  before = @warnings()
  @take_step(by, step, name)
  active = @signed_in[:captain].send(Server.people.list()).filter(it => it.standing is :active)
  for who in Who.all {
    if not @signed_in.has(who) and active.any(it => it.name == who.name) {
      @signed_in[who] = signed_in(who.name)
    }
  }

  // Gus's warnings first show as he joins, though a captain gave him them before that.
  for (who, seat_id, seat) in @warnings().sorted_by(it => it.1) {
    is_new = not before.any(it => it.0 == who and it.1 == seat_id)
    if is_new and who != actor and not (step is :gus_joins and who is :gus) {
      @owed.get_or_insert(who, []).push(seat)
    }
  }

  for who, member in @signed_in {
    expect member.send(Server.notices.mine()).reversed().map(it => it.seat)
      == @owed.get_or_insert(who, [])
  }
}

test "whoever is made easy to guess by someone else has a notice, until they dismiss it" (
  ticks: [(Who, Position); 8],
  steps: [(Bool, Step); 16],
) {
  set_time_limit(5m)
  play(() => {
    var trial = Trial { signed_in: Map.of([Who.captain], who => (who, as_captain())) }
    trial.signed_in[:ann] = invited("ann", :captain).0
    for who in [Who.bo, :cy] { trial.signed_in[who] = invited(who.name).0 }
    trial.check_step(:captain, :invite_gus(:member), "")
    for name in ["Driver", "Medic"] { trial.check_step(:captain, :add_seat, name) }
    for (who, at) in ticks { trial.check_step(:captain, :tick(who, at % 2), "") }
    for number, (is_by_ann, step) in steps {
      trial.check_step(if is_by_ann { :ann } else { :captain }, step, "Seat {number}")
    }
  })
}
