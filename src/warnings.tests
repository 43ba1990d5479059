// Who is told that they're easy to guess, and which seats the captain sees marked.
import test_tabs { css }
import server/scenarios { TestClient, becomes_true }
import ../share/shifts { night_of, open_shifts }
import ./answers { Mark }
import ./fixtures { station, with_usual_truck }
import ./helpers {
  all_mark, id_of, invited, joined, joins, qualify, report, seat_named, send_invitation, signed_in,
}
import ./main { play }
import ./marks
import ./matching { is_needed_by_trying }
import ./people { Standing }
import ./privacy
import ./roles { Role }
import ./truck

with scenarios

const seat_names: List<Text> = ["Driver", "Crew leader", "Firefighter"]

// Returns the captain of the usual truck, on which Cy, Di and Ed are the firefighters.
fn brigade_with(drivers: [Str], leaders: [Str]) -> TestClient {
  captain = with_usual_truck()
  for (seat, names) in [
    ("Driver", drivers),
    ("Crew leader", leaders),
    ("Firefighter", ["cy", "di", "ed"]),
  ] {
    for name in names {
      is_listed = captain.send(Server.people.list()).any(it => it.email == "{name}@example.com")
      if not is_listed { _ = joined(name) }
      qualify(captain, name, seat)
    }
  }

  captain
}

// Every warning on the Privacy screen of anyone who can sign in, as in "ann: Driver".
fn warnings(captain: TestClient) -> List<Text> {
  active = captain.send(Server.people.list()).filter(it => it.standing is :active)
  active.map(it => it.name.lower_ascii()).sorted().flat_map(name => {
    tab = signed_in(name).open_tab("/privacy")
    expect tab.is_visible("Your seats")
    rows = tab.texts(css(".seats li"))
    tab.close()
    seats_with("Easy to guess", rows).map(seat => "{name}: {seat}")
  })
}

// The seats of which the Truck screen says this.
fn marked(captain: TestClient, badge: Str = "Nobody to spare") -> List<Text> {
  seats_with(badge, captain.open_tab("/truck").texts(css(".seat .about")))
}

fn seats_with(badge: Str, rows: [Text]) -> List<Text> {
  seat_names.filter(seat => rows.any(row => row.starts_with(seat) and row.ends_with(badge)))
}

test "the other driver is warned when one of two has to lead" with test_tabs {
  set_time_limit(2m)
  play(() => {
    captain = brigade_with(["ann", "bo"], ["ann"])
    expect warnings(captain) == ["ann: Driver", "ann: Crew leader", "bo: Driver"]
    expect marked(captain) == ["Driver", "Crew leader"]
  })
}

test "a third driver is spare whatever she marks, until she leaves" with test_tabs {
  set_time_limit(2m)
  play(() => {
    captain = brigade_with(["ann", "bo", "fay"], ["ann"])
    expect warnings(captain) == ["ann: Crew leader"] and marked(captain) == ["Crew leader"]

    fay = signed_in("fay")
    for shift in open_shifts(fay.send(Server.marks.week(none)).current) {
      fay.send(Server.marks.set(shift, :impossible))
    }

    expect warnings(captain) == ["ann: Crew leader"] and marked(captain) == ["Crew leader"]

    captain.send(Server.people.remove(id_of(captain, "fay")))
    expect warnings(captain) == ["ann: Driver", "ann: Crew leader", "bo: Driver"]
    expect marked(captain) == ["Driver", "Crew leader"]
  })
}

test "two people who share two seats are each warned of both" with test_tabs {
  set_time_limit(2m)
  play(() => {
    captain = brigade_with(["ann", "bo"], ["ann", "bo"])
    expect warnings(captain) == ["ann: Driver", "ann: Crew leader", "bo: Driver", "bo: Crew leader"]
    expect marked(captain) == ["Driver", "Crew leader"]
  })
}

test "a captain is no stand-in for anyone else" with test_tabs {
  set_time_limit(2m)
  play(() => {
    captain = brigade_with(["bo", "fay"], ["captain", "ann"])
    expect warnings(captain) == ["ann: Crew leader"] and marked(captain) == []

    captain.send(Server.people.set_role(id_of(captain, "ann"), :captain))
    expect warnings(captain) == ["ann: Crew leader", "captain: Crew leader"]
    expect marked(captain) == []
  })
}

test "someone who is invited is no stand-in until they join" with test_tabs {
  set_time_limit(2m)
  play(() => {
    captain = brigade_with(["ann", "bo"], ["ann"])
    code = send_invitation(captain, "gus")
    qualify(captain, "gus", "Driver")
    expect warnings(captain) == ["ann: Driver", "ann: Crew leader", "bo: Driver"]
    expect marked(captain) == ["Crew leader"]

    left_open = signed_in("bo").open_tab("/privacy")
    expect left_open.is_visible("Easy to guess")
    expect joins(code)
    expect becomes_true(10s, () => not left_open.is_visible("Easy to guess"))
    expect warnings(captain) == ["ann: Crew leader"] and marked(captain) == ["Crew leader"]
  })
}

test "the only driver is warned even if no crew is possible" with test_tabs {
  set_time_limit(2m)
  play(() => {
    captain = brigade_with(["bo"], [])
    expect warnings(captain) == ["bo: Driver"]
    expect marked(captain) == ["Driver"]
    expect marked(captain, badge: "Too few qualified") == ["Crew leader"]
  })
}

test "a warning promises no more than is true, and having none is no promise" with test_tabs {
  play(() => {
    crew = station()

    // The Driver seat is filled although Ann, who is warned of it, can't come.
    all_mark([crew.ann], night_of(2), :impossible)
    all_mark([crew.bo, crew.cy, crew.di], night_of(2), :free)
    expect report(crew.captain, night_of(2)) == "short: Crew leader"
    expect crew.ann.open_tab("/privacy").texts(css(".seats small")) == [
      "You and 1 other. A captain may be able to tell from the gaps whether you're available.",
      "Only you. A captain may be able to tell from the gaps whether you're available.",
    ]

    tab = crew.cy.open_tab("/privacy")
    expect tab.texts(css(".seats small")) == ["You and 2 others"]
    expect tab.has_text(css("main"), "A gap can hint at you even if you have no warning.")
  })
}

// ## Any brigade, against a slow model

data Volunteer { role: Role, standing: Standing, ticks: [Bool; 3], mark: Mark? }

// The usual truck's seats that have nobody to spare in this group.
fn modeled(group: [Volunteer]) -> List<Int> {
  people = group.map(volunteer => [0, 1, 2].filter(seat => volunteer.ticks[seat]))
  [0, 1, 2].filter(seat => {
    qualified = List.filled_by(group.size, at => at).filter(at => group[at].ticks[seat])
    not qualified.is_empty() and qualified.all(at => is_needed_by_trying([1, 1, 2], people, at))
  })
}

fn enlist(captain: TestClient, name: Str, volunteer: Volunteer) {
  if volunteer.standing is :invited {
    captain.send(Server.people.invite(name, "{name}@example.com", volunteer.role))
  } else {
    (member, _) = invited(name, volunteer.role)
    if volunteer.mark is some(mark) { member.send(Server.marks.set(night_of(2), mark)) }
  }

  tick(captain, name, volunteer.ticks)
  if volunteer.standing is :left { captain.send(Server.people.remove(id_of(captain, name))) }
}

fn tick(captain: TestClient, name: Str, ticks: [Bool]) {
  for at, seat in seat_names {
    if ticks[at] { qualify(captain, name, seat) }
  }
}

test "each screen warns of just the seats with nobody to spare in its group, whatever is marked" (
  captains_ticks: [Bool; 3],
  recruits: [Volunteer; 6],
) {
  set_time_limit(5m)
  names: List<Text> = ["captain", "ann", "bo", "cy", "di", "ed", "fay"]
  first = Volunteer { role: :captain, standing: :active, ticks: captains_ticks, mark: none }
  brigade: List<Volunteer> = [first] + recruits
  play(() => {
    captain = with_usual_truck()
    tick(captain, "captain", captains_ticks)
    for at, recruit in recruits { enlist(captain, names[at + 1], recruit) }

    everyone = brigade.filter(it => it.standing is not :left)
    expect captain.send(Server.truck.with_nobody_to_spare())
      == modeled(everyone).map(seat => seat_named(captain, seat_names[seat]).id)

    for at, me in brigade {
      if me.standing is not :active { continue }
      var others = copy brigade
      _ = others.remove(at)
      group = [me] + others.filter(it => it.standing is :active and it.role is :member)
      seats = signed_in(names[at]).send(Server.privacy.my_seats())
      expect seats.filter(it => it.gives_me_away).map(it => it.name)
        == modeled(group).filter(seat => me.ticks[seat]).map(seat => seat_names[seat])
    }
  })
}
