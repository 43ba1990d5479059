import tasks
import test_tabs { css }
import server/saved_state
import server/scenarios { TestClient }
import ./fixtures { recruit, two_drivers, with_usual_truck }
import ./helpers { as_captain, id_of, invited, log_of, qualify, seat_named, ticking }
import ./main { play }
import ./people
import ./state { empty_state }

with scenarios

test "seats have different names, and there's a limit to them" {
  play(() => {
    captain = with_usual_truck()
    expect captain.send(Server.truck.add_seat(SeatDetails { name: " DRIVER ", places: 1 })) fails e
      and e.message.contains("a seat with that name")
    expect captain.send(Server.truck.add_usual_seats()) fails e and e.message.contains("meanwhile")
    for n in 4..=12 {
      captain.send(Server.truck.add_seat(SeatDetails { name: "Seat {n}", places: 1 }))
    }

    expect captain.send(Server.truck.add_seat(SeatDetails { name: "Roof", places: 1 })) fails e
      and e.message.contains("12 kinds")
  })
}

test "a character that shows nothing doesn't make a seat's name a new one" {
  play(() => {
    captain = with_usual_truck()
    other = seat_named(captain, "Firefighter")
    for (name, refusal) in [
      ("Dri\u{200b}ver", "There's a seat with that name."),
      ("Dri\u{ad}ver", "There's a seat with that name."),
      ("Driver\u{2060}", "There's a seat with that name."),
      ("Driver\u{fe0f}", "There's a seat with that name."),
      ("\u{3164}", "Name the seat."),
    ] {
      details = SeatDetails { name: SeatName.of(name) else never }
      expect captain.send(Server.truck.add_seat(details)) fails e and e.message.starts_with(refusal)
      expect captain.send(
        Server.truck.change_seat(other.id, Edit.of(other.details, details))
      ) fails e and e.message.starts_with(refusal)
    }

    captain.send(Server.truck.add_seat(SeatDetails { name: "Driver 2" }))
    captain.send(Server.truck.add_seat(SeatDetails { name: "Driv\u{435}r" }))  // a Cyrillic letter
  })
}

fn can_add(saved: Str, typed: Str) -> Bool {
  var db = empty_state(), tx = saved_state.fake_tx("cy", Moment.epoch())
  db.truck.push(Seat { id: "1", name: SeatName.of(saved) else never, places: 1 })
  append_seat(edit db, edit tx, SeatDetails {
    name: SeatName.of(typed) else return false,
  }) catch _ {
    return false
  }

  true
}

test "no invisible character, wherever it is, changes whether a name is taken or blank" {
  set_time_limit(5m)
  var count = 0
  for code in 0..0x110000 {
    c = Char.of(code) else continue
    if not unicode.is_default_ignorable(c) { continue }
    count += 1

    // The first hides a space from trimming, and the third parts a letter from its accent.
    for name in ["{c} Médic", "Mé{c}{c}dic", "ME{c}\u{301}DIC", "Médic{c}"] {
      expect not can_add("Médic", name) and not can_add(name, "Médic") and can_add("Medic", name)
    }

    expect not can_add("Médic", "{c}") and not can_add("Médic", "{c} {c}")
  }

  expect count > 4000
}

test "a seat that an earlier release saved with such a name can keep it, but no other can take it" {
  var db = empty_state()
  names: List<SeatName> = ["Driver", "Dri\u{200b}ver", "\u{3164}"]
  for at, name in names { db.truck.push(Seat { id: "{at}", name, places: 1 }) }
  for at, name in names {
    expect check_name(db, "{at}", name) succeeds
    expect check_name(db, "{(at + 1) % 3}", name) fails _
  }
}

test "spaces around a seat's name change nothing, but capitals rename it" {
  play(() => {
    captain = two_drivers().captain
    (seat, log) = (seat_named(captain, "Driver"), log_of(captain))
    spaced = Edit.of(seat.details, SeatDetails { name: " Driver " })
    expect captain.send(Server.truck.change_seat(seat.id, spaced)) == seat.details
    expect log_of(captain) == log

    capitals = Edit.of(seat.details, SeatDetails { name: "DRIVER" })
    _ = captain.send(Server.truck.change_seat(seat.id, capitals))
    expect log_of(captain)[0] == "Captain changed the seat Driver (1 place) to DRIVER (1 place)."
    expect seat_named(captain, "DRIVER").qualified
      == ["Ann", "Bo"].map(name => id_of(captain, name))
  })
}

test "a seat isn't changed or removed from a screen that's behind" {
  play(() => {
    captain = with_usual_truck()
    seen = seat_named(captain, "Driver")
    renaming = Edit.of(seen.details, SeatDetails { name: "Engineer", places: 1 })
    _ = captain.send(Server.truck.change_seat(seen.id, renaming))
    widening = Edit.of(seen.details, SeatDetails { name: "Pump", places: 2 })
    expect captain.send(Server.truck.change_seat(seen.id, widening)) fails _
    expect captain.send(Server.truck.remove_seat(Seen.of(seen))) fails e
      and e.code == "changed_elsewhere"
    captain.send(Server.truck.remove_seat(Seen.of(seat_named(captain, "Engineer"))))
    expect captain.send(Server.truck.move_seat(seen.id, none)) fails e
      and e.message == "That seat has been removed."
  })
}

test "a seat can be removed although a tick for another has left it with nobody to spare" {
  play(() => {
    captain = with_usual_truck()
    for name in ["ann", "bo"] { _ = recruit(captain, name, ["Driver"]) }
    seen = seat_named(captain, "Driver")
    qualify(captain, "ann", "Crew leader")
    expect captain.send(Server.truck.with_nobody_to_spare()).has(seen.id)
    expect captain.send(Server.truck.remove_seat(Seen.of(seen))) succeeds
  })
}

test "someone who leaves loses their seats, and can't be given one" {
  play(() => {
    (captain, (_, ann_id), (_, bo_id)) = (with_usual_truck(), invited("ann"), invited("bo"))
    for seat in ["Driver", "Firefighter"] { qualify(captain, "ann", seat) }
    qualify(captain, "bo", "Driver")
    captain.send(Server.people.remove(ann_id))
    expect captain.send(Server.truck.list()).flat_map(it => it.qualified) == [bo_id]
    driver = seat_named(captain, "Driver")
    expect captain.send(ticking(driver.id, each(ann_id, "nobody"), true)) fails e
      and e.message.contains("no longer in the brigade")
  })
}

test "captains who tick at the same time keep every tick, and each just once" {
  play(() => {
    (first, (second, ann_id)) = (with_usual_truck(), invited("ann", :captain))
    seats = ["Driver", "Driver", "Crew leader", "Firefighter"].map(name => seat_named(first, name))
    simulate(only: [], () => {
      _ = tasks.map_index(seats.size, i => {
        captain = if i % 2 == 0 { first } else { second }
        captain.send(ticking(seats[i].id, ann_id, true))
      })

      expect first.send(Server.truck.list()).map(it => it.qualified.size) == [1, 1, 1]
    })
  })
}

test "a member can't change the truck" {
  play(() => {
    (captain, (ann, ann_id)) = (with_usual_truck(), invited("ann"))
    driver = seat_named(captain, "Driver")
    call = each(
      Server.truck.add_usual_seats(),
      Server.truck.add_seat(SeatDetails { name: "Roof", places: 1 }),
      Server.truck.remove_seat(Seen.of(driver)),
      Server.truck.move_seat(driver.id, none),
      ticking(driver.id, ann_id, true),
    )
    expect ann.send(call) fails e and e.kind is :forbidden
  })
}

// ## Through the page

test "a captain adds, edits, reorders and removes seats" with test_tabs {
  play(() => {
    captain = as_captain()
    tab = captain.open_tab("/truck")
    tab.click("Start with that")
    tab.click("Add a seat")
    tab.type("Name", "driver")
    tab.click("Save")
    expect tab.has_text(css("dialog"), "There's a seat with that name.")
    tab.type("Name", "Medic")
    tab.type("Places", "9")
    tab.click("Save")
    expect tab.is_visible("Choose from 1 to 8 places.")
    tab.type("Places", "2")
    tab.click("Save")

    tab.click("Edit Firefighter")
    tab.type("Places", "3")
    tab.click("Save")
    tab.click("Remove Crew leader")
    tab.click("Remove")
    for key in ["space", "arrowup", "arrowup", "space"] { tab.press_in("Move Medic", key) }
    expect tab.texts(css(".seat b")) == ["Medic", "Driver", "Firefighter"]
    expect captain.send(Server.truck.list()).map(it => it.details.places) == [2, 1, 3]
    expect tab.has_text(css("main header"), "A full crew is 6 people.")
    expect log_of(captain)[..4] == [
      "Captain put the seats in the order Medic, Driver, Firefighter.",
      "Captain removed the seat Crew leader (1 place).",
      "Captain changed the seat Firefighter (2 places) to Firefighter (3 places).",
      "Captain added the seat Medic (2 places).",
    ]
  })
}

test "a captain ticks who is qualified, and is warned of a seat that has few" with test_tabs {
  play(() => {
    (captain, (_, ann_id), (_, bo_id)) = (with_usual_truck(), invited("ann"), invited("bo"))
    captain.send(Server.people.remove(invited("cy").1))
    tab = captain.open_tab("/truck")
    for box in ["ann as Driver", "bo as Driver", "bo as Crew leader", "ann as Firefighter"] {
      tab.click(box)
    }

    expect tab.texts(css(".seat small"))
      == ["1 place · 2 qualified", "1 place · 1 qualified", "2 places · 1 qualified"]
    expect tab.texts(css(".seat .badge"))
      == ["Nobody to spare", "Nobody to spare", "Too few qualified"]
    expect not tab.is_visible("cy as Driver")

    tab.click("ann as Driver")
    expect not tab.is_checked("ann as Driver") and tab.is_checked("ann as Firefighter")
    expect captain.send(Server.truck.list()).map(it => it.qualified) == [[bo_id], [bo_id], [ann_id]]
  })
}

// ## Telling the ticks apart
// A tick in the wrong place has the board call a shift covered by someone who isn't qualified.

test "two members with the same name have different rows of ticks" with test_tabs {
  play(() => {
    captain = with_usual_truck()
    for email in ["senior@example.com", "junior@example.com"] {
      captain.send(Server.people.invite("John Smith", email, :member))
    }

    rows = captain.open_tab("/truck").texts(css("tbody tr"))
    expect rows.size == 3 and Set.of(rows).size == 3
  })
}

test "a seat's name isn't cut off above its ticks" with test_tabs {
  play(() => {
    captain = with_usual_truck()
    for name in ["Breathing apparatus wearer", "Breathing apparatus leader", "Medic", "Pump"] {
      captain.send(Server.truck.add_seat(SeatDetails { name }))
    }

    tab = captain.open_tab("/truck")
    expect not tab.overflows_horizontally(css("th", text: "Breathing apparatus wearer"))
  })
}

test "the seats' names stay in view at the end of a long list of people" with test_tabs {
  play(() => {
    captain = with_usual_truck()
    for n in 10..40 {
      captain.send(Server.people.invite("Member {n}", "m{n}@example.com", :member))
    }

    tab = captain.open_tab("/truck")
    tab.scroll_by(css("main"), 0.0, 5000.0)
    tab.scroll_by(css("table"), 0.0, 5000.0)
    expect tab.is_visible("Member 39 as Driver")
    expect tab.bounding_box(css("th", text: "Driver")).y >= 0.0
  })
}

// The widest names that are allowed, which only differ at their ends, if at all.
fn crowded_brigade(seat_count: Int) -> TestClient {
  captain = as_captain()
  for n in 10..10 + seat_count {
    captain.send(Server.truck.add_seat(SeatDetails { name: "{"W".repeat(28)}{n}" }))
  }

  for n in 10..30 {
    name = if n % 2 == 0 { "W".repeat(100) } else { "Wil Smith" }
    captain.send(Server.people.invite(name, "{"w".repeat(30)}{n}@example.com", :member))
  }

  captain
}

test "on any screen, each tick shows whose it is and for which seat" with test_tabs {
  set_time_limit(5m)
  (seat_count, (width, height)) = (each(1, 5, max_seats), each((360, 640), (800, 400), (1280, 800)))
  play(() => {
    tab = crowded_brigade(seat_count).open_tab("/truck")
    tab.resize(width, height)
    for part in ["main", "table"] { tab.scroll_by(css(part), 0.0, 9000.0) }
    rows = tab.texts(css("tbody tr:has(input)"))
    expect rows.size > 1 and Set.of(rows).size == rows.size
    expect not tab.overflows_horizontally(css("html, th, td"))
    for heading in tab.bounding_boxes(css("thead th")) {
      expect heading.y >= 0.0 and heading.y + heading.height <= F64(height)
    }
  })
}
