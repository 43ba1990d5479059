import calls { Edit }
import test_tabs { css }
import server/scenarios { anonymous, becomes_true, wait }
import ../share/shifts { day_of, night_of }
import ./fixtures { Station, recruit, station, with_usual_truck }
import ./helpers { all_mark, as_captain, asked_of, id_of, invited, report, seat_named }
import ./main { play }
import ./people
import ./requests { Request }
import ./truck { SeatDetails }

with scenarios

test "a shift is covered once a crew is free, and only that shift" {
  play(() => {
    crew = station()
    all_mark([crew.ann, crew.cy, crew.di, crew.ed], night_of(2), :free)
    expect report(crew.captain, night_of(2)) == "short: Crew leader"
    all_mark([crew.bo], night_of(2), :free)
    expect report(crew.captain, night_of(2)) == "covered"
    for shift in [day_of(2), day_of(3), night_of(9)] {
      expect report(crew.captain, shift) == "short: Driver, Crew leader, Firefighter, Firefighter"
    }

    all_mark([crew.cy, crew.di], night_of(2), each(:pinch, :impossible))
    expect report(crew.captain, night_of(2)) == "short: Firefighter"
  })
}

test "cover follows the truck, and who is still in the brigade" {
  play(() => {
    crew = station()
    all_mark([crew.ann, crew.bo, crew.cy, crew.di], day_of(4), :free)
    crew.captain.send(Server.people.remove(id_of(crew.captain, "di")))
    expect report(crew.captain, day_of(4)) == "short: Firefighter"
    seat = seat_named(crew.captain, "Firefighter")
    fewer = Edit.of(seat.details, SeatDetails { ..seat.details, places: 1 })
    _ = crew.captain.send(Server.truck.change_seat(seat.id, fewer))
    expect report(crew.captain, day_of(4)) == "covered"
  })
}

test "nothing is said of a shift that's over" {
  play(() => {
    crew = station()
    wait(9h)
    expect report(crew.captain, day_of(1)) == "over"
      and report(crew.captain, night_of(1)).starts_with("short")
  })
}

test "only a captain sees the gaps" {
  play(() => {
    expect station().ann.send(Server.board.week(none)) fails e and e.kind is :forbidden
    expect anonymous().send(Server.board.week(none)) fails e and e.kind is :signed_out
  })
}

// ## Through the page

// From Saturday night on, three shifts are left in the week. The first is covered, the second has
// only Ann and a firefighter, and the third has everyone but the firefighters.
fn weekend() -> Station {
  crew = station()
  all_mark([crew.ann, crew.bo, crew.cy, crew.di], night_of(6), :free)
  all_mark([crew.ann, crew.cy], day_of(7), :free)
  all_mark([crew.ann, crew.bo], night_of(7), :free)
  wait(5 * 24h + 10h)
  crew
}

test "the board shows each gap, and sums up only the shifts that are left" with test_tabs {
  play(() => {
    tab = weekend().captain.open_tab("/cover")
    expect tab.texts(css(".stats dd")) == ["1 of 3", "Sunday daytime"]
    expect tab.count(css(".tile.over")) == 11 and tab.has_text("Saturday night: covered", "Now")
    expect tab.is_visible("Sunday daytime: needs Crew leader, Firefighter")
    expect tab.texts(css(".needs b")) == ["Crew leader", "Firefighter", "2 × Firefighter"]
    expect tab.count(css(".tile i")) == 12 and tab.count(css(".tile i.vacant")) == 4
    expect tab.texts(css(".shortages b")) == ["Firefighter", "Crew leader"]
    expect tab.texts(css(".shortages .muted")) == ["2 shifts", "1 shift"]
    expect (tab.attribute(css(".shortages li:first-child .bar span"), "style") else "").contains(
      "66%"
    )

    tab.click("Next week")
    expect tab.texts(css(".stats dd")) == ["0 of 14", "Monday daytime"]
    expect tab.has_text(css("main header"), "8 Mar – 14 Mar")
  })
}

test "a shift's details show its empty seats, and follow the members' marks" with test_tabs {
  play(() => {
    crew = weekend()
    tab = crew.captain.open_tab("/cover")
    tab.click("Sunday daytime: needs Crew leader, Firefighter")
    expect tab.texts(css(".truck b")) == ["Driver", "Crew leader", "Firefighter", "Firefighter"]
    expect tab.texts(css(".truck small")) == ["Filled", "Empty", "Filled", "Empty"]
    expect tab.is_visible("Missing: Crew leader and Firefighter.")
    expect not tab.has_text(css("dialog"), "would also help")

    all_mark([crew.bo, crew.ed], day_of(7), :free)
    expect becomes_true(10s, () => tab.is_visible("Every seat has a different qualified person."))
    expect tab.count(css(".truck .vacant")) == 0
  })
}

test "a shift's details don't show that its driver could lead, though a driver is still asked"
    with test_tabs {
  play(() => {
    captain = with_usual_truck()
    ann = recruit(captain, "ann", ["Driver", "Crew leader", "Firefighter"])
    [bo, cy] =
      ["bo", "cy"].map(name => recruit(captain, name, ["Driver", "Firefighter"])) else never
    for name in ["di", "ed"] { _ = recruit(captain, name, ["Crew leader", "Firefighter"]) }
    all_mark(
      ["fay", "gus"].map(name => recruit(captain, name, ["Firefighter"])),
      night_of(2),
      :free,
    )
    all_mark([cy], night_of(2), :pinch)

    all_mark([ann], night_of(2), :free)
    tab = captain.open_tab("/cover")
    tab.click("Tuesday night: needs Crew leader")
    expect tab.is_visible("Missing: Crew leader.")
    expect not tab.texts(css("dialog p")).any(text => text.contains("Driver"))
    expect asked_of(cy) == [Request { shift: night_of(2), seats: ["Driver"], reason: :pinch }]
    with_ann = captain.post_call(Server.board.week(none)).body

    all_mark([ann], night_of(2), :impossible)
    all_mark([bo], night_of(2), :free)
    expect captain.post_call(Server.board.week(none)).body == with_ann and asked_of(cy).is_empty()
  })
}

test "a new captain is sent to set up the truck, and a member is offered no board" with test_tabs {
  play(() => {
    expect as_captain().open_tab("/cover").is_visible("Set up the truck")
    tab = invited("ann").0.open_tab("/")
    for path in ["/cover", "/truck", "/brigade"] { expect tab.count(css("a[href='{path}']")) == 0 }
  })
}
