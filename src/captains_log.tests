// The log of the captains' changes, which every member can read.
import calls { Edit }
import test_tabs { css }
import server/scenarios { anonymous }
import ./account
import ./fixtures { recruit, station, three_drivers }
import ./helpers { as_captain, disqualify, id_of, invited, joined, log_of, qualify, seat_named }
import ./main { play }
import ./people
import ./privacy
import ./roles { Role }
import ./truck { SeatDetails }

with scenarios

// ## Changes to the truck

test "a captain who singles someone out is seen to, and that member is warned" with test_tabs {
  play(() => {
    crew = station()
    _ = recruit(crew.captain, "fay", ["Crew leader"])  // so that Ann can drive in Bo's place
    tab = crew.bo.open_tab("/privacy")
    expect tab.texts(css(".seats small")) == ["You and 1 other"]
      and not tab.is_visible("Easy to guess")

    disqualify(crew.captain, "ann", "Driver")
    tab.reload()
    expect tab.is_visible("Easy to guess") and tab.has_text(css(".seats small"), "Only you")

    qualify(crew.captain, "ann", "Driver")
    crew.captain.send(Server.people.remove(id_of(crew.captain, "cy")))
    tab.reload()
    expect tab.texts(css(".log div"))[..4] == [
      "Captain took cy off the Firefighter seat.",
      "Captain removed cy from the brigade.",
      "Captain qualified ann as Driver.",
      "Captain took ann off the Driver seat.",
    ]
    expect anonymous().send(Server.privacy.log(none)) fails e and e.kind is :signed_out
  })
}

test "a member is sent to look, although the captain has put everything back" with test_tabs {
  play(() => {
    crew = three_drivers()
    tab = crew.fay.open_tab("/")
    for name in ["Ann", "Bo"] { disqualify(crew.captain, name, "Driver") }
    for name in ["Ann", "Bo"] { qualify(crew.captain, name, "Driver") }
    tab.reload()
    expect tab.texts(css("a[href='/privacy'] .count")) == ["1"]
  })
}

test "a flood of changes doesn't push an old one out of reach" with test_tabs {
  play(() => {
    crew = station()
    driver = seat_named(crew.captain, "Driver")
    for _ in 0..12 { crew.captain.send(Server.truck.move_seat(driver.id, none)) }
    tab = crew.bo.open_tab("/privacy")
    expect tab.texts(css(".log div"))[0]
      == "Captain put the seats in the order Crew leader, Firefighter, Driver."
    tab.click("Older changes")
    expect tab.texts(css(".log div")) == [
      "Captain qualified ann as Crew leader.",
      "Captain qualified ann as Driver.",
      "Captain invited ann as a member.",
      "Captain added the seat Firefighter (2 places).",
      "Captain added the seat Crew leader (1 place).",
      "Captain added the seat Driver (1 place).",
    ]
  })
}

test "a captain's new name doesn't rewrite their lines, or hide who wrote them" with test_tabs {
  play(() => {
    (captain, (ann, _)) = (as_captain(), invited("ann"))
    captain.send(Server.truck.add_seat(SeatDetails { name: "Driver" }))
    _ = captain.send(Server.account.rename(Edit.of("Captain", "ann")))
    captain.send(Server.truck.add_seat(SeatDetails { name: "Medic" }))
    _ = captain.send(Server.account.rename(Edit.of("ann", "Captain")))
    tab = ann.open_tab("/privacy")
    expect tab.texts(css(".log .renamed")) == ["This captain is now called Captain."]
    expect tab.has_text(css(".log li:first-child"), "ann added the seat Medic (1 place).")
    expect log_of(ann) == [
      "ann added the seat Medic (1 place).",
      "Captain added the seat Driver (1 place).",
      "Captain invited ann as a member.",
    ]
  })
}

test "a name can't turn a line of the log back to front" with test_tabs {
  play(() => {
    (captain, ann) = (as_captain(), joined("ann"))
    captain.send(Server.truck.add_seat(SeatDetails { name: "Spy\u{202e}" }))
    _ = captain.send(Server.account.rename(Edit.of("Captain", "Captain\u{202e}")))
    qualify(captain, "ann", "Spy\u{202e}")
    tab = ann.open_tab("/privacy")
    expect tab.has_text(css(".log"), "qualified ann as Spy")
    expect not tab.texts(css(".log li")).any(line => line.contains("\u{202e}"))
  })
}

// ## Changes to the people

test "an invitation is logged each time that it's sent, with the name and role that it has then" {
  play(() => {
    (captain, (ann, _)) = (as_captain(), invited("Ann"))
    for role in [Role.member, :member, :captain] {
      captain.send(Server.people.invite("Gus", "gus@example.com", role))
    }

    captain.send(Server.people.invite("Ann", "gus@example.com", :member))
    expect log_of(ann)[..5] == [
      "Captain invited Ann as a member.",
      "Captain invited Gus as a captain.",
      "Captain invited Gus as a member.",
      "Captain invited Gus as a member.",
      "Captain invited Ann as a member.",
    ]
  })
}

test "a call that's refused, or that changes nothing, adds no line" {
  play(() => {
    crew = three_drivers()
    crew.captain.send(Server.people.remove(crew.id("Fay")))
    log = crew.cy.send(Server.privacy.log(none))
    for call in [
      Server.people.remove(crew.id("Fay")),
      Server.people.bring_back(crew.id("Bo")),
      Server.people.set_role(crew.id("Bo"), :member),
    ] {
      crew.captain.send(call)
      expect crew.cy.send(call) fails e and e.kind is :forbidden
    }

    for call in [
      Server.people.invite("Ann", "ann@example.com", :captain),
      Server.people.invite("Fay", "fay@example.com", :member),
      Server.people.invite("Gus", "not an address", :member),
      Server.people.withdraw(crew.id("Bo")),
      Server.people.set_role(crew.id("Captain"), :member),
      Server.people.remove(crew.id("Captain")),
      Server.people.set_role("nobody", :captain),
      Server.people.remove("nobody"),
      Server.people.bring_back("nobody"),
      Server.people.withdraw("nobody"),
    ] {
      expect crew.captain.post_call(call).status() is 400..=499
    }

    expect crew.cy.send(Server.privacy.log(none)) == log
  })
}
