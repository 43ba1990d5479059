import test_tabs { css }
import server/scenarios
import ../share/shifts { day_of, night_of }
import ./helpers { as_captain, joined, move_to }
import ./main { play }
import ./marks

with scenarios

test "shifts change by the brigade's clocks" {
  play(() => {
    (captain, ann) = (as_captain(), joined("ann"))

    // It's 20:00 on Monday in Sydney, and 01:00 in Los Angeles, where Sunday's night goes on.
    move_to(captain, "Australia/Sydney")
    expect ann.send(Server.marks.week(none)).current == night_of(1)
    expect ann.send(Server.marks.set(day_of(1), :free)) fails e and e.message.contains("over")
    move_to(captain, "America/Los_Angeles")
    mine = ann.send(Server.marks.week(none))
    expect "{mine.monday}" == "2027-02-22" and mine.current == mine.shifts[13].shift
    ann.send(Server.marks.set(mine.current, :free))
  })
}

test "only a captain changes the settings, and only to a real zone" {
  play(() => {
    expect move_to(joined("ann"), "Europe/Berlin") fails e and e.kind is :forbidden
    expect move_to(as_captain(), "Mars/Olympus") fails e
      and e.message.contains("Choose a time zone")
  })
}

test "a new captain is prompted for the time zone, and names the brigade" with test_tabs {
  play(() => {
    captain = as_captain()
    tab = captain.open_tab("/cover")
    tab.click("Choose your time zone")
    tab.type("Brigade's name", "Wattle Creek")
    tab.type("Time zone", "new york")
    tab.click(css("[role=option]", text: "America/New York"))
    tab.click("Save settings")
    expect captain.send(Server.brigade.current())
      == Settings { name: "Wattle Creek", zone: "America/New_York" }
    tab.click("Cover")
    expect tab.has_text(css(".brand"), "Wattle Creek")
      and not tab.is_visible("Choose your time zone")
  })
}
