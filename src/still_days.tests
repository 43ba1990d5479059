// The days on "My week" and "Usual week" stay where they are while a member marks them.
import test_tabs { BoundingBox, BrowserTab, css }
import server/scenarios { becomes_true, wait }
import ../share/shifts { Shift, day_of, march, night_of, shifts_of_week }
import ./board { all_mark }
import ./main { play }
import ./marks { mark_of }
import ./people { Drivers, three_drivers }
import ./pressing { click_at }
import ./appeals
import ./requests

with scenarios

// Only Ann and Bo can take the truck's one place.
fn two_drivers() -> Drivers {
  crew = three_drivers()
  crew.tick("Fay", "Driver", false)
  crew
}

fn open_for_bo(crew: Drivers, address: Str, width: Int, height: Int = 900) -> BrowserTab {
  tab = crew.bo.open_tab(address)
  tab.resize(width, height)
  tab
}

// Where each shift's buttons are in the window.
fn spots(tab: BrowserTab) -> List<BoundingBox> { tab.bounding_boxes(css(".picker button")) }

fn scroll_to_sunday(tab: BrowserTab) {
  tab.scroll_by(css("h1"), 0.0, 5000.0)
  wait(1s)
}

const weekdays: [Str] = [
  "Monday", "Tuesday", "Wednesday", "Thursday", "Friday", "Saturday", "Sunday",
]

fn button_for(shift: Shift, label: Str) -> Text {
  "{weekdays[shift.date.weekday() - 1]} {shift.watch.phrase}: {label}"
}

fn await_gap(tab: BrowserTab, shift_name: Str?) {
  banner = shift_name.map(name => "You could fill a gap on {name}.")
  expect becomes_true(5s, () => tab.texts(css(".asked span", showing: "gap")).first() == banner)
}

test "a mark that brings a request leaves the next day where it was" with test_tabs {
  play(() => {
    crew = two_drivers()
    tab = open_for_bo(crew, "/", 1280)
    spot = tab.bounding_box("Wednesday night: Free")
    tab.click("Tuesday night: In a pinch")
    wait(300ms)
    click_at(tab, spot)
    expect mark_of(crew.bo, night_of(2)) == :pinch and mark_of(crew.bo, night_of(3)) == :free
    board = crew.captain.send(Server.board.week(none))
    expect board.shifts.filter(it => it.standing is :covered).map(it => it.shift) == [night_of(3)]

    await_gap(tab, "Tuesday night, 2 Mar")
    tab.click(css(".asked"))
    expect tab.is_visible("Accept Tuesday night, 2 Mar")
  })
}

test "a request that goes leaves the days where they were" with test_tabs {
  play(() => {
    crew = two_drivers()
    all_mark([crew.bo], night_of(2), :pinch)
    tab = open_for_bo(crew, "/", 1280)
    await_gap(tab, "Tuesday night, 2 Mar")
    spot = tab.bounding_box("Wednesday night: Free")
    all_mark([crew.ann], night_of(2), :free)
    await_gap(tab, none)
    click_at(tab, spot)
    expect mark_of(crew.bo, night_of(3)) == :free and mark_of(crew.bo, night_of(4)) is none
  })
}

test "seven quick marks all land on their own nights" with test_tabs {
  play(() => {
    crew = two_drivers()
    tab = open_for_bo(crew, "/", 1280)
    nights = [1, 2, 3, 4, 5, 6, 7].map(night_of)
    for spot in nights.map(night => tab.bounding_box(button_for(night, "In a pinch"))) {
      click_at(tab, spot)
      wait(200ms)
    }

    expect nights.all(night => mark_of(crew.bo, night) == :pinch)
    expect crew.bo.send(Server.requests.inbox()).waiting.map(it => it.shift) == nights
  })
}

test "appeals that come and go neither move the days nor cover them" with test_tabs {
  set_time_limit(2m)
  play(() => {
    crew = two_drivers()
    tab = open_for_bo(crew, "/", each(320, 390, 800, 1280))
    if each(false, true) { scroll_to_sunday(tab) }
    before = spots(tab)
    no_gap: Str? = none
    for (call, soonest) in [
      (Server.appeals.make(night_of(5)), some("Friday night, 5 Mar")),
      (Server.appeals.make(day_of(3)), some("Wednesday daytime, 3 Mar")),
      (Server.appeals.end(day_of(3)), some("Friday night, 5 Mar")),
      (Server.appeals.end(night_of(5)), no_gap),
    ] {
      crew.captain.send(call)
      await_gap(tab, soonest)
      expect spots(tab) == before
      if soonest is not none {
        banner = tab.bounding_box(css(".asked"))
        expect not before.any(spot => spot.overlaps(banner))
      }
    }
  })
}

test "the days stay put as the shortcuts go" with test_tabs {
  play(() => {
    crew = two_drivers()
    all_mark([crew.bo], day_of(1), :impossible)
    tab = open_for_bo(crew, "/?week=2027-03-08", 390, height: 1800)
    expect tab.is_visible("Copy last week")
    before = spots(tab)
    for shift in shifts_of_week(march(8)) {
      tab.click(button_for(shift, "Impossible"))
      expect not tab.is_visible("Copy last week") and spots(tab) == before
    }

    expect tab.is_visible("All marked. Thank you!")
  })
}

test "the days of a usual week stay put as it's set and cleared" with test_tabs {
  play(() => {
    tab = open_for_bo(two_drivers(), "/week/usual", each(390, 800))
    before = spots(tab)
    tab.click("Monday daytime: Free")
    expect tab.has_text(css(".toolbar"), "run through Sun 25 Apr 2027") and spots(tab) == before
    tab.click("Monday daytime: Leave blank")
    expect tab.is_visible("Not set yet.") and spots(tab) == before
  })
}
