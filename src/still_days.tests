// The days on "My week" and "Usual week" stay where they are while a member marks them.
import test_tabs { BoundingBox, BrowserTab, css, open_blank_tab }
import server/scenarios { becomes_true, wait }
import ../share/shifts { Shift, Slot, day_of, march, night_of, shifts_of_week }
import ./answers { Mark }
import ./appeals
import ./fixtures { Drivers, two_drivers, with_usual_week }
import ./helpers { all_mark, asked_about, click_at, covered, mark_of, usually }
import ./main { play }
import ./marks
import ./requests
import ./usual

with scenarios

fn open_for_bo(crew: Drivers, address: Str, width: Int, height: Int = 900) -> BrowserTab {
  tab = crew.bo.open_tab(address)
  tab.resize(width, height)
  tab
}

// Where each shift's buttons are in the window.
fn spots(tab: BrowserTab) -> List<BoundingBox> { tab.bounding_boxes(css(".picker button")) }

fn scroll_to_sunday(tab: BrowserTab) {
  tab.scroll_by(css("h1"), 0.0, 5000.0)
  wait(1s)
  expect tab.bounding_box("Sunday night: Free").y < 790.0
}

const weekdays: [Str] = [
  "Monday", "Tuesday", "Wednesday", "Thursday", "Friday", "Saturday", "Sunday",
]

fn button_for(shift: Shift, label: Str) -> Text {
  "{weekdays[shift.date.weekday() - 1]} {shift.watch.phrase}: {label}"
}

fn await_gap(tab: BrowserTab, shift_name: Str?) {
  banner = shift_name.map(name => "You could fill a gap on {name}.")
  expect becomes_true(5s, () => tab.texts(css(".asked span", showing: "gap")).first() == banner)
  expect tab.is_visible("No request or appeal is waiting for you.") == (banner is none)
}

test "a mark that brings a request leaves the next day where it was" with test_tabs {
  play(() => {
    crew = two_drivers()
    tab = open_for_bo(crew, "/", 1280)
    spot = tab.bounding_box("Wednesday night: Free")
    tab.click("Tuesday night: In a pinch")
    wait(300ms)
    click_at(tab, spot)
    expect mark_of(crew.bo, night_of(2)) == :pinch and mark_of(crew.bo, night_of(3)) == :free
    expect covered(crew.captain) == [night_of(3)]

    await_gap(tab, "Tuesday night, 2 Mar")
    tab.click(css(".asked"))
    expect tab.is_visible("Accept Tuesday night, 2 Mar")
  })
}

test "a request that goes leaves the days where they were" with test_tabs {
  play(() => {
    crew = two_drivers()
    all_mark([crew.bo], night_of(2), :pinch)
    tab = open_for_bo(crew, "/", 1280)
    await_gap(tab, "Tuesday night, 2 Mar")
    spot = tab.bounding_box("Wednesday night: Free")
    all_mark([crew.ann], night_of(2), :free)
    await_gap(tab, none)
    click_at(tab, spot)
    expect mark_of(crew.bo, night_of(3)) == :free and mark_of(crew.bo, night_of(4)) is none
  })
}

test "seven quick marks all land on their own nights" with test_tabs {
  play(() => {
    crew = two_drivers()
    tab = open_for_bo(crew, "/", 1280)
    nights = [1, 2, 3, 4, 5, 6, 7].map(night_of)
    for spot in nights.map(night => tab.bounding_box(button_for(night, "In a pinch"))) {
      click_at(tab, spot)
      wait(200ms)
    }

    expect nights.all(night => mark_of(crew.bo, night) == :pinch)
    expect asked_about(crew.bo) == nights
  })
}

test "appeals that come and go neither move the days nor cover them" with test_tabs {
  set_time_limit(5m)
  play(() => {
    crew = two_drivers()
    tab = open_for_bo(crew, "/", each(320, 390, 800, 1280))
    if each(false, true) { scroll_to_sunday(tab) }
    before = spots(tab)
    no_gap: Str? = none
    for (call, soonest) in [
      (Server.appeals.make(night_of(5)), some("Friday night, 5 Mar")),
      (Server.appeals.make(day_of(3)), some("Wednesday daytime, 3 Mar")),
      (Server.appeals.end(day_of(3)), some("Friday night, 5 Mar")),
      (Server.appeals.end(night_of(5)), no_gap),
    ] {
      crew.captain.send(call)
      await_gap(tab, soonest)
      expect spots(tab) == before
      if soonest is not none {
        banner = tab.bounding_box(css(".asked"))
        expect not before.any(spot => spot.overlaps(banner))
      }
    }
  })
}

test "the days stay put as the shortcuts go" with test_tabs {
  play(() => {
    crew = two_drivers()
    all_mark([crew.bo], day_of(1), :impossible)
    tab = open_for_bo(crew, "/?week=2027-03-08", 390, height: 1800)
    expect tab.is_visible("Copy last week")
    before = spots(tab)
    for shift in shifts_of_week(march(8)) {
      tab.click(button_for(shift, "Impossible"))
      expect not tab.is_visible("Copy last week") and spots(tab) == before
    }

    expect tab.is_visible("All marked. Thank you!")
  })
}

test "the days of a usual week stay put as it's set and cleared" with test_tabs {
  play(() => {
    tab = open_for_bo(two_drivers(), "/week/usual", each(390, 800))
    before = spots(tab)
    tab.click("Monday daytime: Free")
    expect tab.has_text(css(".toolbar"), "run through Sun 25 Apr 2027") and spots(tab) == before
    tab.click("Monday daytime: Leave blank")
    expect tab.is_visible("Not set yet.") and spots(tab) == before
  })
}

test "choosing a mark moves none of the buttons beside it" with test_tabs {
  play(() => {
    tab = open_for_bo(two_drivers(), each("/", "/week/usual"), 320)
    before = spots(tab)
    for mark in Mark.all {
      tab.click(button_for(day_of(1), mark.label))
      expect spots(tab) == before
    }
  })
}

test "a usual mark that's made elsewhere leaves 'My week' where it was" with test_tabs {
  play(() => {
    crew = two_drivers()
    tab = open_for_bo(crew, "/", 390)
    before = spots(tab)
    usually(crew.bo, day_of(1), :free)
    expect becomes_true(5s, () => tab.is_visible("Still right"))
    expect spots(tab) == before
  })
}

test "'Still right' moves nothing on the narrowest phone, though it brings a request"
    with test_tabs {
  play(() => {
    var crew = with_usual_week()
    crew.skip_weeks(8)
    tab = crew.ann.open_tab("/")
    tab.resize(320, 900)
    expect tab.has_text(css(".usual-status"), "ran out on Sun 25 Apr 2027")
    before = spots(tab)
    tab.click("Still right")
    await_gap(tab, "Tuesday night, 27 Apr")
    expect tab.has_text(css(".usual-status"), "run through Sun 20 Jun 2027")
    expect tab.is_visible("11 shifts left to mark") and spots(tab) == before
  })
}

type JustBefore = appeal_comes | request_goes | copies_last_week | slow_save

// Stet drops a press by itself if it takes it for a double one, or for one on something that moved.
test "a press on a mark counts at once, whatever came just before it" with test_tabs {
  set_time_limit(5m)
  play(() => {
    crew = two_drivers()
    all_mark([crew.bo], day_of(1), :free)
    all_mark([crew.bo], night_of(10), :pinch)
    tab = open_for_bo(crew, "/?week=2027-03-08", 1280)
    button = "Wednesday night: Free"
    spot = tab.bounding_box(button)
    tab.hover(button)
    wait(1s)
    match each(JustBefore.all) {
      :appeal_comes => {
        crew.captain.send(Server.appeals.make(night_of(2)))
        await_gap(tab, "Tuesday night, 2 Mar")
      }
      :request_goes => {
        crew.bo.send(Server.requests.reply(night_of(10), :accept))
        await_gap(tab, none)
      }
      :copies_last_week => tab.tap("Copy last week")
      :slow_save => {
        tab.set_network(:late_request(3s))
        tab.tap("Wednesday night: Impossible")
      }
    }

    if each(false, true) { tab.tap(button) } else { click_at(tab, spot) }
    expect tab.attribute(button, "aria-pressed") == "true"
    wait(10s)
    expect mark_of(crew.bo, night_of(10)) == :free
  })
}

// ## Whatever changes, in whatever window

table Screen | address: Str        | monday: Int | buttons_per_shift: Int {
  this_week  | "/"                 | 1           | 3
  next_week  | "/?week=2027-03-08" | 8           | 3
  usual_week | "/week/usual"       | 1           | 4
}

type Width = Int where 320 <= it <= 1400
type Scroll = Int where 0 <= it <= 1000

// Bo presses on this screen. His other steps come from another device.
type Step =
  | press(u8)
  | appeal(Slot)
  | end_appeal(Slot)
  | ann_marks(Slot, Mark)
  | ask_and_accept(Slot)
  | mark_the_rest(Mark)
  | set_usual(Slot, Mark?)

// Presses one of the buttons that are clear of a phone's bars, so that nothing has to scroll. That
// fails if something lies over it.
fn press_in_sight(crew: Drivers, tab: BrowserTab, screen: Screen, choice: u8) {
  all = spots(tab)
  in_sight = List.filled_by(all.size, at => at).filter(at => 60.0 < all[at].y < 790.0)
  at = in_sight[Int(choice) % in_sight.size]
  shift = shifts_of_week(march(screen.monday))[at / screen.buttons_per_shift]
  mark = Mark.all.get(at % screen.buttons_per_shift)
  button = button_for(shift, mark?.label else "Leave blank")

  // "Leave blank" is disabled while the shift is blank.
  if mark is not none or tab.is_enabled(button) {
    tab.point_at(button, 10.0, 10.0)
    tab.pointer_down()
    tab.pointer_up()
  }

  saved = if screen is :usual_week {
    if crew.bo.send(Server.usual.mine()) is some(week) { week.marks[shift.slot()] } else { none }
  } else {
    mark_of(crew.bo, shift)
  }

  expect saved == mark
}

fn take_step(crew: Drivers, tab: BrowserTab, screen: Screen, step: Step) {
  week = shifts_of_week(march(screen.monday))
  match step {
    :press(choice) => press_in_sight(crew, tab, screen, choice)
    // An appeal is refused if the shift is covered, and so is an acceptance.
    :appeal(slot) => crew.captain.send(Server.appeals.make(week[slot])) catch _ {}
    :end_appeal(slot) => crew.captain.send(Server.appeals.end(week[slot]))
    :ann_marks(slot, mark) => all_mark([crew.ann], week[slot], mark)
    :ask_and_accept(slot) => {
      all_mark([crew.bo], week[slot], :pinch)
      crew.bo.send(Server.requests.reply(week[slot], :accept)) catch _ {}
    }
    :mark_the_rest(mark) => crew.bo.send(Server.marks.set_the_rest(march(screen.monday), mark))
    :set_usual(slot, mark) => usually(crew.bo, week[slot], mark)
  }
}

test "no mark, request or appeal moves a shift's buttons, and every press counts" (
  screen: Screen,
  width: Width,
  scroll: Scroll,
  first_mark: Mark,
  steps: [Step; 4],
) with test_tabs {
  set_time_limit(10m)
  play(() => {
    crew = two_drivers()
    all_mark([crew.bo], day_of(1), first_mark)  // which he can copy to next week
    tab = open_for_bo(crew, screen.address, width)
    tab.scroll_by(css("h1"), 0.0, F64(scroll))
    wait(1s)
    before = spots(tab)
    for step in steps {
      take_step(crew, tab, screen, step)
      wait(3s)  // An open page hears of a change within two seconds.
      expect spots(tab) == before
    }
  })
}

// A line can wrap at just a few widths, which drawn ones may miss. Text and buttons are also larger
// on a touch screen.
fn spots_at_each_width(tab: BrowserTab) -> List<List<BoundingBox>> {
  List.filled_by(49, step => 320 + 20 * step).map(width => {
    tab.resize(width, 900)
    expect_nothing_cut_off(tab)
    spots(tab)
  })
}

// A space that keeps its size has to be large enough for whatever is in it.
fn expect_nothing_cut_off(tab: BrowserTab) {
  expect not tab.overflows_horizontally(css(".banner > *, .toolbar, .day, .picker button"))
  for space in [".banner > *", ".usual-status", ".toolbar"] {
    if tab.count(css(space)) == 0 { continue }
    outer = tab.bounding_box(css(space))
    expect tab.bounding_boxes(css("{space} > *")).all(inner => {
      outer.y <= inner.y and inner.y + inner.height <= outer.y + outer.height
    })
  }
}

test "at every width, a blank week and a full one have their buttons in the same spots"
    with test_tabs {
  set_time_limit(5m)
  play(() => {
    crew = two_drivers()
    all_mark([crew.bo], night_of(1), :impossible)
    crew.bo.open_tab("/").close()  // This leaves his browser signed in.
    tab = open_blank_tab(browser: "Bo")
    if each(false, true) { tab.add_touch_screen() }
    tab.visit(each(Screen.next_week, Screen.usual_week).address)
    blank = spots_at_each_width(tab)

    for at, mark in Mark.all { usually(crew.bo, day_of(5 + at), mark) }
    all_mark([crew.bo], night_of(8), :pinch)
    crew.bo.send(Server.requests.reply(night_of(8), :accept))
    crew.captain.send(Server.appeals.make(day_of(3)))
    crew.bo.send(Server.marks.set_the_rest(march(8), :impossible))
    wait(3s)
    expect tab.is_visible("Still right")
    expect spots_at_each_width(tab) == blank
  })
}

// A browser scrolls by itself to follow whatever is at the window's top, even if that only moved
// within its own space.
test "at every scroll position, a change at the window's top leaves the days where they were"
    with test_tabs {
  set_time_limit(5m)
  play(() => {
    crew = two_drivers()
    tab = open_for_bo(
      crew,
      each(Screen.this_week, Screen.usual_week).address,
      each(390, 1280),
      height: 400,
    )
    while spots(tab)[0].y > -50.0 {
      tab.scroll_by(css("body"), 0.0, 12.0)
      wait(500ms)
      before = spots(tab)

      // These change the banner, the usual week's status, the toolbar and Monday's labels.
      for mark in [some(Mark.pinch), none] {
        usually(crew.bo, day_of(1), mark)
        wait(3s)
        expect spots(tab) == before
      }
    }
  })
}
