// Presses under Requests, just as what's there is moving.
import test_tabs { BoundingBox, BrowserTab, css }
import server/scenarios { wait }
import ../share/shifts { night_of }
import ./appeals
import ./fixtures { Drivers, three_drivers }
import ./helpers { all_mark, click_at, inbox_of, point_at_middle }
import ./main { play }
import ./marks
import ./requests

with scenarios

// Returns the last time at which the cards hadn't yet changed, or else `since`. becomes_true can
// notice a quarter of a second late.
fn await_cards(tab: BrowserTab, count: Int, since: Moment) -> Moment {
  var unchanged_at = since
  while tab.count(css(".requests li")) != count {
    unchanged_at = Clock.now()
    expect unchanged_at - since < 10s
    wait(10ms)
  }

  unchanged_at
}

// Bo has requests for the nights of the 2nd and the 3rd.
fn two_requests() -> (Drivers, BrowserTab) {
  crew = three_drivers()
  for day in [2, 3] { all_mark([crew.bo], night_of(day), :pinch) }
  tab = crew.bo.open_tab("/requests")
  tab.resize(1280, 800)
  (crew, tab)
}

test "a click that was meant for a request that has just gone accepts nothing" with test_tabs {
  play(() => {
    (crew, tab) = two_requests()
    spot = tab.bounding_box("Accept Tuesday night, 2 Mar")
    all_mark([crew.ann], night_of(2), :free)
    _ = await_cards(tab, 1, Clock.now())
    wait(250ms)
    click_at(tab, spot)
    wait(2s)
    expect inbox_of(crew.bo).accepted.is_empty()

    click_at(tab, spot)
    expect inbox_of(crew.bo).accepted == [night_of(3)]
    expect tab.is_visible("Thank you. You now count toward the crew for Wednesday night, 3 March.")
  })
}

test "a press that began too soon sends nothing, however long it's held, and says so"
    with test_tabs {
  play(() => {
    (crew, tab) = two_requests()
    spot = tab.bounding_box("Accept Tuesday night, 2 Mar")
    all_mark([crew.ann], night_of(2), :free)
    _ = await_cards(tab, 1, Clock.now())
    wait(900ms)
    point_at_middle(tab, spot)
    tab.pointer_down()
    wait(300ms)
    tab.pointer_up()
    expect tab.has_text(css("body"), "This page had just changed, so that press was ignored.")
    expect inbox_of(crew.bo).accepted.is_empty()
  })
}

test "every confirmation names its shift" with test_tabs {
  play(() => {
    (crew, tab) = two_requests()
    crew.captain.send(Server.appeals.make(night_of(11)))
    for (button, confirmation) in [
      ("Accept Tuesday night, 2 Mar", "You now count toward the crew for Tuesday night, 2 March."),
      ("Decline Wednesday night, 3 Mar", "You aren't counted for Wednesday night, 3 March."),
      ("Back out: Tuesday night, 2 Mar", "You aren't counted for Tuesday night, 2 March."),
      ("Reconsider: Wednesday night, 3 Mar", "asked again about Wednesday night, 3 March,"),
      (
        "I can come: Thursday night, 11 Mar",
        "You're now marked free for Thursday night, 11 March.",
      ),
    ] {
      wait(6s)
      tab.click(button)
      expect tab.has_text(css("body"), confirmation)
    }
  })
}

// ## Whatever moves, and however

type Entry = request | appeal | accepted | declined
type Cause = card_goes | card_comes | card_comes_and_goes | own_reply | going_back
type Delay = Int where 0 <= it < 1000  // in milliseconds

fn add_entry(crew: Drivers, day: Int, entry: Entry) {
  if entry is :appeal { return crew.captain.send(Server.appeals.make(night_of(day))) }
  all_mark([crew.bo], night_of(day), :pinch)
  if entry is :accepted { crew.bo.send(Server.requests.reply(night_of(day), :accept)) }
  if entry is :declined { crew.bo.send(Server.requests.reply(night_of(day), :decline)) }
}

// Each button that answers for a shift, with that shift's date.
fn buttons(tab: BrowserTab) -> List<(Int, BoundingBox)> {
  [1, 2, 3, 4, 5].flat_map(day => {
    target = css("main li button[aria-label$=', {day} Mar']")
    boxes: List<BoundingBox> = if tab.count(target) == 0 { [] } else { tab.bounding_boxes(target) }
    boxes.map(box => (day, box))
  })
}

// Returns the buttons as they were just before the last change, and when that was.
fn move_things(crew: Drivers, tab: BrowserTab, cause: Cause) -> (List<(Int, BoundingBox)>, Moment) {
  var before = buttons(tab), since = Clock.now()
  count = tab.count(css(".requests li"))
  match cause {
    :card_goes => all_mark([crew.ann], night_of(2), :free)
    :card_comes => add_entry(crew, 1, :appeal)
    :card_comes_and_goes => {
      add_entry(crew, 1, :appeal)
      _ = await_cards(tab, count + 1, since)
      before = buttons(tab)
      wait(600ms)
      since = Clock.now()
      crew.captain.send(Server.appeals.end(night_of(1)))
    }
    :own_reply => tab.click("Accept Tuesday night, 2 Mar")
    :going_back => {
      tab.click("My week")
      all_mark([crew.ann], night_of(2), :free)
      since = Clock.now()
      tab.back()
    }
  }

  count_after = match cause {
    :card_comes => count + 1
    :card_comes_and_goes => count
    else => count - 1
  }

  (before, await_cards(tab, count_after, since))
}

test "for a second after anything moves, no click answers for a shift that wasn't in that spot" (
  cause: Cause,
  entries: [Entry; 3],
  is_phone: Bool,
  delay: Delay,
) with test_tabs {
  set_time_limit(5m)
  play(() => {
    crew = three_drivers()
    for at, entry in [Entry.request][..] + entries { add_entry(crew, 2 + at, entry) }
    tab = crew.bo.open_tab("/requests")
    tab.resize(if is_phone { 390 } else { 1280 }, 1600)
    (before, moved_at) = move_things(crew, tab, cause)
    answers = (inbox_of(crew.bo), crew.bo.send(Server.marks.week(none)))

    wait(max(0s, moved_at + Duration.from_ms(delay) - Clock.now()))
    for (day, spot) in buttons(tab) {
      is_new_here = not before.any(it => it.0 == day and it.1.overlaps(spot))
      if is_new_here and Clock.now() - moved_at < 1s { click_at(tab, spot) }
    }

    wait(2s)
    expect (inbox_of(crew.bo), crew.bo.send(Server.marks.week(none))) == answers
  })
}
