// Presses under Requests, just as what's there is moving.
import test_tabs { BoundingBox, BrowserTab, css }
import server/scenarios { becomes_true, wait }
import ../share/shifts { night_of }
import ./board { all_mark }
import ./main { play }
import ./people { Drivers, three_drivers }
import ./appeals
import ./requests

with scenarios

fn point_at_middle(tab: BrowserTab, spot: BoundingBox) {
  page = tab.bounding_box(css("main"))
  tab.point_at(css("main"), spot.x + spot.width / 2.0 - page.x, spot.y + spot.height / 2.0 - page.y)
}

fn click_at(tab: BrowserTab, spot: BoundingBox) {
  point_at_middle(tab, spot)
  tab.pointer_down()
  tab.pointer_up()
}

// Bo has requests for the nights of the 2nd and the 3rd.
fn two_requests() -> (Drivers, BrowserTab) {
  crew = three_drivers()
  for day in [2, 3] { all_mark([crew.bo], night_of(day), :pinch) }
  tab = crew.bo.open_tab("/requests")
  tab.resize(1280, 800)
  (crew, tab)
}

test "a click that was meant for a request that has just gone accepts nothing" with test_tabs {
  play(() => {
    (crew, tab) = two_requests()
    spot = tab.bounding_box("Accept Tuesday night, 2 Mar")
    all_mark([crew.ann], night_of(2), :free)
    expect becomes_true(10s, () => tab.count(css(".requests li")) == 1)
    wait(250ms)
    click_at(tab, spot)
    wait(2s)
    expect crew.bo.send(Server.requests.inbox()).accepted.is_empty()

    click_at(tab, spot)
    expect crew.bo.send(Server.requests.inbox()).accepted == [night_of(3)]
    expect tab.is_visible("Thank you. You now count toward the crew for Wednesday night, 3 March.")
  })
}

test "every confirmation names its shift" with test_tabs {
  play(() => {
    (crew, tab) = two_requests()
    crew.captain.send(Server.appeals.make(night_of(11)))
    for (button, confirmation) in [
      ("Accept Tuesday night, 2 Mar", "You now count toward the crew for Tuesday night, 2 March."),
      ("Decline Wednesday night, 3 Mar", "You aren't counted for Wednesday night, 3 March."),
      ("Back out: Tuesday night, 2 Mar", "You aren't counted for Tuesday night, 2 March."),
      ("Reconsider: Wednesday night, 3 Mar", "asked again about Wednesday night, 3 March,"),
      (
        "I can come: Thursday night, 11 Mar",
        "You're now marked free for Thursday night, 11 March.",
      ),
    ] {
      wait(6s)
      tab.click(button)
      expect tab.has_text(css("body"), confirmation)
    }
  })
}
