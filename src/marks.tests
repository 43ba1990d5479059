import test_tabs { BrowserTab, css }
import server/scenarios { anonymous, kill, start, wait }
import ../share/shifts { day_of, march, night_of }
import ./helpers { joined, mark_of }
import ./main { play }

with scenarios

fn is_pressed(tab: BrowserTab, button: Str) -> Bool {
  tab.attribute(button, "aria-pressed") == "true"
}

test "a mark is the member's own, and lasts through a restart" {
  play(() => {
    (ann, bo) = (joined("ann"), joined("bo"))
    ann.send(Server.marks.set(night_of(9), :pinch))
    kill()
    start([])
    expect mark_of(ann, night_of(9)) == :pinch
    expect mark_of(ann, day_of(9)) is none and mark_of(bo, night_of(9)) is none
    expect anonymous().send(Server.marks.week(none)) fails e and e.kind is :signed_out
  })
}

test "a shift can be marked until it ends, and up to four weeks ahead" {
  play(() => {
    ann = joined("ann")
    ann.send(Server.marks.set(night_of(28), :free))
    expect ann.send(Server.marks.set(day_of(29), :free)) fails e and e.message.contains("too far")
    wait(8h + 55m)
    ann.send(Server.marks.set(day_of(1), :free))
    wait(5m)
    expect ann.send(Server.marks.set(day_of(1), :impossible)) fails e
      and e.message == "That shift is already over."
  })
}

test "a member marks a shift, and changes their mind" with test_tabs {
  play(() => {
    ann = joined("ann")
    tab = ann.open_tab("/")
    expect tab.has_text(css(".alert"), "You aren't qualified for a seat yet")
    tab.click("Tuesday night: Free")
    expect is_pressed(tab, "Tuesday night: Free") and mark_of(ann, night_of(2)) == :free
    tab.click("Tuesday night: Impossible")
    expect tab.texts(css("[aria-pressed=true]")) == ["Impossible"]
    expect mark_of(ann, night_of(2)) == :impossible
  })
}

test "a mark shows at once, and goes back if it can't be saved" with test_tabs {
  play(() => {
    tab = joined("ann").open_tab("/")
    tab.set_network(:offline)
    tab.click("Friday daytime: Free")
    expect is_pressed(tab, "Friday daytime: Free")
    wait(1m)
    expect not is_pressed(tab, "Friday daytime: Free")
    expect tab.has_text(css("body"), "The server can't be reached")
  })
}

test "marking the rest leaves alone what's marked, and what's over" with test_tabs {
  play(() => {
    ann = joined("ann")
    ann.send(Server.marks.set(day_of(3), :free))
    wait(10h)
    tab = ann.open_tab("/")
    expect tab.is_disabled("Monday daytime: Free") and tab.is_visible("12 shifts left to mark")
    tab.click("Mark the rest")
    tab.click(css("[role=menuitem]", text: "Impossible"))
    expect tab.is_visible("All marked. Thank you!")
    expect mark_of(ann, day_of(1)) is none and mark_of(ann, day_of(3)) == :free
    expect mark_of(ann, night_of(7)) == :impossible and mark_of(ann, day_of(8)) is none
  })
}

test "copying last week fills only the blanks" with test_tabs {
  play(() => {
    ann = joined("ann")
    ann.send(Server.marks.set(day_of(3), :free))
    ann.send(Server.marks.set(night_of(5), :pinch))
    ann.send(Server.marks.set(day_of(10), :impossible))
    tab = ann.open_tab("/")
    expect not tab.is_visible("Copy last week")
    tab.click("Next week")
    tab.click("Copy last week")
    expect is_pressed(tab, "Wednesday daytime: Impossible")
      and is_pressed(tab, "Friday night: In a pinch")
    expect tab.is_visible("12 shifts left to mark") and not tab.is_visible("Copy last week")
  })
}

test "a week that's over or too far ahead can't be filled" {
  play(() => {
    monday = each(march(1).plus_days(-7) else never, march(2), march(29))
    call = each(Server.marks.set_the_rest(monday, :free), Server.marks.copy_last_week(monday))
    expect joined("ann").send(call) fails e and e.message.contains("this week and the next three")
  })
}
