import test_tabs { css }
import server/scenarios { TestClient, checkpoint, stored_rows, wait }
import ../share/shifts { day_of, day_on, in_2027, march, night_of, night_on }
import ./appeals
import ./fixtures { Drivers, three_drivers, with_usual_week }
import ./helpers { asked_about, covered, left_to_mark, mark_of, usually }
import ./main { play }
import ./marks
import ./reminders
import ./requests
import ./usual

with scenarios

fn runs_through(member: TestClient) -> Date? { member.send(Server.usual.mine())?.through }

test "a usual week applies at once, and to each week as that opens" {
  play(() => {
    var crew = with_usual_week()
    expect covered(crew.captain) == [day_of(2), day_of(9), day_of(16), day_of(23)]
    expect asked_about(crew.ann) == [night_of(2), night_of(9), night_of(16), night_of(23)]
    for monday in [1, 8, 15, 22] { expect left_to_mark(crew.ann, march(monday)) == 11 }
    expect runs_through(crew.ann) == in_2027(4, 25) and runs_through(crew.bo) is none
    crew.skip_weeks(1)
    expect covered(crew.captain) == [day_of(9), day_of(16), day_of(23), day_of(30)]
  })
}

test "no change to a usual week undoes a hand mark or a reply" {
  play(() => {
    crew = with_usual_week()
    crew.ann.send(Server.marks.set(day_of(9), :impossible))
    crew.ann.send(Server.marks.set(day_of(16), :free))
    crew.ann.send(Server.requests.reply(night_of(2), :accept))
    crew.ann.send(Server.requests.reply(night_of(9), :decline))
    usually(crew.ann, day_of(2), :impossible)
    usually(crew.ann, night_of(2), :free)
    expect covered(crew.captain) == [night_of(2), day_of(16), night_of(16), night_of(23)]
    expect asked_about(crew.ann).is_empty()
    crew.ann.send(Server.usual.clear())
    expect covered(crew.captain) == [night_of(2), day_of(16)]
  })
}

test "a usual week runs out after eight weeks, unless it's still right" {
  play(() => {
    var crew = with_usual_week()
    crew.skip_weeks(5)
    expect covered(crew.captain) == [day_on(4, 6), day_on(4, 13), day_on(4, 20)]
    expect asked_about(crew.ann).map(it => it.date.day) == [6, 13, 20]
    expect left_to_mark(crew.ann, in_2027(4, 26)) == 13
    crew.ann.send(Server.usual.renew())
    expect runs_through(crew.ann) == in_2027(5, 30) and covered(crew.captain).has(day_on(4, 27))
  })
}

test "one that has run out is kept" {
  play(() => {
    var crew = with_usual_week()
    crew.skip_weeks(9)
    expect covered(crew.captain).is_empty() and runs_through(crew.ann) == in_2027(4, 25)
    crew.ann.send(Server.usual.renew())
    expect runs_through(crew.ann) == in_2027(6, 27) and covered(crew.captain).has(day_on(5, 4))
  })
}

test "a change to one that has run out renews all of it" {
  play(() => {
    var crew = with_usual_week()
    crew.skip_weeks(8)
    expect covered(crew.captain).is_empty()
    usually(crew.ann, day_of(5), :impossible)
    expect runs_through(crew.ann) == in_2027(6, 20)
    expect covered(crew.captain) == [day_on(4, 27), day_on(5, 4), day_on(5, 11), day_on(5, 18)]
    expect left_to_mark(crew.ann, in_2027(4, 26)) == 10
  })
}

// It's 26 April, and the captain has appealed for Wednesday's day.
fn appeal_after_it_runs_out() -> Drivers {
  var crew = with_usual_week()
  crew.ann.send(Server.reminders.set(true))
  crew.skip_weeks(8)
  expect covered(crew.captain).is_empty() and asked_about(crew.ann).is_empty()
  crew.captain.send(Server.appeals.make(day_on(4, 28)))
  crew
}

test "a usual 'impossible' doesn't run out, so no appeal reaches its member" {
  play(() => {
    (crew, since, wednesday) = (appeal_after_it_runs_out(), checkpoint(), day_on(4, 28))
    expect asked_about(crew.bo) == [wednesday] and asked_about(crew.ann).is_empty()
    expect left_to_mark(crew.ann, in_2027(4, 26)) == 13
    mine = crew.ann.send(Server.marks.week(none)).shifts[4]
    expect mine.shift == wednesday and mine.mark == :impossible and mine.source == :usual
    expect crew.ann.send(Server.requests.come(wednesday)) fails e
      and e.message == "You've marked that shift impossible."
    wait(14h)
    expect since.outgoing_calls("MAIL ann@example.com").is_empty()

    crew.captain.send(Server.appeals.make(day_on(4, 27)))
    expect asked_about(crew.ann) == [day_on(4, 27)]
  })
}

test "'Mark the rest' leaves it alone, but a hand mark comes first" {
  play(() => {
    crew = appeal_after_it_runs_out()
    crew.ann.send(Server.marks.set_the_rest(in_2027(4, 26), :free))
    expect covered(crew.captain).size == 13 and not covered(crew.captain).has(day_on(4, 28))
    crew.ann.send(Server.marks.set(day_on(4, 28), :free))
    expect covered(crew.captain).size == 14
  })
}

test "it ends once it's changed or cleared" {
  play(() => {
    crew = appeal_after_it_runs_out()
    crew.ann.send(each(Server.usual.clear(), Server.usual.set(day_of(3).slot(), none)))
    expect asked_about(crew.ann).has(day_on(4, 28))
  })
}

test "the eight weeks start with that of the shift under way, and end with Sunday's night" {
  play(() => {
    var crew = three_drivers()
    wait(6 * 24h + 20h)  // It's 05:00 on Monday.
    usually(crew.ann, night_of(7), :free)
    expect runs_through(crew.ann) == in_2027(4, 25)
    wait(1h)
    usually(crew.bo, night_of(7), :free)
    expect runs_through(crew.bo) == in_2027(5, 2)

    crew.skip_weeks(5)
    expect mark_of(crew.ann, night_on(4, 25)) == :free
    expect mark_of(crew.ann, night_on(5, 2)) is none
  })
}

test "a shift that's over shows only its hand mark" {
  play(() => {
    ann = with_usual_week().ann
    ann.send(Server.marks.set(night_of(2), :pinch))
    wait(48h)
    expect mark_of(ann, day_of(2)) is none and mark_of(ann, night_of(2)) == :pinch
    expect mark_of(ann, day_of(3)) == :impossible
  })
}

test "a usual week with no marks is gone, and can't be renewed" {
  play(() => {
    ann = with_usual_week().ann
    for shift in [day_of(2), night_of(2), day_of(3)] { usually(ann, shift, none) }
    expect runs_through(ann) is none and stored_rows("usual_weeks").is_empty()
    expect ann.send(Server.usual.renew()) fails e and e.message == "You have no usual week."
  })
}

// ## Through the page

const lasting = "“Impossible” doesn't run out."

test "a member sets their usual week, changes it and clears it" with test_tabs {
  play(() => {
    crew = three_drivers()
    tab = crew.ann.open_tab("/")
    expect tab.has_text(css(".plans"), "Not set yet.") and not tab.is_visible("Still right")
    tab.click("Usual week")
    for button in ["Monday daytime: Free", "Sunday night: Impossible", "Sunday night: Free"] {
      tab.click(button)
    }

    expect tab.texts(css("[aria-pressed=true]")) == ["Free", "Free"]
      and covered(crew.captain).size == 8
    tab.click("Monday daytime: Leave blank")
    expect covered(crew.captain) == [night_of(7), night_of(14), night_of(21), night_of(28)]
    expect tab.is_visible("“Free” and “in a pinch” run through Sun 25 Apr 2027. {lasting}")
    expect tab.has_text(css("main"), "Only those run out: “impossible” stays until you change")
    tab.click("Clear")
    tab.click("Clear it")
    expect tab.is_visible("Not set yet.") and tab.count(css("[aria-pressed=true]")) == 0
    expect covered(crew.captain).is_empty()
  })
}

test "a usual mark says so in a word, until it's chosen by hand" with test_tabs {
  play(() => {
    tab = with_usual_week().ann.open_tab("/")
    expect tab.is_visible("11 shifts left to mark") and tab.count(css("[aria-pressed=true]")) == 3
    expect tab.texts(css("[aria-pressed=true] small")) == ["usual", "usual", "usual"]
    tab.click("Tuesday daytime: Free")
    expect tab.texts(css("[aria-label='Tuesday daytime'] [aria-pressed=true]")) == ["Free"]
    expect tab.count(css(".usual")) == 2 and tab.is_visible("11 shifts left to mark")
  })
}

test "a member sees that their usual week has run out, and says it's still right" with test_tabs {
  play(() => {
    var crew = with_usual_week()
    crew.skip_weeks(8)
    tab = crew.ann.open_tab("/")
    expect tab.is_visible("“Free” and “in a pinch” ran out on Sun 25 Apr 2027. {lasting}")
      and tab.is_visible("13 shifts left to mark")
    expect tab.texts(css("[aria-label='Wednesday daytime'] [aria-pressed=true] small")) == ["usual"]
    tab.click("Still right")
    expect tab.is_visible("“Free” and “in a pinch” run through Sun 20 Jun 2027. {lasting}")
      and tab.is_visible("11 shifts left to mark")
  })
}
