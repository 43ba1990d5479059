import tasks
import test_tabs { css }
import server/scenarios { TestClient, wait }
import ../share/shifts { day_of, day_on, in_2027, march, night_of }
import ./fixtures { two_drivers, with_usual_week }
import ./helpers {
  all_mark, asked_about, cancel_first_spell, covered, go_away, inbox_of, joined, left_to_mark,
  mark_of, move_to,
}
import ./main { play }
import ./marks
import ./requests { Reply }
import ./usual

with scenarios

fn listed(member: TestClient) -> List<MySpell> { member.send(Server.away.mine()) }

test "a spell hides every mark and ends an acceptance, and only the marks come back" {
  play(() => {
    crew = with_usual_week()
    for day in [8, 10] { crew.ann.send(Server.marks.set(night_of(day), :free)) }
    crew.ann.send(Server.requests.reply(night_of(9), :accept))
    crew.bo.send(Server.marks.set(night_of(9), :pinch))
    expect asked_about(crew.bo).is_empty()

    expect go_away(crew.ann, 9, 16) fails e and e.message.contains("You've accepted a shift")
    go_away(crew.ann, 9, 16, told: 1)
    expect covered(crew.captain) == [day_of(2), night_of(8), day_of(23)]
    expect asked_about(crew.ann) == [night_of(2), night_of(23)]
    expect asked_about(crew.bo) == [night_of(9)]
    expect inbox_of(crew.ann).accepted.is_empty() and inbox_of(crew.ann).declined.is_empty()
    expect crew.ann.send(Server.marks.set(day_of(11), :free)) fails e and e.message.contains("away")
    for choice in Reply.all {
      expect crew.ann.send(Server.requests.reply(night_of(16), choice)) fails e
        and e.message.contains("away")
    }

    cancel_first_spell(crew.ann)
    expect covered(crew.captain)
      == [day_of(2), night_of(8), day_of(9), night_of(10), day_of(16), day_of(23)]
    expect asked_about(crew.ann) == [night_of(2), night_of(16), night_of(23)]
    expect inbox_of(crew.ann).declined == [night_of(9)]
  })
}

test "adding a spell and cancelling it keeps the acceptances on either side" {
  play(() => {
    (crew, nights) = (two_drivers(), [night_of(2), night_of(20)])
    for night in nights {
      all_mark([crew.ann], night, :pinch)
      crew.ann.send(Server.requests.reply(night, :accept))
    }

    go_away(crew.ann, 9, 16)
    cancel_first_spell(crew.ann)
    expect inbox_of(crew.ann).accepted == nights and covered(crew.captain) == nights
  })
}

test "a spell is in order, and from today to 365 days after it" {
  play(() => {
    ann = joined("Ann")
    leap_day = Date.of(2028, 2, 29) else never
    ann.send(Server.away.add(march(1), leap_day, 0))
    for (first, last, reason) in [
      (march(1), leap_day.plus_days(1) else never, "The last date can be up to 365 days ahead."),
      (in_2027(2, 28), march(1), "The first date can't be before today."),
      (march(10), march(9), "The last date can't be before the first."),
    ] {
      expect ann.send(Server.away.add(first, last, 0)) fails e and e.message == reason
    }

    wait(17h)  // It's 02:00 on the 2nd.
    go_away(ann, 1, 1)
    expect listed(ann).map(it => it.last) == [march(1), leap_day]
    wait(4h)
    expect go_away(ann, 1, 1) fails e and e.message.contains("before today")
    expect listed(ann).map(it => it.last) == [leap_day]
  })
}

test "a member can have 20 spells that aren't over" {
  play(() => {
    (ann, bo) = (joined("Ann"), joined("Bo"))
    go_away(ann, 1, 1)
    for _ in 0..19 { go_away(ann, 5, 6) }
    expect go_away(ann, 9, 9) fails e and e.message.contains("up to 20 spells")
    go_away(bo, 9, 9)
    wait(21h)
    go_away(ann, 9, 9)
    expect go_away(ann, 9, 9) fails _
    cancel_first_spell(ann)
    expect listed(ann).size == 19
  })
}

test "a date stays away for as long as any spell has it" {
  play(() => {
    crew = with_usual_week()
    go_away(crew.ann, 9, 16)
    go_away(crew.ann, 16, 23)
    crew.bo.send(Server.away.cancel(listed(crew.ann)[1].id))
    cancel_first_spell(crew.ann)
    expect covered(crew.captain) == [day_of(2), day_of(9)]
  })
}

test "a spell can be added long before its week opens" {
  play(() => {
    var crew = with_usual_week()
    crew.ann.send(Server.away.add(in_2027(4, 20), in_2027(4, 20), 0))
    crew.skip_weeks(4)
    expect covered(crew.captain) == [day_of(30), day_on(4, 6), day_on(4, 13)]
  })
}

test "only hand marks are copied, and only a shift with no mark of any kind is filled" {
  play(() => {
    crew = with_usual_week()
    go_away(crew.ann, 4, 4)
    crew.ann.send(Server.marks.set(day_of(5), :free))
    crew.ann.send(Server.marks.copy_last_week(march(8)))
    expect left_to_mark(crew.ann, march(8)) == 10 and mark_of(crew.ann, day_of(12)) == :free
    crew.ann.send(Server.marks.set_the_rest(march(8), :impossible))
    expect left_to_mark(crew.ann, march(8)) == 0 and covered(crew.captain).has(day_of(9))
    crew.ann.send(Server.usual.clear())
    expect left_to_mark(crew.ann, march(8)) == 3

    crew.ann.send(Server.marks.set_the_rest(march(1), :free))
    cancel_first_spell(crew.ann)
    expect left_to_mark(crew.ann, march(1)) == 2
  })
}

test "a shift that's over keeps its acceptance, and isn't shown as away" {
  play(() => {
    ann = with_usual_week().ann
    ann.send(Server.marks.set(day_of(1), :pinch))
    ann.send(Server.requests.reply(day_of(1), :accept))
    wait(10h)
    go_away(ann, 1, 1)
    shifts = ann.send(Server.marks.week(none)).shifts
    expect shifts[0].is_accepted and shifts[0].source == :hand
    expect shifts[1].mark == :impossible and shifts[1].source == :away
  })
}

test "nor does that acceptance return, if a new time zone opens its shift again" {
  play(() => {
    crew = with_usual_week()
    crew.ann.send(Server.marks.set(day_of(1), :pinch))
    crew.ann.send(Server.requests.reply(day_of(1), :accept))
    wait(10h)
    go_away(crew.ann, 1, 1)
    move_to(crew.captain, "America/New_York")
    expect not covered(crew.captain).has(day_of(1))
    cancel_first_spell(crew.ann)
    expect not covered(crew.captain).has(day_of(1)) and inbox_of(crew.ann).declined == [day_of(1)]
  })
}

test "of an acceptance and a spell that are sent at once, just one is taken" {
  play(() => {
    crew = with_usual_week()
    racing = [Server.requests.reply(night_of(2), :accept), Server.away.add(march(2), march(2), 0)]
    simulate(only: [], () => {
      replies = tasks.map_index(2, i => crew.ann.post_call(racing[i]))
      expect replies.count(it => it.status() == 200) == 1
      expect covered(crew.captain).has(night_of(2)) == listed(crew.ann).is_empty()
    })
  })
}

// ## Through the page

test "a member is told what a spell will do, adds it, sees it and cancels it" with test_tabs {
  play(() => {
    crew = with_usual_week()
    for day in [2, 9] { crew.ann.send(Server.requests.reply(night_of(day), :accept)) }
    tab = crew.ann.open_tab("/")
    tab.click("Dates away")
    expect tab.is_visible("You have none coming up.") and tab.has_text(css(".effect"), "06:00")
    tab.type("First date", "2027-03-09")
    tab.type("Last date", "2027-03-16")
    expect tab.texts(css(".effect p")) == [
      "You'll be away from 06:00 on Tue 9 Mar 2027 until 06:00 on Wed 17 Mar 2027.",
      "This ends 1 acceptance. You'll have backed out, even if you cancel these dates later.",
    ]

    tab.click("Add these dates")
    expect tab.texts(css(".spells div")) == ["Tue 9 Mar 2027 – Tue 16 Mar 2027"]
    expect tab.value("First date") == "" and inbox_of(crew.ann).accepted == [night_of(2)]

    go_away(crew.ann, 5, 5)
    tab.visit("/?week=2027-03-15")
    expect tab.has_text(css(".plans"), "Fri 5 Mar 2027, and 1 more")
    expect tab.texts(css(".away")) == List.filled(4, "Away")
      and tab.count(css(".picker button")) == 30
    expect tab.has_text(css("[aria-label='Tuesday night']"), "Away")
    expect tab.is_visible("9 shifts left to mark")

    tab.click("Dates away")
    tab.click("Cancel Tue 9 Mar 2027 – Tue 16 Mar 2027")
    expect tab.texts(css(".spells div")) == ["Fri 5 Mar 2027"]
      and covered(crew.captain).has(day_of(9))
  })
}

test "the form says why it's refused, and keeps no dates on the device" with test_tabs {
  play(() => {
    ann = joined("Ann")
    tab = ann.open_tab("/week/away")
    tab.type("First date", "2027-03-10")
    tab.type("Last date", "2027-03-09")
    tab.click("Add these dates")
    expect tab.is_visible("The last date can't be before the first.") and listed(ann).is_empty()
    tab.reload()
    expect tab.value("First date") == ""
  })
}

test "a spell is added once, whatever the network does" with test_tabs {
  play(() => {
    ann = joined("Ann")
    tab = ann.open_tab("/week/away")
    for field in ["First date", "Last date"] { tab.type(field, "2027-03-09") }
    tab.set_network(each(:lost_request(1), :lost_reply(1), :repeat(5s)))
    tab.click("Add these dates")
    wait(45s)
    expect listed(ann).size == 1
  })
}
