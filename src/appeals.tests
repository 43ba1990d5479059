import calls { Seen }
import tasks
import test_tabs { css }
import server/scenarios { TestClient, anonymous, becomes_true, kill, start, stored_rows, wait }
import ../share/shifts { day_of, march, night_of, night_on }
import ./fixtures { SmallCrew, small_crew, three_drivers, two_drivers }
import ./helpers {
  No, all_mark, appealed, asked_of, cancel_first_spell, covered, disqualify, go_away, inbox_of,
  invited, left_to_mark, mark_of, qualify, report, say_no, usually,
}
import ./main { play }
import ./marks { MyShift }
import ./privacy
import ./requests { Request }
import ./truck

with scenarios

// ## Making and ending one

test "an appeal is on the board for just its shift, and changes no mark, gap or log" {
  play(() => {
    crew = small_crew()
    log = crew.di.send(Server.privacy.log(none))
    crew.appeal()
    expect appealed(crew.captain) == [night_of(2)]
      and report(crew.captain, night_of(2)) == "short: Driver, Firefighter"
    expect stored_rows("answers").is_empty()
    crew.captain.send(Server.appeals.end(night_of(2)))
    expect appealed(crew.captain).is_empty() and crew.di.send(Server.privacy.log(none)) == log
  })
}

test "making an appeal twice or ending it twice changes nothing, and any captain can end it" {
  play(() => {
    crew = small_crew()
    for day in [2, 2, 3] { crew.appeal(shift: night_of(day)) }
    kill()
    start([])
    expect appealed(crew.captain) == [night_of(2), night_of(3)]
    (second, _) = invited("Eve", :captain)
    for _ in 0..2 {
      second.send(Server.appeals.end(night_of(2)))
      expect appealed(crew.captain) == [night_of(3)]
    }
  })
}

test "only a captain can make or end an appeal" {
  play(() => {
    crew = small_crew()
    crew.appeal()
    for call in [Server.appeals.make(night_of(3)), Server.appeals.end(night_of(2))] {
      expect crew.bo.send(call) fails e and e.kind is :forbidden
      expect anonymous().send(call) fails e and e.kind is :signed_out
    }

    expect appealed(crew.captain) == [night_of(2)]
  })
}

test "an appeal is refused unless its shift is open and short, and the truck has seats" {
  play(() => {
    crew = small_crew()
    last_night = night_on(2, 28)
    expect crew.appeal(shift: last_night) fails e and e.message == "That shift is already over."
    expect crew.appeal(shift: day_of(29)) fails e and e.message.contains("too far ahead")
    all_mark([crew.bo, crew.cy], night_of(2), :free)
    expect crew.appeal() fails e and e.message == "That shift is already covered."
    for shift in [day_of(1), night_of(28)] { crew.appeal(shift: shift) }
    expect appealed(crew.captain) == [day_of(1), night_of(28)]

    for seat in crew.captain.send(Server.truck.list()) {
      crew.captain.send(Server.truck.remove_seat(Seen.of(seat)))
    }

    expect crew.appeal() fails e and e.message == "The truck has no seats to fill."
    expect stored_rows("appeals").size == 2
  })
}

test "the board hides an appeal while its shift is covered, and it can still be ended" {
  play(() => {
    (crew, is_ended) = (small_crew(), each(true, false))
    crew.appeal()
    all_mark([crew.bo, crew.cy], night_of(2), :free)
    expect appealed(crew.captain).is_empty()
    if is_ended { crew.captain.send(Server.appeals.end(night_of(2))) }
    all_mark([crew.cy], night_of(2), :impossible)
    expect appealed(crew.captain).is_empty() == is_ended
  })
}

test "an appeal leaves the board with its shift, and is deleted with that shift's answers" {
  play(() => {
    crew = small_crew()
    for shift in [night_of(7), day_of(8)] { crew.appeal(shift: shift) }
    wait(6 * 24h + 10h)
    expect appealed(crew.captain) == [night_of(7), day_of(8)]
    wait(24h)
    expect appealed(crew.captain).is_empty()
    wait(8 * 24h)
    expect stored_rows("appeals").size == 1
    wait(7 * 24h)
    expect stored_rows("appeals").is_empty()
  })
}

// ## Who is shown it

// Everyone's cards, as in "Ann, appeal: Driver or Firefighter".
fn SmallCrew.cards(self) -> List<Text> {
  everyone = [
    ("Ann", copy @ann),
    ("Bo", copy @bo),
    ("Cy", copy @cy),
    ("Di", copy @di),
    ("Captain", copy @captain),
  ]
  everyone.flat_map(((name, member)) => {
    asked_of(member).map(it => "{name}, {it.reason.name}: {it.seats.join(" or ")}")
  })
}

test "an appeal is shown to those who would fill a place, and leaves their shift blank" {
  play(() => {
    crew = small_crew()
    expect crew.cards().is_empty()
    crew.appeal()
    expect crew.cards()
      == ["Ann, appeal: Driver or Firefighter", "Bo, appeal: Driver", "Cy, appeal: Firefighter"]
    for member in [copy crew.ann, copy crew.bo, copy crew.cy] {
      expect asked_of(member)[0].shift == night_of(2) and left_to_mark(member, march(1)) == 14
    }
  })
}

test "a driver is shown it if the other could change seats, but not if that's no help" {
  play(() => {
    (crew, is_ann_free) = (small_crew(), each(true, false))
    all_mark([if is_ann_free { crew.ann } else { crew.bo }], night_of(2), :free)
    crew.appeal()
    expect report(crew.captain, night_of(2)) == "short: Firefighter"
    other: Text = if is_ann_free { "Bo, appeal: Driver" } else { "Ann, appeal: Firefighter" }
    expect crew.cards() == [other, "Cy, appeal: Firefighter"]
  })
}

test "a waiting request says that the captain has appealed, and is accepted as before" {
  play(() => {
    crew = small_crew()
    all_mark([crew.bo], night_of(2), :pinch)
    crew.appeal()
    expect asked_of(crew.bo) == [Request { shift: night_of(2), seats: ["Driver"], reason: :both }]
    crew.bo.send(Server.requests.reply(night_of(2), :accept))
    expect inbox_of(crew.bo).accepted == [night_of(2)]
    expect crew.cards() == ["Ann, appeal: Firefighter", "Cy, appeal: Firefighter"]
    expect crew.cy.send(Server.requests.reply(night_of(2), :accept)) fails e
      and e.message.contains("no request to answer")
  })
}

test "appeals and requests are in order of shift, with one card for each" {
  play(() => {
    crew = small_crew()
    usually(crew.bo, night_of(2), :pinch)
    for shift in [night_of(28), night_of(9), day_of(9), day_of(1)] { crew.appeal(shift: shift) }
    expect asked_of(crew.bo).map(it => (it.shift, it.reason.name)) == [
      (day_of(1), "appeal"),
      (night_of(2), "pinch"),
      (day_of(9), "appeal"),
      (night_of(9), "both"),
      (night_of(16), "pinch"),
      (night_of(23), "pinch"),
      (night_of(28), "appeal"),
    ]
  })
}

test "nobody who has said no is shown an appeal, whether they said so before it or after" {
  play(() => {
    (crew, how, is_before) = (small_crew(), each(No.all), each(true, false))
    if not is_before { crew.appeal() }
    say_no(crew.ann, how)
    crew.appeal()
    expect crew.cards() == ["Bo, appeal: Driver", "Cy, appeal: Firefighter"]
  })
}

test "someone who reconsiders is told of the appeal, and their request outlasts it" {
  play(() => {
    crew = small_crew()
    say_no(crew.bo, :declined)
    crew.appeal()
    crew.bo.send(Server.requests.reply(night_of(2), :reconsider))
    expect crew.cards().has("Bo, both: Driver")
    crew.captain.send(Server.appeals.end(night_of(2)))
    expect crew.cards() == ["Bo, pinch: Driver"]
  })
}

test "an appeal outlasts a restart, and follows the truck until another captain ends it" {
  play(() => {
    crew = small_crew()
    for _ in 0..2 { crew.appeal() }
    kill()
    start([])
    expect asked_of(crew.ann).size == 1
    qualify(crew.captain, "Di", "Firefighter")
    disqualify(crew.captain, "Cy", "Firefighter")
    expect crew.cards()
      == ["Ann, appeal: Driver or Firefighter", "Bo, appeal: Driver", "Di, appeal: Firefighter"]
    invited("Eve", :captain).0.send(Server.appeals.end(night_of(2)))
    expect crew.cards().is_empty()
  })
}

test "an appeal that nobody ends is shown until its shift is over" {
  play(() => {
    crew = small_crew()
    crew.appeal()
    wait(march(3).start_of_day() + 5h + 59m - Clock.now())
    expect crew.cards().size == 3
    wait(1m)
    expect crew.cards().is_empty()
  })
}

// ## "I can come"

fn come(member: TestClient) { member.send(Server.requests.come(night_of(2))) }

const not_needed = "Thank you, but the appeal has ended or you're no longer needed for that shift."

test "coming covers the shift and hides the appeal, until the gap opens again" {
  play(() => {
    crew = small_crew()
    all_mark([crew.bo], night_of(2), :free)
    crew.appeal()
    come(crew.cy)
    marked = crew.cy.send(Server.marks.week(none)).shifts.filter(it => it.mark is not none)
    expect marked
      == [MyShift { shift: night_of(2), mark: :free, source: :hand, is_accepted: false }]
    expect report(crew.captain, night_of(2)) == "covered" and crew.cards().is_empty()
    expect come(crew.ann) fails e and e.message == not_needed
    expect mark_of(crew.ann, night_of(2)) is none

    all_mark([crew.cy], night_of(2), :pinch)
    expect crew.cards() == ["Ann, appeal: Firefighter", "Cy, both: Firefighter"]
  })
}

test "a driver who comes lets the other change seats" {
  play(() => {
    crew = small_crew()
    all_mark([crew.ann], night_of(2), :free)
    crew.appeal()
    come(crew.bo)
    expect report(crew.captain, night_of(2)) == "covered"
  })
}

test "nobody can come who isn't shown an appeal, or tell from that whether there is one" {
  play(() => {
    crew = small_crew()
    for member in [copy crew.ann, copy crew.di] {
      expect come(member) fails e and e.message == not_needed
    }

    crew.appeal()
    expect come(crew.di) fails e and e.message == not_needed
    crew.captain.send(Server.appeals.end(night_of(2)))
    expect come(crew.ann) fails e and e.message == not_needed
    crew.appeal()
    wait(45h)
    expect come(crew.ann) fails e and e.message == "That shift is already over."
    expect stored_rows("answers").is_empty()
  })
}

test "a press from a screen that's behind doesn't undo a no" {
  play(() => {
    (crew, how) = (small_crew(), each(No.all))
    crew.appeal()
    say_no(crew.ann, how)
    before = crew.ann.send(Server.marks.week(none))
    expect come(crew.ann) fails e
      and e.message == match how {
        :by_hand | :usually => "You've marked that shift impossible."
        :away => "You're away then. Cancel those dates first."
        :declined | :backed_out => "You've declined the request for that shift."
      }

    expect crew.ann.send(Server.marks.week(none)) == before
    expect report(crew.captain, night_of(2)) == "short: Driver, Firefighter"
  })
}

test "nor can someone come who has a request instead, or who is already counted" {
  play(() => {
    crew = small_crew()
    crew.appeal()
    all_mark([crew.ann], night_of(2), :pinch)
    expect come(crew.ann) fails e and e.message.contains("you'll have a request")
    crew.ann.send(Server.requests.reply(night_of(2), :accept))
    expect come(crew.ann) fails e and e.message == "You're already counted for that shift."
    expect mark_of(crew.ann, night_of(2)) == :pinch
  })
}

test "of two people who come for the last place at once, just one is marked free" {
  play(() => {
    crew = small_crew()
    all_mark([crew.bo], night_of(2), :free)
    crew.appeal()
    both = [copy crew.ann, copy crew.cy]
    simulate(only: [], () => {
      replies = tasks.map_index(2, i => both[i].post_call(Server.requests.come(night_of(2))))
      expect replies.count(it => it.status() == 200) == 1
      for i in 0..2 {
        expect (mark_of(both[i], night_of(2)) == :free) == (replies[i].status() == 200)
      }
    })
  })
}

test "a press that races the appeal's end is saved just when it's confirmed" {
  play(() => {
    crew = small_crew()
    crew.appeal()
    racing = [
      (copy crew.cy, Server.requests.come(night_of(2))),
      (copy crew.captain, Server.appeals.end(night_of(2))),
    ]

    simulate(only: [], () => {
      replies = tasks.map_index(2, i => racing[i].0.post_call(racing[i].1))
      expect replies[1].status() == 200 and crew.cards().is_empty()
      expect replies[0].status() == if mark_of(crew.cy, night_of(2)) == :free { 200 } else { 400 }
    })
  })
}

// ## Through the page

const request_count = "a[href='/requests'] .count"

test "an appeal gives a number and a banner to just those who are shown it" with test_tabs {
  play(() => {
    crew = small_crew()
    crew.appeal()
    (member, seats) = each(
      (copy crew.ann, "Driver or Firefighter"),
      (copy crew.bo, "Driver"),
      (copy crew.cy, "Firefighter"),
      (copy crew.di, ""),
      (copy crew.captain, ""),
    )
    tab = member.open_tab("/")
    expect tab.is_visible("14 shifts left to mark")
    if seats.is_empty() {
      expect tab.count(css(request_count)) == 0 and tab.count(css(".asked")) == 0
      return
    }

    expect tab.texts(css(request_count)) == ["1"]
    expect tab.has_text(css(".asked"), "You could fill a gap on Tuesday night, 2 Mar.")
    tab.click(css(".asked"))
    expect tab.texts(css(".requests p")) == [
      "The crew is short, and the captain has appealed for help. Could you turn out as {seats}?",
    ]
    expect tab.texts(css(".requests button")) == ["I can come"]
  })
}

test "a member comes, whatever the network does" with test_tabs {
  play(() => {
    crew = small_crew()
    crew.appeal()
    tab = crew.cy.open_tab("/requests")
    tab.set_network(each(:ok, :lost_request(1), :lost_reply(1), :repeat(5s)))
    tab.click("I can come: Tuesday night, 2 Mar")
    wait(45s)
    expect tab.is_visible("Nothing is waiting for you") and tab.count(css(request_count)) == 0
    expect mark_of(crew.cy, night_of(2)) == :free
      and report(crew.captain, night_of(2)) == "short: Driver"
    expect not tab.has_text(css("body"), "already counted")
  })
}

test "a member whose press is overtaken is told why" with test_tabs {
  play(() => {
    crew = small_crew()
    all_mark([crew.bo], night_of(2), :free)
    crew.appeal()
    tab = crew.ann.open_tab("/requests")
    tab.set_network(:late_request(2s))
    tab.click("I can come: Tuesday night, 2 Mar")
    come(crew.cy)
    expect becomes_true(10s, () => tab.has_text(css("body"), not_needed))
    expect mark_of(crew.ann, night_of(2)) is none
  })
}

test "'I can come' isn't copied to the next week, until its member chooses a mark for it"
    with test_tabs {
  play(() => {
    crew = three_drivers()
    crew.captain.send(Server.appeals.make(night_of(2)))
    come(crew.bo)
    expect covered(crew.captain) == [night_of(2)]
    expect not crew.bo.open_tab("/?week=2027-03-08").is_visible("Copy last week")

    all_mark([crew.bo], day_of(3), :free)
    kill()
    start([])
    tab = crew.bo.open_tab("/?week=2027-03-08")
    tab.click("Copy last week")
    expect mark_of(crew.bo, day_of(10)) == :free and mark_of(crew.bo, night_of(9)) is none
    expect tab.is_visible("13 shifts left to mark")

    tab.click("This week")
    tab.click("Tuesday night: Free")
    tab.click("Next week")
    tab.click("Copy last week")
    expect covered(crew.captain) == [night_of(2), day_of(3), night_of(9), day_of(10)]
  })
}

test "'I can come' outlasts a spell, and still isn't copied until it's given a mark"
    with test_tabs {
  play(() => {
    crew = two_drivers()
    crew.captain.send(Server.appeals.make(night_of(2)))
    come(crew.bo)
    go_away(crew.bo, 2, 2)
    expect asked_of(crew.ann)
      == [Request { shift: night_of(2), seats: ["Driver"], reason: :appeal }]
    cancel_first_spell(crew.bo)
    expect covered(crew.captain) == [night_of(2)]
    tab = crew.bo.open_tab("/?week=2027-03-08")
    expect tab.is_visible("Mark the rest") and not tab.is_visible("Copy last week")

    all_mark([crew.bo], night_of(2), :pinch)
    tab.reload()
    tab.click("Copy last week")
    expect asked_of(crew.bo) == [
      Request { shift: night_of(2), seats: ["Driver"], reason: :both },
      Request { shift: night_of(9), seats: ["Driver"], reason: :pinch },
    ]
  })
}

test "someone with a request has one card, which tells of the appeal" with test_tabs {
  play(() => {
    crew = small_crew()
    all_mark([crew.bo], night_of(2), :pinch)
    tab = crew.bo.open_tab("/requests")
    expect tab.texts(css(".requests p")) == ["The crew is short. Could you turn out as Driver?"]
    crew.appeal()
    expect becomes_true(10s, () => tab.has_text(css(".requests"), "the captain has appealed"))
    expect tab.texts(css(".requests button")) == ["Decline", "Accept"]
    expect tab.texts(css(request_count)) == ["1"]

    (verb, list) = each(("Accept", "You've accepted"), ("Decline", "You've declined"))
    wait(1s)  // since the card has just changed
    tab.click("{verb} Tuesday night, 2 Mar")
    expect tab.texts(css("section[aria-label=\"{list}\"] li small")) == ["2 Mar, 18:00–06:00"]
    expect tab.is_visible("Nothing is waiting for you") and tab.count(css(request_count)) == 0
  })
}

test "a captain appeals from a shift's details, and ends it there" with test_tabs {
  play(() => {
    crew = small_crew()
    (tab, tuesday) = (crew.captain.open_tab("/cover"), "Tuesday night: needs Driver, Firefighter")
    expect tab.count(css(".tile .appeal")) == 0
    tab.click(tuesday)
    expect tab.is_focused("Close")
    if each(true, false) {
      tab.click("Appeal for help")
    } else {
      tab.double_click("Appeal for help")
    }

    expect tab.is_focused("End the appeal")
    expect tab.has_text(css("dialog"), "An appeal is out for this shift.")
    expect tab.texts(css("dialog .row button")) == ["End the appeal", "Close"]
    tab.click("Close")
    expect tab.count(css(".tile .appeal")) == 1 and tab.has_text(tuesday, "Appeal")
    expect crew.cards().size == 3

    tab.click(tuesday)
    tab.click("End the appeal")
    expect tab.texts(css("dialog .row button")) == ["Appeal for help", "Close"]
    expect tab.count(css(".tile .appeal")) == 0 and crew.cards().is_empty()
  })
}

test "a covered shift shows no appeal, and offers none" with test_tabs {
  play(() => {
    crew = small_crew()
    crew.appeal()
    all_mark([crew.bo, crew.cy], night_of(2), :free)
    tab = crew.captain.open_tab("/cover")
    tab.click("Tuesday night: covered")
    expect tab.count(css(".appeal")) == 0 and tab.texts(css("dialog .row button")) == ["Close"]
    all_mark([crew.cy], night_of(2), :pinch)
    expect becomes_true(10s, () => tab.is_visible("End the appeal"))
  })
}
