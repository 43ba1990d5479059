import calls { Edit }
import test_tabs { css }
import server/scenarios { Reply, TestClient, anonymous, checkpoint, stored_rows, wait }
import server/two_worlds
import ../share/shifts { day_of, march, night_of }
import ./account
import ./answers { Mark }
import ./appeals
import ./away
import ./board
import ./fixtures {
  Station, one_short, recruit, station, three_drivers, with_usual_truck, with_usual_week,
}
import ./helpers {
  all_mark, as_captain, asked_about, disqualify, go_away, id_of, invited, joined, log_of, qualify,
  seat_named, usually,
}
import ./main { play }
import ./marks
import ./notices
import ./people
import ./reminders
import ./requests
import ./roles { Role }
import ./truck { SeatDetails }
import ./usual

with scenarios

// ## Two worlds
// Each of these plays a scene twice, changing only a secret. The outsiders then call every route,
// and the test fails if any of them is sent something different.

fn mark_tuesday(member: TestClient, mark: Mark) -> Reply {
  member.post_call(Server.marks.set(night_of(2), mark))
}

fn reply_in_a_pinch(member: TestClient, choice: requests.Reply) -> Reply {
  _ = mark_tuesday(member, :pinch)
  member.post_call(Server.requests.reply(night_of(2), choice))
}

// two_worlds can't make up the arguments for these, so a scene ends by having an outsider send
// them. They're aimed at Di's seat and shift.
fn probe(crew: Station, outsider: TestClient) {
  crew.captain.send(Server.people.invite("gus", "gus@example.com", :member))
  qualify(crew.captain, "gus", "Firefighter")
  for name in ["di", "gus"] {
    _ = outsider.post_call(Server.people.withdraw(id_of(crew.captain, name)))
  }

  usually(outsider, night_of(4), :pinch)
  outsider.send(Server.usual.renew())
  for day in [2, 5] {
    _ = crew.captain.post_call(Server.appeals.make(night_of(day)))
    _ = outsider.post_call(Server.requests.come(night_of(day)))
  }

  crew.captain.send(Server.appeals.end(night_of(2)))
  _ = mark_tuesday(outsider, :pinch)
  for choice in [requests.Reply.accept, :decline, :reconsider] {
    _ = outsider.post_call(Server.requests.reply(night_of(2), choice))
  }
}

type Unavailable = in_a_pinch | impossible | declined

fn hold_back(member: TestClient, how: Unavailable) -> Reply {
  match how {
    :in_a_pinch => mark_tuesday(member, :pinch)
    :impossible => mark_tuesday(member, :impossible)
    :declined => reply_in_a_pinch(member, :decline)
  }
}

test "nobody can tell a refusal, 'impossible' or 'in a pinch' from a blank" {
  set_time_limit(5m)
  secret = each(Unavailable.all)
  two_worlds.run(play, worlds => {
    crew = station()
    all_mark([crew.ann, crew.bo, crew.cy], night_of(2), :free)
    all_mark([crew.ed], night_of(2), :pinch)
    _ = worlds.secretly(
      owner: crew.di,
      outsiders: [crew.captain, crew.ed],
      () => hold_back(crew.di, secret),
    )

    _ = reply_in_a_pinch(crew.ed, :accept)
    for outsider in [copy crew.ed, copy crew.captain] { probe(crew, outsider) }
  })
}

test "nobody can tell whether an appeal reaches a member, or whether they've said no" {
  set_time_limit(5m)
  secret = each(Unavailable.all)
  two_worlds.run(play, worlds => {
    crew = station()
    all_mark([crew.ann, crew.bo, crew.cy], night_of(2), :free)
    crew.captain.send(Server.appeals.make(night_of(2)))
    _ = worlds.secretly(
      owner: crew.di,
      outsiders: [crew.captain, crew.ed],
      () => hold_back(crew.di, secret),
    )
    for call in [Server.appeals.end(night_of(2)), Server.appeals.make(night_of(2))] {
      crew.captain.send(call)
    }

    _ = crew.captain.send(Server.board.week(none))
    crew.ed.send(Server.requests.come(night_of(2)))
    for outsider in [copy crew.ed, copy crew.captain] { probe(crew, outsider) }
  })
}

test "the captain can't tell someone who accepted from someone who was free" {
  set_time_limit(5m)
  two_worlds.run(play, worlds => {
    crew = station()
    _ = worlds.secretly_either(
      owner: crew.di,
      outsiders: [crew.captain],
      () => reply_in_a_pinch(crew.di, :accept),
      () => mark_tuesday(crew.di, :free),
    )

    qualify(crew.captain, "captain", "Driver")  // to be shown an appeal
    probe(crew, crew.captain)
  })
}

test "nobody can tell someone who answered an appeal from someone who was free" {
  set_time_limit(5m)
  two_worlds.run(play, worlds => {
    crew = station()
    crew.captain.send(Server.appeals.make(night_of(2)))
    _ = worlds.secretly_either(
      owner: crew.di,
      outsiders: [crew.captain, crew.ed],
      () => crew.di.post_call(Server.requests.come(night_of(2))),
      () => mark_tuesday(crew.di, :free),
    )

    _ = crew.di.send(Server.marks.week(march(8)))  // She alone can tell, by "Copy last week".
    for outsider in [copy crew.ed, copy crew.captain] { probe(crew, outsider) }
  })
}

test "nobody can tell a usual week and dates away from the same marks made by hand" {
  set_time_limit(5m)
  two_worlds.run(play, worlds => {
    crew = station()
    all_mark([crew.ed], night_of(9), :pinch)
    _ = worlds.secretly_either(
      owner: crew.di,
      outsiders: [crew.captain, crew.ed],
      () => {
        usually(crew.di, day_of(2), :free)
        usually(crew.di, night_of(2), :pinch)
        usually(crew.di, day_of(3), :impossible)
        crew.di.post_call(Server.away.add(march(9), march(16), 0))
      },
      () => {
        for day in 9..=16 {
          for shift in [day_of(day), night_of(day)] { all_mark([crew.di], shift, :impossible) }
        }

        for day in [3, 17, 24] { all_mark([crew.di], day_of(day), :impossible) }
        for day in [2, 23] { all_mark([crew.di], day_of(day), :free) }
        all_mark([crew.di], night_of(23), :pinch)
        mark_tuesday(crew.di, :pinch)
      },
    )

    for day in [1, 8, 15, 22] { _ = crew.captain.send(Server.board.week(march(day))) }
    for outsider in [copy crew.ed, copy crew.captain] { probe(crew, outsider) }
  })
}

test "nobody can tell whether a member has dismissed a notice" {
  set_time_limit(5m)
  two_worlds.run(play, worlds => {
    crew = station()
    dismissal = Server.notices.dismiss(crew.ann.send(Server.notices.mine())[0].id)
    _ = worlds.secretly(
      owner: crew.ann,
      outsiders: [crew.captain, crew.bo],
      () => crew.ann.post_call(dismissal),
    )

    qualify(crew.captain, "bo", "Crew leader")
    for outsider in [copy crew.bo, copy crew.captain] {
      outsider.send(dismissal)
      probe(crew, outsider)
    }
  })
}

// A captain who changes the truck or removes someone can tell, which is why that's logged.
test "a captain who only looks can't tell which of two firefighters is free" {
  set_time_limit(5m)
  two_worlds.run(
    play,
    except: ["POST /_calls/truck/set_qualified", "POST /_calls/people/remove"],
    worlds => {
      crew = station()
      _ = worlds.secretly_either(
        owner: crew.di,
        outsiders: [crew.captain, crew.cy],
        () => mark_tuesday(crew.di, :free),
        () => mark_tuesday(crew.ed, :free),
      )

      for outsider in [copy crew.cy, copy crew.captain] { probe(crew, outsider) }
    },
  )
}

// ## What members are told

test "a request tells a member when the only other driver can't, and everyone is told so"
    with test_tabs {
  play(() => {
    captain = with_usual_truck()
    (ann, bo) = (recruit(captain, "ann", ["Driver"]), recruit(captain, "bo", ["Driver"]))
    all_mark([ann], night_of(2), :free)
    all_mark([ann], night_of(3), :impossible)
    for day in [2, 3] { all_mark([bo], night_of(day), :pinch) }
    expect asked_about(bo) == [night_of(3)]

    tab = ann.open_tab("/privacy")
    expect not tab.is_visible("Easy to guess")
    expect tab.has_text(css("main"), "the only other driver can tell when you aren't available")
  })
}

test "answers are kept for as long as members are told" with test_tabs {
  play(() => {
    (ann, _) = invited("ann")
    all_mark([ann], day_of(22), :impossible)
    tab = ann.open_tab("/privacy")
    expect tab.has_text(css("main"), "deleted within about two weeks of the shift")
    tab.close()
    wait(21 * 24h)
    expect stored_rows("answers").size == 1
    wait(15 * 24h)
    expect stored_rows("answers").is_empty()
  })
}

test "a usual week and dates away aren't logged, and members are told so" with test_tabs {
  play(() => {
    crew = with_usual_week()
    go_away(crew.ann, 9, 16)
    expect log_of(crew.bo)[..1] == ["Captain took Fay off the Driver seat."]
    tab = crew.ann.open_tab("/privacy")
    expect tab.has_text(css("main"), "your usual week, your dates away, your requests")
    expect tab.has_text(css("main"), "all are deleted at once if you're removed")
  })
}

// ## The server's log
// A captain who starts the server has this on their screen, and is sent each member's id.

test "the server's log doesn't say who declined" {
  play(() => {
    crew = one_short()
    di_id = id_of(crew.captain, "di")
    wait(2m)  // for the lines about her sign-in
    since = checkpoint()
    crew.di.send(Server.requests.reply(night_of(2), :decline))
    wait(2m)
    expect since.log_lines().filter(line => line.contains(di_id)) == []
  })
}

test "the server's log doesn't say who dismissed a notice" {
  play(() => {
    ann = three_drivers().ann
    wait(2m)
    since = checkpoint()
    ann.send(Server.notices.dismiss(ann.send(Server.notices.mine())[0].id))
    wait(2m)
    expect since.log_lines() == []
  })
}

type PrivateStep =
  | mark(Mark)
  | mark_the_rest(Mark)
  | copy_week
  | reply(requests.Reply)
  | come
  | want_mail(Bool)
  | want_friday_mail(Bool)
  | usual_mark(Mark?)
  | still_right
  | leave
  | stay
  | look

// Some of these are refused, which mustn't show either.
fn take_step(member: TestClient, step: PrivateStep) -> Reply {
  match step {
    :mark(mark) => mark_tuesday(member, mark)
    :mark_the_rest(mark) => member.post_call(Server.marks.set_the_rest(march(1), mark))
    :copy_week => member.post_call(Server.marks.copy_last_week(march(8)))
    :reply(choice) => member.post_call(Server.requests.reply(night_of(2), choice))
    :come => member.post_call(Server.requests.come(night_of(3)))
    :want_mail(is_wanted) => member.post_call(Server.reminders.set(is_wanted))
    :want_friday_mail(is_wanted) => member.post_call(Server.reminders.set_friday(is_wanted))
    :usual_mark(mark) => member.post_call(Server.usual.set(night_of(2).slot(), mark))
    :still_right => member.post_call(Server.usual.renew())
    :leave => member.post_call(Server.away.add(march(2), march(3), 0))
    :stay =>
      member.post_call(Server.away.cancel(member.send(Server.away.mine()).first()?.id else ""))
    :look => member.post_call(Server.requests.inbox())
  }
}

test "nothing that a member does about their shifts adds to the server's log" (
  steps: [PrivateStep; 6],
) {
  set_time_limit(5m)
  play(() => {
    crew = one_short()
    crew.captain.send(Server.appeals.make(night_of(3)))
    wait(2m)
    since = checkpoint()
    for step in steps { _ = take_step(crew.di, step) }
    wait(8h)  // until after the reminders
    expect since.log_lines() == []
  })
}

// ## The log of the captains' changes

test "a captain who singles someone out is seen to, and that member is warned" with test_tabs {
  play(() => {
    crew = station()
    _ = recruit(crew.captain, "fay", ["Crew leader"])  // so that Ann can drive in Bo's place
    tab = crew.bo.open_tab("/privacy")
    expect tab.texts(css(".seats small")) == ["You and 1 other"]
      and not tab.is_visible("Easy to guess")

    disqualify(crew.captain, "ann", "Driver")
    tab.reload()
    expect tab.is_visible("Easy to guess") and tab.has_text(css(".seats small"), "Only you")

    qualify(crew.captain, "ann", "Driver")
    crew.captain.send(Server.people.remove(id_of(crew.captain, "cy")))
    tab.reload()
    expect tab.texts(css(".log div"))[..4] == [
      "Captain took cy off the Firefighter seat.",
      "Captain removed cy from the brigade.",
      "Captain qualified ann as Driver.",
      "Captain took ann off the Driver seat.",
    ]
    expect anonymous().send(Server.privacy.log(none)) fails e and e.kind is :signed_out
  })
}

test "a member is sent to look, although the captain has put everything back" with test_tabs {
  play(() => {
    crew = three_drivers()
    tab = crew.fay.open_tab("/")
    for name in ["Ann", "Bo"] { disqualify(crew.captain, name, "Driver") }
    for name in ["Ann", "Bo"] { qualify(crew.captain, name, "Driver") }
    tab.reload()
    expect tab.texts(css("a[href='/privacy'] .count")) == ["1"]
  })
}

test "a flood of changes doesn't push an old one out of reach" with test_tabs {
  play(() => {
    crew = station()
    driver = seat_named(crew.captain, "Driver")
    for _ in 0..12 { crew.captain.send(Server.truck.move_seat(driver.id, none)) }
    tab = crew.bo.open_tab("/privacy")
    expect tab.texts(css(".log div"))[0]
      == "Captain put the seats in the order Crew leader, Firefighter, Driver."
    tab.click("Older changes")
    expect tab.texts(css(".log div")) == [
      "Captain qualified ann as Crew leader.",
      "Captain qualified ann as Driver.",
      "Captain invited ann as a member.",
      "Captain added the seat Firefighter (2 places).",
      "Captain added the seat Crew leader (1 place).",
      "Captain added the seat Driver (1 place).",
    ]
  })
}

test "a captain's new name doesn't rewrite their lines, or hide who wrote them" with test_tabs {
  play(() => {
    (captain, (ann, _)) = (as_captain(), invited("ann"))
    captain.send(Server.truck.add_seat(SeatDetails { name: "Driver" }))
    _ = captain.send(Server.account.rename(Edit.of("Captain", "ann")))
    captain.send(Server.truck.add_seat(SeatDetails { name: "Medic" }))
    _ = captain.send(Server.account.rename(Edit.of("ann", "Captain")))
    tab = ann.open_tab("/privacy")
    expect tab.texts(css(".log .renamed")) == ["This captain is now called Captain."]
    expect tab.has_text(css(".log li:first-child"), "ann added the seat Medic (1 place).")
    expect log_of(ann) == [
      "ann added the seat Medic (1 place).",
      "Captain added the seat Driver (1 place).",
      "Captain invited ann as a member.",
    ]
  })
}

test "a name can't turn a line of the log back to front" with test_tabs {
  play(() => {
    (captain, ann) = (as_captain(), joined("ann"))
    captain.send(Server.truck.add_seat(SeatDetails { name: "Spy\u{202e}" }))
    _ = captain.send(Server.account.rename(Edit.of("Captain", "Captain\u{202e}")))
    qualify(captain, "ann", "Spy\u{202e}")
    tab = ann.open_tab("/privacy")
    expect tab.has_text(css(".log"), "qualified ann as Spy")
    expect not tab.texts(css(".log li")).any(line => line.contains("\u{202e}"))
  })
}

// ## Who is in the brigade

// As in "Ann, Captain, Invited".
fn listed_for(member: TestClient) -> List<Text> {
  tab = member.open_tab("/privacy")
  List.filled_by(tab.count(css(".people li")), at => {
    tab.texts(css(".people li:nth-child({at + 1}) > *")).join(", ")
  })
}

test "a captain who invites a second Ann is seen to" with test_tabs {
  play(() => {
    crew = three_drivers()
    others: List<Text> = ["Bo, Member", "Captain, Captain", "Cy, Member", "Fay, Member"]
    crew.captain.send(Server.people.invite("Ann", "second@example.com", :captain))
    expect log_of(crew.cy)[..1] == ["Captain invited Ann as a captain."]
    expect listed_for(crew.cy) == ["Ann, Member", "Ann, Captain, Invited"] + others
    expect not crew.cy.post_call(Server.privacy.people()).body.contains("@")
    expect not crew.cy.post_call(Server.privacy.log(none)).body.contains("@")

    crew.captain.send(Server.people.withdraw(crew.id("second")))
    expect log_of(crew.cy)[..1] == ["Captain withdrew Ann's invitation."]
    expect listed_for(crew.cy) == ["Ann, Member"] + others
  })
}

test "members see who has been removed, and who is back" with test_tabs {
  play(() => {
    crew = three_drivers()
    stayed: List<Text> = ["Ann, Member", "Bo, Member", "Captain, Captain", "Cy, Member"]
    disqualify(crew.captain, "Bo", "Driver")
    crew.captain.send(Server.people.remove(crew.id("Fay")))
    expect log_of(crew.cy)[..3] == [
      "Captain took Fay off the Driver seat.",
      "Captain removed Fay from the brigade.",
      "Captain took Bo off the Driver seat.",
    ]
    expect listed_for(crew.cy) == stayed

    crew.captain.send(Server.people.bring_back(crew.id("Fay")))
    expect log_of(crew.cy)[..1] == ["Captain brought Fay back."]
    expect listed_for(crew.cy) == stayed + ["Fay, Member"]
  })
}

test "members see who reads the board" with test_tabs {
  play(() => {
    crew = three_drivers()
    crew.captain.send(Server.people.set_role(crew.id("Bo"), :captain))
    expect listed_for(crew.cy).has("Bo, Captain")
    expect crew.cy.open_tab("/privacy").is_visible("Changes to the truck and the people")
    expect anonymous().send(Server.privacy.people()) fails e and e.kind is :signed_out
    for role in [Role.captain, :member] {
      crew.captain.send(Server.people.set_role(crew.id("Bo"), role))
    }

    expect log_of(crew.cy)[..3] == [
      "Captain made Bo a member.",
      "Captain made Bo a captain.",
      "Captain qualified Fay as Driver.",
    ]
  })
}

test "an invitation is logged each time that it's sent, with the name and role that it has then" {
  play(() => {
    (captain, (ann, _)) = (as_captain(), invited("Ann"))
    for role in [Role.member, :member, :captain] {
      captain.send(Server.people.invite("Gus", "gus@example.com", role))
    }

    captain.send(Server.people.invite("Ann", "gus@example.com", :member))
    expect log_of(ann)[..5] == [
      "Captain invited Ann as a member.",
      "Captain invited Gus as a captain.",
      "Captain invited Gus as a member.",
      "Captain invited Gus as a member.",
      "Captain invited Ann as a member.",
    ]
  })
}

test "a call that's refused, or that changes nothing, adds no line" {
  play(() => {
    crew = three_drivers()
    crew.captain.send(Server.people.remove(crew.id("Fay")))
    log = crew.cy.send(Server.privacy.log(none))
    for call in [
      Server.people.remove(crew.id("Fay")),
      Server.people.bring_back(crew.id("Bo")),
      Server.people.set_role(crew.id("Bo"), :member),
    ] {
      crew.captain.send(call)
      expect crew.cy.send(call) fails e and e.kind is :forbidden
    }

    for call in [
      Server.people.invite("Ann", "ann@example.com", :captain),
      Server.people.invite("Fay", "fay@example.com", :member),
      Server.people.invite("Gus", "not an address", :member),
      Server.people.withdraw(crew.id("Bo")),
      Server.people.set_role(crew.id("Captain"), :member),
      Server.people.remove(crew.id("Captain")),
      Server.people.set_role("nobody", :captain),
      Server.people.remove("nobody"),
      Server.people.bring_back("nobody"),
      Server.people.withdraw("nobody"),
    ] {
      expect crew.captain.post_call(call).status() is 400..=499
    }

    expect crew.cy.send(Server.privacy.log(none)) == log
  })
}
