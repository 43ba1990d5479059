import test_tabs { css }
import server/scenarios { Checkpoint, checkpoint, kill, last_as_reply, set_peer, start, wait }
import ../share/shifts { day_of, march, night_of, shifts_of_week }
import ./appeals
import ./fixtures { Drivers, one_short, small_crew, station, two_drivers, with_usual_week }
import ./helpers { No, all_mark, go_away, move_to, say_no, usually }
import ./main { play }
import ./marks
import ./people
import ./state { empty_state }

with scenarios

fn mails_to(name: Str, since: Checkpoint) -> Int {
  since.outgoing_calls("MAIL {name}@example.com").size
}

test "a member who opts in is mailed each afternoon until they reply" with test_tabs {
  play(() => {
    (crew, since) = (one_short(), checkpoint())
    tab = crew.di.open_tab("/requests")
    tab.click("Email me when a request is waiting")
    tab.close()
    wait(6h + 50m)
    expect mails_to("di", since) == 0
    wait(20m)
    expect mails_to("di", since) == 1 and mails_to("ed", since) == 0
    body = last_as_reply(since.outgoing_calls("MAIL di@example.com")).body
    expect body.starts_with("https://app.example/requests") and not body.contains("Tuesday")

    wait(20h)
    expect mails_to("di", since) == 1
    crew.di.send(each(Server.requests.reply(night_of(2), :decline), Server.reminders.set(false)))
    wait(8h)
    expect mails_to("di", since) == 1
  })
}

test "the mail comes by the brigade's clocks, and only three days ahead" {
  play(() => {
    (crew, since) = (station(), checkpoint())
    move_to(crew.captain, "Asia/Kolkata")
    crew.di.send(Server.reminders.set(true))
    all_mark([crew.di], day_of(5), :pinch)
    wait(25h + 50m)
    expect mails_to("di", since) == 0
    wait(20m)  // It's 16:40 on Tuesday there.
    expect mails_to("di", since) == 1
    wait(24h)
    expect mails_to("di", since) == 2
  })
}

test "on Monday the three days end with Thursday's day, and on Tuesday they have its night" {
  play(() => {
    (crew, since) = (two_drivers(), checkpoint())
    all_mark([crew.ann], day_of(4), :pinch)
    all_mark([crew.bo], night_of(4), :pinch)
    for member in [copy crew.ann, copy crew.bo] { member.send(Server.reminders.set(true)) }
    wait(14h)
    expect mails_to("ann", since) == 1 and mails_to("bo", since) == 0
    wait(24h)
    expect mails_to("ann", since) == 2 and mails_to("bo", since) == 1
  })
}

test "nobody is mailed about a shift that they marked impossible" {
  play(() => {
    (crew, since) = (one_short(), checkpoint())
    crew.di.send(Server.reminders.set(true))
    all_mark([crew.di], night_of(2), :impossible)
    wait(48h)
    expect mails_to("di", since) == 0
  })
}

test "a mail that waited for the relay is dropped if the shift has become impossible" {
  play(() => {
    crew = one_short()
    for member in [copy crew.di, copy crew.ed] { member.send(Server.reminders.set(true)) }
    set_peer("smtp", :status(451))
    wait(7h + 10m)
    all_mark([crew.di], night_of(2), :impossible)
    since = checkpoint()
    set_peer("smtp", :ok)
    wait(1h)
    expect mails_to("di", since) == 0 and mails_to("ed", since) == 1
  })
}

// ## Appeals

test "appeals send no mail of their own, and count once for the afternoon's" {
  play(() => {
    crew = small_crew()
    crew.cy.send(Server.reminders.set(true))
    since = checkpoint()
    for day in [2, 3] { crew.appeal(shift: night_of(day)) }
    wait(6h + 50m)
    expect since.outgoing_calls("MAIL").is_empty()
    wait(7h)
    expect mails_to("cy", since) == 1 and since.outgoing_calls("MAIL").size == 1
    expect last_as_reply(since.outgoing_calls("MAIL")).body.lines() == [
      "https://app.example/requests",
      "",
      "It's fine to decline, and nobody is told. You can stop these emails there too.",
    ]
  })
}

test "nobody is mailed about an appeal that's far off, or that they've said no to" {
  play(() => {
    crew = small_crew()
    crew.cy.send(Server.reminders.set(true))
    crew.appeal(shift: night_of(9))
    if each(true, false) {
      say_no(crew.cy, each(No.all))
      crew.appeal()
    }

    since = checkpoint()
    wait(14h)
    expect since.outgoing_calls("MAIL").is_empty()
  })
}

test "a mail that waited for the relay is dropped if its appeal has ended" {
  play(() => {
    (crew, is_ended) = (small_crew(), each(true, false))
    crew.cy.send(Server.reminders.set(true))
    crew.appeal()
    set_peer("smtp", :status(451))
    wait(7h + 10m)
    if is_ended { crew.captain.send(Server.appeals.end(night_of(2))) }
    since = checkpoint()
    set_peer("smtp", :ok)
    wait(1h)
    expect mails_to("cy", since) == if is_ended { 0 } else { 1 }
  })
}

// ## When the server or the relay is down

fn go_down_for(time: Duration) {
  kill()
  wait(time)
  start([])
  wait(1m)
}

test "a mail that was missed goes once when the server is back, if that's before 22:00" {
  play(() => {
    (crew, since) = (with_usual_week(), checkpoint())
    crew.ann.send(Server.reminders.set(true))
    wait(6h)
    down = each(4h, 6h + 55m, 7h, 8h)
    go_down_for(down)
    expected = if down < 7h { 1 } else { 0 }
    expect mails_to("ann", since) == expected
    go_down_for(1h)
    wait(10h)
    expect mails_to("ann", since) == expected
    wait(12h)
    expect mails_to("ann", since) == expected + 1
  })
}

test "a request that comes after the day's mail waits for the next day's" {
  play(() => {
    (crew, since) = (station(), checkpoint())
    crew.di.send(Server.reminders.set(true))
    wait(7h + 10m)
    all_mark([crew.di], night_of(2), :pinch)
    go_down_for(1h)
    wait(22h)
    expect mails_to("di", since) == 0
    wait(1h)
    expect mails_to("di", since) == 1
  })
}

test "a mail that was held up doesn't go at night, or as well as the next day's" {
  play(() => {
    with_usual_week().ann.send(Server.reminders.set(true))
    set_peer("smtp", :status(451))
    wait(7h + 10m)
    set_peer("smtp", :ok)
    (since, down) = (checkpoint(), each(7h, 18h, 27h))
    go_down_for(down)
    wait(20m)
    expect mails_to("ann", since) == if down == 27h { 1 } else { 0 }
    wait(30h - down)
    expect mails_to("ann", since) == 1
  })
}

test "a new time zone doesn't bring a second mail that day" {
  play(() => {
    (crew, since) = (with_usual_week(), checkpoint())
    crew.ann.send(Server.reminders.set(true))
    wait(7h + 10m)
    move_to(crew.captain, "America/New_York")
    wait(12h)
    expect mails_to("ann", since) == 1
  })
}

test "an upgrade doesn't repeat the mail that the old release may have sent that day" {
  var db = empty_state()
  upgrade = each(9, 16, 17, 23)
  hours = List.filled_by(48 - upgrade, i => upgrade + i)
  var mailed = List<Int>()
  for hour in hours {
    if start_mailing(edit db, march(1).start_of_day() + 1h * hour) { mailed.push(hour) }
  }

  expect mailed == [16, 40].filter(hour => hour >= upgrade)
}

// ## Friday's mail

// Ann, Bo and Cy want it. Bo is away for all of next week, and Cy has left.
fn friday_at_three() -> Drivers {
  crew = with_usual_week()
  for member in [copy crew.ann, copy crew.bo, copy crew.cy] {
    member.send(Server.reminders.set_friday(true))
  }

  go_away(crew.bo, 8, 14)
  crew.captain.send(Server.people.remove(crew.id("Cy")))
  since = checkpoint()
  wait(4 * 24h + 6h)
  expect since.outgoing_calls("MAIL").is_empty()
  crew
}

test "on Friday, a member who asked is mailed if next week has a blank" {
  play(() => {
    _ = friday_at_three()
    since = checkpoint()
    wait(50m)
    expect mails_to("ann", since) == 0
    wait(20m)
    expect mails_to("ann", since) == 1
    expect last_as_reply(since.outgoing_calls("MAIL")).body.lines() == [
      "https://app.example/?week=2027-03-08",
      "",
      "Only you can see your marks. You can stop these emails under Requests.",
    ]

    wait(6 * 24h)
    expect since.outgoing_calls("MAIL").size == 1
    wait(24h)
    expect ["ann", "bo", "cy", "captain"].map(name => mails_to(name, since)) == [2, 1, 0, 0]
  })
}

test "Friday's mail goes once when the server is back, if that's before 22:00" {
  play(() => {
    _ = friday_at_three()
    (since, down) = (checkpoint(), each(4h, 8h))
    go_down_for(down)
    expected = if down == 4h { 1 } else { 0 }
    expect mails_to("ann", since) == expected
    wait(1h)
    go_down_for(1s)
    wait(48h)
    expect since.outgoing_calls("MAIL").size == expected
  })
}

test "a member can get both kinds on one day, and a single blank is enough" {
  play(() => {
    (ann, since, is_full) = (friday_at_three().ann, checkpoint(), each(true, false))
    for shift in shifts_of_week(march(8)) {
      if is_full or shift != night_of(14) { usually(ann, shift, :pinch) }
    }

    ann.send(Server.reminders.set(true))
    wait(2h)
    expect mails_to("ann", since) == if is_full { 1 } else { 2 }
    wait(24h)
    expect message_ids(since).size == mails_to("ann", since)
  })
}

// A mailbox shows one mail for each of these.
fn message_ids(since: Checkpoint) -> Set<Text> {
  Set.of(since.outgoing_calls("MAIL ann@example.com").map(it => it.header("Message-ID")))
}

test "a crash around 16:00 neither loses Friday's mail nor makes another" {
  set_time_limit(5m)
  play(() => {
    _ = friday_at_three()
    wait(59m)
    since = checkpoint()
    simulate(only: [:crash], () => wait(2m))
    wait(2h)
    expect message_ids(since).size == 1
  })
}

test "Friday's mail is dropped if its member marks, opts out or leaves while it waits" {
  play(() => {
    crew = friday_at_three()
    crew.fay.send(Server.reminders.set_friday(true))
    set_peer("smtp", :status(451))
    wait(70m)
    match each(1, 2, 3) {
      1 => crew.ann.send(Server.marks.set_the_rest(march(8), :impossible))
      2 => crew.ann.send(Server.reminders.set_friday(false))
      else => crew.captain.send(Server.people.remove(crew.id("Ann")))
    }

    since = checkpoint()
    set_peer("smtp", :ok)
    wait(1h)
    expect mails_to("ann", since) == 0 and mails_to("fay", since) == 1
  })
}

test "the second switch is off at first, and has the same caution" with test_tabs {
  play(() => {
    ann = with_usual_week().ann
    (tab, switch) = (ann.open_tab("/requests"), "Email me when next week needs marking")
    expect not tab.is_checked(switch)
    expect tab.texts(css("section p")).count(it => it.contains("could see that it was sent")) == 2
    tab.click(switch)
    tab.reload()
    expect tab.is_checked(switch) and not tab.is_checked("Email me when a request is waiting")
    tab.click(switch)
    expect not ann.send(Server.reminders.is_friday_on())
  })
}
