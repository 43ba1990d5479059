import test_tabs
import server/scenarios { Checkpoint, checkpoint, kill, last_as_reply, set_peer, start, wait }
import ../share/shifts { day_of, march, night_of }
import ./board { all_mark, station }
import ./brigade { move_to }
import ./main { play }
import ./requests { one_short }
import ./state { empty_state }
import ./usual { with_usual_week }

with scenarios

fn mails_to(name: Str, since: Checkpoint) -> Int {
  since.outgoing_calls("MAIL {name}@example.com").size
}

test "a member who opts in is mailed each afternoon until they reply" with test_tabs {
  play(() => {
    (crew, since) = (one_short(), checkpoint())
    tab = crew.di.open_tab("/requests")
    tab.click("Email me when a request is waiting")
    tab.close()
    wait(6h + 50m)
    expect mails_to("di", since) == 0
    wait(20m)
    expect mails_to("di", since) == 1 and mails_to("ed", since) == 0
    body = last_as_reply(since.outgoing_calls("MAIL di@example.com")).body
    expect body.starts_with("https://app.example/requests") and not body.contains("Tuesday")

    wait(20h)
    expect mails_to("di", since) == 1
    crew.di.send(each(Server.requests.reply(night_of(2), :decline), Server.reminders.set(false)))
    wait(8h)
    expect mails_to("di", since) == 1
  })
}

test "the mail comes by the brigade's clocks, and only three days ahead" {
  play(() => {
    (crew, since) = (station(), checkpoint())
    move_to(crew.captain, "Asia/Kolkata")
    crew.di.send(Server.reminders.set(true))
    all_mark([crew.di], day_of(5), :pinch)
    wait(25h + 50m)
    expect mails_to("di", since) == 0
    wait(20m)  // It's 16:40 on Tuesday there.
    expect mails_to("di", since) == 1
    wait(24h)
    expect mails_to("di", since) == 2
  })
}

test "nobody is mailed about a shift that they marked impossible" {
  play(() => {
    (crew, since) = (one_short(), checkpoint())
    crew.di.send(Server.reminders.set(true))
    all_mark([crew.di], night_of(2), :impossible)
    wait(48h)
    expect mails_to("di", since) == 0
  })
}

test "a mail that waited for the relay is dropped if the shift has become impossible" {
  play(() => {
    crew = one_short()
    for member in [copy crew.di, copy crew.ed] { member.send(Server.reminders.set(true)) }
    set_peer("smtp", :status(451))
    wait(7h + 10m)
    all_mark([crew.di], night_of(2), :impossible)
    since = checkpoint()
    set_peer("smtp", :ok)
    wait(1h)
    expect mails_to("di", since) == 0 and mails_to("ed", since) == 1
  })
}

// ## When the server or the relay is down

fn go_down_for(time: Duration) {
  kill()
  wait(time)
  start([])
  wait(1m)
}

test "a mail that was missed goes once when the server is back, if that's before 22:00" {
  play(() => {
    (crew, since) = (with_usual_week(), checkpoint())
    crew.ann.send(Server.reminders.set(true))
    wait(6h)
    down = each(4h, 6h + 55m, 7h, 8h)
    go_down_for(down)
    expected = if down < 7h { 1 } else { 0 }
    expect mails_to("ann", since) == expected
    go_down_for(1h)
    wait(10h)
    expect mails_to("ann", since) == expected
    wait(12h)
    expect mails_to("ann", since) == expected + 1
  })
}

test "a request that comes after the day's mail waits for the next day's" {
  play(() => {
    (crew, since) = (station(), checkpoint())
    crew.di.send(Server.reminders.set(true))
    wait(7h + 10m)
    all_mark([crew.di], night_of(2), :pinch)
    go_down_for(1h)
    wait(22h)
    expect mails_to("di", since) == 0
    wait(1h)
    expect mails_to("di", since) == 1
  })
}

test "a mail that was held up doesn't go at night, or as well as the next day's" {
  play(() => {
    with_usual_week().ann.send(Server.reminders.set(true))
    set_peer("smtp", :status(451))
    wait(7h + 10m)
    set_peer("smtp", :ok)
    (since, down) = (checkpoint(), each(7h, 18h, 27h))
    go_down_for(down)
    wait(20m)
    expect mails_to("ann", since) == if down == 27h { 1 } else { 0 }
    wait(30h - down)
    expect mails_to("ann", since) == 1
  })
}

test "a new time zone doesn't bring a second mail that day" {
  play(() => {
    (crew, since) = (with_usual_week(), checkpoint())
    crew.ann.send(Server.reminders.set(true))
    wait(7h + 10m)
    move_to(crew.captain, "America/New_York")
    wait(12h)
    expect mails_to("ann", since) == 1
  })
}

test "an upgrade doesn't repeat the mail that the old release may have sent that day" {
  var db = empty_state()
  upgrade = each(9, 16, 17, 23)
  hours = List.filled_by(48 - upgrade, i => upgrade + i)
  var mailed = List<Int>()
  for hour in hours {
    if start_mailing(edit db, march(1).start_of_day() + 1h * hour) { mailed.push(hour) }
  }

  expect mailed == [16, 40].filter(hour => hour >= upgrade)
}
