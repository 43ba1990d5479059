import test_tabs
import server/scenarios { Checkpoint, checkpoint, last_as_reply, set_peer, wait }
import ../share/shifts { day_of, night_of }
import ./board { all_mark, station }
import ./brigade { move_to }
import ./main { play }
import ./requests { one_short }

with scenarios

fn mails_to(name: Str, since: Checkpoint) -> Int {
  since.outgoing_calls("MAIL {name}@example.com").size
}

test "a member who opts in is mailed each afternoon until they reply" with test_tabs {
  play(() => {
    (crew, since) = (one_short(), checkpoint())
    tab = crew.di.open_tab("/requests")
    tab.click("Email me when a request is waiting")
    tab.close()
    wait(6h + 50m)
    expect mails_to("di", since) == 0
    wait(20m)
    expect mails_to("di", since) == 1 and mails_to("ed", since) == 0
    body = last_as_reply(since.outgoing_calls("MAIL di@example.com")).body
    expect body.starts_with("https://app.example/requests") and not body.contains("Tuesday")

    wait(20h)
    expect mails_to("di", since) == 1
    crew.di.send(each(Server.requests.reply(night_of(2), :decline), Server.reminders.set(false)))
    wait(8h)
    expect mails_to("di", since) == 1
  })
}

test "the mail comes by the brigade's clocks, and only three days ahead" {
  play(() => {
    (crew, since) = (station(), checkpoint())
    move_to(crew.captain, "Asia/Kolkata")
    crew.di.send(Server.reminders.set(true))
    all_mark([crew.di], day_of(5), :pinch)
    wait(25h + 50m)
    expect mails_to("di", since) == 0
    wait(20m)  // It's 16:40 on Tuesday there.
    expect mails_to("di", since) == 1
    wait(24h)
    expect mails_to("di", since) == 2
  })
}

test "nobody is mailed about a shift that they marked impossible" {
  play(() => {
    (crew, since) = (one_short(), checkpoint())
    crew.di.send(Server.reminders.set(true))
    all_mark([crew.di], night_of(2), :impossible)
    wait(48h)
    expect mails_to("di", since) == 0
  })
}

test "a mail that waited for the relay is dropped if the shift has become impossible" {
  play(() => {
    crew = one_short()
    for member in [copy crew.di, copy crew.ed] { member.send(Server.reminders.set(true)) }
    set_peer("smtp", :status(451))
    wait(7h + 10m)
    all_mark([crew.di], night_of(2), :impossible)
    since = checkpoint()
    set_peer("smtp", :ok)
    wait(1h)
    expect mails_to("di", since) == 0 and mails_to("ed", since) == 1
  })
}
