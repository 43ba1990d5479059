import tasks
import test_tabs { css }
import server/scenarios { TestClient, becomes_true, kill, start, wait }
import ../share/shifts { march, night_of }
import ./fixtures { one_short, station }
import ./helpers { all_mark, asked_of, inbox_of, mark_of, report }
import ./main { play }
import ./marks

with scenarios

fn answer_tuesday(member: TestClient, choice: Reply) {
  member.send(Server.requests.reply(night_of(2), choice))
}

test "accepting closes the gap, and ends the other requests for it" {
  play(() => {
    crew = one_short()
    expect asked_of(crew.ed)
      == [Request { shift: night_of(2), seats: ["Firefighter"], reason: :pinch }]
    answer_tuesday(crew.di, :accept)
    kill()
    start([])
    expect report(crew.captain, night_of(2)) == "covered" and asked_of(crew.ed).is_empty()
    expect answer_tuesday(crew.ed, :accept) fails e and e.message.contains("no longer needed")
  })
}

test "backing out reopens the gap, and the others are asked again" {
  play(() => {
    crew = one_short()
    answer_tuesday(crew.di, :accept)
    if each(true, false) {
      answer_tuesday(crew.di, :decline)
    } else {
      all_mark([crew.di], night_of(2), :impossible)
    }

    expect report(crew.captain, night_of(2)) == "short: Firefighter"
    expect asked_of(crew.di).is_empty() and asked_of(crew.ed).size == 1
  })
}

test "someone who declines isn't asked again until they say so" {
  play(() => {
    crew = one_short()
    answer_tuesday(crew.di, :decline)
    all_mark([crew.di], night_of(2), :pinch)
    expect asked_of(crew.di).is_empty()
    expect answer_tuesday(crew.di, :accept) fails e and e.message.contains("declined")
    answer_tuesday(crew.di, :reconsider)
    expect asked_of(crew.di).size == 1
  })
}

test "nobody is asked about a shift that they marked impossible or left blank, or can accept it" {
  play(() => {
    crew = station()
    all_mark([crew.di], night_of(2), :impossible)
    for member in [copy crew.di, copy crew.ed] {
      expect asked_of(member).is_empty()
      for choice in Reply.all {
        expect answer_tuesday(member, choice) fails e and e.message.contains("no request to answer")
      }
    }
  })
}

test "a driver is asked if the leader could then stop driving, but not if that's no help" {
  play(() => {
    crew = station()
    all_mark([crew.ann, crew.cy, crew.di], night_of(2), :free)
    all_mark([crew.bo, crew.ed], night_of(2), :pinch)
    expect report(crew.captain, night_of(2)) == "short: Crew leader"
    expect asked_of(crew.bo) == [Request { shift: night_of(2), seats: ["Driver"], reason: :pinch }]
    expect asked_of(crew.ed).is_empty()
    answer_tuesday(crew.bo, :accept)
    expect report(crew.captain, night_of(2)) == "covered"
  })
}

test "of two people who accept the last place at once, just one is signed up" {
  play(() => {
    crew = one_short()
    both = [copy crew.di, copy crew.ed]
    simulate(only: [], () => {
      replies =
        tasks.map_index(2, i => both[i].post_call(Server.requests.reply(night_of(2), :accept)))
      expect replies.count(it => it.status() == 200) == 1
      expect both.sum(member => inbox_of(member).accepted.size) == 1
    })
  })
}

test "an acceptance that was confirmed outlasts a crash or a failing disk" {
  play(() => {
    crew = one_short()
    sent = simulate(() => crew.di.post_call(Server.requests.reply(night_of(2), :accept)))
    if sent.end is not :status(200) { answer_tuesday(crew.di, :accept) }
    expect report(crew.captain, night_of(2)) == "covered"
  })
}

test "a request ends with its shift, and an acceptance isn't copied to the next week" {
  play(() => {
    crew = one_short()
    answer_tuesday(crew.di, :accept)
    crew.di.send(Server.marks.copy_last_week(march(8)))
    expect mark_of(crew.di, night_of(9)) == :pinch
    expect inbox_of(crew.di).accepted == [night_of(2)]
    answer_tuesday(crew.di, :decline)
    wait(45h)
    expect asked_of(crew.ed).is_empty()
    expect answer_tuesday(crew.ed, :accept) fails e and e.message == "That shift is already over."
  })
}

// ## Through the page

const accepted_rows = `[aria-label="You've accepted"] li small`

test "a member accepts one request and declines another, and takes both back" with test_tabs {
  play(() => {
    crew = one_short()
    all_mark([crew.di], night_of(9), :pinch)
    tab = crew.di.open_tab("/")
    expect tab.texts(css("a[href='/requests'] .count")) == ["2"] and tab.count(css(".alert")) == 0
    expect tab.has_text(css(".asked"), "You could fill a gap on Tuesday night, 2 Mar.")
    tab.click(css(".asked"))
    expect tab.texts(css(".requests small")) == ["2 Mar, 18:00–06:00", "9 Mar, 18:00–06:00"]
    expect tab.texts(css(".requests p b")) == ["Firefighter", "Firefighter"]

    tab.click("Accept Tuesday night, 2 Mar")
    wait(1s)  // since the card has just moved
    tab.click("Decline Tuesday night, 9 Mar")
    expect tab.is_visible("Nothing is waiting for you")
      and tab.count(css("a[href='/requests'] .count")) == 0
    expect tab.texts(css(accepted_rows)) == ["2 Mar, 18:00–06:00"]
    expect report(crew.captain, night_of(2)) == "covered"
    expect crew.di.open_tab("/").texts(css("[aria-pressed=true]")) == ["Accepted"]

    wait(1s)
    tab.click("Back out: Tuesday night, 2 Mar")
    wait(1s)
    tab.click("Reconsider: Tuesday night, 9 Mar")
    expect tab.texts(css(".requests small")) == ["9 Mar, 18:00–06:00"]
    expect report(crew.captain, night_of(2)) == "short: Firefighter"
  })
}

test "a member whose acceptance is overtaken is told that they aren't needed" with test_tabs {
  play(() => {
    crew = one_short()
    tab = crew.ed.open_tab("/requests")
    tab.set_network(:late_request(2s))
    tab.click("Accept Tuesday night, 2 Mar")
    answer_tuesday(crew.di, :accept)
    expect becomes_true(10s, () => tab.has_text(css("body"), "you're no longer needed"))
    expect tab.count(css(accepted_rows)) == 0
  })
}

test "an acceptance goes through, whatever the network does" with test_tabs {
  play(() => {
    crew = one_short()
    tab = crew.di.open_tab("/requests")
    tab.set_network(each(:lost_request(1), :lost_reply(1), :repeat(5s)))
    tab.click("Accept Tuesday night, 2 Mar")
    wait(45s)
    expect tab.count(css(accepted_rows)) == 1 and report(crew.captain, night_of(2)) == "covered"
    expect not tab.has_text(css("body"), "no longer needed")
  })
}
