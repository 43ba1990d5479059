import tasks
import test_tabs
import server/saved_state
import server/scenarios { start, stored_rows, wait }
import ../share/shifts { day_of, march, night_of }
import ./appeals
import ./away
import ./fixtures {
  covered_weekend, expect_ann_to_start_afresh, three_drivers, two_drivers, with_usual_week,
}
import ./helpers { asked_of, covered, go_away, joined, mark_of, qualify, signed_in, usually }
import ./main { play }
import ./marks
import ./people
import ./reminders
import ./requests
import ./state { empty_state }
import ./usual

test "answers from before last week are deleted" {
  var db = empty_state(), tx = saved_state.fake_tx("", march(17).start_of_day())
  shifts = [night_of(7), day_of(8), day_of(20)]
  for shift in shifts { db.put_answer("ann", shift, :declined) }
  forget_what_is_old(edit db, edit tx)
  expect shifts.filter(shift => db.answer_of("ann", shift) is not none) == [day_of(8), day_of(20)]
}

test "last week's marks can still be copied at the end of this one" with scenarios {
  play(() => {
    ann = joined("ann")
    ann.send(Server.marks.set(night_of(7), :free))
    wait(13 * 24h + 18h)
    ann.send(Server.marks.copy_last_week(march(8)))
    expect mark_of(ann, night_of(14)) == :free
  })
}

test "a spell is deleted with its last date's answers, and a usual week isn't" with scenarios {
  play(() => {
    crew = with_usual_week()
    crew.ann.send(Server.marks.set(night_of(7), :free))
    for member in [copy crew.ann, copy crew.bo] { go_away(member, 2, 7) }
    go_away(crew.ann, 1, 8)
    wait(14 * 24h)
    expect stored_rows("answers").size == 1 and stored_rows("spells").size == 2
    wait(24h)
    expect stored_rows("answers").is_empty()
    [row] = stored_rows("spells") else panic("only Ann has one left")
    expect [7, 8].filter(day => row.value.contains("\"last\":{march(day).day_number()}")) == [8]
    wait(7 * 24h)
    expect stored_rows("spells").is_empty() and stored_rows("usual_weeks").size == 1
  })
}

// ## Someone who leaves

test "someone who is removed comes back with nothing marked" with scenarios {
  play(() => {
    crew = covered_weekend()
    crew.captain.send(Server.people.remove(crew.id("Ann")))
    expect_ann_to_start_afresh(crew)
  })
}

test "a removal deletes the leaver's usual week and spells, and nobody else's" with scenarios {
  play(() => {
    crew = with_usual_week()
    usually(crew.cy, day_of(2), :free)
    for member in [copy crew.ann, copy crew.cy] { go_away(member, 9, 16) }
    crew.captain.send(Server.people.remove(crew.id("Ann")))
    expect stored_rows("usual_weeks").size == 1 and stored_rows("spells").size == 1
    crew.captain.send(Server.people.bring_back(crew.id("Ann")))
    qualify(crew.captain, "Ann", "Driver")
    if each(true, false) { start([]) }
    ann = signed_in("Ann")
    expect ann.send(Server.usual.mine()) is none and ann.send(Server.away.mine()).is_empty()
    expect covered(crew.captain).is_empty()
    expect crew.cy.send(Server.usual.mine()) is not none
      and crew.cy.send(Server.away.mine()).size == 1
  })
}

test "a removal deletes 'I can come', and keeps the mail switches" with scenarios {
  play(() => {
    crew = two_drivers()
    for call in [Server.reminders.set(true), Server.reminders.set_friday(true)] {
      crew.bo.send(call)
    }

    crew.captain.send(Server.appeals.make(night_of(2)))
    crew.bo.send(Server.requests.come(night_of(2)))
    crew.captain.send(Server.people.remove(crew.id("Bo")))
    appeal = requests.Request { shift: night_of(2), seats: ["Driver"], reason: :appeal }
    expect asked_of(crew.ann) == [appeal]

    crew.captain.send(Server.people.bring_back(crew.id("Bo")))
    bo = signed_in("Bo")
    expect bo.send(Server.reminders.is_on()) and bo.send(Server.reminders.is_friday_on())
    expect asked_of(bo).is_empty()
    qualify(crew.captain, "Bo", "Driver")
    expect asked_of(bo) == [appeal]
  })
}

test "a removal deletes every kind of answer, even last week's" with scenarios {
  play(() => {
    crew = three_drivers()
    for member in [copy crew.ann, copy crew.cy] {
      member.send(Server.marks.set(day_of(6), :impossible))
      member.send(Server.marks.set(night_of(28), :pinch))
      member.send(Server.requests.reply(night_of(28), :decline))
    }

    wait(7 * 24h)
    crew.captain.send(Server.people.remove(crew.id(each("Ann", "Cy"))))
    expect stored_rows("answers").size == 2
  })
}

test "nothing is deleted by a refused removal, a needless return or a restart" with scenarios {
  play(() => {
    crew = covered_weekend()
    crew.captain.send(Server.marks.set(day_of(6), :free))
    expect crew.captain.send(Server.people.remove(crew.id("Captain"))) fails _
    expect crew.captain.send(Server.people.withdraw(crew.id("Ann"))) fails _
    crew.captain.send(Server.people.bring_back(crew.id("Ann")))
    start([])
    expect stored_rows("answers").size == 4
      and covered(crew.captain) == [day_of(6), night_of(6), day_of(7)]
  })
}

test "a mark that races its member's removal doesn't outlast it" with scenarios {
  play(() => {
    crew = three_drivers()
    calls = [
      (copy crew.ann, Server.marks.set(day_of(6), :free)),
      (copy crew.captain, Server.people.remove(crew.id("Ann"))),
    ]

    simulate(only: [], () => {
      replies = tasks.map_index(2, i => calls[i].0.post_call(calls[i].1))
      expect replies[1].status() == 200 and stored_rows("answers").is_empty()
    })
  })
}

test "the captain is told that marks will go, in the same words if there are none"
    with scenarios, test_tabs {
  play(() => {
    tab = covered_weekend().captain.open_tab("/brigade")
    tab.click("Actions for {each("Ann", "Fay")}")
    tab.click("Remove from the brigade")
    expect tab.is_visible(
      "They'll be signed out, and taken off every seat. Any marks, replies, usual week and dates away of theirs will be deleted, and won't return if you bring them back."
    )
  })
}
