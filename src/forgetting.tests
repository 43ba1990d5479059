import server/private_rows { Private }
import server/saved_state
import server/scenarios { wait }
import ../share/shifts { day_of, march, night_of }
import ./account { joined }
import ./answers { Answer }
import ./main { play }
import ./marks { mark_of }

test "answers from before last week are deleted" {
  var db = State {}, tx = saved_state.fake_tx("", march(17).start_of_day())
  for shift in [night_of(7), day_of(8), day_of(20)] {
    db.answers.put((shift.number(), "ann"), Private("ann", Answer.declined))
  }

  forget_old_answers(edit db, edit tx)
  expect db.answers.all().keys().map(key => key.0) == [day_of(8).number(), day_of(20).number()]
}

test "last week's marks can still be copied at the end of this one" with scenarios {
  play(() => {
    ann = joined("ann")
    ann.send(Server.marks.set(night_of(7), :free))
    wait(13 * 24h + 18h)
    ann.send(Server.marks.copy_last_week(march(8)))
    expect mark_of(ann, night_of(14)) == :free
  })
}
