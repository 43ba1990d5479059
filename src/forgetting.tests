import server/saved_state
import server/scenarios { wait }
import ../share/shifts { day_of, march, night_of }
import ./account { joined }
import ./main { play }
import ./marks { mark_of }
import ./state { empty_state }

test "answers from before last week are deleted" {
  var db = empty_state(), tx = saved_state.fake_tx("", march(17).start_of_day())
  shifts = [night_of(7), day_of(8), day_of(20)]
  for shift in shifts { db.put_answer("ann", shift, :declined) }
  forget_old_answers(edit db, edit tx)
  expect shifts.filter(shift => db.answer_of("ann", shift) is not none) == [day_of(8), day_of(20)]
}

test "last week's marks can still be copied at the end of this one" with scenarios {
  play(() => {
    ann = joined("ann")
    ann.send(Server.marks.set(night_of(7), :free))
    wait(13 * 24h + 18h)
    ann.send(Server.marks.copy_last_week(march(8)))
    expect mark_of(ann, night_of(14)) == :free
  })
}
