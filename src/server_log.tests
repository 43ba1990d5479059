// The server's own log says nothing that's private. A captain who starts the server has it on their
// screen, and is sent each member's id.
import server/scenarios { Reply, TestClient, checkpoint, wait }
import ../share/shifts { march, night_of }
import ./answers { Mark }
import ./appeals
import ./away
import ./fixtures { one_short, three_drivers }
import ./helpers { id_of }
import ./main { play }
import ./marks
import ./notices
import ./reminders
import ./requests
import ./usual

with scenarios

test "the server's log doesn't say who declined" {
  play(() => {
    crew = one_short()
    di_id = id_of(crew.captain, "di")
    wait(2m)  // for the lines about her sign-in
    since = checkpoint()
    crew.di.send(Server.requests.reply(night_of(2), :decline))
    wait(2m)
    expect since.log_lines().filter(line => line.contains(di_id)) == []
  })
}

test "the server's log doesn't say who dismissed a notice" {
  play(() => {
    ann = three_drivers().ann
    wait(2m)
    since = checkpoint()
    ann.send(Server.notices.dismiss(ann.send(Server.notices.mine())[0].id))
    wait(2m)
    expect since.log_lines() == []
  })
}

type PrivateStep =
  | mark(Mark)
  | mark_the_rest(Mark)
  | copy_week
  | reply(requests.Reply)
  | come
  | want_mail(Bool)
  | want_friday_mail(Bool)
  | usual_mark(Mark?)
  | still_right
  | leave
  | stay
  | look

// Some of these are refused, which mustn't show either.
fn take_step(member: TestClient, step: PrivateStep) -> Reply {
  match step {
    :mark(mark) => member.post_call(Server.marks.set(night_of(2), mark))
    :mark_the_rest(mark) => member.post_call(Server.marks.set_the_rest(march(1), mark))
    :copy_week => member.post_call(Server.marks.copy_last_week(march(8)))
    :reply(choice) => member.post_call(Server.requests.reply(night_of(2), choice))
    :come => member.post_call(Server.requests.come(night_of(3)))
    :want_mail(is_wanted) => member.post_call(Server.reminders.set(is_wanted))
    :want_friday_mail(is_wanted) => member.post_call(Server.reminders.set_friday(is_wanted))
    :usual_mark(mark) => member.post_call(Server.usual.set(night_of(2).slot(), mark))
    :still_right => member.post_call(Server.usual.renew())
    :leave => member.post_call(Server.away.add(march(2), march(3), 0))
    :stay =>
      member.post_call(Server.away.cancel(member.send(Server.away.mine()).first()?.id else ""))
    :look => member.post_call(Server.requests.inbox())
  }
}

test "nothing that a member does about their shifts adds to the server's log" (
  steps: [PrivateStep; 6],
) {
  set_time_limit(5m)
  play(() => {
    crew = one_short()
    crew.captain.send(Server.appeals.make(night_of(3)))
    wait(2m)
    since = checkpoint()
    for step in steps { _ = take_step(crew.di, step) }
    wait(8h)  // until after the reminders
    expect since.log_lines() == []
  })
}
