// Each of these plays a scene twice, changing only a secret. The outsiders then call every route,
// and the test fails if any of them is sent something different.
import server/scenarios { Reply, TestClient }
import server/two_worlds
import ../share/shifts { day_of, march, night_of }
import ./answers { Mark }
import ./appeals
import ./away
import ./board
import ./fixtures { Station, station }
import ./helpers { all_mark, id_of, qualify, usually }
import ./main { play }
import ./marks
import ./notices
import ./people
import ./requests
import ./usual

with scenarios

fn mark_tuesday(member: TestClient, mark: Mark) -> Reply {
  member.post_call(Server.marks.set(night_of(2), mark))
}

fn reply_in_a_pinch(member: TestClient, choice: requests.Reply) -> Reply {
  _ = mark_tuesday(member, :pinch)
  member.post_call(Server.requests.reply(night_of(2), choice))
}

// two_worlds can't make up the arguments for these, so a scene ends by having an outsider send
// them. They're aimed at Di's seat and shift.
fn probe(crew: Station, outsider: TestClient) {
  crew.captain.send(Server.people.invite("gus", "gus@example.com", :member))
  qualify(crew.captain, "gus", "Firefighter")
  for name in ["di", "gus"] {
    _ = outsider.post_call(Server.people.withdraw(id_of(crew.captain, name)))
  }

  usually(outsider, night_of(4), :pinch)
  outsider.send(Server.usual.renew())
  for day in [2, 5] {
    _ = crew.captain.post_call(Server.appeals.make(night_of(day)))
    _ = outsider.post_call(Server.requests.come(night_of(day)))
  }

  crew.captain.send(Server.appeals.end(night_of(2)))
  _ = mark_tuesday(outsider, :pinch)
  for choice in [requests.Reply.accept, :decline, :reconsider] {
    _ = outsider.post_call(Server.requests.reply(night_of(2), choice))
  }
}

type Unavailable = in_a_pinch | impossible | declined

fn hold_back(member: TestClient, how: Unavailable) -> Reply {
  match how {
    :in_a_pinch => mark_tuesday(member, :pinch)
    :impossible => mark_tuesday(member, :impossible)
    :declined => reply_in_a_pinch(member, :decline)
  }
}

test "nobody can tell a refusal, 'impossible' or 'in a pinch' from a blank" {
  set_time_limit(5m)
  secret = each(Unavailable.all)
  two_worlds.run(play, worlds => {
    crew = station()
    all_mark([crew.ann, crew.bo, crew.cy], night_of(2), :free)
    all_mark([crew.ed], night_of(2), :pinch)
    _ = worlds.secretly(
      owner: crew.di,
      outsiders: [crew.captain, crew.ed],
      () => hold_back(crew.di, secret),
    )

    _ = reply_in_a_pinch(crew.ed, :accept)
    for outsider in [copy crew.ed, copy crew.captain] { probe(crew, outsider) }
  })
}

test "nobody can tell whether an appeal reaches a member, or whether they've said no" {
  set_time_limit(5m)
  secret = each(Unavailable.all)
  two_worlds.run(play, worlds => {
    crew = station()
    all_mark([crew.ann, crew.bo, crew.cy], night_of(2), :free)
    crew.captain.send(Server.appeals.make(night_of(2)))
    _ = worlds.secretly(
      owner: crew.di,
      outsiders: [crew.captain, crew.ed],
      () => hold_back(crew.di, secret),
    )
    for call in [Server.appeals.end(night_of(2)), Server.appeals.make(night_of(2))] {
      crew.captain.send(call)
    }

    _ = crew.captain.send(Server.board.week(none))
    crew.ed.send(Server.requests.come(night_of(2)))
    for outsider in [copy crew.ed, copy crew.captain] { probe(crew, outsider) }
  })
}

test "the captain can't tell someone who accepted from someone who was free" {
  set_time_limit(5m)
  two_worlds.run(play, worlds => {
    crew = station()
    _ = worlds.secretly_either(
      owner: crew.di,
      outsiders: [crew.captain],
      () => reply_in_a_pinch(crew.di, :accept),
      () => mark_tuesday(crew.di, :free),
    )

    qualify(crew.captain, "captain", "Driver")  // to be shown an appeal
    probe(crew, crew.captain)
  })
}

test "nobody can tell someone who answered an appeal from someone who was free" {
  set_time_limit(5m)
  two_worlds.run(play, worlds => {
    crew = station()
    crew.captain.send(Server.appeals.make(night_of(2)))
    _ = worlds.secretly_either(
      owner: crew.di,
      outsiders: [crew.captain, crew.ed],
      () => crew.di.post_call(Server.requests.come(night_of(2))),
      () => mark_tuesday(crew.di, :free),
    )

    _ = crew.di.send(Server.marks.week(march(8)))  // She alone can tell, by "Copy last week".
    for outsider in [copy crew.ed, copy crew.captain] { probe(crew, outsider) }
  })
}

test "nobody can tell a usual week and dates away from the same marks made by hand" {
  set_time_limit(5m)
  two_worlds.run(play, worlds => {
    crew = station()
    all_mark([crew.ed], night_of(9), :pinch)
    _ = worlds.secretly_either(
      owner: crew.di,
      outsiders: [crew.captain, crew.ed],
      () => {
        usually(crew.di, day_of(2), :free)
        usually(crew.di, night_of(2), :pinch)
        usually(crew.di, day_of(3), :impossible)
        crew.di.post_call(Server.away.add(march(9), march(16), 0))
      },
      () => {
        for day in 9..=16 {
          for shift in [day_of(day), night_of(day)] { all_mark([crew.di], shift, :impossible) }
        }

        for day in [3, 17, 24] { all_mark([crew.di], day_of(day), :impossible) }
        for day in [2, 23] { all_mark([crew.di], day_of(day), :free) }
        all_mark([crew.di], night_of(23), :pinch)
        mark_tuesday(crew.di, :pinch)
      },
    )

    for day in [1, 8, 15, 22] { _ = crew.captain.send(Server.board.week(march(day))) }
    for outsider in [copy crew.ed, copy crew.captain] { probe(crew, outsider) }
  })
}

test "nobody can tell whether a member has dismissed a notice" {
  set_time_limit(5m)
  two_worlds.run(play, worlds => {
    crew = station()
    dismissal = Server.notices.dismiss(crew.ann.send(Server.notices.mine())[0].id)
    _ = worlds.secretly(
      owner: crew.ann,
      outsiders: [crew.captain, crew.bo],
      () => crew.ann.post_call(dismissal),
    )

    qualify(crew.captain, "bo", "Crew leader")
    for outsider in [copy crew.bo, copy crew.captain] {
      outsider.send(dismissal)
      probe(crew, outsider)
    }
  })
}

// A captain who changes the truck or removes someone can tell, which is why that's logged.
test "a captain who only looks can't tell which of two firefighters is free" {
  set_time_limit(5m)
  two_worlds.run(
    play,
    except: ["POST /_calls/truck/set_qualified", "POST /_calls/people/remove"],
    worlds => {
      crew = station()
      _ = worlds.secretly_either(
        owner: crew.di,
        outsiders: [crew.captain, crew.cy],
        () => mark_tuesday(crew.di, :free),
        () => mark_tuesday(crew.ed, :free),
      )

      for outsider in [copy crew.cy, copy crew.captain] { probe(crew, outsider) }
    },
  )
}
