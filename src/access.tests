import calls { Edit, Seen }
import server/access_test { Customer }
import server/request_search
import server/scenarios { TestClient, anonymous }
import server/two_worlds
import ../share/shifts { march, night_of }
import ./appeals
import ./away
import ./fixtures { recruit, with_usual_truck }
import ./helpers {
  as_captain, cancel_first_spell, disqualify, invited, joined, qualify, seat_named,
}
import ./main { play }
import ./marks
import ./notices
import ./people
import ./requests
import ./seats { max_seats }
import ./truck { SeatDetails }
import ./usual

// This fails if a user can see or change what's another's, or use what's only for captains. It
// finds each export by itself.
test "each route keeps users apart" with scenarios {
  set_time_limit(5m)
  access_test.run(play, set_up_users, [
    :shared("/_calls/reset/*"),
    :shared_reply("/_calls/brigade/current /_calls/privacy/log /_calls/privacy/people"),
  ])
}

// This fails if some order of calls, waits and restarts gets a 500, as a panic or a broken rule
// would.
test "no request breaks a rule" (seed: request_search.Seed) with scenarios {
  set_time_limit(5m)
  request_search.run(play, seed, set_up_users)
}

// The first test lets a `:shared` route send anything. This one plays a scene twice, changing only
// a secret, and fails if any route then sends an outsider something different.
test "only a captain can tell what a member's email address is" with scenarios {
  set_time_limit(5m)
  two_worlds.run(play, worlds => {
    captain = with_usual_truck()
    bo = recruit(captain, "bo", ["Driver"])
    _ = worlds.secretly_either(
      owner: captain,
      outsiders: [bo, anonymous()],
      () => captain.post_call(Server.people.invite("Ann", "ann@example.com", :member)),
      () => captain.post_call(Server.people.invite("Ann", "amy@example.com", :member)),
    )

    // two_worlds can't make up the arguments for these.
    driver = seat_named(captain, "Driver")
    renaming = Edit.of(driver.details, SeatDetails { name: "Engineer" })
    bo.send(Server.marks.set(night_of(2), :pinch))
    make_plans(bo)
    captain.send(Server.appeals.make(night_of(3)))
    for (outsider, can_reply) in [(copy bo, true), (anonymous(), false)] {
      reply = outsider.post_call(Server.requests.reply(night_of(2), :accept))
      expect (reply.status() == 200) == can_reply
      expect (outsider.post_call(Server.requests.come(night_of(3))).status() == 200) == can_reply
      expect outsider.send(Server.truck.change_seat(driver.id, renaming)) fails _
    }
  })
}

// This is called for each of two users, on one server. If the test can't make an export work, it
// prints a line to add here, and a release waits for that.
fn set_up_users(name: Str) -> Customer {
  (user, signed_out, captain) = (joined(name), joined("old-{name}"), as_captain())
  give_a_request(captain, user, name)
  leave_an_appeal(captain, user)
  leave_one_notice(captain, user, name)
  make_plans(user)
  expect signed_out.post("/_calls/sign_out", "").status() == 204
  (leaver, leaver_id) = invited("left-{name}", :captain)
  Customer {
    people: [user],
    staff: [copy captain],
    staff_only: [
      "/_calls/appeals/*", "/_calls/board/*", "/_calls/brigade/change",
      "/_calls/brigade/zone_names", "/_calls/people/*", "/_calls/truck/*",
    ],
    refused: [(signed_out, "/_calls/account/me")],
    leavers: [(leaver, captain.new_call(Server.people.remove(leaver_id)))],
  }
}

// Gives a member a seat of their own, one request that they've declined, and one that's waiting.
fn give_a_request(captain: TestClient, member: TestClient, name: Str) {
  // There's one truck, which the test's own calls may have filled since the other user was set up.
  listed = captain.send(Server.truck.list())
  if listed.size == max_seats {
    captain.send(Server.truck.remove_seat(Seen.of(listed[max_seats - 1])))
  }

  captain.send(Server.truck.add_seat(SeatDetails { name: "Seat of {name}" }))
  (seat, first) = (seat_named(captain, "Seat of {name}"), captain.send(Server.truck.list())[0])
  captain.send(Server.truck.move_seat(seat.id, first.id))
  qualify(captain, name, "Seat of {name}")
  for day in [2, 3] { member.send(Server.marks.set(night_of(day), :pinch)) }
  for choice in [requests.Reply.decline, :reconsider, :decline] {
    member.send(Server.requests.reply(night_of(2), choice))
  }
}

// The member has come for one appeal, and is shown another.
fn leave_an_appeal(captain: TestClient, member: TestClient) {
  for day in [5, 6, 7] { captain.send(Server.appeals.make(night_of(day))) }
  captain.send(Server.appeals.end(night_of(7)))
  member.send(Server.requests.come(night_of(5)))
}

// Being given their seat again gives a member a second notice, and they dismiss that.
fn leave_one_notice(captain: TestClient, member: TestClient, name: Str) {
  disqualify(captain, name, "Seat of {name}")
  qualify(captain, name, "Seat of {name}")
  member.send(Server.notices.dismiss(member.send(Server.notices.mine())[0].id))
}

// Leaves a member with a usual week, a request that comes of it, and a spell away.
fn make_plans(member: TestClient) {
  member.send(Server.usual.set(night_of(4).slot(), :free))
  member.send(Server.usual.clear())
  member.send(Server.usual.set(night_of(4).slot(), :pinch))
  member.send(Server.usual.renew())
  for day in [10, 17] { member.send(Server.away.add(march(day), march(day + 1), 0)) }
  cancel_first_spell(member)
}
