import server/access_test { Customer }
import server/scenarios { anonymous }
import server/two_worlds
import ./account { as_captain, joined }
import ./main { play }
import ./people { invited }

// This fails if a user can see or change what's another's, or use what's only for captains. It
// finds each export by itself.
test "each route keeps users apart" with scenarios {
  set_time_limit(5m)
  access_test.run(play, set_up_users, [:shared("/_calls/reset/*")])
}

// The test above lets a `:shared` route send anything. This one plays a scene twice, changing only
// a secret, and fails if any route then sends an outsider something different.
test "only a captain can tell what a member's email address is" with scenarios {
  set_time_limit(5m)
  two_worlds.run(play, worlds => {
    (captain, (bo, _)) = (as_captain(), invited("bo"))
    _ = worlds.secretly_either(
      owner: captain,
      outsiders: [bo, anonymous()],
      () => captain.post_call(Server.people.invite("Ann", "ann@example.com", :member)),
      () => captain.post_call(Server.people.invite("Ann", "amy@example.com", :member)),
    )
  })
}

// This is called for each of two users, on one server. If the test can't make an export work, it
// prints a line to add here, and a release waits for that.
fn set_up_users(name: Str) -> Customer {
  (user, signed_out, captain) = (joined(name), joined("old-{name}"), as_captain())
  expect signed_out.post("/_calls/sign_out", "").status() == 204
  (leaver, leaver_id) = invited("left-{name}", :captain)
  Customer {
    people: [user],
    staff: [copy captain],
    staff_only: ["/_calls/board/*", "/_calls/people/*", "/_calls/truck/*"],
    refused: [(signed_out, "/_calls/account/me")],
    leavers: [(leaver, captain.new_call(Server.people.remove(leaver_id)))],
  }
}
