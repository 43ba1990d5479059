import server/saved_state
import server/scenarios { anonymous, kill, run_command, start, stored_rows }
import ./account
import ./fixtures { covered_weekend, expect_ann_to_start_afresh }
import ./helpers { as_captain, disqualify, id_of, invited, joins, log_of, send_invitation }
import ./main { play }
import ./people
import ./privacy
import ./reset
import ./state { change_by, empty_state, is_allowed, put_entry, store_options }

// Stops the server, has an earlier release leave its data, and starts this one on that. `removed`
// is the id of someone whom the earlier release removed.
fn upgrade(removed: Str = "") {
  kill()
  expect run_command("EARLIER_RELEASE_REMOVES={removed}").exit_code == 0
  start([])
}

// Earlier releases didn't save who sent an invitation, and a removal kept the leaver's answers and
// invitations.
pub fn leave_earlier_data(leaver_id: Str) {
  with saved_state.Store = database.open(store_options) {
    database.change(rules.no_caller(), (db, tx) => {
      for id in db.invitations.all().keys() { db.invitations.remove(id) }
      if not leaver_id.is_empty() {
        members.disable(edit tx, leaver_id, members.allowed_by_app(), database)
      }
    })
  }
}

test "an earlier release's line keeps the name that it showed before the upgrade" {
  var before = empty_state()
  before.names.put("di", "Di")
  for number in [0, 1] { put_entry(edit before, number, "di") }
  before.signatures.remove(0)
  before.names.put("di", "Diana")
  expect is_allowed(before, change_by(""), db => {
    sign_old_lines(edit db)
    expect db.signatures.all().values() == ["Diana", "Di"]
  })
}

test "someone whom an earlier release removed comes back with nothing marked" with scenarios {
  play(() => {
    crew = covered_weekend()
    disqualify(crew.captain, "Ann", "Driver")
    log = crew.cy.send(Server.privacy.log(none))
    upgrade(removed: crew.id("Ann"))
    expect crew.cy.send(Server.privacy.log(none)) == log
    expect_ann_to_start_afresh(crew)
    expect stored_rows("answers").size == 1
  })
}

// ## From before senders were saved

test "an earlier release's invitation counts as every captain's, even once it's sent again"
    with scenarios {
  play(() => {
    (first, (_, kay_id), (_, bo_id)) = (as_captain(), invited("Kay", role: :captain), invited("Bo"))
    var ned = send_invitation(first, "Ned")
    upgrade()
    if each(true, false) { ned = send_invitation(first, "Ned") }
    di = send_invitation(first, "Di")
    start([])
    if each(true, false) { first.send(Server.people.set_role(bo_id, :captain)) }
    expect first.send(Server.people.invited_by(kay_id)).map(it => it.name) == ["Ned"]
    first.send(each(Server.people.remove(kay_id), Server.people.set_role(kay_id, :member)))
    expect log_of(first)[0] == "Captain withdrew Ned's invitation."
    expect not joins(ned) and joins(di)
  })
}

test "it outlasts a change to anyone who isn't a captain, or hasn't joined" with scenarios {
  play(() => {
    (first, (_, ann_id), (_, bo_id)) = (as_captain(), invited("Ann"), invited("Bo"))
    (ned, lee) = (send_invitation(first, "Ned"), send_invitation(first, "Lee", role: :captain))
    upgrade()
    first.send(Server.people.remove(ann_id))
    for _ in 0..2 { first.send(Server.people.set_role(bo_id, :captain)) }
    first.send(Server.people.set_role(id_of(first, "Lee"), :member))
    expect joins(ned) and joins(lee)
  })
}

test "nobody joins by one from a captain who left before the upgrade, until it's sent again"
    with scenarios {
  play(() => {
    (first, (kay, kay_id)) = (as_captain(), invited("Kay", role: :captain))
    (lee, ned) = (send_invitation(kay, "Lee", role: each(Role.all)), send_invitation(first, "Ned"))
    upgrade(removed: kay_id)
    if each(true, false) { first.send(Server.people.bring_back(kay_id)) }
    expect anonymous().send(Server.reset.set_password(lee, "a-password")) fails e
      and e.message == "This invitation has ended. Ask a captain for another."
    expect joins(ned)
    expect anonymous().send(Server.account.sign_in("lee@example.com", "a-password")) fails _
    expect joins(send_invitation(first, "Lee"))
  })
}
