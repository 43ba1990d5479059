import test_tabs { css }
import server/scenarios { anonymous, checkpoint, wait }
import ./fixtures { with_usual_truck }
import ./helpers { as_captain, id_of, invited, joins, mailed_code, qualify, seat_named, signed_in }
import ./main { play }
import ./people
import ./reset

test "a captain invites another, demotes them, removes them and brings them back"
    with scenarios, test_tabs {
  play(() => {
    (office, since) = (as_captain().open_tab("/brigade"), checkpoint())
    office.click("Invite someone")
    office.type("Their name", "Ann")
    office.type("Their email", "ann@example.com")
    office.type("Their role", "captain")
    office.click("Send invitation")
    expect office.texts(css("td .status")) == ["Invited", "Active"]
    expect joins(mailed_code("ann", since))

    ann = signed_in("ann")
    expect ann.send(Server.people.list()).size == 2
    office.reload()
    office.click("Actions for Ann")
    office.click("Make a member")
    expect ann.send(Server.people.list()) fails e and e.kind is :forbidden
    office.click("Actions for Ann")
    office.click("Remove from the brigade")
    office.click("Remove")
    expect office.texts(css("td .status")) == ["Left", "Active"]
    expect ann.send(Server.account.me()) fails e and e.kind is :signed_out
    office.click("Actions for Ann")
    office.click("Bring back")
    expect signed_in("ann").send(Server.account.me()).role is :member
  })
}

test "an invitation can be sent again, or withdrawn along with its seats"
    with scenarios, test_tabs {
  play(() => {
    captain = with_usual_truck()
    captain.send(Server.people.invite("Ann", "ann@example.com", :member))
    qualify(captain, "ann", "Driver")
    wait(1h)
    (office, since) = (captain.open_tab("/brigade"), checkpoint())
    office.click("Actions for Ann")
    office.click("Send the invitation again")
    code = mailed_code("ann", since)
    office.click("Actions for Ann")
    office.click("Withdraw the invitation")
    expect office.texts(css("td small")) == ["captain@example.com"]
    expect seat_named(captain, "Driver").qualified.is_empty()
    expect anonymous().send(Server.reset.set_password(code, "a-password")) fails _
  })
}

test "a member can't invite, promote or remove anyone" with scenarios {
  play(() => {
    ((ann, ann_id), (_, bo_id)) = (invited("ann"), invited("bo"))
    call = each(
      Server.people.invite("cy", "cy@example.com", :member),
      Server.people.set_role(ann_id, :captain),
      Server.people.remove(bo_id),
      Server.people.bring_back(bo_id),
      Server.people.withdraw(bo_id),
    )
    expect ann.send(call) fails e and e.kind is :forbidden
  })
}

test "a captain can't take over a member's account by inviting them again" with scenarios {
  play(() => {
    (ann, ann_id) = invited("ann")
    expect as_captain().send(Server.people.invite("Spy", "ann@example.com", :member)) fails _
    expect as_captain().send(Server.people.withdraw(ann_id)) fails _
    expect ann.send(Server.account.me()).name == "ann"
  })
}

test "a captain can remove another, even the first, but not themselves" with scenarios {
  play(() => {
    ((ann, ann_id), first) = (invited("ann", :captain), as_captain())
    ann.send(Server.people.remove(id_of(ann, "captain")))
    expect first.send(Server.people.list()) fails e and e.kind is :signed_out
    expect ann.send(Server.people.remove(ann_id)) fails e and e.kind is :forbidden
  })
}
