// What the Privacy screen tells members. captains_log.tests and warnings.tests have the rest of it.
import test_tabs { css }
import server/scenarios { TestClient, anonymous, stored_rows, wait }
import ../share/shifts { day_of, night_of }
import ./fixtures { recruit, three_drivers, with_usual_truck, with_usual_week }
import ./helpers { all_mark, asked_about, disqualify, go_away, invited, log_of }
import ./main { play }
import ./people
import ./roles { Role }

with scenarios

// ## What it promises

test "a request tells a member when the only other driver can't, and everyone is told so"
    with test_tabs {
  play(() => {
    captain = with_usual_truck()
    (ann, bo) = (recruit(captain, "ann", ["Driver"]), recruit(captain, "bo", ["Driver"]))
    all_mark([ann], night_of(2), :free)
    all_mark([ann], night_of(3), :impossible)
    for day in [2, 3] { all_mark([bo], night_of(day), :pinch) }
    expect asked_about(bo) == [night_of(3)]

    tab = ann.open_tab("/privacy")
    expect not tab.is_visible("Easy to guess")
    expect tab.has_text(css("main"), "the only other driver can tell when you aren't available")
  })
}

test "answers are kept for as long as members are told" with test_tabs {
  play(() => {
    (ann, _) = invited("ann")
    all_mark([ann], day_of(22), :impossible)
    tab = ann.open_tab("/privacy")
    expect tab.has_text(css("main"), "deleted within about two weeks of the shift")
    tab.close()
    wait(21 * 24h)
    expect stored_rows("answers").size == 1
    wait(15 * 24h)
    expect stored_rows("answers").is_empty()
  })
}

test "a usual week and dates away aren't logged, and members are told so" with test_tabs {
  play(() => {
    crew = with_usual_week()
    go_away(crew.ann, 9, 16)
    expect log_of(crew.bo)[..1] == ["Captain took Fay off the Driver seat."]
    tab = crew.ann.open_tab("/privacy")
    expect tab.has_text(css("main"), "your usual week, your dates away, your requests")
    expect tab.has_text(css("main"), "all are deleted at once if you're removed")
  })
}

// ## Who is in the brigade

// As in "Ann, Captain, Invited".
fn listed_for(member: TestClient) -> List<Text> {
  tab = member.open_tab("/privacy")
  List.filled_by(tab.count(css(".people li")), at => {
    tab.texts(css(".people li:nth-child({at + 1}) > *")).join(", ")
  })
}

test "a captain who invites a second Ann is seen to" with test_tabs {
  play(() => {
    crew = three_drivers()
    others: List<Text> = ["Bo, Member", "Captain, Captain", "Cy, Member", "Fay, Member"]
    crew.captain.send(Server.people.invite("Ann", "second@example.com", :captain))
    expect log_of(crew.cy)[..1] == ["Captain invited Ann as a captain."]
    expect listed_for(crew.cy) == ["Ann, Member", "Ann, Captain, Invited"] + others
    expect not crew.cy.post_call(Server.privacy.people()).body.contains("@")
    expect not crew.cy.post_call(Server.privacy.log(none)).body.contains("@")

    crew.captain.send(Server.people.withdraw(crew.id("second")))
    expect log_of(crew.cy)[..1] == ["Captain withdrew Ann's invitation."]
    expect listed_for(crew.cy) == ["Ann, Member"] + others
  })
}

test "members see who has been removed, and who is back" with test_tabs {
  play(() => {
    crew = three_drivers()
    stayed: List<Text> = ["Ann, Member", "Bo, Member", "Captain, Captain", "Cy, Member"]
    disqualify(crew.captain, "Bo", "Driver")
    crew.captain.send(Server.people.remove(crew.id("Fay")))
    expect log_of(crew.cy)[..3] == [
      "Captain took Fay off the Driver seat.",
      "Captain removed Fay from the brigade.",
      "Captain took Bo off the Driver seat.",
    ]
    expect listed_for(crew.cy) == stayed

    crew.captain.send(Server.people.bring_back(crew.id("Fay")))
    expect log_of(crew.cy)[..1] == ["Captain brought Fay back."]
    expect listed_for(crew.cy) == stayed + ["Fay, Member"]
  })
}

test "members see who reads the board" with test_tabs {
  play(() => {
    crew = three_drivers()
    crew.captain.send(Server.people.set_role(crew.id("Bo"), :captain))
    expect listed_for(crew.cy).has("Bo, Captain")
    expect crew.cy.open_tab("/privacy").is_visible("Changes to the truck and the people")
    expect anonymous().send(Server.privacy.people()) fails e and e.kind is :signed_out
    for role in [Role.captain, :member] {
      crew.captain.send(Server.people.set_role(crew.id("Bo"), role))
    }

    expect log_of(crew.cy)[..3] == [
      "Captain made Bo a member.",
      "Captain made Bo a captain.",
      "Captain qualified Fay as Driver.",
    ]
  })
}
