import test_tabs { BrowserTab, css }
import server/scenarios { TestClient, anonymous, checkpoint, kill, start, wait }
import ./account { as_captain, mailed_code }
import ./main { play }
import ./people { id_of, invited }
import ./roles { Role }
import ./truck { qualify, with_usual_truck }
import ./privacy
import ./reset

with scenarios

// Returns the code in their link.
fn send_invitation(captain: TestClient, name: Str, role: Role = :member) -> Text {
  since = checkpoint()
  captain.send(Server.people.invite(name, "{name.lower_ascii()}@example.com", role))
  mailed_code(name, since)
}

fn joins(code: Str) -> Bool {
  status = anonymous().post_call(Server.reset.set_password(code, "a-password")).status()
  expect status is 200 | 403
  status == 200
}

fn names(captain: TestClient) -> List<Text> {
  captain.send(Server.people.list()).map(it => Text(it.name)).sorted()
}

fn log_of(member: TestClient) -> List<Text> {
  member.send(Server.privacy.log(none)).changes.map(it => it.text)
}

fn choose(tab: BrowserTab, name: Str, item: Str) {
  tab.click("Actions for {name}")
  tab.click(item)
}

test "removing a captain withdraws her unused invitations, and nobody else's" with test_tabs {
  play(() => {
    (first, (kay, kay_id)) = (with_usual_truck(), invited("Kay", role: :captain))
    (lee, mo) = (send_invitation(kay, "Lee", role: :captain), send_invitation(kay, "Mo"))
    qualify(kay, id_of(kay, "Mo"), "Driver")
    expect joins(send_invitation(kay, "Di"))
    ned = send_invitation(first, "Ned")
    kill()
    start([])

    tab = first.open_tab("/brigade")
    choose(tab, "Kay", "Remove from the brigade")
    question = tab.texts(css("dialog")).join("")
    tab.click("Remove")
    expect not joins(lee) and not joins(mo)
    expect question.contains("will end: Lee (lee@example.com) and Mo (mo@example.com).")
    expect names(first) == ["Captain", "Di", "Kay", "Ned"]
    expect log_of(first)[..4] == [
      "Captain took Mo off the Driver seat.",
      "Captain withdrew Mo's invitation.",
      "Captain withdrew Lee's invitation.",
      "Captain removed Kay from the brigade.",
    ]

    first.send(Server.people.bring_back(kay_id))
    expect not joins(lee) and not joins(mo) and joins(ned)
    expect names(first) == ["Captain", "Di", "Kay", "Ned"]
  })
}

test "making her a member ends one that she only sent again, unless that's cancelled"
    with test_tabs {
  play(() => {
    (first, (kay, _)) = (as_captain(), invited("Kay", role: :captain))
    _ = send_invitation(first, "Ned")
    ned = send_invitation(kay, "Ned")
    (everyone, log) = (first.send(Server.people.list()), log_of(first))

    tab = first.open_tab("/brigade")
    choose(tab, "Kay", "Make a member")
    expect tab.has_text(css("dialog"), "will end: Ned (ned@example.com).")
    tab.click("Cancel")
    expect first.send(Server.people.list()) == everyone and log_of(first) == log

    choose(tab, "Kay", "Make a member")
    tab.click(css("dialog button", text: "Make a member"))
    expect log_of(first)[..2]
      == ["Captain withdrew Ned's invitation.", "Captain made Kay a member."]
    expect not joins(ned) and joins(send_invitation(first, "Ned"))
  })
}
