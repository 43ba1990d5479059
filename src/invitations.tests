import tasks
import test_tabs { BrowserTab, css }
import server/scenarios { TestClient, anonymous, kill, start, stored_rows, wait }
import ./fixtures { with_usual_truck }
import ./helpers { as_captain, id_of, invited, joins, log_of, qualify, send_invitation, signed_in }
import ./main { play }
import ./people
import ./reset
import ./roles { Role }

with scenarios

fn names(captain: TestClient) -> List<Text> {
  captain.send(Server.people.list()).map(it => Text(it.name)).sorted()
}

fn choose(tab: BrowserTab, name: Str, item: Str) {
  tab.click("Actions for {name}")
  tab.click(item)
}

test "removing a captain withdraws her unused invitations, and nobody else's" with test_tabs {
  play(() => {
    (first, (kay, kay_id)) = (with_usual_truck(), invited("Kay", role: :captain))
    (lee, mo) = (send_invitation(kay, "Lee", role: :captain), send_invitation(kay, "Mo"))
    qualify(kay, "Mo", "Driver")
    expect joins(send_invitation(kay, "Di"))
    ned = send_invitation(first, "Ned")
    kill()
    start([])

    tab = first.open_tab("/brigade")
    choose(tab, "Kay", "Remove from the brigade")
    question = tab.texts(css("dialog")).join("")
    tab.click("Remove")
    expect not joins(lee) and not joins(mo)
    expect question.contains("will end: Lee (lee@example.com) and Mo (mo@example.com).")
    expect names(first) == ["Captain", "Di", "Kay", "Ned"]
    expect log_of(first)[..4] == [
      "Captain took Mo off the Driver seat.",
      "Captain withdrew Mo's invitation.",
      "Captain withdrew Lee's invitation.",
      "Captain removed Kay from the brigade.",
    ]

    first.send(Server.people.bring_back(kay_id))
    expect not joins(lee) and not joins(mo) and joins(ned)
    expect names(first) == ["Captain", "Di", "Kay", "Ned"]
  })
}

test "making her a member ends one that she only sent again, unless that's cancelled"
    with test_tabs {
  play(() => {
    (first, (kay, _)) = (as_captain(), invited("Kay", role: :captain))
    _ = send_invitation(first, "Ned")
    ned = send_invitation(kay, "Ned")
    (everyone, log) = (first.send(Server.people.list()), log_of(first))

    tab = first.open_tab("/brigade")
    choose(tab, "Kay", "Make a member")
    expect tab.has_text(css("dialog"), "will end: Ned (ned@example.com).")
    tab.click("Cancel")
    expect first.send(Server.people.list()) == everyone and log_of(first) == log

    choose(tab, "Kay", "Make a member")
    tab.click(css("dialog button", text: "Make a member"))
    expect log_of(first)[..2]
      == ["Captain withdrew Ned's invitation.", "Captain made Kay a member."]
    expect not joins(ned) and joins(send_invitation(first, "Ned"))
  })
}

test "one whose link has expired is still listed, and is withdrawn too" with test_tabs {
  play(() => {
    (first, (kay, _)) = (as_captain(), invited("Kay", role: :captain))
    lee = send_invitation(kay, "Lee")
    wait(8 * 24h)
    expect not joins(lee)
    expect first.send(Server.people.list()).any(it => it.name == "Lee" and it.standing is :invited)

    tab = first.open_tab("/brigade")
    choose(tab, "Kay", "Make a member")
    expect tab.has_text(css("dialog"), "will end: Lee (lee@example.com).")
    tab.click(css("dialog button", text: "Make a member"))
    expect log_of(first)[..2]
      == ["Captain withdrew Lee's invitation.", "Captain made Kay a member."]
  })
}

test "the question is asked again if she has sent another meanwhile" with test_tabs {
  play(() => {
    (first, (kay, _)) = (as_captain(), invited("Kay", role: :captain))
    (item, button) = each(("Remove from the brigade", "Remove"), ("Make a member", "Make a member"))
    _ = send_invitation(kay, "Mo")
    tab = first.open_tab("/brigade")
    choose(tab, "Kay", item)
    lee = send_invitation(kay, "Lee")
    log = log_of(first)
    tab.click(css("dialog button", text: button))
    expect tab.has_text(css("body"), "They've sent another invitation meanwhile.")
    expect log_of(first) == log

    choose(tab, "Kay", item)
    expect tab.has_text(css("dialog"), "Mo (mo@example.com) and Lee (lee@example.com).")
    tab.click(css("dialog button", text: button))
    expect not joins(lee) and names(first) == ["Captain", "Kay"]
  })
}

test "a name can't turn the question back to front" with test_tabs {
  play(() => {
    (kay, _) = invited("Kay", role: :captain)
    kay.send(Server.people.invite("Lee\u{202e}", "lee@example.com", :member))
    tab = as_captain().open_tab("/brigade")
    choose(tab, "Kay", "Make a member")
    expect tab.has_text(css("dialog"), "Lee\u{fffd} (lee@example.com)")
  })
}

test "an invitation that races its captain's removal or demotion doesn't outlast it" {
  play(() => {
    (first, (kay, id)) = (as_captain(), invited("Kay", role: :captain))
    racing = [
      (copy kay, Server.people.invite("Lee", "lee@example.com", :captain)),
      (copy first, each(Server.people.remove(id), Server.people.set_role(id, :member))),
    ]

    simulate(only: [], () => {
      replies = tasks.map_index(2, i => racing[i].0.post_call(racing[i].1))
      expect replies[0].status() is 200 | 401 | 403 and replies[1].status() == 200
      expect names(first) == ["Captain", "Kay"]
    })
  })
}

test "someone who joins as their captain is removed either stays, or is refused and gone" {
  play(() => {
    (first, (kay, id)) = (as_captain(), invited("Kay", role: :captain))
    racing = [
      (anonymous(), Server.reset.set_password(send_invitation(kay, "Lee"), "a-password")),
      (copy first, Server.people.remove(id)),
    ]

    simulate(only: [], () => {
      replies = tasks.map_index(2, i => racing[i].0.post_call(racing[i].1))
      expect replies[1].status() == 200 and stored_rows("invitations").is_empty()
      expect replies[0].status() == if names(first).has("Lee") { 200 } else { 400 }
    })
  })
}

// ## Any order of changes
// Kay and Lee start as captains. Mo and Ned can be invited, and become captains in their turn.

type Who = kay | lee | mo | ned
type Newcomer = Who where it is :mo | :ned

type Step =
  | invite(by: Who?, who: Newcomer, role: Role)
  | join(Newcomer)
  | withdraw(Newcomer)
  | make(Who, Role)
  | remove(Who)
  | bring_back(Who)

// A sender of none is the first captain, who always stays one.
data Unused { code: Text, senders: List<Who?>, has_link: Bool = true }
data Trial { unused: Map<Who, Unused> = Map(), ended_codes: List<Text> = [] }

fn listed(first: TestClient, who: Who) -> people.Person? {
  copy first.send(Server.people.list()).first_where(it => it.name == who.name)
}

fn is_captain_now(first: TestClient, who: Who) -> Bool {
  listed(first, who) is some(person) and person.role is :captain and person.standing is :active
}

fn Trial.end(edit self, who: Who) {
  if @unused.swap_remove(who) is some(invitation) { @ended_codes.push(invitation.code) }
}

fn Trial.take_step(edit self, first: TestClient, step: Step) {
  match step {
    :invite(by, who, role) => {
      if by is some(sender) and not is_captain_now(first, sender) { return }
      if listed(first, who)?.standing is some(:active | :left) { return }
      client = if by is some(sender) { signed_in(sender.name) } else { copy first }
      senders = (@unused.get(who)?.senders else []) + [by]
      @end(who)
      @unused[who] = Unused { code: send_invitation(client, who.name, role: role), senders }
    }
    :join(who) => if @unused.get(who)?.has_link == true {
      expect joins(@unused[who].code)
      _ = @unused.swap_remove(who)
    }
    :withdraw(who) => if @unused.has(who) {
      first.send(Server.people.withdraw(id_of(first, who.name)))
      @end(who)
    }
    :make(who, role) =>
      first.send(Server.people.set_role((listed(first, who) else return).id, role))
    :remove(who) => {
      first.send(Server.people.remove((listed(first, who) else return).id))
      if edit @unused.get(who) is some(invitation) { invitation.has_link = false }
    }
    :bring_back(who) => first.send(Server.people.bring_back((listed(first, who) else return).id))
  }
}

test "an invitation lasts just while everyone who sent it stays a captain" (
  senders: [Who?; 2],
  steps: [Step; 8],
  is_removal: Bool,
) {
  set_time_limit(5m)
  play(() => {
    first = as_captain()
    for who in [Who.kay, :lee] { _ = invited(who.name, role: :captain) }
    var trial = Trial {}
    opening = [
      Step.invite(:kay, :mo, :captain),
      Step.invite(senders[0], :ned, :member),
      Step.invite(senders[1], :ned, :member),
    ]

    closing = [if is_removal { Step.remove(:kay) } else { Step.make(:kay, :member) }]
    for step in opening[..] + steps + closing {
      trial.take_step(first, step)
      former = Who.all.filter(who => not is_captain_now(first, who))
      for who in trial.unused.keys() {
        if former.any(it => trial.unused[who].senders.has(it)) {
          trial.end(who)
          expect listed(first, who) is none
        } else {
          expect listed(first, who)?.standing is some(:invited | :left)
        }
      }
    }

    for code in trial.ended_codes { expect not joins(code) }
    for _, invitation in trial.unused { expect joins(invitation.code) == invitation.has_link }
  })
}
