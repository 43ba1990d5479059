// What scenes do and read, each said once. fixtures.tests has the brigades that they start from,
// and share/shifts.tests has their dates. A helper that only one file needs stays in that file.
import calls { Edit, ExportCall }
import test_tabs { BoundingBox, BrowserTab, css }
import time { Date }
import server/scenarios {
  Checkpoint, TestClient, anonymous, as_user, becomes_true, checkpoint, last_as_reply,
}
import ../share/shifts { Shift, march, night_of, open_weeks }
import ./account
import ./answers { Mark }
import ./away
import ./board { BoardShift }
import ./brigade { Settings }
import ./marks
import ./people
import ./privacy
import ./requests { Inbox, Request }
import ./reset
import ./roles { Role }
import ./truck { ListedSeat, Qualification }
import ./usual

// ## Accounts

// The settings in `main.play` add this captain.
pub fn as_captain() -> TestClient { signed_in("captain") }

pub fn signed_in(name: Str) -> TestClient {
  signing_in = Server.account.sign_in("{name}@example.com", "a-password")
  as_user(name).with_login(anonymous().post_call(signing_in))
}

pub fn joined(name: Str) -> TestClient { invited(name).0 }

// Returns someone whom the captain has invited, and their account's id.
pub fn invited(name: Str, role: Role = :member) -> (TestClient, Text) {
  captain = as_captain()
  expect joins(send_invitation(captain, name, role: role))
  (signed_in(name), id_of(captain, name))
}

// Returns the code in their link.
pub fn send_invitation(captain: TestClient, name: Str, role: Role = :member) -> Text {
  since = checkpoint()
  captain.send(Server.people.invite(name, email_of(name), role))
  mailed_code(name, since)
}

// Uses an invitation's link, and returns false if that's refused.
pub fn joins(code: Str) -> Bool {
  reply = anonymous().post_call(Server.reset.set_password(code, "a-password"))
  expect reply.status() == 200 or reply.body.contains("bad-link")
  reply.status() == 200
}

pub fn id_of(captain: TestClient, name: Str) -> Text {
  everyone = captain.send(Server.people.list())
  copy (everyone.first_where(it => it.email == email_of(name)) else panic("not listed")).id
}

fn email_of(name: Str) -> Text { "{name.lower_ascii()}@example.com" }

// Returns the code in the newest mail to them, which starts with that or with a link that ends in
// it.
pub fn mailed_code(name: Str, since: Checkpoint) -> Text {
  to_them: Text = "MAIL {email_of(name)}"
  expect becomes_true(20s, () => not since.outgoing_calls(to_them).is_empty())
  line = copy last_as_reply(since.outgoing_calls(to_them)).body.lines()[0]
  Text(line.cut('#').1 else line)
}

// ## What a captain does

pub fn seat_named(captain: TestClient, name: Str) -> ListedSeat {
  copy (captain.send(Server.truck.list()).first_where(it => it.details.name == name)
    else panic("no such seat"))
}

pub fn qualify(captain: TestClient, name: Str, seat: Str) {
  captain.send(ticking(seat_named(captain, seat).id, id_of(captain, name), true))
}

pub fn disqualify(captain: TestClient, name: Str, seat: Str) {
  captain.send(ticking(seat_named(captain, seat).id, id_of(captain, name), false))
}

// The call itself, for a scene that races it or expects it to be refused.
pub fn ticking(seat_id: Str, member_id: Str, is_qualified: Bool) -> ExportCall<()> {
  Server.truck.set_qualified(Qualification { seat_id, member_id }, is_qualified)
}

pub fn move_to(client: TestClient, zone: Text) {
  before = client.send(Server.brigade.current())
  _ = client.send(Server.brigade.change(Edit.of(before, Settings { ..before, zone })))
}

// ## What a captain reads

// Every shift of the four open weeks.
fn on_board(captain: TestClient) -> List<BoardShift> {
  open_weeks(captain.send(Server.board.week(none)).current)
    .flat_map(monday => captain.send(Server.board.week(monday)).shifts)
}

pub fn covered(captain: TestClient) -> List<Shift> {
  on_board(captain).filter(it => it.standing is :covered).map(it => it.shift)
}

pub fn appealed(captain: TestClient) -> List<Shift> {
  on_board(captain).filter(it => it.has_appeal).map(it => it.shift)
}

// As in "covered" or "short: Driver, Firefighter".
pub fn report(captain: TestClient, shift: Shift) -> Text {
  week = captain.send(Server.board.week(shift.date)).shifts
  found = week.first_where(it => it.shift == shift) else panic("it isn't on the board")
  missing = found.seats.flat_map(seat => List.filled(seat.empty, seat.name))
  if missing.is_empty() {
    found.standing.name
  } else {
    "{found.standing.name}: {missing.join(", ")}"
  }
}

// ## What a member does

pub fn all_mark(members: [TestClient], shift: Shift, mark: Mark) {
  for member in members { member.send(Server.marks.set(shift, mark)) }
}

// Sets the mark for this shift of any week.
pub fn usually(member: TestClient, shift: Shift, mark: Mark?) {
  member.send(Server.usual.set(shift.slot(), mark))
}

pub fn go_away(member: TestClient, first: Int, last: Int, told: Size = 0) {
  member.send(Server.away.add(march(first), march(last), told))
}

pub fn cancel_first_spell(member: TestClient) {
  member.send(Server.away.cancel(member.send(Server.away.mine())[0].id))
}

pub type No = by_hand | usually | away | declined | backed_out

// Each of these rules a member out of Tuesday night.
pub fn say_no(member: TestClient, how: No) {
  match how {
    :by_hand => all_mark([member], night_of(2), :impossible)
    :usually => usually(member, night_of(2), :impossible)
    :away => go_away(member, 2, 2)
    :declined | :backed_out => {
      all_mark([member], night_of(2), :pinch)
      if how is :backed_out { member.send(Server.requests.reply(night_of(2), :accept)) }
      member.send(Server.requests.reply(night_of(2), :decline))
    }
  }
}

// ## What a member reads

pub fn mark_of(member: TestClient, shift: Shift) -> Mark? {
  mine = member.send(Server.marks.week(shift.date))
  mine.shifts.first_where(it => it.shift == shift)?.mark
}

pub fn left_to_mark(member: TestClient, monday: Date) -> Int {
  mine = member.send(Server.marks.week(monday))
  expect mine.monday == monday
  mine.shifts.count(it => it.mark is none and not it.shift.is_over(mine.current))
}

pub fn inbox_of(member: TestClient) -> Inbox { member.send(Server.requests.inbox()) }
pub fn asked_of(member: TestClient) -> List<Request> { inbox_of(member).waiting }
pub fn asked_about(member: TestClient) -> List<Shift> { asked_of(member).map(it => it.shift) }

// The first page of the captains' log, newest first.
pub fn log_of(member: TestClient) -> List<Text> {
  member.send(Server.privacy.log(none)).changes.map(it => it.text)
}

// ## In the browser

pub fn sign_in_by_form(tab: BrowserTab, name: Str, password: Str) {
  tab.type("Email", "{name}@example.com")
  tab.type("Password", password)
  tab.click("Sign in")
}

pub fn point_at_middle(tab: BrowserTab, spot: BoundingBox) {
  page = tab.bounding_box(css("main"))
  tab.point_at(css("main"), spot.x + spot.width / 2.0 - page.x, spot.y + spot.height / 2.0 - page.y)
}

pub fn click_at(tab: BrowserTab, spot: BoundingBox) {
  point_at_middle(tab, spot)
  tab.pointer_down()
  tab.pointer_up()
}
