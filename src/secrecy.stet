// Proves that nobody is sent anything that depends on another member's answer, beyond whether that
// member is available. Nothing calls this. It has a proof for each export that main.stet lets use
// `access.cover`, and the others can only read their caller's own answers.
//
// Each proof makes the same call in two brigades, which may differ in any number of answers. One
// may have a blank where the other has "in a pinch", "impossible" or a refusal, and "free" where
// the other has an acceptance. Only the answers that count are compared, so either may have a usual
// week or dates away where the other has hand marks.
import time { Date }
import server/backend { Now, Staff, Tx, User }
import ../share/shifts { Shift }
import ./access
import ./answers { Answer, turns_out }
import ./appeals
import ./board
import ./requests
import ./state { State }

spec fn are_set_up_alike(one: State, other: State) -> Bool {
  identical(one.brigade, other.brigade)
    and identical(one.truck, other.truck)
    and every shift: Shift { one.has_appeal(shift) == other.has_appeal(shift) }
}

spec fn are_alike(one: State, other: State) -> Bool {
  are_set_up_alike(one, other) and every shift: Shift {
    every id: Text {
      turns_out(one.answer_of(id, shift)) == turns_out(other.answer_of(id, shift))
    }
  }
}

// A member knows their own answers and dates away, so those have to be the same.
spec fn are_alike_to(user: User, one: State, other: State) -> Bool {
  are_alike(one, other) and every shift: Shift {
    one.answer_of(user.id, shift) == other.answer_of(user.id, shift)
      and one.is_away(user.id, shift) == other.is_away(user.id, shift)
  }
}

// So the proofs below cover any one secret, such as declining or marking a shift "impossible".
pub fn hides_refusals(
  edit db: State,
  user: User,
  member_id: Text,
  shift: Shift,
  answer: Answer,
) -> ProofOnly<Bool> fails nothing {
  proved require member_id != user.id
  proved require turns_out(answer) == turns_out(db.answer_of(member_id, shift))
  claim result

  before = copy db
  db.put_answer(member_id, shift, answer)
  proof_only(are_alike_to(user, before, db))
}

type Outcome<T, E> = replied(T) | refused(E)

fn outcome<T, E>(call: fn() -> T fails E) -> Outcome<T, E> {
  :replied(call() catch refusal { return :refused(refusal) })
}

spec fn have_same_gaps(one: State, other: State, shift: Shift) -> Bool {
  if access.cover(one, shift) returns a {
    if access.cover(other, shift) returns b { identical(a.empty, b.empty) }
  }
}

// The board says no more of who is available than the empty places do. These two brigades may
// have quite different people available, with different skills.
pub fn board_shows_only_gaps(
  captain: Staff,
  one: State,
  other: State,
  now: Now,
  wanted: Date?,
) -> ProofOnly<Bool> fails nothing {
  proved require are_set_up_alike(one, other)
  proved require every shift: Shift { have_same_gaps(one, other, shift) }
  claim result

  first = outcome(() => board.week(captain, one, now, wanted))
  second = outcome(() => board.week(captain, other, now, wanted))
  prove first is :replied(a)
    and second is :replied(b)
    and a.shifts.size == b.shifts.size
    and every i in 0..a.shifts.size { a.shifts[i].shift == b.shifts[i].shift }
  prove first is :replied(a)
    and second is :replied(b)
    and every i in 0..a.shifts.size { identical(a.shifts[i], b.shifts[i]) }

  proof_only(identical(first, second))
}

// So it hides every answer, since brigades that are alike have the same empty places.
pub fn board_hides_answers(
  captain: Staff,
  one: State,
  other: State,
  now: Now,
  wanted: Date?,
) -> ProofOnly<Bool> fails nothing {
  proved require are_alike(one, other)
  claim result

  prove every shift: Shift { have_same_gaps(one, other, shift) } by {
    access.same_cover(one, other, shift)
  }

  board_shows_only_gaps(captain, one, other, now, wanted)
}

proof fn same_request(user: User, one: State, other: State, shift: Shift) {
  require are_alike_to(user, one, other)
  claim identical(requests.own_shift(one, user, shift), requests.own_shift(other, user, shift))

  access.same_cover(one, other, shift)
}

pub fn inbox_hides_answers(user: User, one: State, other: State, now: Now) -> ProofOnly<Bool>
    fails nothing {
  proved require are_alike_to(user, one, other)
  claim result

  first = outcome(() => requests.inbox(user, one, now))
  second = outcome(() => requests.inbox(user, other, now))
  current = one.brigade.current_shift(now)
  (ours, theirs) =
    (requests.own_shifts(one, user, current), requests.own_shifts(other, user, current))
  prove every i in 0..ours.size { identical(ours[i], theirs[i]) } by {
    same_request(user, one, other, ours[i].shift)
  }

  prove identical(ours, theirs)
  proof_only(identical(first, second))
}

fn outcome_of_change<E>(
  edit db: State,
  edit tx: Tx,
  call: fn(edit State, edit Tx) fails E,
) -> Outcome<(), E> {
  call(edit db, edit tx) catch refusal { return :refused(refusal) }
  :replied(())
}

// A reply is refused in the same words, and leaves nothing for a later call to find.
pub fn reply_hides_answers(
  user: User,
  edit one: State,
  edit other: State,
  edit tx: Tx,
  shift: Shift,
  choice: requests.Reply,
) -> ProofOnly<Bool> fails nothing {
  proved require are_alike_to(user, one, other) and user.id == tx.user_id
  claim result

  proof same_request(user, one, other, shift)
  first = outcome_of_change(
    edit one,
    edit tx,
    (edit db, edit t) => requests.reply(user, edit db, edit t, shift, choice),
  )
  second = outcome_of_change(
    edit other,
    edit tx,
    (edit db, edit t) => requests.reply(user, edit db, edit t, shift, choice),
  )
  prove identical(first, second)
  proof_only(identical(first, second) and are_alike_to(user, one, other))
}

// The same goes for "I can come".
pub fn coming_hides_answers(
  user: User,
  edit one: State,
  edit other: State,
  edit tx: Tx,
  shift: Shift,
) -> ProofOnly<Bool> fails nothing {
  proved require are_alike_to(user, one, other) and user.id == tx.user_id
  claim result

  proof same_request(user, one, other, shift)
  first = outcome_of_change(
    edit one,
    edit tx,
    (edit db, edit t) => requests.come(user, edit db, edit t, shift),
  )
  second = outcome_of_change(
    edit other,
    edit tx,
    (edit db, edit t) => requests.come(user, edit db, edit t, shift),
  )
  prove identical(first, second)
  proof_only(identical(first, second) and are_alike_to(user, one, other))
}

// So a captain can't tell from an appeal whether anyone could come.
pub fn appeal_hides_answers(
  captain: Staff,
  edit one: State,
  edit other: State,
  edit tx: Tx,
  shift: Shift,
) -> ProofOnly<Bool> fails nothing {
  proved require are_alike(one, other)
  claim result

  proof access.same_cover(one, other, shift)
  first = outcome_of_change(
    edit one,
    edit tx,
    (edit db, edit t) => appeals.make(captain, edit db, edit t, shift),
  )
  second = outcome_of_change(
    edit other,
    edit tx,
    (edit db, edit t) => appeals.make(captain, edit db, edit t, shift),
  )
  proof_only(identical(first, second) and are_alike(one, other))
}
