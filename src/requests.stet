// Asks the members who could fill a gap. A request isn't saved, but worked out whenever its member
// looks. So it goes as soon as the gap closes, and nobody else has anything to look at.
import calls
import server/backend { Now, Tx, User }
import ../share/shifts { Shift, open_shifts }
import ./access
import ./answers { Answer }
import ./state { State }

// `seats` are those of the member's that would help.
pub data Request { shift: Shift, seats: List<Text> }

// Each list has the soonest shift first.
pub data Inbox { waiting: List<Request>, accepted: List<Shift>, declined: List<Shift> }

pub type Reply = accept | decline | reconsider

export query inbox(user: User, db: State, now: Now) -> Inbox {
  inbox_of(db, user, db.brigade.current_shift(now))
}

fn inbox_of(db: State, user: User, current: Shift) -> Inbox {
  claim every request in result.waiting {
    access.own_answer(db, user, request.shift) == some(Answer.pinch)
  }

  // Nobody is asked to cover a shift that they marked impossible.
  claim every request in result.waiting {
    access.own_answer(db, user, request.shift)?.mark != :impossible
  }

  claim every request in result.waiting { access.would_help(db, request.shift, user.id) }
  claim every shift in open_shifts(current) {
    if access.own_answer(db, user, shift) == some(Answer.pinch)
        and access.would_help(db, shift, user.id) {
      result.waiting.any(request => request.shift == shift)
    }
  }

  ahead = open_shifts(current)
  Inbox {
    waiting: ahead.filter_map(
      shift => request_for(db, user.id, shift, access.own_answer(db, user, shift))
    ),
    accepted: ahead.filter(shift => access.own_answer(db, user, shift) == :accepted),
    declined: ahead.filter(shift => access.own_answer(db, user, shift) == :declined),
  }
}

// What a member is asked about a shift, given what they've said of it.
pub fn request_for(db: State, member_id: Text, shift: Shift, answer: Answer?) -> Request? {
  claim if result is some(request) { request.shift == shift and answer == some(Answer.pinch) }
  claim (result is not none)
    == (answer == some(Answer.pinch) and access.would_help(db, shift, member_id))

  if answer != :pinch { return none }
  seats = access.wanted_from(db, shift, member_id)
  if seats.is_empty() { none } else { Request { shift, seats } }
}

// All three replies share a route, so that the server's log of requests can't tell them apart.
export mutation reply(user: User, edit db: State, edit tx: Tx, shift: Shift, choice: Reply) {
  db.brigade.check_open(shift, tx.now)
  before = access.own_answer(db, user, shift)
  after: Answer = match (choice, before) {
    (:accept, some(:accepted)) => :accepted
    (:reconsider, some(:accepted)) => fail calls.invalid("You've accepted that request meanwhile.")
    (:accept, some(:declined)) => fail calls.invalid("You've declined that request meanwhile.")
    (:accept, some(:pinch)) if request_for(db, user.id, shift, before) is none =>
      fail calls.invalid("Thank you, but you're no longer needed for that shift.")
    (:accept, some(:pinch)) => :accepted
    (:decline, some(:pinch | :accepted | :declined)) => :declined
    (:reconsider, some(:pinch | :declined)) => :pinch
    (_, none | some(:free | :impossible)) =>
      fail calls.invalid("That shift isn't marked “in a pinch”, so there's no request to answer.")
  }

  db.save_answer(tx, shift, after)
}
