// Asks the members who could fill a gap. A request isn't saved, but worked out whenever its member
// looks. So it goes as soon as the gap closes, and nobody else has anything to look at.
import calls
import server/backend { Now, Tx, User }
import ../share/shifts { Shift, open_shifts }
import ./access
import ./answers { Answer, Mark, turns_out }
import ./state { State }

// Why a member is asked: they marked the shift "in a pinch", a captain has appealed, or both.
pub type Reason = pinch | appeal | both

// `seats` are those of the member's that would help.
pub data Request { shift: Shift, seats: List<Text>, reason: Reason }

// Each list has the soonest shift first.
pub data Inbox { waiting: List<Request>, accepted: List<Shift>, declined: List<Shift> }

pub type Reply = accept | decline | reconsider

export query inbox(user: User, db: State, now: Now) -> Inbox {
  spec current = db.brigade.current_shift(now)

  // The rule: a member has a card for just the open shifts that are waiting for them.
  claim succeeds and every request in result.waiting {
    request.shift.is_open(current)
      and is_waiting(db, user.id, request.shift)
      and names_the_seats(db, user.id, request)
      and (request.reason is :pinch | :both) == is_asked(db, user.id, request.shift)
      and (request.reason is :appeal | :both) == db.has_appeal(request.shift)
  }

  claim succeeds and every shift: Shift {
    if shift.is_open(current) and is_waiting(db, user.id, shift) and current.has_four_weeks_left() {
      result.waiting.any(request => request.shift == shift)
    }
  }

  // This follows from the rule, and is claimed as well in case the rule is wrong.
  claim succeeds
    and every request in result.waiting { not is_off_limits(db, user.id, request.shift) }

  // A shift away isn't in the other two lists either.
  claim succeeds and every shift: Shift {
    if db.is_away(user.id, shift) {
      not result.accepted.has(shift) and not result.declined.has(shift)
    }
  }

  sorted_out(own_shifts(db, user, db.brigade.current_shift(now)))
}

pub data OwnShift { shift: Shift, answer: Answer?, request: Request? }

pub fn own_shifts(db: State, user: User, current: Shift) -> List<OwnShift> {
  open_shifts(current).map(shift => own_shift(db, user, shift))
}

pub fn own_shift(db: State, user: User, shift: Shift) -> OwnShift {
  answer = access.own_answer(db, user, shift)
  OwnShift { shift, answer, request: request_for(db, user.id, shift, answer) }
}

// This isn't given the saved data, which lets secrecy.stet prove that it adds nothing.
fn sorted_out(ahead: [OwnShift]) -> Inbox {
  Inbox {
    waiting: ahead.filter_map(own => copy own.request),
    accepted: ahead.filter(own => own.answer == :accepted).map(own => own.shift),
    declined: ahead.filter(own => own.answer == :declined).map(own => own.shift),
  }
}

// The member marked the shift "in a pinch", hasn't replied, and would fill one more place.
pub spec fn is_asked(db: State, member_id: Text, shift: Shift) -> Bool {
  db.answer_of(member_id, shift) == some(Answer.pinch) and access.would_help(db, shift, member_id)
}

// A captain has appealed, and the member has left the shift blank and would fill one more place.
pub spec fn is_appealed_to(db: State, member_id: Text, shift: Shift) -> Bool {
  db.has_appeal(shift)
    and db.answer_of(member_id, shift) is none
    and access.would_help(db, shift, member_id)
}

pub spec fn is_waiting(db: State, member_id: Text, shift: Shift) -> Bool {
  is_asked(db, member_id, shift) or is_appealed_to(db, member_id, shift)
}

// Whatever the rule above, a member must never be asked about this shift: they've said no in some
// way, they're already counted, or it has a crew.
spec fn is_off_limits(db: State, member_id: Text, shift: Shift) -> Bool {
  answer = db.answer_of(member_id, shift)
  answer?.mark == Mark.impossible
    or answer == some(Answer.declined)
    or db.is_away(member_id, shift)
    or db.has_ruled_out(member_id, shift)
    or turns_out(answer)
    or access.has_crew(db, shift)
}

spec fn names_the_seats(db: State, member_id: Text, request: Request) -> Bool {
  every name: Text {
    request.seats.has(name) == access.is_wanted_as(db, request.shift, member_id, name)
  }
}

// What a member is asked about a shift, given what they've said of it.
pub fn request_for(db: State, member_id: Text, shift: Shift, answer: Answer?) -> Request? {
  claim if result is some(request) {
    request.shift == shift
      and (request.reason is :pinch | :both) == (answer == some(Answer.pinch))
      and (request.reason is :appeal | :both) == db.has_appeal(shift)
  }

  claim (result is not none)
    == ((answer == some(Answer.pinch) or (answer is none and db.has_appeal(shift)))
      and access.would_help(db, shift, member_id))
  claim if result is some(request) {
    names_the_seats(db, member_id, request) and not access.has_crew(db, shift)
  }

  // An appeal doesn't override "impossible", dates away or a refusal.
  reason: Reason = match (answer, db.has_appeal(shift)) {
    (some(:pinch), false) => :pinch
    (some(:pinch), true) => :both
    (none, true) => :appeal
    else => return none
  }

  seats = access.wanted_from(db, shift, member_id)
  if seats.is_empty() { none } else { Request { shift, seats, reason } }
}

// All three replies share a route, so that a proxy's log of requests can't tell them apart.
export mutation reply(user: User, edit db: State, edit tx: Tx, shift: Shift, choice: Reply) {
  spec is_open = (old db).can_answer(old tx, shift)
  spec saved = old db.answer_of(user.id, shift)

  // Any request can be accepted or declined, and nobody signs up without one.
  claim if choice is :accept {
    succeeds == (is_open and (is_asked(old db, user.id, shift) or saved == some(Answer.accepted)))
  }

  claim if choice is :decline { succeeds == (is_open and saved?.mark == Mark.pinch) }
  claim if choice is :reconsider { succeeds == (is_open and saved is some(:pinch | :declined)) }
  claim if succeeds {
    db.answer_of(tx.user_id, shift) == some(match choice {
      :accept => Answer.accepted
      :decline => Answer.declined
      :reconsider => Answer.pinch
    })
  }

  // So no change to the usual week can undo it.
  claim if succeeds {
    db.hand_answer_of(tx.user_id, shift) == db.answer_of(tx.user_id, shift)
  }

  // A reply from a screen that's behind never undoes "impossible", there or on another shift.
  claim if succeeds {
    saved?.mark == Mark.pinch and db.changed_only(old db, tx.user_id, [shift])
  }

  db.check_can_answer(tx, shift)
  before = access.own_answer(db, user, shift)
  after: Answer = match (choice, before) {
    (:accept, some(:accepted)) => :accepted
    (:reconsider, some(:accepted)) => fail calls.invalid("You've accepted that request meanwhile.")
    (:accept, some(:declined)) => fail calls.invalid("You've declined that request meanwhile.")
    (:accept, some(:pinch)) if request_for(db, user.id, shift, before) is none =>
      fail calls.invalid("Thank you, but you're no longer needed for that shift.")
    (:accept, some(:pinch)) => :accepted
    (:decline, some(:pinch | :accepted | :declined)) => :declined
    (:reconsider, some(:pinch | :declined)) => :pinch
    (_, none | some(:free | :offered | :impossible)) =>
      fail calls.invalid("That shift isn't marked “in a pinch”, so there's no request to answer.")
  }

  db.save_answer(tx, shift, after)
}

// "I can come", which answers an appeal and is saved as `offered`.
export mutation come(user: User, edit db: State, edit tx: Tx, shift: Shift) {
  // The rule: it's taken just from a member who is shown the appeal, and marks that shift free.
  claim succeeds == ((old db).can_answer(old tx, shift) and is_appealed_to(old db, user.id, shift))
  claim if succeeds {
    db.hand_answer_of(tx.user_id, shift) == some(Answer.offered)
      and db.answer_of(tx.user_id, shift)?.mark == Mark.free
      and db.changed_only(old db, tx.user_id, [shift])
  }

  // This follows from the rule, so not even a press from a screen that's behind can undo a no.
  claim if is_off_limits(old db, user.id, shift) { fails }

  db.check_can_answer(tx, shift)
  if access.own_answer(db, user, shift) is some(answer) { fail calls.invalid(already_said(answer)) }

  // One refusal serves for both causes, so that nobody learns of a gap that they aren't shown.
  if request_for(db, user.id, shift, none) is none {
    fail calls.invalid(
      "Thank you, but the appeal has ended or you're no longer needed for that shift."
    )
  }

  db.save_answer(tx, shift, :offered)
}

table already_said(answer: Answer) -> Str {
  :free or :offered or :accepted => "You're already counted for that shift."
  :pinch                         => "You've marked that shift “in a pinch”, so you'll have a request if you're needed."
  :declined                      => "You've declined the request for that shift."
  :impossible                    => "You've marked that shift impossible."
}
