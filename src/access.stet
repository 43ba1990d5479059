// Who may see what. main.stet makes these functions a route's only way to read an answer, a
// usual week, a spell away or a notice.
import server/backend { User }
import ../share/shifts { Shift }
import ./answers { Answer, Spell, UsualWeek, turns_out }
import ./cover { Cover, cover_by }
import ./crews
import ./seats { qualified_people }
import ./state { Notice, NoticeId, State }

// The answer of `user`'s that counts for a shift, or none if it's blank.
pub fn own_answer(db: State, user: User, shift: Shift) -> Answer? {
  claim result == db.answer_of(user.id, shift)

  db.answer_of(user.id, shift)
}

pub fn own_hand_answer(db: State, user: User, shift: Shift) -> Answer? {
  claim result == db.hand_answer_of(user.id, shift)

  db.hand_answer_of(user.id, shift)
}

pub fn own_usual_week(db: State, user: User) -> UsualWeek? {
  claim result == db.usual_week_of(user.id)

  db.usual_week_of(user.id)
}

pub fn own_spells(db: State, user: User) -> List<Spell> {
  claim result == db.spells_of(user.id)

  db.spells_of(user.id)
}

pub fn own_notices(db: State, user: User) -> List<(NoticeId, Notice)> {
  claim db.are_notices_of(user.id, result)

  db.notices_of(user.id)
}

// How a shift stands. This reads everyone's answers, but tells them apart only as available or not.
pub fn cover(db: State, shift: Shift) -> Cover {
  claim result.is_covered == has_crew(db, shift)
  claim are_gaps(db, shift, result.empty)
  claim result.wanted.size == db.truck.size
  claim every at in 0..db.truck.size { result.wanted[at] == is_wanted(db, shift, at) }
  claim if result.is_covered { not result.wanted.has(true) }

  cover_by(db.truck, available(db, shift))
}

// The truck has seats, and the people who would turn out can fill them all.
pub spec fn has_crew(db: State, shift: Shift) -> Bool {
  db.truck.size > 0
    and any crew: List<Int?> { crews.is_full_crew(db.truck, available(db, shift), crew) }
}

pub spec fn are_gaps(db: State, shift: Shift, empty: [Size]) -> Bool {
  crews.are_gaps(db.truck, available(db, shift), empty)
}

pub spec fn is_wanted(db: State, shift: Shift, at: Int) -> Bool {
  crews.is_wanted(db.truck, available(db, shift), at)
}

pub spec fn is_wanted_as(db: State, shift: Shift, member_id: Text, name: Text) -> Bool {
  any at in 0..db.truck.size {
    db.truck[at].name == name and db.truck[at].qualified.has(member_id) and is_wanted(db, shift, at)
  }
}

pub spec fn would_help(db: State, shift: Shift, member_id: Text) -> Bool {
  crews.would_help(db.truck, available(db, shift), member_id)
}

// The names of this member's seats in which they would fill one more place.
pub fn wanted_from(db: State, shift: Shift, member_id: Text) -> List<Text> {
  claim result.is_empty() != would_help(db, shift, member_id)
  claim every name: Text { result.has(name) == is_wanted_as(db, shift, member_id, name) }
  claim if has_crew(db, shift) { result.is_empty() }

  proof crews.helps_just_if_wanted(db.truck, available(db, shift), member_id)
  cover(db, shift).wanted_from(db.truck, member_id)
}

// The qualified people who would turn out, each once.
fn available(db: State, shift: Shift) -> List<Text> {
  claim result.all_distinct(id => id) and result.size < Size.max_items()
  claim every id: Text {
    result.has(id) == (db.truck.any(seat => seat.qualified.has(id)) and is_available(db, shift, id))
  }

  // Nobody is counted while they're away, or by a usual week that has run out or that they've
  // overruled.
  claim every id in result {
    not db.is_away(id, shift) and match db.hand_answer_of(id, shift) {
      some(answer) => turns_out(answer)
      none => db.usual_week_of(id) is some(week) and shift.date <= week.through
    }
  }

  qualified_people(db.truck).filter(id => is_available(db, shift, id))
}

fn is_available(db: State, shift: Shift, member_id: Str) -> Bool {
  claim result == turns_out(db.answer_of(member_id, shift))

  db.answer_of(member_id, shift)?.is_available else false
}

// A shift's cover depends on who is available, and on nothing else in their answers.
pub proof fn same_cover(one: State, other: State, shift: Shift) {
  require identical(one.truck, other.truck)
  require every id: Text {
    turns_out(one.answer_of(id, shift)) == turns_out(other.answer_of(id, shift))
  }

  claim identical(cover(one, shift), cover(other, shift))

  filter_same(
    qualified_people(one.truck),
    id => is_available(one, shift, id),
    id => is_available(other, shift, id),
  )
  prove identical(available(one, shift), available(other, shift))
}
