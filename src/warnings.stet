// Whom the board's gaps could give away. That's worked out from the truck, and never from answers.
import server/members { Member, Members }
import ./cover { skills_of }
import ./crews { is_full_crew }
import ./matching
import ./roles
import ./seats { Seat, qualified_people }

// With everyone available a full crew is possible, and this member is in every such crew.
pub spec fn is_in_every_crew(seats: [Seat], member_id: Str) -> Bool {
  everyone = qualified_people(seats)
  (any crew: List<Int?> { is_full_crew(seats, everyone, crew) }) and every crew: List<Int?> {
    if is_full_crew(seats, everyone, crew) {
      any person in 0..everyone.size { everyone[person] == member_id and crew[person] is not none }
    }
  }
}

// For each seat, whether it has nobody to spare in this group. Anyone else counts as unqualified.
pub fn nobody_to_spare(seats: [Seat], group: [Text]) -> List<Bool> {
  claim result.size == seats.size
  claim every id in group {
    if is_in_every_crew(seats, id) {
      any at in 0..seats.size { seats[at].qualified.has(id) and result[at] }
    }
  }

  places = seats.map(seat => Size(seat.places))
  everyone = qualified_people(seats)
  people = everyone.map(id => if group.has(id) { skills_of(seats, id) } else { [] })

  // Whoever is in every crew has nobody to spare in the seat that any one crew gives them.
  prove every id in group {
    every crew: List<Int?> {
      every person in 0..people.size {
        if is_in_every_crew(seats, id)
            and is_full_crew(seats, everyone, crew)
            and everyone[person] == id {
          crew[person] is some(at) and matching.has_nobody_to_spare(places, people, at)
        }
      }
    }
  } by {
    if is_in_every_crew(seats, id)
        and is_full_crew(seats, everyone, crew)
        and everyone[person] == id {
      all_skills = everyone.map(other => skills_of(seats, other))
      matching.in_every_crew_is_needed(places, all_skills, people, crew, person)
    }
  }

  matching.nobody_to_spare(places, people)
}

// ## "Easy to guess"

pub fn stand_ins_among(accounts: Members) -> List<Text> {
  accounts.list().items.filter(can_hide_others).map(member => member.id)
}

// A captain knows their own marks, and that someone who hasn't joined has none.
fn can_hide_others(member: Member) -> Bool {
  roles.with_rank(member.role) is not :captain and not member.invited
}

// The group that a member's own warnings go by.
pub fn group_of(member_id: Text, stand_ins: List<Text>) -> List<Text> {
  if stand_ins.has(member_id) { stand_ins } else { stand_ins + [member_id] }
}

pub spec fn is_warned(seats: [Seat], stand_ins: List<Text>, member_id: Text, at: Int) -> Bool {
  0 <= at < seats.size
    and seats[at].qualified.has(member_id)
    and nobody_to_spare(seats, group_of(member_id, stand_ins))[at]
}

pub spec fn is_warned_of(
  seats: [Seat],
  stand_ins: List<Text>,
  member_id: Text,
  seat_id: Text,
) -> Bool {
  any at in 0..seats.size {
    seats[at].id == seat_id and is_warned(seats, stand_ins, member_id, at)
  }
}

// The warnings that a change has given these people. A seat that's renamed or moved is the same
// one.
pub fn new_warnings(
  old_seats: [Seat],
  old_stand_ins: List<Text>,
  seats: [Seat],
  stand_ins: List<Text>,
  people: [Text],
) -> List<(Text, Int)> {
  claim every id: Text {
    every at: Int {
      result.has((id, at))
        == (people.has(id)
          and is_warned(seats, stand_ins, id, at)
          and not is_warned_of(old_seats, old_stand_ins, id, seats[at].id))
    }
  }

  had = Set.of(
    warnings_of(old_seats, old_stand_ins, people).map(((id, at)) => (id, old_seats[at].id))
  )
  warnings_of(seats, stand_ins, people).filter(((id, at)) => not had.has((id, seats[at].id)))
}

// Every warning that these people have, as a member's id and a seat's position.
fn warnings_of(seats: [Seat], stand_ins: List<Text>, people: [Text]) -> List<(Text, Int)> {
  claim every id: Text {
    every at: Int {
      result.has((id, at)) == (people.has(id) and is_warned(seats, stand_ins, id, at))
    }
  }

  // Most people are stand-ins, who all have the same group.
  shared = nobody_to_spare(seats, stand_ins)
  people.flat_map(id => {
    is_tight = if stand_ins.has(id) {
      shared
    } else {
      nobody_to_spare(seats, group_of(id, stand_ins))
    }

    skills_of(seats, id).filter(at => is_tight[at]).map(at => (id, at))
  })
}
