// What the claims about cover and requests mean, in terms of seats and members. None of this is
// ever run, and none of it calls the code that it judges.
part helping_proof

import ./matching { keeps_earlier, one_more_counts, seated }
import ./seats { Seat }

// `crew` gives each of the available people one seat or none. Everyone who has a seat is qualified
// for it, and every seat has as many people as it has places.
pub spec fn is_full_crew(seats: [Seat], available: [Text], crew: [Int?]) -> Bool {
  crew.size == available.size
    and every person in 0..crew.size {
      if crew[person] is some(at) {
        0 <= at < seats.size and seats[at].qualified.has(available[person])
      }
    }
    and every at in 0..seats.size { crew.count_of(some(at)) == seats[at].places }
}

// The same, but a seat may have too few people.
pub spec fn is_part_crew(seats: [Seat], available: [Text], crew: [Int?]) -> Bool {
  crew.size == available.size
    and every person in 0..crew.size {
      if crew[person] is some(at) {
        0 <= at < seats.size and seats[at].qualified.has(available[person])
      }
    }
    and every at in 0..seats.size { crew.count_of(some(at)) <= seats[at].places }
}

pub spec fn is_largest_crew(seats: [Seat], available: [Text], crew: [Int?]) -> Bool {
  is_part_crew(seats, available, crew) and every other: List<Int?> {
    if is_part_crew(seats, available, other) { seated(other) <= seated(crew) }
  }
}

// The seat could only have more people if an earlier one had fewer.
pub spec fn is_filled_in_turn(seats: [Seat], available: [Text], crew: [Int?], at: Int) -> Bool {
  every other: List<Int?> {
    if is_part_crew(seats, available, other) and keeps_earlier(crew, other, at) {
      other.count_of(some(at)) <= crew.count_of(some(at))
    }
  }
}

// `empty` has each seat's empty places, in a largest crew that fills the earlier seats first.
pub spec fn are_gaps(seats: [Seat], available: [Text], empty: [Size]) -> Bool {
  empty.size == seats.size and any crew: List<Int?> {
    is_largest_crew(seats, available, crew) and every at in 0..seats.size {
      empty[at] == seats[at].places - crew.count_of(some(at))
        and is_filled_in_turn(seats, available, crew, at)
    }
  }
}

// One more person with this skill would fill a place, since a largest crew can leave them one.
pub spec fn is_wanted(seats: [Seat], available: [Text], at: Int) -> Bool {
  0 <= at < seats.size and any crew: List<Int?> {
    is_largest_crew(seats, available, crew) and crew.count_of(some(at)) < seats[at].places
  }
}

// If this member came too, more places could be filled than in any way without them.
pub spec fn would_help(seats: [Seat], available: [Text], member_id: Text) -> Bool {
  any with_them: List<Int?> { is_larger(seats, available, member_id, with_them) }
}

spec fn is_larger(seats: [Seat], available: [Text], member_id: Text, with_them: [Int?]) -> Bool {
  is_part_crew(seats, available + [member_id], with_them) and every crew: List<Int?> {
    if is_part_crew(seats, available, crew) { seated(crew) < seated(with_them) }
  }
}
