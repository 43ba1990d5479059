// Whether the people who are available make up a crew, and if not, which seats stay empty.
import ./matching { Skills, empty_places }
import ./seats { Seat }

// This is all that anyone learns of other people's answers, and it names nobody. Each list has an
// item for each of the truck's seats. A seat is `wanted` if one more person with that skill would
// fill a place. It needn't be empty itself, since whoever sits there may be able to move.
pub data Cover { is_covered: Bool, empty: List<Size>, wanted: List<Bool> }

// `crew` gives each of the available people one seat or none. Everyone who has a seat is qualified
// for it, and every seat has as many people as it has places.
pub spec fn is_full_crew(seats: [Seat], available: [Text], crew: [Int?]) -> Bool {
  crew.size == available.size
    and every person in 0..crew.size {
      if crew[person] is some(at) {
        0 <= at < seats.size and seats[at].qualified.has(available[person])
      }
    }
    and every at in 0..seats.size { crew.count_of(some(at)) == seats[at].places }
}

pub fn cover_by(seats: [Seat], available: [Text]) -> Cover {
  proved require available.all_distinct(id => id)
  claim result.empty.size == seats.size and result.wanted.size == seats.size
  claim result.is_covered
    == (seats.size > 0 and any crew: List<Int?> { is_full_crew(seats, available, crew) })

  // A captain is never told "covered" when a seat has nobody to take it.
  claim if result.is_covered {
    available.size > 0 and every seat in seats {
      any id in available { seat.qualified.has(id) }
    }
  }

  places = seats.map(seat => Size(seat.places))
  people = available.map(id => skills_of(seats, id))
  empty = empty_places(places, people)
  is_full = empty.all(count => count == 0)
  wanted = List.filled_by(seats.size, at => {
    not is_full and empty_places(places, copy people + [[at]]).sum() < empty.sum()
  })

  Cover { is_covered: seats.size > 0 and is_full, empty, wanted }
}

// The names of the wanted seats that this member is qualified for. If there are any, their turning
// out would fill one more place.
pub fn Cover.wanted_from(self, seats: [Seat], member_id: Str) -> List<Text> {
  skills_of(seats, member_id).filter(at => @wanted[at]).map(at => seats[at].name)
}

pub fn skills_of(seats: [Seat], member_id: Str) -> Skills {
  claim every at: Int {
    result.has(at) == (0 <= at < seats.size and seats[at].qualified.has(member_id))
  }

  List.filled_by(seats.size, at => at).filter(at => seats[at].qualified.has(member_id))
}
