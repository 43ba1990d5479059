// Whether the people who are available make up a crew, and if not, which seats stay empty.
import ./crews { are_gaps, is_full_crew, is_part_crew, is_wanted }
import ./matching
import ./matching { Skills, empty_places, wanted_seats }
import ./seats { Seat }

// This is all that anyone learns of other people's answers, and it names nobody. Each list has an
// item for each of the truck's seats. A seat is `wanted` if one more person with that skill would
// fill a place. It needn't be empty itself, since whoever sits there may be able to move.
pub data Cover { is_covered: Bool, empty: List<Size>, wanted: List<Bool> }

pub fn cover_by(seats: [Seat], available: [Text]) -> Cover {
  proved require available.all_distinct(id => id)
  claim result.empty.size == seats.size and result.wanted.size == seats.size
  claim result.is_covered
    == (seats.size > 0 and any crew: List<Int?> { is_full_crew(seats, available, crew) })
  claim are_gaps(seats, available, result.empty)
  claim every at in 0..seats.size { result.wanted[at] == is_wanted(seats, available, at) }

  // A captain is never told "covered" when a seat has nobody to take it.
  claim if result.is_covered {
    available.size > 0 and every seat in seats {
      any id in available { seat.qualified.has(id) }
    }
  }

  // Nor are they told "short" with no skill missing, or sent after a skill when all is well.
  claim result.is_covered == (seats.size > 0 and result.empty.all(count => count == 0))
  claim every at in 0..seats.size {
    if result.is_covered {
      not result.wanted[at]
    } else if result.empty[at] > 0 {
      result.wanted[at]
    }
  }

  places = seats.map(seat => Size(seat.places))
  people = available.map(id => skills_of(seats, id))
  prove every crew: List<Int?> {
    is_part_crew(seats, available, crew) == matching.is_seating(places, people, crew)
  }

  empty = empty_places(places, people)
  prove are_gaps(seats, available, empty)
  wanted = wanted_seats(places, people, empty)
  Cover { is_covered: seats.size > 0 and empty.all(count => count == 0), empty, wanted }
}

// The names of the wanted seats that this member is qualified for. If there are any, their turning
// out would fill one more place.
pub fn Cover.wanted_from(self, seats: [Seat], member_id: Str) -> List<Text> {
  proved require @wanted.size == seats.size
  claim every name: Text {
    result.has(name) == any at in 0..seats.size {
      seats[at].name == name and seats[at].qualified.has(member_id) and @wanted[at]
    }
  }

  skills_of(seats, member_id).filter(at => @wanted[at]).map(at => seats[at].name)
}

pub fn skills_of(seats: [Seat], member_id: Str) -> Skills {
  claim every at: Int {
    result.has(at) == (0 <= at < seats.size and seats[at].qualified.has(member_id))
  }

  List.filled_by(seats.size, at => at).filter(at => seats[at].qualified.has(member_id))
}
