// Whom the board's gaps could give away. That's worked out from the truck, and never from answers.
import ./cover { skills_of }
import ./crews { is_full_crew }
import ./matching
import ./seats { Seat, qualified_people }

// With everyone available a full crew is possible, and this member is in every such crew.
pub spec fn is_in_every_crew(seats: [Seat], member_id: Str) -> Bool {
  everyone = qualified_people(seats)
  (any crew: List<Int?> { is_full_crew(seats, everyone, crew) }) and every crew: List<Int?> {
    if is_full_crew(seats, everyone, crew) {
      any person in 0..everyone.size { everyone[person] == member_id and crew[person] is not none }
    }
  }
}

// For each seat, whether it has nobody to spare in this group. Anyone else counts as unqualified.
pub fn nobody_to_spare(seats: [Seat], group: [Text]) -> List<Bool> {
  claim result.size == seats.size
  claim every id in group {
    if is_in_every_crew(seats, id) {
      any at in 0..seats.size { seats[at].qualified.has(id) and result[at] }
    }
  }

  places = seats.map(seat => Size(seat.places))
  everyone = qualified_people(seats)
  people = everyone.map(id => if group.has(id) { skills_of(seats, id) } else { [] })

  // Whoever is in every crew has nobody to spare in the seat that any one crew gives them.
  prove every id in group {
    every crew: List<Int?> {
      every person in 0..people.size {
        if is_in_every_crew(seats, id)
            and is_full_crew(seats, everyone, crew)
            and everyone[person] == id {
          crew[person] is some(at) and matching.has_nobody_to_spare(places, people, at)
        }
      }
    }
  } by {
    if is_in_every_crew(seats, id)
        and is_full_crew(seats, everyone, crew)
        and everyone[person] == id {
      all_skills = everyone.map(other => skills_of(seats, other))
      matching.in_every_crew_is_needed(places, all_skills, people, crew, person)
    }
  }

  matching.nobody_to_spare(places, people)
}
