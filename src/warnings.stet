// Whom the board's gaps could give away. That's worked out from the truck, and never from answers.
import ./cover { is_full_crew, skills_of }
import ./matching
import ./seats { Seat, qualified_people }

// With everyone available a full crew is possible, and this member is in every such crew.
pub spec fn is_in_every_crew(seats: [Seat], member_id: Str) -> Bool {
  everyone = qualified_people(seats)
  (any crew: List<Int?> { is_full_crew(seats, everyone, crew) }) and every crew: List<Int?> {
    if is_full_crew(seats, everyone, crew) {
      any person in 0..everyone.size { everyone[person] == member_id and crew[person] is not none }
    }
  }
}

// For each seat, whether it has nobody to spare in this group.
pub fn nobody_to_spare(seats: [Seat], group: [Text]) -> List<Bool> {
  places = seats.map(seat => Size(seat.places))
  people = qualified_people(seats).map(id => if group.has(id) { skills_of(seats, id) } else { [] })
  matching.nobody_to_spare(places, people)
}
