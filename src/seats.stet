// The truck's seats, and who is qualified for each.
import unicode

pub const max_seats = 12

// A form shows the message that follows each `where`.
pub type SeatName = Text
  where not it.is_blank() and it.char_count() <= 30, "Name the seat, in up to 30 characters."

pub type Places = Int where 1 <= it <= 8, "Choose from 1 to 8 places."

// A seat with several places takes that many different people. `qualified` has account ids.
pub data Seat { id: Text, name: SeatName, places: Places, qualified: List<Text> = [] }

pub fn Seat.is_named(self, name: Str) -> Bool { key_of(@name) == key_of(name) }

// SeatName can't refuse these, since a seat that's already saved may have one.
pub fn shows_nothing(name: Str) -> Bool { key_of(name).is_empty() }

// The invisible characters go first, as one can hide a space or part a letter from its accent.
fn key_of(name: Str) -> Text {
  unicode.name_key(unicode.split_where(name, unicode.is_default_ignorable).join(""))
}

// The ids of everyone who is qualified for a seat, each once.
pub fn qualified_people(seats: [Seat]) -> List<Text> {
  claim result.all_distinct(id => id)
  claim every id: Text { result.has(id) == seats.any(seat => seat.qualified.has(id)) }

  Set.of(seats.flat_map(seat => seat.qualified)).into_list()
}

pub fn is_qualified(seats: [Seat], member_id: Str) -> Bool {
  seats.any(seat => seat.qualified.has(member_id))
}
