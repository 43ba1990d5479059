// Why no seating is better than the one that the search finds. None of this is ever run.
//
// When a seat can't be filled, the people who were tried are stuck: each already has a seat that
// only they can take. Another seating can put no more than those people in such seats, and every
// other seat is full already.
part of matching

// Everyone who is qualified for `seat` is in the group.
spec fn has_only(people: [Skills], seat: Int, group: [Bool]) -> Bool {
  group.size == people.size and every person in 0..people.size {
    if people[person].has(seat) { group[person] }
  }
}

spec fn is_needed(people: [Skills], place: Int?, group: [Bool]) -> Bool {
  place is some(seat) and has_only(people, seat, group)
}

// Each of the group has a seat that nobody outside it could take.
spec fn are_stuck(people: [Skills], seating: [Int?], group: [Bool]) -> Bool {
  group.size == people.size and seating.size == people.size and every person in 0..people.size {
    if group[person] { is_needed(people, seating[person], group) }
  }
}

proof fn none_is_better(
  places: [Size],
  people: [Skills],
  ours: [Int?],
  stuck: [Bool],
  other: [Int?],
) {
  require is_seating(places, people, ours) and is_seating(places, people, other)
  require are_stuck(people, ours, stuck)
  require every seat in 0..places.size {
    ours.count_of(some(seat)) == places[seat] or has_only(people, seat, stuck)
  }

  claim seated(other) <= seated(ours)

  none_but_the_stuck(people, ours, stuck, other)
  full_seats_take_no_more(places, people, ours, stuck, other, places.size)
  is_needed_or_loose(places, people, ours, stuck)
  is_needed_or_loose(places, people, other, stuck)
}

// Whether this is one of the first `count` seats, and someone outside the group could take it.
spec fn is_loose(people: [Skills], place: Int?, group: [Bool], count: Int) -> Bool {
  place is some(seat) and 0 <= seat < count and not has_only(people, seat, group)
}

proof fn is_needed_or_loose(places: [Size], people: [Skills], seating: [Int?], group: [Bool]) {
  require is_seating(places, people, seating)
  claim seated(seating)
    == seating.count(place => is_needed(people, place, group))
      + seating.count(place => is_loose(people, place, group, places.size))
}

proof fn none_but_the_stuck(people: [Skills], ours: [Int?], stuck: [Bool], other: [Int?]) {
  require are_stuck(people, ours, stuck) and are_qualified(people, other)
  claim other.count(place => is_needed(people, place, stuck))
    <= ours.count(place => is_needed(people, place, stuck))

  count_by_position(other, ours, place => is_needed(people, place, stuck))
}

proof fn count_by_position(fewer: [Int?], more: [Int?], counts: fn(Int?) -> Bool) {
  require fewer.size == more.size
  require every i in 0..fewer.size {
    if counts(fewer[i]) { counts(more[i]) }
  }

  claim fewer.count(counts) <= more.count(counts)

  if fewer.size > 0 { count_by_position(fewer[1..], more[1..], counts) }
}

proof fn full_seats_take_no_more(
  places: [Size],
  people: [Skills],
  ours: [Int?],
  stuck: [Bool],
  other: [Int?],
  count: Int,
) {
  require 0 <= count <= places.size
  require every seat in 0..places.size {
    other.count_of(some(seat)) <= ours.count_of(some(seat)) or has_only(people, seat, stuck)
  }

  claim other.count(place => is_loose(people, place, stuck, count))
    <= ours.count(place => is_loose(people, place, stuck, count))

  if count > 0 {
    full_seats_take_no_more(places, people, ours, stuck, other, count - 1)
    one_more_seat(people, ours, stuck, count - 1)
    one_more_seat(people, other, stuck, count - 1)
  }
}

proof fn one_more_seat(people: [Skills], seating: [Int?], group: [Bool], seat: Int) {
  require seat >= 0
  claim seating.count(place => is_loose(people, place, group, seat + 1))
    == seating.count(place => is_loose(people, place, group, seat))
      + (if has_only(people, seat, group) { 0 } else { seating.count_of(some(seat)) })
}

proof fn empty_places_add_up(places: [Size], people: [Skills], seating: [Int?], empty: [Size]) {
  require is_seating(places, people, seating) and empty.size == places.size
  require every seat in 0..places.size {
    empty[seat] == places[seat] - seating.count_of(some(seat))
  }

  claim seated(seating) + empty.sum() == places.sum()

  first_seats_add_up(places, seating, empty, places.size)
}

proof fn first_seats_add_up(places: [Size], seating: [Int?], empty: [Size], count: Int) {
  require 0 <= count <= places.size and empty.size == places.size
  require every seat in 0..places.size {
    empty[seat] == places[seat] - seating.count_of(some(seat))
  }

  claim seating.count(place => place is some(seat) and 0 <= seat < count) + empty[..count].sum()
    == places[..count].sum()

  if count > 0 { first_seats_add_up(places, seating, empty, count - 1) }
}
