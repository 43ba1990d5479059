// Why the search fills the earlier seats first. None of this is ever run.
//
// Once it has done a seat, its seating is the best for a truck that ends there. Later seats only
// change who sits in the earlier ones, and not how many do.
part of matching

proof fn earlier_seats_stay_in_turn(
  places: [Size],
  people: [Skills],
  before: [Int?],
  after: [Int?],
  count: Int,
) {
  require every seat in 0..count { is_filled_in_turn(places, people, before, seat) }
  require every seat in 0..count { after.count_of(some(seat)) == before.count_of(some(seat)) }
  claim every seat in 0..count { is_filled_in_turn(places, people, after, seat) }
}

proof fn last_seat_is_in_turn(
  places: [Size],
  people: [Skills],
  ours: [Int?],
  stuck: [Bool],
  seat: Int,
) {
  require 0 <= seat < places.size
    and is_seating(places, people, ours)
    and are_stuck(people, ours, stuck)
  require every done in 0..seat + 1 {
    ours.count_of(some(done)) == places[done] or has_only(people, done, stuck)
  }

  require every later in seat + 1..places.size { ours.count_of(some(later)) == 0 }
  claim is_filled_in_turn(places, people, ours, seat)

  empty_seats_can_go(places, people, ours, seat)
  prove every other: List<Int?> {
    if is_seating(places, people, other) and keeps_earlier(ours, other, seat) {
      other.count_of(some(seat)) <= ours.count_of(some(seat))
    }
  } by {
    if is_seating(places, people, other) and keeps_earlier(ours, other, seat) {
      first = without_later_seats(other, seat)
      later_seats_can_go(places, people, other, seat)
      none_is_better(places[..seat + 1], people, ours, stuck, first)
      earlier_seats_add_up(ours, first, seat)
      seated_up_to(places[..seat + 1], people, ours, seat)
      seated_up_to(places[..seat + 1], people, first, seat)
    }
  }
}

spec fn without_later_seats(seating: [Int?], last: Int) -> [Int?] {
  seating.map(place => if place is some(at) and at <= last { place } else { none })
}

proof fn later_seats_can_go(places: [Size], people: [Skills], seating: [Int?], last: Int) {
  require is_seating(places, people, seating) and 0 <= last < places.size

  spec first = without_later_seats(seating, last)
  claim every at in 0..last + 1 { first.count_of(some(at)) == seating.count_of(some(at)) }
  claim is_seating(places[..last + 1], people, first)

  prove every at in 0..last + 1 { first.count_of(some(at)) == seating.count_of(some(at)) } by {
    count_by_position(first, seating, place => place == some(at))
    count_by_position(seating, first, place => place == some(at))
  }
}

proof fn empty_seats_can_go(places: [Size], people: [Skills], seating: [Int?], last: Int) {
  require is_seating(places, people, seating) and 0 <= last < places.size
  require every later in last + 1..places.size { seating.count_of(some(later)) == 0 }
  claim is_seating(places[..last + 1], people, seating)

  prove every person in 0..people.size {
    if seating[person] is some(at) { at <= last }
  } by {
    if seating[person] is some(at) { is_among_the_first(places.size, seating, last, at) }
  }
}

proof fn is_among_the_first(count: Int, seating: [Int?], last: Int, seat: Int) {
  require every later in last + 1..count { seating.count_of(some(later)) == 0 }
  require seat < count and seating.count_of(some(seat)) > 0
  claim seat <= last
}

spec fn seated_before(seating: [Int?], seat: Int) -> Int {
  seating.count(place => place is some(at) and 0 <= at < seat)
}

proof fn seated_up_to(places: [Size], people: [Skills], seating: [Int?], last: Int) {
  require is_seating(places, people, seating) and 0 <= last and places.size == last + 1
  claim seated(seating) == seated_before(seating, last) + seating.count_of(some(last))
}

proof fn earlier_seats_add_up(ours: [Int?], other: [Int?], seat: Int) {
  require seat >= 0 and keeps_earlier(ours, other, seat)
  claim seated_before(other, seat) >= seated_before(ours, seat)

  if seat > 0 {
    earlier_seats_add_up(ours, other, seat - 1)
    seated_before_next(ours, seat - 1)
    seated_before_next(other, seat - 1)
  }
}

proof fn seated_before_next(seating: [Int?], seat: Int) {
  require seat >= 0
  claim seated_before(seating, seat + 1)
    == seated_before(seating, seat) + seating.count_of(some(seat))
}
