// Why trying to add one person to a seat tells whether it has anyone to spare. None of this is run.
part of matching

// `more` has one more person in `seat` than `seating` has, and just as many in every other.
spec fn has_one_more(people: [Skills], seating: [Int?], seat: Int, more: [Int?]) -> Bool {
  are_qualified(people, more) and every other: Int {
    more.count_of(some(other))
      == seating.count_of(some(other)) + (if other == seat { 1 } else { 0 })
  }
}

spec fn one_more_fits(people: [Skills], seating: [Int?], seat: Int) -> Bool {
  any more: List<Int?> { has_one_more(people, seating, seat, more) }
}

// Everyone who is qualified for `seat` is in a group that's stuck where it sits.
spec fn is_stuck(people: [Skills], seating: [Int?], seat: Int) -> Bool {
  any group: List<Bool> {
    has_only(people, seat, group) and are_stuck(people, seating, group)
  }
}

// ## If one more fits, then whoever sits there can go home

proof fn spare_if_one_more_fits(places: [Size], people: [Skills], best: [Int?], seat: Int) {
  require is_best(places, people, best)
  claim if one_more_fits(people, best, seat) { not has_nobody_to_spare(places, people, seat) }

  prove every more: List<Int?> {
    if has_one_more(people, best, seat, more) { not has_nobody_to_spare(places, people, seat) }
  } by {
    if has_one_more(people, best, seat, more) {
      prove more.count_of(some(seat)) > 0
      if more.find(some(seat)) is some(person) {
        rest = more.with_item_at(person, none)
        prove every other: Int { rest.count_of(some(other)) == best.count_of(some(other)) }
        same_counts_are_as_good(places, people, best, rest)
        prove is_spare(places, people, person)
      }
    }
  }
}

proof fn same_counts_are_as_good(places: [Size], people: [Skills], best: [Int?], other: [Int?]) {
  require is_best(places, people, best) and are_qualified(people, other)
  require every seat: Int { other.count_of(some(seat)) == best.count_of(some(seat)) }
  claim is_best(places, people, other)

  prove is_seating(places, people, other)

  empty = range_list(0, places.size).map(seat => Size(places[seat] - best.count_of(some(seat))))
  empty_places_add_up(places, people, best, empty)
  empty_places_add_up(places, people, other, empty)
}

// ## Those who are stuck are needed
// A seating that leaves one of them out gets better if they all go back to where they were stuck.

proof fn needed_if_stuck(places: [Size], people: [Skills], ours: [Int?], seat: Int) {
  require is_seating(places, people, ours)
  claim if is_stuck(people, ours, seat) {
    every person in 0..people.size {
      if people[person].has(seat) { not is_spare(places, people, person) }
    }
  }

  prove every group: List<Bool> {
    every other: List<Int?> {
      every person in 0..people.size {
        if are_stuck(people, ours, group) and group[person] and is_best(places, people, other) {
          other[person] is not none
        }
      }
    }
  } by {
    if are_stuck(people, ours, group) and group[person] and is_best(places, people, other) {
      best_seats_the_stuck(places, people, ours, group, other, person)
    }
  }
}

proof fn best_seats_the_stuck(
  places: [Size],
  people: [Skills],
  ours: [Int?],
  group: [Bool],
  best: [Int?],
  person: Int,
) {
  require is_seating(places, people, ours) and is_best(places, people, best)
  require are_stuck(people, ours, group) and 0 <= person < people.size and group[person]
  claim best[person] is not none

  mixed = range_list(0, people.size).map(at => if group[at] { ours[at] } else { best[at] })
  prove every seat in 0..places.size { mixed.count_of(some(seat)) <= places[seat] } by {
    if has_only(people, seat, group) {
      count_by_position(mixed, ours, place => place == some(seat))
    } else {
      count_by_position(mixed, best, place => place == some(seat))
    }
  }

  prove is_seating(places, people, mixed)
  prove seated(mixed) <= seated(best)
  count_by_position(best.with_item_at(person, ours[person]), mixed, place => place is not none)
}
