// Why trying to add one person to a seat tells whether it has anyone to spare, and why that finds
// everyone whom a crew can't do without. None of this is ever run.
part of matching

// `more` has one more person in `seat` than `seating` has, and just as many in every other.
spec fn has_one_more(people: [Skills], seating: [Int?], seat: Int, more: [Int?]) -> Bool {
  are_qualified(people, more) and every other: Int {
    more.count_of(some(other))
      == seating.count_of(some(other)) + (if other == seat { 1 } else { 0 })
  }
}

spec fn one_more_fits(people: [Skills], seating: [Int?], seat: Int) -> Bool {
  any more: List<Int?> { has_one_more(people, seating, seat, more) }
}

// Everyone who is qualified for `seat` is in a group that's stuck where it sits.
spec fn is_stuck(people: [Skills], seating: [Int?], seat: Int) -> Bool {
  any group: List<Bool> {
    has_only(people, seat, group) and are_stuck(people, seating, group)
  }
}

// ## If one more fits, then whoever sits there can go home

proof fn spare_if_one_more_fits(places: [Size], people: [Skills], best: [Int?], seat: Int) {
  require is_best(places, people, best)
  claim if one_more_fits(people, best, seat) { not has_nobody_to_spare(places, people, seat) }

  prove every more: List<Int?> {
    if has_one_more(people, best, seat, more) { not has_nobody_to_spare(places, people, seat) }
  } by {
    if has_one_more(people, best, seat, more) {
      prove more.count_of(some(seat)) > 0
      if more.find(some(seat)) is some(person) {
        rest = more.with_item_at(person, none)
        same_counts_are_as_good(places, people, best, rest)
        prove is_spare(places, people, person)
      }
    }
  }
}

proof fn same_counts_are_as_good(places: [Size], people: [Skills], best: [Int?], other: [Int?]) {
  require is_best(places, people, best) and are_qualified(people, other)
  require every seat: Int { other.count_of(some(seat)) == best.count_of(some(seat)) }
  claim is_best(places, people, other)

  prove is_seating(places, people, other)

  empty = range_list(0, places.size).map(seat => Size(places[seat] - best.count_of(some(seat))))
  empty_places_add_up(places, people, best, empty)
  empty_places_add_up(places, people, other, empty)
}

// ## Those who are stuck are needed
// A seating that leaves one of them out gets better if they all go back to where they were stuck.

proof fn needed_if_stuck(places: [Size], people: [Skills], ours: [Int?], seat: Int) {
  require is_seating(places, people, ours)
  claim if is_stuck(people, ours, seat) {
    every person in 0..people.size {
      if people[person].has(seat) { not is_spare(places, people, person) }
    }
  }

  prove every group: List<Bool> {
    every other: List<Int?> {
      every person in 0..people.size {
        if are_stuck(people, ours, group) and group[person] and is_best(places, people, other) {
          other[person] is not none
        }
      }
    }
  } by {
    if are_stuck(people, ours, group) and group[person] and is_best(places, people, other) {
      best_seats_the_stuck(places, people, ours, group, other, person)
    }
  }
}

proof fn best_seats_the_stuck(
  places: [Size],
  people: [Skills],
  ours: [Int?],
  group: [Bool],
  best: [Int?],
  person: Int,
) {
  require is_seating(places, people, ours) and is_best(places, people, best)
  require are_stuck(people, ours, group) and 0 <= person < people.size and group[person]
  claim best[person] is not none

  mixed = range_list(0, people.size).map(at => if group[at] { ours[at] } else { best[at] })
  prove every seat in 0..places.size { mixed.count_of(some(seat)) <= places[seat] } by {
    // Only the stuck can take a seat of theirs, and they take no other.
    if has_only(people, seat, group) {
      count_by_position(mixed, ours, place => place == some(seat))
    } else {
      count_by_position(mixed, best, place => place == some(seat))
    }
  }

  prove seated(mixed) <= seated(best)

  // But `mixed` seats everyone whom `best` does, and this person too.
  count_by_position(best.with_item_at(person, ours[person]), mixed, place => place is not none)
}

// ## Whoever is in every crew has a seat with nobody to spare, in any group that they're part of

// `group` is `people`, except that those who are left out have no skills.
pub spec fn is_group_of(people: [Skills], group: [Skills]) -> Bool {
  group.size == people.size and every person in 0..people.size {
    group[person] == people[person] or group[person].is_empty()
  }
}

pub proof fn in_every_crew_is_needed(
  places: [Size],
  people: [Skills],
  group: [Skills],
  crew: [Int?],
  person: Int,
) {
  require is_group_of(people, group)
    and 0 <= person < people.size
    and group[person] == people[person]
  require is_crew(places, people, crew)
  require every other: List<Int?> {
    if is_crew(places, people, other) { other[person] is not none }
  }

  require crew[person] is not none
  claim crew[person] is some(seat) and has_nobody_to_spare(places, group, seat)

  if crew[person] is some(seat) {
    in_every_crew_is_stuck(places, people, crew, person, seat)
    ours = range_list(0, people.size).map(at => if group[at].is_empty() { none } else { crew[at] })
    prove every at in 0..places.size { ours.count_of(some(at)) <= places[at] } by {
      count_by_position(ours, crew, place => place == some(at))
    }

    prove every stuck: List<Bool> {
      if has_only(people, seat, stuck) and are_stuck(people, crew, stuck) {
        is_stuck(group, ours, seat)
      }
    } by {
      if has_only(people, seat, stuck) and are_stuck(people, crew, stuck) {
        within = range_list(0, people.size).map(at => stuck[at] and not group[at].is_empty())
        prove has_only(group, seat, within) and are_stuck(group, ours, within)
      }
    }

    needed_if_stuck(places, group, ours, seat)
  }
}

// The search can't fill their place from the others, and those whom it tries are stuck with them.
proof fn in_every_crew_is_stuck(
  places: [Size],
  people: [Skills],
  crew: [Int?],
  person: Int,
  seat: Int,
) {
  require is_crew(places, people, crew) and 0 <= person < people.size and crew[person] == some(seat)
  require every other: List<Int?> {
    if is_crew(places, people, other) { other[person] is not none }
  }

  claim is_stuck(people, crew, seat)

  others = people.with_item_at(person, [])
  rest = crew.with_item_at(person, none)
  prove every more: List<Int?> { not has_one_more(others, rest, seat, more) } by {
    if has_one_more(others, rest, seat, more) {
      prove every at: Int { more.count_of(some(at)) == crew.count_of(some(at)) }
      prove is_crew(places, people, more)
    }
  }

  prove not has_one_to_spare(others, rest, seat)
  prove is_stuck(others, rest, seat)
  prove every stuck: List<Bool> {
    if has_only(others, seat, stuck) and are_stuck(others, rest, stuck) {
      is_stuck(people, crew, seat)
    }
  } by {
    if has_only(others, seat, stuck) and are_stuck(others, rest, stuck) {
      with_them = stuck.with_item_at(person, true)
      prove has_only(people, seat, with_them) and are_stuck(people, crew, with_them)
    }
  }
}
