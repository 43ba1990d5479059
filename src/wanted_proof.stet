// Why trying a newcomer in a seat tells whether it's wanted. None of this is ever run.
//
// If more people can sit with the newcomer, then the newcomer is one of them, and the rest are a
// best seating that leaves room there.
part of matching

proof fn best_adds_up(places: [Size], people: [Skills], empty: [Size]) {
  require leaves_empty(places, people, empty)
  claim every best: List<Int?> {
    if is_best(places, people, best) { seated(best) + empty.sum() == places.sum() }
  }

  prove every ours: List<Int?> {
    if leaves_just(places, people, ours, empty) { seated(ours) + empty.sum() == places.sum() }
  } by {
    if leaves_just(places, people, ours, empty) { empty_places_add_up(places, people, ours, empty) }
  }
}

spec fn leaves_just(places: [Size], people: [Skills], seating: [Int?], empty: [Size]) -> Bool {
  empty.size == places.size
    and is_best(places, people, seating)
    and every seat in 0..places.size { empty[seat] == places[seat] - seating.count_of(some(seat)) }
}

proof fn room_is_left(places: [Size], people: [Skills], seating: [Int?], seat: Int) {
  require is_seating(places, people, seating) and 0 <= seat < places.size
  require seating.count_of(some(seat)) < places[seat]
  claim seated(seating) < places.sum()

  empty = range_list(0, places.size).map(at => Size(places[at] - seating.count_of(some(at))))
  empty_places_add_up(places, people, seating, empty)
  prove empty[seat] > 0 and empty.sum() > 0
}

proof fn none_wanted_if_full(places: [Size], people: [Skills], empty: [Size], seat: Int) {
  require leaves_empty(places, people, empty)
    and empty.all(count => count == 0)
    and 0 <= seat < places.size
  claim not is_wanted(places, people, seat)

  best_adds_up(places, people, empty)
  prove empty.sum() == 0
  prove every best: List<Int?> {
    if is_best(places, people, best) { best.count_of(some(seat)) >= places[seat] }
  } by {
    if is_best(places, people, best) and best.count_of(some(seat)) < places[seat] {
      room_is_left(places, people, best, seat)
    }
  }
}

// `more` is `people`, and then a newcomer who can take only `seat`.
spec fn has_newcomer(people: [Skills], more: [Skills], seat: Int) -> Bool {
  more.size == people.size + 1
    and (every person in 0..people.size { more[person] == people[person] })
    and every at: Int { more[people.size].has(at) == (at == seat) }
}

proof fn wanted_if_fewer_are_empty(
  places: [Size],
  people: [Skills],
  more: [Skills],
  seat: Int,
  empty: [Size],
  left: [Size],
) {
  require has_newcomer(people, more, seat) and 0 <= seat < places.size
  require leaves_empty(places, people, empty) and leaves_empty(places, more, left)
  claim is_wanted(places, people, seat) == (left.sum() < empty.sum())

  best_adds_up(places, people, empty)
  best_adds_up(places, more, left)
  prove every ours: List<Int?> {
    every theirs: List<Int?> {
      if is_best(places, people, ours) and is_best(places, more, theirs) {
        (if seated(theirs) > seated(ours) { is_wanted(places, people, seat) })
          and (if ours.count_of(some(seat)) < places[seat] { seated(theirs) > seated(ours) })
      }
    }
  } by {
    if is_best(places, people, ours) and is_best(places, more, theirs) {
      if seated(theirs) > seated(ours) { newcomer_leaves(places, people, more, seat, ours, theirs) }
      if ours.count_of(some(seat)) < places[seat] {
        newcomer_sits(places, people, more, seat, ours, theirs)
      }
    }
  }
}

proof fn newcomer_leaves(
  places: [Size],
  people: [Skills],
  more: [Skills],
  seat: Int,
  ours: [Int?],
  theirs: [Int?],
) {
  require has_newcomer(people, more, seat) and is_best(places, people, ours)
  require is_seating(places, more, theirs) and seated(theirs) > seated(ours)
  claim is_wanted(places, people, seat)

  rest = theirs[..people.size]
  one_more_counts(rest, theirs[people.size], theirs)
  prove is_seating(places, people, rest)
  prove seated(rest) <= seated(ours)
  prove theirs[people.size] == some(seat)
  prove is_best(places, people, rest) and rest.count_of(some(seat)) < places[seat]
}

proof fn newcomer_sits(
  places: [Size],
  people: [Skills],
  more: [Skills],
  seat: Int,
  ours: [Int?],
  theirs: [Int?],
) {
  require has_newcomer(people, more, seat) and 0 <= seat < places.size
  require is_seating(places, people, ours) and ours.count_of(some(seat)) < places[seat]
  require is_best(places, more, theirs)
  claim seated(theirs) > seated(ours)

  all = ours + [some(seat)]
  one_more_counts(ours, some(seat), all)
  prove is_seating(places, more, all)
  prove seated(all) <= seated(theirs)
}

pub proof fn one_more_counts(rest: [Int?], last: Int?, all: [Int?]) {
  require all == rest + [last]
  claim seated(all) == seated(rest) + (if last is none { 0 } else { 1 })
  claim every seat: Int {
    all.count_of(some(seat)) == rest.count_of(some(seat)) + (if last == some(seat) { 1 } else { 0 })
  }
}
