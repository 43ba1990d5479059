// Matches people to seats. Seats and people are known only by their positions in two lists:
// `places` says how many people each seat takes, and `people` says what each is qualified for.
part matching_proof
part order_proof
part spare_proof
part wanted_proof

// The seats that one person is qualified for.
pub type Skills = List<Int>

// ## What the words mean
// A seating gives each person one seat or none, so nobody can be counted twice.

pub spec fn are_qualified(people: [Skills], seating: [Int?]) -> Bool {
  seating.size == people.size and every person in 0..people.size {
    if seating[person] is some(seat) { people[person].has(seat) }
  }
}

// Everyone who sits is qualified for their seat, and no seat has too many people.
pub spec fn is_seating(places: [Size], people: [Skills], seating: [Int?]) -> Bool {
  are_qualified(people, seating)
    and every person in 0..people.size {
      if seating[person] is some(seat) { 0 <= seat < places.size }
    }
    and every seat in 0..places.size { seating.count_of(some(seat)) <= places[seat] }
}

// Every place has a different qualified person.
pub spec fn is_crew(places: [Size], people: [Skills], seating: [Int?]) -> Bool {
  is_seating(places, people, seating)
    and every seat in 0..places.size { seating.count_of(some(seat)) == places[seat] }
}

pub spec fn seated(seating: [Int?]) -> Int { seating.count(place => place is not none) }

pub spec fn is_best(places: [Size], people: [Skills], seating: [Int?]) -> Bool {
  is_seating(places, people, seating) and every other: List<Int?> {
    if is_seating(places, people, other) { seated(other) <= seated(seating) }
  }
}

// `empty` has each seat's empty places, in one of the best seatings.
pub spec fn leaves_empty(places: [Size], people: [Skills], empty: [Size]) -> Bool {
  empty.size == places.size and any seating: List<Int?> {
    is_best(places, people, seating) and every seat in 0..places.size {
      empty[seat] == places[seat] - seating.count_of(some(seat))
    }
  }
}

// The seat could only have more people if an earlier one had fewer.
pub spec fn is_filled_in_turn(
  places: [Size],
  people: [Skills],
  seating: [Int?],
  seat: Int,
) -> Bool {
  every other: List<Int?> {
    if is_seating(places, people, other) and keeps_earlier(seating, other, seat) {
      other.count_of(some(seat)) <= seating.count_of(some(seat))
    }
  }
}

// `other` has at least as many people in each seat that's listed before this one.
pub spec fn keeps_earlier(seating: [Int?], other: [Int?], seat: Int) -> Bool {
  every earlier in 0..seat {
    other.count_of(some(earlier)) >= seating.count_of(some(earlier))
  }
}

// As many people can sit as ever with a place of this seat left empty, for a newcomer to fill.
pub spec fn is_wanted(places: [Size], people: [Skills], seat: Int) -> Bool {
  0 <= seat < places.size and any seating: List<Int?> {
    is_best(places, people, seating) and seating.count_of(some(seat)) < places[seat]
  }
}

// Just as many places can be filled without this person. Someone who isn't spare is needed.
pub spec fn is_spare(places: [Size], people: [Skills], person: Int) -> Bool {
  any seating: List<Int?> {
    is_best(places, people, seating) and 0 <= person < seating.size and seating[person] is none
  }
}

// Someone is qualified for the seat, and all of those who are qualified are needed.
pub spec fn has_nobody_to_spare(places: [Size], people: [Skills], seat: Int) -> Bool {
  people.any(skills => skills.has(seat)) and every person in 0..people.size {
    if people[person].has(seat) { not is_spare(places, people, person) }
  }
}

// ## The search

// How many places stay empty in each seat, when as many people are seated as can be. If someone
// could take either of two seats, the earlier one is filled.
pub fn empty_places(places: [Size], people: [Skills]) -> List<Size> {
  claim result.size == places.size
  claim result.all(empty => empty == 0) == any crew: List<Int?> { is_crew(places, people, crew) }

  // Some seating leaves just these places empty, and none leaves fewer.
  claim any seating: List<Int?> {
    is_best(places, people, seating) and every seat in 0..places.size {
      result[seat] == places[seat] - seating.count_of(some(seat))
        and is_filled_in_turn(places, people, seating, seat)
    }
  }

  claim every other: List<Int?> {
    if is_seating(places, people, other) { places.sum() - seated(other) >= result.sum() }
  }

  seating = best_seating(places, people)
  empty = List<Size>.filled_by(
    places.size,
    seat => places[seat] - seating.count(place => place == some(seat)),
  )
  proof empty_places_add_up(places, people, seating, empty)
  prove every crew: List<Int?> {
    if is_crew(places, people, crew) { seated(crew) == places.sum() }
  } by {
    if is_crew(places, people, crew) {
      empty_places_add_up(places, people, crew, places.map(_ => Size(0)))
    }
  }

  prove if empty.all(count => count == 0) { is_crew(places, people, seating) }
  empty
}

// For each seat, whether one more person with just that skill would fill one of the `empty` places.
pub fn wanted_seats(places: [Size], people: [Skills], empty: [Size]) -> List<Bool> {
  proved require leaves_empty(places, people, empty)
  claim result.size == places.size
  claim every seat in 0..places.size { result[seat] == is_wanted(places, people, seat) }
  claim if empty.all(count => count == 0) { not result.has(true) }

  if empty.all(count => count == 0) {
    prove every seat in 0..places.size { not is_wanted(places, people, seat) } by {
      none_wanted_if_full(places, people, empty, seat)
    }

    return List.filled(places.size, false)
  }

  List.filled_by(places.size, seat => newcomer_helps(places, people, empty, seat))
}

fn newcomer_helps(places: [Size], people: [Skills], empty: [Size], seat: Int) -> Bool {
  proved require leaves_empty(places, people, empty) and 0 <= seat < places.size
  claim result == is_wanted(places, people, seat)

  with_newcomer = copy people + [[seat]]
  left = empty_places(places, with_newcomer)
  proof wanted_if_fewer_are_empty(places, people, with_newcomer, seat, empty, left)
  left.sum() < empty.sum()
}

// Whether each seat has nobody to spare.
pub fn nobody_to_spare(places: [Size], people: [Skills]) -> List<Bool> {
  claim result.size == places.size
  claim every seat in 0..places.size { result[seat] == has_nobody_to_spare(places, people, seat) }

  best = best_seating(places, people)
  var found = List<Bool>()
  for seat in 0..places.size {
    invariant found.size == seat

    has_spare = has_one_to_spare(people, best, seat)
    proof spare_if_one_more_fits(places, people, best, seat)
    proof needed_if_stuck(places, people, best, seat)
    found.push(people.any(skills => skills.has(seat)) and not has_spare)
  }

  found
}

// Whether `seat` could be given one more person, with no other seat losing any.
fn has_one_to_spare(people: [Skills], seating: [Int?], seat: Int) -> Bool {
  proved require are_qualified(people, seating)
  claim terminates
  claim if result { one_more_fits(people, seating, seat) } else { is_stuck(people, seating, seat) }

  var moved: List<Int?> = seating, tried = List.filled(people.size, false)
  add_one(people, seat, edit moved, edit tried)
}

// Fills the places in order. Once a place can't be filled, those who were tried for it are `stuck`
// where they sit, and aren't tried again.
fn best_seating(places: [Size], people: [Skills]) -> List<Int?> {
  claim is_seating(places, people, result)
  claim every other: List<Int?> {
    if is_seating(places, people, other) { seated(other) <= seated(result) }
  }

  claim every seat in 0..places.size { is_filled_in_turn(places, people, result, seat) }

  var seating = List<Int?>.filled(people.size, none)
  var stuck = List.filled(people.size, false)
  for seat, wanted in places {
    invariant is_seating(places, people, seating) and are_stuck(people, seating, stuck)
    invariant every done in 0..seat {
      seating.count_of(some(done)) == places[done] or has_only(people, done, stuck)
    }

    invariant every later in seat..places.size { seating.count_of(some(later)) == 0 }
    invariant every done in 0..seat { is_filled_in_turn(places, people, seating, done) }

    spec before = seating
    for filled in 0..wanted {
      invariant is_seating(places, people, seating) and are_stuck(people, seating, stuck)
      invariant every done in 0..seat {
        seating.count_of(some(done)) == places[done] or has_only(people, done, stuck)
      }

      invariant every later in seat + 1..places.size { seating.count_of(some(later)) == 0 }
      invariant seating.count_of(some(seat)) == filled
      invariant every done in 0..seat {
        seating.count_of(some(done)) == before.count_of(some(done))
      }

      var tried = copy stuck
      if not add_one(people, seat, edit seating, edit tried) {
        stuck = tried
        break
      }
    }

    proof earlier_seats_stay_in_turn(places, people, before, seating, seat)
    proof last_seat_is_in_turn(places, people, seating, stuck, seat)
  }

  prove every other: List<Int?> {
    if is_seating(places, people, other) { seated(other) <= seated(seating) }
  } by {
    if is_seating(places, people, other) { none_is_better(places, people, seating, stuck, other) }
  }

  seating
}

// Puts one more person in `seat`, and returns whether that was possible. Someone who sits elsewhere
// can move, if their own seat can be filled again. Those who have been `tried` are left alone.
fn add_one(people: [Skills], seat: Int, edit seating: List<Int?>, edit tried: List<Bool>) -> Bool {
  proved require are_qualified(people, seating) and tried.size == people.size
  decreases tried.count_of(false)
  claim terminates
  claim tried.count_of(false) <= (old tried).count_of(false)
  claim are_qualified(people, seating) and tried.size == people.size
  claim every person in 0..people.size {
    if (old tried)[person] { tried[person] and seating[person] == (old seating)[person] }
  }

  claim every person in 0..people.size {
    if seating[person] is some(taken) { taken == seat or (old seating).has(some(taken)) }
  }

  claim if result {
    every other: Int {
      seating.count_of(some(other))
        == (old seating).count_of(some(other)) + (if other == seat { 1 } else { 0 })
    }
  } else {
    seating == old seating and has_only(people, seat, tried) and every person in 0..people.size {
      if tried[person] and not (old tried)[person] { is_needed(people, seating[person], tried) }
    }
  }

  for person, skills in people {
    invariant seating == old seating and tried.size == people.size
    invariant tried.count_of(false) <= (old tried).count_of(false)
    invariant every other in 0..people.size {
      if (old tried)[other] {
        tried[other]
      } else if tried[other] {
        is_needed(people, seating[other], tried)
      }
    }

    invariant every other in 0..person {
      if people[other].has(seat) { tried[other] }
    }

    if tried[person] or not skills.has(seat) { continue }
    tried[person] = true
    can_move = match copy seating[person] {
      // allow(deep-input): each level moves a different person who has a seat.
      some(own_seat) => add_one(people, own_seat, edit seating, edit tried)
      none => true
    }

    if can_move {
      seating[person] = seat
      return true
    }
  }

  false
}
