// The claims say that no seating is better. These tests also check which seats are left empty.

test "someone moves over to make room" {
  // The first person drives until the second turns up, who can do nothing else.
  expect empty_places([1, 1], [[0, 1], [0]]) == [0, 0]
  expect empty_places([1, 1, 1], [[0, 1], [1, 2], [0]]) == [0, 0, 0]
}

test "nobody fills two places" {
  expect empty_places([1, 1], [[0, 1]]) == [0, 1]
  expect empty_places([3], [[0], [0]]) == [1]
}

test "a crowd is no use without the right skill" {
  expect empty_places([1, 2], List<Skills>.filled(9, [1])) == [1, 0]
  expect empty_places([1, 2], []) == [1, 2]
}

type Places = Int where 1 <= it <= 2

// Tries every way to seat these people, and returns the one that best fills the earlier seats.
fn try_everything(places: [Size], people: [Skills]) -> List<Size> {
  skills = people.first() else return places
  var best = try_everything(places, people[1..])
  for seat in skills {
    if places[seat] == 0 { continue }
    var left: List<Size> = places
    left[seat] -= 1
    empty = try_everything(left, people[1..])
    if empty < best { best = empty }
  }

  best
}

test "agrees with trying every seating, whatever order people come in" (
  sizes: [Places; 4],
  qualifications: [[Bool; 4]; 6],
) {
  places = sizes.map(size => Size(size))
  people = qualifications.map(row => [0, 1, 2, 3].filter(seat => row[seat]))
  expect empty_places(places, people) == try_everything(places, people)
  expect empty_places(places, people.reversed()) == empty_places(places, people)
}

pub fn is_needed_by_trying(places: [Size], people: [Skills], person: Int) -> Bool {
  var rest: List<Skills> = people
  _ = rest.remove(person)
  try_everything(places, rest).sum() == try_everything(places, people).sum() + 1
}

test "a seat has nobody to spare when taking away any of its people leaves one more place empty" (
  sizes: [Places; 4],
  qualifications: [[Bool; 4]; 6],
) {
  places = sizes.map(size => Size(size))
  people = qualifications.map(row => [0, 1, 2, 3].filter(seat => row[seat]))
  expect nobody_to_spare(places, people) == [0, 1, 2, 3].map(seat => {
    qualified = [0, 1, 2, 3, 4, 5].filter(person => people[person].has(seat))
    not qualified.is_empty()
      and qualified.all(person => is_needed_by_trying(places, people, person))
  })
}

test "one spare person relieves a chain of seats, as far as people can move along it" {
  expect nobody_to_spare([1, 1, 1], [[0], [0, 1], [1, 2]]) == [true, true, true]
  expect nobody_to_spare([1, 1, 1], [[0], [0, 1], [1, 2], [2]]) == [false, false, false]
  expect nobody_to_spare([1, 1, 1], [[0], [0, 1], [1, 2], [0]]) == [false, true, true]
  expect nobody_to_spare([1, 2], []) == [false, false]
}
