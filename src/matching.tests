// The claims say that no seating is better. These tests also check which seats are left empty.

test "someone moves over to make room" {
  // The first person drives until the second turns up, who can do nothing else.
  expect empty_places([1, 1], [[0, 1], [0]]) == [0, 0]
  expect empty_places([1, 1, 1], [[0, 1], [1, 2], [0]]) == [0, 0, 0]
}

test "nobody fills two places" {
  expect empty_places([1, 1], [[0, 1]]) == [0, 1]
  expect empty_places([3], [[0], [0]]) == [1]
}

test "a crowd is no use without the right skill" {
  expect empty_places([1, 2], List<Skills>.filled(9, [1])) == [1, 0]
  expect empty_places([1, 2], []) == [1, 2]
}

type Places = Int where 1 <= it <= 2

// Tries every way to seat these people, and returns the one that best fills the earlier seats.
fn try_everything(places: [Size], people: [Skills]) -> List<Size> {
  skills = people.first() else return places
  var best = try_everything(places, people[1..])
  for seat in skills {
    if places[seat] == 0 { continue }
    var left: List<Size> = places
    left[seat] -= 1
    empty = try_everything(left, people[1..])
    if empty < best { best = empty }
  }

  best
}

test "agrees with trying every seating, whatever order people come in" (
  sizes: [Places; 4],
  qualifications: [[Bool; 4]; 6],
) {
  places = sizes.map(size => Size(size))
  people = qualifications.map(row => [0, 1, 2, 3].filter(seat => row[seat]))
  expect empty_places(places, people) == try_everything(places, people)
  expect empty_places(places, people.reversed()) == empty_places(places, people)
}
