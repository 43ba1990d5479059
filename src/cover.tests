fn seat(name: Str, places: Int, qualified: List<Text>) -> Seat {
  Seat { id: name, name, places, qualified }
}

fn small_truck() -> List<Seat> {
  [seat("Driver", 1, ["ann", "bo"]), seat("Leader", 1, ["ann", "cy"])]
}

test "a driver is wanted when the leader's seat is empty, if the driver could lead" {
  expect cover_by(small_truck(), ["ann"])
    == Cover { is_covered: false, empty: [0, 1], wanted: [true, true] }
  expect cover_by(small_truck(), ["bo"])
    == Cover { is_covered: false, empty: [0, 1], wanted: [false, true] }
  expect cover_by(small_truck(), ["ann", "bo"])
    == Cover { is_covered: true, empty: [0, 0], wanted: [false, false] }
}

test "a truck with no seats isn't covered, and the unqualified don't count" {
  expect not cover_by([], ["ann"]).is_covered
  expect cover_by(small_truck(), ["di", "ed"]).empty == [1, 1]
}

test "someone is wanted just when they would fill one more place" (
  places: [Bool; 3],
  ticks: [[Bool; 5]; 3],
) {
  names: List<Text> = ["me", "ann", "bo", "cy", "di"]
  seats = [0, 1, 2].map(at => {
    qualified = [0, 1, 2, 3, 4].filter(who => ticks[at][who]).map(who => names[who])
    seat("Seat {at}", if places[at] { 2 } else { 1 }, qualified)
  })

  without_me = cover_by(seats, names[1..])
  would_help = cover_by(seats, names).empty.sum() < without_me.empty.sum()
  expect without_me.wanted_from(seats, "me").is_empty() != would_help
}
