// Why a member would help just when one of their skills is wanted. None of this is ever run.
part of crews

pub spec fn has_wanted_skill(seats: [Seat], available: [Text], member_id: Text) -> Bool {
  any at in 0..seats.size {
    seats[at].qualified.has(member_id) and is_wanted(seats, available, at)
  }
}

pub proof fn helps_just_if_wanted(seats: [Seat], available: [Text], member_id: Text) {
  require available.size < Size.max_items()
  claim would_help(seats, available, member_id) == has_wanted_skill(seats, available, member_id)

  prove every with_them: List<Int?> {
    if is_larger(seats, available, member_id, with_them) {
      has_wanted_skill(seats, available, member_id)
    }
  } by {
    if is_larger(seats, available, member_id, with_them) {
      member_leaves(seats, available, member_id, with_them)
    }
  }

  prove every at in 0..seats.size {
    every crew: List<Int?> {
      if has_place_for(seats, available, member_id, crew, at) {
        would_help(seats, available, member_id)
      }
    }
  } by {
    if has_place_for(seats, available, member_id, crew, at) {
      member_sits(seats, available, member_id, crew, at)
    }
  }
}

spec fn has_place_for(
  seats: [Seat],
  available: [Text],
  member_id: Text,
  crew: [Int?],
  at: Int,
) -> Bool {
  0 <= at < seats.size
    and seats[at].qualified.has(member_id)
    and is_largest_crew(seats, available, crew)
    and crew.count_of(some(at)) < seats[at].places
}

proof fn member_leaves(seats: [Seat], available: [Text], member_id: Text, with_them: [Int?]) {
  require is_larger(seats, available, member_id, with_them)
  claim has_wanted_skill(seats, available, member_id)

  rest = with_them[..available.size]
  one_more_counts(rest, with_them[available.size], with_them)
  prove is_part_crew(seats, available, rest)
  prove seated(rest) < seated(with_them)
  prove with_them[available.size] is some(at)
    and has_place_for(seats, available, member_id, rest, at)
}

proof fn member_sits(seats: [Seat], available: [Text], member_id: Text, crew: [Int?], at: Int) {
  require has_place_for(seats, available, member_id, crew, at)
  require available.size < Size.max_items()
  claim would_help(seats, available, member_id)

  with_them = crew + [some(at)]
  one_more_counts(crew, some(at), with_them)
  prove is_part_crew(seats, available + [member_id], with_them)
  prove is_larger(seats, available, member_id, with_them)
}
