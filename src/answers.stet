// What a member can say about a shift.

pub table Mark | label: Str {
  free         | "Free"
  pinch        | "In a pinch"
  impossible   | "Impossible"
}

// What's saved. Only "in a pinch" leads to a request, so only that mark can have a reply.
pub table Answer | mark: Mark  | is_available: Bool {
  free           | :free       | true
  pinch          | :pinch      | false
  accepted       | :pinch      | true
  declined       | :pinch      | false
  impossible     | :impossible | false
}

// Marking a shift as it's already marked keeps the reply, and any other mark replaces it.
pub fn after_marking(before: Answer?, mark: Mark) -> Answer {
  claim result.mark == mark

  // Marking never accepts a request for someone, and "impossible" always stops them being counted.
  claim if result is :accepted { before == some(Answer.accepted) }
  claim if mark is :impossible { not result.is_available }

  if before is some(answer) and answer.mark == mark { return answer }
  match mark {
    :free => :free
    :pinch => :pinch
    :impossible => :impossible
  }
}
