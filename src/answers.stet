// What a member can say about a shift.
import time { Date }
import ../share/shifts { Shift, oldest_kept }
import ../share/spells { Span }

pub table Mark | label: Str {
  free         | "Free"
  pinch        | "In a pinch"
  impossible   | "Impossible"
}

// What's saved. Only "in a pinch" leads to a request, so only that mark can have a reply.
// `offered` is what "I can come" saves, by the route `requests.come`. It differs from `free` only
// in that it's never copied.
pub table Answer | mark: Mark  | is_available: Bool {
  free           | :free       | true
  pinch          | :pinch      | false
  accepted       | :pinch      | true
  declined       | :pinch      | false
  impossible     | :impossible | false
  offered        | :free       | true
}

// What claims mean by "available". It's apart from the column above, which it checks.
pub spec fn turns_out(answer: Answer?) -> Bool { answer is some(:free | :offered | :accepted) }

// `marks` is by slot, and `through` is the last date to which "free" and "in a pinch" apply.
pub data UsualWeek { marks: [Mark?; 14], through: Date }

pub fn UsualWeek.mark_for(self, shift: Shift) -> Mark? {
  mark = try @marks[shift.slot()]
  if mark is :impossible or shift.date.day_number() <= @through.day_number() { mark } else { none }
}

pub data Spell { id: Text, dates: Span }

// A spell is kept for as long as its last date's answers are.
pub fn still_kept(spells: [Spell], current: Shift) -> List<Spell> {
  spells.filter(
    spell => Shift { date: spell.dates.last, watch: :night }.number() >= oldest_kept(current)
  )
}

// Marking a shift "in a pinch" again keeps the reply, and any other mark replaces what was there.
pub fn after_marking(before: Answer?, mark: Mark) -> Answer {
  claim result.mark == mark and result is not :offered

  // Marking never accepts a request for someone, and "impossible" always stops them being counted.
  claim if result is :accepted { before == some(Answer.accepted) }
  claim if mark is :impossible { not result.is_available }

  if mark is :pinch and before is some(answer) and answer.mark == mark { return answer }
  match mark {
    :free => :free
    :pinch => :pinch
    :impossible => :impossible
  }
}
