// The only ways to the usual weeks and the spells away, apart from a removal. main.stet limits who
// may read them, and the others give nothing back, so don't add one that does.
part of state

pub fn State.usual_week_of(self, member_id: Str) -> UsualWeek? {
  claim every week: UsualWeek {
    (result == some(week)) == (@usual_weeks.row(member_id) == some(Private(member_id, week)))
  }

  stored = try @usual_weeks.get(member_id)
  stored.read(private_rows.read_as(member_id))
}

// The shift is impossible in the member's usual week, however old that is, and they haven't given
// it another mark by hand.
pub spec fn State.has_ruled_out(self, member_id: Str, shift: Shift) -> Bool {
  @usual_week_of(member_id) is some(week)
    and week.marks[shift.slot()] == some(Mark.impossible)
    and @hand_answer_of(member_id, shift) is none | some(:impossible)
}

// Saves the usual week of whoever is making the change, for this week and the next seven.
pub fn State.save_usual_week(edit self, tx: saved_state.Tx, marks: [Mark?; 14]) {
  claim @has_saved_usual(old self, tx, marks)

  if marks.all(mark => mark is none) {
    @usual_weeks.remove(tx.user_id)
    return
  }

  monday = @brigade.current_shift(tx.now).date.monday()
  through = monday.plus_days(7 * usual_week_count - 1) else panic("the calendar has ended")
  @usual_weeks.put(tx.user_id, Private(tx.user_id, UsualWeek { marks, through }))
}

// These are the member's usual marks, through the eighth week's Sunday, and no hand mark or reply
// has changed.
pub spec fn State.has_saved_usual(
  self,
  before: State,
  tx: saved_state.Tx,
  marks: [Mark?; 14],
) -> Bool {
  monday = before.brigade.current_shift(tx.now).date.monday()
  identical(@answers, before.answers)
    and if @usual_week_of(tx.user_id) is some(week) {
      week.marks == marks and week.through.day_number() == monday.day_number() + 55
    } else {
      every mark in marks { mark is none }
    }
}

// So that someone who drifts away isn't counted for ever. "Impossible" doesn't run out.
const usual_week_count = 8

// This includes any that are over, until they're deleted.
pub fn State.spells_of(self, member_id: Str) -> List<Spell> {
  stored = @spells.get(member_id) else return []
  stored.read(private_rows.read_as(member_id)) else []
}

pub fn State.is_away(self, member_id: Str, shift: Shift) -> Bool {
  claim result
    == any spell in @spells_of(member_id) { spell.dates.first <= shift.date <= spell.dates.last }

  @spells_of(member_id).any(spell => spell.dates.has(shift))
}

// Replaces the spells of whoever is making the change.
pub fn State.save_spells(edit self, tx: saved_state.Tx, take spells: List<Spell>) {
  claim @spells_of(tx.user_id) == old spells

  @put_spells(tx.user_id, spells)
}

pub fn State.forget_old_spells(edit self, now: Moment) {
  current = @brigade.current_shift(now)
  before = copy self
  for member_id in @spells.all().keys() {
    saved = before.spells_of(member_id)
    kept = still_kept(saved, current)
    if kept != saved { @put_spells(member_id, kept) }
  }
}

fn State.put_spells(edit self, member_id: Str, take spells: List<Spell>) {
  if row_of(member_id, spells) is some(row) {
    @spells.put(member_id, row)
  } else {
    @spells.remove(member_id)
  }
}

// Someone with no spells has no row.
fn row_of(member_id: Str, take spells: List<Spell>) -> Private<List<Spell>>? {
  if spells.is_empty() { none } else { Private(member_id, spells) }
}
