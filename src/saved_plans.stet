// The only ways to the usual weeks and the spells away, apart from a removal. main.stet limits who
// may read them, and the others give nothing back, so don't add one that does.
part of state

pub fn State.usual_week_of(self, member_id: Str) -> UsualWeek? {
  stored = try @usual_weeks.get(member_id)
  stored.read(private_rows.read_as(member_id))
}

// Saves the usual week of whoever is making the change, for this week and the next seven.
pub fn State.save_usual_week(edit self, tx: saved_state.Tx, marks: [Mark?; 14]) {
  if marks.all(mark => mark is none) {
    @usual_weeks.remove(tx.user_id)
    return
  }

  monday = @brigade.current_shift(tx.now).date.monday()
  through = monday.plus_days(7 * usual_week_count - 1) else panic("the calendar has ended")
  @usual_weeks.put(tx.user_id, Private(tx.user_id, UsualWeek { marks, through }))
}

// So that someone who drifts away isn't counted for ever.
const usual_week_count = 8

// This includes any that are over, until they're deleted.
pub fn State.spells_of(self, member_id: Str) -> List<Spell> {
  stored = @spells.get(member_id) else return []
  stored.read(private_rows.read_as(member_id)) else []
}

pub fn State.is_away(self, member_id: Str, shift: Shift) -> Bool {
  @spells_of(member_id).any(spell => spell.dates.has(shift))
}

// Replaces the spells of whoever is making the change.
pub fn State.save_spells(edit self, tx: saved_state.Tx, take spells: List<Spell>) {
  @put_spells(tx.user_id, spells)
}

pub fn State.forget_old_spells(edit self, now: Moment) {
  current = @brigade.current_shift(now)
  for member_id in @spells.all().keys() {
    saved = @spells_of(member_id)
    kept = still_kept(saved, current)
    if kept != saved { @put_spells(member_id, kept) }
  }
}

fn State.put_spells(edit self, member_id: Str, take spells: List<Spell>) {
  if row_of(member_id, spells) is some(row) {
    @spells.put(member_id, row)
  } else {
    @spells.remove(member_id)
  }
}

// Someone with no spells has no row.
fn row_of(member_id: Str, take spells: List<Spell>) -> Private<List<Spell>>? {
  if spells.is_empty() { none } else { Private(member_id, spells) }
}
