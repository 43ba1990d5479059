// The only ways to the usual weeks, apart from a removal. main.stet limits who may read one, and
// the others give nothing back, so don't add one that does.
part of state

pub fn State.usual_week_of(self, member_id: Str) -> UsualWeek? {
  stored = try @usual_weeks.get(member_id)
  stored.read(private_rows.read_as(member_id))
}

// Saves the usual week of whoever is making the change, for this week and the next seven.
pub fn State.save_usual_week(edit self, tx: saved_state.Tx, marks: [Mark?; 14]) {
  if marks.all(mark => mark is none) {
    @usual_weeks.remove(tx.user_id)
    return
  }

  monday = @brigade.current_shift(tx.now).date.monday()
  through = monday.plus_days(7 * usual_week_count - 1) else panic("the calendar has ended")
  @usual_weeks.put(tx.user_id, Private(tx.user_id, UsualWeek { marks, through }))
}

// So that someone who drifts away isn't counted for ever.
const usual_week_count = 8
