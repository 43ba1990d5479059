// What time it is for the brigade, and so which shifts are open.
part of state

pub fn Brigade.local_time(self, now: Moment) -> zone.LocalTime {
  clocks = tzdata.load(@zone else "UTC") else panic("a zone is checked before it's saved")
  clocks.to_local(now)
}

pub fn Brigade.current_shift(self, now: Moment) -> Shift {
  local = @local_time(now)
  shift_at(local.date, local.time.hour)
}

pub fn Brigade.check_open(self, shift: Shift, now: Moment) {
  claim succeeds == shift.is_open(@current_shift(now))

  current = @current_shift(now)
  if shift.is_over(current) { fail calls.invalid("That shift is already over.") }
  if shift.is_too_far_ahead(current) {
    fail calls.invalid("That's too far ahead. You can mark this week and the next three.")
  }
}
