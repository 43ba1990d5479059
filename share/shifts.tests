pub fn in_2027(month: Int, day: Int) -> Date { Date.of(2027, month, day) else panic("no such day") }

pub fn day_on(month: Int, day: Int) -> Shift { Shift { date: in_2027(month, day), watch: :day } }

pub fn night_on(month: Int, day: Int) -> Shift {
  Shift { date: in_2027(month, day), watch: :night }
}

// 1 March 2027 is a Monday, and every scene starts then, at 09:00 UTC.
pub fn march(day: Int) -> Date { in_2027(3, day) }
pub fn day_of(day: Int) -> Shift { day_on(3, day) }
pub fn night_of(day: Int) -> Shift { night_on(3, day) }

test "shifts change at six, and the small hours belong to the night before" {
  expect shift_at(march(2), each(0, 5)) == night_of(1)
  expect shift_at(march(2), each(6, 17)) == day_of(2)
  expect shift_at(march(2), each(18, 23)) == night_of(2)
}

test "a shift is over once the next has begun" {
  expect day_of(2).is_over(night_of(2)) and night_of(1).is_over(day_of(2))
  expect not night_of(2).is_over(night_of(2)) and not day_of(3).is_over(night_of(2))
}

test "this week and the next three are open" {
  current = each(day_of(1), night_of(7))
  expect open_weeks(current) == [march(1), march(8), march(15), march(22)]
  expect open_shifts(current).first() == current and open_shifts(current).last() == night_of(28)
  expect not night_of(28).is_too_far_ahead(current) and day_of(29).is_too_far_ahead(current)
}

test "a week that isn't open gives way to this one" {
  expect week_to_show(march(17), day_of(9)) == march(15)
  expect week_to_show(each(none, some(march(7)), Date.of(9999, 12, 31)), day_of(9)) == march(8)
}

test "a week has fourteen shifts, in order" {
  week = shifts_of_week(march(8))
  expect week.size == 14 and week[0] == day_of(8) and week[13] == night_of(14)
  expect week.map(it => it.number() - week[0].number()) == List.filled_by(14, i => i)
}

test "a shift's slot is its place in any week, and its number leads back to it" {
  week = shifts_of_week(march(each(1, 22)))
  expect week.map(it => it.slot()) == List.filled_by(14, i => i)
  for shift in week { expect shift_numbered(shift.number()) == shift }
}
