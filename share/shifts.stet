// The calendar. Each date has a day shift and a night shift, and four weeks are open at a time.
import time { Date }

pub table Watch | label: Str | phrase: Str | hours: Str {
  day           | "Day"      | "daytime"   | "06:00–18:00"
  night         | "Night"    | "night"     | "18:00–06:00"
}

// A night belongs to the date on which it starts.
pub data Shift { date: Date, watch: Watch }

const open_week_count = 4

// Later shifts have higher numbers. These are saved, so their meaning can't change.
pub fn Shift.number(self) -> Int { @date.day_number() * 2 + Int(@watch) }

// So an answer for one shift is never taken for another's.
pub proof fn numbers_differ(a: Shift, b: Shift) { claim (a.number() == b.number()) == (a == b) }

pub fn shift_numbered(number: Int) -> Shift? {
  claim every shift: Shift { (result == some(shift)) == (shift.number() == number) }

  date = Date.from_day_number(try time.DayNumber.of(number.floor_div(2)))
  Shift { date, watch: if number.floor_mod(2) == 0 { :day } else { :night } }
}

// A shift's place in its week, from Monday's day to Sunday's night. These are saved too.
pub type Slot = Int where 0 <= it < 14

pub fn Shift.slot(self) -> Slot {
  claim result == (@number() - 8).floor_mod(14)  // Shift 8 was the day of Monday 5 January 1970.

  (@date.weekday() - 1) * 2 + Int(@watch)
}

// The shift that's under way when the brigade's clocks show this date and hour.
pub fn shift_at(date: Date, hour: time.Hour) -> Shift {
  match hour {
    0..=5 => Shift { date: date.plus_days(-1) else date, watch: :night }
    6..=17 => Shift { date, watch: :day }
    else => Shift { date, watch: :night }
  }
}

pub fn Shift.a_week_earlier(self) -> Shift {
  Shift { date: @date.plus_days(-7) else @date, watch: @watch }
}

pub fn Shift.is_over(self, current: Shift) -> Bool {
  claim result
    == (@date.day_number() < current.date.day_number()
      or (@date == current.date and @watch is :day and current.watch is :night))

  @number() < current.number()
}

pub fn Shift.is_too_far_ahead(self, current: Shift) -> Bool {
  @date.day_number() >= current.date.monday().day_number() + 7 * open_week_count
}

// The shift isn't over, and is in this week or one of the next three.
pub spec fn Shift.is_open(self, current: Shift) -> Bool {
  not @is_over(current) and @date.day_number() < current.date.monday().day_number() + 28
}

// The Mondays of the weeks that can be marked, beginning with this week's.
pub fn open_weeks(current: Shift) -> List<Date> {
  claim every monday: Date {
    result.has(monday)
      == (monday.day_number() - current.date.monday().day_number() is 0 | 7 | 14 | 21)
  }

  List
    .filled_by(open_week_count, week => 7 * week)
    .filter_map(days => current.date.monday().plus_days(days))
}

// The Monday of the week that has `wanted`, or of this week if that one isn't open.
pub fn week_to_show(wanted: Date?, current: Shift) -> Date {
  open_weeks(current).first_where(monday => monday == wanted?.monday()) else current.date.monday()
}

pub fn days_of_week(monday: Date) -> List<Date> {
  claim every date in result { is_in_week(date, monday) }
  claim every date: Date {
    if is_in_week(date, monday) and monday.plus_days(6) is not none { result.has(date) }
  }

  monday.through(monday.plus_days(6) else monday)
}

pub spec fn is_in_week(date: Date, monday: Date) -> Bool {
  0 <= date.day_number() - monday.day_number() < 7
}

pub fn shifts_of_week(monday: Date) -> List<Shift> {
  claim every shift in result { is_in_week(shift.date, monday) }
  claim every shift: Shift {
    if is_in_week(shift.date, monday) and monday.plus_days(6) is not none { result.has(shift) }
  }

  days_of_week(monday).flat_map(shifts_on)
}

fn shifts_on(date: Date) -> List<Shift> {
  claim every shift: Shift { result.has(shift) == (shift.date == date) }

  Watch.all.map(watch => Shift { date, watch })
}

// Every shift that can still be marked, in order.
pub fn open_shifts(current: Shift) -> List<Shift> {
  claim every shift in result { shift.is_open(current) }
  claim every shift: Shift {
    if shift.is_open(current) and current.has_four_weeks_left() { result.has(shift) }
  }

  mondays = open_weeks(current)
  shifts = shifts_of_weeks(mondays)
  prove every shift: Shift {
    if shift.is_open(current) and current.has_four_weeks_left() { shifts.has(shift) }
  } by {
    if shift.is_open(current) and current.has_four_weeks_left() {
      first = current.date.monday()
      if first.plus_days((shift.date.day_number() - first.day_number()) / 7 * 7) is some(monday) {
        prove mondays.has(monday)
          and is_in_week(shift.date, monday)
          and monday.plus_days(6) is not none
      }
    }
  }

  shifts.filter(shift => not shift.is_over(current))
}

fn shifts_of_weeks(mondays: [Date]) -> List<Shift> {
  claim every shift in result {
    any monday in mondays { is_in_week(shift.date, monday) }
  }

  claim every monday in mondays {
    every shift: Shift {
      if is_in_week(shift.date, monday) and monday.plus_days(6) is not none { result.has(shift) }
    }
  }

  mondays.flat_map(shifts_of_week)
}

// The calendar ends with the year 9999.
pub spec fn Shift.has_four_weeks_left(self) -> Bool { @date.plus_days(28) is not none }

// The number of last week's first shift. Earlier answers are deleted, as nothing shows or copies
// them.
pub fn oldest_kept(current: Shift) -> Int { (current.date.monday().day_number() - 7) * 2 }
