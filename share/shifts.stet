// The calendar. Each date has a day shift and a night shift, and four weeks are open at a time.
import time { Date }

pub table Watch | label: Str | phrase: Str | hours: Str {
  day           | "Day"      | "daytime"   | "06:00–18:00"
  night         | "Night"    | "night"     | "18:00–06:00"
}

// A night belongs to the date on which it starts.
pub data Shift { date: Date, watch: Watch }

const open_week_count = 4

// Later shifts have higher numbers. These are saved, so their meaning can't change.
pub fn Shift.number(self) -> Int { @date.day_number() * 2 + Int(@watch) }

// The shift that's under way when the brigade's clocks show this date and hour.
pub fn shift_at(date: Date, hour: time.Hour) -> Shift {
  match hour {
    0..=5 => Shift { date: date.plus_days(-1) else date, watch: :night }
    6..=17 => Shift { date, watch: :day }
    else => Shift { date, watch: :night }
  }
}

pub fn Shift.a_week_earlier(self) -> Shift {
  Shift { date: @date.plus_days(-7) else @date, watch: @watch }
}

pub fn Shift.is_over(self, current: Shift) -> Bool { @number() < current.number() }

pub fn Shift.is_too_far_ahead(self, current: Shift) -> Bool {
  @date.day_number() >= current.date.monday().day_number() + 7 * open_week_count
}

// The Mondays of the weeks that can be marked, beginning with this week's.
pub fn open_weeks(current: Shift) -> List<Date> {
  List
    .filled_by(open_week_count, week => 7 * week)
    .filter_map(days => current.date.monday().plus_days(days))
}

// The Monday of the week that has `wanted`, or of this week if that one isn't open.
pub fn week_to_show(wanted: Date?, current: Shift) -> Date {
  open_weeks(current).first_where(monday => monday == wanted?.monday()) else current.date.monday()
}

pub fn days_of_week(monday: Date) -> List<Date> { monday.through(monday.plus_days(6) else monday) }

pub fn shifts_of_week(monday: Date) -> List<Shift> {
  days_of_week(monday).flat_map(date => Watch.all.map(watch => Shift { date, watch }))
}

// Every shift that can still be marked, in order.
pub fn open_shifts(current: Shift) -> List<Shift> {
  open_weeks(current).flat_map(shifts_of_week).filter(shift => not shift.is_over(current))
}

// The number of last week's first shift. Earlier answers are deleted, as nothing shows or copies
// them.
pub fn oldest_kept(current: Shift) -> Int { (current.date.monday().day_number() - 7) * 2 }
