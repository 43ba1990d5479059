// How days, shifts and weeks are written.
import locale
import time { Date }
import ../../share/shifts { Shift }

pub fn weekday(date: Date) -> Text { locale.weekday_name(date.weekday()) }

pub fn short_weekday(date: Date) -> Text { locale.weekday_name(date.weekday(), short: true) }

// As in "2 Mar".
pub fn day_and_month(date: Date) -> Text {
  "{date.day} {locale.month_name(date.month, short: true)}"
}

// As in "Tue 2 Mar 2027".
pub fn full_date(date: Date) -> Text { "{short_weekday(date)} {day_and_month(date)} {date.year}" }

pub fn span(first: Date, last: Date) -> Text {
  if first == last { full_date(first) } else { "{full_date(first)} – {full_date(last)}" }
}

// As in "Tuesday night".
pub fn shift_name(shift: Shift) -> Text { "{weekday(shift.date)} {shift.watch.phrase}" }

// As in "Tuesday night, 2 Mar".
pub fn shift_with_short_date(shift: Shift) -> Text {
  "{shift_name(shift)}, {day_and_month(shift.date)}"
}

// As in "Tuesday night, 2 March".
pub fn shift_with_long_date(shift: Shift) -> Text {
  "{shift_name(shift)}, {shift.date.day} {locale.month_name(shift.date.month)}"
}

// As in "1 Mar – 7 Mar".
pub fn week_span(monday: Date) -> Text {
  "{day_and_month(monday)} – {day_and_month(monday.plus_days(6) else monday)}"
}
