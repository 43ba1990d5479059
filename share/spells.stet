// A spell away, which takes in both shifts of its first and last dates, and all between.
import time { Date }
import ./shifts { Shift }

pub const max_spells = 20  // that aren't over
pub const max_days_ahead = 365

pub data Span { first: Date, last: Date }

pub fn Span.has(self, shift: Shift) -> Bool {
  @first.day_number() <= shift.date.day_number() <= @last.day_number()
}

pub fn Span.is_over(self, current: Shift) -> Bool { @last.day_number() < current.date.day_number() }
