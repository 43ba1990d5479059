// A spell away, which takes in both shifts of its first and last dates, and all between.
import time { Date }
import ./shifts { Shift }

pub data Span { first: Date, last: Date }

pub fn Span.has(self, shift: Shift) -> Bool {
  @first.day_number() <= shift.date.day_number() <= @last.day_number()
}
