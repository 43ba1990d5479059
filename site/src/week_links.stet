// The links between the weeks that are open.
import time { Date }
import ../../share/shifts { Shift, open_weeks }
import ./dates

// `monday` is that of the week on show.
pub view WeekLinks(path: Href, current: Shift, monday: Date) {
  <nav class="week-links" aria-label="Weeks">
    for ahead, start in open_weeks(current) key ahead {
      <a href="{path}?week={start}" aria-current={if start == monday { "true" }}>
        match ahead {
          0 => "This week"
          1 => "Next week"
          else => "{dates.day_and_month(start)}"
        }
      </a>
    }
  </nav>
}
