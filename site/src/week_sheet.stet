// The card on which a week's shifts are marked, with a row for each day.
import time { Date }
import ../../share/shifts { Watch }
import ./dates

// `toolbar` is a status and then a row of buttons. A status that needs more than a line has to set
// --status-lines, as style.css does for the usual week's.
pub view WeekSheet(toolbar: view(), children: view(), ...div) {
  <div class="card sheet" ...>
    <div class="toolbar">toolbar()</div>
    <div class="watches">
      for watch in Watch.all { <p><b>{watch.label}</b>" {watch.hours}"</p> }
    </div>
    children()
  </div>
}

// The usual week has no `today`, and shows only each date's weekday.
pub view DayRow(date: Date, today: Date?, children: view()) {
  <div class="day" class.today={date == today} class.past={date < (today else date)}>
    <h2>
      {dates.weekday(date)}
      if today is not none { <small>{dates.day_and_month(date)}</small> }
    </h2>
    children()
  </div>
}
