// Where a member marks their shifts.
import time { Date }
import ../../share/answers { Mark }
import ../../src/marks { MyShift }
import ./dates
import ./shell { Shell }

view WeekScreen(week: Date? = none) at "/" in Shell {
  live mine = await Server.marks.week(week)

  <header>
    <hgroup><h1>"My week"</h1><p>{dates.week_span(@mine.monday)}</p></hgroup>
  </header>
  for own in @mine.shifts key own.shift.number() {
    <MarkPicker own={own} is_over={own.shift.is_over(@mine.current)}/>
  }
}

view MarkPicker(own: MyShift, is_over: Bool) {
  // A press shows at once, and goes back if it can't be saved.
  live chosen = Server.marks.set.pending_for(own.shift)?.mark else own.mark
  live name = dates.shift_name(own.shift)

  <div class="segmented" role="group" aria-label={@name}>
    for mark in Mark.all {
      <button
        aria-label="{@name}: {mark.label}"
        aria-pressed={@chosen == mark}
        disabled={is_over}
        on.click={Server.marks.set(own.shift, mark)}
      >
        {mark.label}
      </button>
    }
  </div>
}
