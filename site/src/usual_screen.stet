// Where a member gives each shift of the week its usual mark.
import widgets/dialog
import widgets/toasts
import ../../share/shifts { Shift, Watch, days_of_week }
import ../../src/marks
import ../../src/usual { MyUsualWeek }
import ./dates
import ./mark_picker { UsualPicker }
import ./shell { Shell }
import ./week_sheet { DayRow, WeekSheet }

view UsualScreen() at "/week/usual" in Shell {
  live week = await Server.usual.mine()
  live this_week = await Server.marks.week(none)

  <title>"Usual week"</title>
  <header>
    <hgroup>
      <h1>"Usual week"</h1>
      <p>"It fills each shift that you haven't marked by hand. Only you can see it."</p>
    </hgroup>
    <a class="button" href="/">"Back to my week"</a>
  </header>
  <WeekSheet class="usual-sheet">
    view toolbar() {
      <p class.warning={@week?.has_run_out == true}><UsualStatus usual_week={@week}/></p>
      if @week is not none { <div class="row"><StillRight/><ClearButton/></div> }
    }
    for date in days_of_week(@this_week.monday) key date.weekday() {
      <DayRow date={date} today={none}>
        for watch in Watch.all {
          shift = Shift { date, watch }
          <UsualPicker
            shift={shift}
            saved={if @week is some(week) { week.marks[shift.slot()] } else { none }}
          />
        }
      </DayRow>
    }
  </WeekSheet>
  <p class="muted">
    "Each change is saved at once. So that you aren't counted for ever, “free” and “in a pinch” then apply for that week and the next seven. Only those run out: “impossible” stays until you change or clear it."
  </p>
}

// The texts are about as long as each other, since they take turns in a space of one size, which
// style.css sets.
pub view UsualStatus(usual_week: MyUsualWeek?) {
  if usual_week is some(week) {
    last = dates.full_date(week.through)
    ending = if week.has_run_out { "ran out on" } else { "run through" }
    "“Free” and “in a pinch” {ending} {last}. “Impossible” doesn't run out."
  } else {
    <span>"Not set yet."</span>
    " With a usual week, you needn't mark the same shifts every week."
  }
}

pub view StillRight() {
  <button
    class="small"
    on.click={
      await Server.usual.renew()
      toasts.show("Your usual week has been saved again.", kind: :success)
    }
  >
    "Still right"
  </button>
}

view ClearButton() {
  <button
    class="small"
    on.click={
      if await dialog.confirm(
        "Clear your usual week?",
        detail: "The marks that you made by hand will stay, and so will your replies.",
        accept: "Clear it",
        is_destructive: true,
      ) {
        await Server.usual.clear()
      }
    }
  >
    "Clear"
  </button>
}
