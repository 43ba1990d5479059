// The captain's board, which shows the shifts that have no crew and the skills that are missing.
import icons { Icon }
import time { Date }
import ../../share/shifts { Shift, days_of_week }
import ../../src/board { Board }
import ../../src/brigade
import ./dates
import ./gaps { shortages }
import ./shell { Shell }
import ./shift_dialog { ShiftDialog }
import ./shift_tile { ShiftTile }
import ./week_links { WeekLinks }

view CoverScreen(week: Date? = none) at "/cover" in Shell {
  live plan = await Server.board.week(week)
  live settings = await Server.brigade.current()

  <title>"Cover"</title>
  <header>
    <hgroup>
      <h1>"Cover"</h1>
      <p>"{dates.week_span(@plan.monday)} · Seats, never names."</p>
    </hgroup>
    <WeekLinks path="/cover" current={@plan.current} monday={@plan.monday}/>
  </header>
  if @settings.zone is none {
    <p class="alert warning">
      <span>"For now, shifts change by UTC. " <a href="/brigade">"Choose your time zone"</a></span>
    </p>
  }
  if @plan.has_seats {
    <Summary plan={@plan}/>
    <WeekGrid plan={@plan}/>
    <Shortages plan={@plan}/>
  } else {
    <div class="empty">
      <Icon name={icons.truck}/>
      <h2>"First, say what a crew is"</h2>
      <p>"List the truck's seats and who is qualified for each. The gaps will then show here."</p>
      <a class="button primary" href="/truck">"Set up the truck"</a>
    </div>
  }
}

view Summary(plan: Board) {
  live covered = plan.shifts.count(it => it.standing is :covered)
  live short = plan.shifts.filter(it => it.standing is :short)

  <dl class="stats">
    <div><dt>"Shifts covered"</dt><dd>"{@covered} of {@covered + @short.size}"</dd></div>
    <div>
      <dt>"First gap"</dt>
      <dd>
        if @short.first() is some(gap) { "{dates.shift_name(gap.shift)}" } else { "None" }
      </dd>
    </div>
  </dl>
}

view WeekGrid(plan: Board) {
  var opened: Shift? = none

  <div class="week">
    for date in days_of_week(plan.monday) key date {
      <div class="day" class.past={date < plan.current.date}>
        <h2 class.today={date == plan.current.date}>
          {dates.short_weekday(date)} <small>{dates.day_and_month(date)}</small>
        </h2>
        for listed in plan.shifts if listed.shift.date == date key listed.shift.number() {
          <ShiftTile
            listed={listed}
            is_now={listed.shift == plan.current}
            on.open={@opened = listed.shift}
          />
        }
      </div>
    }
  </div>
  if plan.shifts.first_where(it => it.shift == @opened and it.standing is not :over)
      is some(listed) {
    <ShiftDialog listed={listed} on.close={@opened = none}/>
  }
}

view Shortages(plan: Board) {
  live rows = shortages(plan.shifts)
  live to_come = plan.shifts.count(it => it.standing is not :over)

  if not @rows.is_empty() {
    <section>
      <hgroup>
        <h2>"What's missing"</h2>
        <p>"A shift that someone hasn't marked yet looks just like one that they can't do."</p>
      </hgroup>
      <ul class="shortages">
        for row in @rows {
          <li>
            <b>{row.name}</b>
            <span class="bar">
              <span style.width="{100 * row.shift_count / max(@to_come, 1)}%"></span>
            </span>
            <span class="muted">{row.shift_count.with_noun("shift", "shifts")}</span>
          </li>
        }
      </ul>
    </section>
  }
}
