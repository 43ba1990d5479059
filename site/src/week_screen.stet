// Where a member marks their shifts.
import icons { Icon }
import time { Date }
import widgets/menus
import ../../share/shifts { Shift, days_of_week }
import ../../src/account
import ../../src/answers { Mark }
import ../../src/away { MySpell }
import ../../src/marks { MyWeek }
import ../../src/privacy
import ../../src/requests
import ../../src/usual { MyUsualWeek }
import ./dates
import ./mark_picker { AwayShift, MarkPicker }
import ./shell { Shell }
import ./usual_screen { StillRight, UsualStatus }
import ./week_links { WeekLinks }
import ./week_sheet { DayRow, WeekSheet }

view WeekScreen(week: Date? = none) at "/" in Shell {
  live mine = await Server.marks.week(week)
  live usual_week = await Server.usual.mine()
  live spells = await Server.away.mine()
  live inbox = await Server.requests.inbox()
  live seats = await Server.privacy.my_seats()
  live me = await Server.account.me()

  <title>"My week"</title>
  <header>
    <hgroup>
      <h1>"My week"</h1>
      <p>"{dates.week_span(@mine.monday)} · Only you can see these marks."</p>
    </hgroup>
    <WeekLinks path="/" current={@mine.current} monday={@mine.monday}/>
  </header>
  if @seats.is_empty() {
    <p class="alert">
      <span>
        "You aren't qualified for a seat yet, so your marks don't count toward a crew. "
        if @me.role is :captain {
          <a href="/truck">"Set up the truck"</a>
        } else {
          "Your captain can change that."
        }
      </span>
    </p>
  }
  <Banner soonest={@inbox.waiting.first()?.shift}/>
  <Plans usual_week={@usual_week} spells={@spells}/>
  <WeekSheet>
    view toolbar() { <Shortcuts mine={@mine}/> }
    for date in days_of_week(@mine.monday) key date {
      <DayRow date={date} today={@mine.current.date}>
        for own in @mine.shifts if own.shift.date == date key own.shift.number() {
          if own.source == :away {
            <AwayShift shift={own.shift}/>
          } else {
            <MarkPicker own={own} is_over={own.shift.is_over(@mine.current)}/>
          }
        }
      </DayRow>
    }
  </WeekSheet>
  <dl class="meanings">
    <div><dt>"Free"</dt><dd>"You'd turn out, so you count toward the crew."</dd></div>
    <div>
      <dt>"In a pinch"</dt><dd>"You don't count, but you're asked if you could fill a gap."</dd>
    </div>
    <div><dt>"Impossible"</dt><dd>"You're never asked, and you needn't say why."</dd></div>
  </dl>
}

view Banner(soonest: Shift?) {
  <div class="banner">
    if soonest is some(shift) {
      <a class="asked" href="/requests">
        <Icon name={icons.hand_helping}/>
        <span>"You could fill a gap on " <b>{dates.shift_with_short_date(shift)}</b> "."</span>
        <span class="end">"Reply"</span>
      </a>
    } else {
      <p class="muted">
        <Icon name={icons.hand_helping}/>"No request or appeal is waiting for you."
      </p>
    }
  </div>
}

view Plans(usual_week: MyUsualWeek?, spells: List<MySpell>) {
  <div class="card plans">
    <div>
      <p>
        <a href="/week/usual">"Usual week"</a>
        if usual_week is not none { <StillRight/> }
      </p>
      <small class="usual-status">
        <span class={if usual_week?.has_run_out == true { "warning" } else { "muted" }}>
          <UsualStatus usual_week={usual_week}/>
        </span>
      </small>
    </div>
    <div>
      <p><a href="/week/away">"Dates away"</a></p>
      <small class="muted">
        if spells.first() is some(next) {
          {dates.span(next.first, next.last)}
          if spells.size > 1 { ", and {spells.size - 1} more" }
        } else {
          "None coming up."
        }
      </small>
    </div>
  </div>
}

view Shortcuts(mine: MyWeek) {
  live blanks = mine.shifts.count(own => own.mark is none and not own.shift.is_over(mine.current))

  if @blanks == 0 {
    <p class="status success">"All marked. Thank you!"</p>
  } else {
    <p class="status warning">"{@blanks.with_noun("shift", "shifts")} left to mark"</p>
    <div class="row shortcuts">
      if mine.can_copy {
        <button class="small" on.click={await Server.marks.copy_last_week(mine.monday)}>
          <Icon name={icons.history} class="history"/>"Copy last week"
        </button>
      }
      <menus.Menu class="small">
        view label() { "Mark the rest" <Icon name={icons.chevron_down}/> }
        for mark in Mark.all {
          <menus.MenuItem on.click={Server.marks.set_the_rest(mine.monday, mark)}>
            {mark.label}
          </menus.MenuItem>
        }
      </menus.Menu>
    </div>
  }
}
