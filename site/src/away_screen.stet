// Where a member adds and cancels their spells away.
import time { Date }
import widgets/toasts
import ../../share/shifts { Shift }
import ../../share/spells { Span }
import ../../src/away { MySpell }
import ../../src/requests
import ./dates
import ./layout { Field }
import ./shell { Shell }

view AwayScreen() at "/week/away" in Shell {
  live mine = await Server.away.mine()
  live inbox = await Server.requests.inbox()

  <title>"Dates away"</title>
  <header>
    <hgroup>
      <h1>"Dates away"</h1>
      <p>"You're never counted or asked on these dates. Only you can see them."</p>
    </hgroup>
    <a class="button" href="/">"Back to my week"</a>
  </header>
  <div class="columns">
    <SpellForm accepted={@inbox.accepted}/>
    <div class="card">
      <h2>"Your spells away"</h2>
      if @mine.is_empty() { <p class="muted">"You have none coming up."</p> }
      <ul class="list spells">
        for spell in @mine { <SpellRow spell={spell}/> }
      </ul>
    </div>
  </div>
}

view SpellForm(accepted: List<Shift>) {
  var first: Date? = none
  var last: Date? = none
  live chosen: Span? = if @first is some(first) and @last is some(last) and first <= last {
    Span { first, last }
  } else {
    none
  }

  live ended = if @chosen is some(span) { accepted.count(shift => span.has(shift)) } else { 0 }

  <form
    class="card"
    data-never-store=""
    on.submit={
      await Server.away.add(@first else return, @last else return, @ended)
      @first = none
      @last = none
      toasts.show("Those dates have been saved.", kind: :success)
    }
  >
    <h2>"Add a spell"</h2>
    <Field label="First date" name="first" type="date" value={edit @first} required/>
    <Field label="Last date" name="last" type="date" value={edit @last} required/>
    <div class="stack effect" role="status">
      <p class="muted">
        if @chosen is some(span) {
          "You'll be away from 06:00 on {dates.full_date(span.first)} until 06:00 on {dates.full_date(span.last.plus_days(1) else span.last)}."
        } else {
          "A spell starts at 06:00 on its first date, and ends at 06:00 on the morning after its last."
        }
      </p>
      if @ended > 0 {
        <p class="alert warning">
          "This ends {@ended.with_noun("acceptance", "acceptances")}. You'll have backed out, even if you cancel these dates later."
        </p>
      }
    </div>
    <footer><button class="primary">"Add these dates"</button></footer>
  </form>
}

view SpellRow(spell: MySpell) {
  live name = dates.span(spell.first, spell.last)

  <li>
    <div>{@name}</div>
    <button class="small" aria-label="Cancel {@name}" on.click={await Server.away.cancel(spell.id)}>
      "Cancel"
    </button>
  </li>
}
