// Where a member answers the requests and appeals that only they can see.
import icons { Icon }
import locale
import widgets/toasts
import ../../share/shifts { Shift }
import ../../src/reminders
import ../../src/requests { Reply, Request }
import ./answer_button { AnswerButton, SettleAfterChanges }
import ./dates
import ./mark_picker { WatchIcon }
import ./shell { Shell }

view RequestsScreen() at "/requests" in Shell {
  live inbox = await Server.requests.inbox()
  live is_reminded = await Server.reminders.is_on()
  live is_friday_on = await Server.reminders.is_friday_on()

  <title>"Requests"</title>
  <header>
    <hgroup>
      <h1>"Requests"</h1>
      <p>"Nobody knows that you've been asked, and nobody is told if you decline."</p>
    </hgroup>
  </header>
  <SettleAfterChanges inbox={@inbox}/>
  if @inbox.waiting.is_empty() {
    <div class="empty">
      <Icon name={icons.coffee}/>
      <h2>"Nothing is waiting for you"</h2>
      <p>
        "You're only asked about shifts that you marked “in a pinch”, and only if you'd fill a seat. A captain can also appeal for one that you've left blank."
      </p>
    </div>
  } else {
    <ul class="requests">
      for request in @inbox.waiting key request.shift.number() { <RequestCard request={request}/> }
    </ul>
  }
  <Replied title="You've accepted" shifts={@inbox.accepted} undo={:decline} verb="Back out"/>
  <Replied title="You've declined" shifts={@inbox.declined} undo={:reconsider} verb="Reconsider"/>
  <MailSwitches is_on={@is_reminded} is_friday_on={@is_friday_on}/>
}

view MailSwitches(is_on: Bool, is_friday_on: Bool) {
  <section>
    <MailSwitch
      label="Email me when a request is waiting"
      timing="It comes at about 16:00, if a shift in the next three days needs you."
      is_on={Server.reminders.set.pending.last()?.args.is_wanted else is_on}
      on.switch={Server.reminders.set(value)}
    />
    <MailSwitch
      label="Email me when next week needs marking"
      timing="It comes on Friday at about 16:00, if you've left a shift of next week blank."
      is_on={Server.reminders.set_friday.pending.last()?.args.is_wanted else is_friday_on}
      on.switch={Server.reminders.set_friday(value)}
    />
  </section>
}

view MailSwitch(label: Str, timing: Str, is_on: Bool, on.switch: Bool) {
  <div class="mail">
    <label>
      <input type="checkbox" role="switch" checked={is_on} on.change={on.switch(checked)}/>
      {label}
    </label>
    <p class="muted">
      "{timing} It names no shift, but whoever handles the brigade's mail could see that it was sent."
    </p>
  </div>
}

view RequestCard(request: Request) {
  live name = dates.shift_with_short_date(request.shift)

  <li class="card">
    <ShiftHeading shift={request.shift}/>
    <p>
      if request.reason is :pinch {
        "The crew is short. "
      } else {
        "The crew is short, and the captain has appealed for help. "
      }
      "Could you turn out as "
      <b>{locale.list(request.seats, list_type: :disjunction)}</b> "?"
    </p>
    if request.reason is :appeal {
      <div class="choices">
        <small class="muted">"If you can't, you needn't do anything."</small>
        <AnswerButton
          class="primary"
          aria-label="I can come: {@name}"
          on.answer={await come(request.shift)}
        >
          "I can come"
        </AnswerButton>
      </div>
    } else {
      <div class="choices">
        <AnswerButton aria-label="Decline {@name}" on.answer={await send(request.shift, :decline)}>
          "Decline"
        </AnswerButton>
        <AnswerButton
          class="primary"
          aria-label="Accept {@name}"
          on.answer={await send(request.shift, :accept)}
        >
          "Accept"
        </AnswerButton>
      </div>
    }
  </li>
}

// The shifts that got one kind of reply, each with a button that takes it back.
view Replied(title: Str, shifts: List<Shift>, undo: Reply, verb: Str) {
  if not shifts.is_empty() {
    <section aria-label={title}>
      <h2>{title}</h2>
      <ul class="list">
        for shift in shifts key shift.number() {
          <li>
            <ShiftHeading shift={shift}/>
            <AnswerButton
              class="small"
              aria-label="{verb}: {dates.shift_with_short_date(shift)}"
              on.answer={await send(shift, undo)}
            >
              {verb}
            </AnswerButton>
          </li>
        }
      </ul>
    </section>
  }
}

view ShiftHeading(shift: Shift) {
  <div class="shift">
    <WatchIcon watch={shift.watch}/>
    <div>
      <b>{dates.shift_name(shift)}</b>
      <small class="muted">"{dates.day_and_month(shift.date)}, {shift.watch.hours}"</small>
    </div>
  </div>
}

fn send(shift: Shift, choice: Reply) {
  await Server.requests.reply(shift, choice)
  toasts.show(confirmation(choice, dates.shift_with_long_date(shift)))
}

fn come(shift: Shift) {
  await Server.requests.come(shift)
  toasts.show("Thank you. You're now marked free for {dates.shift_with_long_date(shift)}.")
}

fn confirmation(choice: Reply, shift: Str) -> Text {
  match choice {
    :accept => "Thank you. You now count toward the crew for {shift}."
    :decline => "That's fine. You aren't counted for {shift}."
    :reconsider => "You'll be asked again about {shift}, if you could fill a seat."
  }
}
