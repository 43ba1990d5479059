// An afternoon email for the members who want one, on days when a request is waiting for them.
// It names no shift, since mail is less private than the app.
import error
import smtp
import server/backend { Tx, User }
import server/jobs
import server/mail
import ../share/shifts { Shift, open_shifts }
import ./mail_settings
import ./requests { is_asked, request_for }
import ./state { database, State }

const sending_hour = 16  // That's in time for the night shift.
const shifts_ahead = 6   // Further off than three days, a gap may well close by itself.

export query is_on(user: User, db: State) -> Bool { db.wants_reminders.has(user.id) }

export mutation set(edit db: State, edit tx: Tx, is_wanted: Bool) {
  if is_wanted {
    db.wants_reminders.put(tx.user_id, true)
  } else {
    db.wants_reminders.remove(tx.user_id)
  }
}

// Each job has a member's id.
data Mails {}
Mails is jobs.Queue { name = "reminders" }

// This reads every member's answers, and so adds no route through which they could be seen.
pub fn add_jobs(edit router: backend.Router) {
  router.background(() => jobs.every(database, "remind", 1h, queue_mails))
  router.background(() => Mails {}.run_calls(database, :one_peer, job => send(job.value)))
}

fn queue_mails(edit db: State, edit tx: Tx) {
  if db.brigade.local_time(tx.now).time.hour != sending_hour { return }
  for member_id in db.wants_reminders.all().keys() {
    if is_due(db, member_id, tx.now) and Mails {}.count_for(tx, member_id) == 0 {
      Mails {}.add(edit tx, member_id, member_id)
    }
  }
}

fn is_due(db: State, member_id: Text, now: Moment) -> Bool {
  spec under_way = db.brigade.current_shift(now)
  claim if result {
    db.wants_reminders.has(member_id)
      and any shift: Shift { shift.is_open(under_way) and is_asked(db, member_id, shift) }
  }

  claim every shift: Shift {
    if db.wants_reminders.has(member_id)
        and shift.is_open(under_way)
        and shift.number() - under_way.number() <= 6
        and is_asked(db, member_id, shift)
        and under_way.has_four_weeks_left() {
      result
    }
  }

  if not db.wants_reminders.has(member_id) { return false }
  current = db.brigade.current_shift(now)
  open_shifts(current).any(shift => {
    shift.number() <= current.number() + shifts_ahead
      and request_for(db, member_id, shift, db.answer_of(member_id, shift)) is not none
  })
}

fn send(member_id: Str) {
  claim before mail.try_send(_, _) { last is_due(_, member_id, _) returned true }

  // The mail may have waited for the relay, while the member replied or changed their mark.
  if not is_due(database.state(), member_id, Clock.now()) { return }
  member = database.members().get(member_id) else return
  address =
    smtp.Address.parse_international(member.name) else fail jobs.give_up(error.other("bad address"))
  mailer = mail_settings.mailer()
  link: Href = "{mail_settings.site_url()}/requests"
  message = smtp.Mail {
    sender: smtp.Mailbox { name: "", address: mailer.sender },
    to: [smtp.Mailbox { name: "", address }],
    subject: "A request is waiting for you",
    text: "{link}\n\nIt's fine to decline, and nobody is told. You can stop these emails there too.\n",
  }

  with mail.Transport = mailer.relay { jobs.require_sent(mail.try_send("", message)) }
}
