// Afternoon emails for the members who want them: one on days when a request is waiting, and one on
// Friday if next week needs marking. Neither names a shift, since mail is less private than the
// app.
import error
import smtp
import time { Date }
import server/backend { Tx, User }
import server/jobs
import server/mail
import ../share/shifts { Shift, open_shifts, shifts_of_week }
import ./mail_settings
import ./requests { is_waiting, request_for }
import ./state { database, Brigade, State }
import ./upgrades

const sending_hour = 16   // That's in time for the night shift.
const too_late_hour = 22  // A mail that has been held up may go until then.
const shifts_ahead = 6    // Further off than three days, a gap may well close by itself.

export query is_on(user: User, db: State) -> Bool { db.wants_reminders.has(user.id) }

export mutation set(edit db: State, edit tx: Tx, is_wanted: Bool) {
  if is_wanted {
    db.wants_reminders.put(tx.user_id, true)
  } else {
    db.wants_reminders.remove(tx.user_id)
  }
}

export query is_friday_on(user: User, db: State) -> Bool { db.wants_friday_mail.has(user.id) }

export mutation set_friday(edit db: State, edit tx: Tx, is_wanted: Bool) {
  if is_wanted {
    db.wants_friday_mail.put(tx.user_id, true)
  } else {
    db.wants_friday_mail.remove(tx.user_id)
  }
}

// ## The two kinds

table Kind | subject: Str                   | closing: Str {
  request  | "A request is waiting for you" | "It's fine to decline, and nobody is told. You can stop these emails there too."
  friday   | "Next week needs marking"      | "Only you can see your marks. You can stop these emails under Requests."
}

// Each job has a member's id. The names are saved with the jobs, so they can't change.
data RequestMails {}
RequestMails is jobs.Queue { name = "reminders" }

data FridayMails {}
FridayMails is jobs.Queue { name = "friday mails" }

fn Kind.add_job(self, edit tx: Tx, member_id: Text) {
  match self {
    :request => RequestMails {}.add(edit tx, member_id, member_id)
    :friday => FridayMails {}.add(edit tx, member_id, member_id)
  }
}

fn Kind.subscribers(self, db: State) -> List<Text> {
  match self {
    :request => db.wants_reminders.all().keys()
    :friday => db.wants_friday_mail.all().keys()
  }
}

fn Kind.is_due(self, db: State, member_id: Text, now: Moment) -> Bool {
  spec under_way = db.brigade.current_shift(now)
  claim if self is :request and result {
    db.wants_reminders.has(member_id) and any shift: Shift {
      shift.is_open(under_way)
        and is_waiting(db, member_id, shift)
        and not db.has_ruled_out(member_id, shift)
    }
  }

  claim if self is :request {
    every shift: Shift {
      if db.wants_reminders.has(member_id)
          and shift.is_open(under_way)
          and shift.number() - under_way.number() <= 6
          and is_waiting(db, member_id, shift)
          and under_way.has_four_weeks_left() {
        result
      }
    }
  }

  spec date = under_way.date
  claim if self is :friday and date.plus_days(14) is not none {
    result
      == (db.wants_friday_mail.has(member_id) and date.weekday() == 5 and any shift: Shift {
        3 <= shift.date.day_number() - date.day_number() <= 9
          and db.answer_of(member_id, shift) is none
      })
  }

  current = db.brigade.current_shift(now)
  match self {
    :request => db.wants_reminders.has(member_id) and is_asked_soon(db, member_id, current)
    :friday => db.wants_friday_mail.has(member_id)
      and current.date.weekday() == 5
      and has_blank(db, member_id, next_monday(current.date))
  }
}

fn Kind.link(self, today: Date) -> Href {
  match self {
    :request => "{mail_settings.site_url()}/requests"
    :friday => "{mail_settings.site_url()}/?week={next_monday(today)}"
  }
}

fn is_asked_soon(db: State, member_id: Text, current: Shift) -> Bool {
  open_shifts(current).any(shift => {
    shift.number() <= current.number() + shifts_ahead
      and request_for(db, member_id, shift, db.answer_of(member_id, shift)) is not none
  })
}

fn has_blank(db: State, member_id: Text, monday: Date) -> Bool {
  shifts_of_week(monday).any(shift => db.answer_of(member_id, shift) is none)
}

fn next_monday(today: Date) -> Date {
  today.monday().plus_days(7) else panic("the calendar has ended")
}

// ## Queuing and sending, which are the same for both

// This reads every member's answers, and so adds no route through which they could be seen.
pub fn add_jobs(edit router: backend.Router) {
  router.background(() => jobs.every(database, "remind", 1h, queue_mails))
  router.background(
    () => RequestMails {}.run_calls(database, :one_peer, job => send(:request, job))
  )
  router.background(() => FridayMails {}.run_calls(database, :one_peer, job => send(:friday, job)))
}

fn queue_mails(edit db: State, edit tx: Tx) {
  if not start_mailing(edit db, tx.now) { return }
  for kind in Kind.all {
    for member_id in kind.subscribers(db) {
      if kind.is_due(db, member_id, tx.now) { kind.add_job(edit tx, member_id) }
    }
  }
}

// This is true once a day, the first time that it's asked in the hours for mail.
fn start_mailing(edit db: State, now: Moment) -> Bool {
  last = db.last_mailing else upgrades.assumed_last_mailing(db.brigade, now)
  is_starting = is_hour_for_mail(db.brigade, now) and not is_same_day(db.brigade, last, now)
  db.last_mailing = if is_starting { now } else { last }
  is_starting
}

fn is_hour_for_mail(brigade: Brigade, now: Moment) -> Bool {
  sending_hour <= brigade.local_time(now).time.hour < too_late_hour
}

fn is_same_day(brigade: Brigade, one: Moment, other: Moment) -> Bool {
  brigade.local_time(one).date == brigade.local_time(other).date
}

fn send(kind: Kind, job: jobs.Job<Text>) {
  claim before mail.try_send(_, _) { last Kind.is_due(kind, _, job.value, _) returned true }

  // The mail may have waited for the relay or the server. On a later day it could be a second one.
  (member_id, now) = (job.value, Clock.now())
  brigade = copy database.state().brigade
  if not is_hour_for_mail(brigade, now) or not is_same_day(brigade, job.added_at, now) { return }

  // Meanwhile the member may have replied, changed their marks or left.
  is_still_due = kind.is_due(database.state(), member_id, now)
  member = database.members().get(member_id) else return
  if not is_still_due or member.disabled { return }
  address =
    smtp.Address.parse_international(member.name) else fail jobs.give_up(error.other("bad address"))
  mailer = mail_settings.mailer()
  link = kind.link(brigade.current_shift(now).date)
  message = smtp.Mail {
    sender: smtp.Mailbox { name: "", address: mailer.sender },
    to: [smtp.Mailbox { name: "", address }],
    subject: kind.subject,
    text: "{link}\n\n{kind.closing}\n",
  }

  // If a crash comes just as the relay takes it, the key lets a mailbox hide the second copy.
  with mail.Transport = mailer.relay {
    jobs.require_sent(mail.try_send(job.idempotency_key, message))
  }
}
