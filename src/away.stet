// A member's own dates away, on which they're never counted or asked.
import calls
import time { Date }
import server/backend { Now, Tx, User }
import ../share/shifts { Shift, open_shifts }
import ../share/spells { Span, max_days_ahead, max_spells }
import ./access
import ./answers { Spell }
import ./state { State }

pub data MySpell { key id: Text, first: Date, last: Date }

// The spells that aren't over, the soonest first.
export query mine(user: User, db: State, now: Now) -> List<MySpell> {
  current = db.brigade.current_shift(now)
  access.own_spells(db, user)
    .filter(spell => not spell.dates.is_over(current))
    .map(spell => MySpell { id: spell.id, first: spell.dates.first, last: spell.dates.last })
    .sorted_by(spell => (spell.first, spell.last))
}

// `told` is how many acceptances the form said that this would end. It may be out of date, and an
// acceptance can't be brought back.
export mutation add(user: User, edit db: State, edit tx: Tx, first: Date, last: Date, told: Size) {
  (current, dates) = (db.brigade.current_shift(tx.now), Span { first, last })
  check_dates(dates, current.date)
  saved = access.own_spells(db, user)
  if saved.count(spell => not spell.dates.is_over(current)) >= max_spells {
    fail calls.invalid("You can have up to {max_spells} spells away, so cancel one first.")
  }

  accepted = accepted_in(db, user, dates, current)
  if accepted.size > told {
    fail calls.invalid("You've accepted a shift on those dates meanwhile. Check, and try again.")
  }

  back_out(edit db, tx, accepted)
  id = tx.new_id()
  db.save_spells(tx, saved + [Spell { id, dates }])
}

// This is never refused, so that nobody can use it to ask about someone else's spell.
export mutation cancel(user: User, edit db: State, edit tx: Tx, id: Text) {
  saved = access.own_spells(db, user)
  cancelled = saved.first_where(spell => spell.id == id) else return
  db.save_spells(tx, saved.filter(spell => spell != cancelled))

  // A new time zone can open an accepted shift that wasn't open when the spell was added.
  back_out(edit db, tx, accepted_in(db, user, cancelled.dates, db.brigade.current_shift(tx.now)))
}

fn check_dates(dates: Span, today: Date) {
  if dates.first.day_number() < today.day_number() {
    fail calls.invalid("The first date can't be before today.", field: "first")
  }

  if dates.last.day_number() < dates.first.day_number() {
    fail calls.invalid("The last date can't be before the first.", field: "last")
  }

  if dates.last.day_number() > today.day_number() + max_days_ahead {
    fail calls.invalid("The last date can be up to {max_days_ahead} days ahead.", field: "last")
  }
}

fn accepted_in(db: State, user: User, dates: Span, current: Shift) -> List<Shift> {
  open_shifts(current).filter(shift => {
    dates.has(shift) and access.own_answer(db, user, shift) == :accepted
  })
}

fn back_out(edit db: State, tx: Tx, shifts: [Shift]) {
  for shift in shifts { db.save_answer(tx, shift, :declined) }
}
