// A member's own dates away, on which they're never counted or asked.
import calls
import time { Date }
import server/backend { Now, Tx, User }
import ../share/shifts { Shift, open_shifts }
import ../share/spells { Span }
import ./access
import ./answers { Answer, Spell }
import ./state { State }

const max_spells = 20  // that aren't over
const max_days_ahead = 365

pub data MySpell { key id: Text, first: Date, last: Date }

// The spells that aren't over, the soonest first.
export query mine(user: User, db: State, now: Now) -> List<MySpell> {
  not_over(access.own_spells(db, user), db.brigade.current_shift(now))
    .map(spell => MySpell { id: spell.id, first: spell.dates.first, last: spell.dates.last })
    .sorted_by(spell => (spell.first, spell.last))
}

// `told` is how many acceptances the form said that this would end. It may be out of date, and an
// acceptance can't be brought back.
export mutation add(user: User, edit db: State, edit tx: Tx, first: Date, last: Date, told: Size) {
  spec now = old db.brigade.current_shift(old tx.now)
  claim if user.id == tx.user_id {
    succeeds
      == (now.date <= first <= last
        and last.day_number() - now.date.day_number() <= 365
        and not_over((old db).spells_of(user.id), now).size < 20
        and accepted_in(old db, user, Span { first, last }, now).size <= told)
  }

  // Just those dates are added to the member's dates away.
  claim if succeeds and user.id == tx.user_id {
    every shift: Shift {
      db.is_away(user.id, shift)
        == ((old db).is_away(user.id, shift) or first <= shift.date <= last)
    }
  }

  // They back out of what they had accepted then, and every other hand mark and reply is kept.
  claim if succeeds and user.id == tx.user_id and now.has_four_weeks_left() {
    every shift: Shift {
      db.hand_answer_of(user.id, shift)
        == if shift.is_open(now)
            and first <= shift.date <= last
            and (old db).answer_of(user.id, shift) == some(Answer.accepted) {
              some(Answer.declined)
            } else {
              (old db).hand_answer_of(user.id, shift)
            }
    }
  }

  (current, dates) = (db.brigade.current_shift(tx.now), Span { first, last })
  check_dates(dates, current.date)
  saved = access.own_spells(db, user)
  if not_over(saved, current).size >= max_spells {
    fail calls.invalid("You can have up to {max_spells} spells away, so cancel one first.")
  }

  accepted = accepted_in(db, user, dates, current)
  if accepted.size > told {
    fail calls.invalid("You've accepted a shift on those dates meanwhile. Check, and try again.")
  }

  db.back_out(tx, accepted)
  id = tx.new_id()
  db.save_spells(tx, saved + [Spell { id, dates }])
}

// This is never refused, so that nobody can use it to ask about someone else's spell.
export mutation cancel(user: User, edit db: State, edit tx: Tx, id: Text) {
  spec now = old db.brigade.current_shift(old tx.now)

  // An acceptance never returns, and no other hand mark or reply changes.
  claim if succeeds and user.id == tx.user_id and now.has_four_weeks_left() {
    every shift: Shift {
      if shift.is_open(now) and db.answer_of(user.id, shift) == some(Answer.accepted) {
        (old db).answer_of(user.id, shift) == some(Answer.accepted)
      }
    }
  }

  claim if succeeds and user.id == tx.user_id {
    every shift: Shift {
      (old db).hand_answer_of(user.id, shift) == some(Answer.accepted)
        or db.hand_answer_of(user.id, shift) == (old db).hand_answer_of(user.id, shift)
    }
  }

  // The member's other spells stay.
  claim if succeeds and user.id == tx.user_id {
    every spell in (old db).spells_of(user.id) {
      spell.id == id or db.spells_of(user.id).has(spell)
    }
  }

  saved = access.own_spells(db, user)
  cancelled = saved.first_where(spell => spell.id == id) else return
  db.save_spells(tx, saved.filter(spell => spell != cancelled))

  // A new time zone can open an accepted shift that wasn't open when the spell was added.
  accepted = accepted_in(db, user, cancelled.dates, db.brigade.current_shift(tx.now))
  db.back_out(tx, accepted)
}

fn not_over(spells: [Spell], current: Shift) -> List<Spell> {
  claim every spell: Spell {
    result.has(spell) == (spells.has(spell) and spell.dates.last >= current.date)
  }

  spells.filter(spell => spell.dates.last >= current.date)
}

fn check_dates(dates: Span, today: Date) {
  if dates.first.day_number() < today.day_number() {
    fail calls.invalid("The first date can't be before today.", field: "first")
  }

  if dates.last.day_number() < dates.first.day_number() {
    fail calls.invalid("The last date can't be before the first.", field: "last")
  }

  if dates.last.day_number() > today.day_number() + max_days_ahead {
    fail calls.invalid("The last date can be up to {max_days_ahead} days ahead.", field: "last")
  }
}

fn accepted_in(db: State, user: User, dates: Span, current: Shift) -> List<Shift> {
  claim every shift in result {
    shift.is_open(current)
      and dates.first <= shift.date <= dates.last
      and db.answer_of(user.id, shift) == some(Answer.accepted)
  }

  claim every shift: Shift {
    if shift.is_open(current)
        and dates.first <= shift.date <= dates.last
        and db.answer_of(user.id, shift) == some(Answer.accepted)
        and current.has_four_weeks_left() {
      result.has(shift)
    }
  }

  open_shifts(current).filter(shift => {
    dates.has(shift) and access.own_answer(db, user, shift) == :accepted
  })
}
