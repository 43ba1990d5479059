// A captain's appeals for help with short shifts. requests.stet works out who is shown one.
import calls
import server/backend { Staff, Tx }
import ../share/shifts { Shift }
import ./access
import ./state { State }

// This takes no account of whether anyone would be shown it, which a captain mustn't learn.
export mutation make(_: Staff, edit db: State, edit tx: Tx, shift: Shift) {
  claim succeeds
    == (shift.is_open(old db.brigade.current_shift(old tx.now))
      and (old db).truck.size > 0
      and not access.has_crew(old db, shift))
  claim if succeeds { db.has_appeal(shift) }
  claim changes_only_appeal(old db, db, shift)

  // An appeal never signs anyone up, or makes a short shift look covered.
  claim every other: Shift {
    every id: Text { db.answer_of(id, other) == (old db).answer_of(id, other) }
  }

  claim if succeeds { not access.has_crew(db, shift) }

  db.brigade.check_open(shift, tx.now)
  if db.truck.is_empty() { fail calls.invalid("The truck has no seats to fill.") }
  if access.cover(db, shift).is_covered { fail calls.invalid("That shift is already covered.") }
  db.appeals.put(shift.number(), true)
}

export mutation end(_: Staff, edit db: State, shift: Shift) {
  claim succeeds and not db.has_appeal(shift)
  claim changes_only_appeal(old db, db, shift)

  db.appeals.remove(shift.number())
}

// Nothing else that's saved changes, such as a mark or the log.
spec fn changes_only_appeal(before: State, after: State, shift: Shift) -> Bool {
  after.is_same_but_for_appeals(before) and every other: Shift {
    other == shift or after.has_appeal(other) == before.has_appeal(other)
  }
}
