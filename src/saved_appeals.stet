// The table of appeals, which says nothing of who is shown one. appeals.stet makes and ends them.
part of state

// This stays true while the shift is covered, and for a time after it's over.
pub fn State.has_appeal(self, shift: Shift) -> Bool { @appeals.has(shift.number()) }

pub spec fn State.is_same_but_for_appeals(self, before: State) -> Bool {
  identical(self, State { ..before, appeals: @appeals })
}

pub fn State.forget_old_appeals(edit self, now: Moment) {
  _ = @appeals.remove_range(:before(oldest_kept(@brigade.current_shift(now))))
}
