// The log of the captains' changes, and the names that its lines give. privacy.stet shows it.
part of state

pub fn State.write_log(edit self, tx: saved_state.Tx, change: Str) {
  number = @log.size()
  @log.insert(number, LogEntry { at: tx.now, captain_id: tx.user_id, change })
  @signatures.insert(number, @name_of(tx.user_id))
}

pub fn State.name_of(self, user_id: Str) -> UserName { @names.get(user_id) else "Someone" }
