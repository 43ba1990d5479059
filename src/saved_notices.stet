// The only ways to the table of notices. main.stet limits who may use `notices_of`, and the others
// give nothing back, so don't add one that does.
part of state

// Newest first.
pub fn State.notices_of(self, member_id: Str) -> List<(NoticeId, Notice)> {
  rows = @notices.all().under(member_id).reversed().to_list()
  rows.map((((_, line, seat_id), notice)) => (NoticeId { line, seat_id }, copy notice))
}

// Dismisses a notice of whoever is making the change, if they have it.
pub fn State.dismiss_notice(edit self, tx: saved_state.Tx, id: NoticeId) {
  @notices.remove((tx.user_id, id.line, id.seat_id))
}
