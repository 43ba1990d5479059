// The only ways to the table of notices. main.stet limits who may use `notices_of`, and the others
// give nothing back, so don't add one that does.
part of state

// Newest first.
pub fn State.notices_of(self, member_id: Str) -> List<(NoticeId, Notice)> {
  claim @are_notices_of(member_id, result)

  rows = @notices.all().under(member_id).reversed().to_list()
  rows.map((((_, line, seat_id), notice)) => (NoticeId { line, seat_id }, copy notice))
}

pub spec fn State.are_notices_of(self, member_id: Str, listed: [(NoticeId, Notice)]) -> Bool {
  every pair in listed {
    @notices.row((member_id, pair.0.line, pair.0.seat_id)) == some(pair.1)
  }
}

// Dismisses a notice of whoever is making the change, if they have it.
pub fn State.dismiss_notice(edit self, tx: saved_state.Tx, id: NoticeId) {
  @notices.remove((tx.user_id, id.line, id.seat_id))
}

// Gives a notice for each warning that's new since the truck and the stand-ins were as given. Call
// it once the whole change has been made and logged, since nobody can see a warning partway.
pub fn State.give_notices(
  edit self,
  tx: saved_state.Tx,
  old_truck: [Seat],
  old_stand_ins: List<Text>,
) {
  claim keeps_notices(old @notices, @notices)
  claim every member in tx.members.list().items {
    every at, seat in @truck {
      if not member.invited
          and member.id != tx.user_id
          and is_warned(@truck, stand_ins_among(tx.members), member.id, at)
          and not is_warned_of(old_truck, old_stand_ins, member.id, seat.id) {
        @has_new_notice(tx, member.id, seat)
      }
    }
  }

  others =
    tx.members.list().items.filter(it => not it.invited and it.id != tx.user_id).map(it => it.id)
  gained = new_warnings(old_truck, old_stand_ins, @truck, stand_ins_among(tx.members), others)
  for done, (member_id, at) in gained {
    invariant keeps_notices(old @notices, @notices)
    invariant every i in 0..done { @has_new_notice(tx, gained[i].0, @truck[gained[i].1]) }

    seat = @truck[at]
    @notices.insert((member_id, @log.size() - 1, seat.id), Notice { at: tx.now, seat: seat.name })
  }
}

spec fn State.has_new_notice(self, tx: saved_state.Tx, member_id: Text, seat: Seat) -> Bool {
  @notices.row((member_id, @log.size() - 1, seat.id))
    == some(Notice { at: tx.now, seat: seat.name })
}

spec fn keeps_notices(before: Notices, after: Notices) -> Bool {
  every key: (Text, Int, Text) {
    before.row(key) is none or identical(after.row(key), before.row(key))
  }
}
