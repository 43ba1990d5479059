// How a captain sets up the truck. A captain could learn when someone is free by leaving only them
// qualified, so each change here is written in a log that every member can read.
import calls { Edit, Seen }
import unicode
import server/backend { Staff, Tx }
import server/private_rows
import ./seats { Places, Seat, SeatName, max_seats, qualified_people, shows_nothing }
import ./state { State }
import ./warnings { is_in_every_crew, nobody_to_spare }

pub data SeatDetails { name: SeatName, places: Places = 1 }
pub data Qualification { seat_id: Text, member_id: Text }

pub data ListedSeat { key id: Text, details: SeatDetails, qualified: List<Text> }

export query list(_: Staff, db: State) -> List<ListedSeat> { db.truck.map(listed) }

// The ids of the seats that have nobody to spare. That isn't part of a ListedSeat, since a change
// to one seat would then stop a captain from removing another.
export query with_nobody_to_spare(_: Staff, db: State) -> List<Text> {
  claim never uses private_rows.read_as
  claim succeeds and every id in qualified_people(db.truck) {
    if is_in_every_crew(db.truck, id) {
      any seat in db.truck { seat.qualified.has(id) and result.has(seat.id) }
    }
  }

  ids_where(db.truck, nobody_to_spare(db.truck, qualified_people(db.truck)))
}

fn ids_where(seats: [Seat], is_chosen: [Bool]) -> List<Text> {
  proved require is_chosen.size == seats.size
  claim every at, seat in seats {
    if is_chosen[at] { result.has(seat.id) }
  }

  List.filled_by(seats.size, at => at).filter(at => is_chosen[at]).map(at => seats[at].id)
}

export mutation add_seat(_: Staff, edit db: State, edit tx: Tx, details: SeatDetails) {
  append_seat(edit db, edit tx, details)
}

// A start for a new brigade.
export mutation add_usual_seats(_: Staff, edit db: State, edit tx: Tx) {
  if not db.truck.is_empty() {
    fail calls.invalid("The truck has been given seats meanwhile.")
  }

  append_seat(edit db, edit tx, SeatDetails { name: "Driver", places: 1 })
  append_seat(edit db, edit tx, SeatDetails { name: "Crew leader", places: 1 })
  append_seat(edit db, edit tx, SeatDetails { name: "Firefighter", places: 2 })
}

export mutation change_seat(
  _: Staff,
  edit db: State,
  edit tx: Tx,
  id: Text,
  change: Edit<SeatDetails>,
) -> SeatDetails {
  at = position_of(db, id)
  before = details_of(db.truck[at])
  after = tidied(change.over(before))
  if after == before { return after }
  check_name(db, id, after.name)
  db.truck[at].name = after.name
  db.truck[at].places = after.places
  db.write_log(tx, "changed the seat {described(before)} to {described(after)}")
  after
}

export mutation remove_seat(_: Staff, edit db: State, edit tx: Tx, seen: Seen<ListedSeat>) {
  at = position_of(db, seen.value.id)
  seen.check_unchanged(listed(db.truck[at]))
  seat = db.truck.remove(at)
  db.write_log(tx, "removed the seat {described(details_of(seat))}")
}

// Puts a seat just before another, or last if `before_id` is none.
export mutation move_seat(_: Staff, edit db: State, edit tx: Tx, id: Text, before_id: Text?) {
  if before_id == id { return }
  seat = db.truck.remove(position_of(db, id))
  at = if before_id is some(next_id) { position_of(db, next_id) } else { db.truck.size }
  db.truck.insert(at, seat)
  db.write_log(tx, "put the seats in the order {db.truck.map(it => it.name).join(", ")}")
}

export mutation set_qualified(
  _: Staff,
  edit db: State,
  edit tx: Tx,
  which: Qualification,
  is_qualified: Bool,
) {
  Qualification { seat_id, member_id } = which
  at = position_of(db, seat_id)
  if db.truck[at].qualified.has(member_id) == is_qualified { return }
  if not is_qualified { return disqualify(edit db, tx, at, member_id) }
  if tx.members.get(member_id)?.disabled != false {
    fail calls.invalid("That person is no longer in the brigade.")
  }

  db.truck[at].qualified.push(member_id)
  db.write_log(tx, "qualified {db.name_of(member_id)} as {db.truck[at].name}")
}

// For someone who is leaving, so that their marks no longer count.
pub fn take_off_every_seat(edit db: State, tx: Tx, member_id: Str) {
  claim every seat in db.truck { not seat.qualified.has(member_id) }
  claim qualifies_nobody(old db.truck, db.truck)

  for at in 0..db.truck.size {
    invariant qualifies_nobody(old db.truck, db.truck)
    invariant every done in 0..at { not db.truck[done].qualified.has(member_id) }
    invariant db.log.size() > old db.log.size()
      or (db.log.size() == old db.log.size() and db.truck == old db.truck)

    if db.truck[at].qualified.has(member_id) { disqualify(edit db, tx, at, member_id) }
  }
}

pub spec fn qualifies_nobody(before: [Seat], after: [Seat]) -> Bool {
  after.size == before.size and every at in 0..after.size {
    every id in after[at].qualified { before[at].qualified.has(id) }
  }
}

fn disqualify(edit db: State, tx: Tx, at: Int, member_id: Str) {
  db.truck[at].qualified.retain(id => id != member_id)
  db.write_log(tx, "took {db.name_of(member_id)} off the {db.truck[at].name} seat")
}

fn append_seat(edit db: State, edit tx: Tx, typed: SeatDetails) {
  if db.truck.size >= max_seats {
    fail calls.invalid("A truck can have {max_seats} kinds of seat at most.")
  }

  (id, details) = (tx.new_id(), tidied(typed))
  check_name(db, id, details.name)
  db.truck.push(Seat { id, name: details.name, places: details.places })
  db.write_log(tx, "added the seat {described(details)}")
}

fn position_of(db: State, id: Str) -> Int {
  db.truck.find_where(seat => seat.id == id)
    else fail calls.not_found("That seat has been removed.")
}

fn check_name(db: State, id: Str, name: Str) {
  // An earlier release may have saved a name that would be refused now, and that can stay.
  if db.truck.any(seat => seat.id == id and seat.name == name) { return }
  if shows_nothing(name) { fail calls.invalid("Name the seat.", field: "name") }
  if db.truck.any(other => other.id != id and other.is_named(name)) {
    fail calls.invalid(
      "There's a seat with that name. Give it another place instead.",
      field: "name",
    )
  }
}

fn listed(seat: Seat) -> ListedSeat {
  ListedSeat { id: seat.id, details: details_of(seat), qualified: seat.qualified }
}

fn details_of(seat: Seat) -> SeatDetails { SeatDetails { name: seat.name, places: seat.places } }

fn tidied(details: SeatDetails) -> SeatDetails {
  name =
    SeatName.of(unicode.trim(details.name)) else fail calls.invalid("Name the seat.", field: "name")
  SeatDetails { ..details, name }
}

fn described(details: SeatDetails) -> Text {
  "{details.name} ({details.places.with_noun("place", "places")})"
}
