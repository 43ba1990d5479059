// What lets a member judge how private their marks really are.
import extra/text_order
import server/backend { User }
import server/private_rows
import server/saved_state
import ./cover { skills_of }
import ./roles
import ./roles { Role }
import ./seats { Seat }
import ./state { database, State }
import ./warnings { group_of, is_in_every_crew, is_warned, nobody_to_spare, stand_ins_among }

pub data MySeat { key name: Text, others: Int, gives_me_away: Bool }

// Every member is sent this, so it has no address.
pub data ListedPerson { name: Text, role: Role, is_invited: Bool }

// `new_name` is what the line's captain is called now, if that isn't the name in its text. Without
// it, a captain could borrow someone's name for one change.
pub data LoggedChange { key number: Int, at: Moment, text: Text, new_name: Text? }

// `next` is what to pass as `before` for the following page, if there is one.
pub data LogPage { changes: List<LoggedChange>, next: Text? }

const page_size = 20

export query my_seats(user: User) -> List<MySeat> {
  claim never uses private_rows.read_as
  claim succeeds and any saved_state.Database<State>.state(_) returned db {
    if is_in_every_crew(db.truck, user.id) { result.any(seat => seat.gives_me_away) }
  }

  seats_of(database.state().truck, user.id, stand_ins_among(database.members()))
}

fn seats_of(truck: [Seat], member_id: Text, stand_ins: List<Text>) -> List<MySeat> {
  claim if is_in_every_crew(truck, member_id) { result.any(seat => seat.gives_me_away) }
  claim every name: Text {
    result.any(seat => seat.name == name and seat.gives_me_away) == any at in 0..truck.size {
      truck[at].name == name and is_warned(truck, stand_ins, member_id, at)
    }
  }

  has_nobody_to_spare = nobody_to_spare(truck, group_of(member_id, stand_ins))
  skills_of(truck, member_id).map(at => MySeat {
    name: truck[at].name,
    others: truck[at].qualified.size - 1,
    gives_me_away: has_nobody_to_spare[at],
  })
}

// Everyone who is in the brigade, by name, so that two who share one are side by side.
export query people(_: User) -> List<ListedPerson> {
  accounts = database.members().list().items.filter(member => not member.disabled)
  var listed = accounts.map(member => ListedPerson {
    name: database.state().name_of(member.id),
    role: roles.with_rank(member.role),
    is_invited: member.invited,
  })

  text_order.sort_by(edit listed, person => person.name)
  listed
}

// The captains' changes to the truck and the people, newest first.
export query log(_: User, db: State, before: Text?) -> LogPage {
  // A line is made of two rows that `State.rules` never lets anyone change, and of nothing else.
  claim if succeeds {
    every change in result.changes {
      db.log.row(change.number) is some(entry)
        and db.signatures.row(change.number) is some(name)
        and change.at == entry.at
        and change.text == "{name} {entry.change}."
    }
  }

  page =
    db.log.all().reversed().page(before else "", page_size, (number, entry) => (number, copy entry))
  changes = page.items.map(((number, entry)) => {
    name = db.signatures.get(number) else panic("upgrades.run signs any line that has no name")
    name_now = db.name_of(entry.captain_id)
    LoggedChange {
      number,
      at: entry.at,
      text: "{name} {entry.change}.",
      new_name: if name_now == name { none } else { name_now },
    }
  })

  LogPage { changes, next: page.next }
}
