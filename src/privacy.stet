// What lets a member judge how private their marks really are.
import server/backend { User }
import ./account { name_of }
import ./cover { skills_of }
import ./state { State }
import ./warnings { is_in_every_crew, nobody_to_spare }

pub data MySeat { key name: Text, others: Int, gives_me_away: Bool }
pub data LoggedChange { key number: Int, at: Moment, text: Text }

// `next` is what to pass as `before` for the following page, if there is one.
pub data LogPage { changes: List<LoggedChange>, next: Text? }

const page_size = 20

export query my_seats(user: User, db: State) -> List<MySeat> {
  claim if succeeds and is_in_every_crew(db.truck, user.id) {
    result.any(seat => seat.gives_me_away)
  }

  has_nobody_to_spare = nobody_to_spare(db.truck)
  skills_of(db.truck, user.id).map(at => MySeat {
    name: db.truck[at].name,
    others: db.truck[at].qualified.size - 1,
    gives_me_away: has_nobody_to_spare[at],
  })
}

// The captains' changes to the truck, newest first.
export query log(_: User, db: State, before: Text?) -> LogPage {
  page = db.log.all().reversed().page(before else "", page_size, (number, entry) => LoggedChange {
    number,
    at: entry.at,
    text: "{name_of(db, entry.captain_id)} {entry.change}.",
  })

  LogPage { changes: page.items, next: page.next }
}
