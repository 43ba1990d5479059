// A member's own notices, each of which says that a captain's change made them easy to guess.
import server/backend { Tx, User }
import ./access
import ./state { NoticeId, State }

pub data MyNotice { key id: NoticeId, at: Moment, seat: Text }

// Newest first.
export query mine(user: User, db: State) -> List<MyNotice> {
  access.own_notices(db, user)
    .map(((id, notice)) => MyNotice { id, at: notice.at, seat: notice.seat })
}

// Every screen asks this, and a captain could make the list as long as they like.
export query count(user: User, db: State) -> Int { access.own_notices(db, user).size }

// This is never refused, so that nobody can use it to ask about someone else's notice.
export mutation dismiss(edit db: State, edit tx: Tx, id: NoticeId) { db.dismiss_notice(tx, id) }
