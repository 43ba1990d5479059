// Who may see what. These are the only functions that can look inside a saved answer, as main.stet
// claims.
import server/backend { User }
import server/private_rows
import ../share/answers { Mark }
import ../share/shifts { Shift }
import ./state { State }

// What `user` has said about a shift, or none if they haven't marked it.
pub fn own_answer(db: State, user: User, shift: Shift) -> Mark? {
  claim if result is not none { db.answers.row((shift.number(), user.id))?.owner == user.id }

  stored = try db.answers.get((shift.number(), user.id))
  stored.read(private_rows.read_as(user.id))
}
