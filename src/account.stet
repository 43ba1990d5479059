// Signing in, and a user's own account. Nobody joins by themselves: see people.stet.
import calls { Edit }
import server/backend { Password, Session, Tx, User }
import ./roles
import ./roles { Role }
import ./state { database, State }

pub type UserName = state.UserName
pub data Me { name: UserName, role: Role }

export query me(user: User, db: State) -> Me {
  Me { name: db.name_of(user.id), role: roles.with_rank(user.role) }
}

export mutation rename(edit db: State, edit tx: Tx, change: Edit<UserName>) -> UserName {
  name = change.over(db.name_of(tx.user_id))
  db.names.put(tx.user_id, name)
  name
}

export mutation sign_in(edit session: Session, email: Text, password: Password) by anyone {
  safe to repeat

  backend.sign_in(edit session, email, password, database)
}

export mutation change_password(
  edit session: Session,
  user: User,
  old_password: Password,
  new_password: Password,
) {
  backend.change_password(edit session, user, old_password, new_password, database, (_, _) => {})
}
