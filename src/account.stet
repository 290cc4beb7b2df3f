// Signing in, and a user's own account. Nobody joins by themselves: see people.stet.
import server/backend { Password, Session, User }
import ./access
import ../share/roles { Role }
import ./state { database, State }

pub data Me { name: Text, role: Role, has_conversations: Bool, is_on_hold: Bool = false }

export query me(user: User, db: State) -> Me {
  person = access.own_person(db, user)
  Me {
    name: person.name,
    role: person.role,
    has_conversations: db.has_conversations(user.id),
    is_on_hold: db.is_on_hold(user.id),
  }
}

export mutation sign_in(edit session: Session, email: Text, password: Password) by anyone {
  safe to repeat

  backend.sign_in(edit session, email, password, database)
}

export mutation change_password(
  edit session: Session,
  user: User,
  old_password: Password,
  new_password: Password,
) {
  backend.change_password(edit session, user, old_password, new_password, database, (_, _) => {})
}
