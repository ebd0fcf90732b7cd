// Signing in, and a user's own account. Nobody joins by themselves: the cook invites them.
import server/backend { Password, Session, User }
import ./access
import ./state { database, State }

pub data Me { name: Text, is_cook: Bool }

export query me(user: User, db: State) -> Me {
  person = db.people.get(user.id) else panic("every account has a person")
  Me { name: person.name, is_cook: access.is_cook(user) }
}

// A server that was started with no settings has no accounts, and its page says how to add one.
export query has_cook() -> Bool by anyone { access.has_any_account(database.members()) }

export mutation sign_in(edit session: Session, email: Text, password: Password) by anyone {
  safe to repeat

  backend.sign_in(edit session, email, password, database)
}

export mutation change_password(
  edit session: Session,
  user: User,
  old_password: Password,
  new_password: Password,
) {
  backend.change_password(edit session, user, old_password, new_password, database, (_, _) => {})
}
