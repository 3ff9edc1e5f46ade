// Signing in, and a user's own account.
import calls { Edit }
import server/backend { Password, Session, User }
import ./roles
import ./rows { UserName }
import ./state { database, State }

pub data Me { id: Text, name: UserName, is_lead: Bool }

export query me(user: User, db: State) -> Me {
  Me { id: user.id, name: own_name(db, user), is_lead: roles.is_lead(user.role) }
}

export mutation rename(user: User, edit db: State, change: Edit<UserName>) -> UserName {
  name = change.over(own_name(db, user))
  db.put_name(user.id, name)
  name
}

fn own_name(db: State, user: User) -> UserName {
  UserName.of(db.name_of(user, user.id)) else panic("every account is made with a name")
}

// The plan is confidential, so people only join by a lead's invitation. The page never calls this,
// which is here to tell any other caller so.
export mutation join(
  edit _session: Session,
  name: UserName,
  email: Text,
  password: Password,
  code: Text?,
) by anyone {
  safe to repeat

  _ = (name, email, password, code)  // A call sends these by name, so they can't be renamed.
  fail calls.forbidden("You need an invitation to join.")
}

export mutation sign_in(edit session: Session, email: Text, password: Password) by anyone {
  safe to repeat

  backend.sign_in(edit session, email, password, database)
}

export mutation change_password(
  edit session: Session,
  user: User,
  old_password: Password,
  new_password: Password,
) {
  backend.change_password(edit session, user, old_password, new_password, database, (_, _) => {})
}
