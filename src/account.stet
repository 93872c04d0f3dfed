// Signing in, and a user's own account. People get one by invitation, in people.stet.
import calls
import server/backend { Password, Session, User }
import ./access
import ./clubs { Club }
import ./records
import ./roles { Role }
import ./state { database, State }

pub type UserName = records.UserName

pub fn name_of(db: State, user_id: Str) -> Text { db.names.get(user_id) else "" }

// `club` is the one whose secretary they are.
pub data Me { name: Text, club: Club?, is_waiting: Bool, is_treasurer: Bool, is_admin: Bool }

export query me(user: User, db: State) -> Me {
  viewer = access.try_viewer(db, user)
  Me {
    name: name_of(db, user.id),
    club: (viewer?.club_id).map(id => clubs.shown(db, id)),
    is_waiting: viewer is none,
    is_treasurer: viewer?.is_treasurer else false,
    is_admin: user.role >= Role.admin.rank(),
  }
}

// The page never calls this. It keeps the starter's parameters, so that a request to join is told
// why it can't, and not that it's malformed.
export mutation join(
  edit _session: Session,
  name: UserName,
  email: Text,
  password: Password,
  code: Text?,
) by anyone {
  safe to repeat

  _ = (name, email, password, code)
  fail calls.forbidden("You need an invitation to join.")
}

export mutation sign_in(edit session: Session, email: Text, password: Password) by anyone {
  safe to repeat

  backend.sign_in(edit session, email, password, database)
}

export mutation change_password(
  edit session: Session,
  user: User,
  old_password: Password,
  new_password: Password,
) {
  backend.change_password(edit session, user, old_password, new_password, database, (_, _) => {})
}
