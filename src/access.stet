// Who may see and do what. An export that's only for the treasurer takes `Staff`. Every other one
// starts by getting a Viewer here, and doesn't test the caller itself.
import calls
import server/backend { User }
import ./roles { Role }
import ./state { State }

// The treasurer or a club's secretary. Only this module can make one.
pub check Viewer { pub readonly club_id: Text?, pub readonly is_treasurer: Bool }

// Returns none for someone who has joined, but hasn't been given a club yet.
pub fn try_viewer(db: State, user: User) -> Viewer? {
  club_id = db.secretaries.get(user.id)
  is_treasurer = user.role >= Role.treasurer.rank()
  if club_id is none and not is_treasurer { return none }
  Viewer { club_id, is_treasurer }
}

pub fn viewer(db: State, user: User) -> Viewer {
  try_viewer(db, user) else fail calls.forbidden("The treasurer hasn't given you a club yet.")
}
