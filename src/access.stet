// Who may see and do what. An export that's only for the treasurer takes `Staff`. Every other one
// starts by getting a Viewer here, and doesn't test the caller itself.
import calls
import server/backend { Tx, User }
import ./records { Fixture, Report }
import ./roles { Role }
import ./state { State }

// The treasurer or a club's secretary. Only this module can make one.
pub check Viewer { pub readonly club_id: Text?, pub readonly is_treasurer: Bool }

const not_yet = "The treasurer hasn't given you a club yet."

pub fn viewer(db: State, user: User) -> Viewer {
  try_viewer(db, user) else fail calls.forbidden(not_yet)
}

// Returns none for someone who has joined, but hasn't been given a club yet.
pub fn try_viewer(db: State, user: User) -> Viewer? { look_up(db, user.id, user.role) }

// A change goes by its transaction, since that's who `State.rules` takes the caller to be.
pub fn viewer_in(db: State, tx: Tx) -> Viewer {
  look_up(db, tx.user_id, tx.role) else fail calls.forbidden(not_yet)
}

fn look_up(db: State, user_id: Str, rank: Int) -> Viewer? {
  club_id = db.secretaries.get(user_id)
  is_treasurer = rank >= Role.treasurer.rank()
  if club_id is none and not is_treasurer { return none }
  Viewer { club_id, is_treasurer }
}

// A function that ends in `_refusal` returns why the viewer may not do something, or none if they
// may. The queries ask those too, so the page offers only what the server would allow.
pub fn permit(refusal: Str?) {
  if refusal is some(reason) { fail calls.forbidden(reason) }
}

pub fn Viewer.plays_in(self, fixture: Fixture) -> Bool {
  @club_id is some(club_id) and fixture.has_club(club_id)
}

// ## Results

pub fn Viewer.recording_refusal(self, fixture: Fixture, report: Report?) -> Str? {
  if @is_treasurer { return none }
  if not @plays_in(fixture) { return "You can only report on your own club's matches." }
  if report is not none {
    return "The result is already in. If it's wrong, dispute it."
  }

  none
}

pub fn Viewer.disputing_refusal(self, fixture: Fixture, report: Report?) -> Str? {
  if not @plays_in(fixture) { return "You can only dispute your own club's matches." }
  saved = report else return "There's no result to dispute yet."
  if saved.is_final { return "The treasurer has decided this result." }
  if saved.dispute is not none { return "This result is already with the treasurer." }
  none
}
