// Who may see and do what. An export that's only for the treasurer takes `Staff`. Every other one
// starts by getting a Viewer here, and doesn't test the caller itself.
import calls
import server/backend { Tx, User }
import server/private_rows { Private }
import ../share/money { Cost }
import ./pool
import ./records { ClaimChange, Fixture, Report, Trip }
import ./roles { Role }
import ./state { State, TripKey }

// The treasurer or a club's secretary. Only this module can make one.
pub check Viewer { user_id: Text, pub readonly club_id: Text?, pub readonly is_treasurer: Bool }

const not_yet = "The treasurer hasn't given you a club yet."

pub fn viewer(db: State, user: User) -> Viewer {
  try_viewer(db, user) else fail calls.forbidden(not_yet)
}

// Returns none for someone who has joined, but hasn't been given a club yet.
pub fn try_viewer(db: State, user: User) -> Viewer? { look_up(db, user.id, user.role) }

// A change goes by its transaction, since that's who `State.rules` takes the caller to be.
pub fn viewer_in(db: State, tx: Tx) -> Viewer {
  look_up(db, tx.user_id, tx.role) else fail calls.forbidden(not_yet)
}

fn look_up(db: State, user_id: Str, rank: Int) -> Viewer? {
  claim (result is none) == (db.secretaries.row(user_id) is none and rank < Role.treasurer.rank())
  claim if result is some(found) {
    found.user_id == user_id
      and found.club_id == db.secretaries.row(user_id)
      and found.is_treasurer == (rank >= Role.treasurer.rank())
  }

  club_id = db.secretaries.get(user_id)
  is_treasurer = rank >= Role.treasurer.rank()
  if club_id is none and not is_treasurer { return none }
  Viewer { user_id, club_id, is_treasurer }
}

// A function that ends in `_refusal` returns why the viewer may not do something, or none if they
// may. The queries ask those too, so the page offers only what the server would allow.
pub fn permit(refusal: Str?) {
  if refusal is some(reason) { fail calls.forbidden(reason) }
}

pub fn Viewer.plays_in(self, fixture: Fixture) -> Bool {
  @club_id is some(club_id) and fixture.has_club(club_id)
}

// ## Results

pub fn Viewer.recording_refusal(self, fixture: Fixture, report: Report?) -> Str? {
  if @is_treasurer { return none }
  if not @plays_in(fixture) { return "You can only report on your own club's matches." }
  if report is not none {
    return "The result is already in. If it's wrong, dispute it."
  }

  none
}

pub fn Viewer.agreeing_refusal(self, fixture: Fixture, report: Report?) -> Str? {
  saved = report else return "There's no result to agree to yet."
  if @club_id is none or saved.awaited_id(fixture) != @club_id {
    return "This result isn't waiting for your club to agree."
  }

  // They've been moved from the club that reported it.
  if saved.by_id == @user_id {
    return "You reported this result, so someone else has to agree."
  }

  none
}

pub fn Viewer.disputing_refusal(self, db: State, fixture: Fixture, report: Report?) -> Str? {
  if not @plays_in(fixture) { return "You can only dispute your own club's matches." }
  saved = report else return "There's no result to dispute yet."
  if saved.is_final { return "The treasurer has decided this result." }
  if saved.disputes.any(it => db.club_behind(it) == @club_id) {
    return "Your club has already disputed this result."
  }

  none
}

// ## Trips

pub fn Viewer.claiming_refusal(self, club_id: Str) -> Str? {
  claim (result is none) == (@club_id == club_id)

  if @club_id == club_id { none } else { "Only a club's own secretary can claim for it." }
}

pub fn Viewer.sees_trips_of(self, club_id: Str) -> Bool { @is_treasurer or @club_id == club_id }

// Returns none if there's no such claim, or if the viewer may not see it.
pub fn Viewer.read_trip(self, db: State, key: TripKey) -> Trip? {
  claim if result is not none {
    @is_treasurer or (db.trips.row(key) is some(row) and @club_id == row.owner)
  }

  // Those who may see it do see it, as it was saved.
  claim if result is some(trip) { holds_trip(db, key, trip) }
  claim if db.trips.row(key) is some(row) and (@is_treasurer or @club_id == row.owner) {
    result is not none
  }

  stored = try db.trips.get(key)
  if not @sees_trips_of(stored.owner) { return none }
  stored.read(private_rows.read_as(stored.owner))
}

// The claim's history, oldest first. It's empty if the viewer may not see it.
pub fn Viewer.read_history(self, db: State, key: TripKey) -> List<ClaimChange> {
  claim if not result.is_empty() { @is_treasurer or @club_id == key.2 }

  // Those who may see it see every entry, as it was saved.
  claim if @is_treasurer or @club_id == key.2 { result.size == db.history.count_in(:under(key)) }
  claim every number, change in result {
    db.history.row((key.0, key.1, key.2, number)) == Private(key.2, change)
  }

  if not @sees_trips_of(key.2) { return [] }
  reader = private_rows.read_as(key.2)
  List.filled_by(db.history.count_under(key), number => {
    stored = db.history.get((key.0, key.1, key.2, number)) else panic("a history has no gaps")
    stored.read(reader) else panic("a club owns its history")
  })
}

// What a trip counts at, or none if it hasn't been claimed or has no fare yet. This is all that the
// other clubs learn of it.
pub fn allowed_cost(db: State, key: TripKey) -> Cost? {
  claim if result is some(cost) {
    db.matches.row((key.0, key.1)) is some(made_for)
      and db.fares.row((key.0, key.2, made_for.place_id())) is some(standard)
      and cost <= standard
  }

  // It's the lower of the fare and what the club saved, and is only none without one of those.
  claim (result is none) == (db.trips.row(key) is none or fare_for(db, key) is none)
  claim every claimed: Trip {
    if holds_trip(db, key, claimed) and fare_for(db, key) is some(standard) {
      result == min(claimed.spent, standard)
    }
  }

  (season_id, match_id, club_id) = key
  fixture = try db.matches.get((season_id, match_id))
  fare = try db.fares.get((season_id, club_id, fixture.place_id()))
  stored = try db.trips.get(key)
  trip = try stored.read(private_rows.read_as(stored.owner))
  pool.lower_of(trip.spent, fare)
}

// What a trip really cost, if the viewer may know. Another club already knows that of a trip that
// counts at less than its fare. One that cost exactly the fare is hidden too, or else being hidden
// would tell them that a trip cost more.
pub fn Viewer.known_cost(self, db: State, key: TripKey) -> Cost? {
  claim if db.trips.row(key) is none { result is none }
  claim every claimed: Trip {
    if holds_trip(db, key, claimed) {
      may_know = @is_treasurer
        or @club_id == db.trips.row(key)?.owner
        or (fare_for(db, key) is some(standard) and claimed.spent < standard)
      if may_know { result == claimed.spent } else { result is none }
    }
  }

  if @read_trip(db, key) is some(trip) { return trip.spent }
  fixture = try db.matches.get((key.0, key.1))
  fare = try db.fares.get((key.0, key.2, fixture.place_id()))
  cost = try allowed_cost(db, key)
  if cost < fare { cost } else { none }
}

// ## What the claims mean

// Whether this is the trip that's saved under `key`.
pub spec fn holds_trip(db: State, key: TripKey, trip: Trip) -> Bool {
  db.trips.row(key) is some(stored) and stored == Private(stored.owner, trip)
}

// The standard fare from the club to where its match is played, in that match's season.
pub spec fn fare_for(db: State, key: TripKey) -> Cost? {
  (season_id, match_id, club_id) = key
  fixture = try db.matches.row((season_id, match_id))
  db.fares.row((season_id, club_id, fixture.venue_id else fixture.home_id))
}
