// Proves that no query tells another club what a trip's note says or what it cost above its fare,
// or anything of a claim's history, and that none tells a stranger anything. Nothing calls this
// code.
part proofs/privacy

import calls
import error
import time
import server/backend { Now, User }
import server/private_rows { Private }
import ./access { Viewer }
import ./account { Me }
import ./calendar
import ./closing
import ./fares { FareList }
import ./loose_ends { ToDo }
import ./overview { Overview, PoolPage }
import ./records { ClaimChange, Fixture, Trip }
import ./roles { Role }
import ./schedule { MatchPage, Schedule }
import ./seasons { Season }
import ./settlement { Settlement }
import ./sides
import ./spending
import ./state { HistoryKey, MatchKey, MatchRow, State, TripKey }
import ./statement { Statement }
import ./travel

// Every query that a secretary may use, with its arguments. Add a case for each new one.
pub type Query =
  | me
  | seasons
  | fares(season_id: Int)
  | schedule(season_id: Int)
  | match_page(season_id: Int, id: Text)
  | overview(season_id: Int)
  | latest_overview
  | to_do
  | settlement(season_id: Int)
  | statement(season_id: Int, club_id: Text)

type Answer =
  | me(Me)
  | seasons(List<Season>)
  | fares(FareList)
  | schedule(Schedule)
  | match_page(MatchPage)
  | overview(PoolPage)
  | latest_overview(Overview?)
  | to_do(List<ToDo>)
  | settlement(Settlement)
  | statement(Statement)

fn answer(db: State, user: User, now: Now, query: Query) -> Answer {
  match query {
    :me => :me(account.me(user, db))
    :seasons => :seasons(seasons.list(user, db))
    :fares(season_id) => :fares(fares.list(user, db, season_id))
    :schedule(season_id) => :schedule(schedule.list(user, now, db, season_id))
    :match_page(season_id, id) => :match_page(schedule.one(user, now, db, season_id, id))
    :overview(season_id) => :overview(overview.of_season(user, now, db, season_id))
    :latest_overview => :latest_overview(overview.of_latest(user, db))
    :to_do => :to_do(loose_ends.of_open_seasons(user, now, db))
    :settlement(season_id) => :settlement(settlement.of_season(user, now, db, season_id))
    :statement(season_id, club_id) =>
      :statement(statement.of_club(user, now, db, season_id, club_id))
  }
}

// A refusal can give a secret away too.
type Reply = sent(Answer) | refused(calls.CallError) | failed(error.Error)

fn reply(db: State, user: User, now: Now, query: Query) -> Reply {
  :sent(answer(db, user, now, query) catch refusal {
    match refusal {
      calls.CallError(it) => return :refused(it)
      error.Error(it) => return :failed(it)
    }
  })
}

// Putting `other` in place of the saved trip changes no reply to anyone but the treasurer and the
// club's own secretaries, unless it changes what the trip counts at.
pub fn hidden_trip_changes_no_reply(
  edit db: State,
  user: User,
  now: Now,
  query: Query,
  key: TripKey,
  saved: Trip,
  other: Trip,
) -> ProofOnly<Bool> fails nothing {
  claim result

  // This doesn't ask src/access.stet, or a mistake there would change the rule along with the code.
  (season_id, match_id, club_id) = key
  may_see = user.role >= Role.treasurer.rank() or db.secretaries.get(user.id) == club_id
  if may_see or db.trips.get(key) != Private(club_id, saved) { return proof_only(true) }
  if db.matches.get((season_id, match_id)) is some(fixture)
      and db.fares.get((season_id, club_id, fixture.venue_id else fixture.home_id)) is some(fare)
      and min(saved.spent, fare) != min(other.spent, fare) {
    return proof_only(true)
  }

  spec original = db
  before = reply(db, user, now, query)
  db.trips.put(key, Private(club_id, other))
  after = reply(db, user, now, query)
  proof same_reply(original, db, user, now, query)
  proof_only(identical(before, after))
}

// Adding an entry to a club's history, or putting `other` in place of one, changes no reply to
// anyone but the treasurer and that club's secretaries.
pub fn hidden_history_changes_no_reply(
  edit db: State,
  user: User,
  now: Now,
  query: Query,
  key: HistoryKey,
  other: Private<ClaimChange>,
) -> ProofOnly<Bool> fails nothing {
  claim result

  if user.role >= Role.treasurer.rank() or db.secretaries.get(user.id) == key.2 {
    return proof_only(true)
  }

  spec original = db
  before = reply(db, user, now, query)
  db.history.put(key, other)
  after = reply(db, user, now, query)
  if access.try_viewer(db, user) is some(viewer) {
    prove every trip_key: TripKey { is_same_history(original, db, viewer, trip_key) } by {
      same_history(original, db, viewer, key, trip_key)
    }
  }

  proof same_reply(original, db, user, now, query)
  proof_only(identical(before, after))
}

// Someone who is waiting for a club gets the same replies whatever is saved, apart from their name.
pub proof fn stranger_learns_nothing(a: State, b: State, user: User, now: Now, query: Query) {
  require user.role < Role.treasurer.rank() and a.names.row(user.id) == b.names.row(user.id)
  require a.secretaries.row(user.id) is none and b.secretaries.row(user.id) is none
  claim if reply(a, user, now, query) returns x and reply(b, user, now, query) returns y {
    identical(x, y)
  }
}
