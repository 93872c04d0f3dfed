// What the screens show of one club's journey to one match.
import time
import ../share/money { Cost }
import ./access { Viewer }
import ./account
import ./records { Fixture }
import ./state { MatchKey, State }
import ./trips { Claim }

// Only a trip that's `counted` or `wasted` makes a difference to the pool.
pub type Status =
  | at_home
  | absent
  | called_off
  | upcoming
  | not_claimed
  | needs_result
  | needs_fare
  | counted
  | wasted

// `before` is none if the claim was made, and `after` if it was withdrawn.
pub data HistoryEntry { by: Text, date: time.Date, before: Cost?, after: Cost? }

// `claimed` is none, and `claimed_by` and `history` are empty, for a viewer who may not see them.
pub data Side {
  key club_id: Text,
  club: Text,
  from: Text,
  status: Status,
  fare: Cost?,
  counts_at: Cost?,
  claimed: Claim?,
  claimed_by: Text,
  history: List<HistoryEntry>,
  may_claim: Bool,
  may_change: Bool,
}

pub fn side(
  db: State,
  viewer: Viewer,
  today: time.Date,
  key: MatchKey,
  fixture: Fixture,
  club_id: Text,
) -> Side {
  (season_id, match_id) = key
  trip_key = (season_id, Text(match_id), Text(club_id))
  status = status_of(db, today, key, fixture, club_id)
  trip = viewer.read_trip(db, trip_key)
  may_write = viewer.claiming_refusal(club_id) is none and db.is_open(season_id)
  Side {
    club: db.club(club_id).name,
    from: db.club(club_id).town,
    status,
    fare: db.fares.get((season_id, club_id, fixture.place_id())),
    counts_at: if status is :counted | :wasted { access.allowed_cost(db, trip_key) } else { none },
    claimed: trip.map(it => Claim { season_id, match_id, club_id, details: trips.Details(it) }),
    claimed_by: account.name_of(db, trip?.by_id else ""),
    history: viewer.read_history(db, trip_key).map(it => HistoryEntry {
      by: account.name_of(db, it.by_id),
      date: it.date,
      before: it.before,
      after: it.after,
    }),
    may_claim: may_write and status is :not_claimed,
    may_change: may_write and trip is not none,
    club_id,
  }
}

pub fn status_of(
  db: State,
  today: time.Date,
  key: MatchKey,
  fixture: Fixture,
  club_id: Text,
) -> Status {
  outcome = db.reports.get(key)?.outcome
  if outcome is some(:called_off) { return :called_off }
  if outcome is some(known) and fixture.absent_id(known) == club_id { return :absent }
  if not fixture.is_away_for(club_id) { return :at_home }

  // The pool counts a saved trip whatever the date is, as when the clock has been set back.
  if not db.trips.has((key.0, key.1, club_id)) {
    return if fixture.date > today { :upcoming } else { :not_claimed }
  }

  if outcome is none { return :needs_result }
  if not db.fares.has((key.0, club_id, fixture.place_id())) { return :needs_fare }
  if outcome is some(:played) { :counted } else { :wasted }
}
