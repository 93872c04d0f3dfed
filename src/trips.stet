// A club's claim for its trip to a match. Only that club's secretaries can make or change one,
// and each change goes in its history.
import calls { Edit, Seen }
import time
import server/backend { Tx }
import server/private_rows { Private }
import ../share/money { Cost }
import ./access { Viewer }
import ./calendar
import ./matches { Match }
import ./records { ClaimChange, Fixture, Note, Outcome, Trip }
import ./seasons
import ./state { State, TripKey }

pub data Details { spent: Cost, note: Note = "" }

pub fn Details.new(trip: Trip) -> Details { Details { spent: trip.spent, note: trip.note } }

pub data Claim { season_id: Int, match_id: Text, club_id: Text, details: Details }

// The page names the club, so that a form that was opened for one club can't claim for another.
export mutation add(
  edit db: State,
  edit tx: Tx,
  seen: Seen<Match>,
  club_id: Text,
  details: Details,
) {
  spec claimed = (seen.value.season_id, Text(seen.value.id), Text(club_id))

  // A claim is accepted just when it's the club's first for a journey that it has made.
  claim succeeds
    == (old db.secretaries.row(tx.user_id) == club_id
      and old db.trips.row(claimed) is none
      and is_claimable(old db, calendar.today(tx.now), seen.value, club_id))
  claim if succeeds { saves_only(old db, db, claimed, details, tx.user_id) }

  access.permit(access.viewer_in(db, tx).claiming_refusal(club_id))
  fixture = matches.find_as_seen(db, seen)
  key = (seen.value.season_id, copy seen.value.id, Text(club_id))
  if db.trips.has(key) {
    fail calls.invalid("Your club has already claimed for this match.")
  }

  outcome = db.reports.get(seen.value.key())?.outcome
  if why_not_claimable(fixture, outcome, club_id) is some(reason) { fail calls.invalid(reason) }
  calendar.check_has_come(fixture.date, tx.now)
  save(edit db, tx, key, details, was: none)
}

export mutation update(
  edit db: State,
  edit tx: Tx,
  season_id: Int,
  match_id: Text,
  club_id: Text,
  change: Edit<Details>,
) -> Details {
  spec claimed = (season_id, Text(match_id), Text(club_id))

  // It saves what was typed, and can't be used to make a claim.
  claim every was: Details, typed: Details {
    if succeeds and identical(change, Edit.of(was, typed)) { result == typed }
  }

  claim if succeeds { saves_only(old db, db, claimed, result, tx.user_id) }
  claim if succeeds { old db.trips.row(claimed) is not none }

  key = (season_id, Text(match_id), Text(club_id))
  saved = claim_to_change(db, access.viewer_in(db, tx), key)
  details = change.over(saved)
  save(edit db, tx, key, details, was: saved.spent)
  details
}

export mutation withdraw(edit db: State, edit tx: Tx, seen: Seen<Claim>) {
  spec claimed = (seen.value.season_id, Text(seen.value.match_id), Text(seen.value.club_id))
  claim if succeeds {
    db.trips.row(claimed) is none and db.trips.differs_only_at(old db.trips, claimed)
  }

  Claim { season_id, match_id, club_id, .. } = seen.value
  key = (season_id, Text(match_id), Text(club_id))
  seen.check_unchanged(Claim {
    ..seen.value,
    details: claim_to_change(db, access.viewer_in(db, tx), key),
  })

  db.trips.remove(key)
  add_to_history(edit db, tx, key, before: seen.value.details.spent, after: none)
}

fn why_not_claimable(fixture: Fixture, outcome: Outcome?, club_id: Str) -> Str? {
  if not fixture.has_club(club_id) { return "Your club isn't in this match." }
  if not fixture.is_away_for(club_id) { return "Your club was at home, so it had no journey." }
  known = try outcome
  if known is :called_off { return "This match was called off, so no trip to it counts." }
  if fixture.absent_id(known) == club_id { return "Your club didn't turn up for this match." }
  none
}

fn claim_to_change(db: State, viewer: Viewer, key: TripKey) -> Details {
  access.permit(viewer.claiming_refusal(key.2))
  _ = seasons.find_open(db, key.0)
  Details(viewer.read_trip(db, key) else fail calls.not_found("That claim has been withdrawn."))
}

fn save(edit db: State, tx: Tx, key: TripKey, details: Details, was: Cost?) {
  trip = Trip { spent: details.spent, note: details.note, by_id: tx.user_id }
  row = Private(key.2, trip)
  if db.trips.get(key) == row { return }
  db.trips.put(key, row)
  add_to_history(edit db, tx, key, before: was, after: details.spent)
}

fn add_to_history(edit db: State, tx: Tx, key: TripKey, before: Cost?, after: Cost?) {
  change = ClaimChange { by_id: tx.user_id, date: calendar.today(tx.now), before, after }
  db.history.insert((key.0, key.1, key.2, db.history.count_under(key)), Private(key.2, change))
}

// ## What the claims mean

// Whether the match is as the secretary saw it, in an open season, and the club has gone to it.
spec fn is_claimable(db: State, today: time.Date, shown: Match, club_id: Str) -> Bool {
  fixture = db.matches.row(shown.key()) else return false
  outcome = db.reports.row(shown.key())?.outcome
  db.seasons.row(shown.season_id) is some(season)
    and season.books is none
    and shown.details == matches.Details(fixture)
    and fixture.date <= today
    and fixture.is_away_for(club_id)
    and outcome != :called_off
    and outcome != (if club_id == fixture.home_id { Outcome.home_absent } else { :away_absent })
}

// Whether these details have been saved under `key`, and every other trip is as it was.
spec fn saves_only(
  before: State,
  after: State,
  key: TripKey,
  details: Details,
  by_id: Text,
) -> Bool {
  access.holds_trip(after, key, Trip { spent: details.spent, note: details.note, by_id })
    and after.trips.differs_only_at(before.trips, key)
}
