// A season's fixtures: who plays whom, when and where. The treasurer keeps them.
import calls { Edit, Seen }
import time
import server/backend { Staff, Tx }
import ../share/dates
import ./calendar
import ./clubs
import ./conditions
import ./naming
import ./records { Division, Fixture }
import ./seasons
import ./state { MatchKey, State }
import ./venues

// With no venue, the match is on the home club's own court.
pub data Details {
  date: time.Date,
  home_id: Text,
  away_id: Text,
  venue_id: Text?,
  division: Division = "",
}

// What a person has in front of them when they decide something about a match.
pub data Match { season_id: Int, key id: Text, details: Details }

pub fn Match.key(self) -> (Int, Text) { (@season_id, @id) }

pub fn Details.new(fixture: Fixture) -> Details {
  Fixture { date, home_id, away_id, venue_id, division } = fixture
  Details { date, home_id, away_id, venue_id, division }
}

pub fn find(db: State, season_id: Int, id: Str) -> Fixture {
  db.matches.get((season_id, id)) else fail calls.not_found("That match has been removed.")
}

pub fn shown(db: State, season_id: Int, id: Str) -> Match {
  Match { season_id, id, details: Details(find(db, season_id, id)) }
}

// Refuses if its season is closed, or if the match has changed since this person saw it.
pub fn find_as_seen(db: State, seen: Seen<Match>) -> Fixture {
  Match { season_id, id, .. } = seen.value
  _ = seasons.find_open(db, season_id)
  seen.check_unchanged(shown(db, season_id, id))
  find(db, season_id, id)
}

// ## Adding, editing and removing

export mutation add(
  _: Staff,
  edit db: State,
  edit tx: Tx,
  season_id: Int,
  details: Details,
) -> Text {
  _ = seasons.find_open(db, season_id)
  id = tx.new_id()
  insert(edit db, season_id, id, details)
  id
}

pub fn insert(edit db: State, season_id: Int, id: Str, details: Details) {
  db.matches.insert((season_id, id), listable_fixture(db, (season_id, id), details))
}

export mutation update(
  _: Staff,
  edit db: State,
  edit tx: Tx,
  season_id: Int,
  id: Text,
  change: Edit<Details>,
) -> Details {
  _ = seasons.find_open(db, season_id)
  saved = find(db, season_id, id)
  details = change.over(Details(saved))
  changed = listable_fixture(db, (season_id, id), details)
  recorded = recorded_about(db, (season_id, id))
  if recorded.has_result or recorded.has_claim { check_is_correction(saved, changed, tx.now) }
  if recorded.has_history { check_keeps_claimants(db, (season_id, id), saved, changed) }
  db.matches.put((season_id, id), changed)
  details
}

export mutation remove(_: Staff, edit db: State, seen: Seen<Match>) {
  _ = find_as_seen(db, seen)
  recorded = recorded_about(db, seen.value.key())
  if recorded.has_claim or recorded.has_history {
    fail calls.invalid(
      "A club has claimed for this match, so it has to stay. Record it as called off instead."
    )
  }

  if recorded.has_result {
    fail calls.invalid("This match has a result. If that's wrong, clear it first.")
  }

  db.matches.remove(seen.value.key())
}

// For undoing a league that was drawn up wrongly. It needs no `Seen`, since all that can be lost is
// a fixture that nothing has been recorded about.
export mutation remove_unplayed(_: Staff, edit db: State, season_id: Int, ids: List<Text>) {
  _ = seasons.find_open(db, season_id)
  for id in ids {
    invariant every key: MatchKey {
      identical(db.matches.row(key), old db.matches.row(key))
        or (db.matches.row(key) is none
          and db.trips.count_under(key) == 0
          and db.history.count_under(key) == 0)
    }

    fixture = db.matches.get((season_id, id)) else continue
    name = "{db.club(fixture.home_id).name} v {db.club(fixture.away_id).name}"
    recorded = recorded_about(db, (season_id, id))
    if recorded.has_result or recorded.has_claim {
      fail calls.invalid("{name} has a result or a claim, so nothing was removed.")
    }

    if recorded.has_history {
      fail calls.invalid("{name} has a claim that was withdrawn, so nothing was removed.")
    }

    db.matches.remove((season_id, id))
  }
}

// ## What can be listed

// The fixture to save under `key`. This refuses a slip in the year, a club that plays itself, a
// club or a venue that doesn't exist, and a new double, in that order.
fn listable_fixture(db: State, key: MatchKey, details: Details) -> Fixture {
  claim if succeeds {
    conditions.has_no_twin(db, key, result)
      or conditions.stays_as_listed(db.matches.row(key), result)
  }

  Details { date, home_id, away_id, venue_id, division } = details
  calendar.check_year(date)
  if home_id == away_id {
    fail calls.invalid("A club can't play itself.", field: "away_id")
  }

  _ = (clubs.find(db, home_id), clubs.find(db, away_id))
  if venue_id is some(venue) { _ = venues.find(db, venue) }
  fixture = Fixture { date, home_id, away_id, venue_id, division }
  check_makes_no_double(db, key, fixture)
  fixture
}

// A match that was listed twice could be claimed for twice.
fn check_makes_no_double(db: State, key: MatchKey, fixture: Fixture) {
  if is_newly_listed(db, key, fixture) and is_listed_elsewhere(db, key, fixture) {
    pair = "{db.club(fixture.home_id).name} and {db.club(fixture.away_id).name}"
    fail calls.invalid(
      "{pair} already meet on {dates.day(fixture.date)}. If it's another match, give it a different division."
    )
  }
}

// An edit that keeps a match's day, its clubs and its division's spelling lists nothing new. So a
// double that an earlier release saved can still have its venue corrected.
fn is_newly_listed(db: State, key: MatchKey, fixture: Fixture) -> Bool {
  saved = db.matches.get(key) else return true
  saved.division != fixture.division or not is_same_match(saved, fixture)
}

// This looks in every season.
fn is_listed_elsewhere(db: State, key: MatchKey, fixture: Fixture) -> Bool {
  that_day = db.matches.all_with_key(it => it.date, fixture.date).to_list()
  that_day.any(((other_key, other)) => other_key != key and is_same_match(other, fixture))
}

// The store's rule has its own `are_twins`, so that one slip can't change both.
fn is_same_match(a: Fixture, b: Fixture) -> Bool {
  a.date == b.date
    and a.has_club(b.home_id)
    and a.has_club(b.away_id)
    and naming.key(a.division) == naming.key(b.division)
}

// ## What has been recorded

// A claim that's withdrawn leaves its history, and one that an earlier release saved may have none.
data Recorded { has_result: Bool, has_claim: Bool, has_history: Bool }

fn recorded_about(db: State, key: MatchKey) -> Recorded {
  Recorded {
    has_result: db.reports.has(key),
    has_claim: db.trips.count_under(key) > 0,
    has_history: db.history.count_under(key) > 0,
  }
}

// A result or a claim mustn't end up being about another match.
fn check_is_correction(saved: Fixture, changed: Fixture, now: Moment) {
  if not changed.has_same_journeys(saved) {
    fail calls.invalid(
      "This match has a result or a claim, so its clubs and its venue can't change."
    )
  }

  if changed.date > calendar.today(now) {
    fail calls.invalid(
      "This match has a result or a claim, so it can't be in the future.",
      field: "date",
    )
  }
}

// A club's history is shown on the match, so the club has to stay in it.
fn check_keeps_claimants(db: State, key: MatchKey, saved: Fixture, changed: Fixture) {
  for club_id in saved.club_ids() {
    if db.has_history(key, club_id) and not changed.has_club(club_id) {
      fail calls.invalid(
        "{db.club(club_id).name} has claimed for this match, so it has to stay in it."
      )
    }
  }
}
