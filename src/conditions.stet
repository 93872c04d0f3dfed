// What `State.rules` and `State.invariants` ask of a change. Each looks at just the rows that
// differ between `before` and `after`.
import time
import server/private_rows { Private }
import ../share/money { Cost }
import ./books { Due, Payment }
import ./naming
import ./records { ClaimChange, Fixture, Report, Trip }
import ./state { MatchKey, MatchRow, State }
import ./travel

// ## Who may change what

pub fn sets_only_own_name(before: State, after: State, user_id: Str) -> Bool {
  after.names.all_changes(before.names, (id, _, _) => id == user_id)
}

// A season's row has its payments too.
pub fn leaves_treasurers_rows_alone(before: State, after: State) -> Bool {
  after.clubs.all_changes(before.clubs, (_, _, _) => false)
    and after.secretaries.all_changes(before.secretaries, (_, _, _) => false)
    and after.venues.all_changes(before.venues, (_, _, _) => false)
    and after.seasons.all_changes(before.seasons, (_, _, _) => false)
    and after.matches.all_changes(before.matches, (_, _, _) => false)
    and after.fares.all_changes(before.fares, (_, _, _) => false)
    and after.last_season_id == before.last_season_id
}

// Only the treasurer decides a result or clears one. Anything else is done as a club's secretary,
// in their own name: giving the first result, or answering one that isn't final.
pub fn only_reports_for(
  before: State,
  after: State,
  user_id: Str,
  club_id: Text?,
  is_treasurer: Bool,
) -> Bool {
  after.reports.all_changes(before.reports, (key, old_report, new_report) => {
    report = new_report else return is_treasurer
    if report.is_final { return is_treasurer }
    (some(fixture), some(own_id)) = (before.matches.get(key), club_id) else return false
    if not fixture.has_club(own_id) { return false }
    saved = old_report else {
      is_unanswered = report.agreed_by_id is none and report.disputes.is_empty()
      return report.by_id == user_id and report.club_id == own_id and is_unanswered
    }

    adds_agreement(saved, report, user_id, own_id)
      or adds_dispute(before, saved, report, user_id, own_id)
  })
}

// It takes another club and another person, since a secretary can be moved between clubs.
fn adds_agreement(saved: Report, report: Report, user_id: Str, club_id: Str) -> Bool {
  report == Report { ..saved, agreed_by_id: Text(user_id) }
    and saved.agreed_by_id is none
    and saved.club_id != club_id
    and saved.by_id != user_id
}

fn adds_dispute(db: State, saved: Report, report: Report, user_id: Str, club_id: Str) -> Bool {
  added = report.disputes.last() else return false
  report == Report { ..saved, disputes: saved.disputes + [added] }
    and added.by_id == user_id
    and added.club_id == club_id
    and saved.disputes.all(earlier => db.club_behind(earlier) != club_id)
}

pub fn only_claims_for(before: State, after: State, club_id: Text?) -> Bool {
  after.trips.all_changes(before.trips, (key, _, trip) => {
    club_id == key.2 and (trip is none or trip?.owner == key.2)
  })
}

// ## Claims, results and their matches

pub fn only_claims_for_journeys(before: State, after: State, today: time.Date) -> Bool {
  after.trips.all_changes(before.trips, (key, old_trip, _) => {
    if old_trip is not none { return true }
    fixture = after.matches.get((key.0, key.1)) else return false
    fixture.is_away_for(key.2) and fixture.date <= today
  })
}

pub fn only_reports_from_the_day(before: State, after: State, today: time.Date) -> Bool {
  after.reports.all_changes(before.reports, (key, old_report, new_report) => {
    (none, some(_), some(fixture)) =
      (old_report, new_report, after.matches.get(key)) else return true
    fixture.date <= today
  })
}

// Taking the records away in the same change doesn't get round this.
pub fn keeps_recorded_matches(before: State, after: State, today: time.Date) -> Bool {
  after.matches.all_changes(before.matches, (key, old_fixture, new_fixture) => {
    previous = old_fixture else return true
    has_claims = before.trips.count_under(key) > 0 or after.trips.count_under(key) > 0
    has_result = before.reports.has(key) or after.reports.has(key)
    if not has_claims and not has_result { return true }
    fixture = new_fixture else return false
    fixture.has_same_journeys(previous) and fixture.date <= today
  })
}

// A match that was listed twice could be claimed for twice. A double that an earlier release saved
// may stay as it's listed.
pub fn lists_matches_once(before: State, after: State) -> Bool {
  after.matches.all_changes(before.matches, (key, previous, changed) => {
    fixture = changed else return true
    stays_as_listed(previous, fixture) or is_alone_on_its_day(after, key, fixture)
  })
}

// Whether the match was there before, with the same day, clubs and division.
pub fn stays_as_listed(previous: Fixture?, fixture: Fixture) -> Bool {
  previous is some(saved) and are_twins(saved, fixture) and saved.division == fixture.division
}

fn is_alone_on_its_day(db: State, key: MatchKey, fixture: Fixture) -> Bool {
  claim result == has_no_twin(db, key, fixture)

  db.matches
    .all_with_key(it => it.date, fixture.date)
    .to_list()
    .all(((other_key, other)) => { other_key == key or not are_twins(fixture, other) })
}

// Whether no match in any season, but the one under `key`, is the same match as `fixture`.
pub spec fn has_no_twin(db: State, key: MatchKey, fixture: Fixture) -> Bool {
  every other_key: MatchKey {
    if db.matches.row(other_key) is some(other) and are_twins(fixture, other) { other_key == key }
  }
}

fn are_twins(a: Fixture, b: Fixture) -> Bool {
  a.date == b.date
    and ((a.home_id == b.home_id and a.away_id == b.away_id)
      or (a.home_id == b.away_id and a.away_id == b.home_id))
    and naming.key(a.division) == naming.key(b.division)
}

// ## Dates

// A row that an earlier release saved with another year can stay, so long as it's left as it is.
pub fn dates_within_the_century(before: State, after: State) -> Bool {
  after.matches.all_changes(before.matches, (_, _, changed) => {
    fixture = changed else return true
    2000 <= fixture.date.year <= 2099
  })
    and after.seasons.all_changes(before.seasons, (id, _, _) => {
      after.payments_in(id)
        .all(it => 2000 <= it.date.year <= 2099 or before.payments_in(id).has(it))
    })
}

// ## Claims' histories

pub fn traces_claims(before: State, after: State, user_id: Str, today: time.Date) -> Bool {
  has_every_change = after.trips.all_changes(before.trips, (key, old_trip, new_trip) => {
    next = (key.0, key.1, key.2, before.history.count_under(key))
    change = ClaimChange {
      by_id: user_id,
      date: today,
      before: spent(old_trip),
      after: spent(new_trip),
    }

    not before.history.has(next) and after.history.get(next) == Private(key.2, change)
  })

  has_no_others = after.history.all_changes(before.history, (key, old_entry, _) => {
    trip_key = (key.0, key.1, key.2)
    old_entry is not none
      or (key.3 == before.history.count_under(trip_key)
        and before.trips.get(trip_key) != after.trips.get(trip_key))
  })

  has_every_change and has_no_others
}

fn spent(row: Private<Trip>?) -> Cost? {
  claim (result is none) == (row is none)
  claim every trip: Trip {
    if row is some(saved) and saved == Private(saved.owner, trip) { result == trip.spent }
  }

  stored = try row
  stored.read(private_rows.read_as(stored.owner))?.spent
}

// The history is shown on the match, so it would otherwise be lost from sight.
pub fn keeps_clubs_with_history(before: State, after: State) -> Bool {
  after.matches.all_changes(before.matches, (key, old_fixture, new_fixture) => {
    previous = old_fixture else return true
    fixture = new_fixture else return after.history.count_under(key) == 0
    previous.club_ids()
      .all(club_id => fixture.has_club(club_id) or not after.has_history(key, club_id))
  })
}

// ## Closed seasons

// Nor can the change that closes a season edit its rows, or its balances would be out of date.
pub fn only_changes_open_seasons(before: State, after: State) -> Bool {
  after.matches.all_changes(before.matches, (key, _, _) => stays_open(before, after, key.0))
    and after.reports.all_changes(before.reports, (key, _, _) => stays_open(before, after, key.0))
    and after.fares.all_changes(before.fares, (key, _, _) => stays_open(before, after, key.0))
    and after.trips.all_changes(before.trips, (key, _, _) => stays_open(before, after, key.0))
}

fn stays_open(before: State, after: State, season_id: Int) -> Bool {
  before.is_open(season_id) and after.is_open(season_id)
}

pub fn closes_only_when_decided(before: State, after: State) -> Bool {
  after.seasons.all_changes(before.seasons, (id, old_season, new_season) => {
    (none, some(_)) = (old_season?.books, new_season?.books) else return true
    before.matches_in(id).all(game => is_decided(before, game))
  })
}

// Whether the match has a result that nobody disputes or has yet to agree to, and no trip that's
// waiting for a fare.
pub fn is_decided(db: State, game: MatchRow) -> Bool {
  (key, fixture) = game
  report = db.reports.get(key) else return false
  if is_contested(db, game) { return false }
  if report.outcome is :called_off { return true }
  fixture.club_ids().all(club_id => {
    has_travelled = fixture.is_away_for(club_id) and fixture.absent_id(report.outcome) != club_id
    has_claimed = has_travelled and db.trips.has((key.0, key.1, club_id))
    not has_claimed or db.fares.has((key.0, club_id, fixture.place_id()))
  })
}

// Whether the match has a result that's disputed, or that a club has yet to agree to.
pub fn is_contested(db: State, game: MatchRow) -> Bool {
  (key, fixture) = game
  report = db.reports.get(key) else return false
  needs_agreement = report.club_id is not none
    and report.outcome is not :played
    and fixture.absent_id(report.outcome) != report.club_id
  not report.disputes.is_empty() or (needs_agreement and report.agreed_by_id is none)
}

// By itself, a club's new result only decides a match if it was played, or if that club stayed
// away.
pub fn takes_no_club_at_its_word(before: State, after: State, club_id: Text?) -> Bool {
  after.reports.all_changes(before.reports, (key, old_report, new_report) => {
    (none, some(report), some(fixture)) =
      (old_report, new_report, after.matches.get(key)) else return true
    owns_up = club_id is not none and fixture.absent_id(report.outcome) == club_id
    report.is_final or report.outcome is :played or owns_up or not is_decided(after, (key, fixture))
  })
}

pub fn closes_at_the_pools_balances(before: State, after: State) -> Bool {
  after.seasons.all_changes(before.seasons, (id, old_season, new_season) => {
    (none, some(books)) = (old_season?.books, new_season?.books) else return true
    accounts = travel.season_pool(before, id).accounts
    books.dues.size == accounts.size
      and accounts.all(it => books.dues.has(Due { club_id: it.club_id, balance: it.balance }))
  })
}

pub fn keeps_balances(before: State, after: State) -> Bool {
  after.seasons.all_changes(before.seasons, (_, old_season, new_season) => {
    (some(closed), some(books)) = (old_season?.books, new_season?.books) else return true
    books == closed
  })
}

// ## Payments

pub fn switches_with_its_payments(before: State, after: State) -> Bool {
  after.seasons.all_changes(before.seasons, (id, _, _) => {
    before.is_open(id) == after.is_open(id) or after.payments_in(id) == before.payments_in(id)
  })
}

pub fn keeps_seasons_with_payments(before: State, after: State) -> Bool {
  after.seasons.all_changes(before.seasons, (id, _, new_season) => {
    new_season is not none
      or (before.payments_in(id).is_empty() and after.struck_out.count_under(id) == 0)
  })
}

// One change may record payments or strike some out, but not both, so it can't rewrite one. A
// payment only leaves its season by being kept as struck out.
pub fn only_records_or_strikes_out(
  before: State,
  after: State,
  user_id: Str,
  today: time.Date,
) -> Bool {
  after.seasons.all_changes(before.seasons, (id, _, _) => {
    (earlier, payments) = (before.payments_in(id), after.payments_in(id))
    extends(payments, earlier, user_id, today)
      or payments == earlier.filter(it => not is_newly_struck_out(before, after, (id, it.id)))
  })
}

// Whether `payments` is `earlier`, and then any that this person has recorded by today.
fn extends(payments: [Payment], earlier: [Payment], user_id: Str, today: time.Date) -> Bool {
  payments.size >= earlier.size
    and payments[..earlier.size] == earlier
    and payments[earlier.size..].all(it => it.by_id == user_id and it.date <= today)
}

fn is_newly_struck_out(before: State, after: State, key: (Int, Text)) -> Bool {
  after.struck_out.has(key) and not before.struck_out.has(key)
}

pub fn strikes_out_truly(before: State, after: State, user_id: Str, today: time.Date) -> Bool {
  after.struck_out.all_changes(before.struck_out, (key, old_row, new_row) => {
    (none, some(row)) = (old_row, new_row) else return true
    is_signed = row.payment.id == key.1 and row.by_id == user_id and row.date == today
    is_signed
      and before.payments_in(key.0).has(row.payment)
      and not after.payments_in(key.0).has(row.payment)
  })
}

// Each new payment is judged by those that were recorded before it.
pub fn pays_within_limits(before: State, after: State) -> Bool {
  after.seasons.all_changes(before.seasons, (id, _, _) => {
    payments = after.payments_in(id)
    every i in before.payments_in(id).size..payments.size {
      is_within_limits(before, id, payments[..i], payments[i])
    }
  })
}

fn is_within_limits(db: State, season_id: Int, earlier: [Payment], payment: Payment) -> Bool {
  Payment { club_id, is_in, amount, .. } = payment
  left = books.left(travel.dues_in(db, season_id), earlier, club_id)
  if not db.is_open(season_id) {
    return amount <= (if is_in { -left } else { left })
  }

  if is_in { return amount <= 1_000_000 }
  amount <= left
    and not db.matches_in(season_id)
      .any(game => game.1.has_club(club_id) and is_contested(db, game))
}

// A proof starts from any rows, so this lets off a pool that was already overdrawn. A start has no
// earlier rows, and so lets off none.
pub fn overdraws_no_pool(before: State, after: State) -> Bool {
  after.seasons.all_changes(before.seasons, (id, _, _) => {
    books.in_hand(after.payments_in(id)) >= 0 or books.in_hand(before.payments_in(id)) < 0
  })
}

// ## References
// A reference can be broken from either end, by saving one row or by removing the other.

pub fn matches_refer_to_rows(before: State, after: State) -> Bool {
  after.matches.all_changes(before.matches, (key, _, changed) => {
    fixture = changed else return true
    after.seasons.has(key.0)
      and after.clubs.has(fixture.home_id)
      and after.clubs.has(fixture.away_id)
      and (fixture.venue_id.map(id => after.venues.has(id)) else true)
  })
}

pub fn keeps_rows_with_matches(before: State, after: State) -> Bool {
  State { clubs, venues, seasons, matches, .. } = after
  keeps_clubs =
    clubs.all_changes(before.clubs, (id, _, _) => clubs.has(id) or not after.has_matches(id))
  keeps_venues =
    venues.all_changes(before.venues, (id, _, _) => venues.has(id) or not after.has_matches(id))
  keeps_seasons = seasons.all_changes(
    before.seasons,
    (id, _, _) => seasons.has(id) or matches.count_under(id) == 0,
  )
  keeps_clubs and keeps_venues and keeps_seasons
}

pub fn results_have_matches(before: State, after: State) -> Bool {
  State { matches, reports, .. } = after
  reports.all_changes(before.reports, (key, _, _) => matches.has(key) or not reports.has(key))
    and matches.all_changes(before.matches, (key, _, _) => matches.has(key) or not reports.has(key))
}

pub fn payments_have_clubs(before: State, after: State) -> Bool {
  State { clubs, seasons, .. } = after
  names_clubs = seasons.all_changes(before.seasons, (id, _, _) => {
    after.payments_in(id).all(it => clubs.has(it.club_id) or before.payments_in(id).has(it))
  })

  names_clubs
    and clubs.all_changes(before.clubs, (id, _, _) => clubs.has(id) or not after.has_payments(id))
}
