// Turns a season's results, fares and trips into its pool.
part proofs/travel

import ../share/money { Cost }
import ./access
import ./books { Due }
import ./pool { Entry, Pool, Tally }
import ./records { Fixture, Outcome }
import ./state { MatchRow, State }

// A match counts once it has a result, even if that's disputed. A trip that hasn't been claimed, or
// has no fare yet, counts at nothing.
pub fn season_pool(db: State, season_id: Int) -> Pool {
  spec games = db.matches_in(season_id)

  // Payments into the pool equal payments out.
  claim result.accounts.sum(account => account.balance.units) == 0

  // The average is of the trips to this season's matches that were played, and of nothing else.
  claim result.played == 2 * games.count(game => was_played(db, game))
  claim result.allowed.units == games.sum(game => shared_cents(db, game))

  // A club's account has its own matches, and a club that has no account has none that count.
  claim every account in result.accounts { is_tally_of(db, games, account.club_id, account.tally) }
  claim every club_id: Text {
    result.accounts.any(account => account.club_id == club_id)
      or is_tally_of(db, games, club_id, Tally {})
  }

  claim result.accounts.all_distinct(account => account.club_id)

  // Once it has settled up, a club bears the average for each match that it played, to within a
  // cent, and the journeys that it made others waste.
  claim every account in result.accounts {
    pool.is_fair(account.share.units, account.tally.played, result.allowed.units, result.played)
      and account.tally.allowed + account.tally.refunded - account.balance
        == account.share + account.tally.charged
  }

  // No club makes money out of the pool.
  claim every account in result.accounts {
    account.balance <= account.tally.allowed + account.tally.refunded
  }

  entries = db.matches_in(season_id).flat_map(game => entries_of(db, game))
  proof totals_are_gathered(db, games)
  prove every club_id: Text { has_all_of(db, games, club_id, entries) } by {
    tally_is_gathered(db, games, club_id)
  }

  pool.share_out(entries)
}

// The balances that the season closed with, or else those that it has so far.
pub fn dues_in(db: State, season_id: Int) -> List<Due> {
  claim result.sum(it => it.balance.units) == 0
  claim if db.seasons.row(season_id)?.books is some(closed) {
    result == closed.dues
  } else {
    result == dues_of(season_pool(db, season_id))
  }

  db.seasons.get(season_id)?.books?.dues else dues_of(season_pool(db, season_id))
}

pub fn dues_of(totals: Pool) -> List<Due> {
  claim result.size == totals.accounts.size and every i, account in totals.accounts {
    result[i].club_id == account.club_id and result[i].balance == account.balance
  }

  totals.accounts.map(it => Due { club_id: it.club_id, balance: it.balance })
}

// A payment never changes the average, a share or a balance, since no pool depends on the two
// tables that recording one or striking one out can edit.
pub proof fn payments_change_no_pool(a: State, b: State, season_id: Int) {
  require identical(b, State { ..a, seasons: b.seasons, struck_out: b.struck_out })
  claim if season_pool(a, season_id) returns x and season_pool(b, season_id) returns y {
    identical(x, y)
  }
}

pub fn entries_of(db: State, game: MatchRow) -> List<Entry> {
  claim result.count(entry => entry is :played(_, _)) == (if was_played(db, game) { 2 } else { 0 })
  claim result.sum(pool.shared_cents) == shared_cents(db, game)
  claim every club_id: Text {
    pool.played_by(club_id, result) == (if played_in(db, game, club_id) { 1 } else { 0 })
      and pool.allowed_to(club_id, result) == allowed_cents(db, game, club_id)
      and pool.refunded_to(club_id, result) == refunded_cents(db, game, club_id)
      and pool.charged_to(club_id, result) == charged_cents(db, game, club_id)
  }

  (key, fixture) = game
  report = db.reports.get(key) else return []
  home_cost = access.allowed_cost(db, (key.0, key.1, fixture.home_id)) else 0
  away_cost = access.allowed_cost(db, (key.0, key.1, fixture.away_id)) else 0
  entries_for(fixture, report.outcome, home_cost, away_cost)
}

fn entries_for(
  fixture: Fixture,
  outcome: Outcome,
  home_cost: Cost,
  away_cost: Cost,
) -> List<Entry> {
  // Only a match that was played goes into the average, and it does so once for each club.
  claim result.count(entry => entry is :played(_, _)) == (if outcome is :played { 2 } else { 0 })
  claim every id in fixture.club_ids() {
    result.any(entry => entry is :played(club_id, _) and club_id == id) == (outcome is :played)
  }

  // A wasted journey is charged to the club that stayed away, and repaid to the other.
  claim result.count(entry => entry is :wasted(_, _, _))
    == (if outcome is :home_absent | :away_absent { 1 } else { 0 })
  claim every entry in result {
    if entry is :wasted(club_id, absent_id, _) {
      fixture.absent_id(outcome) == absent_id and fixture.has_club(club_id) and club_id != absent_id
    }
  }

  // No club is credited with its opponent's journey.
  claim every entry in result {
    match entry {
      :played(club_id, cost) | :wasted(club_id, _, cost) =>
        cost == (if club_id == fixture.home_id { home_cost } else { away_cost })
    }
  }

  Fixture { home_id, away_id, .. } = fixture
  match outcome {
    :played => [:played(home_id, home_cost), :played(away_id, away_cost)]
    :home_absent => [:wasted(away_id, home_id, away_cost)]
    :away_absent => [:wasted(home_id, away_id, home_cost)]
    :called_off => []
  }
}

// ## What the claims mean
// These say what one match adds to the pool, from its saved result and trips.

spec fn was_played(db: State, game: MatchRow) -> Bool { db.reports.row(game.0)?.outcome == :played }

spec fn stayed_away(db: State, game: MatchRow, club_id: Text) -> Bool {
  outcome = db.reports.row(game.0)?.outcome
  (outcome == :home_absent and club_id == game.1.home_id)
    or (outcome == :away_absent and club_id == game.1.away_id)
}

spec fn trip_cents(db: State, game: MatchRow, club_id: Text) -> Int {
  access.allowed_cost(db, (game.0.0, game.0.1, club_id))?.units else 0
}

spec fn shared_cents(db: State, game: MatchRow) -> Int {
  opaque
  if not was_played(db, game) { return 0 }
  trip_cents(db, game, game.1.home_id) + trip_cents(db, game, game.1.away_id)
}

spec fn played_in(db: State, game: MatchRow, club_id: Text) -> Bool {
  was_played(db, game) and game.1.has_club(club_id)
}

spec fn allowed_cents(db: State, game: MatchRow, club_id: Text) -> Int {
  opaque
  if played_in(db, game, club_id) { trip_cents(db, game, club_id) } else { 0 }
}

spec fn refunded_cents(db: State, game: MatchRow, club_id: Text) -> Int {
  opaque
  was_let_down = game.1.has_club(club_id) and stayed_away(db, game, game.1.opponent_of(club_id))
  if was_let_down { trip_cents(db, game, club_id) } else { 0 }
}

spec fn charged_cents(db: State, game: MatchRow, club_id: Text) -> Int {
  opaque
  if stayed_away(db, game, club_id) { trip_cents(db, game, game.1.opponent_of(club_id)) } else { 0 }
}

pub spec fn net_cents(db: State, game: MatchRow, club_id: Text) -> Int {
  allowed_cents(db, game, club_id)
    + refunded_cents(db, game, club_id)
    - charged_cents(db, game, club_id)
}

spec fn is_tally_of(db: State, games: [MatchRow], club_id: Text, tally: Tally) -> Bool {
  tally.played == games.count(game => played_in(db, game, club_id))
    and tally.allowed.units == games.sum(game => allowed_cents(db, game, club_id))
    and tally.refunded.units == games.sum(game => refunded_cents(db, game, club_id))
    and tally.charged.units == games.sum(game => charged_cents(db, game, club_id))
}
