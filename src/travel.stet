// Turns a season's results, fares and trips into its pool.
import ../share/money { Cost }
import ./access
import ./pool { Entry, Pool }
import ./records { Fixture, Outcome }
import ./state { State }

// A match counts once it has a result, even if that's disputed. A trip that hasn't been claimed, or
// has no fare yet, counts at nothing.
pub fn season_pool(db: State, season_id: Int) -> Pool {
  var entries = List<Entry>()
  for (key, fixture) in db.matches.all().under(season_id).to_list() {
    report = db.reports.get(key) else continue
    home_cost = access.allowed_cost(db, (season_id, key.1, fixture.home_id)) else 0
    away_cost = access.allowed_cost(db, (season_id, key.1, fixture.away_id)) else 0
    entries.append(entries_for(fixture, report.outcome, home_cost, away_cost))
  }

  pool.share_out(entries)
}

fn entries_for(
  fixture: Fixture,
  outcome: Outcome,
  home_cost: Cost,
  away_cost: Cost,
) -> List<Entry> {
  // Only a match that was played goes into the average, and it does so once for each club.
  claim result.count(entry => entry is :played(_, _)) == (if outcome is :played { 2 } else { 0 })
  claim every id in fixture.club_ids() {
    result.any(entry => entry is :played(club_id, _) and club_id == id) == (outcome is :played)
  }

  // A wasted journey is charged to the club that stayed away, and repaid to the other.
  claim result.count(entry => entry is :wasted(_, _, _))
    == (if outcome is :home_absent | :away_absent { 1 } else { 0 })
  claim every entry in result {
    if entry is :wasted(club_id, absent_id, _) {
      fixture.absent_id(outcome) == absent_id and fixture.has_club(club_id) and club_id != absent_id
    }
  }

  // No club is credited with its opponent's journey.
  claim every entry in result {
    match entry {
      :played(club_id, cost) | :wasted(club_id, _, cost) =>
        cost == (if club_id == fixture.home_id { home_cost } else { away_cost })
    }
  }

  Fixture { home_id, away_id, .. } = fixture
  match outcome {
    :played => [:played(home_id, home_cost), :played(away_id, away_cost)]
    :home_absent => [:wasted(away_id, home_id, away_cost)]
    :away_absent => [:wasted(home_id, away_id, home_cost)]
    :called_off => []
  }
}
