// What has still to be recorded or decided before a season's pool is complete, and whose job it is.
import time
import server/backend { Now, User }
import ./access { Viewer }
import ./calendar
import ./conditions
import ./records { Outcome }
import ./roles { Role }
import ./schedule
import ./sides
import ./state { MatchKey, MatchRow, State }

// The first four count matches, and the others count trips.
pub data LooseEnds {
  upcoming: Size = 0,
  needs_result: Size = 0,
  needs_agreement: Size = 0,
  disputed: Size = 0,
  needs_fare: Size = 0,
  not_claimed: Size = 0,
}

pub fn of_season(db: State, today: time.Date, season_id: Int) -> LooseEnds {
  // These five are what stop a season from being closed.
  claim (result.upcoming
        + result.needs_result
        + result.needs_agreement
        + result.disputed
        + result.needs_fare
      == 0)
    == db.matches_in(season_id).all(game => conditions.is_decided(db, game))

  games = db.matches_in(season_id)
  stages = games.map(((key, fixture)) => schedule.stage_of(fixture, db.reports.get(key), today))
  hosts = games.map(((key, it)) => sides.status_of(db, today, key, it, it.home_id))
  visitors = games.map(((key, it)) => sides.status_of(db, today, key, it, it.away_id))
  prove every i, game in games {
    conditions.is_decided(db, game)
      == (stages[i] is :played | :no_show | :called_off
        and hosts[i] != :needs_fare
        and visitors[i] != :needs_fare)
  }

  LooseEnds {
    upcoming: stages.count(it => it is :upcoming),
    needs_result: stages.count(it => it is :needs_result),
    needs_agreement: stages.count(it => it is :needs_agreement),
    disputed: stages.count(it => it is :disputed),
    needs_fare: hosts.count(it => it is :needs_fare) + visitors.count(it => it is :needs_fare),
    not_claimed: hosts.count(it => it is :not_claimed) + visitors.count(it => it is :not_claimed),
  }
}

// The season's matches whose result is disputed, or is waiting for a club to agree.
pub fn contested(db: State, today: time.Date, season_id: Int) -> List<MatchRow> {
  db.matches_in(season_id).filter(((key, fixture)) => {
    schedule.stage_of(fixture, db.reports.get(key), today) is :disputed | :needs_agreement
  })
}

// ## To-do lists

// A match that's waiting for a club's secretary.
pub data Job {
  key match_id: Text,
  date: time.Date,
  opponent: Text,
  needs_result: Bool,
  needs_answer: Bool,
  needs_claim: Bool,
}

// Oldest first.
pub fn jobs(db: State, viewer: Viewer, today: time.Date, season_id: Int) -> List<Job> {
  claim are_jobs_of(db, today, season_id, viewer.club_id, result)

  club_id = viewer.club_id else return []
  games = db.matches_in(season_id).filter(((_, fixture)) => fixture.has_club(club_id))
  all = games.map(((key, fixture)) => Job {
    match_id: key.1,
    date: fixture.date,
    opponent: db.club(fixture.opponent_of(club_id)).name,
    needs_result: fixture.date <= today and not db.reports.has(key),
    needs_answer: db.reports.get(key)?.awaited_id(fixture) == club_id,
    needs_claim: sides.status_of(db, today, key, fixture, club_id) is :not_claimed,
  })

  prove every i, game in games {
    all[i].match_id == game.0.1
      and (all[i].needs_result, all[i].needs_answer, all[i].needs_claim)
        == jobs_on(db, today, game.0, club_id)
  }

  prove every id: Text {
    if jobs_on(db, today, (season_id, id), club_id) != (false, false, false) {
      games.any(game => game.0.1 == id)
    }
  }

  prove games.all_distinct(game => game.0.1)
  prove all.all_distinct(it => it.match_id)
  all.filter(it => it.needs_result or it.needs_answer or it.needs_claim).sorted_by(it => it.date)
}

// What's waiting for someone in one season. `jobs` are their club's, and `loose_ends` are the
// treasurer's.
pub data ToDo { key season_id: Int, season: Text, jobs: List<Job>, loose_ends: LooseEnds? }

// Returns none unless the season is open.
pub fn to_do(db: State, viewer: Viewer, today: time.Date, season_id: Int) -> ToDo? {
  claim (result is not none) == (db.seasons.row(season_id) is some(season) and season.books is none)
  claim if result is some(it) {
    it.season_id == season_id
      and db.seasons.row(season_id)?.name == it.season
      and are_jobs_of(db, today, season_id, viewer.club_id, it.jobs)
      and (it.loose_ends is not none) == viewer.is_treasurer
  }

  if not db.is_open(season_id) { return none }
  ToDo {
    season_id,
    season: try db.seasons.read(season_id, season => Text(season.name)),
    jobs: jobs(db, viewer, today, season_id),
    loose_ends: if viewer.is_treasurer { of_season(db, today, season_id) } else { none },
  }
}

// For the first screen, with the oldest season first. Someone who is waiting for a club gets none.
export query of_open_seasons(user: User, now: Now, db: State) -> List<ToDo> {
  spec is_treasurer = user.role >= Role.treasurer.rank()
  spec club_id = db.secretaries.row(user.id)

  // Each open season is there once, under its name, and no closed one is.
  claim succeeds and result.all_distinct(it => it.season_id)
  claim succeeds and every it in result {
    db.seasons.row(it.season_id) is some(season)
      and season.books is none
      and season.name == it.season
  }

  claim succeeds and every id: Int {
    if db.seasons.row(id) is some(season)
        and season.books is none
        and (is_treasurer or club_id is not none) {
      result.any(it => it.season_id == id)
    }
  }

  claim succeeds and every it in result {
    are_jobs_of(db, calendar.today(now), it.season_id, club_id, it.jobs)
      and (it.loose_ends is not none) == is_treasurer
  }

  viewer = access.try_viewer(db, user) else return []
  db.seasons.all().keys().filter_map(id => to_do(db, viewer, calendar.today(now), id))
}

// ## What the claims mean

// Whether the list has each of the season's matches that's waiting for the club, once, with just
// what it's waiting for, and has no other.
spec fn are_jobs_of(
  db: State,
  today: time.Date,
  season_id: Int,
  club_id: Text?,
  listed: [Job],
) -> Bool {
  own_id = club_id else return listed.is_empty()
  listed.all_distinct(it => it.match_id)
    and listed.all(
      it => (it.needs_result, it.needs_answer, it.needs_claim)
        == jobs_on(db, today, (season_id, it.match_id), own_id)
    )
    and every id: Text {
      listed.any(it => it.match_id == id)
        == (jobs_on(db, today, (season_id, id), own_id) != (false, false, false))
    }
}

// Whether the match is waiting for the club to give a result, to answer one, and to claim.
spec fn jobs_on(db: State, today: time.Date, key: MatchKey, club_id: Text) -> (Bool, Bool, Bool) {
  fixture = db.matches.row(key) else return (false, false, false)
  if not fixture.has_club(club_id) { return (false, false, false) }
  report = db.reports.row(key)
  has_travelled = fixture.date <= today
    and fixture.is_away_for(club_id)
    and report?.outcome != :called_off
    and report?.outcome
      != (if club_id == fixture.home_id { Outcome.home_absent } else { :away_absent })
  (
    fixture.date <= today and report is none,
    report is some(saved) and saved.awaited_id(fixture) == club_id,
    has_travelled and db.trips.row((key.0, key.1, club_id)) is none,
  )
}
