// What has still to be recorded or decided before a season's pool is complete.
import time
import server/backend { Now, User }
import ./access { Viewer }
import ./calendar
import ./conditions
import ./schedule
import ./sides
import ./state { MatchRow, State }

// The first four count matches, and the others count trips.
pub data LooseEnds {
  upcoming: Size = 0,
  needs_result: Size = 0,
  needs_agreement: Size = 0,
  disputed: Size = 0,
  needs_fare: Size = 0,
  not_claimed: Size = 0,
}

pub fn of_season(db: State, today: time.Date, season_id: Int) -> LooseEnds {
  // These five are what stop a season from being closed.
  claim (result.upcoming
        + result.needs_result
        + result.needs_agreement
        + result.disputed
        + result.needs_fare
      == 0)
    == db.matches_in(season_id).all(game => conditions.is_decided(db, game))

  games = db.matches_in(season_id)
  stages = games.map(((key, fixture)) => schedule.stage_of(fixture, db.reports.get(key), today))
  hosts = games.map(((key, it)) => sides.status_of(db, today, key, it, it.home_id))
  visitors = games.map(((key, it)) => sides.status_of(db, today, key, it, it.away_id))
  prove every i, game in games {
    conditions.is_decided(db, game)
      == (stages[i] is :played | :no_show | :called_off
        and hosts[i] != :needs_fare
        and visitors[i] != :needs_fare)
  }

  LooseEnds {
    upcoming: stages.count(it => it is :upcoming),
    needs_result: stages.count(it => it is :needs_result),
    needs_agreement: stages.count(it => it is :needs_agreement),
    disputed: stages.count(it => it is :disputed),
    needs_fare: hosts.count(it => it is :needs_fare) + visitors.count(it => it is :needs_fare),
    not_claimed: hosts.count(it => it is :not_claimed) + visitors.count(it => it is :not_claimed),
  }
}

// The season's matches whose result is disputed, or is waiting for a club to agree.
pub fn contested(db: State, today: time.Date, season_id: Int) -> List<MatchRow> {
  db.matches_in(season_id).filter(((key, fixture)) => {
    schedule.stage_of(fixture, db.reports.get(key), today) is :disputed | :needs_agreement
  })
}

// A match that's waiting for a club's secretary.
pub data Reminder {
  key match_id: Text,
  date: time.Date,
  opponent: Text,
  needs_result: Bool,
  needs_answer: Bool,
  needs_claim: Bool,
}

// Oldest first.
pub fn reminders(db: State, viewer: Viewer, today: time.Date, season_id: Int) -> List<Reminder> {
  club_id = viewer.club_id else return []
  db.matches_in(season_id)
    .filter(((_, fixture)) => fixture.has_club(club_id))
    .map(((key, fixture)) => Reminder {
      match_id: key.1,
      date: fixture.date,
      opponent: db.club(fixture.opponent_of(club_id)).name,
      needs_result: fixture.date <= today and not db.reports.has(key),
      needs_answer: db.reports.get(key)?.awaited_id(fixture) == club_id,
      needs_claim: sides.status_of(db, today, key, fixture, club_id) is :not_claimed,
    })
    .filter(it => it.needs_result or it.needs_answer or it.needs_claim)
    .sorted_by(it => it.date)
}

// What's waiting for someone in one season. `loose_ends` is for the treasurer.
pub data ToDo {
  key season_id: Int,
  season: Text,
  reminders: List<Reminder>,
  loose_ends: LooseEnds?,
}

// For the first screen, with the oldest season first. Someone who is waiting for a club gets none.
export query of_open_seasons(user: User, now: Now, db: State) -> List<ToDo> {
  viewer = access.try_viewer(db, user) else return []
  db.seasons.all()
    .keys()
    .filter(id => db.is_open(id))
    .map(id => to_do(db, viewer, calendar.today(now), id))
}

pub fn to_do(db: State, viewer: Viewer, today: time.Date, season_id: Int) -> ToDo {
  ToDo {
    season_id,
    season: db.seasons.get(season_id)?.name else panic("the caller has found the season"),
    reminders: reminders(db, viewer, today, season_id),
    loose_ends: if viewer.is_treasurer { of_season(db, today, season_id) } else { none },
  }
}
