// What the screens show of a season's matches.
import time
import server/backend { Now, User }
import ./access
import ./calendar
import ./matches { Match }
import ./records { Fixture, Report }
import ./results { ResultPanel }
import ./seasons { Season }
import ./sides { Side }
import ./state { State }

pub type Stage =
  | upcoming
  | needs_result
  | needs_agreement
  | disputed
  | played
  | no_show
  | called_off

pub data Listed {
  key id: Text,
  date: time.Date,
  home: Text,
  away: Text,
  place: Text,
  division: Text,
  stage: Stage,
  is_unclaimed: Bool,
  is_mine: Bool,
}

pub data Schedule { season: Season, matches: List<Listed>, may_edit: Bool }

pub data MatchPage {
  season: Season,
  shown: Match,
  listed: Listed,
  result: ResultPanel,
  sides: List<Side>,
  may_edit: Bool,
}

// In order of date.
export query list(user: User, now: Now, db: State, season_id: Int) -> Schedule {
  viewer = access.viewer(db, user)
  today = calendar.today(now)
  all = db.matches_in(season_id).map(((key, fixture)) => listed(db, viewer, today, key, fixture))
  Schedule {
    season: seasons.shown(db, season_id),
    matches: all.sorted_by(it => it.date),
    may_edit: viewer.is_treasurer and db.is_open(season_id),
  }
}

export query one(user: User, now: Now, db: State, season_id: Int, id: Text) -> MatchPage {
  viewer = access.viewer(db, user)
  (shown, today) = (matches.shown(db, season_id, id), calendar.today(now))
  fixture = matches.find(db, season_id, id)
  MatchPage {
    season: seasons.shown(db, season_id),
    listed: listed(db, viewer, today, shown.key(), fixture),
    sides: fixture.club_ids()
      .map(club_id => sides.side(db, viewer, today, shown.key(), fixture, club_id)),
    result: results.panel(db, viewer, today, shown),
    may_edit: viewer.is_treasurer and db.is_open(season_id),
    shown,
  }
}

pub fn listed(
  db: State,
  viewer: access.Viewer,
  today: time.Date,
  key: (Int, Text),
  fixture: Fixture,
) -> Listed {
  Listed {
    id: key.1,
    date: fixture.date,
    home: db.club(fixture.home_id).name,
    away: db.club(fixture.away_id).name,
    place: db.place_name(fixture.place_id()),
    division: fixture.division,
    stage: stage_of(fixture, db.reports.get(key), today),
    is_unclaimed: fixture.club_ids()
      .any(id => sides.status_of(db, today, key, fixture, id) is :not_claimed),
    is_mine: viewer.plays_in(fixture),
  }
}

pub fn stage_of(fixture: Fixture, report: Report?, today: time.Date) -> Stage {
  saved = report else return if fixture.date > today { :upcoming } else { :needs_result }
  if not saved.disputes.is_empty() { return :disputed }
  if saved.awaited_id(fixture) is not none { return :needs_agreement }
  match saved.outcome {
    :played => :played
    :home_absent | :away_absent => :no_show
    :called_off => :called_off
  }
}
