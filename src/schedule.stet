// What the screens show of a season's matches.
import fields
import time
import server/backend { Now, User }
import ./access
import ./calendar
import ./matches { Match }
import ./records { Fixture }
import ./seasons { Season }
import ./state { State }

pub type Stage = upcoming | needs_result

pub data Listed {
  key id: Text,
  date: time.Date,
  home: Text,
  away: Text,
  place: Text,
  division: Text,
  stage: Stage,
  is_mine: Bool,
}

pub Listed is fields.Fields

pub data Schedule { season: Season, matches: List<Listed>, may_edit: Bool }

pub data MatchPage { season: Season, shown: Match, listed: Listed, may_edit: Bool }

// In order of date.
export query list(user: User, now: Now, db: State, season_id: Int) -> Schedule {
  viewer = access.viewer(db, user)
  today = calendar.today(now)
  all = db.matches.all()
    .under(season_id)
    .map(row => listed(db, viewer, today, row.key(), row.value()))
  Schedule {
    season: seasons.shown(db, season_id),
    matches: all.sorted_by(it => it.date),
    may_edit: viewer.is_treasurer,
  }
}

export query one(user: User, now: Now, db: State, season_id: Int, id: Text) -> MatchPage {
  viewer = access.viewer(db, user)
  fixture = matches.find(db, season_id, id)
  MatchPage {
    season: seasons.shown(db, season_id),
    shown: matches.shown(db, season_id, id),
    listed: listed(db, viewer, calendar.today(now), (season_id, id), fixture),
    may_edit: viewer.is_treasurer,
  }
}

fn listed(
  db: State,
  viewer: access.Viewer,
  today: time.Date,
  key: (Int, Text),
  fixture: Fixture,
) -> Listed {
  Listed {
    id: key.1,
    date: fixture.date,
    home: db.club(fixture.home_id).name,
    away: db.club(fixture.away_id).name,
    place: db.place_name(fixture.place_id()),
    division: fixture.division,
    stage: if fixture.date > today { :upcoming } else { :needs_result },
    is_mine: viewer.club_id is some(club_id) and fixture.has_club(club_id),
  }
}
