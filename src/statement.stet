// One club's account for a season, match by match.
import fields
import time
import server/backend { Now, User }
import ../share/money { Jmd }
import ./access { Viewer }
import ./calendar
import ./clubs { Club }
import ./overview { ClubLine }
import ./records { Fixture }
import ./schedule { Stage }
import ./seasons { Season }
import ./settlement { Movement }
import ./sides { Status }
import ./state { MatchKey, State }
import ./travel

// `amount` is what the match adds to the club's account. That's below zero if the club stayed away
// and wasted its opponent's journey.
pub data Item {
  key match_id: Text,
  date: time.Date,
  opponent: Text,
  place: Text,
  division: Text,
  stage: Stage,
  status: Status,
  spent: Jmd?,
  fare: Jmd?,
  amount: Jmd?,
}

pub Item is fields.Fields

// `line` is none until one of the club's matches counts. `payments` has those that stand. The club
// has `left` to draw, or to pay if it's below zero.
pub data Statement {
  season: Season,
  club: Club,
  average: Jmd?,
  line: ClubLine?,
  payments: List<Movement>,
  left: Jmd,
  items: List<Item>,
  shows_spending: Bool,
}

export query of_club(user: User, now: Now, db: State, season_id: Int, club_id: Text) -> Statement {
  viewer = access.viewer(db, user)
  totals = overview.overview(db, viewer, season_id)
  items = items_of(db, viewer, calendar.today(now), season_id, club_id)
  Statement {
    season: totals.season,
    club: clubs.shown(db, club_id),
    average: totals.average,
    line: totals.lines.first_where(line => line.club_id == club_id),
    payments: payments_of(db, season_id, club_id),
    left: totals.positions.first_where(it => it.club_id == club_id)?.left else 0,
    items,
    shows_spending: viewer.sees_trips_of(club_id),
  }
}

// Oldest first.
pub fn payments_of(db: State, season_id: Int, club_id: Text) -> List<Movement> {
  db.payments_in(season_id)
    .filter(it => it.club_id == club_id)
    .map(it => settlement.movement(db, it, db.club(club_id).name))
    .sorted_by(it => it.date)
}

// In order of date.
pub fn items_of(
  db: State,
  viewer: Viewer,
  today: time.Date,
  season_id: Int,
  club_id: Text,
) -> List<Item> {
  db.matches_in(season_id)
    .filter(((_, fixture)) => fixture.has_club(club_id))
    .map(((key, fixture)) => item(db, viewer, today, key, fixture, club_id))
    .sorted_by(it => it.date)
}

pub fn item(
  db: State,
  viewer: Viewer,
  today: time.Date,
  key: MatchKey,
  fixture: Fixture,
  club_id: Text,
) -> Item {
  // A line shows just what its match adds to the club's account in the pool.
  claim if db.matches.row(key) == fixture
      and fixture.has_club(club_id)
      and has_no_home_trip(db, key, fixture) {
    (result.amount?.units else 0) == travel.net_cents(db, (key, fixture), club_id)
  }

  own = sides.side(db, viewer, today, key, fixture, club_id)
  theirs = sides.side(db, viewer, today, key, fixture, fixture.opponent_of(club_id))
  Item {
    match_id: key.1,
    date: fixture.date,
    opponent: theirs.club,
    place: db.place_name(fixture.place_id()),
    division: fixture.division,
    stage: schedule.stage_of(fixture, db.reports.get(key), today),
    status: own.status,
    spent: own.claimed?.details.spent,
    fare: own.fare,
    amount: if own.status is :absent {
      theirs.counts_at.map(cost => Jmd.units(-cost.units))
    } else {
      own.counts_at
    },
  }
}

// The store's rules refuse a claim by a club that's on its own court.
spec fn has_no_home_trip(db: State, key: MatchKey, fixture: Fixture) -> Bool {
  fixture.venue_id is not none or db.trips.row((key.0, key.1, fixture.home_id)) is none
}
