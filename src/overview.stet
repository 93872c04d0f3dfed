// What the screens show of a season's pool.
import fields
import extra/text_order
import server/backend { Now, User }
import ../share/money { Jmd }
import ./access { Viewer }
import ./calendar
import ./loose_ends { ToDo }
import ./payments { Position }
import ./pool { Account }
import ./seasons { Season }
import ./state { State }
import ./travel

// `per_match` is what the club's own trips come to, before the pool evens that out.
pub data ClubLine {
  key club_id: Text,
  club: Text,
  town: Text,
  played: Int,
  allowed: Jmd,
  per_match: Jmd?,
  share: Jmd,
  refunded: Jmd,
  charged: Jmd,
  balance: Jmd,
}

pub ClubLine is fields.Fields

// `appearances` counts each match that was played once for each of its two clubs. A club that has
// only payments has a position, but no line.
pub data Overview {
  season: Season,
  allowed: Jmd,
  appearances: Int,
  average: Jmd?,
  lines: List<ClubLine>,
  positions: List<Position>,
  own_club_id: Text?,
}

// A season's own pool screen.
pub data PoolPage { overview: Overview, to_do: ToDo? }

export query of_season(user: User, now: Now, db: State, season_id: Int) -> PoolPage {
  viewer = access.viewer(db, user)
  PoolPage {
    overview: overview(db, viewer, season_id),
    to_do: loose_ends.to_do(db, viewer, calendar.today(now), season_id),
  }
}

// For the first screen, which gets every open season's to-do list from loose_ends.stet. Returns
// none if there's no season, or if this person is still waiting for a club.
export query of_latest(user: User, db: State) -> Overview? {
  overview(db, try access.try_viewer(db, user), try db.seasons.all().keys().last())
}

pub fn overview(db: State, viewer: Viewer, season_id: Int) -> Overview {
  season = seasons.shown(db, season_id)
  totals = travel.season_pool(db, season_id)
  var lines = totals.accounts.map(account => line_for(db, account))
  text_order.sort_by(edit lines, line => line.club)
  Overview {
    season,
    allowed: totals.allowed,
    appearances: totals.played,
    average: pool.per_match(totals.allowed, totals.played),
    lines,
    positions: payments.positions(db, season_id, travel.dues_of(totals)),
    own_club_id: viewer.club_id,
  }
}

fn line_for(db: State, account: Account) -> ClubLine {
  Account { club_id, tally, share, balance } = account
  ClubLine {
    club_id,
    club: db.club(club_id).name,
    town: db.club(club_id).town,
    played: tally.played,
    allowed: tally.allowed,
    per_match: pool.per_match(tally.allowed, tally.played),
    share,
    refunded: tally.refunded,
    charged: tally.charged,
    balance,
  }
}
