// What the screens show of a season's pool.
import fields
import extra/text_order
import server/backend { Now, User }
import ../share/money { Jmd }
import ./access { Viewer }
import ./calendar
import ./loose_ends { LooseEnds, Reminder }
import ./payments { Position }
import ./pool { Account }
import ./seasons { Season }
import ./state { State }
import ./travel

// `per_match` is what the club's own trips come to, before the pool evens that out.
pub data ClubLine {
  key club_id: Text,
  club: Text,
  town: Text,
  played: Int,
  allowed: Jmd,
  per_match: Jmd?,
  share: Jmd,
  refunded: Jmd,
  charged: Jmd,
  balance: Jmd,
}

pub ClubLine is fields.Fields

// `appearances` counts each match that was played once for each of its two clubs. A club that has
// only payments has a position, but no line.
pub data Overview {
  season: Season,
  allowed: Jmd,
  appearances: Int,
  average: Jmd?,
  lines: List<ClubLine>,
  positions: List<Position>,
  own_club_id: Text?,
  reminders: List<Reminder>,
  loose_ends: LooseEnds?,  // for the treasurer
}

export query of_season(user: User, now: Now, db: State, season_id: Int) -> Overview {
  overview(db, access.viewer(db, user), now, season_id)
}

// Returns none if there's no season, or if this person is still waiting for a club.
export query of_latest(user: User, now: Now, db: State) -> Overview? {
  overview(db, try access.try_viewer(db, user), now, try db.seasons.all().keys().last())
}

pub fn overview(db: State, viewer: Viewer, now: Moment, season_id: Int) -> Overview {
  season = seasons.shown(db, season_id)
  (today, is_open) = (calendar.today(now), db.is_open(season_id))
  totals = travel.season_pool(db, season_id)
  var lines = totals.accounts.map(account => line_for(db, account))
  text_order.sort_by(edit lines, line => line.club)
  Overview {
    season,
    allowed: totals.allowed,
    appearances: totals.played,
    average: pool.per_match(totals.allowed, totals.played),
    lines,
    positions: payments.positions(db, season_id, travel.dues_of(totals)),
    own_club_id: viewer.club_id,
    reminders: if is_open { loose_ends.reminders(db, viewer, today, season_id) } else { [] },
    loose_ends: if is_open and viewer.is_treasurer {
      loose_ends.of_season(db, today, season_id)
    } else {
      none
    },
  }
}

fn line_for(db: State, account: Account) -> ClubLine {
  Account { club_id, tally, share, balance } = account
  ClubLine {
    club_id,
    club: db.club(club_id).name,
    town: db.club(club_id).town,
    played: tally.played,
    allowed: tally.allowed,
    per_match: pool.per_match(tally.allowed, tally.played),
    share,
    refunded: tally.refunded,
    charged: tally.charged,
    balance,
  }
}
