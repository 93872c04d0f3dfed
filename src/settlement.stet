// What the screens show of a season's closing.
import time
import server/backend { Now, User }
import ./access
import ./calendar
import ./closing { Proposal }
import ./seasons { Season }
import ./state { State }

pub type Progress = open(Proposal) | closed(Ledger)

pub data Ledger { closed_on: time.Date }

pub data Settlement { season: Season, progress: Progress, may_edit: Bool }

export query of_season(user: User, now: Now, db: State, season_id: Int) -> Settlement {
  viewer = access.viewer(db, user)
  Settlement {
    season: seasons.shown(db, season_id),
    progress: match seasons.find(db, season_id).books {
      some(saved) => :closed(Ledger { closed_on: saved.closed_on })
      none => :open(closing.proposal(db, calendar.today(now), season_id))
    },
    may_edit: viewer.is_treasurer,
  }
}
