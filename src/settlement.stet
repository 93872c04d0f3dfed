// What the screens show of a season's closing, and of the payments that follow.
import time
import server/backend { Now, User }
import ../share/money { Jmd }
import ./access
import ./account
import ./books { Books }
import ./calendar
import ./closing { Proposal }
import ./payments { Position }
import ./seasons { Season }
import ./state { State }

pub type Progress = open(Proposal) | closed(Ledger)

// `positions` leaves out a club that neither pays nor draws. `movements` has the newest first.
pub data Ledger {
  closed_on: time.Date,
  today: time.Date,
  in_hand: Jmd,
  positions: List<Position>,
  movements: List<Movement>,
}

pub data Movement {
  key id: Text,
  club: Text,
  is_in: Bool,
  amount: Jmd,
  date: time.Date,
  reference: Text,
  recorded_by: Text,
}

pub data Settlement { season: Season, progress: Progress, may_edit: Bool }

export query of_season(user: User, now: Now, db: State, season_id: Int) -> Settlement {
  viewer = access.viewer(db, user)
  Settlement {
    season: seasons.shown(db, season_id),
    progress: match seasons.find(db, season_id).books {
      some(saved) => :closed(ledger(db, calendar.today(now), season_id, saved))
      none => :open(closing.proposal(db, calendar.today(now), season_id))
    },
    may_edit: viewer.is_treasurer,
  }
}

fn ledger(db: State, today: time.Date, season_id: Int, saved: Books) -> Ledger {
  var movements = List<Movement>()
  for due in saved.dues {
    for payment in due.payments {
      movements.push(Movement {
        id: payment.id,
        club: db.club(due.club_id).name,
        is_in: due.pays_in(),
        amount: payment.amount,
        date: payment.date,
        reference: payment.reference,
        recorded_by: account.name_of(db, payment.by_id),
      })
    }
  }

  Ledger {
    closed_on: saved.closed_on,
    today,
    in_hand: saved.in_hand(),
    positions: saved.dues
      .filter(due => due.balance != 0)
      .map(due => payments.position(db, season_id, due)),
    movements: movements.sorted_by(it => (it.date, it.id[..])).reversed(),
  }
}
