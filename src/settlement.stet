// What the screens show of a season's payments, and of its closing.
import time
import extra/text_order
import server/backend { Now, User }
import ../share/money { Jmd }
import ./access { Viewer }
import ./account
import ./books { Payment }
import ./calendar
import ./closing { Proposal }
import ./loose_ends
import ./payments { Position }
import ./seasons { Season }
import ./state { State }
import ./travel

pub type Progress = open(Proposal) | closed(time.Date)

// `others` has the rest of the clubs, for a treasurer who may record a deposit. `held_ids` has
// those that can't draw until a result is agreed or decided.
pub data Ledger {
  today: time.Date,
  in_hand: Jmd,
  positions: List<Position>,
  others: List<Position>,
  held_ids: List<Text>,
}

pub data Movement {
  key id: Text,
  club: Text,
  is_in: Bool,
  amount: Jmd,
  date: time.Date,
  reference: Text,
  recorded_by: Text,
  strike: Strike? = none,
}

// Who struck a payment out, and when.
pub data Strike { by: Text, date: time.Date }

// `movements` has the newest first.
pub data Settlement {
  season: Season,
  progress: Progress,
  ledger: Ledger,
  movements: List<Movement>,
  may_edit: Bool,
}

export query of_season(user: User, now: Now, db: State, season_id: Int) -> Settlement {
  viewer = access.viewer(db, user)
  Settlement {
    season: seasons.shown(db, season_id),
    progress: match seasons.find(db, season_id).books {
      some(saved) => :closed(saved.closed_on)
      none => :open(closing.proposal(db, calendar.today(now), season_id))
    },
    ledger: ledger(db, viewer, calendar.today(now), season_id),
    movements: movements(db, season_id),
    may_edit: viewer.is_treasurer,
  }
}

pub fn ledger(db: State, viewer: Viewer, today: time.Date, season_id: Int) -> Ledger {
  // What the pool holds, plus what the clubs have left to pay, is what they have left to draw.
  claim result.in_hand.units + result.positions.sum(it => max(-it.left.units, 0))
    == result.positions.sum(it => max(it.left.units, 0))

  // No money is stranded in the pool once every club has settled up.
  claim if result.positions.all(it => it.left == 0) { result.in_hand == 0 }

  positions = payments.positions(db, season_id, travel.dues_in(db, season_id))
  contested = loose_ends.contested(db, today, season_id)
  takes_deposits = viewer.is_treasurer and db.is_open(season_id)
  Ledger {
    today,
    in_hand: books.in_hand(db.payments_in(season_id)),
    others: if takes_deposits { others(db, season_id, positions) } else { [] },
    held_ids: positions.map(it => it.club_id).filter(id => contested.any(it => it.1.has_club(id))),
    positions,
  }
}

fn others(db: State, season_id: Int, listed: [Position]) -> List<Position> {
  var rest = db.clubs.all()
    .keys()
    .filter(id => not listed.any(it => it.club_id == id))
    .map(id => payments.position(db, season_id, [], [], id))
  text_order.sort_by(edit rest, it => it.club)
  rest
}

fn movements(db: State, season_id: Int) -> List<Movement> {
  var all = db.payments_in(season_id).map(it => movement(db, it, db.club(it.club_id).name))
  for row in db.struck_out.all().under(season_id).values() {
    club = db.clubs.get(row.payment.club_id)?.name else row.club
    strike = Strike { by: account.name_of(db, row.by_id), date: row.date }
    all.push(Movement { ..movement(db, row.payment, club), strike })
  }

  all.sorted_by(it => (it.date, it.id[..])).reversed()
}

pub fn movement(db: State, payment: Payment, club: Str) -> Movement {
  Movement {
    id: payment.id,
    club,
    is_in: payment.is_in,
    amount: payment.amount,
    date: payment.date,
    reference: payment.reference,
    recorded_by: account.name_of(db, payment.by_id),
  }
}
