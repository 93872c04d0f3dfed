// The treasurer's record of the money that moves between the clubs and a season's pool.
import calls { Seen }
import fields
import time
import server/backend { Staff, Tx }
import ../share/money { Jmd, dollars }
import ./books { Amount, Due, Payment, Reference, Terms }
import ./calendar
import ./clubs
import ./conditions
import ./loose_ends
import ./records { StruckOut }
import ./seasons
import ./state { State }
import ./travel

// How far a club has got. It draws `balance` and `left`, or pays them if they're below zero.
pub data Position {
  season_id: Int,
  key club_id: Text,
  club: Text,
  balance: Jmd,
  paid_in: Jmd,
  drawn: Jmd,
  left: Jmd,
}

pub Position is fields.Fields

// Each club that has a balance or a payment that stands, with the lowest balance first.
pub fn positions(db: State, season_id: Int, dues: [Due]) -> List<Position> {
  claim result.sum(it => it.left.units)
    == dues.sum(it => it.balance.units) + books.in_hand(db.payments_in(season_id)).units

  payments = db.payments_in(season_id)
  books.club_ids(dues, payments)
    .map(club_id => position(db, season_id, dues, payments, club_id))
    .sorted_by(it => it.balance)
}

pub fn position(
  db: State,
  season_id: Int,
  dues: [Due],
  payments: [Payment],
  club_id: Str,
) -> Position {
  claim result.club_id == club_id and result.left.units == books.cents_left(dues, payments, club_id)
  claim result.left.units == result.balance.units + result.paid_in.units - result.drawn.units

  Position {
    season_id,
    club_id,
    club: db.club(club_id).name,
    balance: books.balance(dues, club_id),
    paid_in: books.paid_in(payments, club_id),
    drawn: books.drawn(payments, club_id),
    left: books.left(dues, payments, club_id),
  }
}

// `seen` keeps two treasurers from each recording the same payment.
export mutation record(
  _: Staff,
  edit db: State,
  edit tx: Tx,
  seen: Seen<Position>,
  is_in: Bool,
  amount: Amount,
  date: time.Date,
  reference: Reference = "",
) {
  // It's saved as it was sent, and nothing that a pool depends on changes.
  claim if succeeds {
    db.payments_in(seen.value.season_id).last() is some(saved)
      and db.payments_in(seen.value.season_id)
        == (old db).payments_in(seen.value.season_id) + [saved]
      and (saved.club_id, saved.is_in, saved.amount, saved.date)
        == (seen.value.club_id, is_in, amount, date)
  }

  claim identical(db, State { ..old db, seasons: db.seasons })

  Position { season_id, club_id, .. } = seen.value
  var season = seasons.find(db, season_id)
  dues = travel.dues_in(db, season_id)
  _ = clubs.find(db, club_id)
  seen.check_unchanged(
    position(db, season_id, dues, season.payments, club_id),
    message: "That club's balance or payments have just changed. Have another look.",
  )
  calendar.check_year(date)
  today = calendar.today(tx.now)
  if date > today {
    fail calls.invalid("Record a payment once it has been made.", field: "date")
  }

  payment = Payment { id: tx.new_id(), club_id, is_in, amount, date, reference, by_id: tx.user_id }
  terms = terms_for(db, today, season_id, club_id)
  books.record(edit season.payments, dues, terms, payment) catch refusal {
    fail match refusal {
      :on_hold => calls.invalid(
        "That club can't draw while one of its results is disputed or not yet agreed."
      )
      :more_than_on_account => calls.invalid(
        "A club can pay in up to {dollars(books.max_on_account)} at a time.",
        field: "amount",
      )
      :more_than_left(left) if left == 0 =>
        calls.invalid("That club has nothing left to {if is_in { "pay" } else { "draw" }}.")
      :more_than_left(left) =>
        calls.invalid("Only {dollars(left)} is left to settle.", field: "amount")
      :more_than_in_hand(held) =>
        calls.invalid("The pool only has {dollars(held)} in hand.", field: "amount")
      :unknown => calls.not_found()
    }
  }

  db.seasons.put(season_id, season)
}

fn terms_for(db: State, today: time.Date, season_id: Int, club_id: Str) -> Terms {
  // Only a club's own matches hold it up.
  claim (result is :closed) != db.is_open(season_id)
  claim if db.is_open(season_id) {
    (result is :on_hold) == db.matches_in(season_id)
      .any(it => it.1.has_club(club_id) and conditions.is_contested(db, it))
  }

  if not db.is_open(season_id) { return :closed }
  is_held = loose_ends.contested(db, today, season_id).any(game => game.1.has_club(club_id))
  if is_held { :on_hold } else { :open }
}

// A payment is never edited, so its id is enough to say which was meant.
export mutation strike_out(
  _: Staff,
  edit db: State,
  edit tx: Tx,
  season_id: Int,
  payment_id: Text,
) {
  claim identical(db, State { ..old db, seasons: db.seasons, struck_out: db.struck_out })

  var season = seasons.find(db, season_id)
  payment = books.strike_out(edit season.payments, payment_id) catch refusal {
    if refusal is :unknown {
      fail calls.not_found("That payment has already been struck out.")
    }

    fail calls.invalid("The pool has already paid that money out. Strike out a payout first.")
  }

  club = db.club(payment.club_id).name
  row = StruckOut { payment, club, by_id: tx.user_id, date: calendar.today(tx.now) }
  db.struck_out.insert((season_id, payment_id), row)
  db.seasons.put(season_id, season)
}
