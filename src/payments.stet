// The treasurer's record of the money that moves once a season is closed.
import calls { Seen }
import fields
import time
import server/backend { Staff, Tx }
import ../share/money { Jmd, dollars }
import ./books { Amount, Due, Payment, Reference }
import ./calendar
import ./records { StruckOut }
import ./seasons
import ./state { State }

// How far a club has got. `due` and `left` are never below zero, whichever way the money goes.
pub data Position {
  season_id: Int,
  key club_id: Text,
  club: Text,
  pays_in: Bool,
  due: Jmd,
  paid: Jmd,
  left: Jmd,
}

pub Position is fields.Fields

pub fn position(db: State, season_id: Int, due: Due) -> Position {
  left = books.left([due], db.payments_in(season_id), due.club_id).abs()
  Position {
    season_id,
    club_id: due.club_id,
    club: db.club(due.club_id).name,
    pays_in: due.balance < 0,
    due: due.balance.abs(),
    paid: due.balance.abs() - left,
    left,
  }
}

// `seen` keeps two treasurers from each recording the same payment.
export mutation record(
  _: Staff,
  edit db: State,
  edit tx: Tx,
  seen: Seen<Position>,
  amount: Amount,
  date: time.Date,
  reference: Reference = "",
) {
  Position { season_id, club_id, .. } = seen.value
  var season = seasons.find(db, season_id)
  dues =
    season.books?.dues else fail calls.invalid("The season is open, so it can't have payments yet.")
  due = dues.first_where(it => it.club_id == club_id) else fail calls.not_found()
  seen.check_unchanged(
    position(db, season_id, due),
    message: "That club's payments have just changed. Have another look.",
  )
  if date > calendar.today(tx.now) {
    fail calls.invalid("Record a payment once it has been made.", field: "date")
  }

  is_in = due.balance < 0
  payment = Payment { id: tx.new_id(), club_id, is_in, amount, date, reference, by_id: tx.user_id }
  books.record(edit season.payments, dues, payment) catch refusal {
    fail match refusal {
      :more_than_left(left) =>
        calls.invalid("Only {dollars(left)} is left to settle.", field: "amount")
      :more_than_in_hand(held) =>
        calls.invalid("The pool only has {dollars(held)} in hand.", field: "amount")
      :unknown => calls.not_found()
    }
  }

  db.seasons.put(season_id, season)
}

// A payment is never edited, so its id is enough to say which was meant.
export mutation strike_out(
  _: Staff,
  edit db: State,
  edit tx: Tx,
  season_id: Int,
  payment_id: Text,
) {
  var season = seasons.find(db, season_id)
  payment = books.strike_out(edit season.payments, payment_id) catch refusal {
    if refusal is :unknown {
      fail calls.not_found("That payment has already been struck out.")
    }

    fail calls.invalid("The pool has already paid that money out. Strike out a payout first.")
  }

  club = db.club(payment.club_id).name
  row = StruckOut { payment, club, by_id: tx.user_id, date: calendar.today(tx.now) }
  db.struck_out.insert((season_id, payment_id), row)
  db.seasons.put(season_id, season)
}
