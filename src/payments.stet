// The treasurer's record of the money that moves once a season is closed.
import calls { Seen }
import fields
import time
import server/backend { Staff, Tx }
import ../share/money { Jmd, dollars }
import ./books { Amount, Books, Due, Payment, Reference }
import ./calendar
import ./conditions
import ./records { StruckOut }
import ./seasons
import ./state { State }

// How far a club has got. `due` and `left` are never below zero, whichever way the money goes.
pub data Position {
  season_id: Int,
  key club_id: Text,
  club: Text,
  pays_in: Bool,
  due: Jmd,
  paid: Jmd,
  left: Jmd,
}

pub Position is fields.Fields

pub fn position(db: State, season_id: Int, due: Due) -> Position {
  Position {
    season_id,
    club_id: due.club_id,
    club: db.club(due.club_id).name,
    pays_in: due.pays_in(),
    due: due.balance.abs(),
    paid: due.paid(),
    left: due.left(),
  }
}

// `seen` keeps two treasurers from each recording the same payment.
export mutation record(
  _: Staff,
  edit db: State,
  edit tx: Tx,
  seen: Seen<Position>,
  amount: Amount,
  date: time.Date,
  reference: Reference = "",
) {
  Position { season_id, club_id, .. } = seen.value
  var ledger = find_books(db, season_id)
  due = ledger.dues.first_where(it => it.club_id == club_id) else fail calls.not_found()
  seen.check_unchanged(
    position(db, season_id, due),
    message: "That club's payments have just changed. Have another look.",
  )
  if date > calendar.today(tx.now) {
    fail calls.invalid("Record a payment once it has been made.", field: "date")
  }

  payment = Payment { id: tx.new_id(), amount, date, reference, by_id: tx.user_id }
  ledger.record(club_id, payment) catch refusal {
    fail match refusal {
      :more_than_due(left) =>
        calls.invalid("Only {dollars(left)} is left to settle.", field: "amount")
      :more_than_in_hand(held) =>
        calls.invalid("The pool only has {dollars(held)} in hand.", field: "amount")
      :unknown => calls.not_found()
    }
  }

  save(edit db, season_id, ledger)
}

// A payment is never edited, so its id is enough to say which was meant.
export mutation strike_out(
  _: Staff,
  edit db: State,
  edit tx: Tx,
  season_id: Int,
  payment_id: Text,
) {
  var ledger = find_books(db, season_id)
  spec closed = ledger
  (payment, due) = ledger.strike_out(payment_id) catch refusal {
    if refusal is :unknown {
      fail calls.not_found("That payment has already been struck out.")
    }

    fail calls.invalid("The pool has already paid that money out. Strike out a payout first.")
  }

  row = StruckOut {
    payment,
    club_id: due.club_id,
    club: db.club(due.club_id).name,
    is_in: due.pays_in(),
    by_id: tx.user_id,
    date: calendar.today(tx.now),
  }

  prove conditions.was_taken_out(row, closed, ledger)
  db.struck_out.insert((season_id, payment_id), row)
  save(edit db, season_id, ledger)
}

fn find_books(db: State, season_id: Int) -> Books {
  seasons.find(db, season_id).books
    else fail calls.invalid("The season is open, so it can't have payments yet.")
}

fn save(edit db: State, season_id: Int, take ledger: Books) {
  db.seasons.put(season_id, records.Season { ..seasons.find(db, season_id), books: ledger })
}
