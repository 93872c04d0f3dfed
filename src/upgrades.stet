// The rows that earlier releases saved, and how each becomes today's. records.tests tests them.
part of records

import server/store
import ../share/money { Jmd }
import ./books { Amount, Due, Reference }

// ## Before each club had its own dispute

data ReportV1 { outcome: Outcome, by_id: Text, is_final: Bool, dispute: Dispute? = none }
pub ReportV1 is store.Row

pub Report is store.Row {
  version = 2

  fn upgrade(take old: ReportV1) -> Report {
    disputes: List<Dispute> = if old.dispute is some(only) { [only] } else { [] }
    Report { outcome: old.outcome, by_id: old.by_id, is_final: old.is_final, disputes }
  }
}

// ## Before payments on account
// A payment was kept under its club's balance, and went the way that settled it.

data SeasonV1 { name: Name, books: BooksV1? = none, revision: Int = 0 }
pub SeasonV1 is store.Row

data BooksV1 { closed_on: time.Date, dues: List<DueV1> }
  where dues.sum(due => due.balance.units) == 0

data DueV1 { club_id: Text, balance: Jmd, payments: List<PaymentV1> = [] }
data PaymentV1 { id: Text, amount: Amount, date: time.Date, reference: Reference, by_id: Text }

fn PaymentV1.upgraded(self, club_id: Str, is_in: Bool) -> Payment {
  PaymentV1 { id, amount, date, reference, by_id } = self
  Payment { id, club_id, is_in, amount, date, reference, by_id }
}

pub Season is store.Row {
  version = 2

  fn upgrade(take old: SeasonV1) -> Season {
    Season {
      name: old.name,
      books: old.books.map(it => Books {
        closed_on: it.closed_on,
        dues: it.dues.map(due => Due { club_id: due.club_id, balance: due.balance }),
      }),
      payments: (old.books?.dues else []).flat_map(
        due => due.payments.map(it => it.upgraded(due.club_id, is_in: due.balance < 0))
      ),
      revision: old.revision,
    }
  }
}

data StruckOutV1 {
  payment: PaymentV1,
  club_id: Text,
  club: Name,
  is_in: Bool,
  by_id: Text,
  date: time.Date,
}

pub StruckOutV1 is store.Row

pub StruckOut is store.Row {
  version = 2

  fn upgrade(take old: StruckOutV1) -> StruckOut {
    payment = old.payment.upgraded(old.club_id, is_in: old.is_in)
    StruckOut { payment, club: old.club, by_id: old.by_id, date: old.date }
  }
}
