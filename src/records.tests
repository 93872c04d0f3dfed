test "a result that an earlier release saved keeps its dispute, and has no club to wait for" {
  (outcome, is_final) = (each(Outcome.all), each(true, false))
  upgraded = Report { outcome, by_id: "kim", is_final }
  expect Report.upgrade(ReportV1 { outcome, by_id: "kim", is_final }) == upgraded

  dispute = Dispute { by_id: "pat", reason: "No" }
  expect Report.upgrade(ReportV1 { outcome, by_id: "kim", is_final, dispute })
    == Report { ..upgraded, disputes: [dispute] }
}

const day = time.date(Moment.epoch())

fn old_payment(id: Str, amount: Amount) -> PaymentV1 {
  PaymentV1 { id, amount, date: day, reference: "Cheque", by_id: "tia" }
}

fn new_payment(id: Str, amount: Amount, club_id: Str, is_in: Bool) -> Payment {
  Payment { id, club_id, is_in, amount, date: day, reference: "Cheque", by_id: "tia" }
}

// Kingston has paid in its 9,000, and Portland has drawn 4,000 of it.
pub fn upgraded_season() -> Season {
  dues: List<DueV1> = [
    DueV1 { club_id: "kingston", balance: -9_000, payments: [old_payment("a", 9_000)] },
    DueV1 { club_id: "portland", balance: 9_000, payments: [old_payment("b", 4_000)] },
  ]
  Season.upgrade(SeasonV1 { name: "League", books: BooksV1 { closed_on: day, dues }, revision: 3 })
}

pub fn upgraded_strike(is_in: Bool) -> StruckOut {
  payment = old_payment("c", 1_000)
  StruckOut.upgrade(StruckOutV1 {
    payment,
    club_id: "portland",
    club: "Portland",
    is_in,
    by_id: "tom",
    date: day,
  })
}

test "payments that an earlier release saved keep their amounts and their directions" {
  dues: List<Due> = [
    Due { club_id: "kingston", balance: -9_000 },
    Due { club_id: "portland", balance: 9_000 },
  ]
  payments: List<Payment> = [
    new_payment("a", 9_000, "kingston", is_in: true),
    new_payment("b", 4_000, "portland", is_in: false),
  ]
  expect upgraded_season()
    == Season { name: "League", books: Books { closed_on: day, dues }, payments, revision: 3 }
  expect Season.upgrade(SeasonV1 { name: "Cup", revision: 2 })
    == Season { name: "Cup", revision: 2 }

  is_in = each(true, false)
  payment = new_payment("c", 1_000, "portland", is_in)
  expect upgraded_strike(is_in) == StruckOut { payment, club: "Portland", by_id: "tom", date: day }
}
