type ClubNumber = Int where 0 <= it <= 4
type Cents = Int where 1 <= it <= 8
type Step = pay(ClubNumber, Cents, is_in: Bool, terms: Terms) | strike(u8) | turn_balances_round

// Clubs 0 and 1 pay in, and 2 and 3 draw out, unless `sign` is -1. Club 4 has no matches.
const cents_due = [-9, -4, 6, 7, 0]

fn dues(sign: Int = 1) -> List<Due> {
  List.filled_by(4, club => Due { club_id: "{club}", balance: Jmd.units(sign * cents_due[club]) })
}

fn payment(id: Str, club: Int, cents: Int, is_in: Bool) -> Payment {
  amount = Amount.of(Jmd.units(cents)) else panic("that's above zero")
  date = time.date(Moment.epoch())
  Payment { id, club_id: "{club}", is_in, amount, date, reference: "", by_id: "" }
}

// The model has each payment's id, its club and its cents, which are below zero for a payout.
fn cents_left(model: [(Text, Int, Int)], sign: Int, club: Int) -> Int {
  sign * cents_due[club] + model.filter(it => it.1 == club).sum(it => it.2)
}

test "the books take just the steps that leave them sound" (steps: List<Step>) {
  var payments = List<Payment>(), model = List<(Text, Int, Int)>(), sign = 1
  for number, step in steps {
    var next = copy model, is_allowed = true
    is_refused = match step {
      :pay(club, cents, is_in, terms) => {
        next.push(("{number}", club, if is_in { cents } else { -cents }))
        is_allowed = if is_in {
          terms is not :closed or cents_left(next, sign, club) <= 0
        } else {
          terms is not :on_hold and cents_left(next, sign, club) >= 0
        }

        record(edit payments, dues(sign), terms, payment("{number}", club, cents, is_in)) fails _
      }
      :strike(which) => {
        if next.is_empty() { continue }
        strike_out(edit payments, next.remove(Int(which) % next.size).0) fails _
      }
      :turn_balances_round => {
        sign = -sign
        false
      }
    }

    expect is_refused == not (is_allowed and next.sum(it => it.2) >= 0)
    if not is_refused { model = next }
    expect in_hand(payments).units == model.sum(it => it.2)
    expect payments == model.map(it => payment(it.0, it.1, it.2.abs(), is_in: it.2 > 0))
    for club in 0..=4 {
      expect left(dues(sign), payments, "{club}").units == cents_left(model, sign, club)
    }
  }
}

test "once every club has settled up, the pool is empty" {
  var payments = List<Payment>()
  for club in 0..4 {
    whole = payment("{club}", club, cents_due[club].abs(), is_in: club < 2)
    record(edit payments, dues(), :closed, whole)
  }

  expect in_hand(payments) == 0 and dues().all(due => left(dues(), payments, due.club_id) == 0)
}

test "a club or a payment that isn't in the books is refused" {
  var payments = List<Payment>()
  expect record(edit payments, dues(), :closed, payment("a", 9, 1, each(true, false))) fails e
    and e == :more_than_left(0)
  expect strike_out(edit payments, "a") fails Refusal.unknown
}

test "only a payment into an open season is limited to $1,000,000" {
  var payments = List<Payment>()
  (large, over) = (dues(100_000_000), payment("a", 0, 100_000_001, is_in: true))
  expect record(edit payments, large, :open, over) fails Refusal.more_than_on_account
  record(edit payments, large, :closed, over)
  record(edit payments, large, each(:open, :closed), payment("b", 2, 100_000_001, is_in: false))
  record(edit payments, large, :open, payment("c", 4, 100_000_000, is_in: true))
  expect in_hand(payments) == 1_000_000
}
