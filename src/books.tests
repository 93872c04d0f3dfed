type ClubNumber = Int where 0 <= it <= 3
type Cents = Int where 1 <= it <= 8
type Step = pay(ClubNumber, Cents) | strike(u8)

// Clubs 0 and 1 pay in, and the others draw out.
const cents_due = [-9, -4, 6, 7]

const dues =
  List.filled_by(4, club => Due { club_id: "{club}", balance: Jmd.units(cents_due[club]) })

fn payment(id: Str, club: Int, cents: Int) -> Payment {
  amount = Amount.of(Jmd.units(cents)) else panic("that's above zero")
  date = time.date(Moment.epoch())
  Payment { id, club_id: "{club}", is_in: club < 2, amount, date, reference: "", by_id: "" }
}

// Each payment is its id, its club and its cents.
fn is_sound(payments: [(Text, Int, Int)]) -> Bool {
  paid = List.filled_by(4, club => payments.filter(it => it.1 == club).sum(it => it.2))
  paid[0] <= 9
    and paid[1] <= 4
    and paid[2] <= 6
    and paid[3] <= 7
    and paid[0] + paid[1] >= paid[2] + paid[3]
}

test "the books take just the steps that leave them sound" (steps: List<Step>) {
  var payments = List<Payment>(), model = List<(Text, Int, Int)>()
  for number, step in steps {
    var next = copy model
    is_refused = match step {
      :pay(club, cents) => {
        next.push(("{number}", club, cents))
        record(edit payments, dues, payment("{number}", club, cents)) fails _
      }
      :strike(which) => {
        if next.is_empty() { continue }
        strike_out(edit payments, next.remove(Int(which) % next.size).0) fails _
      }
    }

    expect is_refused == not is_sound(next)
    if not is_refused { model = next }
    expect in_hand(payments).units == model.sum(it => if it.1 < 2 { it.2 } else { -it.2 })
    expect payments == model.map(it => payment(it.0, it.1, it.2))
  }
}

test "once every club has settled up, the pool is empty" {
  var payments = List<Payment>()
  for club in 0..4 {
    record(edit payments, dues, payment("{club}", club, cents_due[club].abs()))
  }

  expect in_hand(payments) == 0 and dues.all(due => left(dues, payments, due.club_id) == 0)
}

test "a club or a payment that isn't in the books is refused" {
  var payments = List<Payment>()
  expect record(edit payments, dues, payment("a", 9, 1)) fails e and e == :more_than_left(0)
  expect strike_out(edit payments, "a") fails Refusal.unknown
}
