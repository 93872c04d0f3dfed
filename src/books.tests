type ClubNumber = Int where 0 <= it <= 3
type Cents = Int where 1 <= it <= 8
type Step = pay(ClubNumber, Cents) | strike(u8)

// Clubs 0 and 1 pay in, and the others draw out.
const cents_due = [-9, -4, 6, 7]

fn new_books() -> Books {
  dues = List.filled_by(4, club => Due { club_id: "{club}", balance: Jmd.units(cents_due[club]) })
  Books { closed_on: time.date(Moment.epoch()), dues }
}

fn payment(id: Str, cents: Int) -> Payment {
  amount = Amount.of(Jmd.units(cents)) else panic("that's above zero")
  Payment { id, amount, date: time.date(Moment.epoch()), reference: "", by_id: "" }
}

// Each payment is its id, its club and its cents.
fn is_sound(payments: [(Text, Int, Int)]) -> Bool {
  paid = List.filled_by(4, club => payments.filter(it => it.1 == club).sum(it => it.2))
  paid[0] <= 9
    and paid[1] <= 4
    and paid[2] <= 6
    and paid[3] <= 7
    and paid[0] + paid[1] >= paid[2] + paid[3]
}

test "the books take just the steps that leave them sound" (steps: List<Step>) {
  var books = new_books(), model = List<(Text, Int, Int)>()
  for number, step in steps {
    var next = copy model
    is_refused = match step {
      :pay(club, cents) => {
        next.push(("{number}", club, cents))
        books.record("{club}", payment("{number}", cents)) fails _
      }
      :strike(which) => {
        if next.is_empty() { continue }
        books.strike_out(next.remove(Int(which) % next.size).0) fails _
      }
    }

    expect is_refused == not is_sound(next)
    if not is_refused { model = next }
    expect books.in_hand().units == model.sum(it => if it.1 < 2 { it.2 } else { -it.2 })
    expect books.balances() == new_books().balances()
  }
}

test "once every club has settled up, the pool is empty" {
  var books = new_books()
  for club in 0..4 {
    books.record("{club}", payment("{club}", cents_due[club].abs()))
  }

  expect books.in_hand() == 0 and books.dues.all(due => due.left() == 0)
}

test "a club or a payment that isn't in the books is refused" {
  var books = new_books()
  expect books.record("9", payment("a", 1)) fails Refusal.unknown
  expect books.strike_out("a") fails Refusal.unknown
}
