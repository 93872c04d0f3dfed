// What each club owes or is owed, and the money that has moved between the clubs and the pool.
part proofs/books

import time
import ../share/money { Jmd }

pub type Amount = Jmd where it > 0, "Enter an amount above 0."
pub type Reference = Text where it.char_count() <= 100, "Keep this to 100 characters."

// It says which way the money went, since its club's balance may later go the other way.
pub data Payment {
  id: Text,
  club_id: Text,
  is_in: Bool,
  amount: Amount,
  date: time.Date,
  reference: Reference,
  by_id: Text,
}

// The club draws `balance` from the pool, or pays it in if it's below zero.
pub data Due { club_id: Text, balance: Jmd }

// The balances that a season closed with, which cancel out.
pub data Books { closed_on: time.Date, dues: List<Due> }
  where dues.sum(due => due.balance.units) == 0

pub fn balance(dues: [Due], club_id: Str) -> Jmd {
  Jmd.units(dues.sum(it => if it.club_id == club_id { it.balance.units } else { 0 }))
}

pub fn paid_in(payments: [Payment], club_id: Str) -> Jmd { moved(payments, club_id, is_in: true) }

pub fn drawn(payments: [Payment], club_id: Str) -> Jmd { moved(payments, club_id, is_in: false) }

fn moved(payments: [Payment], club_id: Str, is_in: Bool) -> Jmd {
  Jmd.units(payments.sum(it => if it.club_id == club_id and it.is_in == is_in {
    it.amount.units
  } else {
    0
  }))
}

// What the club has left to draw, or to pay if it's below zero.
pub fn left(dues: [Due], payments: [Payment], club_id: Str) -> Jmd {
  claim result.units == cents_left(dues, payments, club_id)

  balance(dues, club_id) + paid_in(payments, club_id) - drawn(payments, club_id)
}

// What the pool is holding.
pub fn in_hand(payments: [Payment]) -> Jmd {
  claim result.units
    == payments.sum(it => if it.is_in { it.amount.units } else { 0 })
      - payments.sum(it => if it.is_in { 0 } else { it.amount.units })

  Jmd.units(payments.sum(cents_brought_in))
}

fn cents_brought_in(payment: Payment) -> Int {
  if payment.is_in { payment.amount.units } else { -payment.amount.units }
}

// Each club that has a balance or a payment, once.
pub fn club_ids(dues: [Due], payments: [Payment]) -> List<Text> {
  claim result.all_distinct(id => id)
  claim every id: Text {
    result.has(id)
      == (dues.any(it => it.club_id == id and it.balance != 0)
        or payments.any(it => it.club_id == id))
  }

  // Between them, they account for all the money.
  claim result.sum(id => cents_left(dues, payments, id))
    == dues.sum(it => it.balance.units) + payments.sum(cents_brought_in)

  var ids = Set<Text>()
  for due in dues {
    if due.balance != 0 { ids.add(due.club_id) }
  }

  for payment in payments { ids.add(payment.club_id) }
  proof lefts_add_up(dues, payments, ids.keys())
  ids.keys()
}

// The most that a club can pay in at a time while its season is open.
pub const max_on_account: Jmd = 1_000_000

// A club is `on_hold` in an open season while one of its results is disputed or not yet agreed.
pub type Terms = open | on_hold | closed

pub type Refusal =
  | unknown
  | on_hold
  | more_than_on_account
  | more_than_left(Jmd)
  | more_than_in_hand(Jmd)

pub fn record(edit payments: List<Payment>, dues: [Due], terms: Terms, payment: Payment) {
  spec owed = left(dues, old payments, payment.club_id).units

  claim succeeds == match (payment.is_in, terms) {
    (true, :open | :on_hold) => payment.amount <= 1_000_000
    (true, :closed) => payment.amount.units <= -owed
    (false, :open | :closed) =>
      payment.amount.units <= owed and payment.amount <= in_hand(old payments)
    (false, :on_hold) => false
  }

  claim if succeeds { payments == old payments + [payment] } else { payments == old payments }

  if payment.is_in and terms is not :closed {
    if payment.amount > max_on_account { fail Refusal.more_than_on_account }
  } else {
    if terms is :on_hold { fail Refusal.on_hold }
    to_draw = left(dues, payments, payment.club_id)
    most = max(if payment.is_in { -to_draw } else { to_draw }, 0)
    if payment.amount > most { fail Refusal.more_than_left(most) }
  }

  if not payment.is_in and payment.amount > in_hand(payments) {
    fail Refusal.more_than_in_hand(in_hand(payments))
  }

  payments.push(payment)
}

// Takes out a payment that was recorded by mistake, and returns it.
pub fn strike_out(edit payments: List<Payment>, id: Str) -> Payment {
  // It's accepted unless the pool would then hold less than nothing.
  claim succeeds
    == ((old payments).any(it => it.id == id)
      and (old payments).filter(it => it.id != id).sum(cents_brought_in) >= 0)
  claim if succeeds {
    result.id == id
      and (old payments).has(result)
      and payments == (old payments).filter(it => it.id != id)
  } else {
    payments == old payments
  }

  wrong = copy (payments.first_where(it => it.id == id) else fail Refusal.unknown)
  kept = payments.filter(it => it.id != id)
  if in_hand(kept) < 0 { fail Refusal.more_than_in_hand(in_hand(payments)) }
  payments = kept
  wrong
}

// ## What the claims mean

// The club's balance, plus what it has paid in, less what it has drawn.
pub spec fn cents_left(dues: [Due], payments: [Payment], club_id: Str) -> Int {
  dues.sum(it => if it.club_id == club_id { it.balance.units } else { 0 })
    + payments.sum(it => if it.club_id == club_id { cents_brought_in(it) } else { 0 })
}
