// What each club owes or is owed once a season has been closed, and what has been paid so far.
import time
import ../share/money { Jmd }

pub type Amount = Jmd where it > 0, "Enter an amount above 0."
pub type Reference = Text where it.char_count() <= 100, "Keep this to 100 characters."

// Money that has moved between a club and the pool, in the direction of the club's balance.
pub data Payment { id: Text, amount: Amount, date: time.Date, reference: Reference, by_id: Text }

// The club draws `balance` from the pool, or pays it in if it's below zero. It never pays or draws
// more than that.
pub data Due { club_id: Text, balance: Jmd, payments: List<Payment> = [] }
  where payments.sum(payment => payment.amount.units) <= balance.units.abs()

pub fn Due.pays_in(self) -> Bool { @balance < 0 }

pub fn Due.paid(self) -> Jmd { Jmd.units(@payments.sum(payment => payment.amount.units)) }

pub fn Due.left(self) -> Jmd { @balance.abs() - @paid() }

// The balances cancel out, and the pool never pays out money that it hasn't received.
pub data Books { closed_on: time.Date, dues: List<Due> }
  where dues.sum(due => due.balance.units) == 0 and dues.sum(cents_brought_in) >= 0

fn cents_brought_in(due: Due) -> Int {
  if due.pays_in() { due.paid().units } else { -due.paid().units }
}

// What the pool is holding.
pub fn Books.in_hand(self) -> Jmd {
  // The `where` above shares these helpers, so this says it without them.
  claim result.units == @dues.sum(due => if due.balance < 0 {
    due.payments.sum(it => it.amount.units)
  } else {
    -due.payments.sum(it => it.amount.units)
  })

  // Once every club has settled up, as much has been paid out as was paid in.
  claim if @dues.all(due => due.payments.sum(it => it.amount.units) == due.balance.units.abs()) {
    result == 0
  }

  Jmd.units(@dues.sum(cents_brought_in))
}

pub fn Books.has_payments(self) -> Bool {
  claim result == any due in @dues { due.payments.size > 0 }

  @dues.any(due => not due.payments.is_empty())
}

pub fn Books.balances(self) -> List<(Text, Jmd)> { @dues.map(due => (due.club_id, due.balance)) }

pub type Refusal = unknown | more_than_due(Jmd) | more_than_in_hand(Jmd)

pub fn Books.record(edit self, club_id: Str, take payment: Payment) {
  // It's accepted unless it's more than the club has left, or is a payout of more than is in hand.
  claim succeeds
    == ((old self).dues.first_where(it => it.club_id == club_id) is some(owed)
      and payment.amount.units + owed.payments.sum(it => it.amount.units)
        <= owed.balance.units.abs()
      and (owed.balance < 0 or payment.amount <= (old self).in_hand()))
  claim if succeeds {
    any i in 0..@dues.size {
      @dues[i].club_id == club_id and @dues[i].payments == (old self).dues[i].payments + [payment]
    }
  }

  at = @dues.find_where(due => due.club_id == club_id) else fail Refusal.unknown
  due = copy @dues[at]
  if payment.amount > due.left() { fail Refusal.more_than_due(due.left()) }
  if not due.pays_in() and payment.amount > @in_hand() {
    fail Refusal.more_than_in_hand(@in_hand())
  }

  @set_payments(at, due.payments + [payment])
}

// For a payment that was recorded by mistake. Returns it, and the due that had it.
pub fn Books.strike_out(edit self, payment_id: Str) -> (Payment, Due) {
  // It's accepted unless the pool has paid that money on.
  claim succeeds
    == ((old self).dues.first_where(due => due.payments.any(it => it.id == payment_id))
        is some(owed)
      and (owed.balance >= 0
        or cents_in(owed.payments) - cents_in(owed.payments.filter(it => it.id != payment_id))
          <= (old self).in_hand().units))

  // It takes that payment out of one club's list, and leaves the rest.
  claim if succeeds {
    result.0.id == payment_id and any i, was in (old self).dues {
      was == result.1
        and was.payments.has(result.0)
        and @dues[i].payments == was.payments.filter(it => it.id != payment_id)
    }
  }

  claim every i, was in (old self).dues {
    was.payments.all(it => it.id == payment_id or @dues[i].payments.has(it))
  }

  claim every i, now in @dues {
    every payment in now.payments {
      now.payments.count(it => it == payment)
        <= (old self).dues[i].payments.count(it => it == payment)
    }
  }

  at = @dues.find_where(due => due.payments.any(it => it.id == payment_id))
    else fail Refusal.unknown
  due = copy @dues[at]
  kept = due.payments.filter(it => it.id != payment_id)
  if due.pays_in() and due.paid().units - kept.sum(it => it.amount.units) > @in_hand().units {
    fail Refusal.more_than_in_hand(@in_hand())
  }

  @set_payments(at, kept)
  (due.payments.first_where(it => it.id == payment_id) else panic("it was just found"), due)
}

// Breaking a `where` panics, and a claim says nothing about a call that panics. So without these
// conditions, the claims above would hold even if their functions refused nothing.
fn Books.set_payments(edit self, at: Int, take payments: List<Payment>) {
  proved require 0 <= at < @dues.size
  proved require cents_in(payments) <= @dues[at].balance.units.abs()
  proved require @in_hand().units
    >= if @dues[at].balance < 0 {
      cents_in(@dues[at].payments) - cents_in(payments)
    } else {
      cents_in(payments) - cents_in(@dues[at].payments)
    }

  @dues[at] = Due { ..@dues[at], payments }
}

spec fn cents_in(payments: [Payment]) -> Int { payments.sum(it => it.amount.units) }
