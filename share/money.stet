// Jamaican dollars, kept exactly to the cent.

pub type Jmd = Decimal(2)

// What one journey can cost. The limit is far above any bus hire on the island, and is only there
// to catch a slip of the finger.
pub type Cost = Jmd where 0 <= it <= 1_000_000, "Enter an amount from 0 to 1,000,000."

// Writes an amount as in "$12,500.00", with a minus sign if it's below zero.
pub fn dollars(amount: Jmd) -> Text {
  cents = amount.units.abs()
  sign = if amount < 0 { "−" } else { "" }
  "{sign}${(cents / 100).with_commas()}.{(cents % 100).zero_pad(2)}"
}

expect dollars(0) == "$0.00"
expect dollars(1_234_567.05) == "$1,234,567.05"
expect dollars(-0.5) == "−$0.50"

// Says which way a club's balance goes.
pub fn balance_text(balance: Jmd) -> Text {
  if balance == 0 { return "Even" }
  if balance > 0 { "Draws {dollars(balance)}" } else { "Pays {dollars(-balance)}" }
}
