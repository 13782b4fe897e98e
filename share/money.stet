// Money, in exact dollars and cents.

pub type Usd = Decimal(2)

// A cost or a ceiling. The limit is far above any repair, and catches a slip of the finger.
pub type Amount = Usd where 0 <= it <= 100_000, "Enter an amount from $0 to $100,000."

// Writes an amount as in $1,250.00, the same way on the page, in a refusal and in an email.
pub fn dollars(amount: Usd) -> Text {
  cents = amount.units.abs()
  sign = if amount < 0 { "-" } else { "" }
  "{sign}${(cents / 100).with_commas()}.{(cents % 100).zero_pad(2)}"
}

expect dollars(0) == "$0.00"
expect dollars(0.05) == "$0.05"
expect dollars(1250.5) == "$1,250.50"
expect dollars(-0.75) == "-$0.75"
