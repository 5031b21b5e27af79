// People enter dollars, and all the arithmetic is in whole cents.

pub type Dollars = Decimal(2)

pub const largest_amount: Dollars = 999_999_999.99

pub type Amount = Dollars
  where 0 <= it <= largest_amount, "Enter an amount from 0 to 999,999,999.99."

pub type Cents = Int where it >= 0

// Age times a rate can pass 100, so that's a Percentage until it has been held to the maximum.
pub type Percentage = Decimal(2)
pub type Percent = Percentage where 0 <= it <= 100

// Wherever a percentage is shown, it's written as dollars are but with no trailing zeros.
pub Percentage is Shown {
  fn text(self) -> Text { Dollars.units(@units).text().without_trailing_zeros() }
}

// Writes a sum in full, as in "$1,250.00".
pub fn dollars(cents: Cents) -> Text {
  "${(cents / 100).with_commas()}.{(cents % 100).zero_pad(2)}"
}

// Leaves off ".00", as a policy does when it states a limit.
pub fn round_dollars(cents: Cents) -> Text {
  if cents % 100 == 0 { "${(cents / 100).with_commas()}" } else { dollars(cents) }
}

// Writes a sum that's taken away, as in "−$12.50".
pub fn minus_dollars(cents: Cents) -> Text {
  if cents == 0 { dollars(0) } else { "−{dollars(cents)}" }
}

expect dollars(123_456_705) == "$1,234,567.05"
expect round_dollars(150_000) == "$1,500" and round_dollars(150_010) == "$1,500.10"
expect minus_dollars(7) == "−$0.07" and minus_dollars(0) == "$0.00"
