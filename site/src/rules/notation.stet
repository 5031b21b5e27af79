// How a number may be written in a field, and what to tell someone who wrote it another way.
import unicode
import ./entries { Years }
import ./money { Amount, Dollars, Percent, Percentage }

// The mark of the person's language. A point is read in every language.
pub type DecimalMark = point | comma

pub data Notation<T> {
  read: fn(Str, DecimalMark) -> T?,
  keypad: Literal,
  advice: Literal,
  advice_for_comma: Literal? = none,
}

pub fn Notation.advice_for<T>(self, mark: DecimalMark) -> Literal {
  if mark == :comma and @advice_for_comma is some(advice) { advice } else { @advice }
}

pub const amounts = Notation<Amount> {
  read: read_amount,
  keypad: "decimal",
  advice: "Enter an amount such as 1,250.50, up to 999,999,999.99.",
  advice_for_comma: "Enter an amount such as 1250,50, up to 999999999,99.",
}

// A payment is held to what's due, which can be more than the largest amount.
pub const sums = Notation<Dollars> {
  read: read_dollars,
  keypad: "decimal",
  advice: "Enter an amount such as 1,250.50.",
  advice_for_comma: "Enter an amount such as 1250,50.",
}

pub const percentages = Notation<Percent> {
  read: read_percent,
  keypad: "decimal",
  advice: "Enter a percentage from 0 to 100 with up to two decimals, such as 12.5.",
}

pub const ages = Notation<Years> {
  read: read_years,
  keypad: "numeric",
  advice: "Enter whole years, from 0 to 999.",
}

pub fn without_dollar_sign(text: Str) -> Str {
  trimmed = unicode.trim(text)
  unicode.trim(trimmed.strip_prefix("$") else trimmed)
}

fn read_amount(text: Str, mark: DecimalMark) -> Amount? { Amount.of(try read_dollars(text, mark)) }

fn read_dollars(text: Str, mark: DecimalMark) -> Dollars? {
  dollars_in(respelled(without_dollar_sign(text), mark))
}

// Reads a number that has ASCII digits, and perhaps commas and a point.
pub fn dollars_in(number: Str) -> Dollars? {
  if has_exponent(number) or decimals_in(number) > 2 { return none }
  Dollars.read(try without_commas(number))
}

fn read_percent(text: Str, mark: DecimalMark) -> Percent? {
  number = respelled(unicode.trim(text).strip_suffix("%") else text, mark)
  if number.ends_with(".") or has_exponent(number) or decimals_in(number) > 2 { return none }
  Percent.of(try Percentage.read(number))
}

fn read_years(text: Str, mark: DecimalMark) -> Years? {
  Years.of(try respelled(text, mark).to_int())
}

// Gives a number ASCII digits and a point, whichever keyboard it came from.
fn respelled(text: Str, mark: DecimalMark) -> Text {
  var number = ""
  for char in unicode.trim(text).chars {
    if unicode.digit_value(char) is some(digit) {
      number.add("{digit}")
    } else if char is '．' | '٫' or (char == ',' and mark == :comma) {
      number.push('.')
    } else {
      number.push_char(char)
    }
  }

  number
}

// Commas have to mark thousands, or lakhs as in 12,34,567, so that 12,50 isn't taken for 1,250.
fn without_commas(number: Str) -> Text? {
  if not number.has(',') { return number }

  unsigned = number.strip_prefix("+") else number
  (whole, rest) = unicode.split_prefix_where(unsigned, char => char is '0'..='9' | ',')
  if whole.starts_with("0") or rest.has(',') { return none }

  sizes = whole.split(',').list().map(group => group.size)
  middle = sizes[1..sizes.size - 1]
  is_even = middle.all(size => size == 3) or middle.all(size => size == 2)
  if 1 <= sizes[0] <= 3 and is_even and sizes.last() == 3 { number.replace(",", "") } else { none }
}

// That's the only letter that a Decimal would read, as in 1e3.
fn has_exponent(number: Str) -> Bool { number.lower_ascii().has('e') }

// Zeros count, since whoever writes 1.000 may mean a thousand.
fn decimals_in(number: Str) -> Int {
  (_, fraction) = number.cut('.')
  unicode.split_prefix_where(fraction else "", unicode.is_digit).0.size
}
