// How a number may be written, in a field or in a pasted list, and what a field tells someone who
// wrote it another way.
import unicode
import ./entries { Years }
import ./money { Amount, Dollars, Percent, Percentage }

// The mark of the person's language. A point is read in every language.
pub type DecimalMark = point | comma

pub data Notation<T> {
  read: fn(Str, DecimalMark) -> T?,
  keypad: Literal,
  advice: Literal,
  advice_for_comma: Literal? = none,
}

pub fn Notation.advice_for<T>(self, mark: DecimalMark) -> Literal {
  if mark == :comma and @advice_for_comma is some(advice) { advice } else { @advice }
}

pub const amounts = Notation<Amount> {
  read: read_amount,
  keypad: "decimal",
  advice: "Enter an amount such as 1,250.50, up to 999,999,999.99.",
  advice_for_comma: "Enter an amount such as 1250,50, up to 999999999,99.",
}

// A payment is held to what's due, which can be more than the largest amount.
pub const sums = Notation<Dollars> {
  read: read_dollars,
  keypad: "decimal",
  advice: "Enter an amount such as 1,250.50.",
  advice_for_comma: "Enter an amount such as 1250,50.",
}

pub const percentages = Notation<Percent> {
  read: read_percent,
  keypad: "decimal",
  advice: "Enter a percentage from 0 to 100 with up to two decimals, such as 12.5.",
}

pub const ages = Notation<Years> {
  read: read_years,
  keypad: "numeric",
  advice: "Enter whole years, from 0 to 999.",
}

fn read_amount(text: Str, mark: DecimalMark) -> Amount? { Amount.of(try read_dollars(text, mark)) }

// A field is typed by the person at this browser, so it takes their digits, their decimal mark and
// lakhs.
fn read_dollars(text: Str, mark: DecimalMark) -> Dollars? {
  dollars_in(respelled(text, mark), :thousands_or_lakhs)
}

// A list is someone else's, so it takes none of those, whatever the browser's language.
pub fn read_pasted_amount(text: Str) -> Amount? { Amount.of(try dollars_in(text, :thousands)) }

// Whether whoever wrote this may have meant one amount, even if it isn't one that a list takes.
pub fn looks_like_one_amount(text: Str) -> Bool {
  dollars_in(text, :loose_thousands) is some(sum) and Amount.of(sum) is not none
}

// Reads ASCII digits, which may have a dollar sign, commas and a point.
fn dollars_in(text: Str, grouping: Grouping) -> Dollars? {
  if text.has(',') and not grouping.allows_commas_in(text) { return none }
  digits = text.replace(",", "")
  number = without_dollar_sign(digits)
  if has_exponent(number) or decimals_in(number) > 2 { none } else { Dollars.read(number) }
}

// Where an amount may have commas, so that 12,50 isn't taken for 1,250. Lakhs are written as in
// 12,34,567. Loose thousands may have any first group, as 1234,567 and 0,200 do.
type Grouping = thousands | thousands_or_lakhs | loose_thousands

fn Grouping.allows_commas_in(self, text: Str) -> Bool {
  (whole, fraction) = unicode.trim(text).cut('.')
  if (fraction else "").has(',') { return false }

  groups = whole.split(',').list()
  middle = groups[1..groups.size - 1]
  if groups[groups.size - 1].size != 3 { return false }
  in_thousands = middle.all(group => group.size == 3)
  in_lakhs = middle.all(group => group.size == 2)
  match self {
    :thousands => is_first_group(groups[0]) and in_thousands
    :thousands_or_lakhs => is_first_group(groups[0]) and (in_thousands or in_lakhs)
    :loose_thousands => in_thousands
  }
}

// After any signs, it has one to three digits, and doesn't start with zero.
fn is_first_group(group: Str) -> Bool {
  signed = without_dollar_sign(group)
  digits = signed.strip_prefix("+") else signed
  1 <= digits.size <= 3 and digits.bytes.all(byte => byte.is_digit()) and digits[0] != '0'
}

fn without_dollar_sign(text: Str) -> Str {
  trimmed = unicode.trim(text)
  unicode.trim(trimmed.strip_prefix("$") else trimmed)
}

fn read_percent(text: Str, mark: DecimalMark) -> Percent? {
  number = respelled(unicode.trim(text).strip_suffix("%") else text, mark)
  if number.ends_with(".") or has_exponent(number) or decimals_in(number) > 2 { return none }
  Percent.of(try Percentage.read(number))
}

fn read_years(text: Str, mark: DecimalMark) -> Years? {
  Years.of(try respelled(text, mark).to_int())
}

// Gives a number ASCII digits and a point, whichever keyboard it came from.
fn respelled(text: Str, mark: DecimalMark) -> Text {
  var number = ""
  for char in unicode.trim(text).chars {
    if unicode.digit_value(char) is some(digit) {
      number.add("{digit}")
    } else if char is '．' | '٫' or (char == ',' and mark == :comma) {
      number.push('.')
    } else {
      number.push_char(char)
    }
  }

  number
}

// That's the only letter that a Decimal would read, as in 1e3.
fn has_exponent(number: Str) -> Bool { number.lower_ascii().has('e') }

// Zeros count, since whoever writes 1.000 may mean a thousand.
fn decimals_in(number: Str) -> Int {
  (_, fraction) = number.cut('.')
  unicode.split_prefix_where(fraction else "", unicode.is_digit).0.size
}
