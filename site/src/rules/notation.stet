// How a number may be written in a field, and what to tell someone who wrote it another way.
import unicode
import ./money { Percent, Percentage }

// The mark of the person's language. A point is read in every language.
pub type DecimalMark = point | comma

pub data Notation<T> { read: fn(Str, DecimalMark) -> T?, advice: Literal }

pub const percentage = Notation<Percent> {
  read: read_percent,
  advice: "Enter a percentage from 0 to 100 with up to two decimals, such as 12.5.",
}

pub fn without_dollar_sign(text: Str) -> Str {
  trimmed = unicode.trim(text)
  unicode.trim(trimmed.strip_prefix("$") else trimmed)
}

fn read_percent(text: Str, mark: DecimalMark) -> Percent? {
  number = respelled(text, mark)
  if number.ends_with(".") or number.lower_ascii().has('e') or decimals_in(number) > 2 {
    return none
  }

  Percent.of(try Percentage.read(number))
}

// Gives a number ASCII digits and a point, whichever keyboard it came from.
fn respelled(text: Str, mark: DecimalMark) -> Text {
  var number = ""
  for char in unicode.trim(text).chars {
    if unicode.digit_value(char) is some(digit) {
      number.add("{digit}")
    } else if char is '．' | '٫' or (char == ',' and mark == :comma) {
      number.push('.')
    } else {
      number.push_char(char)
    }
  }

  number
}

// Zeros count, since whoever writes 1.000 may mean a thousand.
fn decimals_in(number: Str) -> Int {
  (_, fraction) = number.cut('.')
  unicode.split_prefix_where(fraction else "", unicode.is_digit).0.size
}
