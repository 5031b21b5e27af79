import ./fixtures { Gap }

test "any amount is read with or without its sign, its commas and spaces" (
  amount: Amount,
  gaps: (Gap, Gap, Gap),
) {
  for digits in ["{amount}", "{amount}".with_commas(), "{amount}".without_trailing_zeros()] {
    for sign in ["", "$"] {
      expect read_amount("{gaps.0.text}{sign}{gaps.1.text}{digits}{gaps.2.text}", :point) == amount
    }
  }

  expect read_amount("${amount}".replace(".", ","), :comma) == amount
}

test "any percentage is read with or without its sign and spaces" (
  percent: Percent,
  gaps: (Gap, Gap, Gap),
) {
  for sign in ["", "%"] {
    expect read_percent("{gaps.0.text}{percent}{gaps.1.text}{sign}{gaps.2.text}", :point) == percent
  }

  expect read_percent("{percent}%".replace(".", ","), :comma) == percent
}

const pieces = ["0", "1", "25", "250", ",", ",000", ".", "-", "+", "e", " ", "x", "٣"]

type Piece = Int where 0 <= it < pieces.size

test "a sign makes no difference to what's read or refused" (
  drawn: List<Piece>,
  mark: DecimalMark,
) {
  text = drawn.map(piece => pieces[piece]).join("")
  expect read_amount("${text}", mark) == read_amount(text, mark)
  expect read_percent("{text}%", mark) == read_percent(text, mark)
}

test "no field takes a number that has a letter in it" (amount: Amount, mark: DecimalMark) {
  for digits in ["{amount}", "{amount}".with_commas(), "{amount.units % 100}"] {
    for text in ["e0", "E1", "e+1", "e-1", "x"].map(letters => "{digits}{letters}") {
      expect amounts.read(text, mark) is none and sums.read(text, mark) is none
      expect percentages.read(text, mark) is none and ages.read(text, mark) is none
    }
  }
}

test "an amount may be written in the rarer ways that a browser's number is" {
  written = ["+1,000", "-0", "007", ".5", "5.", "1,000.", "1,23,456", "１２．５", "٣٫٥"]
  expect written.map(text => read_amount(text, :point) else panic("{text} is refused"))
    == [1000, 0, 7, 0.5, 5, 1000, 123_456, 12.5, 3.5]
}

test "an amount that's malformed, unclear or out of range is refused, with or without a sign" {
  for text in [
    "", "-5", "lots", "1000000000", "1.000", "1.230", "1,000.000", "1.500e1", "12,50", "5,", ",123",
    "0,123", "1234,567", "1,234,56,789", "1.250,50", "-1,000", "1 250", "(5)", "5%", "5$", "$$5",
  ] {
    expect read_amount(text, :point) is none and read_amount("${text}", :point) is none
  }

  expect ["1,000", "1.000", "1,250.50", "1.250,50"].all(text => read_amount(text, :comma) is none)
}

test "a field, a list and a line's check for a cut amount differ only in digits and grouping" {
  for (text, in_field, in_list, is_like_one) in [
    ("$ 1,234,567.50", true, true, true),
    ("12,34,567", true, false, false),
    ("１２００", true, false, false),
    ("1234,567", false, false, true),
    ("0,200", false, false, true),
    ("12,50", false, false, false),
    ("1,000,000,000", false, false, false),
  ] {
    expect (read_amount(text, :point) is not none) == in_field
    expect (read_pasted_amount(text) is not none) == in_list
    expect looks_like_one_amount(text) == is_like_one
  }

  expect sums.read("-1,000", :point) is none
}

test "a percentage that's malformed or out of range is refused, with or without a sign" {
  for text in ["", "-5", "100.01", "12.345", "12.500", "12,5", "5.", "1e1", "$10", "%5", "5%%"] {
    expect read_percent(text, :point) is none and read_percent("{text}%", :point) is none
  }
}

test "an age is whole years, with no sign" {
  expect read_years(" 999 ", :point) == 999 and read_years("１２", :point) == 12
  expect ["", "-1", "1000", "1.5", "5.0", "$5", "5%"].all(text => read_years(text, :point) is none)
}
