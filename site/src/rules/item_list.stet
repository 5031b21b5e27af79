// Reads a claimant's list of items, as it's pasted from a spreadsheet or typed with commas.
import csv
import unicode
import ./entries { Loss, Years }
import ./money { Amount }
import ./notation { dollars_in, without_dollar_sign }

pub data ListedItem { name: Text, loss: Loss }
pub data ItemList { items: List<ListedItem> = [], problems: List<Text> = [] }

table Problem | message: Str {
  shape       | "needs a name, an amount and perhaps an age"
  amount      | "needs an amount such as 1250.50"
  age         | "needs its age in whole years"
  thousands   | "seems to have a comma in its amount, so take that out"
  split       | `has a comma between two digits. Put a comma and a space after the name, and no comma in the amount, as in "Ring, 3800"`
  heading     | "heads its third column with something other than Age"
  total       | "looks like a total, so take it out or rename it"
}

const amount_headings: List<Text> = ["amount", "claimed", "cost", "price", "value"]
const age_headings: List<Text> = ["", "age", "age (years)", "age in years", "years", "years old"]

pub fn read_item_list(text: Str) -> ItemList {
  // Each line that isn't blank is added or reported, but for at most one line of headings.
  spec filled = text.lines().count(line => not is_blank(line))
  claim filled - 1 <= result.items.size + result.problems.size <= filled
  claim every item in result.items { not is_total(item.name) }

  var list = ItemList {}
  lines = text.lines()
  first = lines.find_where(line => not is_blank(line))
  for index, line in lines {
    item = read_line(line, may_be_headings: first == index) catch problem {
      list.problems.push("Line {index + 1} {problem.message}.")
      continue
    }

    list.items.push(item else continue)
  }

  list
}

// Returns none for a blank line or a row of headings.
fn read_line(line: Str, may_be_headings: Bool) -> ListedItem? {
  cells = cells_of(line)
  if cells.all(is_empty) { return none }

  name = unicode.trim(cells[0])
  if is_total(name) { fail Problem.total }

  amount = cells.get(1) else fail Problem.shape
  age = cells.get(2) else ""
  if not line.has('\t') and ends_between_digits(cells[0], line) { fail Problem.split }
  if not line.has('\t') and may_be_one_amount("{amount},{age}") { fail Problem.thousands }
  if cells.size > 3 and not cells[3..].all(is_empty) { fail Problem.shape }

  has_number = line.bytes.any(byte => byte.is_digit())
  if may_be_headings and amount_headings.has(amount.trim().lower_ascii()) and not has_number {
    if not age_headings.has(age.trim().lower_ascii()) { fail Problem.heading }
    return none
  }

  if name.is_empty() { fail Problem.shape }
  claimed = read_amount(amount) else fail Problem.amount
  years = read_age(age) else fail Problem.age
  ListedItem { name, loss: Loss { claimed, age: years } }
}

// No rule can know every total, so this one is simple enough to tell to whoever pastes a list.
fn is_total(name: Str) -> Bool {
  trimmed = unicode.trim(name)
  words = unicode.trim(trimmed.strip_suffix(":") else trimmed).lower_ascii()
  words.ends_with("total") or words.ends_with("totals")
}

// Whether the comma after a line's first cell has a digit directly on each side, as in Ring $3,800.
// It's the first comma that the cell doesn't hold, since a cell in quotes may have its own.
fn ends_between_digits(first_cell: Str, line: Str) -> Bool {
  parts = line.split(',').list()
  at = first_cell.count(",")
  (_, digits_before) = unicode.split_suffix_where(parts[at], unicode.is_digit)
  (digits_after, _) = unicode.split_prefix_where(parts[at + 1], unicode.is_digit)
  not digits_before.is_empty() and not digits_after.is_empty()
}

fn is_blank(line: Str) -> Bool {
  cells_of(line).all(is_empty) catch _ { false }
}

fn is_empty(cell: Str) -> Bool { unicode.trim(cell).is_empty() }

fn cells_of(line: Str) -> List<Text> {
  if line.is_blank() { return [] }
  separator: csv.Separator = if line.has('\t') { '\t' } else { ',' }

  // A bare quote is usually inches, as in 65" television.
  repaired = csv.repair(line, separator, csv.Leniency { quotes: :allow_bare })
  rows = csv.rows(repaired, separator) catch _ { fail Problem.shape }
  [cells] = rows else fail Problem.shape
  cells
}

// A comma has to mark thousands, so that 12,50 isn't taken for 1,250. Unlike a field's, it does so
// whatever the browser's language, since the list is someone else's.
fn read_amount(text: Str) -> Amount? {
  number = without_dollar_sign(text)
  if has_groups_of_three(number) { Amount.of(try dollars_in(number)) } else { none }
}

// Even one that starts wrongly, as 0,200 and 1234,567 do, is too like an amount to end in an age.
fn may_be_one_amount(text: Str) -> Bool {
  has_groups_of_three(unicode.trim(text)) and read_amount(text.replace(",", "")) is not none
}

fn has_groups_of_three(number: Str) -> Bool {
  (whole, fraction) = number.cut('.')
  whole.split(',').list()[1..].all(group => group.size == 3) and not (fraction else "").has(',')
}

fn read_age(text: Str) -> Years? {
  if text.is_blank() { 0 } else { Years.of(try text.trim().to_int()) }
}
