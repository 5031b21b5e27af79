// Reads a claimant's list of items, as it's pasted from a spreadsheet or typed with commas.
import csv
import unicode
import ./entries { Loss, Years }
import ./notation { looks_like_one_amount, read_pasted_amount }

pub data ListedItem { name: Text, loss: Loss }
pub data ItemList { items: List<ListedItem> = [], problems: List<Text> = [] }

table Problem | message: Str {
  shape       | "needs a name, an amount and perhaps an age"
  amount      | "needs an amount such as 1250.50"
  age         | "needs its age in whole years"
  thousands   | "seems to have a comma in its amount, so take that out"
  split       | `has a comma between two digits. Put a comma and a space after the name, and no comma in the amount, as in "Ring, 3800"`
  heading     | "heads its third column with something other than Age"
  total       | "looks like a total, so take it out or rename it"
}

const amount_headings: List<Text> = ["amount", "claimed", "cost", "price", "value"]
const age_headings: List<Text> = ["", "age", "age (years)", "age in years", "years", "years old"]

pub fn read_item_list(text: Str) -> ItemList {
  // Each line that isn't blank is added or reported, but for at most one line of headings.
  spec filled = text.lines().count(line => not is_blank(line))
  claim filled - 1 <= result.items.size + result.problems.size <= filled
  claim every item in result.items { not is_total(item.name) }

  var list = ItemList {}
  lines = text.lines()
  first = lines.find_where(line => not is_blank(line))
  for index, line in lines {
    item = read_line(line, may_be_headings: first == index) catch problem {
      list.problems.push("Line {index + 1} {problem.message}.")
      continue
    }

    list.items.push(item else continue)
  }

  list
}

// Returns none for a blank line or a row of headings.
fn read_line(line: Str, may_be_headings: Bool) -> ListedItem? {
  cells = Cells.of(line)
  if cells.are_empty() { return none }
  if is_total(cells.name()) { fail Problem.total }
  if cells.texts.size < 2 { fail Problem.shape }
  if cells.separator == ',' { refuse_cut_amount(cells, line) }
  if cells.go_past_age() { fail Problem.shape }
  if may_be_headings and are_headings(cells, line) { none } else { item_in(cells) }
}

fn item_in(cells: Cells) -> ListedItem {
  name = cells.name()
  if name.is_empty() { fail Problem.shape }
  claimed = read_pasted_amount(cells.amount()) else fail Problem.amount
  age = read_age(cells.age()) else fail Problem.age
  ListedItem { name, loss: Loss { claimed, age } }
}

// Fails if they're headings, but the third column isn't of ages.
fn are_headings(cells: Cells, line: Str) -> Bool {
  if line.bytes.any(byte => byte.is_digit()) { return false }
  if not amount_headings.has(cells.amount().trim().lower_ascii()) { return false }
  if not age_headings.has(cells.age().trim().lower_ascii()) { fail Problem.heading }
  true
}

// No rule can know every total, so this one is simple enough to tell to whoever pastes a list.
fn is_total(name: Str) -> Bool {
  trimmed = unicode.trim(name)
  words = unicode.trim(trimmed.strip_suffix(":") else trimmed).lower_ascii()
  words.ends_with("total") or words.ends_with("totals")
}

// Where commas part the cells, an amount's own comma may have cut it in two. Its thousands would
// then go into the name, as in "Ring $3,800", or the rest of it become an age, as in "Ring, 3,800".
fn refuse_cut_amount(cells: Cells, line: Str) {
  if ends_between_digits(cells.texts[0], line) { fail Problem.split }
  if looks_like_one_amount("{cells.amount()},{cells.age()}") { fail Problem.thousands }
}

// Whether the comma after a line's first cell has a digit directly on each side. It's the first
// comma that the cell doesn't hold, since a cell in quotes may have its own.
fn ends_between_digits(first_cell: Str, line: Str) -> Bool {
  parts = line.split(',').list()
  at = first_cell.count(",")
  (_, digits_before) = unicode.split_suffix_where(parts[at], unicode.is_digit)
  (digits_after, _) = unicode.split_prefix_where(parts[at + 1], unicode.is_digit)
  not digits_before.is_empty() and not digits_after.is_empty()
}

fn is_blank(line: Str) -> Bool {
  Cells.of(line).are_empty() catch _ { false }
}

fn read_age(text: Str) -> Years? {
  if text.is_blank() { 0 } else { Years.of(try text.trim().to_int()) }
}

// One line, cut at its tabs if it has any, and else at its commas.
data Cells { separator: csv.Separator, texts: List<Text> }

fn Cells.of(line: Str) -> Cells {
  separator: csv.Separator = if line.has('\t') { '\t' } else { ',' }
  if line.is_blank() { return Cells { separator, texts: [] } }

  // A bare quote is usually inches, as in 65" television.
  repaired = csv.repair(line, separator, csv.Leniency { quotes: :allow_bare })
  rows = csv.rows(repaired, separator) catch _ { fail Problem.shape }
  [texts] = rows else fail Problem.shape
  Cells { separator, texts }
}

fn Cells.name(self) -> Str { unicode.trim(@texts.get(0) else "") }

fn Cells.amount(self) -> Str { @texts.get(1) else "" }

fn Cells.age(self) -> Str { @texts.get(2) else "" }

fn Cells.are_empty(self) -> Bool { @texts.all(is_empty) }

fn Cells.go_past_age(self) -> Bool { @texts.size > 3 and not @texts[3..].all(is_empty) }

fn is_empty(cell: Str) -> Bool { unicode.trim(cell).is_empty() }
