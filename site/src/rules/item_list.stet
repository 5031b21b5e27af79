// Reads a claimant's list of items, as it's pasted from a spreadsheet or typed with commas.
import csv
import unicode
import ./entries { Loss, Years }
import ./money { Amount, Dollars }

pub data ListedItem { name: Text, loss: Loss }
pub data ItemList { items: List<ListedItem> = [], problems: List<Text> = [] }

table Problem | message: Str {
  shape       | "needs a name, an amount and perhaps an age"
  amount      | "needs an amount such as 1250.50"
  age         | "needs its age in whole years"
  thousands   | "seems to have a comma in its amount, so take that out"
  heading     | "heads its third column with something other than Age"
  total       | "looks like a total, so take it out or rename it"
}

const amount_headings: List<Text> = ["amount", "claimed", "cost", "price", "value"]
const age_headings: List<Text> = ["", "age", "age (years)", "age in years", "years", "years old"]

pub fn read_item_list(text: Str) -> ItemList {
  claim every item in result.items { not is_total(item.name) }

  var list = ItemList {}
  lines = text.lines()
  first = lines.find_where(line => not line.is_blank())
  for index, line in lines {
    item = read_line(line, may_be_headings: first == index) catch problem {
      list.problems.push("Line {index + 1} {problem.message}.")
      continue
    }

    list.items.push(item else continue)
  }

  list
}

// Returns none for a blank line or a row of headings.
fn read_line(line: Str, may_be_headings: Bool) -> ListedItem? {
  if line.is_blank() { return none }
  cells = cells_of(line)
  name = unicode.trim(cells.first() else fail Problem.shape)
  if is_total(name) { fail Problem.total }

  amount = cells.get(1) else fail Problem.shape
  age = cells.get(2) else ""
  if not line.has('\t') and read_amount("{amount},{age}") is not none { fail Problem.thousands }
  if cells.size > 3 { fail Problem.shape }

  has_number = line.bytes.any(byte => byte.is_digit())
  if may_be_headings and amount_headings.has(amount.trim().lower_ascii()) and not has_number {
    if not age_headings.has(age.trim().lower_ascii()) { fail Problem.heading }
    return none
  }

  if name.is_empty() { fail Problem.shape }
  claimed = read_amount(amount) else fail Problem.amount
  years = read_age(age) else fail Problem.age
  ListedItem { name, loss: Loss { claimed, age: years } }
}

// No rule can know every total, so this one is simple enough to tell to whoever pastes a list.
fn is_total(name: Str) -> Bool {
  trimmed = unicode.trim(name)
  words = unicode.trim(trimmed.strip_suffix(":") else trimmed).lower_ascii()
  words.ends_with("total") or words.ends_with("totals")
}

fn cells_of(line: Str) -> List<Text> {
  separator: csv.Separator = if line.has('\t') { '\t' } else { ',' }

  // A bare quote is usually inches, as in 65" television.
  repaired = csv.repair(line, separator, csv.Leniency { quotes: :allow_bare })
  rows = csv.rows(repaired, separator) catch _ { fail Problem.shape }
  [cells] = rows else fail Problem.shape
  cells
}

// A comma has to mark thousands, so that 12,50 isn't taken for 1,250.
fn read_amount(text: Str) -> Amount? {
  number = text.trim().strip_prefix("$") else text.trim()
  (whole, fraction) = number.cut('.')
  groups = whole.split(',').list()
  if groups[1..].any(group => group.size != 3) or (fraction else "").has(',') { return none }
  Amount.of(try Dollars.read(number.replace(",", "")))
}

fn read_age(text: Str) -> Years? {
  if text.is_blank() { 0 } else { Years.of(try text.trim().to_int()) }
}
