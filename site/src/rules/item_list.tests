import ./fixtures { Gap }
import ./money { Amount, Dollars }

fn items_in(text: Str) -> List<Text> {
  list = read_item_list(text)
  list.items.map(item => "{item.name}|{item.loss.claimed}|{item.loss.age}") + list.problems
}

test "rows from a spreadsheet are read, without their headings" {
  expect items_in("Item\tValue\tAge\r\n65\" TV, black\t$1,599.99\t3\r\n\r\nCash\t80\t\r\n")
    == ["65\" TV, black|1599.99|3", "Cash|80.00|0"]
}

test "lines with commas are read" {
  expect items_in("Lamp, 45.5, 2\n\"Ring, gold\",\"1,200\"")
    == ["Lamp|45.50|2", "Ring, gold|1200.00|0"]
}

test "1,200 is never read as one dollar for a 200-year-old item" {
  line = each("Ring, 1,200", "Ring,$1,200.50,3", "Ring, $ 1,200 ", "Ring,1,200,,")
  expect items_in(line) == ["Line 1 seems to have a comma in its amount, so take that out."]
}

test "an amount that's malformed or out of range is reported" {
  amount = each(
    "",
    "-5",
    "12,50",
    "1.234",
    "1.2,5",
    "a lot",
    "1000000000",
    "$",
    "$$5",
    "$ $5",
    "$-5",
    "-$5",
    "5$",
    "5%",
    "$ 1 200",
    "$ - ",
    "$ (5.00)",
  )
  expect items_in("\nRing\t{amount}") == ["Line 2 needs an amount such as 1250.50."]
}

test "a third decimal is reported even if it's a zero, since 1.000 may mean a thousand" {
  line =
    each("Ring\t1.000", "Ring, $ 1.000 , 3", "Ring\t1,200.500\t3", "Ring,2.5000", "Ring,1.000,50")
  expect items_in(line) == ["Line 1 needs an amount such as 1250.50."]
}

test "a line with the wrong cells is reported" {
  line = each("Ring", ", 5", "Ring, 5, 2, gold", "\"Ring, 5")
  expect items_in(line) == ["Line 1 needs a name, an amount and perhaps an age."]
  expect items_in("Ring, 5, 1.5") == ["Line 1 needs its age in whole years."]
}

test "any text gives at most one item or problem for each line" (text: Text) {
  expect items_in(text).size <= text.lines().size
}

test "a line that only looks like headings is reported, and not dropped" {
  expect items_in("Lamp, 40\nWatch, value, 5000")
    == ["Lamp|40.00|0", "Line 2 needs an amount such as 1250.50."]
  expect items_in("Ring, cost, 1200") == ["Line 1 needs an amount such as 1250.50."]
}

test "a column that's headed as something else isn't taken for ages" {
  expect items_in("Item\tValue\tQuantity\nChair\t400\t6")
    .has("Line 1 heads its third column with something other than Age.")
}

table Cell | text: Str {
  blank    | ""
  name     | "Watch"
  value    | "Value"
  age      | "Age"
  quantity | "Quantity"
  number   | "12"
}

test "nothing is passed over but blank lines, and headings that say what's read" (
  rows: List<(Cell, Cell, Cell?)>,
) {
  lines = rows.map(((first, second, third)) => {
    "{first.text}\t{second.text}{third.map(cell => "\t{cell.text}") else ""}"
  })

  filled = rows.filter(((first, second, third)) => {
    (first, second, third else Cell.blank) != (Cell.blank, Cell.blank, Cell.blank)
  })

  has_headings =
    filled.first() is some((first, :value, none | some(:blank | :age))) and first != :number
  expect items_in(lines.join("\n")).size == filled.size - (if has_headings { 1 } else { 0 })
}

table Name | text: Str        | is_total: Bool {
  watch    | "Watch"          | false
  rower    | "Total Gym"      | false
  wreck    | "Car totaled"    | false
  colons   | "Total::"        | false
  total    | "total"          | true
  subtotal | "Subtotal"       | true
  grand    | "GRAND TOTAL:"   | true
  kitchen  | "Kitchen ToTaLs" | true
  spaced   | "Totals :"       | true
}

type Few = Int where 0 <= it <= 3

// A row is drawn by what it means, and then written out. One with no name has only empty cells.
data Row {
  name: Name?,
  claimed: Amount?,
  age: Years,
  gap: Gap,
  has_sign: Bool,
  has_tabs: Bool,
  empty_cells: Few,
}

fn Row.line(self) -> Text {
  gap = @gap.text
  separator = if @has_tabs { "\t" } else { "," }
  padding = "{separator}{gap}".repeat(@empty_cells)
  name = @name else return "{gap}{padding}"

  sign = if @has_sign { "{gap}$" } else { "" }
  digits = @claimed.map(it => "{it}") else "lots"
  number = if @has_tabs { digits.with_commas() } else { digits }
  "{gap}{name.text}{gap}{separator}{sign}{gap}{number}{gap}{separator} {@age}{padding}"
}

test "each row is added as it's meant, reported or blank, and every total is reported" (
  rows: List<Row>,
) {
  var expected = ItemList {}
  for index, row in rows {
    name = row.name else continue
    if name.is_total {
      expected.problems.push("Line {index + 1} looks like a total, so take it out or rename it.")
    } else if row.claimed is some(claimed) {
      expected.items.push(ListedItem { name: name.text, loss: Loss { claimed, age: row.age } })
    } else {
      expected.problems.push("Line {index + 1} needs an amount such as 1250.50.")
    }
  }

  expect read_item_list(rows.map(row => row.line()).join("\n")) == expected
}

test "headings may come after empty rows, and have empty cells" {
  expect items_in(",,\n\"\",\"\"\n\"\"\nItem,Value,Age,,\nLamp,300") == ["Lamp|300.00|0"]
}

test "an empty cell hides nothing that comes after it" {
  line = each("Sofa,1200,3,,oak", ",,,oak", "\t\t3\t")
  expect items_in(line) == ["Line 1 needs a name, an amount and perhaps an age."]
}

const split_advice = `has a comma between two digits. Put a comma and a space after the name, and no comma in the amount, as in "Ring, 3800".`

test "a line whose name would end at a comma between two digits is reported" {
  line = each("Television - $1,599.99", "Laptop: 2,499, 2", "Sofa;1200,50", "iPhone 13,800")
  expect items_in(line) == ["Line 1 {split_advice}"]
}

test "a space, quotes or a tab set a name apart from its amount" {
  line = each("iPhone 13, 800", `"iPhone 13",800`, "iPhone 13\t800")
  expect items_in(line) == ["iPhone 13|800.00|0"]
  expect items_in("Sofa,450,2\nRing,\"$3,800\"\nRing $3, 800")
    == ["Sofa|450.00|2", "Ring|3800.00|0", "Ring $3|800.00|0"]
}

table Written | text: Str        | cell: Str      | ends_in_digit: Bool {
  plain       | "Sofa"           | "Sofa"         | false
  numbered    | "iPhone 13"      | "iPhone 13"    | true
  inches      | `65" TV 4`       | `65" TV 4`     | true
  wide_digit  | "Ring ３"        | "Ring ３"      | true
  spaced      | "iPhone 13 "     | "iPhone 13"    | false
  quoted      | `"iPhone 13"`    | "iPhone 13"    | false
  with_commas | `"1,000 CDs, 2"` | "1,000 CDs, 2" | false
}

table Opening | before: Str | after: Str {
  bare        | ""          | ""
  spaced      | " "         | ""
  sign        | "$"         | ""
  quoted      | `"`         | `"`
}

test "a name and its amount are read as they're meant, unless only a comma parts two digits" (
  amount: Amount,
) {
  for name in Written.all {
    for opening in Opening.all {
      for separator in [",", "\t"] {
        is_unclear = separator == "," and name.ends_in_digit and opening == :bare
        expect items_in("{name.text}{separator}{opening.before}{amount}{opening.after}")
          == [if is_unclear { "Line 1 {split_advice}" } else { "{name.cell}|{amount}|0" }]
      }
    }
  }
}

test "no part of an amount is taken into a name, whatever stands between them" (
  amount: Amount,
  age: Years,
) {
  digits = "{amount}".with_commas()
  for name in Written.all {
    for between in ["", " ", " $", ": ", " - $", ";"] {
      line = "{name.text}{between}{digits}"
      expect read_item_list(line).items.is_empty()
      expect read_item_list("\u{feff}{line}").items.is_empty()
      if amount >= 1000 { expect read_item_list("{line}, {age}").items.is_empty() }
    }
  }
}

test "an amount with a letter, or a first group that isn't one, is reported" {
  line = each("Sofa\t,200", "Sofa\t0,200", "Sofa\t1234,567", "Sofa\t1e3", "Sofa, 1E3")
  expect items_in(line) == ["Line 1 needs an amount such as 1250.50."]
  expect items_in("Sofa\t$1,234,567.50") == ["Sofa|1234567.50|0"]
}

test "a comma before three digits is reported, even where the amount would be malformed" {
  line = each("Sofa,1234,567", "Sofa, 0,200", "Sofa, 1,200")
  expect items_in(line) == ["Line 1 seems to have a comma in its amount, so take that out."]
}

const groups = ["", "0", "7", "05", "25", "000", "012", "250", "1234", "1e2", "2E1"]

test "a pasted amount is read only if it's plain digits, or has its commas where they'd be put" {
  (start, cents) = (each("", "$", "+"), each("", ".50", ".5e1"))
  for first in groups {
    for rest in [""] + groups.flat_map(second => [",{second}", ",{second},250"]) {
      written = "{first}{rest}{cents}"
      plain = written.replace(",", "")
      is_grouped = written == plain.with_commas() and not plain.starts_with("0")
      is_number = plain.bytes.all(byte => byte is '0'..='9' | '.')
      meant = if is_number and (written == plain or is_grouped) {
        Dollars.read(plain)
      } else {
        none
      }

      expect read_item_list("Sofa\t{start}{written}").items.first()?.loss.claimed == meant
    }
  }
}
