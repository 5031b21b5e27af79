// The schedule of items: a row of figures for each, for the table and for a spreadsheet.
import csv
import fields
import ./entries { Id }
import ./money { Dollars }
import ./outline { Outline }
import ./reasons { place_name }
import ./recovery { mark_of }
import ./totals { Totals }
import ./worksheet { Line }

pub data Row {
  id: Id,
  item: Text,
  level: Text,
  claimed: Dollars,
  unfiled: Dollars,
  depreciation: Dollars,
  deductibles: Dollars,
  limits: Dollars,
  paid: Dollars,
  replacement: Text,
  replaced_for: Dollars?,
}

pub Row is fields.Fields

pub fn Row.of(outline: Outline, line: Line) -> Row {
  totals = Totals.of([line])
  Row {
    id: line.item.id,
    item: line.item.name,
    level: place_name(outline, line.item.above),
    claimed: Dollars.units(totals.claimed),
    unfiled: Dollars.units(totals.unfiled),
    depreciation: Dollars.units(totals.depreciation),
    deductibles: Dollars.units(totals.deductibles),
    limits: Dollars.units(totals.limits),
    paid: Dollars.units(totals.paid),
    replacement: mark_of(outline, line.item, totals.depreciation)?.title else "",
    replaced_for: if line.item.kind is :item(loss) { loss.replaced_for } else { none },
  }
}

pub fn as_csv(rows: [Row], paid_title: Str) -> Text {
  var sheet = csv.Writer.for_people(',', [:words, :words])
  var headings: List<Text> = [
    "Item",
    "Filed under",
    "Claimed",
    "Not yet filed",
    "Depreciation",
    "Deductibles",
    "Limits",
    paid_title,
  ]
  has_replacements = rows.any(row => not row.replacement.is_empty())
  if has_replacements { headings.extend(["Replacement", "Replaced for"]) }
  sheet.write_row(headings)
  for row in rows {
    sheet.write_cell(row.item)
    sheet.write_cell(row.level)
    amounts = [row.claimed, row.unfiled, row.depreciation, row.deductibles, row.limits, row.paid]
    for amount in amounts { sheet.write_cell("{amount}") }
    if has_replacements {
      sheet.write_cell(row.replacement)
      sheet.write_cell(row.replaced_for.map(cost => "{cost}") else "")
    }

    sheet.end_row()
  }

  // Without this mark, Excel doesn't read the file as UTF-8.
  "\u{feff}{sheet.take_text()}"
}
