// The schedule of items: a row of figures for each, for the table and for a spreadsheet.
import csv
import fields
import ./entries { Id }
import ./money { Dollars }
import ./outline { Outline }
import ./reasons { place_name }
import ./recovery { mark_of }
import ./totals { Totals }
import ./worksheet { Line }

pub data Row {
  id: Id,
  item: Text,
  level: Text,
  claimed: Dollars,
  unfiled: Dollars,
  adjustments: Dollars,
  depreciation: Dollars,
  deductibles: Dollars,
  limits: Dollars,
  paid: Dollars,
  replacement: Text,
  replaced_for: Dollars?,
}

pub Row is fields.Fields

pub fn Row.of(outline: Outline, line: Line) -> Row {
  totals = Totals.of([line])
  Row {
    id: line.item.id,
    item: line.item.name,
    level: place_name(outline, line.item.above),
    claimed: Dollars.units(totals.claimed),
    unfiled: Dollars.units(totals.unfiled),
    adjustments: Dollars.units(totals.adjustments),
    depreciation: Dollars.units(totals.depreciation),
    deductibles: Dollars.units(totals.deductibles),
    limits: Dollars.units(totals.limits),
    paid: Dollars.units(totals.paid),
    replacement: mark_of(outline, line.item, totals.depreciation)?.title else "",
    replaced_for: if line.item.kind is :item(loss) { loss.replaced_for } else { none },
  }
}

pub fn as_csv(rows: [Row], paid_title: Str, has_set_payments: Bool) -> Text {
  var sheet = csv.Writer.for_people(',', [:words, :words])
  var headings: List<Text> = ["Item", "Filed under", "Claimed", "Not yet filed"]
  if has_set_payments { headings.push("Adjustments") }
  headings.extend(["Depreciation", "Deductibles", "Limits", paid_title])
  has_replacements = rows.any(row => not row.replacement.is_empty())
  if has_replacements { headings.extend(["Replacement", "Replaced for"]) }
  sheet.write_row(headings)
  for row in rows {
    sheet.write_cell(row.item)
    sheet.write_cell(row.level)
    var amounts: List<Dollars> = [row.claimed, row.unfiled]
    if has_set_payments { amounts.push(row.adjustments) }
    amounts.extend([row.depreciation, row.deductibles, row.limits, row.paid])
    for amount in amounts { sheet.write_cell("{amount}") }
    if has_replacements {
      sheet.write_cell(row.replacement)
      sheet.write_cell(row.replaced_for.map(cost => "{cost}") else "")
    }

    sheet.end_row()
  }

  // Without this mark, Excel doesn't read the file as UTF-8.
  "\u{feff}{sheet.take_text()}"
}
