// The schedule of items: a row of figures for each, for the table and for a spreadsheet.
import csv
import fields
import ./entries { Id }
import ./money { Dollars }
import ./outline { Outline }
import ./reasons { place_name }
import ./recovery { mark_of }
import ./steps { ByCause, Cause }
import ./totals { Totals }
import ./worksheet { Line }

pub data Row {
  id: Id,
  item: Text,
  level: Text,
  claimed: Dollars,
  lost: ByCause,
  paid: Dollars,
  replacement: Text,
  replaced_for: Dollars?,
}

pub Row is fields.Fields

pub fn Row.of(outline: Outline, line: Line) -> Row {
  totals = Totals.of([line])
  Row {
    id: line.item.id,
    item: line.item.name,
    level: place_name(outline, line.item.above),
    claimed: Dollars.units(totals.claimed),
    lost: totals.lost,
    paid: Dollars.units(totals.paid),
    replacement: mark_of(outline, line.item, totals.taken_by(:depreciation))?.title else "",
    replaced_for: if line.item.kind is :item(loss) { loss.replaced_for } else { none },
  }
}

// What a table calls the field of a Row that has this cause's sum.
pub fn field_of(cause: Cause) -> Text { "lost.{cause.name}" }

data Column { heading: Text, cells: List<Text> }

pub fn as_csv(rows: [Row], causes: [Cause], paid_title: Str) -> Text {
  columns = columns_of(rows, causes, paid_title)
  var sheet = csv.Writer.for_people(',', [:words, :words])
  sheet.write_row(columns.map(column => column.heading))
  for at in 0..rows.size {
    for column in columns { sheet.write_cell(column.cells[at]) }
    sheet.end_row()
  }

  // Without this mark, Excel doesn't read the file as UTF-8.
  "\u{feff}{sheet.take_text()}"
}

fn columns_of(rows: [Row], causes: [Cause], paid_title: Str) -> List<Column> {
  var columns: List<Column> = [
    Column("Item", rows, row => row.item),
    Column("Filed under", rows, row => row.level),
    Column("Claimed", rows, row => "{row.claimed}"),
  ]

  for cause in causes {
    columns.push(Column(cause.title, rows, row => "{row.lost.of(cause)}"))
  }

  columns.push(Column(paid_title, rows, row => "{row.paid}"))
  if rows.any(row => not row.replacement.is_empty()) {
    columns.push(Column("Replacement", rows, row => row.replacement))
    columns.push(Column("Replaced for", rows, row => row.replaced_for.map(it => "{it}") else ""))
  }

  columns
}

fn Column.new(heading: Str, rows: [Row], cell: fn(Row) -> Text) -> Column {
  Column { heading, cells: rows.map(cell) }
}
