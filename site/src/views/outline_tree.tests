import test_tabs { css }
import ../helpers { names, open_claim, open_small_claim, payments, row, to_be_paid }
import ../rules/claim_file { ClaimFile }
import ../rules/fixtures {
  brooch, contents, laptop, omega, seiko, small_outline, valuables, watches,
}
import ../sample

with test_tabs

test "each row shows what's claimed and paid within it" {
  tab = open_small_claim()
  expect names(tab)
    == "Home policy, Contents, Valuables, Watches, Omega, Seiko, Ring, Lost brooch, Laptop"
  expect tab.texts(css(".entry .claimed")).join(" ")
    == "$11,000.00 $11,000.00 $9,000.00 $5,000.00 $4,000.00 $1,000.00 $4,000.00 $2,000.00"
  expect payments(tab) == "$3,120.00 $3,120.00 $2,400.00 $960.00 $600.00 $360.00 $1,440.00 $720.00"
  expect tab.texts(css(".entry .usage")) == ["holds back $780.00", "holds back $3,000.00"]
  expect tab.texts(css(".entry .words small")) == [
    "$1,000 deductible",
    "$4,120 limit · 25% a year",
    "$4,000 limit · no depreciation",
    "$1,500 per item",
    "$1,000.00 paid earlier",
  ]
}

test "the bars are drawn to scale" {
  tab = open_small_claim()
  widths = [
    (laptop, "paid", 36),
    (laptop, "depreciation", 50),
    (laptop, "deductibles", 5),
    (laptop, "limits", 9),
    (valuables, "earlier", 25),
    (valuables, "paid", 60),
  ]
  for (id, tone, width) in widths {
    style = tab.attribute(css("[data-entry='{id}'] .tone-{tone}"), "style") else ""
    expect style.contains(" {width}%")
  }
}

test "an item that's dragged into a level takes that level's terms" {
  tab = open_small_claim()
  tab.drag(row(laptop), row(watches))
  expect names(tab)
    == "Home policy, Contents, Valuables, Watches, Omega, Seiko, Laptop, Ring, Lost brooch"
  expect to_be_paid(tab) == "$3,000.00"
}

test "reordering siblings moves their rows and changes no amount" {
  tab = open_small_claim()
  tab.click(row(seiko))
  tab.press("alt+shift+up")
  expect names(tab).contains("Watches, Seiko, Omega")
  expect payments(tab) == "$3,120.00 $3,120.00 $2,400.00 $960.00 $360.00 $600.00 $1,440.00 $720.00"
}

test "a level can't go inside itself, or out of the policy" {
  tab = open_small_claim()
  tab.drag(row(valuables), row(watches))
  tab.click(row(contents))
  tab.press("alt+shift+left")
  expect tab.is_visible("Levels and earlier payments have to stay inside the policy.")
  expect tab.is_disabled("Undo")
}

test "an item can't go inside one that holds an earlier payment" {
  var file = ClaimFile(small_outline())
  expect file.move(brooch, omega)
  tab = open_claim(file)
  tab.drag(row(laptop), row(omega))
  expect tab.is_visible("An item can only hold earlier payments.") and tab.is_disabled("Undo")
}

test "a row lands where it's dropped at the end of a long outline" {
  tab = open_claim(sample.burglary())
  tab.scroll_by(css(".outline"), 0.0, 5000.0)
  tab.drag(css(".entry b", text: "Cordless drill"), css(".entry b", text: "Break-in damage"))
  expect names(tab).ends_with("Kitchen window, Cordless drill")
}
