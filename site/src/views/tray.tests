import test_tabs { BrowserTab, css, wait }
import ../helpers {
  enter, names, open_claim, open_small_claim, row, saved_claim, summary, to_be_paid,
}
import ../rules/claim_file { ClaimFile }
import ../rules/entries { Loss }
import ../rules/fixtures { laptop, omega, small_outline, watches }
import ../sample

with test_tabs

fn hold_first_item_over(tab: BrowserTab, target: Str, y: F64 = 8.0) {
  tab.point_at(css(".tray li:first-child .slip"), 60.0, 15.0)
  tab.pointer_down()
  tab.point_at(target, 60.0, y)
  tab.point_at(target, 70.0, y)
}

test "an item that's dropped on a level is filed there, for the payment that was shown" {
  tab = open_claim(ClaimFile.blank())
  enter(tab, "Claim deductible ($)", "100")
  enter(tab, "Depreciation a year (%)", "10")
  tab.type("New item", "Sofa")
  tab.type("Amount ($)", "1,000.50")
  enter(tab, "Years old", "2")
  expect summary(tab) == "$1,000.50 −$1,000.50 $0.00 $0.00 $0.00 $0.00"

  hold_first_item_over(tab, row(0))
  expect tab.texts(css(".in-hand span")) == ["$700.40 under Policy"]
  tab.pointer_up()
  expect to_be_paid(tab) == "$700.40" and tab.is_visible("Every item is filed.")
}

test "an item that's dropped on another joins it in its level" {
  tab = open_small_claim()
  hold_first_item_over(tab, row(omega))
  expect tab.texts(css(".drop-target b")) == ["Watches"]
  tab.pointer_up()
  expect names(tab).contains("Watches, Omega, Seiko, Bicycle, Ring")
  expect tab.count(css(".drop-target, .in-hand")) == 0 and tab.value("Name") == "Bicycle"
}

test "a drag that's canceled, or ends outside the outline, files nothing" {
  tab = open_small_claim()
  hold_first_item_over(tab, row(watches))
  tab.press("escape")
  tab.pointer_up()
  expect tab.count(css(".drop-target, .in-hand")) == 0

  hold_first_item_over(tab, row(watches))
  tab.point_at(css("h1"), 5.0, 5.0)
  tab.pointer_up()
  expect tab.count(css(".drop-target, .in-hand")) == 0 and tab.is_disabled("Undo")
}

test "the outline scrolls while an item is held at its edge" {
  tab = open_claim(sample.burglary())
  hold_first_item_over(tab, css(".outline"), y: tab.bounding_box(css(".outline")).height - 12.0)
  wait(3s)
  expect tab.texts(css(".drop-target b")) == ["Break-in damage"]
}

test "a finger rests on an item to drag it" {
  tab = open_claim(ClaimFile(small_outline()), has_touch_screen: true)
  tab.finger_down(css(".slip"), 60.0, 15.0)
  wait(1s)
  tab.finger_move(row(watches), 60.0, 8.0)
  tab.finger_up()
  expect names(tab).contains("Seiko, Bicycle")
}

test "an item is filed without dragging, and can go back to the tray" {
  tab = open_small_claim()
  tab.press_in(css(".slip"), "enter")
  tab.type("Filed under", "Contents")
  expect names(tab).ends_with("Laptop, Bicycle") and tab.texts(css(".tray .badge")) == ["0"]
  tab.click(row(laptop))
  tab.type("Filed under", "Not yet filed")
  expect tab.texts(css(".slip :is(span, small)")) == ["Laptop", "$2,000.00"]
}

test "a half-filled form adds nothing, and a second Enter adds no second item" {
  tab = open_claim(ClaimFile.blank())
  enter(tab, "New item", "Lamp")
  enter(tab, "Amount ($)", "-3")
  expect tab.count(css(".slip")) == 0
  enter(tab, "Amount ($)", "30")
  tab.press("enter")
  expect tab.count(css(".slip")) == 1 and tab.is_focused("New item")
}

test "a pasted list is added whole or not at all, and is undone in one step" {
  tab = open_claim(ClaimFile.blank())
  tab.click("Paste a list")
  tab.type("List of items", "Lamp, 45.50, 2\nRug, lots")
  expect tab.is_visible("Line 2 needs an amount such as 1250.50.")
  expect tab.is_disabled("Add these items")

  // The text outlasts a dialog that's closed by mistake.
  tab.type("List of items", "Lamp, 45.50, 2\nRug, 300")
  tab.press("escape")
  tab.click("Paste a list")
  expect tab.is_visible("2 items, for $345.50")
  tab.click("Add these items")
  expect tab.texts(css(".slip span")) == ["Lamp", "Rug"]
  tab.click("Undo")
  expect tab.count(css(".slip")) == 0
}

test "a list that's half typed outlasts a look at the statement" {
  tab = open_small_claim()
  tab.click("Paste a list")
  tab.type("List of items", "Lamp, 45.50, 2\nRug,")
  tab.press("escape")
  tab.click("Statement")
  tab.click("Outline")
  tab.click("Paste a list")
  expect tab.value("List of items") == "Lamp, 45.50, 2\nRug,"
}

fn paste(lines: [Str]) -> BrowserTab {
  tab = open_claim(ClaimFile.blank())
  tab.click("Paste a list")
  tab.type("List of items", lines.join("\n"))
  tab
}

test "a spreadsheet's total is reported, and nothing is added until it's taken out" {
  rows = "Item\tValue\tAge\nSofa\t1200\t3\nLamp\t300\t1"
  tab = paste([rows])
  for name in ["Total", "Subtotal", "GRAND TOTAL:", "Kitchen totals"] {
    tab.type("List of items", "{rows}\n{name}\t1500\t")
    expect tab.is_visible("Line 4 looks like a total, so take it out or rename it.")
    expect tab.is_disabled("Add these items")
  }

  tab.type("List of items", rows)
  expect tab.is_visible("2 items, for $1,500.00")
  tab.type("List of items", "Total Gym rower, 450, 2")
  expect tab.is_visible("1 item, for $450.00")
}

test "an item that's typed in or renamed may be called a total" {
  tab = open_claim(ClaimFile.blank())
  tab.type("New item", "Total")
  enter(tab, "Amount ($)", "30")
  expect tab.texts(css(".slip span")) == ["Total"]
  enter(tab, "Name", "Grand total:")
  expect tab.texts(css(".slip span")) == ["Grand total:"]
}

test "a list may have the accounting format, empty cells and empty rows" {
  tab = paste(["Sofa\t1200\t3\toak"])
  expect tab.is_visible("Line 1 needs a name, an amount and perhaps an age.")
  tab.type("List of items", "Sofa\t $ 1,200.00 \t3\t\nLamp,300,1,,\n,,")
  expect tab.is_visible("2 items, for $1,500.00")
  tab.click("Add these items")
  expect saved_claim(tab).outline.items().map(item => item.kind)
    == [:item(Loss { claimed: 1200, age: 3 }), :item(Loss { claimed: 300, age: 1 })]
}

test "a list isn't added while an amount would lose its thousands" {
  tab = open_claim(ClaimFile.blank())
  tab.click("Paste a list")
  for (list, number) in [
    ("Lamp, $300\nEngagement ring $3,800\nTelevision $2,000", 2),
    ("Lamp, $300\nEngagement ring, $3800\nTelevision $2,000", 3),
  ] {
    tab.type("List of items", list)
    expect tab.has_text(
      css("dialog [role=status]"),
      "Line {number} has a comma between two digits.",
    )
    expect tab.is_disabled("Add these items")
  }

  tab.type("List of items", "Lamp, $300\nEngagement ring, $3800\nTelevision, $2000")
  expect tab.is_visible("3 items, for $6,100.00") and tab.is_enabled("Add these items")
}
