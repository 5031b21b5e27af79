import test_tabs { BrowserTab, css, wait }
import ../helpers { enter, names, open_claim, open_small_claim, row, summary, to_be_paid }
import ../rules/claim_file { ClaimFile }
import ../rules/fixtures { laptop, omega, small_outline, watches }
import ../sample

with test_tabs

fn hold_first_item_over(tab: BrowserTab, target: Str, y: F64 = 8.0) {
  tab.point_at(css(".tray li:first-child .slip"), 60.0, 15.0)
  tab.pointer_down()
  tab.point_at(target, 60.0, y)
  tab.point_at(target, 70.0, y)
}

test "an item that's dropped on a level is filed there, for the payment that was shown" {
  tab = open_claim(ClaimFile.blank())
  enter(tab, "Claim deductible ($)", "100")
  enter(tab, "Depreciation a year (%)", "10")
  tab.type("New item", "Sofa")
  tab.type("Amount ($)", "1,000.50")
  enter(tab, "Years old", "2")
  expect summary(tab) == "$1,000.50 −$1,000.50 $0.00 $0.00 $0.00 $0.00"

  hold_first_item_over(tab, row(0))
  expect tab.texts(css(".in-hand span")) == ["$700.40 under Policy"]
  tab.pointer_up()
  expect to_be_paid(tab) == "$700.40" and tab.is_visible("Every item is filed.")
}

test "an item that's dropped on another joins it in its level" {
  tab = open_small_claim()
  hold_first_item_over(tab, row(omega))
  expect tab.texts(css(".drop-target b")) == ["Watches"]
  tab.pointer_up()
  expect names(tab).contains("Watches, Omega, Seiko, Bicycle, Ring")
  expect tab.count(css(".drop-target, .in-hand")) == 0 and tab.value("Name") == "Bicycle"
}

test "a drag that's canceled, or ends outside the outline, files nothing" {
  tab = open_small_claim()
  hold_first_item_over(tab, row(watches))
  tab.press("escape")
  tab.pointer_up()
  expect tab.count(css(".drop-target, .in-hand")) == 0

  hold_first_item_over(tab, row(watches))
  tab.point_at(css("h1"), 5.0, 5.0)
  tab.pointer_up()
  expect tab.count(css(".drop-target, .in-hand")) == 0 and tab.is_disabled("Undo")
}

test "the outline scrolls while an item is held at its edge" {
  tab = open_claim(sample.burglary())
  hold_first_item_over(tab, css(".outline"), y: tab.bounding_box(css(".outline")).height - 12.0)
  wait(3s)
  expect tab.texts(css(".drop-target b")) == ["Break-in damage"]
}

test "a finger rests on an item to drag it" {
  tab = open_claim(ClaimFile(small_outline()), has_touch_screen: true)
  tab.finger_down(css(".slip"), 60.0, 15.0)
  wait(1s)
  tab.finger_move(row(watches), 60.0, 8.0)
  tab.finger_up()
  expect names(tab).contains("Seiko, Bicycle")
}

test "an item is filed without dragging, and can go back to the tray" {
  tab = open_small_claim()
  tab.press_in(css(".slip"), "enter")
  tab.type("Filed under", "Contents")
  expect names(tab).ends_with("Laptop, Bicycle") and tab.texts(css(".tray .badge")) == ["0"]
  tab.click(row(laptop))
  tab.type("Filed under", "Not yet filed")
  expect tab.texts(css(".slip :is(span, small)")) == ["Laptop", "$2,000.00"]
}

test "a half-filled form adds nothing, and a second Enter adds no second item" {
  tab = open_claim(ClaimFile.blank())
  enter(tab, "New item", "Lamp")
  enter(tab, "Amount ($)", "-3")
  expect tab.count(css(".slip")) == 0
  enter(tab, "Amount ($)", "30")
  tab.press("enter")
  expect tab.count(css(".slip")) == 1 and tab.is_focused("New item")
}

test "an item that's typed in or renamed may be called a total" {
  tab = open_claim(ClaimFile.blank())
  tab.type("New item", "Total")
  enter(tab, "Amount ($)", "30")
  expect tab.texts(css(".slip span")) == ["Total"]
  enter(tab, "Name", "Grand total:")
  expect tab.texts(css(".slip span")) == ["Grand total:"]
}
