import test_tabs { BrowserTab, css, wait }
import ../helpers { enter, names, open_claim, open_small_claim, row, saved_claim, to_be_paid }
import ../rules/claim_file { ClaimFile }
import ../rules/fixtures {
  bicycle, brooch, contents, laptop, omega, seiko, small_outline, valuables, watches,
}

with test_tabs

test "an item's reductions are listed from its claimed amount to its payment" {
  tab = open_small_claim()
  tab.click(row(omega))
  expect tab.texts(css(".breakdown dt")).join(", ")
    == "Claimed, Claim deductible, Watches cap per item, Valuables limit, Contents limit, To be paid"
  expect tab.texts(css(".breakdown .sum")).join(" ")
    == "$4,000.00 −$400.00 −$2,100.00 −$750.00 −$150.00 $600.00"
}

test "a level shows its totals, and what's left of its limit" {
  tab = open_small_claim()
  tab.click(row(valuables))
  expect tab.texts(css(".breakdown .sum")).join(" ")
    == "$9,000.00 $0.00 −$900.00 −$5,700.00 $2,400.00 $4,000.00 −$1,000.00 −$2,400.00 $600.00"
}

test "each of a level's terms can be changed or cleared" {
  tab = open_small_claim()
  enter(tab, "Claim deductible ($)", "")
  for level in [valuables, contents] {
    tab.click(row(level))
    enter(tab, "Limit ($)", if level == contents { "20,000" } else { "" })
  }

  expect to_be_paid(tab) == "$7,500.00" and tab.texts(css(".usage")) == ["$11,500.00 left"]
  enter(tab, "Depreciation a year (%)", "40")
  expect to_be_paid(tab) == "$6,900.00"
  enter(tab, "Up to at most (%)", "60")
  expect to_be_paid(tab) == "$7,300.00"
  enter(tab, "Cap per item ($)", "1200")
  expect to_be_paid(tab) == "$4,200.00"
  tab.click(row(watches))
  enter(tab, "Extra deductible for this level ($)", "500")
  expect to_be_paid(tab) == "$4,100.00"
}

test "an item's amount, age and own depreciation can be changed" {
  tab = open_small_claim()
  tab.click(row(laptop))
  enter(tab, "Claimed ($)", "800.40")
  enter(tab, "Age (years)", "1")
  expect tab.texts(css(".breakdown .tone-depreciation .sum")) == ["−$200.10"]
  enter(tab, "Depreciation (%)", "10")
  expect tab.texts(css(".breakdown .tone-depreciation .sum")) == ["−$80.04"]
}

test "what's typed goes to the entry that it was typed for, when another is clicked" {
  tab = open_small_claim()
  tab.click(row(omega))
  tab.type("Name", "Rolex")
  tab.click(row(seiko))
  expect names(tab).contains("Rolex, Seiko") and tab.value("Name") == "Seiko"
}

test "a blank name and a wrong amount change nothing" {
  tab = open_small_claim()
  tab.click(row(valuables))
  enter(tab, "Name", "  ")
  for wrong in ["-5", "lots", "1.2345"] { enter(tab, "Limit ($)", wrong) }
  tab.click(row(seiko))
  expect tab.is_disabled("Undo")
}

test "levels and earlier payments are added inside the selected level" {
  tab = open_claim(ClaimFile.blank())
  tab.click("Add level")
  expect tab.is_focused("Name")
  enter(tab, "Name", "Contents")
  enter(tab, "Limit ($)", "900")
  tab.click("Add level")
  tab.click("Add earlier payment")
  enter(tab, "Paid on an earlier claim ($)", "250")
  expect names(tab) == "Policy, Contents, New level, Earlier claim"
  expect tab.texts(css(".usage")) == ["$650.00 left"]
}

test "an earlier payment that's filed under a watch uses up its cap" {
  tab = open_small_claim()
  tab.click(row(brooch))
  tab.type("Filed under", "Contents › Valuables › Watches › Omega")
  tab.click(row(omega))
  expect tab.is_visible(
    "$3,600.00 is over the $500.00 left of the $1,500 cap after $1,000.00 paid earlier."
  )
  tab.type("Filed under", "Not yet filed")
  expect tab.is_visible("Levels and earlier payments have to stay inside the policy.")
  expect tab.value("Filed under") == "{watches}"
}

test "removing a level keeps what it held, and a double click removes only one" {
  tab = open_small_claim()
  tab.click(row(watches))
  tab.double_click("Remove")
  expect names(tab) == "Home policy, Contents, Valuables, Omega, Seiko, Ring, Lost brooch, Laptop"
}

fn drag_by_finger(tab: BrowserTab, from: Str, to: Str) {
  tab.finger_down(from, 60.0, 8.0)
  wait(1s)
  tab.finger_move(to, 60.0, 8.0)
  tab.finger_up()
}

test "a cap that has just been typed applies to an item that a finger drags under it" {
  tab = open_claim(ClaimFile(small_outline()), has_touch_screen: true)
  tab.tap(row(watches))
  tab.type("Cap per item ($)", "100")
  drag_by_finger(tab, css(".slip"), row(watches))

  // It's held to $100, and then bears its share of two limits.
  expect tab.texts(css("[data-entry='{bicycle}'] .paid")) == ["$61.17"]
}

type Gesture = tap_row | tap_item | tap_view | tap_add | drag_item | drag_row

test "what's typed is saved, whichever gesture takes the details panel elsewhere" {
  set_time_limit(120s)
  gesture = each(Gesture.all)
  tab = open_claim(ClaimFile(small_outline()), has_touch_screen: true)
  tab.tap(row(watches))
  tab.type("Limit ($)", "100")
  match gesture {
    :tap_row => tab.tap(row(laptop))
    :tap_item => tab.tap(css(".slip"))
    :tap_view => tab.tap("Statement")
    :tap_add => tab.tap("Add level")
    :drag_item => drag_by_finger(tab, css(".slip"), row(contents))
    :drag_row => drag_by_finger(tab, row(laptop), row(valuables))
  }

  expect not tab.is_visible("Name") or tab.value("Name") != "Watches"
  expect saved_claim(tab).outline.get(watches)?.terms().limit == 100
}
