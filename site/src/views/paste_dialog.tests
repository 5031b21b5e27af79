import test_tabs { BrowserTab, css, open_blank_tab }
import ../helpers { enter, open_claim, open_small_claim, saved_claim, take_message }
import ../rules/claim_file { ClaimFile }
import ../rules/entries { Loss }
import ../rules/money { Amount }

with test_tabs

fn paste(lines: [Str]) -> BrowserTab {
  tab = open_claim(ClaimFile.blank())
  tab.click("Paste a list")
  tab.type("List of items", lines.join("\n"))
  tab
}

test "a pasted list is added whole or not at all, and is undone in one step" {
  tab = paste(["Lamp, 45.50, 2", "Rug, lots"])
  expect tab.is_visible("Line 2 needs an amount such as 1250.50.")
  expect tab.is_disabled("Add these items")

  // The text outlasts a dialog that's closed by mistake.
  tab.type("List of items", "Lamp, 45.50, 2\nRug, 300")
  tab.press("escape")
  tab.click("Paste a list")
  expect tab.is_visible("2 items, for $345.50")
  tab.click("Add these items")
  expect tab.texts(css(".slip span")) == ["Lamp", "Rug"]
  tab.click("Undo")
  expect tab.count(css(".slip")) == 0
}

test "a list that's half typed outlasts a look at the statement" {
  tab = open_small_claim()
  tab.click("Paste a list")
  tab.type("List of items", "Lamp, 45.50, 2\nRug,")
  tab.press("escape")
  tab.click("Statement")
  tab.click("Outline")
  tab.click("Paste a list")
  expect tab.value("List of items") == "Lamp, 45.50, 2\nRug,"
}

test "a spreadsheet's total is reported, and nothing is added until it's taken out" {
  rows = "Item\tValue\tAge\nSofa\t1200\t3\nLamp\t300\t1"
  tab = paste([rows])
  for name in ["Total", "Subtotal", "GRAND TOTAL:", "Kitchen totals"] {
    tab.type("List of items", "{rows}\n{name}\t1500\t")
    expect tab.is_visible("Line 4 looks like a total, so take it out or rename it.")
    expect tab.is_disabled("Add these items")
  }

  tab.type("List of items", rows)
  expect tab.is_visible("2 items, for $1,500.00")
  tab.type("List of items", "Total Gym rower, 450, 2")
  expect tab.is_visible("1 item, for $450.00")
}

test "a list may have the accounting format, empty cells and empty rows" {
  tab = paste(["Sofa\t1200\t3\toak"])
  expect tab.is_visible("Line 1 needs a name, an amount and perhaps an age.")
  tab.type("List of items", "Sofa\t $ 1,200.00 \t3\t\nLamp,300,1,,\n,,")
  expect tab.is_visible("2 items, for $1,500.00")
  tab.click("Add these items")
  expect saved_claim(tab).outline.items().map(item => item.kind)
    == [:item(Loss { claimed: 1200, age: 3 }), :item(Loss { claimed: 300, age: 1 })]
}

test "a list isn't added while an amount would lose its thousands" {
  tab = open_claim(ClaimFile.blank())
  tab.click("Paste a list")
  for (list, number) in [
    ("Lamp, $300\nEngagement ring $3,800\nTelevision $2,000", 2),
    ("Lamp, $300\nEngagement ring, $3800\nTelevision $2,000", 3),
  ] {
    tab.type("List of items", list)
    expect tab.has_text(
      css("dialog [role=status]"),
      "Line {number} has a comma between two digits.",
    )
    expect tab.is_disabled("Add these items")
  }

  tab.type("List of items", "Lamp, $300\nEngagement ring, $3800\nTelevision, $2000")
  expect tab.is_visible("3 items, for $6,100.00") and tab.is_enabled("Add these items")
}

// What the dialog says of this line alone.
fn verdict_on(tab: BrowserTab, line: Str) -> Text {
  tab.click("Paste a list")
  tab.type("List of items", line)
  verdict = tab.texts(css("dialog [role=status]")).join("")
  tab.press("escape")
  verdict
}

fn limit(tab: BrowserTab) -> Amount? { saved_claim(tab).outline.entries[0].terms().limit }

test "a field takes lakhs and full-width digits, and a list doesn't" {
  tab = open_claim(ClaimFile.blank())
  amounts: List<(Text, Amount)> = [("1,23,456", 123_456), ("１２００", 1200)]
  for (written, meant) in amounts {
    enter(tab, "Limit ($)", written)
    expect limit(tab) == meant
    expect verdict_on(tab, "Sofa\t{written}") == "Line 1 needs an amount such as 1250.50."
  }
}

test "in German, a comma marks thousands in a list and decimals in a field" {
  tab = open_blank_tab()
  tab.set_language("de-DE")
  tab.visit("/")
  expect verdict_on(tab, "Sofa\t1,200") == "1 item, for $1,200.00"
  expect verdict_on(tab, "Sofa\t12,50") == "Line 1 needs an amount such as 1250.50."
  enter(tab, "Limit ($)", "12,50")
  expect limit(tab) == 12.50 and take_message(tab) == ""
  enter(tab, "Limit ($)", "1,200")
  expect limit(tab) == 12.50 and take_message(tab).contains("Enter an amount such as 1250,50")
}
