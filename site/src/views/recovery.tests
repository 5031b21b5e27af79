// Recoverable depreciation, as it's set and shown on the page.
import test_tabs { BrowserTab, css }
import ../helpers { enter, open_claim, payments, row, to_be_paid }
import ../rules/entries { Id, policy_id }
import ../rules/fixtures { recoverable_claim, sofa, television }

with test_tabs

// The selected item's depreciation, which is blank if it has none.
fn depreciation(tab: BrowserTab) -> Text {
  tab.texts(css(".inspector .tone-depreciation .sum")).join("")
}

test "a replacement lifts depreciation as far as it was paid for, and its account says so" {
  tab = open_claim(recoverable_claim())
  expect payments(tab) == "$4,300.00 $2,508.33 $1,791.67"
  tab.click(row(sofa))
  enter(tab, "Replaced for ($)", "$3,600")
  expect depreciation(tab) == "−$400.00" and to_be_paid(tab) == "$5,100.00"
  tab.click("Statement")
  expect tab.texts(css(".accounts .note")) == [
    "Replaced for $3,600.00, which lifted $800.00 of depreciation.",
    "Its depreciation is recoverable, within the limits, once it's replaced.",
  ]
}

test "a replaced coat keeps its depreciation only while it's under a final level" {
  set_time_limit(120s)
  (clothing, coat): (Id, Id) = (3, 4)
  tab = open_claim(recoverable_claim())
  tab.click("Add level")
  enter(tab, "Name", "Clothing")
  tab.type("Depreciation is", "Final")
  tab.type("New item", "Coat")
  tab.type("Amount ($)", "1000")
  enter(tab, "Years old", "5")
  tab.type("Filed under", "Clothing")
  enter(tab, "Replaced for ($)", "1000")
  expect depreciation(tab) == "−$500.00" and to_be_paid(tab) == "$4,800.00"
  expect not tab.is_visible(css(".note"))

  tab.type("Filed under", "Policy")
  expect depreciation(tab) == "" and to_be_paid(tab) == "$5,300.00"
  tab.click("Undo")
  expect to_be_paid(tab) == "$4,800.00"

  tab.click(row(clothing))
  tab.type("Depreciation is", "As above")
  tab.reload()
  tab.click(row(coat))
  expect depreciation(tab) == "" and to_be_paid(tab) == "$5,300.00"
  expect tab.texts(css(".note"))
    == ["Replaced for $1,000.00, which lifted $500.00 of depreciation."]
}
