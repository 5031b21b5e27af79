import test_tabs { BrowserTab, css }
import ../helpers { enter, open_claim, row, saved_claim, to_be_paid }
import ../rules/claim_file { ClaimFile }
import ../rules/entries { Id, policy_id }

with test_tabs

const item: Id = 1

// Leaves the policy selected.
fn open_with_item(amount: Str, age: Str = "") -> BrowserTab {
  tab = open_claim(ClaimFile.blank())
  tab.type("New item", "Sofa")
  tab.type("Amount ($)", amount)
  enter(tab, "Years old", age)
  tab.type("Filed under", "Policy")
  tab.click(row(policy_id))
  tab
}

// The item's depreciation and the reason for it, as the statement gives them.
fn depreciation_in_statement(tab: BrowserTab) -> Text {
  tab.click("Statement")
  parts = tab.texts(css(".accounts .tone-depreciation :is(.sum, .reason)"))
  tab.click("Outline")
  parts.join(" ")
}

test "a yearly rate and a maximum take decimals, and are shown without trailing zeros" {
  tab = open_with_item("4000", age: "3")
  enter(tab, "Depreciation a year (%)", "12.5%")
  expect to_be_paid(tab) == "$2,500.00" and tab.is_visible("12.5% a year")
  expect depreciation_in_statement(tab)
    == "−$1,500.00 37.5% of $4,000.00, for 3 years at 12.5% a year."

  enter(tab, "Up to at most (%)", "62.50")
  tab.click(row(item))
  enter(tab, "Age (years)", "9")
  expect to_be_paid(tab) == "$1,500.00"
  expect depreciation_in_statement(tab)
    == "−$2,500.00 62.5% of $4,000.00, for 9 years at 12.5% a year, held to the maximum."

  tab.reload()
  expect tab.value("Depreciation a year (%)") == "12.5" and tab.value("Up to at most (%)") == "62.5"
}

test "only the depreciation is rounded, whether it goes by age or by the item's own percentage" {
  tab = open_with_item("999.99", age: "2")
  enter(tab, "Depreciation a year (%)", "6.67")
  expect to_be_paid(tab) == "$866.60"
  expect depreciation_in_statement(tab)
    == "−$133.39 13.34% of $999.99, for 2 years at 6.67% a year."

  tab.click(row(item))
  enter(tab, "Depreciation (%)", "0.5 %")
  expect to_be_paid(tab) == "$995.00"
  expect depreciation_in_statement(tab) == "−$4.99 0.5% of $999.99, as assessed for this item."
}

const amount_advice = "Enter an amount such as 1,250.50, up to 999,999,999.99."
const percent_advice = "Enter a percentage from 0 to 100 with up to two decimals, such as 12.5."
const age_advice = "Enter whole years, from 0 to 999."

// Reads what the page has just said, and dismisses it.
fn take_message(tab: BrowserTab) -> Text {
  message = tab.texts(css(".toast")).join("\n")
  if not message.is_empty() { tab.click(css(".toast button")) }
  message
}

test "an amount may have its dollar sign, and what's refused changes nothing and says why" {
  set_time_limit(120s)
  tab = open_with_item("$3,000", age: "1")
  enter(tab, "Limit ($)", "$2,000")
  expect to_be_paid(tab) == "$2,000.00"
  before = saved_claim(tab)
  for wrong in ["1.000", "12,50", "$-5", "$$5", "$", "5%"] {
    enter(tab, "Limit ($)", wrong)
    expect take_message(tab).contains("Limit ($): {amount_advice}")
    expect to_be_paid(tab) == "$2,000.00" and saved_claim(tab) == before
  }

  for wrong in ["12.345", "100.01", "12,5", "%", "$10"] {
    enter(tab, "Depreciation a year (%)", wrong)
    expect take_message(tab).contains("Depreciation a year (%): {percent_advice}")
    expect to_be_paid(tab) == "$2,000.00" and saved_claim(tab) == before
  }
}
