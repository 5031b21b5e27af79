import test_tabs { BrowserTab, css, open_blank_tab }
import ../helpers {
  enter, open_claim, open_small_claim, row, saved_claim, take_message, to_be_paid,
}
import ../rules/claim_file { ClaimFile }
import ../rules/entries { Id, policy_id }
import ../rules/fixtures { brooch, laptop, watches }

with test_tabs

const item: Id = 1

// Leaves the policy selected.
fn open_with_item(amount: Str, age: Str = "") -> BrowserTab {
  tab = open_claim(ClaimFile.blank())
  tab.type("New item", "Sofa")
  tab.type("Amount ($)", amount)
  enter(tab, "Years old", age)
  tab.type("Filed under", "Policy")
  tab.click(row(policy_id))
  tab
}

// The item's depreciation and the reason for it, as the statement gives them.
fn depreciation_in_statement(tab: BrowserTab) -> Text {
  tab.click("Statement")
  parts = tab.texts(css(".accounts .tone-depreciation :is(.sum, .reason)"))
  tab.click("Outline")
  parts.join(" ")
}

test "a yearly rate and a maximum take decimals, and are shown without trailing zeros" {
  set_time_limit(120s)
  tab = open_with_item("4000", age: "3")
  enter(tab, "Depreciation a year (%)", "12.5%")
  expect to_be_paid(tab) == "$2,500.00" and tab.is_visible("12.5% a year")
  expect depreciation_in_statement(tab)
    == "−$1,500.00 37.5% of $4,000.00, for 3 years at 12.5% a year."

  enter(tab, "Up to at most (%)", "62.50")
  tab.click(row(item))
  enter(tab, "Age (years)", "9")
  expect to_be_paid(tab) == "$1,500.00"
  expect depreciation_in_statement(tab)
    == "−$2,500.00 62.5% of $4,000.00, for 9 years at 12.5% a year, held to the maximum."

  tab.reload()
  expect tab.value("Depreciation a year (%)") == "12.5" and tab.value("Up to at most (%)") == "62.5"
}

test "only the depreciation is rounded, whether it goes by age or by the item's own percentage" {
  set_time_limit(120s)
  tab = open_with_item("999.99", age: "2")
  enter(tab, "Depreciation a year (%)", "6.67")
  expect to_be_paid(tab) == "$866.60"
  expect depreciation_in_statement(tab)
    == "−$133.39 13.34% of $999.99, for 2 years at 6.67% a year."

  tab.click(row(item))
  enter(tab, "Depreciation (%)", "0.5 %")
  expect to_be_paid(tab) == "$995.00"
  expect depreciation_in_statement(tab) == "−$4.99 0.5% of $999.99, as assessed for this item."
}

const amount_advice = "Enter an amount such as 1,250.50, up to 999,999,999.99."
const percent_advice = "Enter a percentage from 0 to 100 with up to two decimals, such as 12.5."
const age_advice = "Enter whole years, from 0 to 999."

test "an amount may have its dollar sign, and what's refused changes nothing and says why" {
  set_time_limit(120s)
  tab = open_with_item("$3,000", age: "1")
  enter(tab, "Limit ($)", "$2,000")
  expect to_be_paid(tab) == "$2,000.00"
  before = saved_claim(tab)
  for wrong in ["1.000", "12,50", "$-5", "$$5", "$", "5%"] {
    enter(tab, "Limit ($)", wrong)
    expect take_message(tab).contains("Limit ($): {amount_advice}")
    expect to_be_paid(tab) == "$2,000.00" and saved_claim(tab) == before
  }

  for wrong in ["12.345", "100.01", "12,5", "%", "$10"] {
    enter(tab, "Depreciation a year (%)", wrong)
    expect take_message(tab).contains("Depreciation a year (%): {percent_advice}")
    expect to_be_paid(tab) == "$2,000.00" and saved_claim(tab) == before
  }
}

table Takes | written: Str   | shown: Str | advice: Str {
  amount    | " $ 1,250.50 " | "1250.50"  | amount_advice
  percent   | "12.50 %"      | "12.5"     | percent_advice
  age       | " 7 "          | "7"        | age_advice
}

fn fields_of(entry: Id) -> List<(Text, Takes)> {
  if entry == brooch { return [("Paid on an earlier claim ($)", :amount)] }
  if entry == laptop {
    return [
      ("Claimed ($)", :amount), ("Age (years)", :age), ("Depreciation (%)", :percent),
      ("Replaced for ($)", :amount), ("Set payment ($)", :amount),
    ]
  }

  [
    ("Limit ($)", :amount),
    ("Cap per item ($)", :amount),
    ("Depreciation a year (%)", :percent),
    ("Up to at most (%)", :percent),
    (
      if entry == policy_id {
        "Claim deductible ($)"
      } else {
        "Extra deductible for this level ($)"
      },
      :amount,
    ),
  ]
}

test "every number in the details panel is read as it's written, or says what it takes" {
  set_time_limit(120s)
  entry = each(policy_id, watches, laptop, brooch)
  tab = open_small_claim()
  tab.click(row(entry))
  inputs = tab.count(css(".inspector input:not(#entry-name)"))
  expect inputs - tab.count("Reason") == fields_of(entry).size
  for (field, takes) in fields_of(entry) {
    enter(tab, field, takes.written)
    expect take_message(tab) == ""
    before = saved_claim(tab)

    // The text stays to be mended, until the field is left.
    enter(tab, field, "1.234")
    expect tab.value(field) == "1.234" and tab.attribute(field, "aria-invalid") == "true"
    expect take_message(tab).contains("{field}: {takes.advice}")
    expect tab.value(field) == takes.shown and saved_claim(tab) == before
  }
}

test "a number that's needed can't be cleared" {
  tab = open_small_claim()
  for (entry, field, advice) in [
    (laptop, "Claimed ($)", amount_advice),
    (laptop, "Age (years)", age_advice),
    (brooch, "Paid on an earlier claim ($)", amount_advice),
  ] {
    tab.click(row(entry))
    enter(tab, field, " ")
    expect take_message(tab).contains(advice) and tab.is_disabled("Undo")
  }
}

test "an amount with a letter in it is refused" {
  tab = open_small_claim()
  tab.click(row(laptop))
  enter(tab, "Claimed ($)", "1e3")
  expect take_message(tab).contains("Claimed ($): {amount_advice}")
  expect tab.value("Claimed ($)") == "2000.00" and tab.is_disabled("Undo")
}

test "a refusal is still told when a click takes the details panel elsewhere" {
  tab = open_small_claim()
  tab.type("Limit ($)", "5%")
  tab.click(row(watches))
  expect take_message(tab).contains(amount_advice)
  expect tab.value("Limit ($)") == "" and tab.is_disabled("Undo")
}

test "a new item isn't added while its amount or age is refused, and the field says why" {
  tab = open_claim(ClaimFile.blank())
  tab.type("New item", "Sofa")
  enter(tab, "Amount ($)", "1.000")
  expect take_message(tab).contains("Amount ($): {amount_advice}")
  tab.type("Amount ($)", Takes.amount.written)
  enter(tab, "Years old", "2.5")
  expect take_message(tab).contains("Years old: {age_advice}")
  expect tab.is_disabled("Add item") and tab.is_disabled("Undo")
  enter(tab, "Years old", Takes.age.written)
  expect tab.value("Claimed ($)") == "1250.50" and tab.value("Age (years)") == "7"
  expect take_message(tab) == ""
}

test "where a comma marks decimals, it's never taken for thousands" {
  tab = open_blank_tab()
  tab.set_language("de-DE")
  tab.visit("/")
  enter(tab, "Limit ($)", "12,50")
  enter(tab, "Limit ($)", "1,000")
  expect saved_claim(tab).outline.entries[0].terms().limit == 12.50
  expect take_message(tab).contains("Enter an amount such as 1250,50, up to 999999999,99.")
}

test "the largest amount is depreciated exactly at the greatest age" {
  tab = open_with_item("$999,999,999.99", age: "999")
  enter(tab, "Depreciation a year (%)", "0.1")
  expect to_be_paid(tab) == "$1,000,000.00"
  enter(tab, "Depreciation a year (%)", "100%")
  enter(tab, "Up to at most (%)", "99.99%")
  expect to_be_paid(tab) == "$100,000.00"
}
