import json
import test_tabs { BrowserTab, css, wait }
import ../helpers { download, enter, open_claim, open_file, open_small_claim, standing, summary }
import ../rules/claim_file { ClaimFile }
import ../rules/fixtures { bicycle, brooch, omega, paid_claim, small_outline }
import ../rules/order { Order }

with test_tabs

test "the statement accounts for the whole claim and for every item" {
  tab = open_small_claim()
  tab.click("Statement")
  expect tab.texts(css(".overall .sum")).join(" ")
    == "$11,500.00 −$500.00 −$1,000.00 −$1,000.00 −$2,100.00 −$3,000.00 −$780.00 $3,120.00"
  expect tab.texts(css(".letter :is(h3, h4)"))[1..].join(", ")
    == "Contents › Valuables › Watches, Omega, Seiko, Contents › Valuables, Ring, Contents, Laptop, Not yet filed, Bicycle"
  expect tab.texts(css(".accounts .sum")).join(" ")
    == [
      "$4,000.00 −$400.00 −$2,100.00 −$750.00 −$150.00 $600.00",
      "$1,000.00 −$100.00 −$450.00 −$90.00 $360.00",
      "$4,000.00 −$400.00 −$1,800.00 −$360.00 $1,440.00",
      "$2,000.00 −$1,000.00 −$100.00 −$180.00 $720.00",
      "$500.00 −$500.00 $0.00",
    ].join(" ")
  expect tab.is_visible(css(".alert.warning"))
}

test "a heading that's still being typed is in the text that's copied" {
  tab = open_small_claim()
  tab.click("Statement")
  enter(tab, "Claimant", "Ann Lee")
  enter(tab, "Claimed after", "the fire")
  tab.type("Claim number", "A-1")
  tab.click("Copy as text")
  copied = tab.copied() else ""
  expect copied.contains(
    "Ann Lee · Claim A-1 · Home policy\n\nYou claimed $11,500.00 for 5 items after the fire."
  )
}

test "only the letter is printed" {
  tab = open_small_claim()
  tab.click("Statement")
  others = [css(".summary"), css(".top-bar"), css("aside")]
  expect others.all(part => tab.is_visible(part))
  tab.set_printing(true)
  expect tab.is_visible(css(".letter")) and not others.any(part => tab.is_visible(part))
}

test "the statement of a fully filed claim follows its policy's order, and has no warning" {
  order = Order { first: :limits, second: :depreciation, third: :deductibles }
  var file = ClaimFile { ..ClaimFile(small_outline()), order }
  expect file.remove(bicycle) and file.move(brooch, omega)
  tab = open_claim(file)
  tab.click("Statement")
  expect tab.has_text(css(".letter"), "limits first, then depreciation, and then deductibles.")
  expect tab.texts(css(".overall .reason")) == [
    "1 item went over the $1,500 cap, counting earlier payments.",
    "$5,500.00 in all is over the $3,000.00 left of the $4,000 limit after $1,000.00 paid earlier.",
    "$5,000.00 in all is over the $3,120.00 left of the $4,120 limit after $1,000.00 paid earlier.",
    "Taken from 1 item, for age and wear.",
    "$1,000.00 is taken once, from the $2,496.00 that reached it.",
  ]
  expect not tab.is_visible(css(".alert.warning"))
}

test "the statement lists the payments, with what's paid so far and due" {
  tab = open_claim(paid_claim())
  tab.click("Statement")
  expect tab.texts(css(".letter .payments :is(dt, dd)")) == [
    "Payment 1, January 8, 2027", "$2,000.00", "Advance, check 1041",
    "Payment 2, January 8, 2027", "$2,300.00",
    "Paid so far", "$4,300.00", "Due now", "$0.00",
  ]
}

// Each payment's own statement, as it's shown and as it's copied.
fn kept_statements(tab: BrowserTab) -> List<(Text, Text)> {
  tab.click("Statement")
  [1, 2].map(number => {
    wait(1s)
    tab.click("Open the statement of Payment {number}")
    tab.click(css("dialog button", text: "Copy as text"))
    shown = tab.texts(css("dialog .letter")).join("")
    tab.click("Close")
    (shown, tab.copied() else "")
  })
}

test "a payment's statement reads as before after a late item, a new name, a reload and a file" {
  set_time_limit(180s)
  tab = open_claim(paid_claim())
  before = kept_statements(tab)
  for text in [before[0].0, before[0].1] {
    expect text.contains("$2,300.00 is due now")
      and text.contains("Payment 1")
      and not text.contains("Payment 2")
  }

  expect before[1].0 == tab.texts(css(".letter")).join("")

  enter(tab, "Claimant", "Ann Lee")
  tab.click("Outline")
  tab.type("New item", "Drill")
  enter(tab, "Amount ($)", "400")
  tab.type("Filed under", "Policy")
  expect summary(tab).starts_with("$6,900.00 $0.00 −$1,700.00 −$500.00 $0.00 $4,700.00 ")
  expect standing(tab).ends_with("Due now $400.00")
  expect kept_statements(tab) == before and tab.has_text(css(".letter"), "Drill")

  tab.reload()
  expect kept_statements(tab) == before

  saved = download(tab, "Save to a file")
  other = open_claim(ClaimFile.blank())
  open_file(other, saved)
  expect kept_statements(other) == before
}

test "a payment's statement is printed alone, and closes if another tab changes the claim" {
  tab = open_claim(paid_claim())
  tab.click("Statement")
  tab.click("Open the statement of Payment 1")
  others = [css(".with-details .letter"), css("dialog header"), css(".beside"), css(".summary")]
  expect others.all(part => tab.is_visible(part))
  tab.set_printing(true)
  expect tab.is_visible(css("dialog .letter")) and not others.any(part => tab.is_visible(part))

  tab.set_printing(false)
  var changed = paid_claim()
  changed.ledger.remove_latest()
  tab.store(:unsent, "claim", json.encode(changed))
  expect not tab.is_visible(css("dialog"))
}
