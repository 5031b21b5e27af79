import json
import test_tabs { BrowserTab, css, open_tab, wait }
import ../helpers {
  download, enter, open_claim, open_payments, refusal, row, saved_claim, standing, to_be_paid,
}
import ../rules/claim_file { ClaimFile }
import ../rules/fixtures { paid_claim, recoverable_claim, sofa, television }

with test_tabs

fn listed(tab: BrowserTab) -> List<Text> { tab.texts(css("#payment-list :is(.words, b, small)")) }

test "a claim is paid in two parts, and only the latest can be removed" {
  set_time_limit(120s)
  tab = open_payments(recoverable_claim())
  amounts = tab.texts(css(".accounts .sum"))
  expect tab.value("Payment ($)") == "4300.00"
  tab.type("Payment ($)", "$2,000")
  tab.type("Date", "2027-01-08")
  enter(tab, "Note", "Advance, check 1041")
  expect standing(tab).ends_with("Paid so far $2,000.00 Due now $2,300.00")
  expect tab.texts(css(".accounts .sum")) == amounts and tab.value("Payment ($)") == "2300.00"

  before = saved_claim(tab)
  for (wrong, reason) in [
    ("0", "The amount has to be more than $0.00."),
    ("", "Enter the amount of the payment."),
    ("2,300.01", "That's more than the $2,300.00 that's due."),
  ] {
    enter(tab, "Payment ($)", wrong)
    expect refusal(tab) == reason and saved_claim(tab) == before
  }

  tab.click("Use $2,300.00")
  tab.click("Record payment")
  expect standing(tab).ends_with("Paid so far $4,300.00 Due now $0.00") and refusal(tab) == ""
  expect listed(tab) == [
    "Payment 1, January 8, 2027",
    "$2,000.00",
    "Advance, check 1041",
    "Payment 2, March 1, 2027",
    "$2,300.00",
  ]

  expect not tab.is_visible("Remove Payment 1")
  tab.click("Remove Payment 2")
  expect saved_claim(tab) == before
  wait(1s)
  tab.click("Remove Payment 1")
  expect saved_claim(tab) == recoverable_claim() and tab.is_visible("To be paid")
  tab.click("Undo")
  expect saved_claim(tab) == before
}

test "an overpaid claim says so, and takes only a repayment" {
  set_time_limit(120s)
  tab = open_claim(paid_claim())
  tab.click(row(television))
  tab.click("Remove")
  expect to_be_paid(tab) == "$2,300.00"
    and standing(tab).ends_with("Paid so far $4,300.00 Overpaid $2,000.00")
  tab.click("Statement")
  expect tab.is_visible("$4,300.00 has been paid so far, and $2,000.00 is overpaid.")
  expect tab.is_visible("$2,000.00 is overpaid, so only a repayment can be recorded.")
  expect not tab.is_visible("Record payment") and tab.value("Repayment ($)") == "2000.00"
  enter(tab, "Repayment ($)", "2,000.01")
  expect refusal(tab) == "That's more than the $2,000.00 that's overpaid."

  enter(tab, "Repayment ($)", "2,000")
  expect standing(tab).ends_with("Paid so far $2,300.00 Due now $0.00")
  expect listed(tab)[5..] == ["Repayment 3, March 1, 2027", "−$2,000.00"]
  tab.click("Undo")
  expect standing(tab).ends_with("Overpaid $2,000.00")
  tab.click("Redo")
  tab.reload()
  expect standing(tab).ends_with("Paid so far $2,300.00 Due now $0.00")
}

test "what a replacement lifts is due" {
  set_time_limit(120s)
  tab = open_claim(paid_claim())
  tab.click(row(sofa))
  for (cost, lost, recoverable, due) in [
    ("3,600", "−$400.00", "$500.00", "$800.00"),
    ("4,500", "", "$500.00", "$1,200.00"),
    ("2,000", "−$1,200.00", "$500.00", "$0.00"),
    ("", "−$1,200.00", "$1,700.00", "$0.00"),
  ] {
    enter(tab, "Replaced for ($)", cost)
    expect tab.texts(css(".inspector .tone-depreciation .sum")).join("") == lost
    expect standing(tab) == "Still recoverable {recoverable} Paid so far $4,300.00 Due now {due}"
  }
}

test "a second click or Enter doesn't record the rest of what's due" {
  tab = open_payments(recoverable_claim())
  tab.type("Payment ($)", "2000")
  if each(true, false) {
    tab.double_click("Record payment")
  } else {
    for _ in 0..2 { tab.press("enter") }
  }

  expect standing(tab).ends_with("Paid so far $2,000.00 Due now $2,300.00")
}

test "two tabs can't both pay what's due" {
  set_time_limit(120s)
  first = open_payments(recoverable_claim())
  second = open_tab("/")
  second.click("Statement")
  for tab in [first, second] { tab.type("Payment ($)", "4300") }
  for tab in [first, second] { tab.click("Record payment") }
  expect refusal(second) == "Nothing is due, so no payment can be recorded."
  expect saved_claim(second).ledger.payments.size == 1 and listed(first) == listed(second)
}

test "the page says so if the browser has no room for a payment, which a file still gets" {
  tab = open_payments(recoverable_claim())
  tab.set_storage_full(true)
  tab.click("Record payment")
  expect tab.screen().contains("couldn't be saved")
  file = json.decode<ClaimFile>(download(tab, "Save to a file"))
  expect file.ledger.payments.map(it => it.amount) == [4300]
}
