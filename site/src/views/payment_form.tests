import json
import test_tabs { BrowserTab, css, open_blank_tab, wait }
import ../helpers {
  Switch, enter, open_after_upgrade, open_file, open_payments, refusal, saved_claim, switch_claim,
}
import ../rules/claim_file { ClaimFile, Heading }
import ../rules/fixtures { paid_claim, recoverable_claim, television }
import ../sample

with test_tabs

test "a payment that's being typed outlasts a new heading and a look at another screen" {
  typed = [("Payment ($)", "12.50"), ("Date", "2027-01-08"), ("Note", "Advance")]
  tab = open_payments(recoverable_claim())
  for (field, text) in typed { tab.type(field, text) }
  enter(tab, "Claimant", "Ann Lee")
  tab.click("Flow")
  tab.click("Statement")
  for (field, text) in typed { expect tab.value(field) == text }
}

fn form(tab: BrowserTab) -> List<Text> {
  ["Payment ($)", "Date", "Note"].map(field => tab.value(field))
}

test "a note and a date outlast an edit, and don't reach another claim's statement" {
  set_time_limit(120s)
  tab = open_payments(sample.burglary())
  tab.type("Note", "Check 1041 to Marta Okafor")
  tab.type("Date", "2026-12-01")
  tab.click("Outline")
  enter(tab, "Claim deductible ($)", "750")
  tab.click("Statement")
  expect form(tab)[1..] == ["2026-12-01", "Check 1041 to Marta Okafor"]

  open_file(tab, json.encode(recoverable_claim()))
  expect form(tab) == ["4300.00", "2027-03-01", ""]
  tab.click("Record payment")
  kept = saved_claim(tab).ledger.statements[0].as_text()
  expect kept.contains("March 1, 2027") and not kept.contains("Marta Okafor")
}

// The other claim has the same sums wherever it can, so that no change in them resets the form.
table due_after(way: Switch) -> Str {
  :blank or :next => "0.00"
  :burglary       => "19667.15"
  else            => "4300.00"
}

test "nothing in the payment form outlasts its claim, however that becomes another" {
  set_time_limit(120s)
  way = each(Switch.all)
  tab = open_after_upgrade(json.encode(recoverable_claim()))
  tab.click("Statement")
  if way is :undo | :redo { enter(tab, "Claimant", "Bo") }
  if way == :redo { tab.click("Undo") }
  tab.type("Payment ($)", "9999")
  tab.type("Date", "2026-12-01")
  enter(tab, "Note", "Check 1041")
  expect refusal(tab) == "That's more than the $4,300.00 that's due."
  expect tab.count(css("form input")) == form(tab).size

  switch_claim(tab, way, ClaimFile { ..recoverable_claim(), heading: Heading { claimant: "Bo" } })
  expect form(tab) == [due_after(way), "2027-03-01", ""] and refusal(tab) == ""
}

test "the form is reset while another view is shown, to that day's date and what's overpaid" {
  var overpaid = paid_claim()
  expect overpaid.remove(television)
  tab = open_payments(recoverable_claim())
  tab.type("Date", "2026-12-01")
  tab.type("Note", "Check 1041")
  tab.click("Outline")
  wait(24h)
  tab.store(:unsent, "claim", json.encode(overpaid))
  tab.click("Statement")
  expect ["Repayment ($)", "Date", "Note"].map(field => tab.value(field))
    == ["2000.00", "2027-03-02", ""]
}

test "the date is today where the person is, even after midnight, and can't be left out" {
  tab = open_blank_tab()

  // A test starts just after 09:00 UTC on March 1, which is an hour before midnight here.
  tab.set_time_zone("Pacific/Honolulu")
  tab.visit("/")
  tab.click("Statement")
  expect tab.value("Date") == "2027-02-28"
  wait(61m)
  expect tab.value("Date") == "2027-03-01"
  tab.type("Date", "")
  tab.click("Record payment")
  expect refusal(tab) == "Enter the date of the payment." and tab.is_disabled("Undo")
}
