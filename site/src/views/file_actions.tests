import json
import test_tabs { BrowserTab, css }
import ../earlier_version/texts {
  paid_before_set_payments, paid_statement, sample_before_payments, sample_before_set_payments,
  sample_statement, sample_with_whole_percentages,
}
import ../helpers {
  ask_to_start, choose_file, download, enter, names, open_claim, open_file, open_small_claim, row,
  saved_claim, standing, start_new, to_be_paid,
}
import ../rules/claim_file { ClaimFile }
import ../rules/entries { Terms, policy_id }
import ../rules/fixtures {
  paid_claim, payment_of, recoverable_claim, sofa, television, unusual_file,
}

with test_tabs

test "a claim is only replaced after a yes, and that can be undone" {
  tab = open_small_claim()
  start_new(tab, "Blank policy", answer: "Cancel")
  expect to_be_paid(tab) == "$3,120.00"
  start_new(tab, "Blank policy")
  expect names(tab) == "Policy"
  tab.click("Undo")
  expect to_be_paid(tab) == "$3,120.00"
}

test "the next claim has only what this one left of each limit" {
  tab = open_small_claim()
  start_new(tab, "Next claim on this policy")
  expect tab.texts(css(".usage")) == ["$0.00 left", "$600.00 left"] and to_be_paid(tab) == "$0.00"
}

fn ask_for_next_claim(tab: BrowserTab) -> Text {
  ask_to_start(tab, "Next claim on this policy")
  tab.texts(css("dialog")).join("")
}

test "the next claim names what's due or recoverable, and counts all that the policy pays" {
  set_time_limit(120s)
  var file = recoverable_claim()
  terms = Terms { ..file.outline.entries[0].terms(), limit: 6000 }
  expect file.outline.revise(policy_id, "Policy", :level(terms))
  _ = file.outline.add(policy_id, "Flood", :earlier_payment(1000))
  file.record(payment_of(4300))
  tab = open_claim(file)
  expect to_be_paid(tab) == "$4,300.00" and standing(tab).starts_with("Still recoverable $700.00 ")
  question = ask_for_next_claim(tab)
  expect question.contains("$700.00 is still recoverable") and not question.contains("is due")
  tab.click("Cancel")

  for (item, cost) in [(sofa, "4000"), (television, "2500")] {
    tab.click(row(item))
    enter(tab, "Replaced for ($)", cost)
  }

  expect to_be_paid(tab) == "$5,000.00"
  expect standing(tab) == "Still recoverable $0.00 Paid so far $4,300.00 Due now $700.00"
  later = ask_for_next_claim(tab)
  expect later.contains("$700.00 is due now") and not later.contains("recoverable")
  tab.click("Replace")
  expect standing(tab) == "Still recoverable $0.00" and tab.texts(css(".usage")) == ["$0.00 left"]
  tab.click("Undo")
  expect saved_claim(tab).ledger == file.ledger
}

test "an overpaid claim has no next claim, even if another tab overpays it during the question" {
  set_time_limit(120s)
  var overpaid = paid_claim()
  expect overpaid.remove(television)
  is_meanwhile = each(false, true)
  tab = open_claim(if is_meanwhile { paid_claim() } else { overpaid })
  expect ask_for_next_claim(tab).is_empty() != is_meanwhile
  if is_meanwhile {
    tab.store(:unsent, "claim", json.encode(overpaid))
    tab.click("Replace")
  }

  expect tab.has_text(
    css(".toast"),
    "$2,000.00 is overpaid. Record its repayment before the next claim.",
  )
  expect saved_claim(tab) == overpaid
}

test "a saved file opens as it was" {
  tab = open_small_claim()
  saved = download(tab, "Save to a file")
  start_new(tab, "Sample burglary")
  expect names(tab).starts_with("Homeowners policy")
  open_file(tab, saved)
  expect to_be_paid(tab) == "$3,120.00"
}

test "a saved file keeps its heading, its order of stages and its arrangement" {
  tab = open_claim(unusual_file())
  saved = download(tab, "Save to a file")
  start_new(tab, "Blank policy")
  open_file(tab, saved)
  expect saved_claim(tab) == unusual_file()
}

test "a file that would take the deductible twice is refused" {
  tab = open_small_claim()
  saved = download(tab, "Save to a file")
  choose_file(tab, saved.replace(`"third":"limits"`, `"third":"deductibles"`))
  expect tab.is_visible("That isn't a claim that this page saved.") and tab.is_disabled("Undo")
}

test "a claim that an earlier version saved has the same statement, word for word" {
  set_time_limit(120s)
  earlier_claim =
    each(sample_with_whole_percentages, sample_before_payments, sample_before_set_payments)
  tab = open_claim(ClaimFile.blank())
  if each(true, false) {
    open_file(tab, earlier_claim)
  } else {
    tab.store(:unsent, "claim", earlier_claim, is_heard: false)
    tab.reload()
  }

  // A claim that couldn't be read would give way to the sample, which has this statement too.
  expect not tab.is_visible(css("main > .alert"))
  tab.click("Statement")
  tab.click("Copy as text")
  expect tab.copied() == sample_statement
}

test "a statement that an earlier version kept has the same words and colors" {
  tab = open_claim(ClaimFile.blank())
  open_file(tab, paid_before_set_payments)
  tab.reload()
  tab.click("Statement")
  tab.click("Open the statement of Payment 1")
  tab.click(css("dialog button", text: "Copy as text"))
  expect tab.copied() == paid_statement
  expect tab.texts(css("dialog .overall .tone-unfiled .sum")) == ["−$300.00"]
  expect tab.texts(css("dialog .overall .tone-depreciation .sum")) == ["−$1,700.00"]
}
