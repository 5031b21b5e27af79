import json
import test_tabs { BrowserTab, css, in_row, role, wait }
import ../earlier_version/texts {
  paid_before_set_payments, paid_statement, sample_before_payments, sample_before_set_payments,
  sample_statement, sample_with_whole_percentages,
}
import ../helpers {
  ask_to_start, choose_file, download, enter, names, open_claim, open_file, open_small_claim, row,
  saved_claim, standing, start_new, summary, to_be_paid,
}
import ../rules/claim_file { ClaimFile }
import ../rules/entries { Id, Loss, Terms, policy_id }
import ../rules/fixtures {
  paid_claim, payment_of, recoverable_claim, sofa, television, unusual_file,
}
import ../sample

with test_tabs

test "a claim is only replaced after a yes, and that can be undone" {
  tab = open_small_claim()
  start_new(tab, "Blank policy", answer: "Cancel")
  expect to_be_paid(tab) == "$3,120.00"
  start_new(tab, "Blank policy")
  expect names(tab) == "Policy"
  tab.click("Undo")
  expect to_be_paid(tab) == "$3,120.00"
}

test "the next claim has only what this one left of each limit" {
  tab = open_small_claim()
  start_new(tab, "Next claim on this policy")
  expect tab.texts(css(".usage")) == ["$0.00 left", "$600.00 left"] and to_be_paid(tab) == "$0.00"
}

test "the sample is filed in full, and the next claim has what that left" {
  set_time_limit(120s)
  tab = open_claim(sample.burglary())
  for (item, level) in [
    ("Cartier Tank watch", "Contents › Valuables › Watches"),
    ("Sapphire pendant", "Contents › Valuables › Jewelry"),
    ("Nintendo Switch", "Contents › Electronics"),
    ("Birthday money", "Contents › Cash"),
    ("Trek road bike", "Contents › Household goods"),
    ("Fender guitar", "Contents › Household goods"),
  ] {
    tab.click(css(".slip span", text: item))
    tab.type("Filed under", level)
  }

  expect summary(tab) == "$43,509.66 $0.00 −$8,138.10 −$1,150.00 −$14,540.25 $19,681.31"
  start_new(tab, "Next claim on this policy")
  expect ["Contents", "Valuables", "Break-in damage"].map(level => usage(tab, level))
    == ["$0.00 left", "$1,177.57 left", "$568.69 left"]
  expect paid_earlier_in(tab, "Watches").has("Cartier Tank watch: Claim HB-20417, 998.47")
  expect tab.is_visible(
    "There are no items yet. Add what was lost, and then file it in the outline."
  )
}

test "an item's earlier payment is filed with it, and is named after it in the next claim" {
  set_time_limit(120s)
  var file = ClaimFile.blank()
  contents = file.outline.add(policy_id, "Contents", :level(Terms { limit: 5000 }))
  _ = file.outline.add(policy_id, "Watches", :level(Terms { limit: 2000, item_cap: 1500 }))
  omega = file.outline.add(contents, "Omega", :item(Loss { claimed: 4000 }))
  _ = file.outline.add(omega, "Repair", :earlier_payment(400))
  _ = file.outline.add(none, "Seiko", :item(Loss { claimed: 1100 }))
  tab = open_claim(file)
  expect to_be_paid(tab) == "$4,000.00" and usage(tab, "Contents") == "$600.00 left"

  tab.click(role(:tab, "Items"))
  for item in ["Omega", "Seiko"] { tab.click(in_row(item, role(:checkbox))) }
  tab.click("File ticked items under…")
  tab.click(role(:menuitem, "Watches"))
  expect tab.texts(css(".schedule b.sum")) == ["$800.00", "$800.00"]
  tab.click("Outline")
  expect usage(tab, "Contents") == "$5,000.00 left"

  start_new(tab, "Next claim on this policy")
  expect usage(tab, "Watches") == "$0.00 left"
  expect paid_earlier_in(tab, "Watches")
    == ["Omega: Repair, 400.00", "Omega: Earlier claim, 800.00", "Seiko: Earlier claim, 800.00"]
}

fn id_of(file: ClaimFile, name: Str) -> Id {
  file.outline.entries.first_where(entry => entry.name == name)?.id else panic("there's no {name}")
}

// What the outline says of a level's limit.
fn usage(tab: BrowserTab, level: Str) -> Text {
  tab.texts(css("[data-entry='{id_of(saved_claim(tab), level)}'] .usage")).join("")
}

// The name and amount of each earlier payment that's directly in a level.
fn paid_earlier_in(tab: BrowserTab, level: Str) -> List<Text> {
  file = saved_claim(tab)
  held = file.arranged().filter(entry => entry.holder() == id_of(file, level))
  held.filter_map(entry => {
    :earlier_payment(amount) = entry.kind else return none
    some("{entry.name}, {amount}")
  })
}

fn ask_for_next_claim(tab: BrowserTab) -> Text {
  ask_to_start(tab, "Next claim on this policy")
  tab.texts(css("dialog")).join("")
}

test "the next claim names what's due or recoverable, and counts all that the policy pays" {
  set_time_limit(120s)
  var file = recoverable_claim()
  terms = Terms { ..file.outline.entries[0].terms(), limit: 6000 }
  expect file.outline.revise(policy_id, "Policy", :level(terms))
  _ = file.outline.add(policy_id, "Flood", :earlier_payment(1000))
  file.record(payment_of(4300))
  tab = open_claim(file)
  expect to_be_paid(tab) == "$4,300.00" and standing(tab).starts_with("Still recoverable $700.00 ")
  question = ask_for_next_claim(tab)
  expect question.contains("$700.00 is still recoverable") and not question.contains("is due")
  tab.click("Cancel")

  for (item, cost) in [(sofa, "4000"), (television, "2500")] {
    tab.click(row(item))
    enter(tab, "Replaced for ($)", cost)
  }

  expect to_be_paid(tab) == "$5,000.00"
  expect standing(tab) == "Still recoverable $0.00 Paid so far $4,300.00 Due now $700.00"
  later = ask_for_next_claim(tab)
  expect later.contains("$700.00 is due now") and not later.contains("recoverable")
  tab.click("Replace")
  expect standing(tab) == "Still recoverable $0.00" and tab.texts(css(".usage")) == ["$0.00 left"]
  tab.click("Undo")
  expect saved_claim(tab).ledger == file.ledger
}

test "an overpaid claim has no next claim, even if another tab overpays it during the question" {
  set_time_limit(120s)
  var overpaid = paid_claim()
  expect overpaid.remove(television)
  is_meanwhile = each(false, true)
  tab = open_claim(if is_meanwhile { paid_claim() } else { overpaid })
  expect ask_for_next_claim(tab).is_empty() != is_meanwhile
  if is_meanwhile {
    tab.store(:unsent, "claim", json.encode(overpaid))
    tab.click("Replace")
  }

  expect tab.has_text(
    css(".toast"),
    "$2,000.00 is overpaid. Record its repayment before the next claim.",
  )
  expect saved_claim(tab) == overpaid
}

test "a saved file opens as it was" {
  tab = open_small_claim()
  saved = download(tab, "Save to a file")
  start_new(tab, "Sample burglary")
  expect names(tab).starts_with("Homeowners policy")
  open_file(tab, saved)
  expect to_be_paid(tab) == "$3,120.00"
}

test "a file is named after its claim, and replaces another only after a yes" {
  tab = open_claim(sample.burglary())
  saved = download(tab, "Save to a file")
  start_new(tab, "Blank policy")
  tab.click("Save to a file")
  expect tab.downloads().map(file => file.name) == ["claim HB-20417.json", "claim.json"]

  choose_file(tab, saved)
  expect tab.is_visible("Replace this claim?")
  expect tab.has_text(css("dialog"), "The file has 40 items.")
  wait(1s)
  tab.click("Cancel")
  expect names(tab) == "Policy" and saved_claim(tab) == ClaimFile.blank()
}

test "a saved file keeps its heading, its order of stages and its arrangement" {
  tab = open_claim(unusual_file())
  saved = download(tab, "Save to a file")
  start_new(tab, "Blank policy")
  open_file(tab, saved)
  expect saved_claim(tab) == unusual_file()
}

test "a file that would take the deductible twice is refused" {
  tab = open_small_claim()
  saved = download(tab, "Save to a file")
  choose_file(tab, saved.replace(`"third":"limits"`, `"third":"deductibles"`))
  expect tab.is_visible("That isn't a claim that this page saved.") and tab.is_disabled("Undo")
}

test "a claim that an earlier version saved has the same statement, word for word" {
  set_time_limit(120s)
  earlier_claim =
    each(sample_with_whole_percentages, sample_before_payments, sample_before_set_payments)
  tab = open_claim(ClaimFile.blank())
  if each(true, false) {
    open_file(tab, earlier_claim)
  } else {
    tab.store(:unsent, "claim", earlier_claim, is_heard: false)
    tab.reload()
  }

  // A claim that couldn't be read would give way to the sample, which has this statement too.
  expect not tab.is_visible(css("main > .alert"))
  tab.click("Statement")
  tab.click("Copy as text")
  expect tab.copied() == sample_statement
}

test "a statement that an earlier version kept has the same words and colors" {
  tab = open_claim(ClaimFile.blank())
  open_file(tab, paid_before_set_payments)
  tab.reload()
  tab.click("Statement")
  tab.click("Open the statement of Payment 1")
  tab.click(css("dialog button", text: "Copy as text"))
  expect tab.copied() == paid_statement
  expect tab.texts(css("dialog .overall .tone-unfiled .sum")) == ["−$300.00"]
  expect tab.texts(css("dialog .overall .tone-depreciation .sum")) == ["−$1,700.00"]
}
