import test_tabs { BrowserTab, css, wait }
import ../helpers { names, open_claim, open_small_claim, saved_claim, to_be_paid }
import ../rules/claim_file { ClaimFile }
import ../rules/fixtures { unusual_file }

with test_tabs

fn start_new(tab: BrowserTab, choice: Str, answer: Str = "Replace") {
  tab.click("New")
  tab.click(choice)
  wait(1s)
  tab.click(answer)
}

fn choose_file(tab: BrowserTab, text: Str) {
  tab.add_file("claim.json", "application/json", text.bytes)
  tab.type(css("input[type=file]"), "claim.json")
}

test "a claim is only replaced after a yes, and that can be undone" {
  tab = open_small_claim()
  start_new(tab, "Blank policy", answer: "Cancel")
  expect to_be_paid(tab) == "$3,120.00"
  start_new(tab, "Blank policy")
  expect names(tab) == "Policy"
  tab.click("Undo")
  expect to_be_paid(tab) == "$3,120.00"
}

test "the next claim has only what this one left of each limit" {
  tab = open_small_claim()
  start_new(tab, "Next claim on this policy")
  expect tab.texts(css(".usage")) == ["$0.00 left", "$600.00 left"] and to_be_paid(tab) == "$0.00"
}

test "a saved file opens as it was" {
  tab = open_small_claim()
  tab.click("Save to a file")
  start_new(tab, "Sample burglary")
  expect names(tab).starts_with("Homeowners policy")
  choose_file(tab, tab.downloads()[0].text())
  tab.click("Replace")
  expect to_be_paid(tab) == "$3,120.00"
}

test "a saved file keeps its heading, its order of stages and its arrangement" {
  tab = open_claim(unusual_file())
  tab.click("Save to a file")
  start_new(tab, "Blank policy")
  choose_file(tab, tab.downloads()[0].text())
  tab.click("Replace")
  expect saved_claim(tab) == unusual_file()
}

test "a file that would take the deductible twice is refused" {
  tab = open_small_claim()
  tab.click("Save to a file")
  choose_file(tab, tab.downloads()[0].text().replace(`"third":"limits"`, `"third":"deductibles"`))
  expect tab.is_visible("That isn't a claim that this page saved.") and tab.is_disabled("Undo")
}

// The sample burglary as the page saved it when percentages had to be whole, and then before it had
// payments. Both pages gave this statement.
const with_whole_percentages: Str = embed "../earlier_version/claim.json"
const before_payments: Str = embed "../earlier_version/claim_before_payments.json"
const earlier_statement: Str = embed "../earlier_version/statement.txt"

test "a claim that an earlier version saved has the same statement, word for word" {
  set_time_limit(120s)
  earlier_claim = each(with_whole_percentages, before_payments)
  tab = open_claim(ClaimFile.blank())
  if each(true, false) {
    choose_file(tab, earlier_claim)
    tab.click("Replace")
  } else {
    tab.store(:unsent, "claim", earlier_claim, is_heard: false)
    tab.reload()
  }

  // A claim that couldn't be read would give way to the sample, which has this statement too.
  expect not tab.is_visible(css("main > .alert"))
  tab.click("Statement")
  tab.click("Copy as text")
  expect tab.copied() == earlier_statement
}
