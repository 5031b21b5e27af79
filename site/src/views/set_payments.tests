// Payments that are set by hand, as they're entered and shown on the page.
import test_tabs { BrowserTab, css, role }
import ../helpers {
  download, enter, open_claim, open_file, payments, row, saved_claim, standing, summary,
  take_message, to_be_paid,
}
import ../rules/claim_file { ClaimFile }
import ../rules/entries { Id, Loss, policy_id }
import ../rules/fixtures { payment_of, recoverable_claim, set_by_hand, sofa, television }
import ../rules/order { Order }

with test_tabs

fn open_at(item: Id, file: ClaimFile = recoverable_claim()) -> BrowserTab {
  tab = open_claim(file)
  tab.click(row(item))
  tab
}

// The selected entry's account, in the details panel.
fn account(tab: BrowserTab) -> Text { tab.texts(css(".inspector :is(dt, dd)")).join(" | ") }

fn letter(tab: BrowserTab) -> Text {
  tab.click("Statement")
  tab.click("Copy as text")
  tab.click("Outline")
  tab.copied() else panic("nothing was copied")
}

test "an agreed payment outlasts a reload and a file, until its amount is cleared" {
  set_time_limit(120s)
  tab = open_at(sofa)
  usual = letter(tab)
  enter(tab, "Set payment ($)", "$3,500")
  enter(tab, "Reason", " Agreed by phone on January 6 ")
  expect account(tab)
    == "Claimed | $4,000.00 | Adjustment | −$500.00 | Its payment was set by hand at $3,500.00. Reason: Agreed by phone on January 6 | To be paid | $3,500.00"
  expect payments(tab) == "$5,000.00 $3,500.00 $1,500.00"
  expect standing(tab) == "Still recoverable $500.00"
  agreed = letter(tab)

  tab.reload()
  expect letter(tab) == agreed
  saved = download(tab, "Save to a file")
  tab.click(row(sofa))
  enter(tab, "Set payment ($)", "")
  expect to_be_paid(tab) == "$4,300.00" and letter(tab) == usual
  expect tab.value("Reason") == "Agreed by phone on January 6"

  open_file(tab, saved)
  expect letter(tab) == agreed
}

test "Undo and Redo cover both fields of an item that's denied" {
  set_time_limit(120s)
  tab = open_at(television)
  enter(tab, "Reason", "Belongs to a lodger")
  enter(tab, "Set payment ($)", "0")
  denied = saved_claim(tab)
  expect account(tab)
    == "Claimed | $2,500.00 | Adjustment | −$2,500.00 | Its payment was set by hand at $0.00. Reason: Belongs to a lodger | To be paid | $0.00"
  expect payments(tab) == "$2,300.00 $2,300.00 $0.00"
  expect standing(tab) == "Still recoverable $1,200.00"
  expect tab.texts(css(".words:has(.awaited) b")) == ["Sofa"]

  tab.click("Undo")
  expect tab.value("Set payment ($)") == "" and tab.value("Reason") == "Belongs to a lodger"
  tab.click("Undo")
  expect tab.value("Reason") == "" and saved_claim(tab) == recoverable_claim()
  for _ in 0..2 { tab.click("Redo") }
  expect saved_claim(tab) == denied
  enter(tab, "Reason", "  ")
  expect account(tab).contains("set by hand at $0.00. | To be paid")
}

test "a set payment may be all that's claimed, and no more" {
  set_time_limit(120s)
  tab = open_at(sofa)
  enter(tab, "Set payment ($)", "4,000")
  enter(tab, "Reason", "Approved in full")
  expect account(tab)
    == "Claimed | $4,000.00 | To be paid | $4,000.00 | Its payment was set by hand at $4,000.00. Reason: Approved in full"
  expect to_be_paid(tab) == "$5,500.00"

  before = saved_claim(tab)
  for (field, wrong, reason) in [
    ("Set payment ($)", "4,000.01", "That's more than the $4,000.00 that's claimed."),
    ("Claimed ($)", "3,999.99", "That's less than the set payment of $4,000.00."),
  ] {
    enter(tab, field, wrong)
    expect tab.value(field) == wrong and tab.attribute(field, "aria-invalid") == "true"
    expect take_message(tab).contains("{field}: {reason}")
    expect tab.value(field) == "4000.00" and saved_claim(tab) == before
  }

  amounts = summary(tab)
  enter(tab, "Replaced for ($)", "$3,600")
  expect summary(tab) == amounts and payments(tab) == "$5,500.00 $4,000.00 $1,500.00"

  // The claimed amount may come down as far as the set payment.
  enter(tab, "Set payment ($)", "3000")
  enter(tab, "Claimed ($)", "3000")
  expect take_message(tab) == "" and account(tab).starts_with("Claimed | $3,000.00 | To be paid")
}

test "a set payment with no reason says that it was set, in another order of stages" {
  order = Order { first: :deductibles, second: :limits, third: :depreciation }
  tab = open_at(sofa, ClaimFile { ..recoverable_claim(), order })
  enter(tab, "Set payment ($)", "3500")
  expect payments(tab) == "$5,100.00 $3,500.00 $1,600.00"
  expect tab.texts(css(".reason")) == ["Its payment was set by hand at $3,500.00."]
}

test "a set payment changes what's due, and no statement that a payment keeps" {
  set_time_limit(120s)
  var file = recoverable_claim()
  file.record(payment_of(4300))
  tab = open_at(sofa, file)
  enter(tab, "Set payment ($)", "3500")
  expect standing(tab).ends_with("Due now $700.00") and saved_claim(tab).ledger == file.ledger
  enter(tab, "Set payment ($)", "2000")
  expect to_be_paid(tab) == "$3,500.00" and standing(tab).ends_with("Overpaid $800.00")
  expect saved_claim(tab).ledger == file.ledger
  tab.click("Undo")
  expect standing(tab).ends_with("Due now $700.00")
  tab.click("Statement")
  tab.click("Open the statement of Payment 1")
  tab.click(css("dialog button", text: "Copy as text"))
  expect tab.copied() == file.ledger.statements[0].as_text()
}

test "every view shows adjustments beside the other reductions" {
  set_time_limit(120s)
  var file = recoverable_claim()
  set_by_hand(edit file, sofa, 3500)
  tab = open_at(policy_id, file)
  expect tab.texts(css(".words:has(.set-by-hand) > *")) == ["Sofa", "Set by hand"]
  expect summary(tab) == "$6,500.00 $0.00 −$500.00 −$500.00 −$500.00 $0.00 $5,000.00 $500.00"
  expect account(tab).contains("$6,500.00 | Adjustments | −$500.00 | Depreciation | −$500.00")

  // The others differ from here on, so that no figure can pass for the adjustment.
  tab.click(row(sofa))
  enter(tab, "Set payment ($)", "3000")
  expect tab.texts(css(".summary .tone-adjustment > *")) == ["Adjustments", "−$1,000.00"]
  expect tab.attribute(css("[data-entry='{sofa}'] .tone-adjustment"), "style") == "width: 25%;"
  tab.click("Flow")
  expect tab.texts(css(".caption :is(b, span)")).join(" ")
    == "To be paid $4,500.00 Claim deductible −$500.00 Depreciation −$500.00 Adjustment −$1,000.00 Claimed and filed $6,500.00"
  expect tab.attribute(css(".tone-adjustment .cut"), "data-tip") == "Sofa: $3,000.00"

  tab.click(role(:tab, "Items"))
  expect tab.texts(css(".schedule .sum")).join(" ")
    == "$4,000.00 −$1,000.00 – – – $3,000.00 $2,500.00 – −$500.00 −$500.00 – $1,500.00"
  sheet = download(tab, "Download all as CSV")
  lines = sheet.lines()
  expect lines[0].contains(",Claimed,Not yet filed,Adjustments,Depreciation,")
  expect lines[1..] == [
    "Sofa,Policy,4000.00,0.00,1000.00,0.00,0.00,0.00,3000.00,,",
    "Television,Policy,2500.00,0.00,0.00,500.00,500.00,0.00,1500.00,Awaits replacement,",
  ]

  tab.click("Statement")
  expect tab.texts(css(".overall .tone-adjustment .sum")) == ["−$1,000.00"]
}

// The views that say anything of an adjustment or a set payment, outside the details panel.
fn views_with_adjustments(tab: BrowserTab) -> Text {
  var found = List<Text>()
  if tab.has_text(css(".summary"), "Adjustments") { found.push("summary") }
  if tab.is_visible("Set by hand") { found.push("outline") }
  tab.click("Flow")
  if tab.has_text(css(".river"), "Adjustment") { found.push("flow") }
  tab.click(role(:tab, "Items"))
  if tab.has_text(css(".schedule"), "Adjustments") { found.push("table") }
  if download(tab, "Download all as CSV").lines()[0].contains("Adjustments") {
    found.push("download")
  }

  tab.click("Statement")
  if tab.has_text(css(".letter"), "Adjustment") { found.push("statement") }
  tab.click("Outline")
  found.join(" ")
}

const all_views = "summary outline flow table download statement"

test "a set payment shows nowhere until its item is filed" {
  set_time_limit(120s)
  var file = recoverable_claim()
  _ = file.outline.add(none, "Lamp", :item(Loss { claimed: 300 }))
  tab = open_claim(file)
  tab.click(css(".slip"))
  enter(tab, "Set payment ($)", "$250")
  expect summary(tab) == "$6,800.00 −$300.00 −$1,700.00 −$500.00 $0.00 $4,300.00 $1,700.00"
  expect views_with_adjustments(tab) == "" and account(tab).ends_with("To be paid | $0.00")

  tab.type("Filed under", "Policy")
  expect tab.texts(css(".inspector .tone-adjustment .sum")) == ["−$50.00"]
  expect payments(tab) == "$4,550.00 $2,508.33 $1,791.67 $250.00"
  expect views_with_adjustments(tab) == all_views
}

test "adjustments show even if they come to nothing" {
  set_time_limit(120s)
  var file = recoverable_claim()
  set_by_hand(edit file, sofa, 4000)
  expect views_with_adjustments(open_claim(file)) == all_views
}

test "a table that's sorted by adjustments keeps its rows when the last one is cleared" {
  var file = recoverable_claim()
  set_by_hand(edit file, sofa, 3500)
  tab = open_at(sofa, file)
  tab.click(role(:tab, "Items"))
  tab.click(role(:button, "Adjustments"))
  expect tab.texts(css(".row-link")) == ["Television", "Sofa"]
  enter(tab, "Set payment ($)", "")
  expect tab.texts(css(".row-link")) == ["Sofa", "Television"] and not tab.is_visible("Adjustments")
}
