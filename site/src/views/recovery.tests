// Recoverable depreciation, as it's set and shown on the page.
import test_tabs { BrowserTab, css, role }
import ../earlier_version/texts { sample_before_payments, sample_before_set_payments }
import ../helpers { download, enter, open_claim, payments, row, standing, to_be_paid }
import ../rules/claim_file { ClaimFile }
import ../rules/entries { Id, Loss, Recovery, Terms, policy_id }
import ../rules/order { Order }
import ../rules/fixtures { recoverable_claim, replace_item, sofa, television }

with test_tabs

// The selected item's depreciation, which is blank if it has none.
fn depreciation(tab: BrowserTab) -> Text {
  tab.texts(css(".inspector .tone-depreciation .sum")).join("")
}

test "a replacement lifts depreciation as far as it was paid for, and its account says so" {
  tab = open_claim(recoverable_claim())
  expect payments(tab) == "$4,300.00 $2,508.33 $1,791.67"
  tab.click(row(sofa))
  enter(tab, "Replaced for ($)", "$3,600")
  expect depreciation(tab) == "−$400.00" and to_be_paid(tab) == "$5,100.00"
  tab.click("Statement")
  expect tab.texts(css(".accounts .note")) == [
    "Replaced for $3,600.00, which lifted $800.00 of depreciation.",
    "Its depreciation is recoverable, within the limits, once it's replaced.",
  ]
}

test "a replaced coat keeps its depreciation only while it's under a final level" {
  set_time_limit(120s)
  (clothing, coat): (Id, Id) = (3, 4)
  tab = open_claim(recoverable_claim())
  tab.click("Add level")
  enter(tab, "Name", "Clothing")
  tab.type("Depreciation is", "Final")
  tab.type("New item", "Coat")
  tab.type("Amount ($)", "1000")
  enter(tab, "Years old", "5")
  tab.type("Filed under", "Clothing")
  enter(tab, "Replaced for ($)", "1000")
  expect depreciation(tab) == "−$500.00" and to_be_paid(tab) == "$4,800.00"
  expect not tab.is_visible(css(".note")) and standing(tab) == "Still recoverable $1,700.00"

  tab.type("Filed under", "Policy")
  expect depreciation(tab) == "" and to_be_paid(tab) == "$5,300.00"
  expect standing(tab) == "Still recoverable $1,700.00"
  tab.click("Undo")
  expect to_be_paid(tab) == "$4,800.00"

  tab.click(row(clothing))
  tab.type("Depreciation is", "As above")
  tab.reload()
  tab.click(row(coat))
  expect depreciation(tab) == "" and to_be_paid(tab) == "$5,300.00"
  expect standing(tab) == "Still recoverable $1,700.00"
  expect tab.texts(css(".note"))
    == ["Replaced for $1,000.00, which lifted $500.00 of depreciation."]
}

test "what's still recoverable follows the order of stages, and shows in every view" {
  set_time_limit(120s)
  order = Order { first: :deductibles, second: :limits, third: :depreciation }
  tab = open_claim(ClaimFile { ..recoverable_claim(), order })
  tab.click(row(television))
  tab.click("Remove")
  for screen in ["Flow", "Items", "Statement", "Outline"] {
    tab.click(role(:tab, screen))
    expect to_be_paid(tab) == "$2,450.00" and standing(tab) == "Still recoverable $1,050.00"
  }

  tab.click(row(sofa))
  expect depreciation(tab) == "−$1,050.00"
  enter(tab, "Replaced for ($)", "3600")
  expect depreciation(tab) == "−$400.00" and to_be_paid(tab) == "$3,100.00"
  expect standing(tab) == "Still recoverable $0.00"
}

test "little of the sample's depreciation can be recovered, since its Contents limit is used up" {
  tab = open_claim(ClaimFile.blank())
  tab.store(:unsent, "claim", sample_before_payments)
  expect standing(tab) == ""
  tab.type("Depreciation is", "Recoverable")
  expect to_be_paid(tab) == "$19,667.15" and standing(tab) == "Still recoverable $13.38"
  expect tab.texts(css(".stages .tone-depreciation strong")) == ["−$6,578.11"]
}

test "the outline, the table and its download mark what's replaced and what awaits it" {
  set_time_limit(120s)
  var file = recoverable_claim()
  replace_item(edit file, sofa, 3600)
  clothing = file.outline.add(policy_id, "Clothing", :level(Terms { recovery: Recovery.final }))
  _ = file.outline.add(clothing, "Hat", :item(Loss { claimed: 0 }))
  _ = file.outline.add(clothing, "Scarf", :item(Loss { claimed: 0, replaced_for: 0 }))
  tab = open_claim(file)
  expect tab.texts(css(".entry .words > *")).join(", ")
    == "Policy, $500 deductible · 10% a year · recoverable, Sofa, Replaced, Television, Awaits replacement, Clothing, final, Hat, Scarf, Replaced"

  tab.click(role(:tab, "Items"))
  expect tab.texts(css(".schedule :is(.row-link, .replacement)")).join(", ")
    == "Sofa, Replaced for $3,600.00, Television, Awaits replacement, Hat, Scarf, Replaced for $0.00"
  tab.type("Search the items", "awaits")
  expect tab.texts(css(".row-link")) == ["Television"]
  sheet = download(tab, "Download all as CSV")
  lines = sheet.lines()
  expect lines[0].ends_with(",Limits,To be paid,Replacement,Replaced for")
  expect lines[1..] == [
    "Sofa,Policy,4000.00,0.00,400.00,321.43,0.00,3278.57,Replaced,3600.00",
    "Television,Policy,2500.00,0.00,500.00,178.57,0.00,1821.43,Awaits replacement,",
    "Hat,Clothing,0.00,0.00,0.00,0.00,0.00,0.00,,",
    "Scarf,Clothing,0.00,0.00,0.00,0.00,0.00,0.00,Replaced,0.00",
  ]
}

test "only the sample's items that lose something to depreciation await replacement" {
  set_time_limit(120s)
  tab = open_claim(ClaimFile.blank())
  tab.store(:unsent, "claim", sample_before_set_payments)
  tab.type("Depreciation is", "Recoverable")
  expect to_be_paid(tab) == "$19,667.15" and standing(tab) == "Still recoverable $13.38"
  tab.click(role(:tab, "Items"))
  sheet = download(tab, "Download all as CSV")
  awaited = sheet.lines().filter(line => line.contains("Awaits replacement"))
  expect awaited.size == 20
  expect not awaited.any(line => line.contains("Cash") or line.contains("Watches"))
  tab.click("Statement")
  expect tab.count(css(".accounts .note")) == 20
}

test "an item that's left with nothing before depreciation doesn't await replacement" {
  order = Order { first: :limits, second: :deductibles, third: :depreciation }
  var file = ClaimFile { ..recoverable_claim(), order }
  rugs = file.outline.add(policy_id, "Rugs", :level(Terms { limit: 0 }))
  expect file.outline.add(rugs, "Rug", :item(Loss { claimed: 900, age: 5 })) == 4
  tab = open_claim(file)
  tab.click(row(4))
  expect tab.texts(css(".words:has(.awaited) b")) == ["Sofa", "Television"]
  expect not tab.is_visible(css(".note"))
}
