import test_tabs { BrowserTab, css, open_tab, role }
import ./helpers {
  download, enter, names, open_small_claim, row, open_claim, standing, start_new, summary,
}
import ./rules/entries { Loss, policy_id }
import ./rules/fixtures {
  omega, paid_claim, payment_of, recoverable_claim, seiko, set_by_hand, sofa,
}
import ./sample

with test_tabs

test "the page opens on a sample of forty items" {
  expect sample.burglary().outline.items().size == 40
  expect summary(open_tab("/")).starts_with("$43,509.66 −$8,624.99 ")
}

test "the README's example works as it's shown" {
  set_time_limit(120s)
  tab = open_claim(sample.burglary())
  start_new(tab, "Blank policy")
  enter(tab, "Claim deductible ($)", "500")
  for (name, field, amount, yearly) in [
    ("Contents", "Limit ($)", "2,200", "10"),
    ("Watches", "Cap per item ($)", "1,500", "0"),
  ] {
    tab.click("Add level")
    enter(tab, "Name", name)
    enter(tab, field, amount)
    enter(tab, "Depreciation a year (%)", yearly)
  }

  tab.click("Paste a list")
  tab.type("List of items", "Sofa, 2500, 2\nWatch, 3000, 1")
  tab.click("Add these items")
  for (item, level) in [("Sofa", "Contents"), ("Watch", "Watches")] {
    tab.drag(css(".slip span", text: item), css(".entry b", text: level))
  }

  tab.click("Statement")
  expect tab.is_visible(
    "You claimed $5,500.00 for 2 items. The policy pays $2,200.00, and the difference of $3,300.00 is explained below."
  )
  expect tab.texts(css(".overall dt")).join(", ")
    == "Claimed, Depreciation, Claim deductible, Watches cap per item, Contents limit, To be paid"
  expect tab.texts(css(".letter .sum")).join(" ")
    == [
      "$5,500.00 −$500.00 −$500.00 −$1,200.00 −$1,100.00 $2,200.00",
      "$3,000.00 −$300.00 −$1,200.00 −$500.00 $1,000.00",
      "$2,500.00 −$500.00 −$200.00 −$600.00 $1,200.00",
    ].join(" ")
  enter(tab, "Payment ($)", "$1,500")
  expect standing(tab) == "Paid so far $1,500.00 Due now $700.00"
}

// Visits every screen, and ends on the statement.
fn expect_to_fit_a_phone(tab: BrowserTab) {
  tab.resize(360, 740)
  for screen in Screen.all {
    tab.click(role(:tab, screen.title))
    expect not tab.overflows_horizontally(css("html"))
  }
}

test "every screen fits a phone" { expect_to_fit_a_phone(open_tab("/")) }

test "large sums, a long note and a payment's statement fit a phone" {
  set_time_limit(120s)
  var file = recoverable_claim()
  _ = file.outline.add(policy_id, "Yacht", :item(Loss { claimed: 9_999_999.99, age: 2 }))
  file.record(payment_of(4_000_000, note: "0123456789".repeat(20)))
  tab = open_claim(file)
  expect_to_fit_a_phone(tab)
  expect not tab.overflows_horizontally(css("[aria-label=Payments]"))
  tab.click("Open the statement of Payment 1")
  expect tab.bounding_box(css("dialog")).width <= 360.0
    and not tab.overflows_horizontally(css("dialog"))
}

test "adjustments and a long reason fit a phone" {
  set_time_limit(120s)
  var file = sample.burglary()
  for item in file.outline.items() {
    set_by_hand(edit file, item.id, 100, reason: "0123456789".repeat(20))
  }

  expect_to_fit_a_phone(open_claim(file))
}

test "once there's a payment, every screen has its sums and says what the policy pays" {
  set_time_limit(120s)
  tab = open_claim(paid_claim())
  for entry in [policy_id, sofa] {
    tab.click(role(:tab, "Outline"))
    tab.click(row(entry))
    for screen in Screen.all {
      tab.click(role(:tab, screen.title))
      expect standing(tab) == "Still recoverable $1,700.00 Paid so far $4,300.00 Due now $0.00"
      expect tab.has_text(css(".screen"), "Policy pays") and not tab.screen().contains("To be paid")
    }
  }

  tab.click(role(:tab, "Items"))
  expect download(tab, "Download all as CSV").contains(",Limits,Policy pays,")
}

test "every field of an item that isn't added yet outlasts a visit to every screen" {
  typed = [("New item", "Sofa"), ("Amount ($)", "300.25"), ("Years old", "4")]
  tab = open_small_claim()
  for (field, text) in typed { tab.type(field, text) }
  for screen in Screen.all.reversed() { tab.click(role(:tab, screen.title)) }
  expect tab.count(css(".tray input")) == typed.size
  for (field, text) in typed { expect tab.value(field) == text }
}

test "two tabs keep each other's changes, and Undo in one doesn't erase the other's" {
  first = open_small_claim()
  second = open_tab("/")
  first.click(row(omega))
  second.click(row(seiko))
  second.type("Name", "Casio")
  enter(first, "Name", "Rolex")
  second.press("enter")
  expect names(first).contains("Rolex, Casio") and names(second) == names(first)
  expect first.is_disabled("Undo")
}

test "clicking and typing at random breaks nothing" {
  set_time_limit(120s)
  open_small_claim().run_random_steps(150)
}

test "clicking and typing at random breaks nothing in a claim with payments" {
  set_time_limit(120s)
  tab = open_claim(paid_claim())
  tab.click("Statement")
  tab.run_random_steps(80)
}
