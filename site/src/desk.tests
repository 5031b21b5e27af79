// Each way to change a claim saves that change, and leaves the rest of the file as it was.
import test_tabs { BrowserTab, TabStorageArea, css, in_row, open_tab, role, wait }
import ./earlier_version/texts { paid_before_set_payments }
import ./helpers { download, enter, open_claim, row, saved_claim, start_new }
import ./rules/entries { Loss, Terms }
import ./rules/fixtures { bicycle, contents, omega, ring, seiko, unusual_file, watches }
import ./rules/next_claim { next_claim }

with test_tabs

test "a new heading changes nothing else" {
  var expected = unusual_file()
  tab = open_claim(expected)
  tab.click("Statement")
  enter(tab, "Claim number", "8")
  expected.heading.reference = "8"
  expect saved_claim(tab) == expected
}

test "a new order of stages changes nothing else" {
  var expected = unusual_file()
  tab = open_claim(expected)
  tab.press_in("Move Limits", "space")
  tab.press("right")
  tab.press("space")
  expected.order = Order { first: :depreciation, second: :limits, third: :deductibles }
  expect saved_claim(tab) == expected
}

test "adding, renaming and revising change only the outline" {
  var expected = unusual_file()
  tab = open_claim(expected)
  tab.click("Add level")
  enter(tab, "Name", "Garden")
  enter(tab, "Limit ($)", "300")
  _ = expected.outline.add(policy_id, "Garden", :level(Terms { limit: 300 }))
  expect saved_claim(tab) == expected

  tab.click("Paste a list")
  tab.type("List of items", "Rug, 300, 2")
  tab.click("Add these items")
  _ = expected.outline.add(none, "Rug", :item(Loss { claimed: 300, age: 2 }))
  expect saved_claim(tab) == expected
}

test "moving, removing and filing change only the outline and its arrangement" {
  var expected = unusual_file()
  tab = open_claim(expected)
  tab.click(row(omega))
  tab.press("alt+shift+up")
  expect expected.move(omega, watches, seiko) and saved_claim(tab) == expected

  tab.click(row(ring))
  tab.click("Remove")
  expect expected.remove(ring) and saved_claim(tab) == expected

  tab.click(role(:tab, "Items"))
  tab.click(in_row("Bicycle", role(:checkbox)))
  tab.click("File ticked items under…")
  tab.click(role(:menuitem, "Contents"))
  expect expected.move(bicycle, contents) and saved_claim(tab) == expected
}

test "the next claim is saved whole, and so is what Undo and Redo bring back" {
  tab = open_claim(unusual_file())
  start_new(tab, "Next claim on this policy")
  expect saved_claim(tab) == next_claim(unusual_file())
  tab.click("Undo")
  expect saved_claim(tab) == unusual_file()
  tab.click("Redo")
  expect saved_claim(tab) == next_claim(unusual_file())
}

test "the last 200 changes can be undone" {
  set_time_limit(480s)
  tab = open_claim(ClaimFile.blank())
  for limit in 1..=201 { enter(tab, "Limit ($)", "${limit}") }
  for _ in 0..200 { tab.click("Undo") }
  expect tab.value("Limit ($)") == "1.00" and tab.is_disabled("Undo")
}

// What a place in the browser's storage may hold.
type Held = nothing | older_claim | damaged | later_version

// Each place has a text of its own, so that one can't pass for another.
fn Held.text(self, place: Str) -> Text? {
  claim_text = paid_before_set_payments.replace(`"claimant":""`, "\"claimant\":\"{place}\"")
  match self {
    :nothing => none
    :older_claim => claim_text
    :damaged => claim_text.first_bytes(100)
    :later_version =>
      claim_text.replace(`{"stet_version":2,"heading"`, `{"stet_version":99,"heading"`)
  }
}

fn all_stored(tab: BrowserTab) -> List<Text> {
  [TabStorageArea.local, :unsent]
    .flat_map(area => tab.stored_keys(area).filter_map(key => tab.stored(area, key)))
    .sorted()
}

test "a save leaves only the claim and any that can't be read, and a failed one loses neither" {
  set_time_limit(120s)

  // Whatever the claim's own place holds, each other place holds each thing in turn.
  (own, turn) = (each(Held.all), each(0..Held.all.size))
  places: List<(TabStorageArea, Text, Held)> = [
    (:unsent, "claim", own),
    (:unsent, "claim.replaced", Held.all[turn]),
    (:local, "claim", Held.all[(turn + 1) % Held.all.size]),
    (:local, "claim.replaced", Held.all[(turn + 2) % Held.all.size]),
  ]

  tab = open_tab("/")
  var unreadable = List<Text>()
  for (area, key, held) in places {
    text = held.text("{area.name} {key}") else continue
    tab.store(area, key, text, is_heard: false)
    if held != :older_claim { unreadable.push(text) }
  }

  tab.reload()
  opened = download(tab, "Save to a file")
  tab.set_storage_full(true)
  tab.click("Add level")
  tab.set_storage_full(false)
  tab.reload()
  expect download(tab, "Save to a file") == opened
    and unreadable.all(text => all_stored(tab).has(text))

  tab.click("Add level")
  expect all_stored(tab) == (unreadable + [download(tab, "Save to a file")]).sorted()
  tab.click("Undo")
  expect all_stored(tab) == (unreadable + [opened]).sorted()
}

test "a claim that an earlier version couldn't read, and put aside, is kept" {
  tab = open_claim(unusual_file())
  tab.store(:unsent, "claim.unread", paid_before_set_payments)
  tab.click("Add level")
  expect tab.stored(:unsent, "claim.unread") == paid_before_set_payments
}

test "the first edit of an older claim is an ordinary one, which keeps a payment's note" {
  tab = open_tab("/")
  tab.store(:unsent, "claim", paid_before_set_payments)
  tab.click("Statement")
  tab.type("Note", "Advance")
  enter(tab, "Claimant", "Ann Lee")
  wait(1s)
  expect tab.value("Note") == "Advance" and tab.is_enabled("Undo")
}
