// Each way to change a claim saves that change, and leaves the rest of the file as it was.
import test_tabs { in_row, role }
import ./helpers { enter, open_claim, row, saved_claim, start_new }
import ./rules/entries { Loss, Terms }
import ./rules/fixtures { bicycle, contents, omega, ring, seiko, unusual_file, watches }
import ./rules/next_claim { next_claim }

with test_tabs

test "a new heading changes nothing else" {
  var expected = unusual_file()
  tab = open_claim(expected)
  tab.click("Statement")
  enter(tab, "Claim number", "8")
  expected.heading.reference = "8"
  expect saved_claim(tab) == expected
}

test "a new order of stages changes nothing else" {
  var expected = unusual_file()
  tab = open_claim(expected)
  tab.press_in("Move Limits", "space")
  tab.press("right")
  tab.press("space")
  expected.order = Order { first: :depreciation, second: :limits, third: :deductibles }
  expect saved_claim(tab) == expected
}

test "adding, renaming and revising change only the outline" {
  var expected = unusual_file()
  tab = open_claim(expected)
  tab.click("Add level")
  enter(tab, "Name", "Garden")
  enter(tab, "Limit ($)", "300")
  _ = expected.outline.add(policy_id, "Garden", :level(Terms { limit: 300 }))
  expect saved_claim(tab) == expected

  tab.click("Paste a list")
  tab.type("List of items", "Rug, 300, 2")
  tab.click("Add these items")
  _ = expected.outline.add(none, "Rug", :item(Loss { claimed: 300, age: 2 }))
  expect saved_claim(tab) == expected
}

test "moving, removing and filing change only the outline and its arrangement" {
  var expected = unusual_file()
  tab = open_claim(expected)
  tab.click(row(omega))
  tab.press("alt+shift+up")
  expect expected.move(omega, watches, seiko) and saved_claim(tab) == expected

  tab.click(row(ring))
  tab.click("Remove")
  expect expected.remove(ring) and saved_claim(tab) == expected

  tab.click(role(:tab, "Items"))
  tab.click(in_row("Bicycle", role(:checkbox)))
  tab.click("File ticked items under…")
  tab.click(role(:menuitem, "Contents"))
  expect expected.move(bicycle, contents) and saved_claim(tab) == expected
}

test "the next claim is saved whole, and so is what Undo and Redo bring back" {
  tab = open_claim(unusual_file())
  start_new(tab, "Next claim on this policy")
  expect saved_claim(tab) == next_claim(unusual_file())
  tab.click("Undo")
  expect saved_claim(tab) == unusual_file()
  tab.click("Redo")
  expect saved_claim(tab) == next_claim(unusual_file())
}

test "the last 200 changes can be undone" {
  set_time_limit(480s)
  tab = open_claim(ClaimFile.blank())
  for limit in 1..=201 { enter(tab, "Limit ($)", "${limit}") }
  for _ in 0..200 { tab.click("Undo") }
  expect tab.value("Limit ($)") == "1.00" and tab.is_disabled("Undo")
}
