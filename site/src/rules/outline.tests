import ./entries { Loss }

const contents: Id = 1
const valuables: Id = 2
const watch: Id = 3
const repair: Id = 4

fn nested() -> Outline {
  var outline = Outline("Policy", Terms {})
  _ = outline.add(policy_id, "Contents", :level(Terms {}))
  _ = outline.add(contents, "Valuables", :level(Terms {}))
  _ = outline.add(valuables, "Watch", :item(Loss { claimed: 900 }))
  _ = outline.add(watch, "Repair", :earlier_payment(120))
  outline
}

test "an earlier payment counts against all that's above it, and nothing below" {
  var outline = nested()
  _ = outline.add(contents, "Flood", :earlier_payment(1000))
  expect [policy_id, contents, valuables, watch].map(id => outline.paid_earlier(id))
    == [112_000, 112_000, 12_000, 12_000]
}

test "a level moves with all that it holds" {
  var outline = nested()
  expect outline.move(valuables, policy_id)
  expect outline.entries[repair].above == [policy_id, valuables, watch]
  expect outline.paid_earlier(contents) == 0
}

test "nothing moves to a place that makes no sense" {
  var outline = nested()
  expect not outline.move(contents, valuables) and not outline.move(contents, contents)
  expect not outline.move(policy_id, contents) and not outline.move(valuables, none)
  expect not outline.move(watch, 99) and not outline.move(99, contents)

  // Either of these would stop the repair from counting against the policy.
  expect not outline.move(repair, none) and not outline.move(watch, none)
  expect outline.add(watch, "Strap", :item(Loss { claimed: 5 })) is none
  expect not outline.revise(contents, "Contents", :earlier_payment(1))
  expect outline == nested()
}

test "what a removed entry held moves up" {
  var outline = nested()
  expect outline.remove(valuables) and outline.remove(watch)
  expect outline.get(repair)?.holder() == contents
  expect not outline.remove(policy_id) and not outline.remove(watch)
}

test "a saved outline that skips a level isn't read" {
  saved = json.encode(nested())
  expect json.try_decode<Outline>(saved) == nested()
  expect json.try_decode<Outline>(saved.replace("[0,1,2]", "[0,2]")) is none
}
