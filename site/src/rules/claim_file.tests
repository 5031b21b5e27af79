import json
import ./entries { Loss, policy_id }
import ./fixtures {
  bicycle, contents, laptop, omega, seiko, small_outline, unusual_file, valuables, watches,
}
import ./generator { Edit, Pick, built }

fn names(file: ClaimFile) -> Text { file.arranged().map(entry => entry.name).join(", ") }

test "entries are shown under their holders, in the order that they were put in" {
  var file = ClaimFile(small_outline())
  expect file.move(seiko, watches, omega) and file.move(laptop, contents, valuables)
  expect names(file)
    == "Home policy, Contents, Laptop, Valuables, Watches, Seiko, Omega, Ring, Lost brooch, Bicycle"
  expect file.move(bicycle, watches, omega) and file.move(seiko, none)
  expect names(file)
    == "Home policy, Contents, Laptop, Valuables, Watches, Bicycle, Omega, Ring, Lost brooch, Seiko"
}

test "of the items that were filed at once, all but the last keep the place of a removed level" {
  var file = ClaimFile(small_outline())
  expect file.file_all([laptop, bicycle], watches) and file.remove(watches)
  expect names(file)
    == "Home policy, Contents, Valuables, Omega, Seiko, Laptop, Ring, Lost brooch, Bicycle"
}

test "an odd cent stays with its item when equal siblings are reordered" {
  var file = ClaimFile(Outline("Policy", Terms { deductible: 100 }))
  for name in ["A", "B", "C"] {
    _ = file.outline.add(policy_id, name, :item(Loss { claimed: 100 }))
  }

  expect file.move(3, policy_id, 1) and names(file) == "Policy, C, A, B"
  expect file.settled().lines.map(line => "{line.item.name} {line.payment}")
    == ["A 6666", "B 6667", "C 6667"]
}

test "what an item would be paid under a level follows the policy's order" {
  order = Order { first: :limits, second: :deductibles, third: :depreciation }
  terms = Terms { limit: 600, deductible: 100, yearly_depreciation: 10 }
  var file = ClaimFile { ..ClaimFile(Outline("Policy", terms)), order }
  expect file.outline.add(none, "Sofa", :item(Loss { claimed: 1000, age: 2 })) == 1

  // 1,000 is held to 600, loses 100, and then a fifth. The usual order would pay 600.
  expect file.payment_if_filed(1, policy_id) == 40_000
  expect file.payment_if_filed(1, 99) is none
}

test "every term and figure is kept from a claim that was saved with whole percentages" {
  saved = `{"heading":{},"order":{"first":"depreciation","second":"deductibles","third":"limits"},`
    + `"outline":{"entries":[{"id":0,"above":[],"name":"Policy","kind":{"level":{"limit":900.00,`
    + `"item_cap":800.00,"deductible":7.00,"yearly_depreciation":25,"max_depreciation":100}}},`
    + `{"id":1,"above":[0],"name":"Sofa","kind":{"item":{"claimed":6.50,"age":3,"depreciation":1}}}]}}`

  var outline = Outline("Policy", Terms {
    limit: 900,
    item_cap: 800,
    deductible: 7,
    yearly_depreciation: 25,
    max_depreciation: 100,
  })

  _ = outline.add(policy_id, "Sofa", :item(Loss { claimed: 6.50, age: 3, depreciation: 1 }))
  expect json.try_decode<ClaimFile>(saved) == ClaimFile(outline)
}

test "any terms and any loss are read back as they were saved" (terms: Terms, loss: Loss) {
  var file = ClaimFile(Outline("Policy", terms))
  _ = file.outline.add(policy_id, "Sofa", :item(loss))
  expect json.try_decode<ClaimFile>(json.encode(file)) == file
}

test "filing items at once is the same as moving them one at a time" (
  edits: List<Edit>,
  choices: List<u8>,
  choice_of_level: Pick,
) {
  var file = built(edits + [Edit.add_unfiled(1, 0, none)], usual_order)
  (items, levels) = (file.outline.items(), file.outline.entries.filter(it => it.kind is :level(_)))
  level = levels[choice_of_level % levels.size].id
  var ticked = List<Id>(), by_hand = copy file
  for id in choices.map(choice => items[choice % items.size].id) {
    if not ticked.has(id) { ticked.push(id) }
  }

  for id in ticked { expect by_hand.move(id, level) }
  expect file.file_all(ticked, level)
  expect file.outline == by_hand.outline and file.arranged() == by_hand.arranged()

  // What a removed level held keeps its order only if the arrangement behind it is the same too.
  expect file.remove(level) == by_hand.remove(level) and file.arranged() == by_hand.arranged()
}
