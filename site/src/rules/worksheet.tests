import ./entries { Loss }
import ./money { Amount }
import ./steps { Ceiling }

fn item(id: Id, above: List<Id>, claimed: Amount) -> Entry {
  Entry { id, above, name: "Item {id}", kind: :item(Loss { claimed }) }
}

fn payments_after(steps: [Step]) -> List<Cents> {
  var sheet = Worksheet([item(2, [0, 1], 300), item(3, [0, 1], 100), item(4, [0], 99.99)])
  for step in steps { sheet.apply(step) }
  sheet.lines.map(line => line.payment)
}

test "a limit is shared among the items within it, and leaves the others alone" {
  ceiling = Ceiling { amount: 30_000, paid_earlier: 10_000 }
  expect payments_after([Step { scope: 1, rule: :limit(ceiling) }]) == [15_000, 5_000, 9_999]
}

test "a limit that earlier payments have overspent pays nothing" {
  ceiling = Ceiling { amount: 30_000, paid_earlier: 45_000 }
  expect payments_after([Step { scope: 1, rule: :limit(ceiling) }]) == [0, 0, 9_999]
}

test "a deductible takes no more than reaches it" {
  expect payments_after([Step { scope: 1, rule: :deductible(45_000) }]) == [0, 0, 9_999]
}

test "depreciation is rounded in the claimant's favor" {
  halve = Step { scope: 4, rule: :depreciation(50, :assessed, :final) }
  expect payments_after([halve]) == [30_000, 10_000, 5_000]
}
