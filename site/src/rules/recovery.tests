import ./claim_file { ClaimFile }
import ./entries { Terms, policy_id }
import ./fixtures { recoverable_claim, replace_item, sofa, television }
import ./money { Amount }
import ./order { Order }
import ./totals { Totals, totals_within }

fn depreciation_of(file: ClaimFile, item: Id) -> Int {
  totals_within(file.settled(), item).taken_by(:depreciation)
}

fn pays(file: ClaimFile) -> Int { Totals.of(file.settled().lines).paid }

test "recoverable depreciation is taken as usual until an item is replaced" {
  expect recoverable_claim().settled().lines.map(line => line.payment) == [250_833, 179_167]
}

test "a replaced item loses the lesser of the usual figure and what wasn't spent" {
  cases: List<(Amount, Int)> = [
    (0, 120_000), (2000, 120_000), (2800, 120_000), (2800.01, 119_999), (3600, 40_000),
    (3999.99, 1), (4000, 0), (4500, 0),
  ]
  var file = recoverable_claim()
  for (cost, lost) in cases {
    replace_item(edit file, sofa, cost)
    expect depreciation_of(file, sofa) == lost and pays(file) == 550_000 - lost
  }
}

test "an item goes by the nearest setting, even with a percentage of its own" {
  var file = recoverable_claim()
  clothing = file.outline.add(policy_id, "Clothing", :level(Terms { recovery: Recovery.final }))
  loss = Loss { claimed: 1000, depreciation: 50, replaced_for: 1000 }
  coat = file.outline.add(clothing, "Coat", :item(loss)) else panic("a level holds items")
  expect depreciation_of(file, coat) == 50_000 and pays(file) == 480_000
  expect file.move(coat, policy_id)
  expect depreciation_of(file, coat) == 0 and pays(file) == 530_000

  // With no setting above it, it's final.
  expect file.outline.revise(policy_id, "Policy", :level(Terms {}))
  expect depreciation_of(file, coat) == 50_000
}

test "depreciation that comes last is still held to what wasn't spent of the claimed amount" {
  order = Order { first: :deductibles, second: :limits, third: :depreciation }
  var file = ClaimFile { ..recoverable_claim(), order }
  expect file.remove(television)
  expect depreciation_of(file, sofa) == 105_000 and pays(file) == 245_000
  replace_item(edit file, sofa, 3600)
  expect depreciation_of(file, sofa) == 40_000 and pays(file) == 310_000
}

test "nothing is still recoverable if replacing an item would lower what the policy pays" {
  // Once it's replaced the phone takes more of the limit, and loses all that to its own deductible.
  var outline = Outline("Policy", Terms { limit: 1000, recovery: Recovery.recoverable })
  phones = outline.add(policy_id, "Phones", :level(Terms { deductible: 1000 }))
  expect outline.add(phones, "Phone", :item(Loss { claimed: 1000, depreciation: 50 })) == 2
  _ = outline.add(policy_id, "Rug", :item(Loss { claimed: 1000 }))
  order = Order { first: :depreciation, second: :limits, third: :deductibles }
  var file = ClaimFile { ..ClaimFile(outline), order }
  expect pays(file) == 66_667 and file.still_recoverable(pays(file)) == 0
  replace_item(edit file, 2, 1000)
  expect pays(file) == 50_000
}
