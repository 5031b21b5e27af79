import ./entries { Loss, Terms, policy_id }
import ./fixtures { contents, laptop, omega, small_outline, watches }
import ./money { Cents }
import ./order { usual_order }

fn payments(outline: Outline, order: Order = usual_order) -> List<Cents> {
  settle(outline, order).lines.map(line => line.payment)
}

test "payments pass upward through the deductible, a cap and two limits" {
  expect payments(small_outline()) == [60_000, 36_000, 144_000, 72_000, 0]
}

test "a deductible that comes last is taken from what the limits let through" {
  order = Order { first: :depreciation, second: :limits, third: :deductibles }
  expect payments(small_outline(), order).sum() == 312_000 - 100_000
}

test "depreciation that comes last is a percentage of what's left" {
  // 3,000 and 2,000 reach Contents, so the laptop has two fifths of 2,120, and loses half of that.
  order = Order { first: :limits, second: :deductibles, third: :depreciation }
  expect payments(small_outline(), order)[3] == 42_400
}

test "an earlier payment for an item uses up its cap, and the limits above it" {
  var outline = Outline("Policy", Terms { limit: 2100, item_cap: 1500 })
  first = outline.add(policy_id, "First", :item(Loss { claimed: 4000 }))
  _ = outline.add(policy_id, "Second", :item(Loss { claimed: 4000 }))
  _ = outline.add(first, "Repair", :earlier_payment(1000))

  // The caps let 500 and 1,500 through, and those share the 1,100 that's left.
  expect payments(outline) == [27_500, 82_500]
}

test "a level's own deductible comes off its items before the claim's comes off them all" {
  var outline = Outline("Policy", Terms { deductible: 100 })
  phones = outline.add(policy_id, "Phones", :level(Terms { deductible: 200 }))
  _ = outline.add(phones, "Hers", :item(Loss { claimed: 600 }))
  _ = outline.add(phones, "His", :item(Loss { claimed: 200 }))
  _ = outline.add(policy_id, "Coat", :item(Loss { claimed: 400 }))
  expect payments(outline) == [40_500, 13_500, 36_000]
}

test "depreciation has the nearest rate and maximum, unless the item has its own figure" {
  var outline = Outline("Policy", Terms { yearly_depreciation: 10, max_depreciation: 70 })
  gadgets = outline.add(policy_id, "Gadgets", :level(Terms { yearly_depreciation: 20 }))
  _ = outline.add(policy_id, "Coat", :item(Loss { claimed: 100, age: 3 }))
  _ = outline.add(gadgets, "Phone", :item(Loss { claimed: 100, age: 3 }))
  _ = outline.add(gadgets, "Radio", :item(Loss { claimed: 100, age: 999 }))
  _ = outline.add(gadgets, "Drone", :item(Loss { claimed: 100, age: 3, depreciation: 95 }))
  expect payments(outline) == [7_000, 4_000, 3_000, 500]
}

test "an item that's assessed at 0% loses nothing, however old it is" {
  var outline = Outline("Policy", Terms { yearly_depreciation: 10 })
  _ = outline.add(policy_id, "Violin", :item(Loss { claimed: 100, age: 8, depreciation: 0 }))
  expect payments(outline) == [10_000]
}

test "the nearest maximum applies, whether it's larger or smaller than the one above it" {
  var outline = Outline("Policy", Terms { yearly_depreciation: 10, max_depreciation: 50 })
  clothes = outline.add(policy_id, "Clothes", :level(Terms { max_depreciation: 80 }))
  furs = outline.add(clothes, "Furs", :level(Terms { max_depreciation: 0 }))
  shoes = outline.add(clothes, "Shoes", :level(Terms {}))
  for level in [some(policy_id), clothes, furs, shoes] {
    _ = outline.add(level, "Old thing", :item(Loss { claimed: 100, age: 9 }))
  }

  expect payments(outline) == [5_000, 2_000, 10_000, 2_000]
}

test "a claim with no items has no lines" {
  expect payments(Outline("Policy", Terms { limit: 0, deductible: 500 })).is_empty()
}

test "what's over a cap doesn't use up the deductible first" {
  var outline = Outline("Policy", Terms { deductible: 500, item_cap: 1500 })
  _ = outline.add(policy_id, "Watch", :item(Loss { claimed: 5000 }))
  _ = outline.add(policy_id, "Coat", :item(Loss { claimed: 1000 }))
  expect payments(outline) == [150_000, 91_667]
}
