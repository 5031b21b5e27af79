import ./entries { Loss }
import ./fixtures { small_outline }
import ./order { usual_order }
import ./settlement { settle }

fn first_item_explained(outline: Outline) -> List<Text> {
  settle(outline, usual_order).lines[0].reductions
    .map(it => "{step_title(outline, it.pass.step)}: {reduction_reason(it)}")
}

test "a shared reduction gives the figures that its share came from" {
  expect first_item_explained(small_outline()) == [
    "Claim deductible: Its share of the $1,000.00 deducted, as it made up $4,000.00 of $10,000.00.",
    "Watches cap per item: $3,600.00 is over the $1,500 cap.",
    "Valuables limit: Its share of the $3,000.00 over the limit, as it made up $1,500.00 of $6,000.00.",
    "Contents limit: Its share of the $780.00 over the limit, as it made up $750.00 of $3,900.00.",
  ]
}

test "a maximum, and a deductible that isn't met, are both mentioned" {
  var outline =
    Outline("Policy", Terms { deductible: 500, yearly_depreciation: 20, max_depreciation: 70 })
  _ = outline.add(policy_id, "Radio", :item(Loss { claimed: 100, age: 4 }))
  expect first_item_explained(outline) == [
    "Depreciation: 70% of $100.00, for 4 years at 20% a year, held to the maximum.",
    "Claim deductible: $500.00 is due, which takes all of the $30.00 that reached it.",
  ]
}
