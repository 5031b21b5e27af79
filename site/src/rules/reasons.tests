import json
import ./entries { Loss, Years }
import ./claim_file { ClaimFile }
import ./fixtures { omega, recoverable_claim, replace_item, ring, set_by_hand, small_outline, sofa }
import ./money { Amount }
import ./order { Order, usual_order }
import ./settlement { settle }

fn first_item_explained(outline: Outline) -> List<Text> {
  line = settle(outline, usual_order).lines[0]
  line.reductions.map(
    it => "{step_title(outline, it.pass.step)}: {reduction_reason(it, line.item)}"
  )
}

test "a shared reduction gives the figures that its share came from" {
  expect first_item_explained(small_outline()) == [
    "Claim deductible: Its share of the $1,000.00 deducted, as it made up $4,000.00 of $10,000.00.",
    "Watches cap per item: $3,600.00 is over the $1,500 cap.",
    "Valuables limit: Its share of the $3,000.00 over the limit, as it made up $1,500.00 of $6,000.00.",
    "Contents limit: Its share of the $780.00 over the limit, as it made up $750.00 of $3,900.00.",
  ]
}

test "a maximum, and a deductible that isn't met, are both mentioned" {
  var outline =
    Outline("Policy", Terms { deductible: 500, yearly_depreciation: 20, max_depreciation: 70 })
  _ = outline.add(policy_id, "Radio", :item(Loss { claimed: 100, age: 4 }))
  expect first_item_explained(outline) == [
    "Depreciation: 70% of $100.00, for 4 years at 20% a year, held to the maximum.",
    "Claim deductible: $500.00 is due, which takes all of the $30.00 that reached it.",
  ]
}

type Hundredths = Int where 0 <= it <= 10_000

fn written(percent: Hundredths) -> Text {
  (whole, fraction) = (percent / 100, percent % 100)
  if fraction == 0 { return "{whole}" }
  if fraction % 10 == 0 { "{whole}.{fraction / 10}" } else { "{whole}.{fraction.zero_pad(2)}" }
}

// The percentages come from text, as a saved claim's do, so that no type of the code's limits them.
test "any percentage with two decimals takes its exact figure, rounded down, and is shown as it is" (
  claimed: Amount,
  age: Years,
  yearly: Hundredths,
  most: Hundredths,
  own: Hundredths?,
) {
  terms = json.decode<Terms>(
    `{"yearly_depreciation":` + written(yearly) + `,"max_depreciation":` + written(most) + "}"
  )
  assessed =
    json.decode<Loss>(`{"claimed":0,"depreciation":` + (own.map(written) else "null") + "}")
  var outline = Outline("Policy", terms)
  _ = outline.add(policy_id, "Sofa", :item(Loss { ..assessed, claimed, age }))

  percent = own else min(age * yearly, most)
  lost = claimed.units * percent / 10_000
  expect settle(outline, usual_order).lines[0].payment == claimed.units - lost
  expect yearly == 0 or terms_in_brief(terms) == ["{written(yearly)}% a year"]
  if lost == 0 { return }

  reason = first_item_explained(outline)[0]
  expect reason.starts_with("Depreciation: {written(percent)}% of {dollars(claimed.units)}, ")
  expect reason.contains(" at {written(yearly)}% a year") == (own is none)
  expect reason.ends_with("held to the maximum.") == (own is none and age * yearly > most)
}

test "depreciation that a replacement has lowered gives both figures" {
  var file = recoverable_claim()
  replace_item(edit file, sofa, 3600)
  expect first_item_explained(file.outline)[0]
    == "Depreciation: 30% of $4,000.00, for 3 years at 10% a year, is $1,200.00, but only $400.00 of the claimed amount wasn't spent."
}

fn note_on_sofa(loss: Loss, order: Order = usual_order) -> Text? {
  var outline = recoverable_claim().outline
  expect outline.revise(sofa, "Sofa", :item(loss))
  recovery_note(settle(outline, order).passes, sofa)
}

test "a recoverable item's note says what was lifted, of the figure at that stage" {
  old_sofa = Loss { claimed: 4000, age: 3 }
  expect note_on_sofa(old_sofa)
    == "Its depreciation is recoverable, within the limits, once it's replaced."
  expect note_on_sofa(Loss { claimed: 4000 }) is none
  expect note_on_sofa(Loss { ..old_sofa, replaced_for: 2000 })
    == "Replaced for $2,000.00, which lifted $0.00 of depreciation."

  // It stands at $3,692.31 after its share of the deductible.
  last = Order { first: :deductibles, second: :limits, third: :depreciation }
  expect note_on_sofa(Loss { ..old_sofa, replaced_for: 4500 }, last)
    == "Replaced for $4,500.00, which lifted $1,107.69 of depreciation."
}

test "a cap or a limit says what it did about set payments" {
  var file = ClaimFile(small_outline())
  set_by_hand(edit file, ring, 2000)
  expect first_item_explained(file.outline)[2]
    == "Valuables limit: Its share of the $1,333.33 over the limit that falls on items with no set payment, as it made up $1,500.00 of $2,333.33."
  expect file.settled().passes.last().map(pass_reason)
    == "$3,833.34 in all is over the $3,120.00 left of the $4,120 limit after $1,000.00 paid earlier. None of the excess comes off the $2,000.00 that's set by hand."

  set_by_hand(edit file, omega, 3000)
  expect first_item_explained(file.outline) == [
    "Adjustment: Its payment was set by hand at $3,000.00.",
    "Watches cap per item: $3,000.00 is over the $1,500 cap. That holds even for a payment that's set by hand.",
    "Valuables limit: Its share of the $500.00 by which the set payments alone are over the limit, as it made up $1,500.00 of $3,500.00.",
  ]
}
