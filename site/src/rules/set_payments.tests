// Payments that are set by hand, worked out by hand.
import json
import ./claim_file { ClaimFile }
import ./entries { Id, Loss, Terms, policy_id }
import ./fixtures { recoverable_claim, replace_item, set_by_hand, sofa, television }
import ./money { Amount }
import ./next_claim { next_claim }
import ./order { Order, usual_order }
import ./steps { ByCause }
import ./totals { Totals, totals_within }

fn payments(file: ClaimFile) -> List<Int> { file.settled().lines.map(line => line.payment) }

fn totals_of(file: ClaimFile, id: Id) -> Totals { totals_within(file.settled(), id) }

fn add_item(edit file: ClaimFile, holder: Id?, name: Str, loss: Loss) -> Id {
  file.outline.add(holder, name, :item(loss)) else panic("a level holds items")
}

test "a set payment has one reduction, and the other item bears the whole deductible" {
  var file = recoverable_claim()
  set_by_hand(edit file, sofa, 3500)
  expect totals_of(file, sofa)
    == Totals { claimed: 400_000, lost: ByCause { adjustment: 500.00 }, paid: 350_000 }
  expect totals_of(file, television) == Totals {
    claimed: 250_000,
    lost: ByCause { depreciation: 500.00, deductibles: 500.00 },
    paid: 150_000,
  }

  expect file.still_recoverable(500_000) == 50_000
  set_by_hand(edit file, sofa, none, reason: "Agreed")
  expect payments(file) == [250_833, 179_167]
}

test "an item that's denied is paid nothing, and none of it is recoverable" {
  var file = recoverable_claim()
  set_by_hand(edit file, television, 0)
  expect totals_of(file, television)
    == Totals { claimed: 250_000, lost: ByCause { adjustment: 2500.00 } }
  expect payments(file) == [230_000, 0] and file.still_recoverable(230_000) == 120_000
}

test "an item that's approved in full has no reduction, replaced or not" {
  var file = recoverable_claim()
  set_by_hand(edit file, sofa, 4000)
  replace_item(edit file, sofa, each(none, 3600))
  expect file.settled().lines[0].reductions.is_empty() and payments(file) == [400_000, 150_000]
}

test "a set payment is the same in every order of the stages" (order: Order) {
  var file = ClaimFile { ..recoverable_claim(), order }
  set_by_hand(edit file, sofa, 3500)
  stages = order.stages().filter(stage => stage != :limits)
  expect payments(file) == [350_000, if stages[0] == :deductibles { 160_000 } else { 150_000 }]
}

test "a set payment only counts once its item is filed" {
  var file = recoverable_claim()
  lamp = add_item(edit file, none, "Lamp", Loss { claimed: 300, set_payment: 250 })
  expect totals_of(file, lamp) == Totals { claimed: 30_000, lost: ByCause { unfiled: 300.00 } }
  expect file.payment_if_filed(lamp, policy_id) == 25_000 and file.move(lamp, policy_id)
  expect totals_of(file, lamp).taken_by(:adjustment) == 5000
    and payments(file) == [250_833, 179_167, 25_000]
}

test "the other items share each deductible" {
  var file = recoverable_claim()
  phones = file.outline.add(policy_id, "Phones", :level(Terms { deductible: 100 }))
  _ = add_item(edit file, phones, "Phone", Loss { claimed: 900, set_payment: 800 })
  tablet = add_item(edit file, phones, "Tablet", Loss { claimed: 300 })
  expect file.settled().lines[3].reductions.map(it => it.amount) == [10_000, 2000]
  expect payments(file) == [252_000, 180_000, 80_000, 18_000]

  // What they can't bear isn't taken.
  expect file.outline.revise(tablet, "Tablet", :item(Loss { claimed: 30 }))
  expect payments(file) == [250_833, 179_167, 80_000, 0]
}

// The sofa's payment is set to $3,500, and $1,000 was paid on an earlier claim.
fn limited_claim(order: Order, limit: Amount? = none, item_cap: Amount? = none) -> ClaimFile {
  var file = ClaimFile { ..recoverable_claim(), order }
  terms = Terms { ..file.outline.entries[0].terms(), limit, item_cap }
  expect file.outline.revise(policy_id, "Policy", :level(terms))
  _ = file.outline.add(sofa, "Repair", :earlier_payment(1000))
  set_by_hand(edit file, sofa, 3500)
  file
}

test "a set payment that fits in a limit is paid whole, and the others bear the excess" {
  expect payments(limited_claim(usual_order, limit: 5000)) == [350_000, 50_000]
}

test "a set payment is only cut by as much as it's over a limit or a cap" (order: Order) {
  expect payments(limited_claim(order, limit: 4500)) == [350_000, 0]
  expect payments(limited_claim(order, limit: 4499.99)) == [349_999, 0]
  expect payments(limited_claim(order, limit: 900)) == [0, 0]
  expect payments(limited_claim(order, item_cap: 4500))[0] == 350_000
  expect totals_of(limited_claim(order, item_cap: 3000), sofa) == Totals {
    claimed: 400_000,
    lost: ByCause { adjustment: 500.00, limits: 1500.00 },
    paid: 200_000,
  }
}

test "set payments that are over a limit together share the excess" (order: Order) {
  var file = limited_claim(order, limit: 5000)
  _ = add_item(edit file, policy_id, "Rug", Loss { claimed: 9000, set_payment: 1500 })
  expect payments(file) == [280_000, 0, 120_000]
  expect next_claim(file).outline.paid_earlier(policy_id) == 500_000
}

test "a file is refused if a set payment is over its claimed amount" {
  var file = recoverable_claim()
  set_by_hand(edit file, sofa, 4000, reason: "Approved in full")
  saved = json.encode(file)
  damaged = saved.replace(`"set_payment":4000.00`, `"set_payment":4000.01`)
  expect json.try_decode<ClaimFile>(saved) == file and json.try_decode<ClaimFile>(damaged) is none
}
