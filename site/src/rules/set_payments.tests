// Payments that are set by hand, worked out by hand.
import json
import ./claim_file { ClaimFile }
import ./entries { Id, Loss, Terms, policy_id }
import ./fixtures { recoverable_claim, replace_item, set_by_hand, sofa, television }
import ./order { Order }
import ./totals { Totals, totals_within }

fn payments(file: ClaimFile) -> List<Int> { file.settled().lines.map(line => line.payment) }

fn totals_of(file: ClaimFile, id: Id) -> Totals { totals_within(file.settled(), id) }

fn add_item(edit file: ClaimFile, holder: Id?, name: Str, loss: Loss) -> Id {
  file.outline.add(holder, name, :item(loss)) else panic("a level holds items")
}

test "a set payment has one reduction, and the other item bears the whole deductible" {
  var file = recoverable_claim()
  set_by_hand(edit file, sofa, 3500)
  expect totals_of(file, sofa) == Totals { claimed: 400_000, adjustments: 50_000, paid: 350_000 }
  expect totals_of(file, television)
    == Totals { claimed: 250_000, depreciation: 50_000, deductibles: 50_000, paid: 150_000 }
  expect file.still_recoverable(500_000) == 50_000
  set_by_hand(edit file, sofa, none, reason: "Agreed")
  expect payments(file) == [250_833, 179_167]
}

test "an item that's denied is paid nothing, and none of it is recoverable" {
  var file = recoverable_claim()
  set_by_hand(edit file, television, 0)
  expect totals_of(file, television) == Totals { claimed: 250_000, adjustments: 250_000 }
  expect payments(file) == [230_000, 0] and file.still_recoverable(230_000) == 120_000
}

test "an item that's approved in full has no reduction, replaced or not" {
  var file = recoverable_claim()
  set_by_hand(edit file, sofa, 4000)
  replace_item(edit file, sofa, each(none, 3600))
  expect file.settled().lines[0].reductions.is_empty() and payments(file) == [400_000, 150_000]
}

test "a set payment is the same in every order of the stages" (order: Order) {
  var file = ClaimFile { ..recoverable_claim(), order }
  set_by_hand(edit file, sofa, 3500)
  stages = order.stages().filter(stage => stage != :limits)
  expect payments(file) == [350_000, if stages[0] == :deductibles { 160_000 } else { 150_000 }]
}

test "a set payment only counts once its item is filed" {
  var file = recoverable_claim()
  lamp = add_item(edit file, none, "Lamp", Loss { claimed: 300, set_payment: 250 })
  expect totals_of(file, lamp) == Totals { claimed: 30_000, unfiled: 30_000 }
  expect file.payment_if_filed(lamp, policy_id) == 25_000 and file.move(lamp, policy_id)
  expect totals_of(file, lamp).adjustments == 5000 and payments(file) == [250_833, 179_167, 25_000]
}

test "the other items share each deductible" {
  var file = recoverable_claim()
  phones = file.outline.add(policy_id, "Phones", :level(Terms { deductible: 100 }))
  _ = add_item(edit file, phones, "Phone", Loss { claimed: 900, set_payment: 800 })
  tablet = add_item(edit file, phones, "Tablet", Loss { claimed: 300 })
  expect file.settled().lines[3].reductions.map(it => it.amount) == [10_000, 2000]
  expect payments(file) == [252_000, 180_000, 80_000, 18_000]

  // What they can't bear isn't taken.
  expect file.outline.revise(tablet, "Tablet", :item(Loss { claimed: 30 }))
  expect payments(file) == [250_833, 179_167, 80_000, 0]
}

test "a file is refused if a set payment is over its claimed amount" {
  var file = recoverable_claim()
  set_by_hand(edit file, sofa, 4000, reason: "Approved in full")
  saved = json.encode(file)
  damaged = saved.replace(`"set_payment":4000.00`, `"set_payment":4000.01`)
  expect json.try_decode<ClaimFile>(saved) == file and json.try_decode<ClaimFile>(damaged) is none
}
