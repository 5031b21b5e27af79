import ./entries { Loss, Terms, policy_id }
import ./fixtures { brooch, contents, omega, small_outline, unusual_file, valuables, watches }
import ./generator { Edit, built, built_with_names }
import ./model { earlier_under, is_under, paid_under }
import ./next_claim_model { next_claim_by_hand }
import ./order { Order }

test "this claim's payments count against every limit in the next" {
  var outline = small_outline()
  _ = outline.add(omega, "Repair", :earlier_payment(0))
  next = next_claim(ClaimFile(outline)).outline
  expect next.items().is_empty() and next.entries.any(entry => entry.name == "Omega: Repair")
  expect [contents, valuables, watches].map(id => next.paid_earlier(id))
    == [412_000, 340_000, 96_000]
}

test "a payment of more than the largest amount is carried whole" {
  var outline = Outline("Policy", Terms {})
  for _ in 0..3 {
    _ = outline.add(policy_id, "Painting", :item(Loss { claimed: 900_000_000 }))
  }

  expect next_claim(ClaimFile(outline)).outline.paid_earlier(policy_id) == 270_000_000_000
}

test "the next claim keeps the order of stages, the arrangement and the claimant" {
  next = next_claim(unusual_file())
  expect next.order == unusual_file().order
  expect next.arrangement == [valuables, brooch, watches]
  expect next.heading == Heading { claimant: "Ann Lee" }
}

test "a watch that's claimed again can be held to what's left of its cap" {
  var outline = small_outline()
  _ = outline.add(omega, "Repair", :earlier_payment(100))
  for level in [contents, valuables] { _ = outline.revise(level, "Unlimited", :level(Terms {})) }
  var next = next_claim(ClaimFile(outline))

  // The Omega has had $100 and then $1,400, which is all of its cap.
  its_payments = next.outline.entries.filter(entry => entry.name.contains("Omega"))
  again = next.outline.add(watches, "Omega", :item(Loss { claimed: 4000 }))
  for payment in its_payments { expect next.move(payment.id, again) }
  expect next.settled().lines.map(line => line.payment) == [0]
}

test "only payments under a cap are listed item by item, and none is named twice" {
  var file = unusual_file()
  _ = file.outline.add(omega, "Omega: Claim 6", :earlier_payment(100))
  payments = next_claim(file).outline.entries.filter(entry => entry.kind is :earlier_payment(_))
  expect payments.map(payment => payment.name).join(", ")
    == "Lost brooch, Omega: Claim 6, Claim 7, Claim 7, Omega: Claim 7, Seiko: Claim 7"
}

test "the next claim counts all that this one paid" (edits: List<Edit>, order: Order) {
  file = built(edits, order)
  lines = file.settled().lines
  next = next_claim(file).outline
  for level in file.outline.entries.filter(entry => entry.kind is :level(_)) {
    expect earlier_under(next, level.id)
      == earlier_under(file.outline, level.id) + paid_under(file.outline, lines, level.id)
  }
}

test "the next claim names all that has been paid for each item with a cap" (
  edits: List<Edit>,
  order: Order,
) {
  file = built_with_names(edits, order)
  next = next_claim(file).outline
  capped = file.outline.entries.filter(level => level.terms().item_cap is not none)
  for line in file.settled().lines {
    if not capped.any(level => is_under(file.outline, line.item, level.id)) { continue }
    named = next.entries.filter(entry => entry.name.contains(line.item.name))
    expect named.all(payment => payment.holder() == line.item.holder())
    expect named.sum(payment => earlier_under(next, payment.id))
      == earlier_under(file.outline, line.item.id) + line.payment
  }
}

test "the next claim is what clearing and adding one entry at a time would give" (
  edits: List<Edit>,
  order: Order,
) {
  file = built_with_names(edits, order)
  expect next_claim(file) == next_claim_by_hand(file)
}
