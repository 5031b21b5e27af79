import ./entries { Loss, Terms, policy_id }
import ./fixtures {
  bicycle, laptop, paid_claim, recoverable_claim, repayment_of, replace_item, set_by_hand,
  small_outline, sofa, television,
}
import ./generator { Edit, built }

test "a statement reads as a letter" {
  var outline = Outline("Renters policy", Terms { deductible: 100, limit: 800 })
  _ = outline.add(none, "Hat", :item(Loss { claimed: 20 }))
  _ = outline.add(policy_id, "Bike", :item(Loss { claimed: 1000, depreciation: 20 }))
  _ = outline.add(policy_id, "Flood", :earlier_payment(300))
  file = ClaimFile {
    ..ClaimFile(outline),
    heading: Heading { claimant: "Ann Lee", reference: "7", loss: "the theft" },
  }

  expect draft(file, file.settled()).as_text() == """
    Statement of settlement
    Ann Lee · Claim 7 · Renters policy

    You claimed $1,020.00 for 2 items after the theft. The policy pays $500.00, and the difference of $520.00 is explained below.

    Your policy applies depreciation first, then deductibles, and then limits. {sharing_note}

    The whole claim
      Claimed: $1,020.00
      Not yet filed: −$20.00
        Nothing is paid for an item until it has been placed under a category of the policy.
      Depreciation: −$200.00
        Taken from 1 item, for age and wear.
      Claim deductible: −$100.00
        $100.00 is taken once, from the $800.00 that reached it.
      Renters policy limit: −$200.00
        $700.00 in all is over the $500.00 left of the $800 limit after $300.00 paid earlier.
      To be paid: $500.00

    == Renters policy ==

    Bike
      Claimed: $1,000.00
      Depreciation: −$200.00
        20% of $1,000.00, as assessed for this item.
      Claim deductible: −$100.00
        $100.00 is taken once, from the $800.00 that reached it.
      Renters policy limit: −$200.00
        $700.00 in all is over the $500.00 left of the $800 limit after $300.00 paid earlier.
      To be paid: $500.00

    == Not yet filed ==

    Hat
      Claimed: $20.00
      Not yet filed: −$20.00
        Nothing is paid until it has been placed under a category of the policy.
      To be paid: $0.00

    """
}

test "a blank heading leaves no gaps" {
  statement = draft(ClaimFile.blank(), ClaimFile.blank().settled())
  expect statement.subject == "Policy"
  expect statement.opening[0]
    == "You claimed $0.00 for 0 items. The policy pays $0.00, which is all of it."
}

fn text_of(file: ClaimFile) -> Text { draft(file, file.settled()).as_text() }

test "an item with no depreciation left still says what it was replaced for" {
  var file = recoverable_claim()
  replace_item(edit file, sofa, 4500)
  expect text_of(file).contains(
    "  To be paid: $3,666.67\n    Replaced for $4,500.00, which lifted $1,200.00 of depreciation.\n"
  )
}

test "a replacement changes no word where depreciation is final" {
  var file = ClaimFile(small_outline())
  replace_item(edit file, laptop, 2000)
  expect text_of(file) == text_of(ClaimFile(small_outline()))
}

test "the opening gives what's still recoverable, unless that's nothing" {
  var file = recoverable_claim()
  expect draft(file, file.settled()).opening[1]
    == "$1,700.00 is still recoverable. {recovery_terms}"
  for item in [sofa, television] { replace_item(edit file, item, 1) }
  expect not text_of(file).contains("still recoverable")
}

test "a statement lists its payments, and opens with what's due or overpaid" {
  var file = paid_claim()
  expect file.remove(television)
  file.record(repayment_of(500))
  expect text_of(file) == """
    Statement of settlement
    Policy

    You claimed $4,000.00 for 1 item. The policy pays $2,300.00, and the difference of $1,700.00 is explained below.

    $3,800.00 has been paid so far, and $1,500.00 is overpaid.

    $1,200.00 is still recoverable. {recovery_terms}

    Your policy applies depreciation first, then deductibles, and then limits. {sharing_note}

    The whole claim
      Claimed: $4,000.00
      Depreciation: −$1,200.00
        Taken from 1 item, for age and wear.
      Claim deductible: −$500.00
        $500.00 is taken once, from the $2,800.00 that reached it.
      Policy pays: $2,300.00

    Payments on this claim
      Payment 1, January 8, 2027: $2,000.00
        Advance, check 1041
      Payment 2, January 8, 2027: $2,300.00
      Repayment 3, January 8, 2027: −$500.00
      Paid so far: $3,800.00
      Overpaid: $1,500.00

    == Policy ==

    Sofa
      Claimed: $4,000.00
      Depreciation: −$1,200.00
        30% of $4,000.00, for 3 years at 10% a year.
      Claim deductible: −$500.00
        $500.00 is taken once, from the $2,800.00 that reached it.
      Policy pays: $2,300.00
        Its depreciation is recoverable, within the limits, once it's replaced.

    """

  first = file.ledger.statements[0].as_text()
  expect first.contains("\n$2,000.00 has been paid so far, and $2,300.00 is due now.\n")
  expect first.contains("check 1041\n  Paid so far: $2,000.00\n  Due now: $2,300.00\n")
}

test "a statement says which payment was set by hand, and why" {
  var file = recoverable_claim()
  set_by_hand(edit file, sofa, 3500, reason: "Agreed by phone on January 6")
  expect text_of(file) == """
    Statement of settlement
    Policy

    You claimed $6,500.00 for 2 items. The policy pays $5,000.00, and the difference of $1,500.00 is explained below.

    $500.00 is still recoverable. {recovery_terms}

    Your policy applies depreciation first, then deductibles, and then limits. {sharing_note}

    {set_payment_terms}

    The whole claim
      Claimed: $6,500.00
      Adjustment: −$500.00
        Payment was set by hand for 1 item.
      Depreciation: −$500.00
        Taken from 1 item, for age and wear.
      Claim deductible: −$500.00
        $500.00 is taken once, from the $2,000.00 that reached it.
      To be paid: $5,000.00

    == Policy ==

    Sofa
      Claimed: $4,000.00
      Adjustment: −$500.00
        Its payment was set by hand at $3,500.00. Reason: Agreed by phone on January 6
      To be paid: $3,500.00

    Television
      Claimed: $2,500.00
      Depreciation: −$500.00
        20% of $2,500.00, for 2 years at 10% a year.
      Claim deductible: −$500.00
        $500.00 is taken once, from the $2,000.00 that reached it.
      To be paid: $1,500.00
        Its depreciation is recoverable, within the limits, once it's replaced.

    """
}

test "an item that's approved in full still says so, replaced or not" {
  var file = recoverable_claim()
  set_by_hand(edit file, sofa, 4000, reason: "Approved in full")
  figures = "Sofa\n  Claimed: $4,000.00\n  To be paid: $4,000.00\n    "
  words = "Its payment was set by hand at $4,000.00. Reason: Approved in full\n"
  expect text_of(file).contains("{figures}{words}")
  expect text_of(file).contains("  Adjustment: $0.00\n    Payment was set by hand for 1 item.\n")
  replace_item(edit file, sofa, 3600)
  expect text_of(file)
    .contains("{figures}Replaced for $3,600.00, which lifted $0.00 of depreciation. {words}")
}

test "a reason with no amount, or a set payment that isn't filed, changes no word" {
  var file = ClaimFile(small_outline())
  set_by_hand(edit file, laptop, none, reason: "Agreed")
  set_by_hand(edit file, bicycle, 250, reason: "Agreed")
  expect text_of(file) == text_of(ClaimFile(small_outline()))
}

test "the statement has every item, and its account of the whole claim adds up" (
  edits: List<Edit>,
  order: Order,
) {
  file = built(edits, order)
  drafted = draft(file, file.settled())
  whole = drafted.overall
  expect whole.paid + whole.differences.sum(it => it.amount) == whole.claimed
  items = drafted.sections.flat_map(section => section.items)
  expect items.size == file.outline.items().size and items.sum(item => item.paid) == whole.paid
}

test "the statement's text has each filed item's set payment and reason, and no other" (
  edits: List<Edit>,
  percents: List<(u8, u8?)>,
  order: Order,
) {
  file = built(edits + percents.map(((item, percent)) => Edit.set_payment(item, percent)), order)
  drafted = draft(file, file.settled())
  text = drafted.as_text()
  var count = 0
  for item in file.outline.items() {
    if item.is_filed() and item.kind is :item(loss) and loss.set_payment is some(set) {
      reason = loss.reason.map(it => " Reason: {it}") else ""
      expect text.contains("Its payment was set by hand at {dollars(set.units)}.{reason}\n")
      count += 1
    }
  }

  accounts = drafted.sections.flat_map(section => section.items)
  said = accounts.flat_map(item => item.differences.map(it => it.reason) + [item.note else ""])
  expect said.count(words => words.contains("Its payment was set by hand")) == count
}
