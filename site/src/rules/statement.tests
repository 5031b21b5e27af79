import ./entries { Loss, Terms, policy_id }
import ./fixtures { laptop, recoverable_claim, replace_item, small_outline, sofa, television }

test "a statement reads as a letter" {
  var outline = Outline("Renters policy", Terms { deductible: 100, limit: 800 })
  _ = outline.add(none, "Hat", :item(Loss { claimed: 20 }))
  _ = outline.add(policy_id, "Bike", :item(Loss { claimed: 1000, depreciation: 20 }))
  _ = outline.add(policy_id, "Flood", :earlier_payment(300))
  file = ClaimFile {
    ..ClaimFile(outline),
    heading: Heading { claimant: "Ann Lee", reference: "7", loss: "the theft" },
  }

  expect draft(file, file.settled()).as_text() == """
    Statement of settlement
    Ann Lee · Claim 7 · Renters policy

    You claimed $1,020.00 for 2 items after the theft. The policy pays $500.00, and the difference of $520.00 is explained below.

    Your policy applies depreciation first, then deductibles, and then limits. {sharing_note}

    The whole claim
      Claimed: $1,020.00
      Not yet filed: −$20.00
        Nothing is paid for an item until it has been placed under a category of the policy.
      Depreciation: −$200.00
        Taken from 1 item, for age and wear.
      Claim deductible: −$100.00
        $100.00 is taken once, from the $800.00 that reached it.
      Renters policy limit: −$200.00
        $700.00 in all is over the $500.00 left of the $800 limit after $300.00 paid earlier.
      To be paid: $500.00

    == Renters policy ==

    Bike
      Claimed: $1,000.00
      Depreciation: −$200.00
        20% of $1,000.00, as assessed for this item.
      Claim deductible: −$100.00
        $100.00 is taken once, from the $800.00 that reached it.
      Renters policy limit: −$200.00
        $700.00 in all is over the $500.00 left of the $800 limit after $300.00 paid earlier.
      To be paid: $500.00

    == Not yet filed ==

    Hat
      Claimed: $20.00
      Not yet filed: −$20.00
        Nothing is paid until it has been placed under a category of the policy.
      To be paid: $0.00

    """
}

test "a blank heading leaves no gaps" {
  statement = draft(ClaimFile.blank(), ClaimFile.blank().settled())
  expect statement.subject == "Policy"
  expect statement.opening[0]
    == "You claimed $0.00 for 0 items. The policy pays $0.00, which is all of it."
}

fn text_of(file: ClaimFile) -> Text { draft(file, file.settled()).as_text() }

test "an item with no depreciation left still says what it was replaced for" {
  var file = recoverable_claim()
  replace_item(edit file, sofa, 4500)
  expect text_of(file).contains(
    "  To be paid: $3,666.67\n    Replaced for $4,500.00, which lifted $1,200.00 of depreciation.\n"
  )
}

test "a replacement changes no word where depreciation is final" {
  var file = ClaimFile(small_outline())
  replace_item(edit file, laptop, 2000)
  expect text_of(file) == text_of(ClaimFile(small_outline()))
}

test "the opening gives what's still recoverable, unless that's nothing" {
  var file = recoverable_claim()
  expect draft(file, file.settled()).opening[1]
    == "$1,700.00 is still recoverable. {recovery_terms}"
  for item in [sofa, television] { replace_item(edit file, item, 1) }
  expect not text_of(file).contains("still recoverable")
}
