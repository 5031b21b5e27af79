Statement of settlement
Policy

You claimed $6,900.00 for 4 items. The policy pays $4,400.00, and the difference of $2,500.00 is explained below.

$2,000.00 has been paid so far, and $2,400.00 is due now.

$1,700.00 is still recoverable. That's how much more the policy would pay if each item that awaits replacement were replaced for its claimed amount.

Your policy applies depreciation first, then deductibles, and then limits. A deductible or a limit that covers several items is shared among them in proportion to what each stood at by then. Odd cents go to the largest remainders.

The whole claim
  Claimed: $6,900.00
  Not yet filed: −$300.00
    Nothing is paid for an item until it has been placed under a category of the policy.
  Depreciation: −$1,700.00
    Taken from 2 items, for age and wear.
  Claim deductible: −$500.00
    $500.00 is taken once, from the $4,900.00 that reached it.
  Policy pays: $4,400.00

Payments on this claim
  Payment 1, January 8, 2027: $2,000.00
  Paid so far: $2,000.00
  Due now: $2,400.00

== Policy ==

Sofa
  Claimed: $4,000.00
  Depreciation: −$1,200.00
    30% of $4,000.00, for 3 years at 10% a year.
  Claim deductible: −$285.72
    Its share of the $500.00 deducted, as it made up $2,800.00 of $4,900.00.
  Policy pays: $2,514.28
    Its depreciation is recoverable, within the limits, once it's replaced.

Television
  Claimed: $2,500.00
  Depreciation: −$500.00
    20% of $2,500.00, for 2 years at 10% a year.
  Claim deductible: −$204.08
    Its share of the $500.00 deducted, as it made up $2,000.00 of $4,900.00.
  Policy pays: $1,795.92
    Its depreciation is recoverable, within the limits, once it's replaced.

Cash
  Claimed: $100.00
  Claim deductible: −$10.20
    Its share of the $500.00 deducted, as it made up $100.00 of $4,900.00.
  Policy pays: $89.80
    Its depreciation is recoverable, within the limits, but it has none.

== Not yet filed ==

Lamp
  Claimed: $300.00
  Not yet filed: −$300.00
    Nothing is paid until it has been placed under a category of the policy.
  Policy pays: $0.00
