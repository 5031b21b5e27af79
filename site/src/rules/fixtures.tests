// What several files' tests share: claims that are small enough to work out by hand, and ways to
// change them.
import time { Date }
import ./claim_file { ClaimFile, Heading }
import ./entries { Id, Loss, Recovery, Terms, policy_id }
import ./money { Amount, Dollars }
import ./order { Order }
import ./outline { Outline }
import ./payments { Payment }

pub const contents: Id = 1
pub const valuables: Id = 2
pub const watches: Id = 3
pub const omega: Id = 4
pub const seiko: Id = 5
pub const ring: Id = 6
pub const laptop: Id = 7
pub const brooch: Id = 8
pub const bicycle: Id = 9

// It meets every stage of reduction. In the usual order, it's settled like this:
//
//                       Omega   Seiko    Ring  Laptop
//     Claimed           4,000   1,000   4,000   2,000
//     Depreciation                              1,000   25% a year, for 2 years
//     Deductible        3,600     900   3,600     900   1,000 of 10,000
//     Cap per watch     1,500
//     Valuables limit     750     450   1,800           3,000 is left, and 6,000 reaches it
//     Contents limit      600     360   1,440     720   3,120 is left, and 3,900 reaches it
pub fn small_outline() -> Outline {
  var outline = Outline("Home policy", Terms { deductible: 1000 })
  _ = outline.add(policy_id, "Contents", :level(Terms { limit: 4120, yearly_depreciation: 25 }))
  _ = outline.add(contents, "Valuables", :level(Terms { limit: 4000, yearly_depreciation: 0 }))
  _ = outline.add(valuables, "Watches", :level(Terms { item_cap: 1500 }))
  _ = outline.add(watches, "Omega", :item(Loss { claimed: 4000, age: 5 }))
  _ = outline.add(watches, "Seiko", :item(Loss { claimed: 1000, age: 1 }))
  _ = outline.add(valuables, "Ring", :item(Loss { claimed: 4000 }))
  _ = outline.add(contents, "Laptop", :item(Loss { claimed: 2000, age: 2 }))
  _ = outline.add(valuables, "Lost brooch", :earlier_payment(1000))
  _ = outline.add(none, "Bicycle", :item(Loss { claimed: 500 }))
  outline
}

// The same outline in a file where nothing has its default, so a test sees any part that's reset.
pub fn unusual_file() -> ClaimFile {
  var file = ClaimFile {
    heading: Heading { claimant: "Ann Lee", reference: "7", loss: "the theft" },
    order: Order { first: :limits, second: :depreciation, third: :deductibles },
    outline: small_outline(),
    arrangement: [laptop, valuables, brooch, watches, seiko, omega],
  }

  expect file.record(payment_of(100, note: "Advance")) succeeds
  file
}

pub const sofa: Id = 1
pub const television: Id = 2

// The sofa loses $1,200 to depreciation and the television $500. After the deductible they're paid
// $2,508.33 and $1,791.67, which is $4,300.
pub fn recoverable_claim() -> ClaimFile {
  terms = Terms { deductible: 500, yearly_depreciation: 10, recovery: Recovery.recoverable }
  var outline = Outline("Policy", terms)
  _ = outline.add(policy_id, "Sofa", :item(Loss { claimed: 4000, age: 3 }))
  _ = outline.add(policy_id, "Television", :item(Loss { claimed: 2500, age: 2 }))
  ClaimFile(outline)
}

pub fn replace_item(edit file: ClaimFile, id: Id, replaced_for: Amount?) {
  some(:item(loss)) = file.outline.get(id)?.kind else panic("only an item can be replaced")
  expect file.outline.revise(id, file.outline.name_of(id), :item(Loss { ..loss, replaced_for }))
}

pub fn set_by_hand(edit file: ClaimFile, id: Id, set_payment: Amount?, reason: Text? = none) {
  some(:item(loss)) = file.outline.get(id)?.kind else panic("only an item has a payment to set")
  revised = Loss { ..loss, set_payment, reason }
  expect file.outline.revise(id, file.outline.name_of(id), :item(revised))
}

pub fn payment_of(amount: Dollars, note: Text? = none) -> Payment {
  Payment { direction: :payment, amount, date: Date { year: 2027, month: 1, day: 8 }, note }
}

pub fn repayment_of(amount: Dollars) -> Payment {
  Payment { ..payment_of(amount), direction: :repayment }
}

// The same claim, with all of its $4,300 paid in two parts.
pub fn paid_claim() -> ClaimFile {
  var file = recoverable_claim()
  expect file.record(payment_of(2000, note: "Advance, check 1041")) succeeds
  expect file.record(payment_of(2300)) succeeds
  file
}

// What may stand around a name or a number that someone has written.
pub table Gap | text: Str {
  nothing     | ""
  spaces      | "  "
  no_break    | "\u{a0}"
}
