import ./claim_file { ClaimFile }
import ./entries { Loss, policy_id }
import ./fixtures { paid_claim, payment_of, recoverable_claim, repayment_of, television }
import ./generator { Edit, Pick, built, make }
import ./model { modeled_total }
import ./money { Dollars }
import ./order { Order }
import ./payments { Direction, Refusal }

// What's paid so far, due and overpaid.
fn sums(file: ClaimFile) -> (Int, Int, Int) {
  balance = file.balance(file.settled())
  (balance.paid_so_far, balance.due, balance.overpaid)
}

test "a payment is for more than nothing, and for no more than is due" {
  var file = recoverable_claim()
  file.record(payment_of(2000))
  before = copy file
  expect file.record(payment_of(0)) fails Refusal.nothing
  expect file.record(payment_of(-1)) fails Refusal.nothing
  expect file.record(payment_of(2300.01)) fails Refusal.over_due
  expect file.record(repayment_of(1)) fails Refusal.not_overpaid
  expect file == before and sums(file) == (200_000, 230_000, 0)
  file.record(payment_of(2300))
  expect sums(file) == (430_000, 0, 0)
  expect file.record(payment_of(0.01)) fails Refusal.nothing_due
}

test "an overpaid claim takes only a repayment, of up to that amount" {
  var file = paid_claim()
  expect file.remove(television) and sums(file) == (430_000, 0, 200_000)
  expect file.record(payment_of(1)) fails Refusal.overpaid
  expect file.record(repayment_of(0)) fails Refusal.nothing
  expect file.record(repayment_of(2000.01)) fails Refusal.over_overpaid
  file.record(repayment_of(1999.99))
  expect sums(file) == (230_001, 0, 1)
  file.record(repayment_of(0.01))
  expect sums(file) == (230_000, 0, 0)
  file.ledger.remove_latest()
  expect sums(file) == (230_001, 0, 1)
}

test "all that's due can be paid at once, even if that's over the largest amount" {
  var file = ClaimFile.blank()
  for _ in 0..3 {
    _ = file.outline.add(policy_id, "Painting", :item(Loss { claimed: 900_000_000 }))
  }

  file.record(payment_of(2_700_000_000))
  expect sums(file) == (270_000_000_000, 0, 0)
}

test "a payment is read back as it was saved" (drawn: Payment) {
  var file = recoverable_claim()
  file.record(Payment { ..drawn, direction: :payment, amount: 1 })
  expect json.try_decode<ClaimFile>(json.encode(file)) == file
}

test "a file is refused if a payment is more than was due, or isn't as its statement lists it" {
  saved = json.encode(paid_claim())
  damaged = each(
    saved.replace(`"amount":2300.00`, `"amount":2300.01`),
    saved.replace(`"amount":2300.00`, `"amount":92233720368547758.07`),
    saved.replace(`"amount":2000.00`, `"amount":0.00`),
    saved.replace(`"direction":"payment"`, `"direction":"repayment"`),
    saved.replace(
      `2300.00,"date":"2027-01-08"}],"statements"`,
      `1.00,"date":"2027-01-08"}],"statements"`,
    ),
  )
  expect json.try_decode<ClaimFile>(saved) == paid_claim()
    and json.try_decode<ClaimFile>(damaged) is none
}

// An amount is drawn near the gap between what's paid and what the policy pays, or near nothing.
type Offset = Int where -2 <= it <= 2

type Event =
  | change(Edit)
  | record(direction: Direction, halves_of_gap: Pick, offset: Offset)
  | remove_latest

test "edits and payments in any order keep the sums right, and every payment as it was" (
  edits: List<Edit>,
  events: List<Event>,
  order: Order,
) {
  set_time_limit(480s)
  var file = built(edits, order)

  // Each payment, what it added to the sum paid, and the statement just afterward.
  var recorded = List<(Payment, Int, Text)>()
  for event in events {
    match event {
      :change(change) => make(edit file, change)
      :record(direction, halves_of_gap, offset) => {
        gap = modeled_total(file) - recorded.sum(it => it.1)
        amount = gap.abs() * (halves_of_gap % 3) / 2 + offset
        sign = if direction == :payment { 1 } else { -1 }
        payment = Payment { ..payment_of(Dollars.units(amount)), direction }
        if 0 < amount <= sign * gap {
          file.record(payment)
          recorded.push((payment, sign * amount, statement.draft(file, file.settled()).as_text()))
        } else {
          expect file.record(payment) fails _
        }
      }
      :remove_latest => {
        file.ledger.remove_latest()
        _ = recorded.pop()
      }
    }

    balance = file.balance(file.settled())
    expect balance.paid_so_far == recorded.sum(it => it.1) and balance.paid_so_far >= 0
    expect balance.paid_so_far + balance.due - balance.overpaid == modeled_total(file)
  }

  expect file.ledger.payments == recorded.map(it => it.0)
  expect file.ledger.statements.map(kept => kept.as_text()) == recorded.map(it => it.2)
  expect json.try_decode<ClaimFile>(json.encode(file)) == file
}
