import ./claim_file { ClaimFile }
import ./entries { Loss, policy_id }
import ./fixtures { paid_claim, payment_of, recoverable_claim, repayment_of, television }
import ./payments { Refusal }

// What's paid so far, due and overpaid.
fn sums(file: ClaimFile) -> (Int, Int, Int) {
  balance = file.balance(file.settled())
  (balance.paid_so_far, balance.due, balance.overpaid)
}

test "a payment is for more than nothing, and for no more than is due" {
  var file = recoverable_claim()
  file.record(payment_of(2000))
  before = copy file
  expect file.record(payment_of(0)) fails Refusal.nothing
  expect file.record(payment_of(-1)) fails Refusal.nothing
  expect file.record(payment_of(2300.01)) fails Refusal.over_due
  expect file.record(repayment_of(1)) fails Refusal.not_overpaid
  expect file == before and sums(file) == (200_000, 230_000, 0)
  file.record(payment_of(2300))
  expect sums(file) == (430_000, 0, 0)
  expect file.record(payment_of(0.01)) fails Refusal.nothing_due
}

test "an overpaid claim takes only a repayment, of up to that amount" {
  var file = paid_claim()
  expect file.remove(television) and sums(file) == (430_000, 0, 200_000)
  expect file.record(payment_of(1)) fails Refusal.overpaid
  expect file.record(repayment_of(0)) fails Refusal.nothing
  expect file.record(repayment_of(2000.01)) fails Refusal.over_overpaid
  file.record(repayment_of(1999.99))
  expect sums(file) == (230_001, 0, 1)
  file.record(repayment_of(0.01))
  expect sums(file) == (230_000, 0, 0)
  file.ledger.remove_latest()
  expect sums(file) == (230_001, 0, 1)
}

test "all that's due can be paid at once, even if that's over the largest amount" {
  var file = ClaimFile.blank()
  for _ in 0..3 {
    _ = file.outline.add(policy_id, "Painting", :item(Loss { claimed: 900_000_000 }))
  }

  file.record(payment_of(2_700_000_000))
  expect sums(file) == (270_000_000_000, 0, 0)
}

test "a payment is read back as it was saved" (drawn: Payment) {
  var file = recoverable_claim()
  file.record(Payment { ..drawn, direction: :payment, amount: 1 })
  expect json.try_decode<ClaimFile>(json.encode(file)) == file
}

test "a file is refused if a payment is more than was due, or isn't as its statement lists it" {
  saved = json.encode(paid_claim())
  damaged = each(
    saved.replace(`"amount":2300.00`, `"amount":2300.01`),
    saved.replace(`"amount":2300.00`, `"amount":92233720368547758.07`),
    saved.replace(`"amount":2000.00`, `"amount":0.00`),
    saved.replace(`"direction":"payment"`, `"direction":"repayment"`),
    saved.replace(
      `2300.00,"date":"2027-01-08"}],"statements"`,
      `1.00,"date":"2027-01-08"}],"statements"`,
    ),
  )
  expect json.try_decode<ClaimFile>(saved) == paid_claim()
    and json.try_decode<ClaimFile>(damaged) is none
}
