import json { Json }
import ./money { Cents }
import ./payments { Payment, may_follow }
import ./statement { Statement }

// The payments in the order that they were recorded, and the statement that each one keeps. That's
// kept as it was drafted, since drafting it again would follow the page's later rules and words.
pub type Ledger {
  pub readonly payments: List<Payment> = [],
  pub readonly statements: List<Statement> = [],
}
  claim is_sound(@payments, @statements)

pub Ledger is Json

// Each statement lists the payments up to its own, which fits what the policy then paid.
fn is_sound(payments: [Payment], statements: [Statement]) -> Bool {
  statements.size == payments.size and every at, kept in statements {
    kept.payments == payments[..at + 1] and fits(payments[..at], payments[at], kept.overall.paid)
  }
}

// This runs on a saved file, whose amounts may be of any size.
fn fits(earlier: [Payment], payment: Payment, pays: Cents) -> Bool {
  claim result == may_follow(earlier, payment, pays)

  net = earlier.sum(it => if it.direction == :payment {
    i128(it.amount.units)
  } else {
    -i128(it.amount.units)
  })

  room = if payment.direction == :payment { i128(pays) - net } else { net - i128(pays) }
  0 < i128(payment.amount.units) <= room
}

pub fn Ledger.new() -> Ledger { Ledger {} }

pub fn Ledger.push(edit self, take payment: Payment, take kept: Statement) {
  proved require kept.payments == @payments + [payment]
  proved require may_follow(@payments, payment, kept.overall.paid)
  claim @payments == old @payments + [payment] and @statements == old @statements + [kept]

  @payments.push(payment)
  @statements.push(kept)
}

pub spec fn lacks_only_latest(before: Ledger, after: Ledger) -> Bool {
  left = max(before.payments.size - 1, 0)
  after.payments == before.payments[..left] and after.statements == before.statements[..left]
}

pub fn Ledger.remove_latest(edit self) {
  claim lacks_only_latest(old self, self)

  _ = @payments.pop()
  _ = @statements.pop()
}
