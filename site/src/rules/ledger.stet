import json { Json }
import ./payments { Balance, Payment }
import ./statement { Statement }

// The payments in the order that they were recorded, and the statement that each one keeps. That's
// kept as it was drafted, since drafting it again would follow the page's later rules and words.
pub type Ledger {
  pub readonly payments: List<Payment> = [],
  pub readonly statements: List<Statement> = [],
}
  claim is_sound(@payments, @statements)

pub Ledger is Json

// Each statement lists the payments up to its own, which fits what the policy then paid.
fn is_sound(payments: [Payment], statements: [Statement]) -> Bool {
  statements.size == payments.size and every at, kept in statements {
    kept.payments == payments[..at + 1]
      and Balance(kept.overall.paid, payments[..at]).refusal_of(payments[at]) is none
  }
}

pub fn Ledger.new() -> Ledger { Ledger {} }

pub fn Ledger.push(edit self, take payment: Payment, take kept: Statement) {
  proved require kept.payments == @payments + [payment]
  proved require Balance(kept.overall.paid, @payments).refusal_of(payment) is none
  claim @payments == old @payments + [payment] and @statements == old @statements + [kept]

  @payments.push(payment)
  @statements.push(kept)
}

pub spec fn lacks_only_latest(before: Ledger, after: Ledger) -> Bool {
  left = max(before.payments.size - 1, 0)
  after.payments == before.payments[..left] and after.statements == before.statements[..left]
}

pub fn Ledger.remove_latest(edit self) {
  claim lacks_only_latest(old self, self)

  _ = @payments.pop()
  _ = @statements.pop()
}
