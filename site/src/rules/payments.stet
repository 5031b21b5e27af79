// The payments on this claim, and what they leave due. An earlier payment is from another claim,
// and is an entry in the outline.
import json { Json }
import time { Date }
import zone
import ./money { Cents, Dollars, dollars, minus_dollars }

pub table Direction | title: Str {
  payment           | "Payment"
  repayment         | "Repayment"
}

pub Direction is Json

// What's due can pass the largest amount that an item may have, so a payment can too.
pub data Payment is Json { direction: Direction, amount: Dollars, date: Date, note: Text? = none }

pub spec fn net_of(payments: [Payment]) -> Int {
  payments.sum(it => if it.direction == :payment { it.amount.units } else { -it.amount.units })
}

pub type Balance {
  pub readonly pays: Cents,
  pub readonly paid_so_far: Int,
  pub readonly due: Cents,
  pub readonly overpaid: Cents,
}
  // Paid so far plus due now, less any overpayment, is what the policy pays.
  claim @paid_so_far + @due - @overpaid == @pays
  claim @due == 0 or @overpaid == 0

pub fn Balance.new(pays: Cents, payments: [Payment]) -> Balance {
  claim result.pays == pays and result.paid_so_far == net_of(payments)

  var paid_so_far = 0
  for payment in payments {
    match payment.direction {
      :payment => paid_so_far += payment.amount.units
      :repayment => paid_so_far -= payment.amount.units
    }
  }

  Balance {
    pays,
    paid_so_far,
    due: max(pays - paid_so_far, 0),
    overpaid: max(paid_so_far - pays, 0),
  }
}

// A payment moves what's been paid toward what the policy pays, and never past it.
pub spec fn may_follow(earlier: [Payment], payment: Payment, pays: Int) -> Bool {
  payment.amount > 0 and match payment.direction {
    :payment => net_of(earlier) + payment.amount.units <= pays
    :repayment => net_of(earlier) - payment.amount.units >= pays
  }
}

pub type Refusal = overpaid | nothing_due | not_overpaid | nothing | over_due | over_overpaid

pub fn Balance.refusal_of(self, payment: Payment) -> Refusal? {
  match payment.direction {
    :payment if @overpaid > 0 => Refusal.overpaid
    :payment if @due == 0 => Refusal.nothing_due
    :repayment if @overpaid == 0 => Refusal.not_overpaid
    _ if payment.amount <= 0 => Refusal.nothing
    :payment if payment.amount.units > @due => Refusal.over_due
    :repayment if payment.amount.units > @overpaid => Refusal.over_overpaid
    else => none
  }
}

pub fn Refusal.reason(self, balance: Balance) -> Text {
  match self {
    :overpaid => "{dollars(balance.overpaid)} is overpaid, so only a repayment can be recorded."
    :nothing_due => "Nothing is due, so no payment can be recorded."
    :not_overpaid => "Nothing is overpaid, so no repayment can be recorded."
    :nothing => "The amount has to be more than $0.00."
    :over_due => "That's more than the {dollars(balance.due)} that's due."
    :over_overpaid => "That's more than the {dollars(balance.overpaid)} that's overpaid."
  }
}

// What the settled amount is called, wherever it's shown.
pub fn paid_title(payments: [Payment]) -> Literal {
  if payments.is_empty() { "To be paid" } else { "Policy pays" }
}

// "Overpaid" takes the place of "Due now".
pub fn Balance.title(self) -> Literal {
  if @overpaid > 0 { "Overpaid" } else { "Due now" }
}

pub fn Balance.outstanding(self) -> Cents { max(@due, @overpaid) }

// As in "Payment 1", for the one at the start of the list.
pub fn Payment.name(self, at: Int) -> Text { "{@direction.title} {at + 1}" }

// The date is in English, as the rest of a statement is, so that it reads the same in any browser.
pub fn Payment.title(self, at: Int) -> Text {
  "{@name(at)}, {zone.format("%B %-d, %Y", @date.start_of_day())}"
}

pub fn Payment.sum(self) -> Text {
  if @direction == :payment { dollars(@amount.units) } else { minus_dollars(@amount.units) }
}
