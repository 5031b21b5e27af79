// The three kinds of row in a policy's outline: levels of cover, claimed items and earlier
// payments.
import json { Json }
import ./money { Amount, Cents, Percent, Percentage }

pub type Id = Size
pub type Years = Int where 0 <= it <= 999, "Enter whole years, from 0 to 999."

// The outermost level is the policy itself, and its deductible is the claim's deductible.
pub const policy_id: Id = 0

// Whether depreciation is given back when an item is replaced.
pub table Recovery | title: Str {
  recoverable      | "Recoverable"
  final            | "Final"
}

pub Recovery is Json

// What a level says about everything inside it. Depreciation that it leaves out is taken from the
// nearest level above that has it.
pub data Terms {
  limit: Amount? = none,
  item_cap: Amount? = none,
  deductible: Amount = 0,
  yearly_depreciation: Percent? = none,
  max_depreciation: Percent? = none,
  recovery: Recovery? = none,
}

pub Terms is Json {
  version = 2
  fn upgrade(take old: TermsV1) -> Terms {
    Terms {
      limit: old.limit,
      item_cap: old.item_cap,
      deductible: old.deductible,
      yearly_depreciation: old.yearly_depreciation.map(from_whole),
      max_depreciation: old.max_depreciation.map(from_whole),
    }
  }
}

// An item's own `depreciation` replaces the figure that its age would give. `reason` is for
// `set_payment`, and says nothing without it.
pub data Loss {
  claimed: Amount,
  age: Years = 0,
  depreciation: Percent? = none,
  replaced_for: Amount? = none,
  set_payment: Amount? = none,
  reason: Text? = none,
} where (set_payment else 0) <= claimed

pub Loss is Json {
  version = 2
  fn upgrade(take old: LossV1) -> Loss {
    Loss { claimed: old.claimed, age: old.age, depreciation: old.depreciation.map(from_whole) }
  }
}

pub type Kind = level(Terms) | item(Loss) | earlier_payment(Amount)
pub Kind is Json

// `above` lists all that the entry is inside, from the policy down. It's empty for the policy, and
// for an item that hasn't been filed yet.
pub data Entry is Json { key id: Id, above: List<Id>, name: Text, kind: Kind }

pub fn Entry.holder(self) -> Id? { @above.last() }

pub fn Entry.is_within(self, scope: Id) -> Bool { @id == scope or @above.has(scope) }

pub fn Entry.is_filed(self) -> Bool { @id == policy_id or not @above.is_empty() }

// An item can hold an earlier payment, which then counts against that item's cap too.
pub fn Entry.can_hold(self, kind: Kind) -> Bool {
  match @kind {
    :level(_) => true
    :item(_) => @is_filed() and kind is :earlier_payment(_)
    :earlier_payment(_) => false
  }
}

// Anything but a level has terms that say nothing.
pub fn Entry.terms(self) -> Terms {
  if @kind is :level(terms) { terms } else { Terms {} }
}

pub fn Entry.claimed(self) -> Cents {
  if @kind is :item(loss) { loss.claimed.units } else { 0 }
}

// An item that isn't filed keeps its set payment, but it doesn't count.
pub fn Entry.set_payment(self) -> Cents? {
  if @kind is :item(loss) and @is_filed() { loss.set_payment?.units } else { none }
}

pub fn Entry.is_set_by_hand(self) -> Bool { @set_payment() is not none }

pub fn Entry.reason(self) -> Text? {
  if @kind is :item(loss) { loss.reason } else { none }
}

pub fn Entry.paid_earlier_within(self, scope: Id) -> Cents {
  if @kind is :earlier_payment(amount) and @is_within(scope) { amount.units } else { 0 }
}

// Terms and a loss as earlier versions of the page saved them, in the browser and in files.
type WholePercent = Int where 0 <= it <= 100

data TermsV1 {
  limit: Amount? = none,
  item_cap: Amount? = none,
  deductible: Amount = 0,
  yearly_depreciation: WholePercent? = none,
  max_depreciation: WholePercent? = none,
}

data LossV1 { claimed: Amount, age: Years = 0, depreciation: WholePercent? = none }

pub TermsV1 is Json
pub LossV1 is Json

fn from_whole(percent: WholePercent) -> Percent { Percentage(percent) }
