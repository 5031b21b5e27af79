// A step is one rule of the policy, applied to one item or to all the items within a level.
import fields
import json { Json }
import ./entries { Entry, Id, Years }
import ./money { Cents, Dollars, Percent }
import ./order { Order, Stage }

pub data Ceiling { amount: Cents, paid_earlier: Cents }

pub fn Ceiling.room(self) -> Cents { max(@amount - @paid_earlier, 0) }

// A payment never goes over the ceiling, and is only cut if the ceiling is then used up.
pub spec fn Ceiling.lets_through(self, paid: Int, reaching: Int) -> Bool {
  (paid == 0 or @paid_earlier + paid <= @amount)
    and (paid == reaching or @paid_earlier + paid >= @amount)
}

// Where a percentage of depreciation came from.
pub type Basis = assessed | by_age(age: Years, yearly: Percent)

// What replacing an item does to its depreciation. `unspent` is the part of the claimed amount that
// the replacement didn't cost.
pub type Release = final | awaited | replaced(cost: Cents, unspent: Cents)

pub type Rule =
  | unfiled
  | adjustment(set_payment: Cents)
  | depreciation(percent: Percent, basis: Basis, release: Release)
  | deductible(amount: Cents)
  | item_cap(ceiling: Ceiling, level: Id)
  | limit(ceiling: Ceiling)

pub data Step { scope: Id, rule: Rule }

// It's rounded down, in the claimant's favor. A percentage's units are hundredths of one percent.
pub fn usual_depreciation(percent: Percent, reaching: Cents) -> Cents {
  claim result * 10_000 <= reaching * percent.units < (result + 1) * 10_000

  Int(i128(reaching) * i128(percent.units) / 10_000)
}

// How much a rule holds back of the amount that reaches it.
pub fn Rule.held_back(self, reaching: Cents) -> Cents {
  claim result <= reaching
  claim match self {
    :unfiled => result == reaching
    :adjustment(set_payment) => reaching - result == min(set_payment, reaching)
    :depreciation(percent, _, :replaced(_, unspent)) =>
      result == min(usual_depreciation(percent, reaching), unspent)
    :depreciation(percent, _, _) =>
      result * 10_000 <= reaching * percent.units < (result + 1) * 10_000
    :deductible(amount) => result == amount or (result < amount and result == reaching)
    :item_cap(ceiling, _) | :limit(ceiling) => ceiling.lets_through(reaching - result, reaching)
  }

  match self {
    :unfiled => reaching
    :adjustment(set_payment) => max(reaching - set_payment, 0)
    :depreciation(percent, _, release) => {
      usual = usual_depreciation(percent, reaching)
      if release is :replaced(_, unspent) { min(usual, unspent) } else { usual }
    }
    :deductible(amount) => min(amount, reaching)
    :item_cap(ceiling, _) | :limit(ceiling) => max(reaching - ceiling.room(), 0)
  }
}

// The most that can get past a cap or a limit.
pub fn Rule.room(self) -> Cents? {
  match self {
    :item_cap(ceiling, _) | :limit(ceiling) => ceiling.room()
    else => none
  }
}

// The kinds of reduction, as the page counts, colors and heads them. One that's in no stage comes
// before them all.
pub table Cause | title: Str      | stage: Stage? {
  unfiled       | "Not yet filed" | none
  adjustment    | "Adjustments"   | none
  depreciation  | "Depreciation"  | Stage.depreciation
  deductibles   | "Deductibles"   | Stage.deductibles
  limits        | "Limits"        | Stage.limits
}

pub Cause is Json

pub type Sum = Dollars where it >= 0

// A sum for each cause, under that cause's name. It's a record and not a list, since the Items
// table can only sort by a field.
pub data ByCause {
  unfiled: Sum = 0,
  adjustment: Sum = 0,
  depreciation: Sum = 0,
  deductibles: Sum = 0,
  limits: Sum = 0,
}

pub ByCause is fields.Fields

pub fn ByCause.of(self, cause: Cause) -> edit Sum {
  match cause {
    :unfiled => @unfiled
    :adjustment => @adjustment
    :depreciation => @depreciation
    :deductibles => @deductibles
    :limits => @limits
  }
}

pub fn Cause.of(stage: Stage) -> Cause {
  Cause.all.first_where(cause => cause.stage == stage) else panic("each stage has its cause")
}

// All that a filed item can lose to, in the order that it's taken.
pub fn causes_once_filed(order: Order) -> List<Cause> {
  [Cause.adjustment] + order.stages().map(Cause.of)
}

pub fn Rule.cause(self) -> Cause {
  match self {
    :unfiled => :unfiled
    :adjustment(_) => :adjustment
    :depreciation(_, _, _) => :depreciation
    :deductible(_) => :deductibles
    :item_cap(_, _) | :limit(_) => :limits
  }
}

pub fn Rule.stage(self) -> Stage? { @cause().stage }

// A payment that's set by hand has no depreciation, and bears no share of any deductible.
pub fn Step.reaches(self, item: Entry) -> Bool {
  // No other item is spared.
  claim if item.kind is :item(loss) and loss.set_payment is none {
    result == item.is_within(@scope)
  }

  item.is_within(@scope)
    and not (@rule is :depreciation(_, _, _) | :deductible(_) and item.is_set_by_hand())
}

pub fn Step.is_deductible_of(self, level: Id) -> Bool {
  @scope == level and @rule is :deductible(_)
}
