import json { Json }

pub type Stage = depreciation | deductibles | limits
pub Stage is Json

// The order in which a policy applies its stages. It has each of them once.
pub data Order is Json { first: Stage, second: Stage, third: Stage }
  where first != second and second != third and first != third

pub const usual_order = Order { first: :depreciation, second: :deductibles, third: :limits }

pub fn Order.stages(self) -> List<Stage> { [@first, @second, @third] }

pub fn Order.from_stages(stages: [Stage]) -> Order? {
  [first, second, third] = stages else return none
  if first == second or second == third or first == third { return none }
  Order { first, second, third }
}

expect Order.from_stages(usual_order.stages()) == usual_order
expect Order.from_stages([:limits, :deductibles, :limits]) is none
