// What a policy calls for. It's only for claims, so keep it apart from the plan that it judges.
import ./entries { Entry, Id, Loss, Recovery, Terms }
import ./money { Amount, Percent }
import ./order { Order, Stage }
import ./outline { Outline, earlier_within }
import ./steps { Ceiling, Release, Rule, Step }

// The steps are all that the policy calls for and no others, each once, and in its order.
pub spec fn follows_policy(steps: [Step], outline: Outline, order: Order) -> Bool {
  (every step: Step { steps.has(step) == calls_for(outline, step) })
    and every later in 0..steps.size {
      every earlier in 0..later { may_precede(outline, order, steps[earlier], steps[later]) }
    }
}

pub spec fn calls_for(outline: Outline, step: Step) -> Bool {
  any entry in outline.entries {
    entry.id == step.scope and applies_to(outline, entry, step.rule)
  }
}

spec fn applies_to(outline: Outline, entry: Entry, rule: Rule) -> Bool {
  match rule {
    :unfiled => not entry.is_filed()
    :adjustment(amount) => entry.is_filed()
      and entry.kind is :item(loss)
      and loss.set_payment is some(set)
      and amount == set.units
    :depreciation(_, _, _) =>
      entry.kind is :item(loss) and is_depreciation_of(outline, entry.above, loss, rule)
    :deductible(amount) => entry.kind is :level(terms) and amount == terms.deductible.units
    :item_cap(ceiling, id) => entry.kind is :item(_)
      and entry.is_within(id)
      and any level in outline.entries {
        level.id == id and is_ceiling_of(outline, entry, level.terms().item_cap, ceiling)
      }
    :limit(ceiling) => is_ceiling_of(outline, entry, entry.terms().limit, ceiling)
  }
}

// An item's own percentage wins, even if it's 0. Otherwise the nearest rate and maximum apply.
pub spec fn is_depreciation_of(outline: Outline, above: [Id], loss: Loss, rule: Rule) -> Bool {
  :depreciation(percent, basis, release) = rule else return false
  if not is_release_of(outline, above, loss, release) { return false }
  if loss.depreciation is some(own) { return percent == own and basis == :assessed }
  yearly = nearest_rate(outline, above)
  percent == min(yearly * loss.age, nearest_maximum(outline, above))
    and basis == :by_age(loss.age, yearly)
}

pub spec fn nearest_rate(outline: Outline, above: [Id]) -> Percent {
  holder = above.last() else return 0
  outline.get(holder)?.terms().yearly_depreciation
    else nearest_rate(outline, above[..above.size - 1])
}

pub spec fn nearest_maximum(outline: Outline, above: [Id]) -> Percent {
  holder = above.last() else return 100
  outline.get(holder)?.terms().max_depreciation
    else nearest_maximum(outline, above[..above.size - 1])
}

// A replacement only counts where depreciation is recoverable.
pub spec fn is_release_of(outline: Outline, above: [Id], loss: Loss, release: Release) -> Bool {
  if nearest_recovery(outline, above) == :final { return release == :final }
  spent = loss.replaced_for else return release == :awaited
  release is :replaced(cost, unspent)
    and cost == spent.units
    and unspent == loss.claimed.units - min(spent.units, loss.claimed.units)
}

pub spec fn nearest_recovery(outline: Outline, above: [Id]) -> Recovery {
  holder = above.last() else return :final
  outline.get(holder)?.terms().recovery else nearest_recovery(outline, above[..above.size - 1])
}

spec fn is_ceiling_of(outline: Outline, entry: Entry, stated: Amount?, ceiling: Ceiling) -> Bool {
  stated is some(amount)
    and ceiling.amount == amount.units
    and ceiling.paid_earlier == earlier_within(outline, entry.id)
}

pub spec fn may_precede(outline: Outline, order: Order, earlier: Step, later: Step) -> Bool {
  if earlier.rule.stage() == later.rule.stage() { return passes_upward(outline, earlier, later) }
  turn(order, earlier.rule.stage()) < turn(order, later.rule.stage())
}

// Items that aren't filed are set aside before any stage, and adjustments are made then too.
pub spec fn turn(order: Order, stage: Stage?) -> Int {
  if stage is none {
    0
  } else if stage == order.first {
    1
  } else if stage == order.second {
    2
  } else {
    3
  }
}

// Within a stage, no step is repeated, caps come before limits, and inner levels before outer ones.
pub spec fn passes_upward(outline: Outline, earlier: Step, later: Step) -> Bool {
  earlier != later and match (earlier.rule, later.rule) {
    (:limit(_), :item_cap(_, _)) => false
    (:item_cap(_, first), :item_cap(_, second)) => not is_inside(outline, second, first)
    (:deductible(_), :deductible(_)) | (:limit(_), :limit(_)) =>
      not is_inside(outline, later.scope, earlier.scope)
    else => true
  }
}

pub spec fn is_inside(outline: Outline, inner: Id, outer: Id) -> Bool {
  any entry in outline.entries { entry.id == inner and entry.above.has(outer) }
}
