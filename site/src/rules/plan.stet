// Turns an outline into the steps that settle its claim, in the order that the policy specifies.
import ./entries { Entry, Id, Loss }
import ./money { Amount, Percent }
import ./order { Order, Stage }
import ./outline { Outline, earlier_within }
import ./steps { Ceiling, Rule, Step }

part lemmas/plan

// What's left of a limit or a cap after earlier payments.
pub spec fn room_left(outline: Outline, scope: Id, limit: Amount) -> Int {
  max(limit.units - earlier_within(outline, scope), 0)
}

pub spec fn holds_to(steps: [Step], scope: Id, room: Int) -> Bool {
  any step in steps {
    step.scope == scope and step.rule.room() is some(its) and its == room
  }
}

pub spec fn applies_limit(steps: [Step], outline: Outline, level: Entry) -> Bool {
  limit = level.terms().limit else return true
  holds_to(steps, level.id, room_left(outline, level.id, limit))
}

pub spec fn applies_cap(steps: [Step], outline: Outline, level: Entry, item: Entry) -> Bool {
  cap = level.terms().item_cap else return true
  if item.kind is not :item(_) or not item.is_within(level.id) { return true }
  holds_to(steps, item.id, room_left(outline, item.id, cap))
}

pub spec fn deducts_once(steps: [Step], level: Entry) -> Bool {
  steps.count(step => step.is_deductible_of(level.id)) == 1
    and steps.has(Step { scope: level.id, rule: :deductible(level.terms().deductible.units) })
}

pub spec fn applies_ceilings(steps: [Step], outline: Outline) -> Bool {
  every level in outline.entries {
    applies_limit(steps, outline, level)
      and every item in outline.entries { applies_cap(steps, outline, level, item) }
  }
}

pub spec fn deducts_each_once(steps: [Step], outline: Outline) -> Bool {
  every level in outline.entries {
    if level.kind is :level(_) { deducts_once(steps, level) }
  }
}

pub fn plan(outline: Outline, order: Order) -> List<Step> {
  claim applies_ceilings(result, outline)
  claim deducts_each_once(result, outline)

  unfiled = unfiled_steps(outline)
  first = stage_steps(outline, order.first)
  second = stage_steps(outline, order.second)
  third = stage_steps(outline, order.third)
  proof joining_keeps_rules(unfiled, first, outline)
  proof joining_keeps_rules(unfiled + first, second, outline)
  proof joining_keeps_rules(unfiled + first + second, third, outline)
  unfiled + first + second + third
}

fn stage_steps(outline: Outline, stage: Stage) -> List<Step> {
  claim if stage == :limits { applies_ceilings(result, outline) }
  claim if stage == :deductibles { deducts_each_once(result, outline) }
  claim stage == :deductibles or deducts_nothing(result)

  match stage {
    :depreciation => depreciation_steps(outline)
    :deductibles => deductible_steps(outline)
    // Caps come first, or an item would take up room in a limit that it then couldn't use.
    :limits => cap_steps(outline) + limit_steps(outline)
  }
}

fn unfiled_steps(outline: Outline) -> List<Step> {
  claim every step in result { step.rule is :unfiled }

  unfiled = outline.entries.filter(entry => not entry.is_filed())
  unfiled.map(item => Step { scope: item.id, rule: :unfiled })
}

fn depreciation_steps(outline: Outline) -> List<Step> {
  claim every step in result { step.rule is :depreciation(_, _) }

  var steps = List<Step>()
  for entry in outline.entries {
    :item(loss) = entry.kind else continue
    steps.push(Step { scope: entry.id, rule: depreciation_rule(outline, entry.above, loss) })
  }

  steps
}

fn depreciation_rule(outline: Outline, above: [Id], loss: Loss) -> Rule {
  if loss.depreciation is some(percent) { return :depreciation(percent, :assessed) }

  var yearly: Percent = 0, most: Percent = 100
  for id in above {
    terms = outline.get(id)?.terms() else panic("an outline has every level that's above an entry")
    yearly = terms.yearly_depreciation else yearly
    most = terms.max_depreciation else most
  }

  :depreciation(min(yearly * loss.age, most), :by_age(loss.age, yearly))
}

fn deductible_steps(outline: Outline) -> List<Step> {
  claim deducts_each_once(result, outline)

  levels_upward(outline)
    .map(level => Step { scope: level.id, rule: :deductible(level.terms().deductible.units) })
}

fn cap_steps(outline: Outline) -> List<Step> {
  claim every step in result { step.rule is :item_cap(_, _) }
  claim every level in outline.entries {
    every item in outline.entries { applies_cap(result, outline, level, item) }
  }

  var steps = List<Step>()
  levels = levels_upward(outline)
  for at, level in levels {
    invariant every i in 0..at {
      every item in outline.entries { applies_cap(steps, outline, levels[i], item) }
    }

    steps.append(cap_each_item(outline, level))
  }

  steps
}

fn cap_each_item(outline: Outline, level: Entry) -> List<Step> {
  claim every step in result { step.rule is :item_cap(_, _) }
  claim every item in outline.entries { applies_cap(result, outline, level, item) }

  cap = level.terms().item_cap else return []
  var steps = List<Step>()
  for item in outline.entries {
    if item.kind is :item(_) and item.is_within(level.id) {
      steps.push(Step { scope: item.id, rule: :item_cap(ceiling(outline, item.id, cap), level.id) })
    }
  }

  steps
}

fn limit_steps(outline: Outline) -> List<Step> {
  claim every step in result { step.rule is :limit(_) }
  claim every level in outline.entries { applies_limit(result, outline, level) }

  var steps = List<Step>()
  levels = levels_upward(outline)
  for level in levels {
    limit = level.terms().limit else continue
    steps.push(Step { scope: level.id, rule: :limit(ceiling(outline, level.id, limit)) })
  }

  steps
}

fn ceiling(outline: Outline, scope: Id, amount: Amount) -> Ceiling {
  claim result.room() == room_left(outline, scope, amount)

  Ceiling { amount: amount.units, paid_earlier: outline.paid_earlier(scope) }
}

// The deepest levels come first, so that payments pass upward.
fn levels_upward(outline: Outline) -> List<Entry> {
  claim every entry in outline.entries {
    if entry.kind is :level(_) { result.has(entry) }
  }

  claim result.all_distinct(level => level.id)

  outline.entries.filter(entry => entry.kind is :level(_)).sorted_by(level => -level.above.size)
}
