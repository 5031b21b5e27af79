// Turns an outline into the steps that settle its claim, in the order that the policy specifies.
import ./entries { Entry, Id, Loss }
import ./money { Amount, Percent }
import ./order { Order, Stage }
import ./outline { Outline, earlier_within, extends_path }
import ./policy {
  calls_for, follows_policy, is_depreciation_of, is_inside, may_precede, nearest_maximum,
  nearest_rate, passes_upward, turn,
}
import ./recovery { release_of }
import ./steps { Ceiling, Rule, Step }

part lemmas/plan

// What's left of a limit or a cap after earlier payments.
pub spec fn room_left(outline: Outline, scope: Id, limit: Amount) -> Int {
  max(limit.units - earlier_within(outline, scope), 0)
}

pub spec fn holds_to(steps: [Step], scope: Id, room: Int) -> Bool {
  any step in steps {
    step.scope == scope and step.rule.room() is some(its) and its == room
  }
}

pub spec fn applies_limit(steps: [Step], outline: Outline, level: Entry) -> Bool {
  limit = level.terms().limit else return true
  holds_to(steps, level.id, room_left(outline, level.id, limit))
}

pub spec fn applies_cap(steps: [Step], outline: Outline, level: Entry, item: Entry) -> Bool {
  cap = level.terms().item_cap else return true
  if item.kind is not :item(_) or not item.is_within(level.id) { return true }
  holds_to(steps, item.id, room_left(outline, item.id, cap))
}

pub spec fn deducts_once(steps: [Step], level: Entry) -> Bool {
  steps.count(step => step.is_deductible_of(level.id)) == 1
    and steps.has(Step { scope: level.id, rule: :deductible(level.terms().deductible.units) })
}

pub spec fn applies_ceilings(steps: [Step], outline: Outline) -> Bool {
  every level in outline.entries {
    applies_limit(steps, outline, level)
      and every item in outline.entries { applies_cap(steps, outline, level, item) }
  }
}

pub spec fn deducts_each_once(steps: [Step], outline: Outline) -> Bool {
  every level in outline.entries {
    if level.kind is :level(_) { deducts_once(steps, level) }
  }
}

pub fn plan(outline: Outline, order: Order) -> List<Step> {
  claim follows_policy(result, outline, order)
  claim applies_ceilings(result, outline)
  claim deducts_each_once(result, outline)

  opening = opening_steps(outline)
  first = stage_steps(outline, order.first)
  second = stage_steps(outline, order.second)
  third = stage_steps(outline, order.third)
  proof joining_stages(opening, first, second, third, outline, order)
  opening + first + second + third
}

fn stage_steps(outline: Outline, stage: Stage) -> List<Step> {
  claim is_whole_stage(result, outline, stage)
  claim if stage == :limits { applies_ceilings(result, outline) }

  match stage {
    :depreciation => depreciation_steps(outline)
    :deductibles => deductible_steps(outline)
    // Caps come first, or an item would take up room in a limit that it then couldn't use.
    :limits => cap_steps(outline) + limit_steps(outline)
  }
}

// These come before any stage, whatever the order.
fn opening_steps(outline: Outline) -> List<Step> {
  claim is_whole_stage(result, outline, none)

  var steps = List<Step>()
  for entry in outline.entries {
    if not entry.is_filed() {
      steps.push(Step { scope: entry.id, rule: :unfiled })
    } else if entry.set_payment() is some(amount) {
      steps.push(Step { scope: entry.id, rule: :adjustment(amount) })
    }
  }

  steps
}

fn depreciation_steps(outline: Outline) -> List<Step> {
  claim is_whole_stage(result, outline, Stage.depreciation)

  var steps = List<Step>()
  for at, entry in outline.entries {
    invariant has_scopes_from(steps, outline.entries, at)

    :item(loss) = entry.kind else continue
    steps.push(Step { scope: entry.id, rule: depreciation_rule(outline, entry.above, loss) })
  }

  steps
}

fn depreciation_rule(outline: Outline, above: [Id], loss: Loss) -> Rule {
  claim is_depreciation_of(outline, above, loss, result)

  release = release_of(outline, above, loss)
  if loss.depreciation is some(percent) { return :depreciation(percent, :assessed, release) }

  var yearly: Percent = 0, most: Percent = 100
  for at, id in above {
    invariant yearly == nearest_rate(outline, above[..at])
    invariant most == nearest_maximum(outline, above[..at])

    terms = outline.get(id)?.terms() else panic("an outline has every level that's above an entry")
    yearly = terms.yearly_depreciation else yearly
    most = terms.max_depreciation else most
  }

  :depreciation(min(yearly * loss.age, most), :by_age(loss.age, yearly), release)
}

fn deductible_steps(outline: Outline) -> List<Step> {
  claim is_whole_stage(result, outline, Stage.deductibles)

  levels_upward(outline)
    .map(level => Step { scope: level.id, rule: :deductible(level.terms().deductible.units) })
}

fn cap_steps(outline: Outline) -> List<Step> {
  claim every level in outline.entries {
    every item in outline.entries { applies_cap(result, outline, level, item) }
  }

  claim every step: Step {
    result.has(step) == (step.rule is :item_cap(_, _) and calls_for(outline, step))
  }

  claim runs_upward(result, outline)

  var steps = List<Step>()
  levels = levels_upward(outline)
  for at, level in levels {
    // Each level's caps follow those of all the levels inside it.
    invariant has_caps_of(steps, outline, levels, at) and runs_upward(steps, outline)
    invariant every i in 0..at {
      every item in outline.entries { applies_cap(steps, outline, levels[i], item) }
    }

    caps = cap_each_item(outline, level)
    proof joining_caps(steps, caps, outline, levels, at)
    steps.append(caps)
  }

  steps
}

fn cap_each_item(outline: Outline, level: Entry) -> List<Step> {
  proved require outline.entries.has(level)
  claim every item in outline.entries { applies_cap(result, outline, level, item) }
  claim every step: Step {
    result.has(step) == (is_cap_of(step, level.id) and calls_for(outline, step))
  }

  claim result.all_distinct(step => step.scope)

  cap = level.terms().item_cap else return []
  var steps = List<Step>()
  for at, item in outline.entries {
    invariant has_scopes_from(steps, outline.entries, at)

    if item.kind is :item(_) and item.is_within(level.id) {
      steps.push(Step { scope: item.id, rule: :item_cap(ceiling(outline, item.id, cap), level.id) })
    }
  }

  steps
}

fn limit_steps(outline: Outline) -> List<Step> {
  claim every level in outline.entries { applies_limit(result, outline, level) }
  claim every step: Step {
    result.has(step) == (step.rule is :limit(_) and calls_for(outline, step))
  }

  claim runs_upward(result, outline)

  var steps = List<Step>()
  levels = levels_upward(outline)
  for at, level in levels {
    // Each level's limit follows those of all the levels inside it.
    invariant has_limits_of(steps, outline, levels, at) and runs_upward(steps, outline)
    invariant every i in 0..at { applies_limit(steps, outline, levels[i]) }

    limit = level.terms().limit else continue
    step = Step { scope: level.id, rule: :limit(ceiling(outline, level.id, limit)) }
    proof adding_limit(steps, step, outline, levels, at)
    steps.push(step)
  }

  steps
}

fn ceiling(outline: Outline, scope: Id, amount: Amount) -> Ceiling {
  claim result.room() == room_left(outline, scope, amount)
  claim result.amount == amount.units and result.paid_earlier == earlier_within(outline, scope)

  Ceiling { amount: amount.units, paid_earlier: outline.paid_earlier(scope) }
}

// The deepest levels come first, so that payments pass upward.
fn levels_upward(outline: Outline) -> List<Entry> {
  claim every entry in outline.entries {
    if entry.kind is :level(_) { result.has(entry) }
  }

  claim every level in result { level.kind is :level(_) and outline.entries.has(level) }
  claim are_innermost_first(result, outline) by { inside_is_deeper(outline) }

  outline.entries.filter(entry => entry.kind is :level(_)).sorted_by(level => -level.above.size)
}
