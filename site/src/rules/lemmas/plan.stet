part of plan

spec fn runs_upward(steps: [Step], outline: Outline) -> Bool {
  every later in 0..steps.size {
    every earlier in 0..later { passes_upward(outline, steps[earlier], steps[later]) }
  }
}

spec fn is_whole_stage(steps: [Step], outline: Outline, stage: Stage?) -> Bool {
  runs_upward(steps, outline) and every step: Step {
    steps.has(step) == (step.rule.stage() == stage and calls_for(outline, step))
  }
}

spec fn is_cap_of(step: Step, level: Id) -> Bool { step.rule is :item_cap(_, id) and id == level }

// The steps follow the policy as far as one of its turns.
spec fn follows_up_to(steps: [Step], outline: Outline, order: Order, last: Int) -> Bool {
  (every step: Step {
    steps.has(step) == (turn(order, step.rule.stage()) <= last and calls_for(outline, step))
  })
    and every later in 0..steps.size {
      every earlier in 0..later { may_precede(outline, order, steps[earlier], steps[later]) }
    }
}

proof fn joining_follows_policy(
  done: [Step],
  next: [Step],
  outline: Outline,
  order: Order,
  stage: Stage,
) {
  require follows_up_to(done, outline, order, turn(order, stage) - 1)
  require is_whole_stage(next, outline, stage)
  claim follows_up_to(done + next, outline, order, turn(order, stage))
}

proof fn inside_is_deeper(outline: Outline) {
  claim every inner in outline.entries {
    every outer in outline.entries {
      if is_inside(outline, inner.id, outer.id) { inner.above.size > outer.above.size }
    }
  } by {
    extends_path(outline, outer, inner)
  }
}

spec fn are_innermost_first(levels: [Entry], outline: Outline) -> Bool {
  levels.all_distinct(level => level.id) and every later in 0..levels.size {
    every earlier in 0..=later { not is_inside(outline, levels[later].id, levels[earlier].id) }
  }
}

spec fn has_scopes_from(steps: [Step], entries: [Entry], count: Int) -> Bool {
  steps.all_distinct(step => step.scope) and every step in steps {
    any i, entry in entries { i < count and entry.id == step.scope }
  }
}

spec fn has_caps_of(steps: [Step], outline: Outline, levels: [Entry], count: Int) -> Bool {
  every step: Step {
    steps.has(step)
      == (calls_for(outline, step)
        and any i, level in levels { i < count and is_cap_of(step, level.id) })
  }
}

proof fn joining_caps(done: [Step], caps: [Step], outline: Outline, levels: [Entry], at: Int) {
  require 0 <= at < levels.size and are_innermost_first(levels, outline)
  require has_caps_of(done, outline, levels, at) and runs_upward(done, outline)
  require every step: Step {
    caps.has(step) == (is_cap_of(step, levels[at].id) and calls_for(outline, step))
  }

  require caps.all_distinct(step => step.scope)
  claim has_caps_of(done + caps, outline, levels, at + 1)
  claim runs_upward(done + caps, outline)
}

spec fn has_limits_of(steps: [Step], outline: Outline, levels: [Entry], count: Int) -> Bool {
  every step: Step {
    steps.has(step)
      == (step.rule is :limit(_)
        and calls_for(outline, step)
        and any i, level in levels { i < count and level.id == step.scope })
  }
}

proof fn adding_limit(done: [Step], step: Step, outline: Outline, levels: [Entry], at: Int) {
  require 0 <= at < levels.size and are_innermost_first(levels, outline)
  require has_limits_of(done, outline, levels, at) and runs_upward(done, outline)
  require step.rule is :limit(_) and step.scope == levels[at].id and calls_for(outline, step)
  claim has_limits_of(done + [step], outline, levels, at + 1)

  claim runs_upward(done + [step], outline)
}

proof fn joining_stages(
  opening: [Step],
  first: [Step],
  second: [Step],
  third: [Step],
  outline: Outline,
  order: Order,
) {
  require is_whole_stage(opening, outline, none) and is_whole_stage(first, outline, order.first)
  require is_whole_stage(second, outline, order.second)
    and is_whole_stage(third, outline, order.third)
  require applies_ceilings(first, outline)
    or applies_ceilings(second, outline)
    or applies_ceilings(third, outline)

  spec steps = opening + first + second + third
  claim follows_policy(steps, outline, order) by {
    // Each stage takes the plan one turn further.
    joining_follows_policy(opening, first, outline, order, order.first)
    joining_follows_policy(opening + first, second, outline, order, order.second)
    joining_follows_policy(opening + first + second, third, outline, order, order.third)
  }

  claim deducts_each_once(steps, outline) by { following_deducts_once(steps, outline, order) }
  claim applies_ceilings(steps, outline)
}

proof fn following_deducts_once(steps: [Step], outline: Outline, order: Order) {
  require follows_policy(steps, outline, order)
  claim deducts_each_once(steps, outline)

  prove every level in outline.entries {
    if level.kind is :level(_) { deducts_once(steps, level) }
  } by {
    own = Step { scope: level.id, rule: :deductible(level.terms().deductible.units) }
    prove calls_for(outline, own)
    prove every step in steps { step.is_deductible_of(level.id) == (step == own) }
    prove steps.all_distinct(step => step)
  }
}
