part of settlement

// These carry what the plan promises over to a worksheet that has applied all of its steps.

proof fn limit_is_kept(sheet: Worksheet, steps: [Step], outline: Outline, level: Entry) {
  require sheet.passes.map(pass => pass.step) == steps
  require applies_limit(steps, outline, level)
  claim keeps_limit(sheet, outline, level)
}

proof fn cap_is_kept(sheet: Worksheet, steps: [Step], outline: Outline, level: Entry) {
  require sheet.passes.map(pass => pass.step) == steps
  require sheet.lines.map(line => line.item)
    == outline.entries.filter(entry => entry.kind is :item(_))
  require every item in outline.entries { applies_cap(steps, outline, level, item) }
  claim keeps_cap(sheet, outline, level)
}

proof fn deductible_is_taken_once(sheet: Worksheet, steps: [Step], level: Entry) {
  require sheet.passes.map(pass => pass.step) == steps
  require if level.kind is :level(_) { deducts_once(steps, level) }
  claim takes_deductible_once(sheet, level)

  if level.kind is :level(terms)
      and steps.find(Step { scope: level.id, rule: :deductible(terms.deductible.units) })
        is some(at) {
    only_pass_takes_all(sheet.passes, at, level.id)
  }
}

proof fn only_pass_takes_all(passes: [Pass], at: Int, level: Id) {
  require 0 <= at < passes.size and passes[at].step.is_deductible_of(level)
  require passes.count(pass => pass.step.is_deductible_of(level)) == 1
  claim passes.sum(pass => pass.taken_as_deductible(level)) == passes[at].taken
}

proof fn unfiled_is_unpaid(sheet: Worksheet, steps: [Step], line: Line) {
  require sheet.passes.map(pass => pass.step) == steps and sheet.lines.has(line)
  require steps.has(Step { scope: line.item.id, rule: :unfiled })
  claim line.payment == 0

  if steps.find(Step { scope: line.item.id, rule: :unfiled }) is some(at) {
    pass = sheet.passes[at]
    prove every other in sheet.lines { other.brought_to(pass) - other.share_of(pass) >= 0 }
    prove line.brought_to(pass) - line.share_of(pass) == 0
  }
}

spec fn is_settled(sheet: Worksheet, outline: Outline, order: Order) -> Bool {
  follows_policy(sheet.passes.map(pass => pass.step), outline, order)
    and sheet.lines.map(line => line.item)
      == outline.entries.filter(entry => entry.kind is :item(_))
}

spec fn opening_step(item: Entry) -> Step? {
  if not item.is_filed() { return Step { scope: item.id, rule: :unfiled } }
  Step { scope: item.id, rule: :adjustment(try item.set_payment()) }
}

// Before any stage, an item is only reached by a step of its own.
proof fn opening_step_is_its_own(outline: Outline, step: Step, item: Entry) {
  require calls_for(outline, step) and step.rule.stage() is none
  require outline.entries.has(item) and item.kind is :item(_) and item.is_within(step.scope)
  claim opening_step(item) == step

  if outline.get(step.scope) is some(owner) {
    items_hold_only_earlier_payments(outline, owner, item)
  }
}

spec fn is_adjusted_first(line: Line, pass: Pass) -> Bool {
  every it in line.reductions {
    it.pass == pass or (it.pass.step.rule.cause() == :limits and it.pass.number > pass.number)
  }
}

// An item with a set payment loses its adjustment first, and then only to caps and limits.
proof fn adjustment_comes_first(
  sheet: Worksheet,
  outline: Outline,
  order: Order,
  line: Line,
  pass: Pass,
) {
  require is_settled(sheet, outline, order) and sheet.lines.has(line) and sheet.passes.has(pass)
  require line.item.is_set_by_hand() and opening_step(line.item) == pass.step
  claim is_adjusted_first(line, pass)

  steps = sheet.passes.map(it => it.step)
  prove every it in line.reductions {
    it.pass == pass or (it.pass.step.rule.cause() == :limits and it.pass.number > pass.number)
  } by {
    prove steps[it.pass.number] == it.pass.step and steps[pass.number] == pass.step
    if it.pass.step.rule.stage() is none {
      opening_step_is_its_own(outline, it.pass.step, line.item)
    }

    opening_steps_come_first(steps, outline, order, pass.number, it.pass.number)
  }
}

proof fn opening_steps_come_first(
  steps: [Step],
  outline: Outline,
  order: Order,
  at: Int,
  other: Int,
) {
  require follows_policy(steps, outline, order) and 0 <= at < steps.size and 0 <= other < steps.size
  require steps[at].rule.stage() is none
  claim if steps[other] == steps[at] { other == at }
  claim if steps[other].rule.stage() is not none { other > at }
}

proof fn item_is_alone_in_its_scope(outline: Outline, lines: [Line], line: Line) {
  require lines.map(it => it.item) == outline.entries.filter(entry => entry.kind is :item(_))
  require lines.has(line)
  claim lines.all_distinct(it => it.item.id)

  claim every other in lines { other == line or not other.item.is_within(line.item.id) } by {
    items_hold_only_earlier_payments(outline, line.item, other.item)
  }
}

proof fn adjusting_leaves_set_amount(line: Line, pass: Pass, passes: [Pass], set: Cents) {
  require line.loses_only_to(passes) and is_adjusted_first(line, pass)
  require pass.step.rule == :adjustment(set) and line.share_of(pass) == line.item.claimed() - set
  require set_amount(line.item) == set
  claim is_paid_as_set(line)
  claim every later: Pass {
    if later.number > pass.number { line.brought_to(later) <= set }
  }
}

proof fn only_line_bears_all(lines: [Line], pass: Pass, line: Line) {
  require is_shared_fairly(pass, lines) and lines.has(line) and lines.all_distinct(it => it.item.id)
  require every other in lines { other == line or not other.item.is_within(pass.step.scope) }
  require is_adjusted_first(line, pass) and pass.step.reaches(line.item)
  claim pass.reaching == line.item.claimed() and pass.taken == line.share_of(pass)

  prove line.brought_to(pass) == line.item.claimed()
}

proof fn set_payment_is_paid(sheet: Worksheet, outline: Outline, order: Order, line: Line) {
  require is_settled(sheet, outline, order) and sheet.lines.has(line)
  claim is_paid_as_set(line)

  // It brings no more than its set amount to a cap or a limit.
  claim every pass in sheet.passes {
    if set_amount(line.item) is some(set) and pass.step.rule.cause() == :limits {
      line.brought_to(pass) <= set
    }
  }

  prove outline.entries.has(line.item) and line.item.kind is :item(_)

  if line.item.set_payment() is some(set) {
    step = Step { scope: line.item.id, rule: :adjustment(set) }
    steps = sheet.passes.map(pass => pass.step)
    prove calls_for(outline, step)
    if steps.find(step) is some(at) {
      adjustment_comes_first(sheet, outline, order, line, sheet.passes[at])
      item_is_alone_in_its_scope(outline, sheet.lines, line)
      only_line_bears_all(sheet.lines, sheet.passes[at], line)
      adjusting_leaves_set_amount(line, sheet.passes[at], sheet.passes, set)
      prove every pass in sheet.passes {
        pass.step.rule.cause() != :limits or pass.number > at
      } by {
        opening_steps_come_first(steps, outline, order, at, pass.number)
      }
    }
  } else {
    prove every it in line.reductions { it.pass.step.rule is not :adjustment(_) } by {
      if it.pass.step.rule.stage() is none {
        opening_step_is_its_own(outline, it.pass.step, line.item)
      }
    }
  }
}

proof fn set_payment_is_honored(sheet: Worksheet, outline: Outline, order: Order, line: Line) {
  require is_settled(sheet, outline, order) and sheet.lines.has(line)
  claim honors_set_payment(sheet, line)

  set_payment_is_paid(sheet, outline, order, line)
  if line.item.is_set_by_hand()
      and line.reductions.first_where(it => it.pass.step.rule.cause() == :limits) is some(cut) {
    pass = cut.pass
    prove sheet.passes.has(pass)
    prove pass.step.rule.room() is some(room) and pass.set_by_hand > room
    prove every other in sheet.lines {
      if set_amount(other.item) is some(set) { other.brought_to(pass) <= set }
    } by {
      set_payment_is_paid(sheet, outline, order, other)
    }

    set_amounts_bound_pass(sheet.lines, pass)
  }
}

proof fn set_amounts_bound_pass(lines: [Line], pass: Pass) {
  require is_shared_fairly(pass, lines)
  require every line in lines {
    if set_amount(line.item) is some(set) { line.brought_to(pass) <= set }
  }

  claim pass.set_by_hand <= set_within(lines, pass.step.scope)
}

proof fn nothing_set_is_usual(sheet: Worksheet, outline: Outline, order: Order, pass: Pass) {
  require is_settled(sheet, outline, order) and sheet.passes.has(pass)
  require outline.entries.all(entry => set_amount(entry) is none)
  claim is_as_usual(pass, sheet.lines)

  prove every line in sheet.lines { not line.item.is_set_by_hand() }
}
