part of settlement

// These carry what the plan promises over to a worksheet that has applied all of its steps.

proof fn limit_is_kept(sheet: Worksheet, steps: [Step], outline: Outline, level: Entry) {
  require sheet.passes.map(pass => pass.step) == steps
  require applies_limit(steps, outline, level)
  claim keeps_limit(sheet, outline, level)
}

proof fn cap_is_kept(sheet: Worksheet, steps: [Step], outline: Outline, level: Entry) {
  require sheet.passes.map(pass => pass.step) == steps
  require sheet.lines.map(line => line.item)
    == outline.entries.filter(entry => entry.kind is :item(_))
  require every item in outline.entries { applies_cap(steps, outline, level, item) }
  claim keeps_cap(sheet, outline, level)
}

proof fn deductible_is_taken_once(sheet: Worksheet, steps: [Step], level: Entry) {
  require sheet.passes.map(pass => pass.step) == steps
  require if level.kind is :level(_) { deducts_once(steps, level) }
  claim takes_deductible_once(sheet, level)

  if level.kind is :level(terms)
      and steps.find(Step { scope: level.id, rule: :deductible(terms.deductible.units) })
        is some(at) {
    only_pass_takes_all(sheet.passes, at, level.id)
  }
}

proof fn only_pass_takes_all(passes: [Pass], at: Int, level: Id) {
  require 0 <= at < passes.size and passes[at].step.is_deductible_of(level)
  require passes.count(pass => pass.step.is_deductible_of(level)) == 1
  claim passes.sum(pass => pass.taken_as_deductible(level)) == passes[at].taken
}

proof fn unfiled_is_unpaid(sheet: Worksheet, steps: [Step], line: Line) {
  require sheet.passes.map(pass => pass.step) == steps and sheet.lines.has(line)
  require steps.has(Step { scope: line.item.id, rule: :unfiled })
  claim line.payment == 0

  if steps.find(Step { scope: line.item.id, rule: :unfiled }) is some(at) {
    pass = sheet.passes[at]
    prove every other in sheet.lines { other.brought_to(pass) - other.share_of(pass) >= 0 }
    prove line.brought_to(pass) - line.share_of(pass) == 0
  }
}
