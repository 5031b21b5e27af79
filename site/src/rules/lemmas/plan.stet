part of plan

proof fn joining_keeps_rooms(a: [Step], b: [Step]) {
  claim every step in a {
    if step.rule.room() is some(room) { holds_to(a + b, step.scope, room) }
  }

  claim every step in b {
    if step.rule.room() is some(room) { holds_to(a + b, step.scope, room) }
  }
}

proof fn joining_keeps_rules(a: [Step], b: [Step], outline: Outline) {
  claim if applies_ceilings(a, outline) { applies_ceilings(a + b, outline) }
  claim if applies_ceilings(b, outline) { applies_ceilings(a + b, outline) }
  claim if deducts_each_once(a, outline) and deducts_nothing(b) {
    deducts_each_once(a + b, outline)
  }

  claim if deducts_nothing(a) and deducts_each_once(b, outline) {
    deducts_each_once(a + b, outline)
  }

  claim if deducts_nothing(a) and deducts_nothing(b) { deducts_nothing(a + b) }

  joining_keeps_rooms(a, b)
}

spec fn deducts_nothing(steps: [Step]) -> Bool {
  every step in steps { step.rule is not :deductible(_) }
}
