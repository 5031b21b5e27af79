part of statement

spec fn times_listed(items: [Account], figures: Figures) -> Int {
  items.count(item => item.figures() == figures)
}

proof fn counts_by_section(parts: [Section], figures: Figures) {
  claim listed(parts).count_of(figures)
    == parts.map(section => section.items).sum(items => times_listed(items, figures))

  if parts.size > 0 { counts_by_section(parts[..parts.size - 1], figures) }
}

proof fn gates_are_explained(passed: [Gate], differences: [Difference]) {
  require differences.size == passed.size
  require every i, gate in passed {
    differences[i].stage == gate.stage and differences[i].amount == gate.narrowing()
  }

  claim explained_in(differences, none) == 0
  claim every stage: Stage {
    explained_in(differences, stage) == narrowing_in(passed, stage)
  }

  if passed.size > 0 {
    gates_are_explained(passed[..passed.size - 1], differences[..passed.size - 1])
  }
}

proof fn stages_explain_all(differences: [Difference]) {
  claim differences.sum(it => it.amount)
    == explained_in(differences, none)
      + explained_in(differences, Stage.depreciation)
      + explained_in(differences, Stage.deductibles)
      + explained_in(differences, Stage.limits)
}
