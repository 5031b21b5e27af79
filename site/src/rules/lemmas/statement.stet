part of statement

spec fn times_listed(items: [Account], figures: Figures) -> Int {
  items.count(item => item.figures() == figures)
}

proof fn counts_by_section(parts: [Section], figures: Figures) {
  claim listed(parts).count_of(figures)
    == parts.map(section => section.items).sum(items => times_listed(items, figures))

  if parts.size > 0 { counts_by_section(parts[..parts.size - 1], figures) }
}

proof fn gates_are_explained(passed: [Gate], differences: [Difference]) {
  require differences.size == passed.size
  require every i, gate in passed {
    differences[i].cause == gate.cause and differences[i].amount == gate.narrowing()
  }

  claim every cause: Cause {
    explained_in(differences, cause) == narrowing_in(passed, cause)
  }

  if passed.size > 0 {
    gates_are_explained(passed[..passed.size - 1], differences[..passed.size - 1])
  }
}

proof fn causes_explain_all(differences: [Difference]) {
  claim differences.sum(it => it.amount)
    == explained_in(differences, Cause.unfiled)
      + explained_in(differences, Cause.adjustment)
      + explained_in(differences, Cause.depreciation)
      + explained_in(differences, Cause.deductibles)
      + explained_in(differences, Cause.limits)
}
