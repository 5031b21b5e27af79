part of statement

spec fn times_listed(items: [Account], figures: Figures) -> Int {
  items.count(item => item.figures() == figures)
}

proof fn counts_by_section(parts: [Section], figures: Figures) {
  claim listed(parts).count_of(figures)
    == parts.map(section => section.items).sum(items => times_listed(items, figures))

  if parts.size > 0 { counts_by_section(parts[..parts.size - 1], figures) }
}
