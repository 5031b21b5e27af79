part of next_claim

spec fn gains_earlier_payments(
  before: [NewEarlierPayment],
  after: [NewEarlierPayment],
  level: Entry,
  paid: Int,
) -> Bool {
  every scope: Id {
    new_within(after, scope)
      == new_within(before, scope) + (if level.is_within(scope) { paid } else { 0 })
  }
}

spec fn paid_directly(lines: [Line], holder: Id) -> Int {
  lines.sum(line => if line.item.holder() == holder { line.payment } else { 0 })
}

// What's paid within a scope, for the items that are directly in one of these holders.
spec fn paid_through(holders: [Entry], lines: [Line], scope: Id) -> Int {
  holders.sum(holder => if holder.is_within(scope) { paid_directly(lines, holder.id) } else { 0 })
}

spec fn are_items_of(outline: Outline, lines: [Line]) -> Bool {
  every line in lines {
    outline.entries.has(line.item) and line.item.kind is :item(_)
  }
}

proof fn only_levels_pay(outline: Outline, lines: [Line], holder: Entry) {
  require are_items_of(outline, lines) and outline.entries.has(holder)
  claim holder.kind is :level(_) or paid_directly(lines, holder.id) == 0
}

spec fn paid_by(holder: Entry, line: Line, scope: Id) -> Int {
  if holder.is_within(scope) and line.item.holder() == holder.id { line.payment } else { 0 }
}

proof fn holders_pay_all(outline: Outline, lines: [Line]) {
  require are_items_of(outline, lines)
  claim every scope: Id {
    paid_through(outline.entries, lines, scope) == paid_within(lines, scope)
      or not is_level(outline, scope)
  } by {
    prove every line in lines {
      line.payment_within(scope) == outline.entries.sum(holder => paid_by(holder, line, scope))
    } by {
      one_holder_pays(outline, line, scope)
    }

    sum_by_rows_or_columns(
      outline.entries,
      lines,
      (holder, line) => paid_by(holder, line, scope),
      holder => if holder.is_within(scope) { paid_directly(lines, holder.id) } else { 0 },
      line => line.payment_within(scope),
    )
  }
}

spec fn is_level(outline: Outline, id: Id) -> Bool {
  any level in outline.entries { level.id == id and level.kind is :level(_) }
}

proof fn one_holder_pays(outline: Outline, line: Line, scope: Id) {
  require outline.entries.has(line.item) and line.item.kind is :item(_) and is_level(outline, scope)
  claim line.payment_within(scope) == outline.entries.sum(holder => paid_by(holder, line, scope))
}
