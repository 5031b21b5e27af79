part of next_claim

spec fn keeps_totals(before: Outline, after: Outline) -> Bool {
  every level in before.entries {
    if level.kind is :level(_) {
      earlier_within(after, level.id) == earlier_within(before, level.id)
    }
  }
}

// The same entries in the same places, with new names for none but earlier payments.
spec fn is_renaming(before: Outline, after: Outline) -> Bool {
  after.entries.size == before.entries.size and every i, was in before.entries {
    now = after.entries[i]
    now == Entry { ..was, name: now.name } and (now == was or was.kind is :earlier_payment(_))
  }
}

// All that's left was in the first outline, and any item that's left was at this place or later.
spec fn is_cleared_up_to(first: Outline, now: Outline, place: Int) -> Bool {
  every entry in now.entries {
    any i, was in first.entries {
      was.id == entry.id and was.kind == entry.kind and (entry.kind is not :item(_) or i >= place)
    }
  }
}

proof fn clears_one_more(first: Outline, before: Outline, after: Outline, at: Int) {
  require 0 <= at < first.entries.size
  require if first.entries[at].kind is :item(_) and before.get(first.entries[at].id) is not none {
    is_removed(before, after, first.entries[at].id)
  } else {
    after == before
  }

  require keeps_levels(first, before) and keeps_totals(first, before)
  require is_cleared_up_to(first, before, at)
  claim keeps_levels(first, after)
  claim keeps_totals(first, after)
  claim is_cleared_up_to(first, after, at + 1)

  if first.entries[at].kind is :item(_) and before.get(first.entries[at].id) is some(item) {
    prove item.kind is :item(_)
    prove every level in before.entries {
      if level.kind is :level(_) { after.entries.has(level) }
    } by {
      only_payments_are_in_items(before, item, level)
      prove lifted_out_of(level, item.id) == level
    }

    prove every entry in after.entries {
      entry.id != item.id
        and any was in before.entries { was.id == entry.id and was.kind == entry.kind }
    }
  }
}

spec fn gains_payments(before: Outline, after: Outline, level: Entry, paid: Int) -> Bool {
  (has_no_items(after) or not has_no_items(before)) and every entry in before.entries {
    after.entries.has(entry)
      and earlier_within(after, entry.id)
        == earlier_within(before, entry.id) + (if level.is_within(entry.id) { paid } else { 0 })
  }
}

proof fn adding_gains_payment(before: Outline, after: Outline, level: Entry, paid: Int) {
  require before.entries.has(level)
  require after.entries.last() is some(added)
    and after.entries == before.entries + [added]
    and added.holder() == level.id
    and added.kind is :earlier_payment(amount)
    and amount.units == paid
  claim gains_payments(before, after, level, paid)

  added = after.entries[before.entries.size]
  prove every entry in before.entries { added.is_within(entry.id) == level.is_within(entry.id) }
}

spec fn paid_directly(lines: [Line], holder: Id) -> Int {
  lines.sum(line => if line.item.holder() == holder { line.payment } else { 0 })
}

// What's paid within a scope, for the items that are directly in one of these holders.
spec fn paid_through(holders: [Entry], lines: [Line], scope: Id) -> Int {
  holders.sum(holder => if holder.is_within(scope) { paid_directly(lines, holder.id) } else { 0 })
}

spec fn are_items_of(outline: Outline, lines: [Line]) -> Bool {
  every line in lines {
    outline.entries.has(line.item) and line.item.kind is :item(_)
  }
}

proof fn only_levels_pay(outline: Outline, lines: [Line], holder: Entry) {
  require are_items_of(outline, lines) and outline.entries.has(holder)
  claim holder.kind is :level(_) or paid_directly(lines, holder.id) == 0
}

spec fn paid_by(holder: Entry, line: Line, scope: Id) -> Int {
  if holder.is_within(scope) and line.item.holder() == holder.id { line.payment } else { 0 }
}

proof fn holders_pay_all(outline: Outline, lines: [Line]) {
  require are_items_of(outline, lines)
  claim every scope: Id {
    paid_through(outline.entries, lines, scope) == paid_within(lines, scope)
      or not is_level(outline, scope)
  } by {
    prove every line in lines {
      line.payment_within(scope) == outline.entries.sum(holder => paid_by(holder, line, scope))
    } by {
      one_holder_pays(outline, line, scope)
    }

    sum_by_rows_or_columns(
      outline.entries,
      lines,
      (holder, line) => paid_by(holder, line, scope),
      holder => if holder.is_within(scope) { paid_directly(lines, holder.id) } else { 0 },
      line => line.payment_within(scope),
    )
  }
}

spec fn is_level(outline: Outline, id: Id) -> Bool {
  any level in outline.entries { level.id == id and level.kind is :level(_) }
}

proof fn one_holder_pays(outline: Outline, line: Line, scope: Id) {
  require outline.entries.has(line.item) and line.item.kind is :item(_) and is_level(outline, scope)
  claim line.payment_within(scope) == outline.entries.sum(holder => paid_by(holder, line, scope))

  prove line.item.id != scope
}
