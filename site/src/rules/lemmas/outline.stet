part of outline

// Each id above an entry is that of another entry, whose own list is the ids before it.
proof fn finds_what_is_above(outline: Outline, entry: Entry, depth: Int) {
  require outline.entries.has(entry) and 0 <= depth < entry.above.size
  decreases entry.above.size
  claim any outer in outline.entries {
    outer.id == entry.above[depth] and outer.above == entry.above[..depth] and outer.is_filed()
  }

  if outline.get(entry.above[entry.above.size - 1]) is some(holder) {
    prove has_a_place(entry, outline.entries) and has_a_place(holder, outline.entries)
    if depth < holder.above.size { finds_what_is_above(outline, holder, depth) }
  }
}

proof fn filed_is_within_policy(outline: Outline) {
  claim every entry in outline.entries { entry.is_filed() == entry.is_within(policy_id) } by {
    if not entry.above.is_empty() { finds_what_is_above(outline, entry, 0) }
  }

  claim every entry in outline.entries { entry.is_filed() or entry.kind is :item(_) }
}

// What's inside an entry has that entry's list at the start of its own, and then its id just once.
pub proof fn extends_path(outline: Outline, outer: Entry, entry: Entry) {
  require outline.entries.has(outer) and outline.entries.has(entry)
  claim every depth, id in entry.above {
    if id == outer.id {
      depth == outer.above.size and entry.above[..depth] == outer.above
    }
  } by {
    finds_what_is_above(outline, entry, depth)
  }
}

proof fn policy_counts_every_earlier_payment(a: Outline, b: Outline) {
  require a.entries.size == b.entries.size
  require every i, entry in a.entries { b.entries[i].kind == entry.kind }
  claim earlier_within(a, policy_id) == earlier_within(b, policy_id)

  filed_is_within_policy(a)
  filed_is_within_policy(b)
}

spec fn is_carried(before: Entry, after: Entry, moved: Entry, path: [Id]) -> Bool {
  if not before.is_within(moved.id) { return after == before }
  depth = moved.above.size
  after.id == before.id
    and after.kind == before.kind
    and depth <= before.above.size
    and after.above == path + before.above[depth..]
}

spec fn are_carried(outline: Outline, after: [Entry], moved: Entry, path: [Id]) -> Bool {
  outline.entries.has(moved)
    and after.size == outline.entries.size
    and every i, entry in outline.entries { is_carried(entry, after[i], moved, path) }
}

proof fn moving_keeps_holders(outline: Outline, after: [Entry], moved: Entry, path: [Id]) {
  require are_carried(outline, after, moved, path)
  claim every i, entry in outline.entries {
    after[i].holder() == (if entry.id == moved.id { path.last() } else { entry.holder() })
  }
}

spec fn is_held_by(entry: Entry, holder: Entry) -> Bool {
  holder.can_hold(entry.kind) and entry.above == holder.above + [holder.id]
}

proof fn has_holder(outline: Outline, entry: Entry) {
  require outline.entries.has(entry) and not entry.above.is_empty()
  claim any holder in outline.entries { is_held_by(entry, holder) }
}

pub proof fn items_hold_only_earlier_payments(outline: Outline, item: Entry, entry: Entry) {
  require outline.entries.has(item) and item.kind is :item(_)
  require outline.entries.has(entry) and entry.kind is not :earlier_payment(_)
  decreases entry.above.size
  claim not entry.above.has(item.id)

  if entry.above.is_empty() { return }
  if outline.entries.first_where(it => is_held_by(entry, it)) is some(holder) {
    items_hold_only_earlier_payments(outline, item, holder)
  }
}

proof fn holder_gives_place(entries: [Entry], entry: Entry, holder: Entry) {
  require entries.has(holder) and is_held_by(entry, holder)
  claim has_a_place(entry, entries)
}

proof fn moving_into_level_is_sound(outline: Outline, after: [Entry], moved: Entry, level: Entry) {
  require are_carried(outline, after, moved, level.above + [level.id])
  require outline.entries.has(level) and level.kind is :level(_) and not level.is_within(moved.id)
  claim is_sound(after)

  filed_is_within_policy(outline)
  prove starts_with_policy(after)
  prove every i, entry in outline.entries { after[i].id == entry.id }
  prove every i, entry in outline.entries { has_a_place(after[i], after) } by {
    prove is_carried(entry, after[i], moved, level.above + [level.id])
    if entry.id == moved.id {
      prove entry == moved
      holder_gives_place(after, after[i], level)
    }
  }
}

proof fn removing_is_sound(outline: Outline, after: [Entry], id: Id) {
  require id != policy_id and after == entries_without(outline, id)
  claim is_sound(after)

  prove starts_with_policy(after)
  prove every i in 0..after.size {
    every j in 0..i { after[j].id < after[i].id }
  }

  prove every entry in outline.entries {
    if entry.id != id { has_a_place(lifted_out_of(entry, id), after) }
  } by {
    lifted_has_a_place(outline, after, id, entry)
  }
}

proof fn lifted_has_a_place(outline: Outline, after: [Entry], id: Id, entry: Entry) {
  require id != policy_id and outline.entries.has(entry)
  require every other in outline.entries { other.id == id or after.has(lifted_out_of(other, id)) }
  claim has_a_place(lifted_out_of(entry, id), after)

  filed_is_within_policy(outline)
  if entry.above.is_empty() { return }
  has_holder(outline, entry)
  if outline.entries.first_where(it => is_held_by(entry, it)) is some(holder) {
    lifted_together(entry, holder, id)
    if holder.id != id {
      holder_gives_place(after, lifted_out_of(entry, id), lifted_out_of(holder, id))
      return
    }

    has_holder(outline, holder)
    if outline.entries.first_where(it => is_held_by(holder, it)) is some(outer) {
      prove outer.id != id
      lifted_together(holder, outer, id)
      holder_gives_place(after, lifted_out_of(entry, id), lifted_out_of(outer, id))
    }
  }
}

proof fn lifted_together(entry: Entry, holder: Entry, id: Id) {
  require is_held_by(entry, holder) and holder.is_within(policy_id) and id != policy_id
  claim if holder.id == id {
    lifted_out_of(entry, id).above == lifted_out_of(holder, id).above
  } else {
    is_held_by(lifted_out_of(entry, id), lifted_out_of(holder, id))
  }
}

proof fn removing_keeps_earlier_payments(outline: Outline, after: [Entry], id: Id) {
  require after == entries_without(outline, id)
  claim every scope: Id {
    if scope != id and outline.get(id)?.kind is not some(:earlier_payment(_)) {
      after.sum(entry => entry.paid_earlier_within(scope)) == earlier_within(outline, scope)
    }
  } by {
    prove every entry in outline.entries {
      if entry.id == id { entry.paid_earlier_within(scope) == 0 }
    }

    prove every entry in outline.entries {
      lifted_out_of(entry, id).paid_earlier_within(scope) == entry.paid_earlier_within(scope)
    }
  }
}
