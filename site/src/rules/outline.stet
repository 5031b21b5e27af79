import json { Json }
import ./entries { Entry, Id, Kind, Loss, Terms, policy_id }
import ./item_list { ListedItem }
import ./money { Amount, Cents }

part lemmas/outline

// A policy's levels and all that's in them. The entries stay in the order that they were entered,
// and the outline doesn't know in which order the page shows them.
pub type Outline { pub readonly entries: List<Entry> }
  claim is_sound(@entries)
  // An earlier payment only goes or changes when that's what was asked for.
  claim every pub method except [revise, remove] { keeps_earlier_payments(old @entries, @entries) }

pub Outline is Json

spec fn keeps_earlier_payments(before: [Entry], after: [Entry]) -> Bool {
  every payment in before {
    if payment.kind is :earlier_payment(_) {
      any entry in after { entry.id == payment.id and entry.kind == payment.kind }
    }
  }
}

fn is_sound(entries: [Entry]) -> Bool {
  starts_with_policy(entries)
    and (every i in 0..entries.size {
      every j in 0..i { entries[j].id < entries[i].id }
    })
    and (entries.all(entry => has_a_place(entry, entries)))
}

fn starts_with_policy(entries: [Entry]) -> Bool {
  policy = entries.first() else return false
  policy.id == policy_id and policy.above.is_empty() and policy.kind is :level(_)
}

// Only the policy and items stand alone. Any other entry is inside its holder, and inside all that
// the holder is in.
fn has_a_place(entry: Entry, entries: [Entry]) -> Bool {
  holder_id = entry.holder() else return entry.id == policy_id or entry.kind is :item(_)
  entries.any(holder => {
    holder.id == holder_id
      and holder.can_hold(entry.kind)
      and holder.above == entry.above[..entry.above.size - 1]
  })
}

pub fn Outline.new(policy_name: Str, terms: Terms) -> Outline {
  Outline { entries: [Entry { id: policy_id, above: [], name: policy_name, kind: :level(terms) }] }
}

pub fn Outline.get(self, id: Id) -> read Entry? { @entries.first_where(entry => entry.id == id) }

pub fn Outline.name_of(self, id: Id) -> Text { @get(id)?.name else "" }

pub fn Outline.items(self) -> List<Entry> { @entries.filter(entry => entry.kind is :item(_)) }

pub fn Outline.has_set_payments(self) -> Bool { @entries.any(entry => entry.is_set_by_hand()) }

// The entry itself if it's a level, or else the level that it's in.
pub fn Outline.nearest_level(self, id: Id) -> Id? {
  (try @path_into(id)).last_where(other => @get(other)?.kind is some(:level(_)))
}

// What earlier claims were paid under a level or for an item, at any depth.
pub spec fn earlier_within(outline: Outline, scope: Id) -> Int {
  outline.entries.sum(entry => entry.paid_earlier_within(scope))
}

pub fn Outline.paid_earlier(self, scope: Id) -> Cents {
  claim result == earlier_within(self, scope)

  @entries.sum(entry => entry.paid_earlier_within(scope))
}

pub spec fn Outline.has_place_for(self, holder: Id?, kind: Kind) -> Bool {
  id = holder else return kind is :item(_)
  any entry in @entries { entry.id == id and entry.can_hold(kind) }
}

// Returns the new entry's id, or none if it can't go there.
pub fn Outline.add(edit self, holder: Id?, name: Str, kind: Kind) -> Id? {
  claim if result is none { identical(self, old self) }
  claim (result is not none) == (old self).has_place_for(holder, kind)

  // The new entry is as it was asked for, and the others are as they were.
  claim if result is some(id) {
    @entries.last() is some(added)
      and @entries == old @entries + [added]
      and (added.id, added.holder(), added.kind) == (id, holder, kind)
      and added.name == name
  }

  id = next_id(@entries)
  var proposed = copy @entries
  proposed.push(Entry { id, above: try @path_into(holder), name, kind })
  if @accept(proposed) { id } else { none }
}

pub fn Outline.add_unfiled(edit self, items: [ListedItem]) {
  spec count = old @entries.size
  claim @entries.size == count + items.size and @entries[..count] == old @entries
  claim every i, item in items {
    @entries.get(count + i) is some(added)
      and not added.is_filed()
      and (added.name, added.kind) == (item.name, Kind.item(item.loss))
  }

  var proposed = copy @entries
  for item in items {
    proposed.push(Entry {
      id: next_id(proposed),
      above: [],
      name: item.name,
      kind: :item(item.loss),
    })
  }

  if not @accept(proposed) { panic("an item needs no holder") }
}

// An earlier payment that's yet to be added, with all that it's to be inside.
pub data NewEarlierPayment { above: List<Id>, name: Text, amount: Amount }

pub spec fn new_within(payments: [NewEarlierPayment], scope: Id) -> Int {
  payments.sum(payment => if payment.above.has(scope) { payment.amount.units } else { 0 })
}

pub fn Outline.add_earlier_payments(edit self, payments: [NewEarlierPayment]) {
  spec count = old @entries.size
  claim @entries.size == count + payments.size and @entries[..count] == old @entries
  claim every added in @entries[count..] { added.kind is :earlier_payment(_) }
  claim every entry in old @entries {
    earlier_within(self, entry.id)
      == earlier_within(old self, entry.id) + new_within(payments, entry.id)
  }

  var proposed = copy @entries
  for at, payment in payments {
    invariant every entry in @entries {
      entry.id < next_id(proposed)
        and proposed.sum(it => it.paid_earlier_within(entry.id))
          == earlier_within(self, entry.id) + new_within(payments[..at], entry.id)
    }

    proposed.push(Entry {
      id: next_id(proposed),
      above: payment.above,
      name: payment.name,
      kind: :earlier_payment(payment.amount),
    })
  }

  if not @accept(proposed) {
    panic("an earlier payment has to be inside a level or an item")
  }
}

spec fn is_same_sort(a: Kind, b: Kind) -> Bool {
  match a {
    :level(_) => b is :level(_)
    :item(_) => b is :item(_)
    :earlier_payment(_) => b is :earlier_payment(_)
  }
}

pub fn Outline.revise(edit self, id: Id, name: Str, kind: Kind) -> Bool {
  claim result or identical(self, old self)

  // New terms or a new amount are never refused.
  claim every entry in old @entries {
    if entry.id == id and is_same_sort(entry.kind, kind) { result }
  }

  // Only that entry's name and kind change.
  claim @entries.size == old @entries.size
  claim if result {
    every i, entry in old @entries {
      @entries[i] == (if entry.id == id { Entry { ..entry, name, kind } } else { entry })
    }
  }

  position = @entries.find_where(entry => entry.id == id) else return false
  var proposed = copy @entries
  proposed[position].name = name
  proposed[position].kind = kind
  @accept(proposed)
}

// Each item that wasn't replaced has been, for its claimed amount, and nothing else has changed.
pub spec fn is_replaced_in_full(before: Outline, after: Outline) -> Bool {
  after.entries.size == before.entries.size and every i, was in before.entries {
    if was.kind is :item(loss) and loss.replaced_for is none {
      after.entries[i] == Entry { ..was, kind: :item(Loss { ..loss, replaced_for: loss.claimed }) }
    } else {
      after.entries[i] == was
    }
  }
}

pub fn Outline.replace_in_full(edit self) {
  claim is_replaced_in_full(old self, self)

  var proposed = copy @entries
  for edit entry in proposed {
    if edit entry.kind is :item(loss) { loss.replaced_for = loss.replaced_for else loss.claimed }
  }

  if not @accept(proposed) { panic("an item's amounts have no bearing on its place") }
}

// These entries have a new holder, and every other has the one that it had. None is lost, renamed
// or given another amount, and one that isn't inside a moved entry doesn't change at all.
pub spec fn are_moved(before: Outline, after: Outline, ids: [Id], holder: Id?) -> Bool {
  after.entries.size == before.entries.size and every i, was in before.entries {
    now = after.entries[i]
    now == Entry { ..was, above: now.above }
      and now.holder() == (if ids.has(was.id) { holder } else { was.holder() })
      and (ids.any(id => was.is_within(id)) or now == was)
  }
}

// Moves an entry with all that it holds. Without a holder, it's no longer filed.
pub fn Outline.move(edit self, id: Id, holder: Id?) -> Bool {
  claim result or identical(self, old self)
  claim if result { are_moved(old self, self, [id], holder) }

  // Anything can go into a level that isn't inside it.
  claim every level in old @entries {
    if level.kind is :level(_) and holder == level.id and (old self).get(id) is not none {
      result == not level.is_within(id)
    }
  }

  // No move frees any of the policy's own limit.
  claim earlier_within(self, policy_id) == earlier_within(old self, policy_id) by {
    policy_counts_every_earlier_payment(self, old self)
  }

  depth = @get(id)?.above.size else return false
  path = @path_into(holder) else return false
  if path.has(id) { return false }

  var proposed = copy @entries
  for edit entry in proposed {
    if entry.is_within(id) { entry.above = path + entry.above[depth..] }
  }

  proof if @get(id) is some(moved) {
    moving_keeps_holders(self, proposed, moved, path)
    if holder is some(target) and @get(target) is some(level) and level.kind is :level(_) {
      moving_into_level_is_sound(self, proposed, moved, level)
    }
  }

  @accept(proposed)
}

pub spec fn Outline.are_items_and_level(self, items: [Id], level: Id) -> Bool {
  @get(level)?.kind is some(:level(_)) and every entry in @entries {
    if items.has(entry.id) { entry.kind is :item(_) }
  }
}

// Moves several items at once, each with its earlier payments.
pub fn Outline.move_items(edit self, items: [Id], level: Id) -> Bool {
  claim result or identical(self, old self)
  claim if result { are_moved(old self, self, items, level) }
  claim if (old self).are_items_and_level(items, level) { result }

  path = @path_into(level) else return false
  moved = Set.of(items)
  var proposed = copy @entries
  for edit entry in proposed {
    if moved.has(entry.id) {
      entry.above = path
    } else if entry.holder() is some(holder) and moved.has(holder) {
      entry.above = path + [holder]
    }
  }

  @accept(proposed)
}

pub spec fn lifted_out_of(entry: Entry, id: Id) -> Entry {
  Entry { ..entry, above: entry.above.filter(other => other != id) }
}

pub spec fn entries_without(outline: Outline, id: Id) -> [Entry] {
  outline.entries.filter(entry => entry.id != id).map(entry => lifted_out_of(entry, id))
}

// Every other entry stays, inside all that it was in but the one that has gone. So removing a level
// or an item frees no other limit or cap.
pub spec fn is_removed(before: Outline, after: Outline, id: Id) -> Bool {
  after.entries == entries_without(before, id)
    and if before.get(id)?.kind is not some(:earlier_payment(_)) {
      every scope: Id {
        scope == id or earlier_within(after, scope) == earlier_within(before, scope)
      }
    }
}

// Removes one entry. What it held moves up, so that no item or earlier payment goes with it.
pub fn Outline.remove(edit self, id: Id) -> Bool {
  claim result or identical(self, old self)
  claim result == (id != policy_id and (old self).get(id) is not none)
  claim if result { is_removed(old self, self, id) }

  if @get(id) is none { return false }
  var proposed = @entries.filter(entry => entry.id != id)
  for edit entry in proposed { entry.above.retain(other => other != id) }
  proof if id != policy_id { removing_is_sound(self, proposed, id) }
  proof removing_keeps_earlier_payments(self, proposed, id)
  @accept(proposed)
}

pub spec fn keeps_levels(before: Outline, after: Outline) -> Bool {
  every level in before.entries {
    if level.kind is :level(_) { after.entries.has(level) }
  }
}

pub spec fn has_no_items(outline: Outline) -> Bool {
  every entry in outline.entries { entry.kind is not :item(_) }
}

// Removes every item, and the earlier payments that one held move up. A payment that's in
// `new_names` is renamed in the same change.
pub fn Outline.remove_items(edit self, new_names: Map<Id, Text>) {
  claim keeps_levels(old self, self) and has_no_items(self)
  claim every level in old @entries {
    if level.kind is :level(_) {
      earlier_within(self, level.id) == earlier_within(old self, level.id)
    }
  }

  items = Set.of(@items().map(item => item.id))
  prove every level in @entries {
    if level.kind is :level(_) { not items.has(level.id) }
  }

  var proposed = List<Entry>()
  for at, entry in @entries {
    invariant every level in @entries {
      if level.kind is :level(_) {
        proposed.sum(it => it.paid_earlier_within(level.id))
          == @entries[..at].sum(it => it.paid_earlier_within(level.id))
      }
    }

    match entry.kind {
      :level(_) => proposed.push(entry)
      :item(_) => {}
      :earlier_payment(_) => proposed.push(Entry {
        ..entry,
        above: without(entry.above, items),
        name: new_names.get(entry.id) else entry.name,
      })
    }
  }

  if not @accept(proposed) { panic("an item's level can hold all that the item did") }
}

fn without(ids: [Id], gone: Set<Id>) -> List<Id> {
  claim every id: Id { result.has(id) == (ids.has(id) and not gone.has(id)) }

  ids.filter(id => not gone.has(id))
}

// Every change comes through here, and is refused if it would leave anything out of place.
fn Outline.accept(edit self, take proposed: List<Entry>) -> Bool {
  if not is_sound(proposed) { return false }
  @entries = proposed
  true
}

fn Outline.path_into(self, holder: Id?) -> List<Id>? {
  id = holder else return some([])
  (try @get(id)).above + [id]
}

fn next_id(entries: [Entry]) -> Id { entries[entries.size - 1].id + 1 }
