import json { Json }
import ./entries { Entry, Id, Kind, Terms, policy_id }
import ./item_list { ListedItem }
import ./money { Cents }

// A policy's levels and all that's in them. The entries stay in the order that they were entered,
// and the outline doesn't know in which order the page shows them.
pub type Outline { pub readonly entries: List<Entry> }
  claim is_sound(@entries)

pub Outline is Json

fn is_sound(entries: [Entry]) -> Bool {
  starts_with_policy(entries)
    and (every i in 0..entries.size {
      every j in 0..i { entries[j].id < entries[i].id }
    })
    and (entries.all(entry => has_a_place(entry, entries)))
}

fn starts_with_policy(entries: [Entry]) -> Bool {
  policy = entries.first() else return false
  policy.id == policy_id and policy.above.is_empty() and policy.kind is :level(_)
}

// Only the policy and items stand alone. Any other entry is inside its holder, and inside all that
// the holder is in.
fn has_a_place(entry: Entry, entries: [Entry]) -> Bool {
  holder_id = entry.holder() else return entry.id == policy_id or entry.kind is :item(_)
  entries.any(holder => {
    holder.id == holder_id
      and holder.can_hold(entry.kind)
      and holder.above == entry.above[..entry.above.size - 1]
  })
}

pub fn Outline.new(policy_name: Str, terms: Terms) -> Outline {
  Outline { entries: [Entry { id: policy_id, above: [], name: policy_name, kind: :level(terms) }] }
}

pub fn Outline.get(self, id: Id) -> read Entry? { @entries.first_where(entry => entry.id == id) }

pub fn Outline.name_of(self, id: Id) -> Text { @get(id)?.name else "" }

pub fn Outline.items(self) -> List<Entry> { @entries.filter(entry => entry.kind is :item(_)) }

// The entry itself if it's a level, or else the level that it's in.
pub fn Outline.nearest_level(self, id: Id) -> Id? {
  (try @path_into(id)).last_where(other => @get(other)?.kind is some(:level(_)))
}

// What earlier claims were paid under a level or for an item, at any depth.
pub fn Outline.paid_earlier(self, scope: Id) -> Cents {
  @entries.sum(entry => entry.paid_earlier_within(scope))
}

// Returns the new entry's id, or none if it can't go there.
pub fn Outline.add(edit self, holder: Id?, name: Str, kind: Kind) -> Id? {
  claim if result is none { identical(self, old self) }

  id = next_id(@entries)
  var proposed = copy @entries
  proposed.push(Entry { id, above: try @path_into(holder), name, kind })
  if @accept(proposed) { id } else { none }
}

pub fn Outline.add_unfiled(edit self, items: [ListedItem]) {
  var proposed = copy @entries
  for item in items {
    proposed.push(Entry {
      id: next_id(proposed),
      above: [],
      name: item.name,
      kind: :item(item.loss),
    })
  }

  if not @accept(proposed) { panic("an item needs no holder") }
}

pub fn Outline.revise(edit self, id: Id, name: Str, kind: Kind) -> Bool {
  claim result or identical(self, old self)

  position = @entries.find_where(entry => entry.id == id) else return false
  var proposed = copy @entries
  proposed[position].name = name
  proposed[position].kind = kind
  @accept(proposed)
}

// Moves an entry with all that it holds. Without a holder, it's no longer filed.
pub fn Outline.move(edit self, id: Id, holder: Id?) -> Bool {
  claim result or identical(self, old self)

  depth = @get(id)?.above.size else return false
  path = @path_into(holder) else return false
  if path.has(id) { return false }

  var proposed = copy @entries
  for edit entry in proposed {
    if entry.is_within(id) { entry.above = path + entry.above[depth..] }
  }

  @accept(proposed)
}

// Removes one entry. What it held moves up, so that no item or earlier payment goes with it.
pub fn Outline.remove(edit self, id: Id) -> Bool {
  claim result or identical(self, old self)

  if @get(id) is none { return false }
  var proposed = @entries.filter(entry => entry.id != id)
  for edit entry in proposed { entry.above.retain(other => other != id) }
  @accept(proposed)
}

// Every change comes through here, and is refused if it would leave anything out of place.
fn Outline.accept(edit self, take proposed: List<Entry>) -> Bool {
  if not is_sound(proposed) { return false }
  @entries = proposed
  true
}

fn Outline.path_into(self, holder: Id?) -> List<Id>? {
  id = holder else return some([])
  (try @get(id)).above + [id]
}

fn next_id(entries: [Entry]) -> Id { entries[entries.size - 1].id + 1 }
