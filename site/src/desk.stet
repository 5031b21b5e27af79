// The page's state: the claim that's open, what's selected, and every way to change them.
import json
import page { StorageArea }
import storage
import unicode
import extra/undo
import widgets/toasts
import ./rules/entries { Id, Kind, policy_id }
import ./rules/claim_file { ClaimFile, Heading, is_recorded }
import ./rules/item_list { ListedItem }
import ./rules/ledger { lacks_only_latest }
import ./rules/order { Order }
import ./rules/outline { Outline }
import ./rules/payments { Payment }
import ./rules/totals { Totals }
import ./sample

var history = undo.History<ClaimFile>.new(max_steps: 200)

var selected_id = policy_id

// Counts the times that the claim may have become another, whose ids stand for other entries.
pub var replacements = 0

// Earlier versions of the page kept the claim here. It's only shown until the next save.
live saved_before =
  storage.slot("claim", sample.burglary(), on.outside_change: follow_earlier_version())

// This area outlasts a browser that's killed.
live saved =
  storage.slot("claim", @saved_before.value, area: :unsent, on.outside_change: follow_other_tab())

pub live file = @saved.value

pub live is_unreadable =
  @saved.is_unreadable or (@saved.found is none and @saved_before.is_unreadable)

pub live outline = @file.outline
pub live arranged = @file.arranged()
pub live sheet = @file.settled()
pub live lines = @sheet.lines_for(@arranged)
pub live totals = Totals.of(@sheet.lines)
pub live balance = @file.balance(@sheet)
pub live paid_title = payments.paid_title(@file.ledger.payments)
pub live still_recoverable = @file.still_recoverable(@totals.paid)
pub live has_set_payments = @outline.has_set_payments()
pub live can_undo = @history.can_undo()
pub live can_redo = @history.can_redo()

// The policy stands in for a selected entry that has gone.
pub live selected = @outline.get(@selected_id) else @outline.entries[0]

pub live current_level = @outline.nearest_level(@selected.id) else policy_id

pub fn select(id: Id) { @selected_id = id }

pub fn add(level: Id?, name: Str, kind: Kind) {
  claim before save(changed) { changed == ClaimFile { ..@file, outline: changed.outline } }

  var changed = copy @file
  id = changed.outline.add(level, name, kind)
    else panic("a level can hold anything, and an item needs no level")
  save(changed)
  select(id)
}

pub fn add_listed(items: [ListedItem]) {
  claim before save(changed) { changed == ClaimFile { ..@file, outline: changed.outline } }

  var changed = copy @file
  changed.outline.add_unfiled(items)
  save(changed)
}

// A blank name is ignored, so its field goes back to the old one.
pub fn rename(id: Id, typed: Str) {
  claim before save(changed) { changed == ClaimFile { ..@file, outline: changed.outline } }

  entry = @outline.get(id) else return
  name = unicode.trim(typed)
  var changed = copy @file
  if not name.is_empty() and changed.outline.revise(id, name, entry.kind) { save(changed) }
}

pub fn revise(id: Id, kind: Kind) {
  claim before save(changed) { changed == ClaimFile { ..@file, outline: changed.outline } }

  var changed = copy @file
  if changed.outline.revise(id, @outline.name_of(id), kind) { save(changed) }
}

pub fn remove(id: Id) {
  holder = @outline.get(id)?.holder() else policy_id
  var changed = copy @file
  if changed.remove(id) { save(changed) }
  select(holder)
}

pub fn move(id: Id, holder: Id?, before: Id? = none) {
  var changed = copy @file
  if changed.move(id, holder, before) {
    save(changed)
    select(id)
  } else if holder is some(target) and @outline.nearest_level(target) != target {
    toasts.show("An item can only hold earlier payments.", kind: :warning)
  } else {
    toasts.show("Levels and earlier payments have to stay inside the policy.", kind: :warning)
  }
}

pub fn file_all(items: [Id], level: Id) {
  // Checking the outline takes as long as an edit, so it isn't done for each item.
  claim Outline.accept.calls.size <= 1

  var changed = copy @file
  if changed.file_all(items, level) { save(changed) }
}

pub fn set_order(order: Order) {
  claim before replace_file(changed) { changed == ClaimFile { ..@file, order } }

  replace_file(ClaimFile { ..@file, order })
}

pub fn set_heading(heading: Heading) {
  claim before save(changed) { changed == ClaimFile { ..@file, heading } }

  save(ClaimFile { ..@file, heading })
}

// Fails with a Refusal, and then changes nothing.
pub fn record(payment: Payment) {
  claim before replace_file(changed) { is_recorded(@file, changed, payment) }

  var changed = copy @file
  changed.record(payment)
  replace_file(changed)
}

pub fn remove_latest_payment() {
  claim before replace_file(changed) {
    changed == ClaimFile { ..@file, ledger: changed.ledger }
      and lacks_only_latest(@file.ledger, changed.ledger)
  }

  var changed = copy @file
  changed.ledger.remove_latest()
  replace_file(changed)
}

pub fn open(other: ClaimFile) {
  replace_file(other)
  @replacements += 1
  select(policy_id)
}

pub fn undo_change() {
  var earlier = copy @file
  if @history.undo(edit earlier) { restore(earlier) }
}

pub fn redo_change() {
  var later = copy @file
  if @history.redo(edit later) { restore(later) }
}

fn restore(version: ClaimFile) {
  store(version)
  @replacements += 1
}

// Undo mustn't erase what another tab has done.
fn follow_other_tab() {
  @history.clear()
  @replacements += 1
}

fn follow_earlier_version() {
  if @saved.found is none { follow_other_tab() }
}

fn save(changed: ClaimFile) {
  // No edit loses the policy's order of stages, or changes a payment or its statement, even one
  // that's added later.
  proved require changed.order == @file.order and changed.ledger == @file.ledger
  claim before replace_file(kept) { kept == changed }

  replace_file(changed)
}

fn replace_file(changed: ClaimFile) {
  if changed == @file { return }
  @history.record(@file)
  store(changed)
}

fn store(version: ClaimFile) {
  drop_old_copies()
  bring_up_to_date()
  @saved.set(version)

  // What the first version of the page saved has only now become an old copy.
  drop_old_copies()
}

// A claim's text begins with its version.
const current_version: Text = json.encode(ClaimFile.blank()).cut(',').0

// Before a slot saves over an earlier version's text, it copies that to "claim.replaced", which can
// take the room that the save needs. So this first writes the same claim in today's form.
fn bring_up_to_date() {
  text = Storage.get(:unsent, "claim") else return
  if text.starts_with(current_version) { return }
  same = json.try_decode<ClaimFile>(text) else return
  _ = Storage.set_if_unchanged(:unsent, "claim", text, json.encode(same))
}

// A crash can bring an old copy back, and leave no room to put back the changes that it took.
task make_room { drop_old_copies() }

fn drop_old_copies() {
  claim never uses Storage.set except [drop_old_copy]

  // What's under "claim.unread" stays, since it's a claim that some version couldn't open.
  drop_old_copy(:unsent, "claim.replaced")
  drop_old_copy(:local, "claim.replaced")
  drop_old_copy(:local, "claim")
}

fn drop_old_copy(area: StorageArea, key: Str) {
  proved require area != :unsent or key != "claim"

  // Nothing goes that the page can't read, nor anything at all until the claim has been saved.
  claim before Storage.set(its_area, its_key, text) {
    its_area == area
      and its_key == key
      and text is none
      and holds_claim(area, key) returned true
      and holds_claim(:unsent, "claim") returned true
  }

  if holds_claim(area, key) and holds_claim(:unsent, "claim") { _ = Storage.set(area, key, none) }
}

fn holds_claim(area: StorageArea, key: Str) -> Bool {
  json.try_decode<ClaimFile>(Storage.get(area, key) else return false) is not none
}
