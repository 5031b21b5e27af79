// The page's state: the claim that's open, what's selected, and every way to change them.
import unicode
import extra/undo
import widgets/toasts
import ./browser_storage
import ./rules/entries { Id, Kind, policy_id }
import ./rules/claim_file { ClaimFile, Heading, is_recorded }
import ./rules/item_list { ListedItem }
import ./rules/ledger { lacks_only_latest }
import ./rules/order { Order }
import ./rules/outline { Outline }
import ./rules/payments { Payment }
import ./rules/totals { Totals, shown_causes }

var history = undo.History<ClaimFile>.new(max_steps: 200)

var selected_id = policy_id

// Counts the times that the claim may have become another, whose ids stand for other entries.
pub var claim_switches = 0

pub live file = browser_storage.file
pub live outline = @file.outline
pub live arranged = @file.arranged()
pub live sheet = @file.settled()
pub live lines = @sheet.lines_for(@arranged)
pub live totals = Totals.of(@sheet.lines)
pub live balance = @file.balance(@sheet)
pub live paid_title = payments.paid_title(@file.ledger.payments)
pub live still_recoverable = @file.still_recoverable(@totals.paid)
pub live causes = shown_causes(@outline)
pub live can_undo = @history.can_undo()
pub live can_redo = @history.can_redo()

// The policy stands in for a selected entry that has gone.
pub live selected = @outline.get(@selected_id) else @outline.entries[0]

pub live current_level = @outline.nearest_level(@selected.id) else policy_id

pub fn select(id: Id) { @selected_id = id }

pub fn add(level: Id?, name: Str, kind: Kind) {
  claim before apply_edit(changed) { changed == ClaimFile { ..@file, outline: changed.outline } }

  var changed = copy @file
  id = changed.outline.add(level, name, kind)
    else panic("a level can hold anything, and an item needs no level")
  apply_edit(changed)
  select(id)
}

pub fn add_listed(items: [ListedItem]) {
  claim before apply_edit(changed) { changed == ClaimFile { ..@file, outline: changed.outline } }

  var changed = copy @file
  changed.outline.add_unfiled(items)
  apply_edit(changed)
}

// A blank name is ignored, so its field goes back to the old one.
pub fn rename(id: Id, typed: Str) {
  claim before apply_edit(changed) { changed == ClaimFile { ..@file, outline: changed.outline } }

  entry = @outline.get(id) else return
  name = unicode.trim(typed)
  var changed = copy @file
  if not name.is_empty() and changed.outline.revise(id, name, entry.kind) { apply_edit(changed) }
}

pub fn revise(id: Id, kind: Kind) {
  claim before apply_edit(changed) { changed == ClaimFile { ..@file, outline: changed.outline } }

  var changed = copy @file
  if changed.outline.revise(id, @outline.name_of(id), kind) { apply_edit(changed) }
}

pub fn remove(id: Id) {
  holder = @outline.get(id)?.holder() else policy_id
  var changed = copy @file
  if changed.remove(id) { apply_edit(changed) }
  select(holder)
}

pub fn move(id: Id, holder: Id?, before: Id? = none) {
  var changed = copy @file
  if changed.move(id, holder, before) {
    apply_edit(changed)
    select(id)
  } else if holder is some(target) and @outline.nearest_level(target) != target {
    toasts.show("An item can only hold earlier payments.", kind: :warning)
  } else {
    toasts.show("Levels and earlier payments have to stay inside the policy.", kind: :warning)
  }
}

pub fn file_all(items: [Id], level: Id) {
  // Checking the outline takes as long as an edit, so it isn't done for each item.
  claim Outline.accept.calls.size <= 1

  var changed = copy @file
  if changed.file_all(items, level) { apply_edit(changed) }
}

pub fn set_order(order: Order) {
  claim before change_undoably(changed) { changed == ClaimFile { ..@file, order } }

  change_undoably(ClaimFile { ..@file, order })
}

pub fn set_heading(heading: Heading) {
  claim before apply_edit(changed) { changed == ClaimFile { ..@file, heading } }

  apply_edit(ClaimFile { ..@file, heading })
}

// Fails with a Refusal, and then changes nothing.
pub fn record(payment: Payment) {
  claim before change_undoably(changed) { is_recorded(@file, changed, payment) }

  var changed = copy @file
  changed.record(payment)
  change_undoably(changed)
}

pub fn remove_latest_payment() {
  claim before change_undoably(changed) {
    changed == ClaimFile { ..@file, ledger: changed.ledger }
      and lacks_only_latest(@file.ledger, changed.ledger)
  }

  var changed = copy @file
  changed.ledger.remove_latest()
  change_undoably(changed)
}

pub fn open(other: ClaimFile) {
  change_undoably(other)
  @claim_switches += 1
  select(policy_id)
}

pub fn undo_change() {
  var earlier = copy @file
  if not @history.undo(edit earlier) { return }
  browser_storage.save(earlier)
  @claim_switches += 1
}

pub fn redo_change() {
  var later = copy @file
  if not @history.redo(edit later) { return }
  browser_storage.save(later)
  @claim_switches += 1
}

// Undo mustn't erase what another tab has done.
pub fn follow_other_tab() {
  @history.clear()
  @claim_switches += 1
}

fn apply_edit(changed: ClaimFile) {
  // No edit loses the policy's order of stages, or changes a payment or its statement, even one
  // that's added later.
  proved require changed.order == @file.order and changed.ledger == @file.ledger
  claim before change_undoably(kept) { kept == changed }

  change_undoably(changed)
}

fn change_undoably(changed: ClaimFile) {
  if changed == @file { return }
  @history.record(@file)
  browser_storage.save(changed)
}
