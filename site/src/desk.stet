// The page's state: the claim that's open, what's selected, and every way to change them.
import storage
import extra/undo
import widgets/toasts
import ./rules/entries { Id, policy_id }
import ./rules/claim_file { ClaimFile }
import ./rules/order { Order }
import ./rules/totals { Totals }
import ./sample

var history = undo.History<ClaimFile>.new(max_steps: 200)

var selected_id = policy_id

// Undo mustn't erase what another tab has done.
live saved = storage.slot("claim", sample.burglary(), on.outside_change: @history.clear())

pub live file = @saved.value
pub live outline = @file.outline
pub live arranged = @file.arranged()
pub live sheet = @file.settled()
pub live totals = Totals.of(@sheet.lines)
pub live can_undo = @history.can_undo()
pub live can_redo = @history.can_redo()

// The policy stands in for a selected entry that has gone.
pub live selected = @outline.get(@selected_id) else @outline.entries[0]

pub fn select(id: Id) { @selected_id = id }

pub fn move(id: Id, holder: Id?, before: Id? = none) {
  var changed = copy @file
  if changed.move(id, holder, before) {
    save(changed)
    select(id)
  } else {
    toasts.show("Levels and earlier payments have to stay inside the policy.", kind: :warning)
  }
}

pub fn set_order(order: Order) { save(ClaimFile { ..@file, order }) }

pub fn undo_change() {
  var earlier = copy @file
  if @history.undo(edit earlier) { @saved.set(earlier) }
}

pub fn redo_change() {
  var later = copy @file
  if @history.redo(edit later) { @saved.set(later) }
}

fn save(changed: ClaimFile) {
  if changed == @file { return }
  @history.record(@file)
  @saved.set(changed)
}
