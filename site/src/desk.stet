// The page's state: the claim that's open, what's selected, and every way to change them.
import storage
import extra/undo
import ./rules/claim_file { ClaimFile }
import ./rules/order { Order }
import ./rules/totals { Totals }
import ./sample

var history = undo.History<ClaimFile>.new(max_steps: 200)

// Undo mustn't erase what another tab has done.
live saved = storage.slot("claim", sample.burglary(), on.outside_change: @history.clear())

pub live file = @saved.value
pub live outline = @file.outline
pub live sheet = @file.settled()
pub live totals = Totals.of(@sheet.lines)
pub live can_undo = @history.can_undo()
pub live can_redo = @history.can_redo()

pub fn set_order(order: Order) { save(ClaimFile { ..@file, order }) }

pub fn undo_change() {
  var earlier = copy @file
  if @history.undo(edit earlier) { @saved.set(earlier) }
}

pub fn redo_change() {
  var later = copy @file
  if @history.redo(edit later) { @saved.set(later) }
}

fn save(changed: ClaimFile) {
  if changed == @file { return }
  @history.record(@file)
  @saved.set(changed)
}
