// Which items get their depreciation back when they're replaced.
import ./entries { Entry, Id, Loss, Recovery }
import ./outline { Outline }
import ./policy { is_release_of, nearest_recovery }
import ./steps { Release }

pub fn release_of(outline: Outline, above: [Id], loss: Loss) -> Release {
  claim is_release_of(outline, above, loss, result)

  var recovery = Recovery.final
  for at, id in above {
    invariant recovery == nearest_recovery(outline, above[..at])

    recovery = outline.get(id)?.terms().recovery else recovery
  }

  if recovery == :final { return :final }
  cost = loss.replaced_for else return :awaited
  :replaced(cost.units, max(loss.claimed.units - cost.units, 0))
}

// An item is marked as replaced even where that changes nothing, but only a recoverable one awaits
// it.
pub table Mark | title: Str {
  awaited      | "Awaits replacement"
  replaced     | "Replaced"
}

pub fn mark_of(outline: Outline, item: Entry) -> Mark? {
  :item(loss) = item.kind else return none
  if loss.replaced_for is not none { return Mark.replaced }
  if release_of(outline, item.above, loss) is :awaited { Mark.awaited } else { none }
}
