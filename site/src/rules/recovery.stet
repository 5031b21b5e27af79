// Which items get their depreciation back when they're replaced.
import ./entries { Entry, Id, Loss, Recovery }
import ./money { Cents }
import ./outline { Outline }
import ./policy { is_depreciation_of, is_release_of, nearest_recovery }
import ./steps { Release, Rule, usual_depreciation }

pub fn release_of(outline: Outline, above: [Id], loss: Loss) -> Release {
  claim is_release_of(outline, above, loss, result)

  var recovery = Recovery.final
  for at, id in above {
    invariant recovery == nearest_recovery(outline, above[..at])

    recovery = outline.get(id)?.terms().recovery else recovery
  }

  if recovery == :final { return :final }
  cost = loss.replaced_for else return :awaited
  :replaced(cost.units, max(loss.claimed.units - cost.units, 0))
}

// A replacement never adds to an item's depreciation, and lifts none unless that's recoverable. Nor
// does lifting it ever leave the item standing at more than was spent.
pub proof fn lifts_only_what_was_spent(
  outline: Outline,
  above: [Id],
  loss: Loss,
  rule: Rule,
  reaching: Cents,
) {
  require is_depreciation_of(outline, above, loss, rule) and reaching <= loss.claimed.units
  claim rule is :depreciation(percent, _, _)
    and rule.held_back(reaching) <= usual_depreciation(percent, reaching)
  claim if rule is :depreciation(percent, _, _)
      and rule.held_back(reaching) < usual_depreciation(percent, reaching) {
    nearest_recovery(outline, above) == :recoverable
      and loss.replaced_for is some(cost)
      and reaching - rule.held_back(reaching) <= cost.units
  }
}

// An item is marked as replaced even where that changes nothing, but only a recoverable one that
// has lost something to depreciation awaits it.
pub table Mark | title: Str {
  awaited      | "Awaits replacement"
  replaced     | "Replaced"
}

pub fn mark_of(outline: Outline, item: Entry, depreciation: Cents) -> Mark? {
  :item(loss) = item.kind else return none
  if loss.replaced_for is not none { return Mark.replaced }
  if depreciation > 0 and release_of(outline, item.above, loss) is :awaited {
    Mark.awaited
  } else {
    none
  }
}
