import ./entries { Entry, Id }
import ./steps { Step }
import ./order { Order }
import ./outline { Outline }
import ./plan { applies_cap, applies_limit, deducts_once, holds_to, plan, room_left }
import ./policy { calls_for, follows_policy }
import ./worksheet { Line, Pass, Worksheet, deducted, paid_within }

part lemmas/settlement

// The payments within a level, at any depth, fit in what earlier payments have left of its limit.
spec fn keeps_limit(sheet: Worksheet, outline: Outline, level: Entry) -> Bool {
  limit = level.terms().limit else return true
  paid_within(sheet.lines, level.id) <= room_left(outline, level.id, limit)
}

// Each item within a level is paid no more than its own earlier payments have left of the cap.
spec fn keeps_cap(sheet: Worksheet, outline: Outline, level: Entry) -> Bool {
  cap = level.terms().item_cap else return true
  every line in sheet.lines {
    if line.item.is_within(level.id) { line.payment <= room_left(outline, line.item.id, cap) }
  }
}

// The items' shares of a level's deductible add up to it, or to all that reached it if that's less.
spec fn takes_deductible_once(sheet: Worksheet, level: Entry) -> Bool {
  :level(terms) = level.kind else return true
  any pass in sheet.passes {
    pass.step.is_deductible_of(level.id)
      and deducted(sheet.lines, level.id) == min(terms.deductible.units, pass.reaching)
  }
}

// Works out what each item is paid, and why.
pub fn settle(outline: Outline, order: Order) -> Worksheet {
  // Every item has one line.
  claim result.lines.map(line => line.item)
    == outline.entries.filter(entry => entry.kind is :item(_))

  // Its passes are just those that the policy calls for, in the policy's order. Worksheet's own
  // claims say what each pass takes, and from which items.
  claim follows_policy(result.passes.map(pass => pass.step), outline, order)

  // The rules above hold at every level.
  claim every level in outline.entries { keeps_limit(result, outline, level) }
  claim every level in outline.entries { keeps_cap(result, outline, level) }
  claim every level in outline.entries { takes_deductible_once(result, level) }

  // No item loses a cent to a level that it isn't in, and one that isn't filed is paid nothing.
  claim every line in result.lines {
    line.reductions.all(it => line.item.is_within(it.pass.step.scope))
  }

  claim every line in result.lines { line.item.is_filed() or line.payment == 0 }

  steps = plan(outline, order)
  var sheet = Worksheet(outline.items())
  for at, step in steps {
    // Every planned step gets one pass, which is what ties the plan's claims to the worksheet's.
    invariant sheet.passes.map(pass => pass.step) == steps[..at]

    sheet.apply(step)
  }

  prove every level in outline.entries { keeps_limit(sheet, outline, level) } by {
    limit_is_kept(sheet, steps, outline, level)
  }

  prove every level in outline.entries { keeps_cap(sheet, outline, level) } by {
    cap_is_kept(sheet, steps, outline, level)
  }

  prove every level in outline.entries { takes_deductible_once(sheet, level) } by {
    deductible_is_taken_once(sheet, steps, level)
  }

  prove every line in sheet.lines { line.item.is_filed() or line.payment == 0 } by {
    prove calls_for(outline, Step { scope: line.item.id, rule: :unfiled })
    unfiled_is_unpaid(sheet, steps, line)
  }

  sheet
}
