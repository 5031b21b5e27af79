import ./entries { Entry, Id }
import ./money { Cents }
import ./steps { Step }
import ./order { Order }
import ./outline { Outline, items_hold_only_earlier_payments }
import ./plan { applies_cap, applies_limit, deducts_once, holds_to, plan, room_left }
import ./policy { calls_for, follows_policy }
import ./worksheet { Line, Pass, Worksheet, deducted, is_shared_fairly, paid_within }

part lemmas/settlement

// The payments within a level, at any depth, fit in what earlier payments have left of its limit.
spec fn keeps_limit(sheet: Worksheet, outline: Outline, level: Entry) -> Bool {
  limit = level.terms().limit else return true
  paid_within(sheet.lines, level.id) <= room_left(outline, level.id, limit)
}

// Each item within a level is paid no more than its own earlier payments have left of the cap.
spec fn keeps_cap(sheet: Worksheet, outline: Outline, level: Entry) -> Bool {
  cap = level.terms().item_cap else return true
  every line in sheet.lines {
    if line.item.is_within(level.id) { line.payment <= room_left(outline, line.item.id, cap) }
  }
}

// The items' shares of a level's deductible add up to it, or to all that reached it if that's less.
spec fn takes_deductible_once(sheet: Worksheet, level: Entry) -> Bool {
  :level(terms) = level.kind else return true
  any pass in sheet.passes {
    pass.step.is_deductible_of(level.id)
      and deducted(sheet.lines, level.id) == min(terms.deductible.units, pass.reaching)
  }
}

// A filed item with a set payment has one adjustment, down to that amount, and only a cap or a
// limit takes any more. No other item has an adjustment.
spec fn is_paid_as_set(line: Line) -> Bool {
  set = set_amount(line.item) else return line.lost_in(:adjustment) == 0
  line.lost_in(:adjustment) == line.item.claimed() - set
    and line.payment + line.lost_in(:limits) == set
    and line.reductions.all(
      it => it.pass.step.rule.cause() == :limits
        or (it.pass.step.rule is :adjustment(_) and it.amount == line.item.claimed() - set)
    )
}

spec fn set_amount(item: Entry) -> Int? {
  :item(loss) = item.kind else return none
  if item.is_filed() { loss.set_payment?.units } else { none }
}

spec fn set_within(lines: [Line], scope: Id) -> Int {
  lines.sum(line => if line.item.is_within(scope) { set_amount(line.item) else 0 } else { 0 })
}

// Nobody gets more than was agreed. Nor do they get less, unless a cap or a limit above the item
// has no room for the set payments under it, even with every other item paid nothing.
spec fn honors_set_payment(sheet: Worksheet, line: Line) -> Bool {
  set = set_amount(line.item) else return true
  line.payment <= set
    and (line.payment == set or any pass in sheet.passes {
      line.item.is_within(pass.step.scope)
        and pass.step.rule.room() is some(room)
        and set_within(sheet.lines, pass.step.scope) > room
    })
}

// A pass makes no adjustment, spares no item, and shares among them all alike.
spec fn is_as_usual(pass: Pass, lines: [Line]) -> Bool {
  pass.step.rule is not :adjustment(_)
    and (pass.brought_by(false), pass.taken_from(false)) == (pass.reaching, pass.taken)
    and every line in lines {
      not line.item.is_set_by_hand()
        and pass.step.reaches(line.item) == line.item.is_within(pass.step.scope)
    }
}

// Works out what each item is paid, and why.
pub fn settle(outline: Outline, order: Order) -> Worksheet {
  // Every item has one line.
  claim result.lines.map(line => line.item)
    == outline.entries.filter(entry => entry.kind is :item(_))

  // Its passes are just those that the policy calls for, in the policy's order. Worksheet's own
  // claims say what each pass takes, and from which items.
  claim follows_policy(result.passes.map(pass => pass.step), outline, order)

  // The rules above hold at every level.
  claim every level in outline.entries { keeps_limit(result, outline, level) }
  claim every level in outline.entries { keeps_cap(result, outline, level) }
  claim every level in outline.entries { takes_deductible_once(result, level) }

  // No item loses a cent to a level that it isn't in, and one that isn't filed is paid nothing.
  claim every line in result.lines {
    line.reductions.all(it => line.item.is_within(it.pass.step.scope))
  }

  claim every line in result.lines { line.item.is_filed() or line.payment == 0 }

  // A set payment is paid as far as the caps and limits allow, and without one nothing differs.
  claim every line in result.lines { is_paid_as_set(line) and honors_set_payment(result, line) }
  claim if outline.entries.all(entry => set_amount(entry) is none) {
    every pass in result.passes { is_as_usual(pass, result.lines) }
  }

  steps = plan(outline, order)
  var sheet = Worksheet(outline.items())
  for at, step in steps {
    // Every planned step gets one pass, which is what ties the plan's claims to the worksheet's.
    invariant sheet.passes.map(pass => pass.step) == steps[..at]

    sheet.apply(step)
  }

  prove every level in outline.entries { keeps_limit(sheet, outline, level) } by {
    limit_is_kept(sheet, steps, outline, level)
  }

  prove every level in outline.entries { keeps_cap(sheet, outline, level) } by {
    cap_is_kept(sheet, steps, outline, level)
  }

  prove every level in outline.entries { takes_deductible_once(sheet, level) } by {
    deductible_is_taken_once(sheet, steps, level)
  }

  prove every line in sheet.lines { line.item.is_filed() or line.payment == 0 } by {
    prove calls_for(outline, Step { scope: line.item.id, rule: :unfiled })
    unfiled_is_unpaid(sheet, steps, line)
  }

  prove every line in sheet.lines { is_paid_as_set(line) and honors_set_payment(sheet, line) } by {
    set_payment_is_paid(sheet, outline, order, line)
    set_payment_is_honored(sheet, outline, order, line)
  }

  proof if outline.entries.all(entry => set_amount(entry) is none) {
    prove every pass in sheet.passes { is_as_usual(pass, sheet.lines) } by {
      nothing_set_is_usual(sheet, outline, order, pass)
    }
  }

  sheet
}
