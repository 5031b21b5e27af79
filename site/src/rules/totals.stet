// The figures that the page shows for a whole claim, a level or an item.
import ./entries { Id }
import ./money { Cents, Dollars }
import ./outline { Outline }
import ./steps { ByCause, Cause }
import ./worksheet { Line, Worksheet }

pub data Totals { claimed: Cents = 0, lost: ByCause = ByCause {}, paid: Cents = 0 }

pub fn Totals.of(lines: [Line]) -> Totals {
  claim result.claimed == lines.sum(line => line.item.claimed())
  claim result.paid == lines.sum(line => line.payment)
  claim result.claimed == result.paid + result.held_back()
  claim every cause: Cause {
    result.lost_in(cause) == lines.sum(line => line.lost_in(cause))
  }

  var totals = Totals {}
  for line in lines { totals.add(line) }
  totals
}

spec fn Totals.held_back(self) -> Int { Cause.all.sum(cause => @lost_in(cause)) }

// It names the fields itself, so that the claims don't take `ByCause.of` on trust.
pub spec fn Totals.lost_in(self, cause: Cause) -> Int {
  match cause {
    :unfiled => @lost.unfiled.units
    :adjustment => @lost.adjustment.units
    :depreciation => @lost.depreciation.units
    :deductibles => @lost.deductibles.units
    :limits => @lost.limits.units
  }
}

fn Totals.add(edit self, line: Line) {
  claim @claimed == old @claimed + line.item.claimed() and @paid == old @paid + line.payment
  claim @held_back() == old @held_back() + line.item.claimed() - line.payment
  claim every cause: Cause {
    @lost_in(cause) == (old self).lost_in(cause) + line.lost_in(cause)
  }

  for at, reduction in line.reductions {
    invariant @held_back() == old @held_back() + line.reductions[..at].sum(done => done.amount)

    @lost.of(reduction.pass.step.rule.cause()) += Dollars.units(reduction.amount)
  }

  @claimed += line.item.claimed()
  @paid += line.payment
}

pub fn Totals.taken_by(self, cause: Cause) -> Cents {
  claim result == @lost_in(cause)

  @lost.of(cause).units
}

// The causes that the views give a figure for. Adjustments show while any filed item has a set
// payment, even if they come to nothing.
pub fn shown_causes(outline: Outline) -> List<Cause> {
  Cause.all.filter(cause => cause != :adjustment or outline.has_set_payments())
}

pub fn totals_within(sheet: Worksheet, scope: Id) -> Totals {
  Totals.of(sheet.lines.filter(line => line.item.is_within(scope)))
}

// How much of a level's limit has gone to earlier claims and to this one, and how much it held
// back.
pub data Usage { limit: Cents, earlier: Cents, now: Cents, held_back: Cents }

pub fn Usage.left(self) -> Cents { max(@limit - @earlier - @now, 0) }

pub fn usage_of(sheet: Worksheet, level: Id) -> Usage? {
  for pass in sheet.passes {
    if pass.step.scope == level and pass.step.rule is :limit(ceiling) {
      now = totals_within(sheet, level).paid
      return Usage {
        limit: ceiling.amount,
        earlier: ceiling.paid_earlier,
        now,
        held_back: pass.taken,
      }
    }
  }

  none
}
