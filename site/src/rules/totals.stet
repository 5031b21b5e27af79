// The figures that the page shows for a whole claim, a level or an item.
import ./entries { Id }
import ./money { Cents }
import ./order { Stage }
import ./steps { Cause }
import ./worksheet { Line, Worksheet }

pub data Totals {
  claimed: Cents = 0,
  unfiled: Cents = 0,
  adjustments: Cents = 0,
  depreciation: Cents = 0,
  deductibles: Cents = 0,
  limits: Cents = 0,
  paid: Cents = 0,
}

pub fn Totals.of(lines: [Line]) -> Totals {
  claim result.claimed == lines.sum(line => line.item.claimed())
  claim result.paid == lines.sum(line => line.payment)
  claim result.claimed == result.paid + result.held_back()
  claim every cause: Cause {
    result.lost_in(cause) == lines.sum(line => line.lost_in(cause))
  }

  var totals = Totals {}
  for line in lines { totals.add(line) }
  totals
}

spec fn Totals.held_back(self) -> Int {
  @unfiled + @adjustments + @depreciation + @deductibles + @limits
}

pub spec fn Totals.lost_in(self, cause: Cause) -> Int {
  if cause.stage is some(stage) { return @taken_by(stage) }
  if cause == :adjustment { @adjustments } else { @unfiled }
}

fn Totals.add(edit self, line: Line) {
  claim @claimed == old @claimed + line.item.claimed() and @paid == old @paid + line.payment
  claim @held_back() == old @held_back() + line.item.claimed() - line.payment
  claim every cause: Cause {
    @lost_in(cause) == (old self).lost_in(cause) + line.lost_in(cause)
  }

  for at, reduction in line.reductions {
    invariant @held_back() == old @held_back() + line.reductions[..at].sum(done => done.amount)

    match reduction.pass.step.rule.cause() {
      :unfiled => @unfiled += reduction.amount
      :adjustment => @adjustments += reduction.amount
      :depreciation => @depreciation += reduction.amount
      :deductibles => @deductibles += reduction.amount
      :limits => @limits += reduction.amount
    }
  }

  @claimed += line.item.claimed()
  @paid += line.payment
}

pub fn Totals.taken_by(self, stage: Stage) -> Cents {
  match stage {
    :depreciation => @depreciation
    :deductibles => @deductibles
    :limits => @limits
  }
}

pub fn totals_within(sheet: Worksheet, scope: Id) -> Totals {
  Totals.of(sheet.lines.filter(line => line.item.is_within(scope)))
}

// How much of a level's limit has gone to earlier claims and to this one, and how much it held
// back.
pub data Usage { limit: Cents, earlier: Cents, now: Cents, held_back: Cents }

pub fn Usage.left(self) -> Cents { max(@limit - @earlier - @now, 0) }

pub fn usage_of(sheet: Worksheet, level: Id) -> Usage? {
  for pass in sheet.passes {
    if pass.step.scope == level and pass.step.rule is :limit(ceiling) {
      now = totals_within(sheet, level).paid
      return Usage {
        limit: ceiling.amount,
        earlier: ceiling.paid_earlier,
        now,
        held_back: pass.taken,
      }
    }
  }

  none
}
