import ../desk
import ../rules/entries { Entry }
import ../rules/money { dollars, minus_dollars }
import ../rules/reasons { reduction_reason, step_title }
import ../rules/totals { totals_within, usage_of }
import ../rules/worksheet { Line }

// An item's way from what was claimed to what's paid.
pub view ItemBreakdown(line: Line) {
  <dl class="breakdown">
    <Figure title="Claimed" amount={dollars(line.item.claimed())}/>
    for at, reduction in line.reductions key at {
      step = reduction.pass.step
      <div class="tone-{step.rule.stage()?.name else "unfiled"}">
        <dt>{step_title(desk.outline, step)}</dt>
        <dd class="sum">{minus_dollars(reduction.amount)}</dd>
        <dd class="reason">{reduction_reason(reduction)}</dd>
      </div>
    }
    <Figure class="total tone-paid" title="To be paid" amount={dollars(line.payment)}/>
  </dl>
}

// The same for all the items within a level, and what that leaves of its limit.
pub view LevelBreakdown(level: Entry) {
  live totals = totals_within(desk.sheet, level.id)

  <dl class="breakdown">
    <Figure title="Claimed and filed here" amount={dollars(@totals.claimed)}/>
    for stage in desk.file.order.stages() {
      <Figure
        class="tone-{stage.name}"
        title={stage.title}
        amount={minus_dollars(@totals.taken_by(stage))}
      />
    }
    <Figure class="total tone-paid" title="To be paid" amount={dollars(@totals.paid)}/>
  </dl>
  if usage_of(desk.sheet, level.id) is some(usage) {
    <dl class="breakdown">
      <Figure title="Limit" amount={dollars(usage.limit)}/>
      <Figure class="tone-earlier" title="Paid earlier" amount={minus_dollars(usage.earlier)}/>
      <Figure class="tone-paid" title="This claim" amount={minus_dollars(usage.now)}/>
      <Figure class="total" title="Left afterward" amount={dollars(usage.left())}/>
    </dl>
  }
}

view Figure(title: Str, amount: Str, ...div) {
  <div ...><dt>{title}</dt><dd class="sum">{amount}</dd></div>
}
