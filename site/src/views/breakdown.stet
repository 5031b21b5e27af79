import ../desk
import ../rules/entries { Entry }
import ../rules/money { dollars, minus_dollars }
import ../rules/payments { Balance, Payment }
import ../rules/statement { Account }
import ../rules/steps { causes_once_filed }
import ../rules/totals { totals_within, usage_of }

// The way from what was claimed to what's paid, with a reason for each difference.
pub view AccountBreakdown(account: Account, paid_title: Str) {
  <dl class="breakdown">
    <Figure title="Claimed" amount={dollars(account.claimed)}/>
    for at, difference in account.differences key at {
      <div class="tone-{difference.cause.name}">
        <dt>{difference.title}</dt>
        <dd class="sum">{minus_dollars(difference.amount)}</dd>
        <dd class="reason">{difference.reason}</dd>
      </div>
    }
    <Figure
      class="total tone-paid"
      title={paid_title}
      amount={dollars(account.paid)}
      note={account.note}
    />
  </dl>
}

// The same for all the items within a level, and what that leaves of its limit.
pub view LevelBreakdown(level: Entry) {
  live totals = totals_within(desk.sheet, level.id)

  <dl class="breakdown">
    <Figure title="Claimed and filed here" amount={dollars(@totals.claimed)}/>
    for cause in causes_once_filed(desk.file.order).filter(it => desk.causes.has(it)) {
      <Figure
        class="tone-{cause.name}"
        title={cause.title}
        amount={minus_dollars(@totals.taken_by(cause))}
      />
    }
    <Figure class="total tone-paid" title={desk.paid_title} amount={dollars(@totals.paid)}/>
  </dl>
  if usage_of(desk.sheet, level.id) is some(usage) {
    <dl class="breakdown">
      <Figure title="Limit" amount={dollars(usage.limit)}/>
      <Figure class="tone-earlier" title="Paid earlier" amount={minus_dollars(usage.earlier)}/>
      <Figure class="tone-paid" title="This claim" amount={minus_dollars(usage.now)}/>
      <Figure class="total" title="Left afterward" amount={dollars(usage.left())}/>
    </dl>
  }
}

pub view PaymentsBreakdown(payments: [Payment], balance: Balance) {
  <dl class="breakdown">
    for at, payment in payments key at {
      <Figure title={payment.title(at)} amount={payment.sum()} note={payment.note}/>
    }
    <Figure class="total" title="Paid so far" amount={dollars(balance.paid_so_far)}/>
    <Figure
      class={if balance.overpaid > 0 { "total tone-limits" } else { "total tone-paid" }}
      title={balance.title()}
      amount={dollars(balance.outstanding())}
    />
  </dl>
}

view Figure(title: Str, amount: Str, note: Text? = none, ...div) {
  <div ...>
    <dt>{title}</dt>
    <dd class="sum">{amount}</dd>
    if note is some(words) { <dd class="reason note">{words}</dd> }
  </div>
}
