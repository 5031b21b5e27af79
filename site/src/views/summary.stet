import extra/sortable { Sortable }
import ../desk
import ../rules/money { dollars, minus_dollars }
import ../rules/order { Order, Stage }
import ../rules/steps { Cause }

// The whole claim as one sum, whose stages are dragged into the order that the policy specifies.
pub view Summary() {
  live before_stages = desk.causes.filter(cause => cause.stage is none)

  fn reorder(move: sortable.Move<Stage>) {
    var stages = desk.file.order.stages()
    move.apply(edit stages, stage => stage)
    desk.set_order(Order.from_stages(stages) else panic("a move never drops or repeats a row"))
  }

  <section class="summary" class.crowded={@before_stages.size > 1} aria-label="Summary">
    <div class="figure claimed">
      <span>"Claimed"</span>
      <strong>{dollars(desk.totals.claimed)}</strong>
    </div>
    for cause in @before_stages { <Reduction cause={cause}/> }
    <div class="stages">
      <Sortable
        items={desk.file.order.stages()}
        id={stage => stage}
        name={stage => Cause.of(stage).title}
        label="Order of stages"
        flow={:across}
        on.move={reorder(value)}
      >
        view row(stage) { <Reduction cause={Cause.of(stage)}/> }
      </Sortable>
      <small>"Drag these into the order that the policy specifies."</small>
    </div>
    <div class="figure payable">
      <span>{desk.paid_title}</span>
      <strong>{dollars(desk.totals.paid)}</strong>
    </div>
    <Standing/>
  </section>
}

view Reduction(cause: Cause) {
  <div class="figure tone-{cause.name}">
    <span>{cause.title}</span>
    <strong>{minus_dollars(desk.totals.taken_by(cause))}</strong>
  </div>
}

view Standing() {
  live has_payments = not desk.file.ledger.payments.is_empty()

  if @has_payments or desk.still_recoverable is not none {
    <div class="standing">
      if desk.still_recoverable is some(more) {
        <div class="figure recoverable">
          <span>"Still recoverable"</span>
          <strong>{dollars(more)}</strong>
        </div>
      }
      if @has_payments {
        <div class="figure">
          <span>"Paid so far"</span>
          <strong>{dollars(desk.balance.paid_so_far)}</strong>
        </div>
        <div class="figure due" class.overpaid={desk.balance.overpaid > 0}>
          <span>{desk.balance.title()}</span>
          <strong>{dollars(desk.balance.outstanding())}</strong>
        </div>
      }
    </div>
  }
}
