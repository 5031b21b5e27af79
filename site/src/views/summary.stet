import extra/sortable { Sortable }
import ../desk
import ../rules/money { dollars, minus_dollars }
import ../rules/order { Order, Stage }

// The whole claim as one sum, whose stages are dragged into the order that the policy specifies.
pub view Summary() {
  fn reorder(move: sortable.Move<Stage>) {
    var stages = desk.file.order.stages()
    move.apply(edit stages, stage => stage)
    desk.set_order(Order.from_stages(stages) else panic("a move never drops or repeats a row"))
  }

  <section class="summary" class.adjusted={desk.has_set_payments} aria-label="Summary">
    <div class="figure claimed">
      <span>"Claimed"</span>
      <strong>{dollars(desk.totals.claimed)}</strong>
    </div>
    <div class="figure unfiled">
      <span>"Not yet filed"</span>
      <strong>{minus_dollars(desk.totals.unfiled)}</strong>
    </div>
    if desk.has_set_payments {
      <div class="figure tone-adjustment">
        <span>"Adjustments"</span>
        <strong>{minus_dollars(desk.totals.adjustments)}</strong>
      </div>
    }
    <div class="stages">
      <Sortable
        items={desk.file.order.stages()}
        id={stage => stage}
        name={stage => stage.title}
        label="Order of stages"
        flow={:across}
        on.move={reorder(value)}
      >
        view row(stage) {
          <div class="figure tone-{stage.name}">
            <span>{stage.title}</span>
            <strong>{minus_dollars(desk.totals.taken_by(stage))}</strong>
          </div>
        }
      </Sortable>
      <small>"Drag these into the order that the policy specifies."</small>
    </div>
    <div class="figure payable">
      <span>{desk.paid_title}</span>
      <strong>{dollars(desk.totals.paid)}</strong>
    </div>
    <Standing/>
  </section>
}

view Standing() {
  live has_payments = not desk.file.ledger.payments.is_empty()

  if @has_payments or desk.still_recoverable is not none {
    <div class="standing">
      if desk.still_recoverable is some(more) {
        <div class="figure recoverable">
          <span>"Still recoverable"</span>
          <strong>{dollars(more)}</strong>
        </div>
      }
      if @has_payments {
        <div class="figure">
          <span>"Paid so far"</span>
          <strong>{dollars(desk.balance.paid_so_far)}</strong>
        </div>
        <div class="figure due" class.overpaid={desk.balance.overpaid > 0}>
          <span>{desk.balance.title()}</span>
          <strong>{dollars(desk.balance.outstanding())}</strong>
        </div>
      }
    </div>
  }
}
