import browser
import ../desk
import ./payment_form { PaymentForm }

pub view PaymentsPanel(on.open: Int) {
  live payments = desk.file.ledger.payments

  <aside class="panel" aria-label="Payments">
    <h2>"Payments"</h2>
    // The form then offers all that's left, which a second click or Enter mustn't record. So it's
    // replaced, and the focus leaves it.
    <PaymentForm key={@payments.size} on.record={Window.focus("payment-list")}/>
    <ul id="payment-list" tabindex="-1" aria-label="Recorded payments">
      for at, payment in @payments key at {
        <li>
          <span class="words">{payment.title(at)}</span>
          <b>{payment.sum()}</b>
          if payment.note is some(note) { <small>{note}</small> }
          <div class="row">
            <button
              class="small"
              aria-label="Open the statement of {payment.name(at)}"
              on.click={on.open(at)}
            >
              "Open its statement"
            </button>
            if at == @payments.size - 1 {
              <button
                class="ghost small"
                aria-label="Remove {payment.name(at)}"
                on.click={desk.remove_latest_payment()}
              >
                "Remove"
              </button>
            }
          </div>
        </li>
      }
    </ul>
  </aside>
}
