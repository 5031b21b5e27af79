import browser
import locale
import time { Date }
import unicode
import ../desk
import ../rules/money { Dollars, dollars }
import ../rules/notation { sums }
import ../rules/payments { Direction, Payment, Refusal }
import ./number_field { DraftNumberField, number_in }

// These are outside the view, so that what's typed outlasts a look at another screen.
var amount = ""
var today = locale.local_date(Clock.now())
var date: Date? = @today
var note = ""
var problem: Text? = none

live offer = "{Dollars.units(desk.balance.outstanding())}"

// An amount that was typed for one balance isn't meant for another.
task offer_what_is_outstanding {
  restart on desk.balance

  (@amount, @problem) = (@offer, none)
}

// Nothing that was typed for one claim is meant for another, even if their sums are the same.
task reset_for_another_claim {
  restart on desk.claim_switches

  (@amount, @date, @note, @problem) = (@offer, @today, "", none)
}

// Records a payment, or a repayment while the claim is overpaid.
pub view PaymentForm(on.record) {
  live direction = if desk.balance.overpaid > 0 { Direction.repayment } else { Direction.payment }

  // The page may be left open overnight.
  task follow_today {
    loop {
      now = locale.local_date(Clock.now())
      if @date == @today { @date = now }
      @today = now
      await sleep(1m)
    }
  }

  fn record() {
    sum = number_in(@amount, sums) else return refuse("Enter the amount of the {@direction.name}.")
    day = @date else return refuse("Enter the date of the {@direction.name}.")
    words = unicode.trim(@note)
    payment = Payment {
      direction: @direction,
      amount: sum,
      date: day,
      note: if words.is_empty() { none } else { words },
    }

    desk.record(payment) catch refusal { return refuse(refusal.reason(desk.balance)) }
    (@date, @note) = (@today, "")
    on.record()
  }

  if @direction == :repayment {
    <p class="alert warning">{Refusal.overpaid.reason(desk.balance)}</p>
  }
  <form class="fields" aria-label="Record a {@direction.name}" on.submit={record()}>
    <DraftNumberField title="{@direction.title} ($)" notation={sums} text={edit @amount}/>
    <label>"Date" <input type="date" value={edit @date}/></label>
    <label class="whole-row">
      "Note"
      <input placeholder="Optional, such as a check number" autocomplete="off" value={edit @note}/>
    </label>
    <div class="whole-row row">
      <button>"Record {@direction.name}"</button>
      if @amount != @offer {
        <button type="button" class="ghost" on.click={(@amount, @problem) = (@offer, none)}>
          "Use {dollars(desk.balance.outstanding())}"
        </button>
      }
    </div>
    if @problem is some(reason) { <p class="whole-row danger" role="alert">{reason}</p> }
  </form>
}

fn refuse(reason: Str) { @problem = reason }
