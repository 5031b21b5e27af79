import icons { Icon }
import widgets/dialog
import widgets/toasts
import ../desk
import ../rules/claim_file { Heading }
import ../rules/payments
import ../rules/statement { Statement }
import ./breakdown { AccountBreakdown, PaymentsBreakdown }
import ./payments_panel { PaymentsPanel }

pub view StatementScreen() {
  var opened: Int? = none
  live drafted = statement.draft(desk.file, desk.sheet)

  // Another tab may remove the payment, and give its number to another.
  task close_for_another_claim {
    restart on desk.claim_switches

    @opened = none
  }

  <div class="with-details">
    <Letter drafted={@drafted}/>
    <div class="beside">
      <aside class="panel" aria-label="Send the statement">
        <h2>"Send the statement"</h2>
        <HeadingFields heading={desk.file.heading}/>
        if desk.arranged.any(entry => not entry.is_filed()) {
          <p class="alert warning">
            "Not every item is filed. Nothing is paid for those that aren't."
          </p>
        }
        <SendButtons drafted={@drafted}/>
      </aside>
      <PaymentsPanel on.open={@opened = value}/>
    </div>
  </div>
  if @opened is some(at) and desk.file.ledger.statements.get(at) is some(kept) {
    <KeptStatement name={kept.payments[at].name(at)} kept={kept} on.close={@opened = none}/>
  }
}

// An open dialog is printed in place of the page.
view KeptStatement(name: Str, kept: Statement, on.close) {
  <dialog.Dialog class="kept" aria-label="Statement of {name}" on.close={on.close()}>
    <header>
      <p>"As it read when {name} was recorded"</p>
      <SendButtons drafted={kept}/>
      <button class="ghost" autofocus on.click={on.close()}>"Close"</button>
    </header>
    <Letter drafted={kept}/>
  </dialog.Dialog>
}

view SendButtons(drafted: Statement) {
  <div class="row">
    <button class="primary" on.click={Window.print()}><Icon name={icons.printer}/>"Print"</button>
    <button on.click={copy_text(drafted.as_text())}>"Copy as text"</button>
  </div>
}

view Letter(drafted: Statement) {
  live paid_title = payments.paid_title(drafted.payments)

  <article class="panel letter" tabindex="0" aria-label={statement.title}>
    <hgroup>
      <h2>{statement.title}</h2>
      <p>{drafted.subject}</p>
    </hgroup>
    for at, paragraph in drafted.opening key at { <p class="opening">{paragraph}</p> }
    <section class="overall">
      <h3>{drafted.overall.name}</h3>
      <AccountBreakdown account={drafted.overall} paid_title={@paid_title}/>
    </section>
    if not drafted.payments.is_empty() {
      <section class="payments">
        <h3>{statement.payments_title}</h3>
        <PaymentsBreakdown payments={drafted.payments} balance={drafted.balance()}/>
      </section>
    }
    for at, section in drafted.sections key at {
      <section>
        <h3>{section.place}</h3>
        <div class="accounts">
          for place, item in section.items key place {
            <div>
              <h4>{item.name}</h4><AccountBreakdown account={item} paid_title={@paid_title}/>
            </div>
          }
        </div>
      </section>
    }
  </article>
}

view HeadingFields(heading: Heading) {
  <div class="fields">
    <label>
      "Claimant"
      <input
        value={heading.claimant}
        on.change={desk.set_heading(Heading { ..heading, claimant: value })}
      />
    </label>
    <label>
      "Claim number"
      <input
        value={heading.reference}
        on.change={desk.set_heading(Heading { ..heading, reference: value })}
      />
    </label>
    <label class="whole-row">
      "Claimed after"
      <input
        placeholder="the burglary on May 3"
        value={heading.loss}
        on.change={desk.set_heading(Heading { ..heading, loss: value })}
      />
    </label>
  </div>
}

action copy_text(text: Text) {
  skip if running

  if await Clipboard.write(text) {
    toasts.show("The statement is copied.", kind: :success)
  } else {
    toasts.show("This browser wouldn't copy it.", kind: :error)
  }
}
