import unicode
import ../rules/entries { Loss, Recovery, Terms }
import ../rules/money { Amount, dollars }
import ../rules/notation { amounts, percentages, ages }
import ./number_field { Bound, NumberField }

pub view LevelFields(terms: Terms, is_policy: Bool, on.revise: Terms) {
  live deductible: Amount? = if terms.deductible > 0 { terms.deductible } else { none }

  <NumberField
    title="Limit ($)"
    notation={amounts}
    placeholder="None"
    number={terms.limit}
    on.enter={on.revise(Terms { ..terms, limit: value })}
  />
  <NumberField
    title="Cap per item ($)"
    notation={amounts}
    placeholder="None"
    number={terms.item_cap}
    on.enter={on.revise(Terms { ..terms, item_cap: value })}
  />
  <NumberField
    title="Depreciation a year (%)"
    notation={percentages}
    placeholder={if is_policy { "0" } else { "As above" }}
    number={terms.yearly_depreciation}
    on.enter={on.revise(Terms { ..terms, yearly_depreciation: value })}
  />
  <NumberField
    title="Up to at most (%)"
    notation={percentages}
    placeholder={if is_policy { "100" } else { "As above" }}
    number={terms.max_depreciation}
    on.enter={on.revise(Terms { ..terms, max_depreciation: value })}
  />
  <label class="whole-row">
    "Depreciation is"
    <select value={terms.recovery} on.change={on.revise(Terms { ..terms, recovery: value })}>
      <option value="">
        if is_policy { "Not set, so final" } else { "As above" }
      </option>
      for recovery in Recovery.all {
        <option value={recovery.name}>{recovery.title}</option>
      }
    </select>
  </label>
  <NumberField
    class="whole-row"
    title={if is_policy { "Claim deductible ($)" } else { "Extra deductible for this level ($)" }}
    notation={amounts}
    placeholder="None"
    number={@deductible}
    on.enter={on.revise(Terms { ..terms, deductible: value else 0 })}
  />
}

pub view ItemFields(loss: Loss, on.revise: Loss) {
  <div class="whole-row thirds">
    <NumberField
      title="Claimed ($)"
      notation={amounts}
      is_required
      number={loss.claimed}
      least={loss.set_payment.map(least_claimed)}
      on.enter={if value is some(claimed) { on.revise(Loss { ..loss, claimed }) }}
    />
    <NumberField
      title="Age (years)"
      notation={ages}
      is_required
      number={loss.age}
      on.enter={if value is some(age) { on.revise(Loss { ..loss, age }) }}
    />
    <NumberField
      title="Depreciation (%)"
      notation={percentages}
      placeholder="By age"
      number={loss.depreciation}
      on.enter={on.revise(Loss { ..loss, depreciation: value })}
    />
  </div>
  <NumberField
    title="Replaced for ($)"
    notation={amounts}
    placeholder="Not replaced"
    number={loss.replaced_for}
    on.enter={on.revise(Loss { ..loss, replaced_for: value })}
  />
  <NumberField
    title="Set payment ($)"
    notation={amounts}
    placeholder="Not set"
    number={loss.set_payment}
    most={most_set_payment(loss.claimed)}
    on.enter={on.revise(Loss { ..loss, set_payment: value })}
  />
  <label class="whole-row">
    "Reason"
    <input
      placeholder="Why its payment is set"
      value={loss.reason else ""}
      on.change={on.revise(Loss { ..loss, reason: unless_blank(value) })}
    />
  </label>
}

fn least_claimed(set_payment: Amount) -> Bound<Amount> {
  sum = dollars(set_payment.units)
  Bound { number: set_payment, refusal: "That's less than the set payment of {sum}." }
}

fn most_set_payment(claimed: Amount) -> Bound<Amount> {
  sum = dollars(claimed.units)
  Bound { number: claimed, refusal: "That's more than the {sum} that's claimed." }
}

fn unless_blank(typed: Str) -> Text? {
  words = unicode.trim(typed)
  if words.is_empty() { none } else { words }
}

pub view EarlierPaymentFields(amount: Amount, on.revise: Amount) {
  <NumberField
    class="whole-row"
    title="Paid on an earlier claim ($)"
    notation={amounts}
    is_required
    number={amount}
    on.enter={if value is some(paid) { on.revise(paid) }}
  />
  <small class="whole-row muted">
    "It counts against every limit above it. Filed under an item, it uses up that item's cap too."
  </small>
}
