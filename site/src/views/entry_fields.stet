import ../rules/entries { Loss, Terms }
import ../rules/money { Amount }
import ../rules/notation { percentage }
import ./number_field { NumberField }

pub view LevelFields(terms: Terms, is_policy: Bool, on.revise: Terms) {
  live deductible: Amount? = if terms.deductible > 0 { terms.deductible } else { none }

  <label>
    "Limit ($)"
    <input
      inputmode="decimal"
      placeholder="None"
      value={terms.limit}
      on.change={on.revise(Terms { ..terms, limit: value })}
    />
  </label>
  <label>
    "Cap per item ($)"
    <input
      inputmode="decimal"
      placeholder="None"
      value={terms.item_cap}
      on.change={on.revise(Terms { ..terms, item_cap: value })}
    />
  </label>
  <NumberField
    title="Depreciation a year (%)"
    notation={percentage}
    placeholder={if is_policy { "0" } else { "As above" }}
    number={terms.yearly_depreciation}
    on.enter={on.revise(Terms { ..terms, yearly_depreciation: value })}
  />
  <NumberField
    title="Up to at most (%)"
    notation={percentage}
    placeholder={if is_policy { "100" } else { "As above" }}
    number={terms.max_depreciation}
    on.enter={on.revise(Terms { ..terms, max_depreciation: value })}
  />
  <label class="whole-row">
    if is_policy { "Claim deductible ($)" } else { "Extra deductible for this level ($)" }
    <input
      inputmode="decimal"
      placeholder="None"
      value={@deductible}
      on.change={on.revise(Terms { ..terms, deductible: value else 0 })}
    />
  </label>
}

pub view ItemFields(loss: Loss, on.revise: Loss) {
  <div class="whole-row thirds">
    <label>
      "Claimed ($)"
      <input
        inputmode="decimal"
        value={loss.claimed}
        on.change={on.revise(Loss { ..loss, claimed: value })}
      />
    </label>
    <label>
      "Age (years)"
      <input
        inputmode="numeric"
        value={loss.age}
        on.change={on.revise(Loss { ..loss, age: value })}
      />
    </label>
    <NumberField
      title="Depreciation (%)"
      notation={percentage}
      placeholder="By age"
      number={loss.depreciation}
      on.enter={on.revise(Loss { ..loss, depreciation: value })}
    />
  </div>
}

pub view PaymentFields(amount: Amount, on.revise: Amount) {
  <label class="whole-row">
    "Paid on an earlier claim ($)"
    <input inputmode="decimal" value={amount} on.change={on.revise(value)}/>
  </label>
  <small class="whole-row muted">
    "It counts against every limit above it. Filed under an item, it uses up that item's cap too."
  </small>
}
