import icons { Icon }
import ../desk
import ../rules/entries { Entry }
import ../rules/money { dollars }
import ../rules/reasons { terms_in_brief }
import ../rules/recovery { mark_of }
import ../rules/totals { Totals, totals_within, usage_of }
import ./bars { ShareBar, UsageBar }

pub view OutlineRow(entry: Entry, is_drop_target: Bool) {
  live totals = totals_within(desk.sheet, entry.id)

  <span
    class="entry"
    class.level={entry.kind is :level(_)}
    class.drop-target={is_drop_target}
    data-entry="{entry.id}"
  >
    match entry.kind {
      :level(terms) => {
        <span class="words">
          <b>{entry.name}</b> <small>{terms_in_brief(terms).join(" · ")}</small>
        </span>
        <span class="gauge">
          if usage_of(desk.sheet, entry.id) is some(usage) { <UsageBar usage={usage}/> }
        </span>
        <Amounts totals={@totals}/>
      }
      :item(_) => {
        <span class="words">
          <b>{entry.name}</b>
          if entry.is_set_by_hand() { <small class="set-by-hand">"Set by hand"</small> }
          if mark_of(desk.outline, entry, @totals.taken_by(:depreciation)) is some(mark) {
            <small class="replacement {mark.name}">{mark.title}</small>
          }
        </span>
        <span class="gauge"><ShareBar totals={@totals}/></span>
        <Amounts totals={@totals}/>
      }
      :earlier_payment(amount) => {
        <span class="words earlier">
          <Icon name={icons.history}/>
          <b>{entry.name}</b>
          <small>"{dollars(amount.units)} paid earlier"</small>
        </span>
      }
    }
  </span>
}

view Amounts(totals: Totals) {
  <span class="amount claimed">{dollars(totals.claimed)}</span>
  <span class="amount paid">{dollars(totals.paid)}</span>
}
