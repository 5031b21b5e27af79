import browser
import icons { Icon }
import ../desk
import ../rules/entries { Entry, Id, Kind, policy_id }
import ../rules/reasons { place_name }
import ../rules/statement { item_account }
import ../rules/steps { Cause }
import ./breakdown { AccountBreakdown, LevelBreakdown }
import ./entry_fields { ItemFields, LevelFields, EarlierPaymentFields }

// The selected entry's details, each of which is saved as it's left, and how its payment came
// about.
pub view Inspector(entry: Entry) {
  fn revise(kind: Kind) { desk.revise(entry.id, kind) }

  // A finger that drags doesn't take the focus, so its drop would remove a field that's unsaved.
  task leave_field_at_press_elsewhere {
    loop {
      await Window.wait_for_press_outside(".inspector")
      if document.query_selector(".inspector input:focus") is some(field) { field.blur() }
    }
  }

  <aside class="panel inspector" aria-label="Details">
    <header>
      <h2>{kind_name(entry)}</h2>
      if entry.id != policy_id {
        <button class="ghost small" on.click={desk.remove(entry.id)}>
          <Icon name={icons.trash_2}/>"Remove"
        </button>
      }
    </header>
    <div class="fields">
      <label class="whole-row">
        "Name"
        <input
          id="entry-name"
          on.mount={element.on_focus(_ => element.select())}
          value={entry.name}
          on.change={desk.rename(entry.id, value)}
        />
      </label>
      match entry.kind {
        :level(terms) => <LevelFields
          terms={terms}
          is_policy={entry.id == policy_id}
          on.revise={revise(:level(value))}
        />
        :item(loss) => <ItemFields loss={loss} on.revise={revise(:item(value))}/>
        :earlier_payment(amount) => <EarlierPaymentFields
          amount={amount}
          on.revise={revise(:earlier_payment(value))}
        />
      }
      if entry.id != policy_id { <PlaceField entry={entry}/> }
    </div>
    if entry.kind is :level(_) { <LevelBreakdown level={entry}/> }
    if desk.sheet.lines.first_where(line => line.item.id == entry.id) is some(line) {
      <AccountBreakdown
        account={item_account(desk.outline, desk.sheet.passes, line)}
        paid_title={desk.paid_title}
      />
    }
  </aside>
}

// Moves an entry without any dragging.
view PlaceField(entry: Entry) {
  live holders =
    desk.arranged.filter(other => other.can_hold(entry.kind) and not other.is_within(entry.id))

  <label class="whole-row">
    "Filed under"
    <select value={entry.holder()} on.change={desk.move(entry.id, value)}>
      if entry.kind is :item(_) { <option value="">{Cause.unfiled.title}</option> }
      for holder in @holders {
        <option value="{holder.id}">{place_name(desk.outline, holder.above + [holder.id])}</option>
      }
    </select>
  </label>
}

fn kind_name(entry: Entry) -> Literal {
  match entry.kind {
    :level(_) => if entry.id == policy_id { "The whole policy" } else { "Level of cover" }
    :item(_) => "Claimed item"
    :earlier_payment(_) => "Earlier payment"
  }
}
