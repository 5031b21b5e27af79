// Builds a claim from a list of edits, which a test draws at random.
import ./claim_file { ClaimFile }
import ./entries { Id, Kind, Loss, Recovery, Terms }
import ./fixtures { set_by_hand }
import ./money { Amount, Dollars, Percent }
import ./order { Order }
import ./outline { Outline }

pub type Pick = Int where 0 <= it <= 11
pub type Sum = Int where 0 <= it <= 5000

// The amounts are of a size, so that deductibles, caps and limits all have something to take.
pub type Drawn =
  | level(
    limit: Sum?,
    cap: Sum?,
    deductible: Sum,
    yearly: Percent?,
    most: Percent?,
    recovery: Recovery?,
  )
  | item(claimed: Sum, age: Pick, own: Percent?, spent: Sum?)
  | earlier_payment(amount: Sum)

pub type Edit =
  | add(holder: Pick, drawn: Drawn)
  | add_nested(holder: Pick, outer: Drawn, middle: Drawn, inner: Drawn)
  | add_of_any_size(holder: Pick, kind: Kind)
  | add_unfiled(claimed: Sum, age: Pick, own: Percent?)
  | set_recovery(level: Pick, recovery: Recovery?)
  | replace(item: u8, percent_spent: u8?)
  | set_payment(item: u8, percent: u8?)
  | revise(entry: Pick, drawn: Drawn)
  | move(entry: Pick, holder: Pick?, before: Pick)
  | remove(entry: Pick)

fn cents(sum: Sum) -> Amount { Dollars.units(sum) }

fn kind_of(drawn: Drawn) -> Kind {
  match drawn {
    :level(limit, cap, deductible, yearly, most, recovery) => :level(Terms {
      limit: limit.map(cents),
      item_cap: cap.map(cents),
      deductible: cents(deductible / 10),
      yearly_depreciation: yearly,
      max_depreciation: most,
      recovery,
    })
    :item(claimed, age, own, spent) => :item(Loss {
      claimed: cents(claimed),
      age,
      depreciation: own,
      replaced_for: spent.map(cents),
    })
    :earlier_payment(amount) => :earlier_payment(cents(amount / 4))
  }
}

fn pick(file: ClaimFile, choice: Pick) -> Id {
  file.outline.entries[choice % file.outline.entries.size].id
}

// A choice of 0 is the newest entry that can hold it.
fn add_to(edit file: ClaimFile, choice: Pick, kind: Kind) {
  holders = file.outline.entries.filter(entry => entry.can_hold(kind)).reversed()
  expect file.outline.add(holders[choice % holders.size].id, "", kind) is not none
}

pub fn make(edit file: ClaimFile, change: Edit) {
  match change {
    :add(holder, drawn) => add_to(edit file, holder, kind_of(drawn))
    :add_nested(holder, outer, middle, inner) => {
      add_to(edit file, holder, kind_of(outer))
      add_to(edit file, 0, kind_of(middle))
      add_to(edit file, 0, kind_of(inner))
    }
    :add_of_any_size(holder, kind) => add_to(edit file, holder, kind)
    :add_unfiled(claimed, age, own) =>
      _ = file.outline.add(none, "", kind_of(:item(claimed, age, own, none)))
    :set_recovery(choice, recovery) => {
      levels = file.outline.entries.filter(entry => entry.kind is :level(_))
      level = levels[choice % levels.size]
      expect file.outline.revise(level.id, "", :level(Terms { ..level.terms(), recovery }))
    }
    :replace(choice, percent_spent) => {
      items = file.outline.items()
      item = items.get(choice % max(items.size, 1)) else return
      :item(loss) = item.kind else return
      replaced_for = percent_spent.map(
        it => Amount.of(Dollars.units(item.claimed() * it / 100)) else loss.claimed
      )
      expect file.outline.revise(item.id, "", :item(Loss { ..loss, replaced_for }))
    }
    :set_payment(choice, percent) => {
      items = file.outline.items()
      item = items.get(choice % max(items.size, 1)) else return
      amount = percent.map(it => Dollars.units(item.claimed() * min(it, 100) / 100))
      set_by_hand(edit file, item.id, amount, reason: "Agreed for <{item.id}>")
    }
    :revise(entry, drawn) => _ = file.outline.revise(pick(file, entry), "", kind_of(drawn))
    :move(entry, holder, before) =>
      _ = file.move(pick(file, entry), holder.map(it => pick(file, it)), pick(file, before))
    :remove(entry) => _ = file.remove(pick(file, entry))
  }
}

pub fn built(edits: [Edit], order: Order) -> ClaimFile {
  terms = Terms { limit: 90, deductible: 1.01, yearly_depreciation: 7 }
  var file = ClaimFile { ..ClaimFile(Outline("Policy", terms)), order }
  for change in edits { make(edit file, change) }
  file
}

// The same, with a name for each entry that no other's name contains.
pub fn built_with_names(edits: [Edit], order: Order) -> ClaimFile {
  var file = built(edits, order)
  for entry in copy file.outline.entries {
    expect file.outline.revise(entry.id, "<{entry.id}>", entry.kind)
  }

  file
}
