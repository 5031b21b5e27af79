// A plain model of a settlement, which recurses down the outline and doesn't round. It finds what's
// above an entry by going from holder to holder, which the real code never does.
import ./entries { Entry, Id, policy_id }
import ./order { Order, Stage }
import ./outline { Outline }

pub fn is_under(outline: Outline, entry: Entry, scope: Id) -> Bool {
  if entry.id == scope { return true }
  holder = outline.get(entry.holder() else return false) else panic("a holder has gone")
  is_under(outline, holder, scope)
}

pub fn earlier_under(outline: Outline, scope: Id) -> Int {
  var earlier = 0
  for entry in outline.entries {
    if entry.kind is :earlier_payment(amount) and is_under(outline, entry, scope) {
      earlier += amount.units
    }
  }

  earlier
}

// Each filed item's payment in cents. Only the policy's own rate of depreciation is modeled.
pub fn modeled_payments(outline: Outline, order: Order) -> Map<Id, F64> {
  filed = outline.items().filter(item => is_under(outline, item, policy_id))
  var amounts = Map.of(filed, item => (item.id, F64(item.claimed())))
  for stage in order.stages() { visit(outline, outline.entries[0], stage, edit amounts) }
  amounts
}

fn visit(outline: Outline, entry: Entry, stage: Stage, edit amounts: Map<Id, F64>) {
  items = outline.items().filter(item => is_under(outline, item, entry.id)).map(item => item.id)
  if stage == :limits and entry.terms().item_cap is some(cap) {
    for id in items {
      shrink_to(F64(cap.units - earlier_under(outline, id)), [id], edit amounts)
    }
  }

  for child in outline.entries {
    if child.holder() == entry.id { visit(outline, child, stage, edit amounts) }
  }

  total = total_of(items, amounts)
  yearly = outline.entries[0].terms().yearly_depreciation else 0
  most = match (stage, entry.kind) {
    (:depreciation, :item(loss)) => total * F64(100 - yearly * loss.age) / 100.0
    (:deductibles, :level(terms)) => total - F64(terms.deductible.units)
    (:limits, :level(terms)) =>
      F64((terms.limit else return).units - earlier_under(outline, entry.id))
    else => return
  }

  shrink_to(most, items, edit amounts)
}

fn shrink_to(most: F64, items: [Id], edit amounts: Map<Id, F64>) {
  total = total_of(items, amounts)
  if total <= max(most, 0.0) { return }
  for id in items { amounts[id] = amounts[id] * max(most, 0.0) / total }
}

fn total_of(items: [Id], amounts: Map<Id, F64>) -> F64 { items.sum(id => amounts[id]) }
