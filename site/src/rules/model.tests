// A plain model of a settlement, written from the README, which recurses down the outline. It finds
// what's above an entry by going from holder to holder, which the real code never does.
import ./claim_file { ClaimFile }
import ./entries { Entry, Id, Loss, policy_id }
import ./order { Order, Stage }
import ./outline { Outline }
import ./worksheet { Line }

pub fn is_under(outline: Outline, entry: Entry, scope: Id) -> Bool {
  if entry.id == scope { return true }
  holder = outline.get(entry.holder() else return false) else panic("a holder has gone")
  is_under(outline, holder, scope)
}

pub fn earlier_under(outline: Outline, scope: Id) -> Int {
  var earlier = 0
  for entry in outline.entries {
    if entry.kind is :earlier_payment(amount) and is_under(outline, entry, scope) {
      earlier += amount.units
    }
  }

  earlier
}

pub fn paid_under(outline: Outline, lines: [Line], scope: Id) -> Int {
  lines.filter(line => is_under(outline, line.item, scope)).sum(line => line.payment)
}

// Why an item lost something, and under which level's terms.
pub type Cause = unfiled | adjustment | depreciation | deductible(Id) | cap(Id) | limit(Id)

// An item's payment, and all that it lost on the way there, in cents.
pub data Outcome { payment: Int, losses: List<(Cause, Int)> = [] }

pub fn modeled_outcomes(outline: Outline, order: Order) -> Map<Id, Outcome> {
  var outcomes = Map<Id, Outcome>()
  for entry in outline.entries {
    :item(loss) = entry.kind else continue
    var outcome = Outcome { payment: loss.claimed.units }
    if not is_under(outline, entry, policy_id) {
      outcome.lose(:unfiled, loss.claimed.units)
    } else if loss.set_payment is some(set) {
      outcome.lose(:adjustment, loss.claimed.units - set.units)
    }

    outcomes[entry.id] = outcome
  }

  for stage in [order.first, order.second, order.third] {
    visit_level(outline, outline.entries[0], stage, edit outcomes)
  }

  outcomes
}

pub fn modeled_total(file: ClaimFile) -> Int {
  modeled_outcomes(file.outline, file.order).values().sum(outcome => outcome.payment)
}

fn visit_level(outline: Outline, level: Entry, stage: Stage, edit outcomes: Map<Id, Outcome>) {
  :level(terms) = level.kind else return
  for child in outline.entries.filter(entry => entry.holder() == level.id) {
    if child.kind is :item(loss) {
      visit_item(outline, child, loss, stage, edit outcomes[child.id])
    } else {
      visit_level(outline, child, stage, edit outcomes)
    }
  }

  items = outline.entries
    .filter(entry => entry.kind is :item(_) and is_under(outline, entry, level.id))
    .map(item => item.id)
  others = items.filter(id => not has_set_payment(outline, id))
  total = items.sum(id => outcomes[id].payment)
  bearable = others.sum(id => outcomes[id].payment)
  if stage == :deductibles {
    spread(min(terms.deductible.units, bearable), :deductible(level.id), others, edit outcomes)
  }

  if stage == :limits and terms.limit is some(limit) {
    excess = total + earlier_under(outline, level.id) - limit.units
    spread(excess.clamp(0, bearable), :limit(level.id), others, edit outcomes)

    // The limit still holds if the set payments alone are over it.
    set = items.filter(id => has_set_payment(outline, id))
    spread((excess - bearable).clamp(0, total - bearable), :limit(level.id), set, edit outcomes)
  }
}

fn visit_item(outline: Outline, item: Entry, loss: Loss, stage: Stage, edit outcome: Outcome) {
  levels = holders_nearest_first(outline, item)
  if stage == :depreciation and loss.set_payment is none {
    yearly = levels.filter_map(level => level.terms().yearly_depreciation).first() else 0
    most = levels.filter_map(level => level.terms().max_depreciation).first() else 100
    percent = loss.depreciation else min(yearly * loss.age, most)
    var lost = outcome.payment * percent.units / 100 / 100
    if is_recoverable(outline, item) and loss.replaced_for is some(spent) {
      lost = (loss.claimed.units - spent.units).clamp(0, lost)
    }

    outcome.lose(:depreciation, lost)
  }

  if stage == :limits {
    for level in levels {
      cap = level.terms().item_cap else continue
      excess = outcome.payment + earlier_under(outline, item.id) - cap.units
      outcome.lose(:cap(level.id), excess.clamp(0, outcome.payment))
    }
  }
}

pub fn has_set_payment(outline: Outline, id: Id) -> Bool {
  outline.get(id)?.kind is some(:item(loss)) and loss.set_payment is not none
}

pub fn is_recoverable(outline: Outline, item: Entry) -> Bool {
  settings = holders_nearest_first(outline, item).filter_map(level => level.terms().recovery)
  settings.first() is some(:recoverable)
}

fn holders_nearest_first(outline: Outline, entry: Entry) -> List<Entry> {
  holder = outline.get(entry.holder() else return []) else panic("a holder has gone")
  [holder] + holders_nearest_first(outline, holder)
}

// Odd cents go to the largest remainders, and in a tie to the item that was entered first.
fn spread(amount: Int, cause: Cause, items: [Id], edit outcomes: Map<Id, Outcome>) {
  if amount == 0 { return }
  total = i128(items.sum(id => outcomes[id].payment))
  exact = Map.of(items, id => (id, i128(amount) * i128(outcomes[id].payment)))
  odd_cents = amount - items.sum(id => Int(exact[id] / total))
  for rank, id in items.sorted_by(id => (-(exact[id] % total), id)) {
    outcomes[id].lose(cause, Int(exact[id] / total) + (if rank < odd_cents { 1 } else { 0 }))
  }
}

fn Outcome.lose(edit self, cause: Cause, amount: Int) {
  if amount > 0 { @losses.push((cause, amount)) }
  @payment -= amount
}
