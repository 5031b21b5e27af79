// All that's saved about one claim.
import json { Json }
import ./entries { Entry, Id, Kind, Recovery, Terms, policy_id }
import ./ledger { Ledger }
import ./money { Cents }
import ./order { Order, usual_order }
import ./outline { Outline, are_moved, is_removed, is_replaced_in_full }
import ./payments { Balance, Payment, may_follow, net_of }
import ./settlement { settle }
import ./statement
import ./worksheet { Worksheet }

// What a statement is headed with.
pub data Heading is Json { claimant: Text = "", reference: Text = "", loss: Text = "" }

// `arrangement` is the order in which siblings are shown, and an entry that isn't in it comes last.
// It's kept apart from the outline so that no amount can depend on it.
pub data ClaimFile {
  heading: Heading,
  order: Order,
  outline: Outline,
  arrangement: List<Id> = [],
  ledger: Ledger = Ledger(),
}

// The version stops an earlier page from opening a claim without the parts that it doesn't know.
pub ClaimFile is Json {
  is_saved = true
  version = 3
  fn upgrade(take old: ClaimFileV2) -> ClaimFile {
    ClaimFile {
      heading: old.heading,
      order: old.order,
      outline: old.outline,
      arrangement: old.arrangement,
      ledger: old.ledger,
    }
  }
}

data ClaimFileV2 {
  heading: Heading,
  order: Order,
  outline: Outline,
  arrangement: List<Id> = [],
  ledger: Ledger = Ledger(),
}

pub ClaimFileV2 is Json {
  version = 2
  fn upgrade(take old: ClaimFileV1) -> ClaimFileV2 {
    ClaimFileV2 {
      heading: old.heading,
      order: old.order,
      outline: old.outline,
      arrangement: old.arrangement,
    }
  }
}

data ClaimFileV1 { heading: Heading, order: Order, outline: Outline, arrangement: List<Id> = [] }

pub ClaimFileV1 is Json

pub fn ClaimFile.new(take outline: Outline) -> ClaimFile {
  ClaimFile { heading: Heading {}, order: usual_order, outline }
}

pub fn ClaimFile.blank() -> ClaimFile { ClaimFile(Outline("Policy", Terms {})) }

pub fn ClaimFile.settled(self) -> Worksheet {
  claim identical(result, settle(@outline, @order))

  settle(@outline, @order)
}

pub spec fn ClaimFile.pays(self) -> Int { @settled().lines.sum(line => line.payment) }

pub fn ClaimFile.balance(self, sheet: Worksheet) -> Balance {
  proved require identical(sheet, @settled())
  claim result.pays == @pays() and result.paid_so_far == net_of(@ledger.payments)

  Balance(sheet.lines.sum(line => line.payment), @ledger.payments)
}

// Adds a payment, with the statement as it then reads.
pub fn ClaimFile.record(edit self, payment: Payment) {
  claim succeeds == may_follow(old @ledger.payments, payment, (old self).pays())
  claim if fails { identical(self, old self) }
  claim if succeeds { is_recorded(old self, self, payment) }

  sheet = @settled()
  if @balance(sheet).refusal_of(payment) is some(refusal) { fail refusal }
  kept = statement.draft(self, sheet, added: payment)
  @ledger.push(payment, kept)
}

// The payment comes last, its statement has what the policy pays, and nothing else has changed.
pub spec fn is_recorded(before: ClaimFile, after: ClaimFile, payment: Payment) -> Bool {
  after == ClaimFile { ..before, ledger: after.ledger }
    and after.ledger.payments == before.ledger.payments + [payment]
    and after.ledger.statements.last() is some(kept)
    and after.ledger.statements == before.ledger.statements + [kept]
    and kept.overall.paid == before.pays()
}

// How much more the policy would pay once every item is replaced, or none if no level is
// recoverable. It takes a second settlement, since a deductible or a limit may absorb what's
// lifted.
pub fn ClaimFile.still_recoverable(self, pays: Cents) -> Cents? {
  proved require pays == @pays()
  claim (result is none)
    == @outline.entries.all(entry => entry.terms().recovery != Recovery.recoverable)
  claim if result is some(more) {
    any settle(replaced, order) returned sheet {
      is_replaced_in_full(@outline, replaced)
        and order == @order
        and more == max(sheet.lines.sum(line => line.payment) - pays, 0)
    }
  }

  if not @outline.entries.any(entry => entry.terms().recovery == Recovery.recoverable) {
    return none
  }

  // Final items are replaced too, which changes none of their amounts.
  var trial = copy @outline
  trial.replace_in_full()
  max(settle(trial, @order).lines.sum(line => line.payment) - pays, 0)
}

pub fn ClaimFile.payment_if_filed(self, item: Id, level: Id) -> Cents? {
  // It's the item's payment once that's been moved, with the stages in the policy's order.
  claim if result is some(payment) {
    any settle(moved, order) returned sheet {
      are_moved(@outline, moved, [item], level)
        and order == @order
        and sheet.lines.any(line => line.item.id == item and line.payment == payment)
    }
  }

  var trial = copy @outline
  if not trial.move(item, level) { return none }
  settle(trial, @order).lines.first_where(line => line.item.id == item)?.payment
}

// Puts an entry in a holder, just before a sibling or else last. Returns false if it can't go
// there.
pub fn ClaimFile.move(edit self, id: Id, holder: Id?, before: Id? = none) -> Bool {
  claim result or identical(self, old self)
  claim @heading == old @heading and @order == old @order and @ledger == old @ledger
  claim if result { are_moved(old @outline, @outline, [id], holder) }

  // Reordering siblings changes no amount, since it changes nothing that `settle` is given.
  claim if (old @outline).get(id) is some(entry) and entry.holder() == holder {
    result and identical(@outline, old @outline) and @order == old @order
  }

  is_staying = (@outline.get(id) else return false).holder() == holder
  if not is_staying and not @outline.move(id, holder) { return false }
  @rearrange([id], before)
  true
}

// Puts these items last in a level, in this order, just as moving them one at a time would.
pub fn ClaimFile.file_all(edit self, items: [Id], level: Id) -> Bool {
  claim result or identical(self, old self)
  claim @heading == old @heading and @order == old @order and @ledger == old @ledger
  claim if result { are_moved(old @outline, @outline, items, level) }
  claim if (old @outline).are_items_and_level(items, level) { result }

  last = items.last() else return true
  if not @outline.move_items(items, level) { return false }
  @rearrange(items)

  // The items now end the whole arrangement, so if their level were removed they'd all drop below
  // the levels after it. Moved one at a time, only the last would, since each move lists the ones
  // before it where they're shown. Moving the last again does that for them all.
  @rearrange([last])
  true
}

// Lists these entries just before another, or else last, and all the others as they're now shown.
fn ClaimFile.rearrange(edit self, ids: [Id], before: Id? = none) {
  moved = Set.of(ids)
  others = @arranged().map(entry => entry.id).filter(id => not moved.has(id))
  at = others.find_where(id => before == id) else others.size
  @arrangement = others[..at] + ids + others[at..]
}

pub fn ClaimFile.remove(edit self, id: Id) -> Bool {
  claim result or identical(self, old self)
  claim result == (id != policy_id and (old @outline).get(id) is not none)
  claim @heading == old @heading and @order == old @order and @ledger == old @ledger
  claim if result { is_removed(old @outline, @outline, id) }
  claim if result {
    @arrangement == (old @arrangement).filter(other => other != id)
  }

  if not @outline.remove(id) { return false }
  @arrangement.retain(other => other != id)
  true
}

// Every entry, as the outline reads from top to bottom. Items that aren't filed come last.
pub fn ClaimFile.arranged(self) -> List<Entry> {
  claim is_permutation(result, @outline.entries)

  var places = Map<Id, Int>()
  for place, id in @arrangement { places[id] = place }

  keyed = @outline.entries.map(entry => {
    path = (entry.above + [entry.id]).map(id => places.get(id) else (@arrangement.size + id))
    (path, entry)
  })

  keyed.sorted_by(((path, entry)) => (not entry.is_filed(), path[..])).map(((_, entry)) => entry)
}
