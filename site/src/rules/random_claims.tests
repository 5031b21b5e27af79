// Builds claims at random, and checks the brief's rules on them.
import ./claim_file { ClaimFile }
import ./entries { Id, Kind, Loss, Terms, policy_id }
import ./model { earlier_under, is_under, modeled_payments }
import ./money { Amount, Dollars }
import ./next_claim { next_claim }
import ./order { Order }
import ./outline { Outline }
import ./statement
import ./worksheet { Line }

type Pick = Int where 0 <= it <= 11
type Sum = Int where 0 <= it <= 5000

type Edit =
  | add_level(holder: Pick, limit: Sum?, cap: Sum?, deductible: Sum)
  | add_item(holder: Pick, claimed: Sum, age: Pick)
  | add_payment(holder: Pick, amount: Sum)
  | move(entry: Pick, holder: Pick, before: Pick)
  | remove(entry: Pick)

fn cents(sum: Sum) -> Amount { Dollars.units(sum) }

fn pick(file: ClaimFile, choice: Pick) -> Id {
  file.outline.entries[choice % file.outline.entries.size].id
}

fn add_to(edit file: ClaimFile, choice: Pick, kind: Kind) -> Bool {
  holders = file.outline.entries.filter(entry => entry.can_hold(kind))
  file.outline.add(holders[choice % holders.size].id, "", kind) is not none
}

fn make(edit file: ClaimFile, change: Edit) -> Bool {
  match change {
    :add_level(holder, limit, cap, deductible) => {
      terms = Terms {
        limit: limit.map(cents),
        item_cap: cap.map(cents),
        deductible: cents(deductible / 10),
      }

      add_to(edit file, holder, :level(terms))
    }
    :add_item(holder, claimed, age) =>
      add_to(edit file, holder, :item(Loss { claimed: cents(claimed), age }))
    :add_payment(holder, amount) => add_to(edit file, holder, :earlier_payment(cents(amount / 4)))
    :move(entry, holder, before) =>
      file.move(pick(file, entry), pick(file, holder), pick(file, before))
    :remove(entry) => file.remove(pick(file, entry))
  }
}

fn built(edits: [Edit], order: Order) -> ClaimFile {
  terms = Terms { limit: 90, deductible: 1.01, yearly_depreciation: 7 }
  var file = ClaimFile { ..ClaimFile(Outline("Policy", terms)), order }
  for change in edits { _ = make(edit file, change) }
  file
}

fn paid_under(outline: Outline, lines: [Line], scope: Id) -> Int {
  lines.filter(line => is_under(outline, line.item, scope)).sum(line => line.payment)
}

fn fits(outline: Outline, lines: [Line], scope: Id, limit: Amount?) -> Bool {
  most = limit else return true
  now = paid_under(outline, lines, scope)
  now == 0 or now + earlier_under(outline, scope) <= most.units
}

test "a claim that's built at random keeps every rule" (edits: List<Edit>, order: Order) {
  file = built(edits, order)
  lines = file.settled().lines
  expect file.arranged().sorted_by(entry => entry.id) == file.outline.entries
  for level in file.outline.entries {
    expect fits(file.outline, lines, level.id, level.terms().limit)
    for line in lines.filter(line => is_under(file.outline, line.item, level.id)) {
      expect fits(file.outline, lines, line.item.id, level.terms().item_cap)
    }
  }

  shares =
    lines.flat_map(line => line.reductions).filter(it => it.pass.step.is_deductible_of(policy_id))
  taken = shares.sum(it => it.amount)
  expect taken == 101 or (taken < 101 and lines.all(line => line.payment == 0))
  expect lines.all(line => line.item.is_filed() or line.payment == 0)
}

test "payments match the model's, but for a cent of rounding at each reduction" (
  edits: List<Edit>,
  order: Order,
) {
  file = built(edits, order)
  modeled = modeled_payments(file.outline, order)
  lines = file.settled().lines
  roundings = F64(lines.sum(line => line.reductions.size) + lines.size)
  for line in lines {
    expect (F64(line.payment) - (modeled.get(line.item.id) else 0.0)).abs() <= roundings
  }
}

test "the statement has every item, and its account of the whole claim adds up" (
  edits: List<Edit>,
  order: Order,
) {
  file = built(edits, order)
  drafted = statement.draft(file, file.settled())
  whole = drafted.overall
  expect whole.paid + whole.differences.sum(it => it.amount) == whole.claimed
  items = drafted.sections.flat_map(section => section.items)
  expect items.size == file.outline.items().size and items.sum(item => item.paid) == whole.paid
}

test "the next claim counts all that this one paid" (edits: List<Edit>, order: Order) {
  file = built(edits, order)
  lines = file.settled().lines
  next = next_claim(file).outline
  for level in file.outline.entries.filter(entry => entry.kind is :level(_)) {
    expect earlier_under(next, level.id)
      == earlier_under(file.outline, level.id) + paid_under(file.outline, lines, level.id)
  }
}
