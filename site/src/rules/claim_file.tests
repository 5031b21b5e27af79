import ./entries { Loss, policy_id }
import ./fixtures { bicycle, contents, laptop, omega, seiko, small_outline, valuables, watches }
import ./money { Amount, Dollars }
import ./worksheet { Line }

fn names(file: ClaimFile) -> Text { file.arranged().map(entry => entry.name).join(", ") }

test "entries are shown under their holders, in the order that they were put in" {
  var file = ClaimFile(small_outline())
  expect file.move(seiko, watches, omega) and file.move(laptop, contents, valuables)
  expect names(file)
    == "Home policy, Contents, Laptop, Valuables, Watches, Seiko, Omega, Ring, Lost brooch, Bicycle"
  expect file.move(bicycle, watches, omega) and file.move(seiko, none)
  expect names(file)
    == "Home policy, Contents, Laptop, Valuables, Watches, Bicycle, Omega, Ring, Lost brooch, Seiko"
}

test "an odd cent stays with its item when equal siblings are reordered" {
  var file = ClaimFile(Outline("Policy", Terms { deductible: 100 }))
  for name in ["A", "B", "C"] {
    _ = file.outline.add(policy_id, name, :item(Loss { claimed: 100 }))
  }

  expect file.move(3, policy_id, 1) and names(file) == "Policy, C, A, B"
  expect file.settled().lines.map(line => "{line.item.name} {line.payment}")
    == ["A 6666", "B 6667", "C 6667"]
}

// The rest of this file builds claims at random, and checks the brief's rules on them. It finds
// what's above an entry by going from holder to holder, which the code under test never does.

type Pick = Int where 0 <= it <= 11
type Sum = Int where 0 <= it <= 5000

type Edit =
  | add_level(holder: Pick, limit: Sum?, cap: Sum?, deductible: Sum)
  | add_item(holder: Pick, claimed: Sum, age: Pick)
  | add_payment(holder: Pick, amount: Sum)
  | move(entry: Pick, holder: Pick, before: Pick)
  | remove(entry: Pick)

fn cents(sum: Sum) -> Amount { Dollars.units(sum) }

fn pick(file: ClaimFile, choice: Pick) -> Id {
  file.outline.entries[choice % file.outline.entries.size].id
}

fn add_to(edit file: ClaimFile, choice: Pick, kind: Kind) -> Bool {
  holders = file.outline.entries.filter(entry => entry.can_hold(kind))
  file.outline.add(holders[choice % holders.size].id, "", kind) is not none
}

fn make(edit file: ClaimFile, change: Edit) -> Bool {
  match change {
    :add_level(holder, limit, cap, deductible) => {
      terms = Terms {
        limit: limit.map(cents),
        item_cap: cap.map(cents),
        deductible: cents(deductible / 10),
      }

      add_to(edit file, holder, :level(terms))
    }
    :add_item(holder, claimed, age) =>
      add_to(edit file, holder, :item(Loss { claimed: cents(claimed), age }))
    :add_payment(holder, amount) => add_to(edit file, holder, :earlier_payment(cents(amount / 4)))
    :move(entry, holder, before) =>
      file.move(pick(file, entry), pick(file, holder), pick(file, before))
    :remove(entry) => file.remove(pick(file, entry))
  }
}

fn is_under(outline: Outline, entry: Entry, scope: Id) -> Bool {
  if entry.id == scope { return true }
  holder = outline.get(entry.holder() else return false) else panic("a holder has gone")
  is_under(outline, holder, scope)
}

fn fits(outline: Outline, lines: [Line], scope: Id, limit: Amount?) -> Bool {
  most = limit else return true
  now = lines.filter(line => is_under(outline, line.item, scope)).sum(line => line.payment)
  var earlier = 0
  for entry in outline.entries {
    if entry.kind is :earlier_payment(amount) and is_under(outline, entry, scope) {
      earlier += amount.units
    }
  }

  now == 0 or now + earlier <= most.units
}

test "a claim that's built at random keeps every rule" (edits: List<Edit>, order: Order) {
  terms = Terms { limit: 90, deductible: 1.01, yearly_depreciation: 7 }
  var file = ClaimFile { ..ClaimFile(Outline("Policy", terms)), order }
  for change in edits { _ = make(edit file, change) }

  lines = file.settled().lines
  expect file.arranged().sorted_by(entry => entry.id) == file.outline.entries
  for level in file.outline.entries {
    expect fits(file.outline, lines, level.id, level.terms().limit)
    for line in lines.filter(line => is_under(file.outline, line.item, level.id)) {
      expect fits(file.outline, lines, line.item.id, level.terms().item_cap)
    }
  }

  shares =
    lines.flat_map(line => line.reductions).filter(it => it.pass.step.is_deductible_of(policy_id))
  taken = shares.sum(it => it.amount)
  expect taken == 101 or (taken < 101 and lines.all(line => line.payment == 0))
  expect lines.all(line => line.item.is_filed() or line.payment == 0)
}
