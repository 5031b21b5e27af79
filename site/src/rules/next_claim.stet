import ./claim_file { ClaimFile, Heading }
import ./entries { Entry, Id }
import ./ledger { Ledger }
import ./money { Cents, Dollars, largest_amount }
import ./outline {
  NewEarlierPayment, Outline, earlier_within, has_no_items, keeps_levels, new_within,
}
import ./payments { net_of }
import ./worksheet { Line, paid_within }

part lemmas/next_claim

// Starts another claim on the same policy. The items go, and what they're paid stays behind in
// their levels as earlier payments. Those that count against an item's cap are named after it, so
// that they can be filed under it if it's claimed again.
pub fn next_claim(file: ClaimFile) -> ClaimFile {
  // An overpayment would be forgotten, and would count against no limit.
  proved require net_of(file.ledger.payments) <= file.pays()

  claim result.order == file.order and result.ledger.payments.is_empty()
  claim keeps_levels(file.outline, result.outline) and has_no_items(result.outline)

  // Each limit counts all that it did before, and all that this claim pays within it.
  claim every level in file.outline.entries {
    if level.kind is :level(_) {
      earlier_within(result.outline, level.id)
        == earlier_within(file.outline, level.id) + paid_within(file.settled().lines, level.id)
    }
  }

  // Checking the outline takes as long as an edit, so it isn't done for each item.
  claim Outline.accept.calls.size <= 2

  reference = file.heading.reference
  name = if reference.is_blank() { "Earlier claim" } else { "Claim {reference}" }
  payments = carried_forward(file.outline, file.settled().lines, name)

  var outline = copy file.outline
  outline.remove_items(names_of_held_payments(file.outline))
  outline.add_earlier_payments(payments)

  items = Set.of(file.outline.items().map(item => item.id))
  ClaimFile {
    ..file,
    heading: Heading { claimant: file.heading.claimant },
    outline,
    arrangement: file.arrangement.filter(id => not items.has(id)),
    ledger: Ledger(),
  }
}

// An earlier payment that an item holds is named after it, since the item is about to go.
fn names_of_held_payments(outline: Outline) -> Map<Id, Text> {
  items = Map.of(outline.items(), item => (item.id, item))
  var names = Map<Id, Text>()
  for entry in outline.entries {
    item = items.get(entry.holder() else continue) else continue
    names[entry.id] = named_after(item, entry.name)
  }

  names
}

// As in "Omega: Claim 7". A payment that has been carried forward before isn't named twice.
fn named_after(item: Entry, name: Str) -> Text {
  prefix = "{item.name}: "
  if name.starts_with(prefix) { name } else { "{prefix}{name}" }
}

fn carried_forward(outline: Outline, lines: [Line], name: Str) -> List<NewEarlierPayment> {
  proved require are_items_of(outline, lines)
  claim every level in outline.entries {
    if level.kind is :level(_) { new_within(result, level.id) == paid_within(lines, level.id) }
  }

  var payments = List<NewEarlierPayment>()
  for at, level in outline.entries {
    invariant every scope: Id {
      new_within(payments, scope) == paid_through(outline.entries[..at], lines, scope)
    }

    proof only_levels_pay(outline, lines, level)
    if level.kind is not :level(_) { continue }
    if is_capped(outline, level) {
      carry_each_item(edit payments, level, name, lines)
    } else {
      paid = lines.sum(line => payment_directly_in(line, level.id))
      carry_sum(edit payments, level, name, paid)
    }
  }

  proof holders_pay_all(outline, lines)
  payments
}

fn is_capped(outline: Outline, level: Entry) -> Bool {
  outline.entries.any(outer => level.is_within(outer.id) and outer.terms().item_cap is not none)
}

fn payment_directly_in(line: Line, holder: Id) -> Cents {
  if line.item.holder() == holder { line.payment } else { 0 }
}

fn carry_each_item(edit payments: List<NewEarlierPayment>, level: Entry, name: Str, lines: [Line]) {
  claim gains_earlier_payments(old payments, payments, level, paid_directly(lines, level.id))

  for line in lines {
    paid = payment_directly_in(line, level.id)
    carry_sum(edit payments, level, named_after(line.item, name), paid)
  }
}

// A sum that's too large for one entry takes several.
fn carry_sum(edit payments: List<NewEarlierPayment>, level: Entry, name: Str, paid: Cents) {
  claim gains_earlier_payments(old payments, payments, level, paid)

  var left = paid
  while left > 0 {
    invariant left <= paid and gains_earlier_payments(old payments, payments, level, paid - left)

    part = min(left, largest_amount.units)
    payments.push(NewEarlierPayment {
      above: level.above + [level.id],
      name,
      amount: Dollars.units(part),
    })

    left -= part
  }
}
