import ./claim_file { ClaimFile, Heading }
import ./entries { Entry, Id }
import ./ledger { Ledger }
import ./money { Cents, Dollars, largest_amount }
import ./outline { Outline, earlier_within, is_removed, lifted_out_of, only_payments_are_in_items }
import ./payments { net_of }
import ./worksheet { Line, paid_within }

part lemmas/next_claim

spec fn keeps_levels(before: Outline, after: Outline) -> Bool {
  every level in before.entries {
    if level.kind is :level(_) { after.entries.has(level) }
  }
}

spec fn has_no_items(outline: Outline) -> Bool {
  every entry in outline.entries { entry.kind is not :item(_) }
}

// Starts another claim on the same policy. The items go, and what they're paid stays behind in
// their levels as earlier payments. Those that count against an item's cap are named after it, so
// that they can be filed under it if it's claimed again.
pub fn next_claim(file: ClaimFile) -> ClaimFile {
  // An overpayment would be forgotten, and would count against no limit.
  proved require net_of(file.ledger.payments) <= file.pays()

  claim result.order == file.order and result.ledger.payments.is_empty()
  claim keeps_levels(file.outline, result.outline) and has_no_items(result.outline)

  // Each limit counts all that it did before, and all that this claim pays within it.
  claim every level in file.outline.entries {
    if level.kind is :level(_) {
      earlier_within(result.outline, level.id)
        == earlier_within(file.outline, level.id) + paid_within(file.settled().lines, level.id)
    }
  }

  // Checking the outline takes as long as an edit, so it isn't done for each item.
  claim Outline.accept.calls.size <= 2

  lines = file.settled().lines
  reference = file.heading.reference
  name = if reference.is_blank() { "Earlier claim" } else { "Claim {reference}" }

  var next = ClaimFile {
    ..without_items(file),
    heading: Heading { claimant: file.heading.claimant },
    ledger: Ledger(),
  }

  for at, level in file.outline.entries {
    invariant keeps_levels(file.outline, next.outline) and has_no_items(next.outline)
    invariant every outer in file.outline.entries {
      if outer.kind is :level(_) {
        earlier_within(next.outline, outer.id)
          == earlier_within(file.outline, outer.id)
            + paid_through(file.outline.entries[..at], lines, outer.id)
      }
    }

    proof only_levels_pay(file.outline, lines, level)
    if is_capped(file.outline, level) {
      record_each_payment(edit next.outline, level, name, lines)
    } else {
      paid = lines.sum(line => payment_directly_in(line, level.id))
      record_payment(edit next.outline, level, name, paid)
    }
  }

  proof holders_pay_all(file.outline, lines)
  next
}

fn without_items(file: ClaimFile) -> ClaimFile {
  claim result.order == file.order
  claim keeps_levels(file.outline, result.outline) and has_no_items(result.outline)
  claim keeps_totals(file.outline, result.outline)

  var next = ClaimFile { ..file, outline: with_payments_named(file.outline) }
  for at, entry in file.outline.entries {
    // The items so far have gone, and no level or earlier payment has gone with them.
    invariant is_cleared_up_to(file.outline, next.outline, at)
      and keeps_levels(file.outline, next.outline)
      and keeps_totals(file.outline, next.outline)

    spec before = next.outline
    if entry.kind is :item(_) { _ = next.remove(entry.id) }
    proof clears_one_more(file.outline, before, next.outline, at)
  }

  next
}

// A payment that's filed under an item takes that item's name, since it's about to lose its place.
fn with_payments_named(outline: Outline) -> Outline {
  claim is_renaming(outline, result)

  var named = copy outline
  for entry in outline.entries {
    invariant is_renaming(outline, named)

    holder = outline.get(entry.holder() else continue) else panic("every holder is in the outline")
    if holder.kind is :item(_) {
      _ = named.revise(entry.id, named_after(holder, entry.name), entry.kind)
    }
  }

  named
}

fn named_after(item: Entry, name: Str) -> Text {
  prefix = "{item.name}: "
  if name.starts_with(prefix) { name } else { "{prefix}{name}" }
}

fn is_capped(outline: Outline, level: Entry) -> Bool {
  outline.entries.any(outer => level.is_within(outer.id) and outer.terms().item_cap is not none)
}

fn payment_directly_in(line: Line, holder: Id) -> Cents {
  if line.item.holder() == holder { line.payment } else { 0 }
}

fn record_each_payment(edit outline: Outline, level: Entry, name: Str, lines: [Line]) {
  proved require paid_directly(lines, level.id) == 0 or outline.entries.has(level)
  claim gains_payments(old outline, outline, level, paid_directly(lines, level.id))

  for at, line in lines {
    invariant gains_payments(old outline, outline, level, paid_directly(lines[..at], level.id))

    paid = payment_directly_in(line, level.id)
    record_payment(edit outline, level, named_after(line.item, name), paid)
  }
}

// A sum that's too large for one entry takes several.
fn record_payment(edit outline: Outline, level: Entry, name: Str, paid: Cents) {
  proved require paid == 0 or outline.entries.has(level)
  claim gains_payments(old outline, outline, level, paid)

  var left = paid
  while left > 0 {
    invariant left <= paid and gains_payments(old outline, outline, level, paid - left)

    spec before = outline
    part = min(left, largest_amount.units)
    _ = outline.add(level.id, name, :earlier_payment(Dollars.units(part)))
      else panic("only a level holds items")
    proof adding_gains_payment(before, outline, level, part)
    left -= part
  }
}
