import ./claim_file { ClaimFile, Heading }
import ./entries { Entry, Id }
import ./money { Cents, Dollars, largest_amount }
import ./outline { Outline, earlier_within, is_removed, lifted_out_of, only_payments_are_in_items }
import ./worksheet { Line, paid_within }

part lemmas/next_claim

spec fn keeps_levels(before: Outline, after: Outline) -> Bool {
  every level in before.entries {
    if level.kind is :level(_) { after.entries.has(level) }
  }
}

spec fn has_no_items(outline: Outline) -> Bool {
  every entry in outline.entries { entry.kind is not :item(_) }
}

// Starts another claim on the same policy. The items go, and what they're paid stays behind in
// their levels as earlier payments.
pub fn next_claim(file: ClaimFile) -> ClaimFile {
  claim result.order == file.order
  claim keeps_levels(file.outline, result.outline) and has_no_items(result.outline)

  // Each limit counts all that it did before, and all that this claim pays within it.
  claim every level in file.outline.entries {
    if level.kind is :level(_) {
      earlier_within(result.outline, level.id)
        == earlier_within(file.outline, level.id) + paid_within(file.settled().lines, level.id)
    }
  }

  lines = file.settled().lines
  reference = file.heading.reference
  name = if reference.is_blank() { "Earlier claim" } else { "Claim {reference}" }

  var next = ClaimFile {
    ..without_items(file),
    heading: Heading { claimant: file.heading.claimant },
  }

  for at, level in file.outline.entries {
    invariant keeps_levels(file.outline, next.outline) and has_no_items(next.outline)
    invariant every outer in file.outline.entries {
      if outer.kind is :level(_) {
        earlier_within(next.outline, outer.id)
          == earlier_within(file.outline, outer.id)
            + paid_through(file.outline.entries[..at], lines, outer.id)
      }
    }

    paid = lines.sum(line => if line.item.holder() == level.id { line.payment } else { 0 })
    prove paid == paid_directly(lines, level.id)
    proof only_levels_pay(file.outline, lines, level)
    record_payment(edit next.outline, level, name, paid)
  }

  proof holders_pay_all(file.outline, lines)
  next
}

fn without_items(file: ClaimFile) -> ClaimFile {
  claim result.order == file.order
  claim keeps_levels(file.outline, result.outline) and has_no_items(result.outline)
  claim keeps_totals(file.outline, result.outline)

  var next = copy file
  for at, entry in file.outline.entries {
    // The items so far have gone, and no level or earlier payment has gone with them.
    invariant is_cleared_up_to(file.outline, next.outline, at)
      and keeps_levels(file.outline, next.outline)
      and keeps_totals(file.outline, next.outline)

    spec before = next.outline
    if entry.kind is :item(_) { _ = next.remove(entry.id) }
    proof clears_one_more(file.outline, before, next.outline, at)
  }

  next
}

// A sum that's too large for one entry takes several.
fn record_payment(edit outline: Outline, level: Entry, name: Str, paid: Cents) {
  proved require paid == 0 or outline.entries.has(level)
  claim gains_payments(old outline, outline, level, paid)

  var left = paid
  while left > 0 {
    invariant left <= paid and gains_payments(old outline, outline, level, paid - left)

    spec before = outline
    part = min(left, largest_amount.units)
    _ = outline.add(level.id, name, :earlier_payment(Dollars.units(part)))
      else panic("only a level holds items")
    proof adding_gains_payment(before, outline, level, part)
    left -= part
  }
}
