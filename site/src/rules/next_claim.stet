import ./claim_file { ClaimFile, Heading }
import ./entries { Id }
import ./money { Cents, Dollars, largest_amount }
import ./outline { Outline }

// Starts another claim on the same policy. The items go, and what they're paid stays behind in
// their levels as earlier payments.
pub fn next_claim(file: ClaimFile) -> ClaimFile {
  lines = file.settled().lines
  reference = file.heading.reference
  name = if reference.is_blank() { "Earlier claim" } else { "Claim {reference}" }

  var next = ClaimFile { ..file, heading: Heading { claimant: file.heading.claimant } }
  for line in lines { _ = next.remove(line.item.id) }
  for level in file.outline.entries {
    paid = lines.sum(line => if line.item.holder() == level.id { line.payment } else { 0 })
    record_payment(edit next.outline, level.id, name, paid)
  }

  next
}

// A sum that's too large for one entry takes several.
fn record_payment(edit outline: Outline, level: Id, name: Str, paid: Cents) {
  var left = paid
  while left > 0 {
    part = min(left, largest_amount.units)
    _ = outline.add(level, name, :earlier_payment(Dollars.units(part)))
      else panic("only a level holds items")
    left -= part
  }
}
