// A plain model of the next claim, as the outline's own edits would make it one at a time.
import ./claim_file { ClaimFile, Heading }
import ./money { Dollars, largest_amount }

pub fn next_claim_by_hand(file: ClaimFile) -> ClaimFile {
  var next = ClaimFile { ..file, heading: Heading { claimant: file.heading.claimant } }
  for item in file.outline.items() {
    for payment in file.outline.entries.filter(entry => entry.holder() == item.id) {
      expect next.outline.revise(payment.id, "{item.name}: {payment.name}", payment.kind)
    }

    expect next.remove(item.id)
  }

  all_lines = file.settled().lines
  capped = file.outline.entries.filter(level => level.terms().item_cap is not none)
  for level in file.outline.entries {
    lines = all_lines.filter(line => line.item.holder() == level.id)
    sums: List<(Text, Int)> = if capped.any(outer => level.is_within(outer.id)) {
      lines.map(line => ("{line.item.name}: Earlier claim", Int(line.payment)))
    } else {
      [("Earlier claim", lines.sum(line => line.payment))]
    }

    for (name, sum) in sums {
      for done in 0..sum by largest_amount.units {
        part = Dollars.units(min(sum - done, largest_amount.units))
        expect next.outline.add(level.id, name, :earlier_payment(part)) is not none
      }
    }
  }

  next
}
