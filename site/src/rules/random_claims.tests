// Checks the settlement of random claims against the brief's rules, and against the plain model.
import ./claim_file { ClaimFile }
import ./entries { Id, Recovery, policy_id }
import ./fixtures { replace_item }
import ./generator { Edit, Pick, built, make }
import ./model {
  Cause, Outcome, earlier_under, has_set_payment, is_recoverable, is_under, modeled_outcomes,
  modeled_total, paid_under,
}
import ./money { Amount }
import ./order { Order }
import ./outline { Outline }
import ./steps { Step }
import ./worksheet { Line }
import ../sample

fn fits(outline: Outline, lines: [Line], scope: Id, limit: Amount?) -> Bool {
  most = limit else return true
  now = paid_under(outline, lines, scope)
  now == 0 or now + earlier_under(outline, scope) <= most.units
}

test "a claim that's built at random keeps every rule" (edits: List<Edit>, order: Order) {
  file = built(edits, order)
  lines = file.settled().lines
  expect file.arranged().sorted_by(entry => entry.id) == file.outline.entries
  for level in file.outline.entries {
    expect fits(file.outline, lines, level.id, level.terms().limit)
    for line in lines.filter(line => is_under(file.outline, line.item, level.id)) {
      expect fits(file.outline, lines, line.item.id, level.terms().item_cap)
    }
  }

  shares =
    lines.flat_map(line => line.reductions).filter(it => it.pass.step.is_deductible_of(policy_id))
  taken = shares.sum(it => it.amount)
  deductible = file.outline.entries[0].terms().deductible.units
  others = lines.filter(line => not has_set_payment(file.outline, line.item.id))
  expect taken == deductible or (taken < deductible and others.all(line => line.payment == 0))
  expect lines.all(line => line.item.is_filed() or line.payment == 0)
}

fn cause_of(step: Step) -> Cause {
  match step.rule {
    :unfiled => :unfiled
    :adjustment(_) => :adjustment
    :depreciation(_, _, _) => :depreciation
    :deductible(_) => :deductible(step.scope)
    :item_cap(_, level) => :cap(level)
    :limit(_) => :limit(step.scope)
  }
}

fn outcomes(file: ClaimFile) -> Map<Id, Outcome> {
  Map.of(file.settled().lines, line => {
    losses: List<(Cause, Int)> = line.reductions.map(it => (cause_of(it.pass.step), it.amount))
    (line.item.id, Outcome { payment: line.payment, losses })
  })
}

test "every payment and reduction matches the model's, to the cent" (
  edits: List<Edit>,
  order: Order,
) {
  file = built(edits, order)
  expect outcomes(file) == modeled_outcomes(file.outline, order)
}

test "the sample matches the model in every order" (order: Order) {
  file = ClaimFile { ..sample.burglary(), order }
  expect outcomes(file) == modeled_outcomes(file.outline, order)
}

test "the sample matches the model with some levels recoverable and its items replaced" (
  order: Order,
  settings: List<(Pick, Recovery?)>,
  percents_spent: List<u8?>,
) {
  var file = ClaimFile { ..sample.burglary(), order }
  make(edit file, :set_recovery(0, Recovery.recoverable))
  for (level, recovery) in settings { make(edit file, :set_recovery(level, recovery)) }
  for at, percent in percents_spent { make(edit file, :replace(u8(at % 40), percent)) }
  expect outcomes(file) == modeled_outcomes(file.outline, order)
}

test "the sample matches the model with some payments set by hand" (
  order: Order,
  percents: List<(u8, u8)>,
) {
  var file = ClaimFile { ..sample.burglary(), order }
  for (item, percent) in percents { make(edit file, :set_payment(item, percent)) }
  expect outcomes(file) == modeled_outcomes(file.outline, order)
}

test "what's still recoverable is what the model gains by replacing each item that awaits it" (
  edits: List<Edit>,
  order: Order,
  recovery: Recovery,
) {
  file = built(edits + [Edit.set_recovery(0, recovery)], order)
  var replaced = copy file
  for item in file.outline.items() {
    if item.kind is :item(loss)
        and loss.replaced_for is none
        and is_recoverable(file.outline, item) {
      replace_item(edit replaced, item.id, loss.claimed)
    }
  }

  pays = modeled_total(file)
  expect (file.still_recoverable(pays) else 0) == max(modeled_total(replaced) - pays, 0)
}
