// Builds claims at random, and checks the brief's rules on them.
import json
import ./claim_file { ClaimFile, Heading }
import ./entries { Id, Kind, Loss, Recovery, Terms, policy_id }
import ./fixtures { payment_of, replace_item, set_by_hand }
import ./model {
  Cause, Outcome, earlier_under, has_set_payment, is_recoverable, is_under, modeled_outcomes,
}
import ./money { Amount, Dollars, Percent, dollars, largest_amount }
import ./next_claim { next_claim }
import ./order { Order, usual_order }
import ./outline { Outline }
import ./payments { Direction, Payment }
import ./statement
import ./steps { Step }
import ./worksheet { Line }
import ../sample

type Pick = Int where 0 <= it <= 11
type Sum = Int where 0 <= it <= 5000

// The amounts are of a size, so that deductibles, caps and limits all have something to take.
type Drawn =
  | level(
    limit: Sum?,
    cap: Sum?,
    deductible: Sum,
    yearly: Percent?,
    most: Percent?,
    recovery: Recovery?,
  )
  | item(claimed: Sum, age: Pick, own: Percent?, spent: Sum?)
  | payment(amount: Sum)

type Edit =
  | add(holder: Pick, drawn: Drawn)
  | add_nested(holder: Pick, outer: Drawn, middle: Drawn, inner: Drawn)
  | add_of_any_size(holder: Pick, kind: Kind)
  | add_unfiled(claimed: Sum, age: Pick, own: Percent?)
  | set_recovery(level: Pick, recovery: Recovery?)
  | replace(item: u8, percent_spent: u8?)
  | set_payment(item: u8, percent: u8?)
  | revise(entry: Pick, drawn: Drawn)
  | move(entry: Pick, holder: Pick?, before: Pick)
  | remove(entry: Pick)

fn cents(sum: Sum) -> Amount { Dollars.units(sum) }

fn kind_of(drawn: Drawn) -> Kind {
  match drawn {
    :level(limit, cap, deductible, yearly, most, recovery) => :level(Terms {
      limit: limit.map(cents),
      item_cap: cap.map(cents),
      deductible: cents(deductible / 10),
      yearly_depreciation: yearly,
      max_depreciation: most,
      recovery,
    })
    :item(claimed, age, own, spent) => :item(Loss {
      claimed: cents(claimed),
      age,
      depreciation: own,
      replaced_for: spent.map(cents),
    })
    :payment(amount) => :earlier_payment(cents(amount / 4))
  }
}

fn pick(file: ClaimFile, choice: Pick) -> Id {
  file.outline.entries[choice % file.outline.entries.size].id
}

// A choice of 0 is the newest entry that can hold it.
fn add_to(edit file: ClaimFile, choice: Pick, kind: Kind) {
  holders = file.outline.entries.filter(entry => entry.can_hold(kind)).reversed()
  expect file.outline.add(holders[choice % holders.size].id, "", kind) is not none
}

fn make(edit file: ClaimFile, change: Edit) {
  match change {
    :add(holder, drawn) => add_to(edit file, holder, kind_of(drawn))
    :add_nested(holder, outer, middle, inner) => {
      add_to(edit file, holder, kind_of(outer))
      add_to(edit file, 0, kind_of(middle))
      add_to(edit file, 0, kind_of(inner))
    }
    :add_of_any_size(holder, kind) => add_to(edit file, holder, kind)
    :add_unfiled(claimed, age, own) =>
      _ = file.outline.add(none, "", kind_of(:item(claimed, age, own, none)))
    :set_recovery(choice, recovery) => {
      levels = file.outline.entries.filter(entry => entry.kind is :level(_))
      level = levels[choice % levels.size]
      expect file.outline.revise(level.id, "", :level(Terms { ..level.terms(), recovery }))
    }
    :replace(choice, percent_spent) => {
      items = file.outline.items()
      item = items.get(choice % max(items.size, 1)) else return
      :item(loss) = item.kind else return
      replaced_for = percent_spent.map(
        it => Amount.of(Dollars.units(item.claimed() * it / 100)) else loss.claimed
      )
      expect file.outline.revise(item.id, "", :item(Loss { ..loss, replaced_for }))
    }
    :set_payment(choice, percent) => {
      items = file.outline.items()
      item = items.get(choice % max(items.size, 1)) else return
      amount = percent.map(it => Dollars.units(item.claimed() * min(it, 100) / 100))
      set_by_hand(edit file, item.id, amount, reason: "Agreed for <{item.id}>")
    }
    :revise(entry, drawn) => _ = file.outline.revise(pick(file, entry), "", kind_of(drawn))
    :move(entry, holder, before) =>
      _ = file.move(pick(file, entry), holder.map(it => pick(file, it)), pick(file, before))
    :remove(entry) => _ = file.remove(pick(file, entry))
  }
}

fn built(edits: [Edit], order: Order) -> ClaimFile {
  terms = Terms { limit: 90, deductible: 1.01, yearly_depreciation: 7 }
  var file = ClaimFile { ..ClaimFile(Outline("Policy", terms)), order }
  for change in edits { make(edit file, change) }
  file
}

fn paid_under(outline: Outline, lines: [Line], scope: Id) -> Int {
  lines.filter(line => is_under(outline, line.item, scope)).sum(line => line.payment)
}

fn fits(outline: Outline, lines: [Line], scope: Id, limit: Amount?) -> Bool {
  most = limit else return true
  now = paid_under(outline, lines, scope)
  now == 0 or now + earlier_under(outline, scope) <= most.units
}

test "a claim that's built at random keeps every rule" (edits: List<Edit>, order: Order) {
  file = built(edits, order)
  lines = file.settled().lines
  expect file.arranged().sorted_by(entry => entry.id) == file.outline.entries
  for level in file.outline.entries {
    expect fits(file.outline, lines, level.id, level.terms().limit)
    for line in lines.filter(line => is_under(file.outline, line.item, level.id)) {
      expect fits(file.outline, lines, line.item.id, level.terms().item_cap)
    }
  }

  shares =
    lines.flat_map(line => line.reductions).filter(it => it.pass.step.is_deductible_of(policy_id))
  taken = shares.sum(it => it.amount)
  deductible = file.outline.entries[0].terms().deductible.units
  others = lines.filter(line => not has_set_payment(file.outline, line.item.id))
  expect taken == deductible or (taken < deductible and others.all(line => line.payment == 0))
  expect lines.all(line => line.item.is_filed() or line.payment == 0)
}

fn cause_of(step: Step) -> Cause {
  match step.rule {
    :unfiled => :unfiled
    :adjustment(_) => :adjustment
    :depreciation(_, _, _) => :depreciation
    :deductible(_) => :deductible(step.scope)
    :item_cap(_, level) => :cap(level)
    :limit(_) => :limit(step.scope)
  }
}

fn outcomes(file: ClaimFile) -> Map<Id, Outcome> {
  Map.of(file.settled().lines, line => {
    losses: List<(Cause, Int)> = line.reductions.map(it => (cause_of(it.pass.step), it.amount))
    (line.item.id, Outcome { payment: line.payment, losses })
  })
}

test "every payment and reduction matches the model's, to the cent" (
  edits: List<Edit>,
  order: Order,
) {
  file = built(edits, order)
  expect outcomes(file) == modeled_outcomes(file.outline, order)
}

test "the sample matches the model in every order" (order: Order) {
  file = ClaimFile { ..sample.burglary(), order }
  expect outcomes(file) == modeled_outcomes(file.outline, order)
}

test "the sample matches the model with some levels recoverable and its items replaced" (
  order: Order,
  settings: List<(Pick, Recovery?)>,
  percents_spent: List<u8?>,
) {
  var file = ClaimFile { ..sample.burglary(), order }
  make(edit file, :set_recovery(0, Recovery.recoverable))
  for (level, recovery) in settings { make(edit file, :set_recovery(level, recovery)) }
  for at, percent in percents_spent { make(edit file, :replace(u8(at % 40), percent)) }
  expect outcomes(file) == modeled_outcomes(file.outline, order)
}

test "the sample matches the model with some payments set by hand" (
  order: Order,
  percents: List<(u8, u8)>,
) {
  var file = ClaimFile { ..sample.burglary(), order }
  for (item, percent) in percents { make(edit file, :set_payment(item, percent)) }
  expect outcomes(file) == modeled_outcomes(file.outline, order)
}

fn modeled_total(file: ClaimFile) -> Int {
  modeled_outcomes(file.outline, file.order).values().sum(outcome => outcome.payment)
}

test "what's still recoverable is what the model gains by replacing each item that awaits it" (
  edits: List<Edit>,
  order: Order,
  recovery: Recovery,
) {
  file = built(edits + [Edit.set_recovery(0, recovery)], order)
  var replaced = copy file
  for item in file.outline.items() {
    if item.kind is :item(loss)
        and loss.replaced_for is none
        and is_recoverable(file.outline, item) {
      replace_item(edit replaced, item.id, loss.claimed)
    }
  }

  pays = modeled_total(file)
  expect (file.still_recoverable(pays) else 0) == max(modeled_total(replaced) - pays, 0)
}

test "the statement has every item, and its account of the whole claim adds up" (
  edits: List<Edit>,
  order: Order,
) {
  file = built(edits, order)
  drafted = statement.draft(file, file.settled())
  whole = drafted.overall
  expect whole.paid + whole.differences.sum(it => it.amount) == whole.claimed
  items = drafted.sections.flat_map(section => section.items)
  expect items.size == file.outline.items().size and items.sum(item => item.paid) == whole.paid
}

test "the statement's text has each filed item's set payment and reason, and no other" (
  edits: List<Edit>,
  percents: List<(u8, u8?)>,
  order: Order,
) {
  file = built(edits + percents.map(((item, percent)) => Edit.set_payment(item, percent)), order)
  drafted = statement.draft(file, file.settled())
  text = drafted.as_text()
  var count = 0
  for item in file.outline.items() {
    if item.is_filed() and item.kind is :item(loss) and loss.set_payment is some(set) {
      reason = loss.reason.map(it => " Reason: {it}") else ""
      expect text.contains("Its payment was set by hand at {dollars(set.units)}.{reason}\n")
      count += 1
    }
  }

  accounts = drafted.sections.flat_map(section => section.items)
  said = accounts.flat_map(item => item.differences.map(it => it.reason) + [item.note else ""])
  expect said.count(words => words.contains("Its payment was set by hand")) == count
}

test "the next claim counts all that this one paid" (edits: List<Edit>, order: Order) {
  file = built(edits, order)
  lines = file.settled().lines
  next = next_claim(file).outline
  for level in file.outline.entries.filter(entry => entry.kind is :level(_)) {
    expect earlier_under(next, level.id)
      == earlier_under(file.outline, level.id) + paid_under(file.outline, lines, level.id)
  }
}

test "the next claim names all that has been paid for each item with a cap" (
  edits: List<Edit>,
  order: Order,
) {
  var file = built(edits, order)
  for entry in copy file.outline.entries {
    expect file.outline.revise(entry.id, "<{entry.id}>", entry.kind)
  }

  next = next_claim(file).outline
  capped = file.outline.entries.filter(level => level.terms().item_cap is not none)
  for line in file.settled().lines {
    if not capped.any(level => is_under(file.outline, line.item, level.id)) { continue }
    named = next.entries.filter(entry => entry.name.contains(line.item.name))
    expect named.all(payment => payment.holder() == line.item.holder())
    expect named.sum(payment => earlier_under(next, payment.id))
      == earlier_under(file.outline, line.item.id) + line.payment
  }
}

test "filing items at once is the same as moving them one at a time" (
  edits: List<Edit>,
  choices: List<u8>,
  choice_of_level: Pick,
) {
  var file = built(edits + [Edit.add_unfiled(1, 0, none)], usual_order)
  (items, levels) = (file.outline.items(), file.outline.entries.filter(it => it.kind is :level(_)))
  level = levels[choice_of_level % levels.size].id
  var ticked = List<Id>(), by_hand = copy file
  for id in choices.map(choice => items[choice % items.size].id) {
    if not ticked.has(id) { ticked.push(id) }
  }

  for id in ticked { expect by_hand.move(id, level) }
  expect file.file_all(ticked, level)
  expect file.outline == by_hand.outline and file.arranged() == by_hand.arranged()

  // What a removed level held keeps its order only if the arrangement behind it is the same too.
  expect file.remove(level) == by_hand.remove(level) and file.arranged() == by_hand.arranged()
}

// The next claim, as the outline's own edits would make it one at a time.
fn next_claim_by_hand(file: ClaimFile) -> ClaimFile {
  var next = ClaimFile { ..file, heading: Heading { claimant: file.heading.claimant } }
  for item in file.outline.items() {
    for payment in file.outline.entries.filter(entry => entry.holder() == item.id) {
      expect next.outline.revise(payment.id, "{item.name}: {payment.name}", payment.kind)
    }

    expect next.remove(item.id)
  }

  all_lines = file.settled().lines
  capped = file.outline.entries.filter(level => level.terms().item_cap is not none)
  for level in file.outline.entries {
    lines = all_lines.filter(line => line.item.holder() == level.id)
    sums: List<(Text, Int)> = if capped.any(outer => level.is_within(outer.id)) {
      lines.map(line => ("{line.item.name}: Earlier claim", Int(line.payment)))
    } else {
      [("Earlier claim", lines.sum(line => line.payment))]
    }

    for (name, sum) in sums {
      for done in 0..sum by largest_amount.units {
        part = Dollars.units(min(sum - done, largest_amount.units))
        expect next.outline.add(level.id, name, :earlier_payment(part)) is not none
      }
    }
  }

  next
}

test "the next claim is what clearing and adding one entry at a time would give" (
  edits: List<Edit>,
  order: Order,
) {
  var file = built(edits, order)
  for entry in copy file.outline.entries {
    expect file.outline.revise(entry.id, "<{entry.id}>", entry.kind)
  }

  expect next_claim(file) == next_claim_by_hand(file)
}

// An amount is drawn near the gap between what's paid and what the policy pays, or near nothing.
type Offset = Int where -2 <= it <= 2

type Event =
  | change(Edit)
  | record(direction: Direction, halves_of_gap: Pick, offset: Offset)
  | remove_latest

test "edits and payments in any order keep the sums right, and every payment as it was" (
  edits: List<Edit>,
  events: List<Event>,
  order: Order,
) {
  set_time_limit(480s)
  var file = built(edits, order)

  // Each payment, what it added to the sum paid, and the statement just afterward.
  var recorded = List<(Payment, Int, Text)>()
  for event in events {
    match event {
      :change(change) => make(edit file, change)
      :record(direction, halves_of_gap, offset) => {
        gap = modeled_total(file) - recorded.sum(it => it.1)
        amount = gap.abs() * (halves_of_gap % 3) / 2 + offset
        sign = if direction == :payment { 1 } else { -1 }
        payment = Payment { ..payment_of(Dollars.units(amount)), direction }
        if 0 < amount <= sign * gap {
          file.record(payment)
          recorded.push((payment, sign * amount, statement.draft(file, file.settled()).as_text()))
        } else {
          expect file.record(payment) fails _
        }
      }
      :remove_latest => {
        file.ledger.remove_latest()
        _ = recorded.pop()
      }
    }

    balance = file.balance(file.settled())
    expect balance.paid_so_far == recorded.sum(it => it.1) and balance.paid_so_far >= 0
    expect balance.paid_so_far + balance.due - balance.overpaid == modeled_total(file)
  }

  expect file.ledger.payments == recorded.map(it => it.0)
  expect file.ledger.statements.map(kept => kept.as_text()) == recorded.map(it => it.2)
  expect json.try_decode<ClaimFile>(json.encode(file)) == file
}
