// A worksheet starts with every item paid in full, and records what each step takes from which
// item.
import ./entries { Entry, Id }
import ./money { Cents }
import ./sharing { share }
import ./steps { Cause, Step }

part lemmas/worksheet

// A step that has been applied, with the total that reached it and the total that it held back.
// `number` counts the passes before it, and `set_by_hand` is the set payments' part of `reaching`.
pub data Pass { number: Size, step: Step, reaching: Cents, set_by_hand: Cents, taken: Cents }
  where set_by_hand <= reaching and taken <= reaching

// What the items with a set payment brought to a pass, or else what the others did.
pub fn Pass.brought_by(self, is_set: Bool) -> Int {
  if is_set { @set_by_hand } else { @reaching - @set_by_hand }
}

// The others bear all that they can, and only the rest comes off the set payments.
pub fn Pass.taken_from(self, is_set: Bool) -> Int {
  from_others = min(@taken, @brought_by(false))
  if is_set { @taken - from_others } else { from_others }
}

// One item's share of what a pass took, and what the item stood at just before.
pub data Reduction { pass: Pass, before: Cents, amount: Cents }

pub type Line {
  pub readonly item: Entry,
  pub readonly payment: Cents,
  pub readonly reductions: List<Reduction>,
}
  // Each item's payment and reductions add up to its claimed amount, to the cent.
  claim @payment + @reductions.sum(reduction => reduction.amount) == @item.claimed()

pub fn Line.payment_within(self, scope: Id) -> Cents {
  if @item.is_within(scope) { @payment } else { 0 }
}

pub spec fn paid_within(lines: [Line], scope: Id) -> Int {
  lines.sum(line => line.payment_within(scope))
}

spec fn Line.payment_reaching(self, step: Step) -> Cents {
  if step.reaches(@item) { @payment } else { 0 }
}

fn Line.payment_among(self, is_set: Bool, step: Step) -> Cents {
  if step.reaches(@item) and @item.is_set_by_hand() == is_set { @payment } else { 0 }
}

spec fn total_reaching(lines: [Line], step: Step) -> Int {
  lines.sum(line => line.payment_reaching(step))
}

pub spec fn Line.share_of_deductible(self, level: Id) -> Int {
  @reductions.sum(it => if it.pass.step.is_deductible_of(level) { it.amount } else { 0 })
}

// All that the items have given up toward one level's deductible.
pub spec fn deducted(lines: [Line], level: Id) -> Int {
  lines.sum(line => line.share_of_deductible(level))
}

pub spec fn Pass.taken_as_deductible(self, level: Id) -> Int {
  if @step.is_deductible_of(level) { @taken } else { 0 }
}

pub spec fn Reduction.amount_in(self, cause: Cause) -> Int {
  if @pass.step.rule.cause() == cause { @amount } else { 0 }
}

pub spec fn Line.lost_in(self, cause: Cause) -> Int { @reductions.sum(it => it.amount_in(cause)) }

pub spec fn Line.share_of(self, pass: Pass) -> Int {
  @reductions.sum(it => if it.pass.number == pass.number { it.amount } else { 0 })
}

// What an item brings to a pass: all that the earlier ones left it, if this one reaches it.
pub spec fn Line.brought_to(self, pass: Pass) -> Int {
  if not pass.step.reaches(@item) { return 0 }
  @item.claimed() - @reductions.sum(it => if it.pass.number < pass.number { it.amount } else { 0 })
}

// An item's share of a pass is less than a cent from its exact proportion, among the set payments
// if it has one, and else among the others.
pub spec fn Line.bears_its_part(self, pass: Pass) -> Bool {
  is_fair_part(pass, @item.is_set_by_hand(), @brought_to(pass), @share_of(pass))
}

spec fn is_fair_part(pass: Pass, is_set: Bool, brought: Int, part: Int) -> Bool {
  whole = pass.brought_by(is_set)
  error = pass.taken_from(is_set) * brought - part * whole
  0 <= part <= min(brought, pass.taken_from(is_set)) and (error == 0 or -whole < error < whole)
}

pub spec fn is_shared_fairly(pass: Pass, lines: [Line]) -> Bool {
  pass.reaching == lines.sum(line => line.brought_to(pass))
    and pass.set_by_hand
      == lines.sum(line => if line.item.is_set_by_hand() { line.brought_to(pass) } else { 0 })
    and pass.taken == lines.sum(line => line.share_of(pass))
    and every line in lines { line.bears_its_part(pass) }
}

// Each of an item's reductions is its whole share of one of these passes.
pub spec fn Line.loses_only_to(self, passes: [Pass]) -> Bool {
  every it in @reductions {
    passes.get(it.pass.number) == it.pass
      and it.pass.step.reaches(@item)
      and 0 < it.amount <= it.pass.taken_from(@item.is_set_by_hand())
      and it.amount == @share_of(it.pass)
      and it.before == @brought_to(it.pass)
  }
}

pub type Worksheet { pub readonly lines: List<Line>, pub readonly passes: List<Pass> }
  // Each pass took just what its rule asks for.
  claim every pass in @passes { pass.taken == pass.step.rule.held_back(pass.reaching) }
  // It was reached by all that the earlier passes left of its items, and shared in proportion.
  claim every number, pass in @passes { pass.number == number and is_shared_fairly(pass, @lines) }
  // Nothing else is held back.
  claim every line in @lines { line.loses_only_to(@passes) }
  // Once a cap or a limit has been applied, the payments under it stay within it.
  claim every pass in @passes {
    if pass.step.rule.room() is some(room) { paid_within(@lines, pass.step.scope) <= room }
  }
  // The items' shares of a deductible add up to what was taken for it.
  claim every level: Id {
    deducted(@lines, level) == @passes.sum(pass => pass.taken_as_deductible(level))
  }

pub fn Worksheet.new(items: [Entry]) -> Worksheet {
  claim result.passes.is_empty() and result.lines.map(line => line.item) == items
  claim every line in result.lines { line.payment == line.item.claimed() }

  lines = items.map(item => Line { item, payment: item.claimed(), reductions: [] })
  Worksheet { lines, passes: [] }
}

pub spec fn names_each_once(entries: [Entry], lines: [Line]) -> Bool {
  entries.all_distinct(entry => entry.id)
    and lines.all_distinct(line => line.item.id)
    and every line in lines { entries.has(line.item) }
}

// The lines of those entries that are items, in the entries' order.
pub fn Worksheet.lines_for(self, entries: [Entry]) -> List<Line> {
  claim if names_each_once(entries, @lines) { is_permutation(result, @lines) }

  positions = Map.of(List.filled_by(@lines.size, at => at), at => (@lines[at].item.id, at))
  found = entries.filter_map(entry => positions.get(entry.id)).map(at => @lines[at])
  proof if names_each_once(entries, @lines) {
    prove every line in @lines { found.has(line) }
    prove found.all_distinct(line => line.item.id)
    same_lines_are_permutation(found, @lines)
  }

  found
}

pub fn Worksheet.apply(edit self, step: Step) {
  claim @passes.map(pass => pass.step) == (old @passes).map(pass => pass.step) + [step]
  claim @lines.map(line => line.item) == (old @lines).map(line => line.item)

  // The items that the step reaches lose what its rule asks for, and the others lose nothing.
  claim @passes.last() is some(last)
    and last.reaching == total_reaching(old @lines, step)
    and total_reaching(@lines, step) == last.reaching - last.taken
  claim every i, line in old @lines { step.reaches(line.item) or @lines[i].payment == line.payment }

  (others, set_by_hand) = amounts_reaching(@lines, step)
  reaching: Cents = others.sum() + set_by_hand
  pass = Pass {
    number: @passes.size,
    step,
    reaching,
    set_by_hand,
    taken: step.rule.held_back(reaching),
  }

  if pass.taken > 0 {
    shares = shares_of(pass, @lines, others)
    reduce_each(edit @lines, pass, shares)
    proof reducing_is_fair(old @lines, @lines, @passes, pass, shares)
  } else {
    proof taking_nothing_is_fair(@lines, @passes, pass)
  }

  @passes.push(pass)
}

// What each item without a set payment brings to a step, and what those with one bring in all. It
// takes one walk for both, since a large claim has thousands of steps.
fn amounts_reaching(lines: [Line], step: Step) -> (List<Cents>, Cents) {
  claim result.0 == lines.map(line => line.payment_among(false, step))
  claim result.1 == lines.sum(line => line.payment_among(true, step))

  var others = List.filled(lines.size, Cents(0)), set_by_hand: Cents = 0
  for at, line in lines {
    if not step.reaches(line.item) { continue }
    if line.item.is_set_by_hand() { set_by_hand += line.payment } else { others[at] = line.payment }
  }

  (others, set_by_hand)
}

fn shares_of(pass: Pass, lines: [Line], others: [Cents]) -> List<Int> {
  proved require is_measured_on(pass, lines) and 0 < pass.taken <= pass.reaching
  proved require others == lines.map(line => line.payment_among(false, pass.step))
  claim are_fair_shares(result, pass, lines)

  prove others.sum() == pass.brought_by(false)
  if pass.taken_from(true) == 0 { return share(pass.taken, others) }

  set = lines.map(line => line.payment_among(true, pass.step))
  prove set.sum() == pass.brought_by(true)
  cuts = share(pass.taken_from(true), set)
  List.filled_by(lines.size, at => others[at] + cuts[at])
}

fn reduce_each(edit lines: List<Line>, pass: Pass, amounts: [Int]) {
  proved require amounts.size == lines.size and amounts.sum() == pass.taken
  proved require every i, line in lines { 0 <= amounts[i] <= line.payment_reaching(pass.step) }
  claim lines.size == old lines.size
  claim every i, line in old lines { lines[i].item == line.item }
  claim every i, line in old lines { is_reduced(line, lines[i], pass, amounts[i]) }
  claim every i, line in old lines { lines[i].payment == line.payment - amounts[i] }
  claim total_reaching(lines, pass.step) == total_reaching(old lines, pass.step) - pass.taken
  claim every scope: Id { paid_within(lines, scope) <= paid_within(old lines, scope) }
  claim every level: Id {
    deducted(lines, level) == deducted(old lines, level) + pass.taken_as_deductible(level)
  }

  for at, amount in amounts {
    spec so_far = amounts[..at].sum()

    invariant lines.size == old lines.size
    invariant every i, line in old lines { lines[i].item == line.item }
    invariant every i, line in old lines {
      if i < at { is_reduced(line, lines[i], pass, amounts[i]) } else { lines[i] == line }
    }

    invariant every i, line in old lines {
      lines[i].payment == line.payment - (if i < at { amounts[i] } else { 0 })
    }

    invariant total_reaching(lines, pass.step) == total_reaching(old lines, pass.step) - so_far
    invariant every scope: Id { paid_within(lines, scope) <= paid_within(old lines, scope) }
    invariant every level: Id {
      deducted(lines, level)
        == deducted(old lines, level) + (if pass.step.is_deductible_of(level) { so_far } else { 0 })
    }

    lines[at].reduce(pass, amount)
  }
}

fn Line.reduce(edit self, pass: Pass, amount: Cents) {
  if amount == 0 { return }
  @reductions.push(Reduction { pass, before: @payment, amount })
  @payment -= amount
}
