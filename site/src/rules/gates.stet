// A gate is one place where money was held back on its way up: adjustments or depreciation as a
// whole, or one level's deductible, cap or limit.
import ./entries { Id }
import ./money { Cents, round_dollars }
import ./outline { Outline }
import ./reasons { pass_reason, step_title }
import ./steps { Cause, Step }
import ./worksheet { Line, Pass }

part lemmas/gates

// `before` and `after` have an amount for each line.
pub data Gate { cause: Cause, title: Text, reason: Text, before: List<Cents>, after: List<Cents> }

pub fn Gate.taken(self) -> Cents {
  claim result == @narrowing()

  @before.sum() - @after.sum()
}

pub spec fn Gate.narrowing(self) -> Int { @before.sum() - @after.sum() }

pub spec fn narrowing_in(gates: [Gate], cause: Cause) -> Int {
  gates.sum(gate => if gate.cause == cause { gate.narrowing() } else { 0 })
}

type Clause = unfiled | adjustment | depreciation | deductible(Id) | item_cap(Id) | limit(Id)

// The gates in the order that they were passed.
pub fn gates_of(outline: Outline, passes: [Pass], lines: [Line]) -> List<Gate> {
  proved require every line in lines { line.loses_only_to(passes) }

  // The gates of each cause hold back just what the items lost to it. Not being filed has no gate.
  claim every cause: Cause {
    narrowing_in(result, cause)
      == (if cause == :unfiled { 0 } else { lines.sum(line => line.lost_in(cause)) })
  }

  groups = by_clause(passes)
  var gates = List<Gate>()
  var before = lines.map(line => line.item.claimed())
  spec var passed: List<Clause> = []
  for clause, group in groups {
    invariant every other: Clause {
      passed.has(other) == (other != :unfiled and groups.has(other) and not _rest.has(other))
    }

    invariant every cause: Cause {
      narrowing_in(gates, cause) == lost_to_any(lines, passed, cause)
    }

    if clause == :unfiled { continue }
    step = group[0].step
    after = amounts_after(before, lines, clause)
    proof passing_one_more(lines, passed, step)
    spec passed = passed + [clause]
    gates.push(Gate {
      cause: step.rule.cause(),
      title: step_title(outline, step),
      reason: group_reason(group),
      before,
      after,
    })

    before = after
  }

  proof passing_all(lines, passed)
  gates
}

// The passes that took anything, in a group for each clause of the policy. A set payment counts
// even if it's all that was claimed.
fn by_clause(passes: [Pass]) -> Map<Clause, List<Pass>> {
  claim every pass in passes { pass.taken == 0 or result.has(clause_of(pass.step)) }
  claim every clause, group in result { group.all(pass => clause_of(pass.step) == clause) }

  var groups = Map<Clause, List<Pass>>()
  for pass in passes {
    if pass.taken > 0 or pass.step.rule is :adjustment(_) {
      groups.get_or_insert(clause_of(pass.step), []).push(pass)
    }
  }

  groups
}

fn amounts_after(before: [Cents], lines: [Line], clause: Clause) -> List<Cents> {
  proved require before.size == lines.size
  claim result.size == lines.size
  claim before.sum() - result.sum() == lines.sum(line => share_under(line, clause))

  var after = List<Cents>()
  for at, line in lines {
    invariant before[..at].sum() - after.sum() == lines[..at].sum(done => share_under(done, clause))

    after.push(before[at] - lost_to(line, clause))
  }

  after
}

fn clause_of(step: Step) -> Clause {
  match step.rule {
    :unfiled => :unfiled
    :adjustment(_) => :adjustment
    :depreciation(_, _, _) => :depreciation
    :deductible(_) => :deductible(step.scope)
    :item_cap(_, level) => :item_cap(level)
    :limit(_) => :limit(step.scope)
  }
}

fn lost_to(line: Line, clause: Clause) -> Cents {
  line.reductions.sum(it => if clause_of(it.pass.step) == clause { it.amount } else { 0 })
}

fn group_reason(group: [Pass]) -> Text {
  items = group.size.with_noun("item", "items")
  match group[0].step.rule {
    :adjustment(_) => "Payment was set by hand for {items}."
    :depreciation(_, _, _) => "Taken from {items}, for age and wear."
    :item_cap(ceiling, _) => {
      ending = if group.any(has_earlier_payment) { ", counting earlier payments" } else { "" }
      "{items} went over the {round_dollars(ceiling.amount)} cap{ending}."
    }
    else => pass_reason(group[0])
  }
}

fn has_earlier_payment(pass: Pass) -> Bool {
  pass.step.rule is :item_cap(ceiling, _) and ceiling.paid_earlier > 0
}
