// A gate is one place where money was held back on its way up: depreciation as a whole, or one
// level's deductible, cap or limit.
import ./entries { Id }
import ./money { Cents, round_dollars }
import ./order { Stage }
import ./outline { Outline }
import ./reasons { pass_reason, step_title }
import ./steps { Step }
import ./worksheet { Line, Pass }

// `before` and `after` have an amount for each line.
pub data Gate { stage: Stage, title: Text, reason: Text, before: List<Cents>, after: List<Cents> }

pub fn Gate.taken(self) -> Cents { @before.sum() - @after.sum() }

type Clause = unfiled | depreciation | deductible(Id) | item_cap(Id) | limit(Id)

// The gates in the order that they were passed.
pub fn gates_of(outline: Outline, passes: [Pass], lines: [Line]) -> List<Gate> {
  var groups = Map<Clause, List<Pass>>()
  for pass in passes {
    if pass.taken > 0 { groups.get_or_insert(clause_of(pass.step), []).push(pass) }
  }

  var gates = List<Gate>()
  var before = lines.map(line => line.item.claimed())
  for clause, group in groups {
    step = group[0].step
    stage = step.rule.stage() else continue
    after: List<Cents> = List.filled_by(lines.size, at => before[at] - lost_to(lines[at], clause))
    gates.push(Gate {
      stage,
      title: step_title(outline, step),
      reason: group_reason(group),
      before,
      after,
    })

    before = after
  }

  gates
}

fn clause_of(step: Step) -> Clause {
  match step.rule {
    :unfiled => :unfiled
    :depreciation(_, _) => :depreciation
    :deductible(_) => :deductible(step.scope)
    :item_cap(_, level) => :item_cap(level)
    :limit(_) => :limit(step.scope)
  }
}

fn lost_to(line: Line, clause: Clause) -> Cents {
  line.reductions.sum(it => if clause_of(it.pass.step) == clause { it.amount } else { 0 })
}

fn group_reason(group: [Pass]) -> Text {
  items = group.size.with_noun("item", "items")
  match group[0].step.rule {
    :depreciation(_, _) => "Taken from {items}, for age and wear."
    :item_cap(ceiling, _) => {
      ending = if group.any(has_earlier_payment) { ", counting earlier payments" } else { "" }
      "{items} went over the {round_dollars(ceiling.amount)} cap{ending}."
    }
    else => pass_reason(group[0])
  }
}

fn has_earlier_payment(pass: Pass) -> Bool {
  pass.step.rule is :item_cap(ceiling, _) and ceiling.paid_earlier > 0
}
