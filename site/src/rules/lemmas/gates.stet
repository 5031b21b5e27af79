part of gates

spec fn share_under(line: Line, clause: Clause) -> Int {
  line.reductions.sum(it => if clause_of(it.pass.step) == clause { it.amount } else { 0 })
}

spec fn share_under_any(line: Line, clauses: [Clause], stage: Stage) -> Int {
  line.reductions.sum(it => if clauses.has(clause_of(it.pass.step)) {
    it.amount_in(stage)
  } else {
    0
  })
}

spec fn lost_to_any(lines: [Line], clauses: [Clause], stage: Stage) -> Int {
  lines.sum(line => share_under_any(line, clauses, stage))
}

proof fn passing_one_more(lines: [Line], passed: [Clause], step: Step) {
  spec clause = clause_of(step)

  require not passed.has(clause)

  claim every stage: Stage {
    lost_to_any(lines, passed + [clause], stage)
      == lost_to_any(lines, passed, stage)
        + (if step.rule.stage() == stage {
          lines.sum(line => share_under(line, clause))
        } else {
          0
        })
  } by {
    if step.rule.stage() == stage {
      prove every line in lines {
        share_under_any(line, passed + [clause], stage)
          == share_under_any(line, passed, stage) + share_under(line, clause)
      }
    } else {
      prove every line in lines {
        share_under_any(line, passed + [clause], stage) == share_under_any(line, passed, stage)
      }
    }
  }
}

proof fn passing_all(lines: [Line], passed: [Clause]) {
  require every line in lines {
    every it in line.reductions {
      it.pass.step.rule is :unfiled or passed.has(clause_of(it.pass.step))
    }
  }

  claim every stage: Stage {
    lost_to_any(lines, passed, stage) == lines.sum(line => line.lost_in(stage))
  } by {
    prove every line in lines { share_under_any(line, passed, stage) == line.lost_in(stage) }
  }
}
