part of gates

spec fn share_under(line: Line, clause: Clause) -> Int {
  line.reductions.sum(it => if clause_of(it.pass.step) == clause { it.amount } else { 0 })
}

spec fn share_under_any(line: Line, clauses: [Clause], cause: Cause) -> Int {
  line.reductions.sum(it => if clauses.has(clause_of(it.pass.step)) {
    it.amount_in(cause)
  } else {
    0
  })
}

spec fn lost_to_any(lines: [Line], clauses: [Clause], cause: Cause) -> Int {
  lines.sum(line => share_under_any(line, clauses, cause))
}

proof fn passing_one_more(lines: [Line], passed: [Clause], step: Step) {
  spec clause = clause_of(step)

  require not passed.has(clause)

  claim every cause: Cause {
    lost_to_any(lines, passed + [clause], cause)
      == lost_to_any(lines, passed, cause)
        + (if step.rule.cause() == cause {
          lines.sum(line => share_under(line, clause))
        } else {
          0
        })
  } by {
    if step.rule.cause() == cause {
      prove every line in lines {
        share_under_any(line, passed + [clause], cause)
          == share_under_any(line, passed, cause) + share_under(line, clause)
      }
    } else {
      prove every line in lines {
        share_under_any(line, passed + [clause], cause) == share_under_any(line, passed, cause)
      }
    }
  }
}

proof fn passing_all(lines: [Line], passed: [Clause]) {
  require not passed.has(:unfiled)
  require every line in lines {
    every it in line.reductions {
      it.pass.step.rule is :unfiled or passed.has(clause_of(it.pass.step))
    }
  }

  claim every cause: Cause {
    lost_to_any(lines, passed, cause)
      == (if cause == :unfiled { 0 } else { lines.sum(line => line.lost_in(cause)) })
  }
}
