part of worksheet

spec fn is_reduced(was: Line, now: Line, pass: Pass, amount: Int) -> Bool {
  if amount == 0 { return now == was }
  now.item == was.item
    and now.reductions.last() is some(last)
    and now.reductions == was.reductions + [last]
    and last.pass == pass
    and last.before == was.payment
    and last.amount == amount
}

spec fn is_measured_on(pass: Pass, lines: [Line]) -> Bool {
  pass.reaching == total_reaching(lines, pass.step)
    and pass.set_by_hand == lines.sum(line => line.payment_among(true, pass.step))
}

spec fn are_fair_shares(shares: [Int], pass: Pass, lines: [Line]) -> Bool {
  shares.size == lines.size and shares.sum() == pass.taken and every i, line in lines {
    is_fair_part(pass, line.item.is_set_by_hand(), line.payment_reaching(pass.step), shares[i])
  }
}

proof fn reducing_one(was: Line, now: Line, passes: [Pass], pass: Pass, amount: Int) {
  require was.loses_only_to(passes) and pass.number == passes.size
  require is_reduced(was, now, pass, amount)
  require 0 <= amount <= pass.taken_from(was.item.is_set_by_hand())
  require amount <= was.payment_reaching(pass.step)
  claim now.share_of(pass) == amount and now.brought_to(pass) == was.payment_reaching(pass.step)

  claim every earlier: Pass {
    if earlier.number < pass.number {
      now.share_of(earlier) == was.share_of(earlier)
        and now.brought_to(earlier) == was.brought_to(earlier)
    }
  }

  claim now.loses_only_to(passes + [pass])
}

proof fn reducing_is_fair(
  before: [Line],
  after: [Line],
  passes: [Pass],
  pass: Pass,
  shares: [Int],
) {
  require every number, earlier in passes {
    earlier.number == number and is_shared_fairly(earlier, before)
  }

  require every line in before { line.loses_only_to(passes) }
  require pass.number == passes.size and is_measured_on(pass, before)
  require after.size == before.size and are_fair_shares(shares, pass, before)
  require every i, line in before { is_reduced(line, after[i], pass, shares[i]) }
  claim every earlier in passes { is_shared_fairly(earlier, after) }
  claim is_shared_fairly(pass, after)
  claim every line in after { line.loses_only_to(passes + [pass]) }

  prove every i, line in before {
    after[i].share_of(pass) == shares[i]
      and after[i].brought_to(pass) == line.payment_reaching(pass.step)
      and after[i].loses_only_to(passes + [pass])
      and after[i].bears_its_part(pass)
  } by {
    reducing_one(line, after[i], passes, pass, shares[i])
  }

  prove every earlier in passes { is_shared_fairly(earlier, after) } by {
    prove every i, line in before {
      after[i].share_of(earlier) == line.share_of(earlier)
        and after[i].brought_to(earlier) == line.brought_to(earlier)
    } by {
      reducing_one(line, after[i], passes, pass, shares[i])
    }
  }
}

proof fn taking_nothing_is_fair(lines: [Line], passes: [Pass], pass: Pass) {
  require every line in lines { line.loses_only_to(passes) }
  require pass.number == passes.size and is_measured_on(pass, lines) and pass.taken == 0
  claim is_shared_fairly(pass, lines)
  claim every line in lines { line.loses_only_to(passes + [pass]) }

  prove every line in lines {
    line.share_of(pass) == 0
      and line.brought_to(pass) == line.payment_reaching(pass.step)
      and line.loses_only_to(passes + [pass])
  }
}

proof fn same_lines_are_permutation(a: [Line], b: [Line]) {
  require a.all_distinct(line => line.item.id) and b.all_distinct(line => line.item.id)
  require (every line in a { b.has(line) }) and (every line in b { a.has(line) })
  claim is_permutation(a, b)

  prove every line in a + b { a.count_of(line) == 1 and b.count_of(line) == 1 }
}
