import ./money { Cents }

// Splits an amount in proportion to some weights. Each share is rounded down, and the odd cents go
// to those that lost the most by that. Of two that lost the same, the first in the list gets one.
pub fn share(amount: Cents, weights: [Cents]) -> List<Int> {
  require 0 < amount <= weights.sum()

  // No cent is lost or made up, and nothing gives up more than it has.
  claim result.size == weights.size and result.sum() == amount
  claim every i, weight in weights { 0 <= result[i] <= weight }

  // Every share is less than a cent from its exact proportion.
  claim every i, weight in weights {
    -weights.sum() < amount * weight - result[i] * weights.sum() < weights.sum()
  }

  // A long list has thousands of steps that reach just one item, so those take a shorter way.
  total = weights.sum()
  if weights.find_where(weight => weight == total) is some(only) {
    var undivided = List.filled(weights.size, 0)
    undivided[only] = amount
    return undivided
  }

  whole = i128(total)
  var shares = List<Int>(), shortfalls = List<i128>()
  for at, weight in weights {
    invariant shares.size == at and shortfalls.size == at
    invariant every i in 0..at { shortfalls[i] == amount * weights[i] - shares[i] * whole }
    invariant every i in 0..at { shares[i] >= 0 and 0 <= shortfalls[i] < whole }
    invariant shortfalls.sum() == amount * weights[..at].sum() - shares.sum() * whole

    exact = i128(amount) * i128(weight)
    shares.push(Int(exact / whole))
    shortfalls.push(exact % whole)
  }

  odd_cents = amount - shares.sum()
  for given in 0..odd_cents {
    invariant shares.size == weights.size and shortfalls.size == weights.size
    invariant every i, weight in weights { shortfalls[i] == amount * weight - shares[i] * whole }
    invariant every i in 0..weights.size { shares[i] >= 0 and -whole < shortfalls[i] < whole }
    invariant shares.sum() == amount - odd_cents + given
    invariant shortfalls.sum() == (odd_cents - given) * whole

    neediest = position_of_largest(shortfalls)
    prove shortfalls.sum() > 0
    prove shortfalls[neediest] > 0
    shares[neediest] += 1
    shortfalls[neediest] -= whole
  }

  prove every i, weight in weights { shares[i] <= weight } by {
    stays_within_weight(shares[i], weight, amount, whole)
  }

  shares
}

proof fn stays_within_weight(part: Int, weight: Int, amount: Int, whole: Int) {
  require 0 < amount <= whole and weight >= 0 and part * whole < amount * weight + whole
  claim part <= weight
}

fn position_of_largest(numbers: [i128]) -> Size {
  require numbers.size > 0
  claim result < numbers.size and every number in numbers { number <= numbers[result] }

  var largest: Size = 0
  for at, number in numbers {
    if number > numbers[largest] { largest = at }
  }

  largest
}
