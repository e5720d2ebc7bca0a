// Shortens a guard's sums by the equations that a valid record meets, so that a stored total stands
// in for its parts. The search in shrink.stet finds that too, but only for a few dozen parts.

import big
import ./effort { Effort }
import ./guard { Guard, all_of, any_of, not_negative }
import ./sum { Sum }
import ./value { Record }

// Uses each equation that leaves fewer fields to read, all of them among the choices.
pub fn with_totals(goal: Guard, known: Guard, choices: [Text], steps: Size) -> Guard {
  claim every record: Record {
    if known.holds_in(record) { result.holds_in(record) == goal.holds_in(record) }
  }

  claim every name: Text {
    if result.mentions(name) { goal.mentions(name) or choices.has(name) }
  }

  zeros = zeros_in(known)
  if zeros.is_empty() { return goal }
  allowed = Set.of(choices)
  var best = goal, effort = Effort(steps)
  for zero in zeros {
    if effort.is_spent() { break }
    shorter = shortened(best, zero, edit effort)
    fields = shorter.paths()
    if fields.size < best.paths().size and fields.all(field => allowed.has(field)) {
      best = shorter
    }
  }

  best
}

// The sums that are 0 wherever the guard passes, since it bounds them from both sides.
fn zeros_in(known: Guard) -> List<Sum> {
  claim every record: Record {
    if known.holds_in(record) {
      every zero in result { zero.value_in(record) == 0 }
    }
  }

  :all(clauses) = known else return []
  var bounds = Set<Sum>(), zeros = List<Sum>()
  for clause in clauses {
    invariant every record: Record {
      if known.holds_in(record) {
        (every bound in bounds { bound.value_in(record) >= 0 })
          and every zero in zeros { zero.value_in(record) == 0 }
      }
    }

    :check(:not_negative(sum)) = clause else continue
    if sum.terms.size < 2 { continue }
    if bounds.has(sum.negated()) { zeros.push(sum) }
    bounds.add(sum)
  }

  zeros
}

fn shortened(guard: Guard, zero: Sum, edit effort: Effort) -> Guard {
  claim every record: Record {
    if zero.value_in(record) == 0 { result.holds_in(record) == guard.holds_in(record) }
  }

  match guard {
    :all(parts) => all_of(shorten_each(parts, zero, edit effort))
    :any(parts) => any_of(shorten_each(parts, zero, edit effort))
    :check(:not_negative(sum)) if not effort.is_spent() => {
      effort.spend(sum.terms.size)
      effort.spend(zero.terms.size)
      not_negative(shorter_sum(sum, zero))
    }
    :check(_) => guard
  }
}

fn shorten_each(guards: [Guard], zero: Sum, edit effort: Effort) -> List<Guard> {
  claim result.size == guards.size
  claim every record: Record {
    if zero.value_in(record) == 0 {
      every at, guard in guards { result[at].holds_in(record) == guard.holds_in(record) }
    }
  }

  var shorter = List<Guard>()
  for guard in guards { shorter.push(shortened(guard, zero, edit effort)) }

  shorter
}

// Takes away the multiple of `zero` that cancels the most terms, if that leaves fewer.
fn shorter_sum(sum: Sum, zero: Sum) -> Sum {
  claim every record: Record {
    if zero.value_in(record) == 0 { result.value_in(record) == sum.value_in(record) }
  }

  factor = commonest_ratio(sum, zero) else return sum
  difference = Sum.of_all([sum, zero.scaled(factor.neg())])
  if difference.terms.size < sum.terms.size { difference } else { sum }
}

// The whole number that's most often the ratio of a term of one sum to its like in the other.
fn commonest_ratio(sum: Sum, other: Sum) -> big.Integer? {
  divisors = Map.of(other.terms, term => ((term.measure, term.field), term.times))
  var counts = Map<big.Integer, Int>()
  for term in sum.terms {
    divisor = divisors.get((term.measure, term.field)) else continue
    if term.times.div_rem_floor(divisor) is some(division) and division.remainder.is_zero() {
      counts.increment(division.quotient)
    }
  }

  (try counts.into_list().max_by(((_, count)) => count)).0
}
