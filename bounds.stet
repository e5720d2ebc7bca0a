// Reasons about bounds, which are sums that are known not to be negative, by Fourier-Motzkin
// elimination.

import big
import ./effort { Effort }
import ./sum { Sum, Term, is_negative, total_of }
import ./value { Measure, Record }

// Returns true only if no record meets all the bounds. It can miss a conflict that depends on
// numbers being whole, and it stops looking when the effort is spent.
pub fn are_in_conflict(bounds: [Sum], edit effort: Effort) -> Bool {
  claim every record: Record {
    if result { not are_met(bounds, record) }
  }

  eliminate(bounds, Set(), edit effort).any(bound => is_impossible(bound))
}

// Returns what the bounds say about the fields that are kept. If the effort runs out, some of the
// result may be about other fields.
pub fn eliminate(bounds: [Sum], kept: Set<Text>, edit effort: Effort) -> List<Sum> {
  claim every record: Record {
    if are_met(bounds, record) { are_met(result, record) }
  }

  var left = List<Sum>()
  for bound in bounds { add_bound(edit left, bound, edit effort) }

  for (measure, field) in cheapest_first(bounds, kept) {
    if effort.is_spent() or left.any(bound => is_impossible(bound)) { break }
    left = without(left, measure, field, edit effort)
  }

  left
}

fn is_impossible(bound: Sum) -> Bool { bound.terms.is_empty() and is_negative(bound.constant) }

// Eliminating an unknown pairs each of its lower bounds with each of its upper ones.
fn cheapest_first(bounds: [Sum], kept: Set<Text>) -> List<(Measure, Text)> {
  var counts = Map<(Measure, Text), (Int, Int)>()
  for bound in bounds {
    for term in bound.terms {
      if kept.has(term.field) { continue }
      edit count = counts.get_or_insert((term.measure, term.field), (0, 0))
      if term.times.negative { count.0 += 1 } else { count.1 += 1 }
    }
  }

  counts.into_list()
    .sorted_by(((_, count)) => i128(count.0) * count.1)
    .map(((unknown, _)) => unknown)
}

// A bound on one side of an unknown, and how many times it has that unknown.
type Side { size: big.Nat, bound: Sum }

fn without(take bounds: List<Sum>, measure: Measure, field: Str, edit effort: Effort) -> List<Sum> {
  claim every record: Record {
    if are_met(old bounds, record) { are_met(result, record) }
  }

  var others = List<Sum>(), lower = List<Side>(), upper = List<Side>()
  for bound in take bounds {
    invariant every record: Record {
      if are_met(old bounds, record) {
        are_met(others, record)
          and (every side in lower { side.bound.value_in(record) >= 0 })
          and every side in upper { side.bound.value_in(record) >= 0 }
      }
    }

    effort.spend(bound.terms.size)
    match bound.terms.first_where(term => term.measure == measure and term.field == field) {
      none => others.push(bound)
      some(term) => {
        is_upper = term.times.negative
        side = Side { size: term.times.magnitude, bound }
        if is_upper { upper.push(side) } else { lower.push(side) }
      }
    }
  }

  for below in lower {
    for above in upper {
      if effort.is_spent() { return others }
      add_bound(edit others, cancelled(below, above), edit effort)
    }
  }

  others
}

fn cancelled(below: Side, above: Side) -> Sum {
  claim every record: Record {
    if below.bound.value_in(record) >= 0 and above.bound.value_in(record) >= 0 {
      result.value_in(record) >= 0
    }
  }

  Sum.of_all([
    below.bound.scaled(above.size.to_integer()),
    above.bound.scaled(below.size.to_integer()),
  ])
}

// Of two bounds that have the same terms, only the stronger is kept.
fn add_bound(edit bounds: List<Sum>, take given: Sum, edit effort: Effort) {
  claim every record: Record {
    if are_met(old bounds, record) and (old given).value_in(record) >= 0 { are_met(bounds, record) }
  }

  effort.spend(given.terms.size)
  effort.spend(bounds.size)
  if given.terms.is_empty() and not given.constant.negative { return }
  bound = tightened(given)
  match bounds.find_where(other => other.terms == bound.terms) {
    some(at) => if bound.constant.compare(bounds[at].constant) < 0 { bounds[at] = bound }
    none => bounds.push(bound)
  }
}

// Divides by the terms' common factor. Numbers are whole, so 2x - 1 >= 0 becomes x - 1 >= 0.
fn tightened(take bound: Sum) -> Sum {
  claim every record: Record {
    if (old bound).value_in(record) >= 0 { result.value_in(record) >= 0 }
  }

  var common = big.Nat.zero()
  for term in bound.terms {
    common = common.gcd(term.times.magnitude)
    if common.to_u64() == 1 { return bound }
  }

  divided(bound, common.to_integer()) else bound
}

// Returns none unless the divisor is positive and goes into each term exactly.
fn divided(bound: Sum, divisor: big.Integer) -> Sum? {
  claim every record: Record {
    if result is some(smaller) and bound.value_in(record) >= 0 { smaller.value_in(record) >= 0 }
  }

  if is_negative(divisor) { return none }
  var terms = List<Term>()
  for at, term in bound.terms {
    invariant every record: Record {
      total_of(terms, record) * divisor.value() == total_of(bound.terms[..at], record)
    }

    division = try term.times.div_rem_floor(divisor)
    if not division.remainder.is_zero() { return none }
    terms.push(Term { ..term, times: division.quotient })
  }

  Sum { terms, constant: (try bound.constant.div_rem_floor(divisor)).quotient }
}

pub spec fn are_met(bounds: [Sum], record: Record) -> Bool {
  every bound in bounds { bound.value_in(record) >= 0 }
}
