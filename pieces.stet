// Splits a clause about many fields into clauses about a few. The solver tries every mix of a
// clause's cases, so it would run out of effort on a dozen optional fields at once.

import ./guard { Guard, all_hold, all_of, any_mentions, any_of, is_so }
import ./value { Record }

// The solver is quick on any guard that weighs no more than this.
const small_weight = 16

pub fn is_wide(guard: Guard) -> Bool { guard.weight() > small_weight and guard.paths().size > 1 }

// Splits what's wide, as "if p, then a and b" is into "if p, then a" and "if p, then b", unless p
// weighs more than `max_premise`.
pub fn pieces_of(guards: [Guard], max_premise: Size) -> List<Guard> {
  claim every record: Record { all_hold(result, record) == all_hold(guards, record) }
  claim every name: Text {
    if any_mentions(result, name) { any_mentions(guards, name) }
  }

  var pieces = List<Guard>()
  for guard in guards {
    pieces.append(excused_pieces(Guard.constant(false), guard, max_premise))
  }

  pieces
}

// Clauses that all pass just where the excuse or the guard does.
fn excused_pieces(excuse: Guard, guard: Guard, max_premise: Size) -> List<Guard> {
  claim every record: Record {
    all_hold(result, record) == (excuse.holds_in(record) or guard.holds_in(record))
  }

  claim every name: Text {
    if any_mentions(result, name) { excuse.mentions(name) or guard.mentions(name) }
  }

  if guard is :all(parts) and is_wide(guard) {
    var checks = List<Guard>(), pieces = List<Guard>()
    for done, part in parts {
      invariant every record: Record {
        (all_hold(pieces, record) and (excuse.holds_in(record) or all_hold(checks, record)))
          == (excuse.holds_in(record) or all_hold(parts[..done], record))
      }

      invariant every name: Text {
        if any_mentions(checks, name) or any_mentions(pieces, name) {
          excuse.mentions(name) or guard.mentions(name)
        }
      }

      // allow(may-not-terminate): it walks down the guard.
      if part is :check(_) {
        checks.push(part)
      } else {
        pieces.append(excused_pieces(excuse, part, max_premise))
      }
    }

    return pieces + grouped(checks).map(group => excused(excuse, group))
  }

  if guard is :any(parts) {
    (bodies, premise) = bodies_among(parts)
    if excuse.weight() + premise.weight() <= max_premise and factored(bodies) is some(body) {
      return excused_pieces(excused(excuse, premise), body, max_premise)
    }
  }

  [excused(excuse, guard)]
}

fn excused(excuse: Guard, take guard: Guard) -> Guard { any_of([copy excuse, guard]) }

// Sorts alternatives into those that could be split, and any of the rest.
fn bodies_among(parts: [Guard]) -> (List<Guard>, Guard) {
  claim every record: Record {
    (any part in parts { part.holds_in(record) })
      == (result.1.holds_in(record) or any body in result.0 { body.holds_in(record) })
  }

  claim every name: Text {
    if any_mentions(result.0, name) or result.1.mentions(name) { any_mentions(parts, name) }
  }

  var bodies = List<Guard>(), rest = List<Guard>()
  for done, part in parts {
    invariant every each: Guard {
      parts[..done].has(each) == (bodies.has(each) or rest.has(each))
    }

    if part is :all(_) and is_wide(part) { bodies.push(part) } else { rest.push(part) }
  }

  (bodies, any_of(rest))
}

// Passes where any of the alternatives does, and has what they all ask for as clauses of its own.
// Returns none if they have nothing in common.
fn factored(alternatives: [Guard]) -> Guard? {
  claim every record: Record {
    if result is some(guard) {
      guard.holds_in(record) == any each in alternatives { each.holds_in(record) }
    }
  }

  claim every name: Text {
    if result is some(guard) and guard.mentions(name) { any_mentions(alternatives, name) }
  }

  if alternatives.size < 2 { return try alternatives.first() }
  var common = Set.of(alternatives[0].clauses())
  for done, each in alternatives {
    invariant every record: Record {
      if any other in alternatives[..done] { other.holds_in(record) } {
        every clause in common { clause.holds_in(record) }
      }
    }

    invariant every name: Text {
      every clause in common {
        if clause.mentions(name) { any_mentions(alternatives, name) }
      }
    }

    common = common.intersection(Set.of(each.clauses()))
  }

  if common.is_empty() { return none }
  all_of([all_in(common), any_of(alternatives.map(each => apart_from(common, each)))])
}

fn apart_from(known: Set<Guard>, guard: Guard) -> Guard {
  claim every record: Record {
    if every clause in known { clause.holds_in(record) } {
      result.holds_in(record) == guard.holds_in(record)
    }
  }

  claim every name: Text {
    if result.mentions(name) { guard.mentions(name) }
  }

  all_of(guard.clauses().filter(clause => not known.has(clause)))
}

// Gathers the checks that look at the same fields. A sum counts an absent field as 0, so the
// checks of its fields' kinds go with it.
fn grouped(checks: [Guard]) -> List<Guard> {
  claim every record: Record { all_hold(result, record) == all_hold(checks, record) }
  claim every name: Text {
    if any_mentions(result, name) { any_mentions(checks, name) }
  }

  given = Set.of(checks)
  sums_first = checks.sorted_by(check => check is not :check(:not_negative(_)))
  var groups = Map<List<Text>, Set<Guard>>(), placed = Set<Guard>()
  for done, check in sums_first {
    invariant every _, group in groups {
      every each in group { checks.has(each) }
    }

    invariant every each in placed {
      any _, group in groups { group.has(each) }
    }

    invariant every each in sums_first[..done] { placed.has(each) }

    if placed.has(check) { continue }
    together = kinds_counted_by(check).filter(kind => given.has(kind)) + [check]
    groups.get_or_insert(check.paths(), Set()).extend(together)
    placed.extend(together)
  }

  prove every check in checks { placed.has(check) }
  groups.map((_, group) => all_in(group))
}

fn all_in(guards: Set<Guard>) -> Guard {
  claim every record: Record {
    result.holds_in(record) == every guard in guards { guard.holds_in(record) }
  }

  claim every name: Text {
    if result.mentions(name) {
      any guard in guards { guard.mentions(name) }
    }
  }

  all_of(guards.keys())
}

fn kinds_counted_by(check: Guard) -> List<Guard> {
  :check(:not_negative(sum)) = check else return []
  sum.terms.filter_map(term => is_so(term.field, :kind(try term.measure.kind)))
}
