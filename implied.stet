// Drops the clauses of a goal that always pass, where there are too many to weigh together.

import ./assumptions { Assumptions }
import ./clusters { Cluster }
import ./effort { Limits }
import ./guard { Guard, all_hold, all_of, any_mentions }
import ./nesting { with_nesting }
import ./pieces { is_wide }
import ./solver { Solver }
import ./value { Record }

// Tries each of a large cluster's clauses by itself, with just what's assumed near its fields. Only
// the tries that fail use up steps, so any number of clauses can be dropped.
pub fn without_implied(
  cluster: Cluster,
  assumptions: Assumptions,
  tried: Assumptions,
  limits: Limits,
) -> Guard {
  claim every record: Record {
    if assumptions.hold_in(record) { result.holds_in(record) == cluster.goal.holds_in(record) }
  }

  claim every name: Text {
    if result.mentions(name) { cluster.goal.mentions(name) }
  }

  if not is_wide(cluster.goal) and cluster.assumed.size < limits.clauses { return cluster.goal }
  clauses = cluster.goal.clauses()
  var kept = List<Guard>(), steps = limits.steps
  for done, clause in clauses {
    invariant every record: Record {
      if assumptions.hold_in(record) { all_hold(kept, record) == all_hold(clauses[..done], record) }
    }

    invariant every name: Text {
      if any_mentions(kept, name) { any_mentions(clauses, name) }
    }

    if steps > 0 and news_about(clause, assumptions.in_pieces(), tried, limits) is some(known) {
      var solver = Solver(steps)
      valid = solver.case_of(with_nesting(known, clause, steps))
      if solver.rules_out(valid, clause.negated()) { continue }
      steps = solver.effort.steps_left
    }

    kept.push(clause)
  }

  all_of(kept)
}

// What's assumed near a clause's fields. Returns none if that's no more than it was first pruned
// by, which is the one clause that it came from, and what `tried` says of each field.
fn news_about(clause: Guard, pieces: Assumptions, tried: Assumptions, limits: Limits) -> Guard? {
  claim every record: Record {
    if result is some(known) and pieces.hold_in(record) { known.holds_in(record) }
  }

  fields = clause.paths()
  linked = pieces.linked_to(fields, limits.clauses)
  own = pieces.about_each(fields, limits.clauses)
  is_news = (linked is :all(parts) and parts.size > 1) or not tried.has_all_of(own)
  if is_news { all_of([linked, own]) } else { none }
}
