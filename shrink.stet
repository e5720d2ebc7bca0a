// Simplifies a goal, given what's known of a valid record. On the records where that's true, each
// function's result passes exactly when its goal does.

import ./guard { Guard, all_of }
import ./solver { Case, Solver }

// Settles the goal if it can, and otherwise drops the parts that make no difference.
pub fn pruned(goal: Guard, known: Guard, steps: Size) -> Guard {
  var solver = Solver(steps)
  valid = solver.case_of(known)
  prune(goal, valid, edit solver)
}

fn prune(goal: Guard, valid: Case, edit solver: Solver) -> Guard {
  simpler = valid.facts.simplify(goal, edit solver.effort)
  if solver.rules_out(valid, simpler.negated()) { return Guard.constant(true) }
  if solver.rules_out(valid, simpler) { return Guard.constant(false) }
  var clauses = simpler.clauses(), at: Size = 0
  while at < clauses.size and clauses.size > 1 and not solver.effort.is_spent() {
    var only_this_fails = clauses
    only_this_fails[at] = clauses[at].negated()
    if solver.rules_out(valid, all_of(only_this_fails)) { _ = clauses.remove(at) } else { at += 1 }
  }

  all_of(clauses)
}
