// A record's constraints, prepared so that many updates can be checked against them.

import ./assumptions { Assumptions, positions_under, users_of }
import ./constraint { Constraint }
import ./guard { Guard, all_of }
import ./plan { Plan, Problem, Risk, Verdict, plan_of }
import ./rewind { fits_guard, rewind }
import ./shrink { pruned, with_fewest_fields }
import ./translate { translate }
import ./update { Update }
import ./value { Record }

// How hard a plan looks for fewer fields to read. Reaching a limit can cost reads, but it never
// changes a verdict.
pub data Limits {
  // The work that's allowed on each clause of a constraint, and on each cluster of related ones.
  steps: Size = 1_000_000,

  // How many clauses of other constraints are assumed at once. The nearest are chosen.
  clauses: Size = 100,
}

pub type Schema {
  pub readonly constraints: List<Constraint>,

  // Each constraint's guard, and for each field, the positions of the guards that look at it.
  guards: List<Guard>,
  users: Map<Text, List<Size>>,
  assumptions: Assumptions,
}

pub fn Schema.new(take constraints: List<Constraint>) -> Schema {
  guards = constraints.map(constraint => translate(constraint.condition))
  Schema { constraints, users: users_of(guards), assumptions: Assumptions(guards), guards }
}

// The names of the constraints that a whole record breaks. It's valid if there are none.
pub fn Schema.broken_by(self, record: Record) -> List<Text> {
  @constraints.filter_map(each => if each.condition.holds(record) { none } else { each.name })
}

// Works out what has to be read to validate an update, assuming that the stored record is valid.
pub fn Schema.plan(self, update: Update, limits: Limits = Limits {}) -> Plan {
  touched = @touched_by(update)
  nearby = Assumptions(touched.map(at => @guards[at]))
  risks = @risks_of(update, touched, nearby, limits)
  goal = all_of(risks.map(risk => risk.guard))

  // The touched constraints alone choose the fields. The rest can then only strike some off, so
  // they never cause a read, even by using up the effort.
  chosen = all_of(nearby.clusters(goal.clauses(), limits.clauses).map(each => {
    with_fewest_fields(each.goal, each.known, each.known.fields(), limits.steps)
  }))

  guard = all_of(@assumptions.clusters(chosen.clauses(), limits.clauses).map(each => {
    if nearby.include(each.known) { return each.goal }
    with_fewest_fields(each.goal, each.known, [], limits.steps)
  }))

  plan_of(guard, risks)
}

// The positions of the constraints that look at a changed field, in order.
fn Schema.touched_by(self, update: Update) -> List<Size> {
  var touched = Set<Size>()
  for field, _ in update.changes { touched.extend(positions_under(@users, field)) }
  touched.keys().sorted()
}

// Each way in which the update might be refused.
fn Schema.risks_of(
  self,
  update: Update,
  touched: [Size],
  nearby: Assumptions,
  limits: Limits,
) -> List<Risk> {
  var risks = List<Risk>()
  for field, change in update.changes {
    guard = pruned_alone(fits_guard(field, change), Guard.constant(true), nearby, limits)
    if not guard.is_always() { risks.push(Risk { problem: :wrong_kind(field), guard }) }
  }

  for at in touched {
    for clause in @guards[at].clauses() {
      guard = pruned_alone(rewind(clause, update), clause, nearby, limits)
      if not guard.is_always() {
        risks.push(Risk { problem: :broken(@constraints[at].name), guard })
      }
    }
  }

  risks
}

// Simplifies one goal by the clause that it came from, and by what's known of each of its fields.
fn pruned_alone(goal: Guard, source: Guard, nearby: Assumptions, limits: Limits) -> Guard {
  if goal == source or goal.is_always() { return Guard.constant(true) }
  pruned(goal, all_of([source, nearby.about_each(goal.fields(), limits.clauses)]), limits.steps)
}
