// A record's constraints, prepared so that many updates can be checked against them.

import ./constraint { Constraint }
import ./guard { Guard, all_of }
import ./plan { Plan, Problem, Risk, Verdict, plan_of }
import ./rewind { fits_guard, rewind }
import ./translate { translate }
import ./update { Update }
import ./value { Record }

pub type Schema {
  pub readonly constraints: List<Constraint>,

  // Each constraint's guard, and for each field, the positions of the guards that look at it.
  guards: List<Guard>,
  users: Map<Text, List<Size>>,
}

pub fn Schema.new(take constraints: List<Constraint>) -> Schema {
  guards = constraints.map(constraint => translate(constraint.condition))
  var users = Map<Text, List<Size>>()
  for at, guard in guards {
    for field in guard.fields() { users.get_or_insert(field, []).push(at) }
  }

  Schema { constraints, guards, users }
}

// The names of the constraints that a whole record breaks. It's valid if there are none.
pub fn Schema.broken_by(self, record: Record) -> List<Text> {
  @constraints.filter_map(each => if each.condition.holds(record) { none } else { each.name })
}

// Works out what has to be read to validate an update, assuming that the stored record is valid.
pub fn Schema.plan(self, update: Update) -> Plan {
  risks = @risks_of(update, @touched_by(update))
  plan_of(all_of(risks.map(risk => risk.guard)), risks)
}

// The positions of the constraints that look at a changed field, in order.
fn Schema.touched_by(self, update: Update) -> List<Size> {
  var touched = Set<Size>()
  for field, _ in update.changes {
    if @users.get(field) is some(positions) { touched.extend(positions) }
  }

  touched.keys().sorted()
}

fn Schema.risks_of(self, update: Update, touched: [Size]) -> List<Risk> {
  var risks = List<Risk>()
  for field, change in update.changes {
    risks.push(Risk { problem: :wrong_kind(field), guard: fits_guard(field, change) })
  }

  for at in touched {
    for clause in @guards[at].clauses() {
      before = rewind(clause, update)
      if before != clause {
        risks.push(Risk { problem: :broken(@constraints[at].name), guard: before })
      }
    }
  }

  risks.retain(risk => not risk.guard.is_always())
  risks
}
