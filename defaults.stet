// Keeps a default's own field out of a plan where the solver would run out of effort, as it does on
// a long list of choices, or on a clause about many optional fields.

import ./guard { Guard, is_so, sees_only_its_paths }
import ./rewind { may_need, rewind }
import ./update { Update }
import ./value { Record }

// Like `rewind`, for a clause that passed before the update. If it looks only into a default's
// field, it still passes where that's present, and elsewhere the default's value decides.
pub fn rewind_clause(clause: Guard, update: Update) -> Guard {
  claim every before: Record {
    every after: Record {
      if clause.holds_in(before) and update.turns(before, after) {
        result.holds_in(before) == clause.holds_in(after)
      }
    }
  }

  claim every name: Text {
    if result.mentions(name) { may_need(clause, update, name) }
  }

  goal = rewind(clause, update)
  defaulted = default_over_all(clause, update) else return goal
  if goal.passes(Record()) { Guard.constant(true) } else { is_so(defaulted, :present) }
}

// The field that's given a default, if each of the guard's paths is that field or is inside it.
fn default_over_all(guard: Guard, update: Update) -> Text? {
  claim if result is some(field) {
    (any path: Text { guard.mentions(path) }) and every path: Text {
      if guard.mentions(path) { update.defaults_over(field, path) }
    }
  }

  if update.defaulted.is_empty() { return none }
  paths = guard.paths()
  field = try update.default_over(try paths.first())
  if paths.all(path => update.default_over(path) == field) { field } else { none }
}
