// Keeps a default's own field out of a plan where the solver would run out of effort, as it does on
// a long list of choices.

import ./guard { Guard, is_so, sees_only_its_paths }
import ./path { first_step, is_within }
import ./rewind { may_need, rewind }
import ./update { Update }
import ./value { Record, held_at, nothing_in_absent }

// Rewinds a clause that passed before the update, if it looks only into a default's field. It still
// passes where that's present, and elsewhere the default's value decides.
pub fn settled_by_default(clause: Guard, update: Update) -> Guard? {
  claim every before: Record {
    every after: Record {
      if result is some(goal) and clause.holds_in(before) and update.turns(before, after) {
        goal.holds_in(before) == clause.holds_in(after)
      }
    }
  }

  claim every name: Text {
    if result is some(goal) and goal.mentions(name) { may_need(clause, update, name) }
  }

  claim result is none or any path: Text { clause.mentions(path) and update.may_fill(path) }

  defaulted = try default_over_all(clause, update)
  goal = rewind(clause, update)
  prove every before: Record {
    if held_at(before, defaulted) is none {
      clause.holds_in(before) == clause.holds_in(Record())
        and goal.holds_in(before) == goal.holds_in(Record())
    }
  } by {
    if held_at(before, defaulted) is none {
      sees_nothing(clause, defaulted, before)
      sees_nothing(goal, defaulted, before)
    }
  }

  prove every before: Record {
    every after: Record {
      if update.turns(before, after) and held_at(before, defaulted) is not none {
        clause.holds_in(before) == clause.holds_in(after)
      }
    }
  } by {
    if update.turns(before, after) and held_at(before, defaulted) is not none {
      prove held_at(before, defaulted) == held_at(after, defaulted)
      sees_only_its_paths(clause, before, after)
    }
  }

  if not clause.passes(Record()) or goal.passes(Record()) {
    Guard.constant(true)
  } else {
    is_so(defaulted, :present)
  }
}

// The field that's given a default, if each of the guard's paths is that field or is inside it.
fn default_over_all(guard: Guard, update: Update) -> Text? {
  claim if result is some(field) {
    (any path: Text { guard.mentions(path) }) and every path: Text {
      if guard.mentions(path) { update.defaults_over(field, path) }
    }
  }

  if update.defaulted.is_empty() { return none }
  paths = guard.paths()
  field = try update.find_default_over(try paths.first())
  if paths.all(path => update.find_default_over(path) == field) { field } else { none }
}

// To a guard that looks only into an absent field, the record might as well be empty.
proof fn sees_nothing(guard: Guard, field: Str, record: Record) {
  require held_at(record, field) is none
  require every path: Text {
    if guard.mentions(path) { is_within(path, field) }
  }

  claim guard.holds_in(record) == guard.holds_in(Record())

  prove every path: Text {
    if guard.mentions(path) { held_at(record, path) == held_at(Record(), path) }
  } by {
    if guard.mentions(path) {
      nothing_in_absent(path, field)
      nothing_in_absent(path, first_step(path))
    }
  }

  sees_only_its_paths(guard, record, Record())
}
