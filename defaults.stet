// Keeps a default's own field out of a plan where the solver would run out of effort, as it does on
// a long list of choices, or on a clause about many optional fields.

import ./guard { Guard, all_hold, all_of, any_mentions, any_of, is_so, sees_only_its_paths }
import ./path { first_step, is_within }
import ./rewind { may_need, rewind }
import ./update { Update }
import ./value { Record, held_at, nothing_in_absent }

// A constraint's clauses. One that looks into a default's field is split further, as "if p, then a
// and b" is into "if p, then a" and "if p, then b", unless p weighs more than `max_premise`.
pub fn clauses_for(constraint: Guard, update: Update, max_premise: Size) -> List<Guard> {
  claim every record: Record { constraint.holds_in(record) == all_hold(result, record) }
  claim every name: Text {
    if any_mentions(result, name) { constraint.mentions(name) }
  }

  clauses = constraint.clauses()
  if update.defaulted.is_empty() { return clauses }
  clauses.flat_map(clause => if clause.paths().any(path => update.default_over(path) is not none) {
    split(Guard.constant(false), clause, max_premise)
  } else {
    [clause]
  })
}

// Clauses that all pass just where the excuse or the guard does. Plain checks stay together, since
// they give the solver no cases to try, and a sum needs the kinds of its fields beside it.
fn split(excuse: Guard, guard: Guard, max_premise: Size) -> List<Guard> {
  claim every record: Record {
    all_hold(result, record) == (excuse.holds_in(record) or guard.holds_in(record))
  }

  claim every name: Text {
    if any_mentions(result, name) { excuse.mentions(name) or guard.mentions(name) }
  }

  if guard is :all(parts) {
    var checks = List<Guard>(), clauses = List<Guard>()
    for done, part in parts {
      invariant every record: Record {
        (all_hold(clauses, record) and (excuse.holds_in(record) or all_hold(checks, record)))
          == (excuse.holds_in(record) or all_hold(parts[..done], record))
      }

      invariant every name: Text {
        if any_mentions(checks, name) or any_mentions(clauses, name) {
          excuse.mentions(name) or guard.mentions(name)
        }
      }

      // allow(may-not-terminate): it walks down the guard.
      if part is :check(_) {
        checks.push(part)
      } else {
        clauses.append(split(excuse, part, max_premise))
      }
    }

    clauses.push(any_of([copy excuse, all_of(checks)]))
    return clauses
  }

  if guard is :any(parts) and parts.last() is some(last) and last is :all(_) {
    wider = any_of([copy excuse, any_of(parts[..parts.size - 1])])
    if wider.weight() <= max_premise { return split(wider, last, max_premise) }
  }

  [any_of([copy excuse, guard])]
}

// Rewinds a clause that passed before the update, if it looks only into a default's field. It still
// passes where that's present, and elsewhere the default's value decides.
pub fn settled_by_default(clause: Guard, update: Update) -> Guard? {
  claim every before: Record {
    every after: Record {
      if result is some(goal) and clause.holds_in(before) and update.turns(before, after) {
        goal.holds_in(before) == clause.holds_in(after)
      }
    }
  }

  claim every name: Text {
    if result is some(goal) and goal.mentions(name) { may_need(clause, update, name) }
  }

  claim result is none or any path: Text { clause.mentions(path) and update.may_fill(path) }

  defaulted = try default_over_all(clause, update)
  goal = rewind(clause, update)
  prove every before: Record {
    if held_at(before, defaulted) is none {
      clause.holds_in(before) == clause.holds_in(Record())
        and goal.holds_in(before) == goal.holds_in(Record())
    }
  } by {
    if held_at(before, defaulted) is none {
      sees_nothing(clause, defaulted, before)
      sees_nothing(goal, defaulted, before)
    }
  }

  prove every before: Record {
    every after: Record {
      if update.turns(before, after) and held_at(before, defaulted) is not none {
        clause.holds_in(before) == clause.holds_in(after)
      }
    }
  } by {
    if update.turns(before, after) and held_at(before, defaulted) is not none {
      prove held_at(before, defaulted) == held_at(after, defaulted)
      sees_only_its_paths(clause, before, after)
    }
  }

  if not clause.passes(Record()) or goal.passes(Record()) {
    Guard.constant(true)
  } else {
    is_so(defaulted, :present)
  }
}

// The field that's given a default, if each of the guard's paths is that field or is inside it.
fn default_over_all(guard: Guard, update: Update) -> Text? {
  claim if result is some(field) {
    (any path: Text { guard.mentions(path) }) and every path: Text {
      if guard.mentions(path) { update.defaults_over(field, path) }
    }
  }

  if update.defaulted.is_empty() { return none }
  paths = guard.paths()
  field = try update.default_over(try paths.first())
  if paths.all(path => update.default_over(path) == field) { field } else { none }
}

// To a guard that looks only into an absent field, the record might as well be empty.
proof fn sees_nothing(guard: Guard, field: Str, record: Record) {
  require held_at(record, field) is none
  require every path: Text {
    if guard.mentions(path) { is_within(path, field) }
  }

  claim guard.holds_in(record) == guard.holds_in(Record())

  prove every path: Text {
    if guard.mentions(path) { held_at(record, path) == held_at(Record(), path) }
  } by {
    if guard.mentions(path) {
      nothing_in_absent(path, field)
      nothing_in_absent(path, first_step(path))
    }
  }

  sees_only_its_paths(guard, record, Record())
}
