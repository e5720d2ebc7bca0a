// Turns a change or a touched constraint into risks, each with a guard on the old values.

import ./assumptions { Assumptions }
import ./defaults { settled_by_default }
import ./effort { Limits }
import ./guard { Guard, all_hold, all_of, any_mentions, any_of, is_so, sees_only_its_paths }
import ./pieces { is_wide, pieces_of }
import ./plan { Risk, are_avoided, depend_on }
import ./rewind { may_need, rewind, suits_guard }
import ./rooms { show_only_real_misfits }
import ./shrink { pruned }
import ./update { Update }
import ./value { Record }

pub fn risks_of_misfit(update: Update, nearby: Assumptions, limits: Limits) -> List<Risk> {
  claim every record: Record {
    if nearby.hold_in(record) { are_avoided(result, record) == update.suits(record) }
  }

  claim every risk in result { risk.problem is :wrong_kind(_) }
  claim every record: Record {
    if nearby.hold_in(record) { show_only_real_misfits(result, update, record) }
  }

  claim every name: Text {
    if depend_on(result, name) { is_built_on(name, update) }
  }

  var risks = List<Risk>()
  for field, change in update.changes {
    invariant every record: Record {
      if nearby.hold_in(record) {
        are_avoided(risks, record)
          == every name, each in update.changes { _rest.has(name) or each.suits(record, name) }
      }
    }

    guard = pruned_alone(suits_guard(field, change), Guard.constant(true), nearby, limits)
    if not guard.is_always() { risks.push(Risk { problem: :wrong_kind(field), guard }) }
  }

  risks
}

pub fn risks_of_breaking(
  name: Str,
  constraint: Guard,
  update: Update,
  nearby: Assumptions,
  limits: Limits,
) -> List<Risk> {
  claim every before: Record {
    every after: Record {
      if constraint.holds_in(before) and nearby.hold_in(before) and update.turns(before, after) {
        are_avoided(result, before) == constraint.holds_in(after)
      }
    }
  }

  claim every risk in result { risk.problem is :broken(blamed) and blamed == name }
  claim every field: Text {
    if depend_on(result, field) { may_need(constraint, update, field) }
  }

  claim if sees_only_new_values(constraint, update) {
    every risk in result { risk.guard.is_never() }
  }

  var risks = List<Risk>()
  clauses = pieces_of(constraint.clauses(), limits.clauses)
  for done, clause in clauses {
    invariant every before: Record {
      every after: Record {
        if constraint.holds_in(before) and nearby.hold_in(before) and update.turns(before, after) {
          are_avoided(risks, before) == all_hold(clauses[..done], after)
        }
      }
    }

    guard = goal_for(clause, update, nearby, limits)
    if not guard.is_always() { risks.push(Risk { problem: :broken(name), guard }) }
  }

  risks
}

// What it takes for a clause that passes now to pass after the update. The clause is put in terms
// of the old values, and then an object that the update may make stands in for its fields.
fn goal_for(clause: Guard, update: Update, nearby: Assumptions, limits: Limits) -> Guard {
  claim still_passes_where(result, clause, update, nearby)
  claim every field: Text {
    if result.mentions(field) { may_need(clause, update, field) }
  }

  claim if sees_only_new_values(clause, update) { result.is_always() or result.is_never() }

  unless_made(rewind_clause(clause, update, nearby, limits), clause, update, limits.steps)
}

// A clause about an object often holds unless the update makes that object. Saying so lets one path
// stand for all the fields that an optional object has to have, however many there are.
fn unless_made(take goal: Guard, source: Guard, update: Update, steps: Size) -> Guard {
  claim every record: Record {
    if source.holds_in(record) { result.holds_in(record) == (old goal).holds_in(record) }
  }

  claim every name: Text {
    if result.mentions(name) {
      (old goal).mentions(name) or (source.mentions(name) and update.creates(name))
    }
  }

  claim if (old goal).is_always() or (old goal).is_never() { result == old goal }

  if update.outline.is_empty() or goal.is_always() or goal.is_never() { return goal }
  paths = source.paths()
  made = paths.first_where(path => update.does_create(path)) else return goal
  exists = is_so(made, :kind(:object))
  if not pruned(goal, all_of([source, exists]), steps).is_always() { return goal }
  guard = any_of([exists, pruned(goal, exists.negated(), steps)])
  if guard.paths().size <= goal.paths().size { guard } else { goal }
}

// Rewinds a clause that passes now, in the first of three ways that suits it. The last suits any.
fn rewind_clause(clause: Guard, update: Update, nearby: Assumptions, limits: Limits) -> Guard {
  claim still_passes_where(result, clause, update, nearby)
  claim every field: Text {
    if result.mentions(field) { may_need(clause, update, field) }
  }

  claim if sees_only_new_values(clause, update) { result.is_always() or result.is_never() }

  settled_by_default(clause, update)
    else rewind_by_alternatives(clause, update, nearby, limits)
    else pruned_alone(rewind(clause, update), clause, nearby, limits)
}

// This suits alternatives that are too wide to weigh together. It suits small ones too if there's a
// default, since setting a premise aside often leaves what the default's value settles.
fn rewind_by_alternatives(
  clause: Guard,
  update: Update,
  nearby: Assumptions,
  limits: Limits,
) -> Guard? {
  claim if result is some(goal) { still_passes_where(goal, clause, update, nearby) }
  claim every field: Text {
    if result is some(goal) and goal.mentions(field) { may_need(clause, update, field) }
  }

  claim if result is some(goal) and sees_only_new_values(clause, update) {
    goal.is_always() or goal.is_never()
  }

  :any(parts) = clause else return none
  if not is_wide(clause) and update.defaulted.is_empty() { return none }
  goal = try weigh_alternatives(parts, update, nearby, limits)

  // Its parts have been pruned, and thousands of pieces may share its premise, so this is brief.
  pruned_alone(goal, clause, nearby, Limits { ..limits, steps: limits.steps / 100 })
}

// The alternatives that the update leaves alone are set aside. If it breaks none of the others,
// whichever one passed still does. Returns none if neither helps.
fn weigh_alternatives(
  parts: [Guard],
  update: Update,
  nearby: Assumptions,
  limits: Limits,
) -> Guard? {
  claim if result is some(goal) { still_passes_where(goal, :any(parts), update, nearby) }
  claim every field: Text {
    if result is some(goal) and goal.mentions(field) { may_need(:any(parts), update, field) }
  }

  var same = List<Guard>(), changed = List<Guard>()
  for done, part in parts {
    invariant every each: Guard {
      parts[..done].has(each) == (same.has(each) or changed.has(each))
    }

    invariant every each in same {
      every before: Record {
        every after: Record {
          if update.turns(before, after) { each.holds_in(before) == each.holds_in(after) }
        }
      }
    }

    invariant every each in same {
      every field: Text {
        if each.mentions(field) { may_need(each, update, field) }
      }
    }

    if rewind(part, update) == part { same.push(part) } else { changed.push(part) }
  }

  if not same.is_empty() {
    return any_of([any_of(same), rewind_by_pieces(any_of(changed), update, nearby, limits)])
  }

  is_safe = parts.all(part => rewind_by_pieces(part, update, nearby, limits).is_always())
  if is_safe { Guard.constant(true) } else { none }
}

fn rewind_by_pieces(guard: Guard, update: Update, nearby: Assumptions, limits: Limits) -> Guard {
  claim still_passes_where(result, guard, update, nearby)
  claim every field: Text {
    if result.mentions(field) { may_need(guard, update, field) }
  }

  pieces = pieces_of([guard], limits.clauses)
  var goals = List<Guard>()
  for done, piece in pieces {
    invariant every before: Record {
      every after: Record {
        if all_hold(pieces, before) and nearby.hold_in(before) and update.turns(before, after) {
          all_hold(goals, before) == all_hold(pieces[..done], after)
        }
      }
    }

    invariant every field: Text {
      if any_mentions(goals, field) { may_need(guard, update, field) }
    }

    // allow(may-not-terminate): the guard is a part of the clause that the caller was given.
    goals.push(rewind_clause(piece, update, nearby, limits))
  }

  all_of(goals)
}

// Simplifies one goal by the clause that it came from, and by what's known of each of its fields.
fn pruned_alone(goal: Guard, source: Guard, nearby: Assumptions, limits: Limits) -> Guard {
  claim every record: Record {
    if source.holds_in(record) and nearby.hold_in(record) {
      result.holds_in(record) == goal.holds_in(record)
    }
  }

  claim every name: Text {
    if result.mentions(name) { goal.mentions(name) }
  }

  claim (any name: Text { goal.mentions(name) }) or result.is_always() or result.is_never()

  if goal == source { return Guard.constant(true) }
  fields = goal.paths()
  if fields.is_empty() {
    prove every record: Record { goal.holds_in(record) == goal.holds_in(Record()) } by {
      sees_only_its_paths(goal, record, Record())
    }

    return Guard.constant(goal.passes(Record()))
  }

  known = nearby.in_pieces().about_each(fields, limits.clauses)
  pruned(goal, all_of([source, known]), limits.steps)
}

// Whether the goal tells if a guard that passes before the update also passes after it.
spec fn still_passes_where(goal: Guard, guard: Guard, update: Update, nearby: Assumptions) -> Bool {
  every before: Record {
    every after: Record {
      if guard.holds_in(before) and nearby.hold_in(before) and update.turns(before, after) {
        goal.holds_in(before) == guard.holds_in(after)
      }
    }
  }
}

pub spec fn sees_only_new_values(guard: Guard, update: Update) -> Bool {
  every name: Text {
    if guard.mentions(name) { update.overwrites(name) }
  }
}

pub spec fn is_built_on(field: Str, update: Update) -> Bool {
  update.changes.get(field) is some(change) and change.builds_on_stored()
}
