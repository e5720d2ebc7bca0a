// Looks for a guard that decides a plan's goal from few fields. It takes one cluster of the goal at
// a time, and leaves the work on each to shrink.stet.

import ./assumptions { Assumptions }
import ./clusters { clusters_by_clauses, clusters_by_nesting }
import ./effort { Limits }
import ./guard { Guard, all_of }
import ./implied { without_implied }
import ./shrink { with_fewest_fields }
import ./ties { worth_following }
import ./value { Record }

// Passes on a valid record exactly when the goal does, and looks at few fields. The shunned ones
// are the last resort.
pub fn minimize_reads(
  goal: Guard,
  assumptions: Assumptions,
  nearby: Assumptions,
  shunned: Set<Text>,
  limits: Limits,
) -> Guard {
  claim every record: Record {
    if assumptions.hold_in(record) and nearby.hold_in(record) {
      result.holds_in(record) == goal.holds_in(record)
    }
  }

  claim every name: Text {
    if result.mentions(name) { goal.mentions(name) or nearby.mentions(name) }
  }

  claim every names: List<Text> {
    if every name: Text {
      if goal.mentions(name) { names.has(name) }
    } {
      result.fields().size <= names.size
    }
  }

  claim if goal.is_never() { result.is_never() }

  if goal.is_never() { return goal }

  // The touched constraints alone choose the fields. The rest can then only strike some off, so
  // they never cause a read, even by using up the effort.
  //
  // Nesting can tie all of an object's fields into one cluster, where the effort would run out. So
  // each stage first takes what it can get without following it.
  first = choose_by_clauses(goal, nearby, shunned, limits)
  chosen = choose_by_nesting(first, nearby, shunned, limits)
  fewer = strike_off_by_clauses(chosen, assumptions, nearby, shunned, limits)
  guard = strike_off_by_nesting(fewer, assumptions, nearby, shunned, limits)

  proof pigeonhole(guard.fields(), field => field, chosen.fields())
  prove every names: List<Text> {
    if every name: Text {
      if goal.mentions(name) { names.has(name) }
    } {
      goal.fields().size <= names.size
    }
  } by {
    pigeonhole(goal.fields(), field => field, names)
  }

  guard
}

// Rewrites the goal over the fewest of its own fields and those of the assumptions, going by the
// clauses that link them.
fn choose_by_clauses(
  goal: Guard,
  nearby: Assumptions,
  shunned: Set<Text>,
  limits: Limits,
) -> Guard {
  claim every record: Record {
    if nearby.hold_in(record) { result.holds_in(record) == goal.holds_in(record) }
  }

  claim every name: Text {
    if result.mentions(name) { goal.mentions(name) or nearby.mentions(name) }
  }

  claim result.fields().size <= goal.fields().size

  clusters = clusters_by_clauses(goal.clauses(), nearby, limits)
  guards = clusters.map(each => {
    known = each.known_from(nearby)
    open = without_implied(each, nearby, nearby, limits)
    with_fewest_fields(open, known, known.paths(), shunned, limits.steps)
  })

  unless_more_fields(all_of(guards), goal)
}

// The same, going by nesting too, for the part of the goal where that could help.
fn choose_by_nesting(
  goal: Guard,
  nearby: Assumptions,
  shunned: Set<Text>,
  limits: Limits,
) -> Guard {
  claim every record: Record {
    if nearby.hold_in(record) { result.holds_in(record) == goal.holds_in(record) }
  }

  claim every name: Text {
    if result.mentions(name) { goal.mentions(name) or nearby.mentions(name) }
  }

  claim result.fields().size <= goal.fields().size

  if not nearby.has_nesting_with(goal) { return goal }
  (tied, rest) = worth_following(goal, nearby, limits)
  clusters = clusters_by_nesting(tied, nearby, limits)
  guards = clusters.map(each => {
    known = each.known_from(nearby)
    with_fewest_fields(each.goal, known, known.paths(), shunned, limits.steps)
  })

  unless_more_fields(all_of([all_of(guards), rest]), goal)
}

// Each cluster only gives up its fields for fewer. Counting them again holds any search to that.
fn unless_more_fields(take chosen: Guard, goal: Guard) -> Guard {
  if chosen.fields().size <= goal.fields().size { chosen } else { goal }
}

// Rewrites the goal over the fewest of its own fields, where there's more to assume than was tried.
fn strike_off_by_clauses(
  goal: Guard,
  assumptions: Assumptions,
  tried: Assumptions,
  shunned: Set<Text>,
  limits: Limits,
) -> Guard {
  claim every record: Record {
    if assumptions.hold_in(record) { result.holds_in(record) == goal.holds_in(record) }
  }

  claim every name: Text {
    if result.mentions(name) { goal.mentions(name) }
  }

  claim every name: Text {
    if result.needs(name) {
      goal.needs(name) and (goal.compares(name) or not result.compares(name))
    }
  }

  if assumptions.size() == tried.size() { return goal }
  clusters = clusters_by_clauses(goal.clauses(), assumptions, limits)
  guards = clusters.map(each => {
    known = each.known_from(assumptions)
    open = if tried.has_all_of(known) {
      each.goal
    } else {
      without_implied(each, assumptions, tried, limits)
    }

    first_try = retried(open, known, tried, shunned, limits.steps)

    // A cluster's assumptions can fill up with those of one busy field. So it's also tried with
    // what's said of just its own fields.
    own = assumptions.confined_to(each.goal.paths(), limits.clauses)
    retried(first_try, own, tried, shunned, limits.steps)
  })

  unless_new_reads(all_of(guards), goal)
}

// The same, going by nesting too, for the part of the goal where that could help.
fn strike_off_by_nesting(
  goal: Guard,
  assumptions: Assumptions,
  tried: Assumptions,
  shunned: Set<Text>,
  limits: Limits,
) -> Guard {
  claim every record: Record {
    if assumptions.hold_in(record) { result.holds_in(record) == goal.holds_in(record) }
  }

  claim every name: Text {
    if result.mentions(name) { goal.mentions(name) }
  }

  claim every name: Text {
    if result.needs(name) {
      goal.needs(name) and (goal.compares(name) or not result.compares(name))
    }
  }

  if assumptions.size() == tried.size() or not assumptions.has_nesting_with(goal) { return goal }
  (tied, rest) = worth_following(goal, assumptions, limits)
  clusters = clusters_by_nesting(tied, assumptions, limits)
  guards = clusters.map(each => {
    first_try = retried(each.goal, each.known_from(assumptions), tried, shunned, limits.steps)
    own = assumptions.confined_with_nesting(each.goal.paths(), limits.clauses)
    retried(first_try, own, tried, shunned, limits.steps)
  })

  unless_new_reads(all_of([all_of(guards), rest]), goal)
}

// Dropping a comparison with an object could bare the paths inside it.
fn unless_new_reads(take fewer: Guard, goal: Guard) -> Guard {
  is_plain = goal.compared_paths().is_empty() and fewer.compared_paths().is_empty()
  if is_plain or fewer.reads_within(goal) { fewer } else { goal }
}

// Rewrites the goal over the fewest of its own fields, unless all that's known was tried before.
fn retried(
  goal: Guard,
  known: Guard,
  tried: Assumptions,
  shunned: Set<Text>,
  steps: Size,
) -> Guard {
  claim every record: Record {
    if known.holds_in(record) { result.holds_in(record) == goal.holds_in(record) }
  }

  claim every name: Text {
    if result.mentions(name) { goal.mentions(name) }
  }

  if tried.has_all_of(known) { goal } else { with_fewest_fields(goal, known, [], shunned, steps) }
}
