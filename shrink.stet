// Simplifies a goal, given what's known of a valid record. On the records where that's true, each
// function's result passes exactly when its goal does.

import ./guard { Guard, all_hold, all_of, any_mentions, is_so, not_negative }
import ./nesting { with_nesting }
import ./object { Object }
import ./path { is_inside_any }
import ./solver { Case, Solver }
import ./sum { Sum, Term }
import ./totals { with_totals }
import ./value { Record }

// Settles the goal if it can, and otherwise drops the parts that make no difference.
pub fn pruned(goal: Guard, known: Guard, steps: Size) -> Guard {
  claim every record: Record {
    if known.holds_in(record) { result.holds_in(record) == goal.holds_in(record) }
  }

  claim every name: Text {
    if result.mentions(name) { goal.mentions(name) }
  }

  var solver = Solver(steps)
  valid = solver.case_of(with_nesting(known, goal, steps))
  prune(goal, valid, edit solver)
}

fn prune(goal: Guard, valid: Case, edit solver: Solver) -> Guard {
  claim every record: Record {
    if valid.holds_in(record) { result.holds_in(record) == goal.holds_in(record) }
  }

  claim every name: Text {
    if result.mentions(name) { goal.mentions(name) }
  }

  simpler = valid.facts.simplify(goal, edit solver.effort)
  if solver.rules_out(valid, simpler.negated()) { return Guard.constant(true) }
  if solver.rules_out(valid, simpler) { return Guard.constant(false) }
  var clauses = simpler.clauses(), at: Size = 0
  while at < clauses.size and clauses.size > 1 and not solver.effort.is_spent() {
    invariant every name: Text {
      if any_mentions(clauses, name) { goal.mentions(name) }
    }

    invariant every record: Record {
      if valid.holds_in(record) { all_hold(clauses, record) == goal.holds_in(record) }
    }

    var only_this_fails = clauses
    only_this_fails[at] = clauses[at].negated()
    if solver.rules_out(valid, all_of(only_this_fails)) { _ = clauses.remove(at) } else { at += 1 }
  }

  all_of(clauses)
}

// Rewrites the goal to look at as few fields as it can, chosen from its own and the spare ones.
// Then it needs as few of those whole as it can, and last, as few of the shunned ones.
pub fn with_fewest_fields(
  goal: Guard,
  known: Guard,
  spare: [Text],
  shunned: Set<Text>,
  steps: Size,
) -> Guard {
  claim every record: Record {
    if known.holds_in(record) { result.holds_in(record) == goal.holds_in(record) }
  }

  claim every name: Text {
    if result.mentions(name) { goal.mentions(name) or spare.has(name) }
  }

  choices = Set.of(goal.fields()).union(Set.of(spare)).keys().sorted()
  var solver = Solver(steps)
  linked = with_nesting(known, goal, steps)
  valid = solver.case_of(linked)
  simpler = prune(with_totals(goal, known, choices, steps), valid, edit solver)
  var whole = goal.compared_paths()
  comparable = known.compared_paths()
  if not comparable.is_empty() { whole.extend(spare.filter(path => comparable.has(path))) }
  inner = if whole.is_empty() {
    []
  } else {
    (goal.paths() + spare).filter(path => is_inside_any(path, whole))
  }

  // Dropping a comparison with an object could bare the paths inside it.
  start = if inner.is_empty() or is_no_wider(simpler, goal, choices) { simpler } else { goal }
  var task = Task {
    goal: simpler,
    known: linked,
    valid,
    whole,
    inner,
    already_whole: goal.whole_fields(),
  }

  var best = task.over_fewest(start, choices, shunned, edit solver)
  for field in best.whole_fields() {
    if solver.effort.is_spent() { break }
    task.whole = best.compared_paths()
    task.whole.swap_remove(field)
    best = task.over(best.fields(), edit solver) else best
  }

  if shunned.is_empty() { return best }
  task.whole = best.compared_paths()
  task.without_shunned(best, choices, shunned, edit solver)
}

fn is_no_wider(guard: Guard, other: Guard, choices: [Text]) -> Bool {
  (fields, allowed) = (guard.fields(), Set.of(choices))
  fields.size <= other.fields().size and fields.all(field => allowed.has(field))
}

type Task {
  goal: Guard,
  known: Guard,

  // `known`, as the solver has prepared it.
  valid: Case,

  // The paths that may be compared with an object, and those inside them, which then cost no read.
  whole: Set<Text>,
  inner: List<Text>,

  // The fields that the goal needed whole before it was simplified.
  already_whole: List<Text>,
}

// Improves on a guard that passes where the goal does.
fn Task.over_fewest(
  self,
  take best: Guard,
  choices: [Text],
  shunned: Set<Text>,
  edit solver: Solver,
) -> Guard {
  claim every record: Record {
    if @valid.holds_in(record) and (old best).holds_in(record) == @goal.holds_in(record) {
      result.holds_in(record) == @goal.holds_in(record)
    }
  }

  claim every name: Text {
    if result.mentions(name) {
      (old best).mentions(name) or choices.has(name) or @inner.has(name)
    }
  }

  // Dropping one field at a time is quick, and keeps its gains if the effort then runs out.
  for field in best.fields().sorted_by(each => not shunned.has(each)) {
    fields = best.fields()
    if fields.size <= 1 or solver.effort.is_spent() { return best }
    if fields.has(field)
        and @over(fields.filter(each => each != field), edit solver) is some(guard) {
      best = guard
    }
  }

  count = best.fields().size
  if count <= 1 or count == choices.size { return best }
  @over_fewer_than(count, choices, edit solver) else best
}

// Trades each shunned field for others, if that takes no more fields in all.
fn Task.without_shunned(
  self,
  take best: Guard,
  choices: [Text],
  shunned: Set<Text>,
  edit solver: Solver,
) -> Guard {
  claim every record: Record {
    if @valid.holds_in(record) and (old best).holds_in(record) == @goal.holds_in(record) {
      result.holds_in(record) == @goal.holds_in(record)
    }
  }

  claim every name: Text {
    if result.mentions(name) {
      (old best).mentions(name) or choices.has(name) or @inner.has(name)
    }
  }

  for field in best.fields().filter(each => shunned.has(each)) {
    if solver.effort.is_spent() { break }
    fields = Set.of(best.fields())
    others = choices.filter(each => each != field and (fields.has(each) or not shunned.has(each)))
    if fields.has(field) and @is_settled_by(@with_insides(others), edit solver) {
      best = @over_fewer_than(fields.size + 1, others, edit solver) else best
    }
  }

  best
}

// Tries the smallest sets of fields first. Each has the fields that no others can stand in for.
fn Task.over_fewer_than(self, count: Size, choices: [Text], edit solver: Solver) -> Guard? {
  claim every record: Record {
    if result is some(guard) and @valid.holds_in(record) {
      guard.holds_in(record) == @goal.holds_in(record)
    }
  }

  claim every name: Text {
    if result is some(guard) and guard.mentions(name) { choices.has(name) or @inner.has(name) }
  }

  own = Set.of(@goal.paths())
  var needed = List<Text>(), optional = List<Text>()
  for field in choices {
    invariant every name: Text {
      if needed.has(name) or optional.has(name) { choices.has(name) }
    }

    if solver.effort.is_spent() or needed.size >= count { return none }
    if own.has(field)
        and not @is_settled_by(@with_insides(choices.filter(each => each != field)), edit solver) {
      needed.push(field)
    } else {
      optional.push(field)
    }
  }

  for extra in 0..min(count - needed.size, optional.size + 1) {
    var picks = List.filled_by(extra, i => i)
    loop {
      if solver.effort.is_spent() { return none }
      var fields = picks.map(at => optional[at])
      fields.extend(needed)
      if @over(fields, edit solver) is some(guard) { return guard }
      if not advance(edit picks, optional.size) { break }
    }
  }

  none
}

// Moves to the next way of picking that many of `count` positions, or returns false after the last.
fn advance(edit picks: List<Int>, count: Size) -> Bool {
  for i in reverse 0..picks.size {
    if picks[i] < count - (picks.size - i) {
      first = picks[i] + 1
      for later in i..picks.size { picks[later] = first + (later - i) }
      return true
    }
  }

  false
}

// Whether two valid records that agree on these fields must also agree on the goal.
fn Task.is_settled_by(self, fields: [Text], edit solver: Solver) -> Bool {
  shared_fields = Set.of(fields)
  solver.effort.spend(fields.size)
  one = renamed(all_of([@goal, @known]), shared_fields, '1')
  other = renamed(all_of([@goal.negated(), @known]), shared_fields, '2')
  both = solver.case_of(all_of([one, other]))
  solver.rules_out(both, Guard.constant(true))
}

// Adds the paths inside those of the fields that may be read whole.
fn Task.with_insides(self, take fields: List<Text>) -> List<Text> {
  claim every name in result { (old fields).has(name) or @inner.has(name) }

  if @inner.is_empty() { return fields }
  whole = Set.of(fields).intersection(@whole)
  fields + @inner.filter(path => is_inside_any(path, whole))
}

// Rewrites the goal so that it needs just these fields.
fn Task.over(self, fields: [Text], edit solver: Solver) -> Guard? {
  claim every record: Record {
    if result is some(guard) and @valid.holds_in(record) {
      guard.holds_in(record) == @goal.holds_in(record)
    }
  }

  claim every name: Text {
    if result is some(guard) and guard.mentions(name) { fields.has(name) or @inner.has(name) }
  }

  if @over_paths(fields, edit solver) is some(guard) { return guard }
  paths = @with_insides(fields)
  if paths.size == fields.size { return none }
  var guard = try @over_paths(paths, edit solver)
  allowed = Set.of(fields)
  for field in @already_whole {
    invariant every name: Text {
      if guard.mentions(name) { fields.has(name) or @inner.has(name) }
    }

    if allowed.has(field) and @whole.has(field) and not guard.compared_paths().has(field) {
      guard = all_of([guard, keep_whole(field)])
    }
  }

  if guard.fields().all(field => allowed.has(field)) { guard } else { none }
}

// Always passes. It keeps an object as one read, where the paths inside it would be several.
fn keep_whole(field: Str) -> Guard {
  is_empty = is_so(field, :equals(:object(Object.empty())))
  :any([is_empty.negated(), is_empty])
}

// Rewrites the goal over just these paths. Each pass finds a valid record that the goal refuses and
// the clauses so far don't, and adds a clause that refuses all the records like it.
fn Task.over_paths(self, fields: [Text], edit solver: Solver) -> Guard? {
  claim every record: Record {
    if result is some(guard) and @valid.holds_in(record) {
      guard.holds_in(record) == @goal.holds_in(record)
    }
  }

  claim every name: Text {
    if result is some(guard) and guard.mentions(name) { fields.has(name) }
  }

  if not @is_settled_by(fields, edit solver) { return none }
  kept = Set.of(fields)
  var clauses = List<Guard>()
  loop {
    invariant every name: Text {
      if any_mentions(clauses, name) { fields.has(name) }
    }

    invariant every record: Record {
      if @valid.holds_in(record) and @goal.holds_in(record) { all_hold(clauses, record) }
    }

    match solver.search(@valid, all_of([@goal.negated(), all_of(clauses)])) {
      :impossible => return prune(all_of(clauses), @valid, edit solver)
      :gave_up => return none
      :possible(facts) => {
        checks = facts.about(kept, edit solver.effort).filter_map(check => @as_read(check))
        clauses.push(try @clause_against(checks, edit solver))
      }
    }
  }
}

// What's left of a check if an object's members are only seen where it may be read whole.
fn Task.as_read(self, check: Guard) -> Guard? {
  claim every name: Text {
    if result is some(left) and left.mentions(name) { check.mentions(name) }
  }

  if check is :check(:field(field, test, wanted)) and test.needs_whole() and not @whole.has(field) {
    return if wanted and test is :equals(_) { is_so(field, :kind(:object)) } else { none }
  }

  check
}

// Returns a clause that the goal implies, which says that some of these checks don't all pass. It
// has as few of them as it can, so that it refuses more.
fn Task.clause_against(self, take checks: List<Guard>, edit solver: Solver) -> Guard? {
  claim every record: Record {
    if result is some(clause) and @valid.holds_in(record) and @goal.holds_in(record) {
      clause.holds_in(record)
    }
  }

  claim every name: Text {
    if result is some(clause) and clause.mentions(name) { any_mentions(old checks, name) }
  }

  if not @is_refused_under(checks, edit solver) { return none }
  for at in reverse 0..checks.size {
    invariant every name: Text {
      if any_mentions(checks, name) { any_mentions(old checks, name) }
    }

    invariant every record: Record {
      if @valid.holds_in(record) and @goal.holds_in(record) { not all_hold(checks, record) }
    }

    if solver.effort.is_spent() { break }
    var fewer = checks
    _ = fewer.remove(at)
    if @is_refused_under(fewer, edit solver) { checks = fewer }
  }

  all_of(checks).negated()
}

fn Task.is_refused_under(self, checks: [Guard], edit solver: Solver) -> Bool {
  claim every record: Record {
    if result and @valid.holds_in(record) and @goal.holds_in(record) {
      not all_hold(checks, record)
    }
  }

  solver.rules_out(@valid, all_of([all_of(checks), @goal]))
}

// Gives one of two records its own copy of each field that they don't share. Every name gets a
// prefix, so a copy can't be mistaken for a real field.
fn renamed(guard: Guard, shared_fields: Set<Text>, prefix: Char) -> Guard {
  match guard {
    :all(parts) => :all(parts.map(part => renamed(part, shared_fields, prefix)))
    :any(parts) => :any(parts.map(part => renamed(part, shared_fields, prefix)))
    :check(:field(field, test, wanted)) =>
      :check(:field(new_name(field, shared_fields, prefix), test, wanted))
    :check(:same_text(first, second, wanted)) => :check(
      :same_text(
        new_name(first, shared_fields, prefix),
        new_name(second, shared_fields, prefix),
        wanted,
      )
    )
    :check(:not_negative(sum)) => {
      terms =
        sum.terms.map(term => Term { ..term, field: new_name(term.field, shared_fields, prefix) })
      not_negative(Sum.of_all([Sum { terms, constant: sum.constant }]))
    }
  }
}

fn new_name(field: Str, shared_fields: Set<Text>, prefix: Char) -> Text {
  "{if shared_fields.has(field) { '0' } else { prefix }}{field}"
}
