// Turns a condition on a record after an update into one on the record before it.

import big
import ./guard { Check, Guard, Test, all_of, any_of, is_not_so, is_so, is_zero, not_negative }
import ./nesting { opened }
import ./object { Object }
import ./path { is_inside, is_within }
import ./sum { Sum, Term, total_of }
import ./update { Change, Update, has_children, items_in, other_members_stay }
import ./value {
  Measure, Record, Value, has_kind, has_same_text, held_at, measure_in, nothing_in_absent,
}

// The result passes on a record that the update fits exactly when `guard` passes after the update.
pub fn rewind(guard: Guard, update: Update) -> Guard {
  claim every before: Record {
    every after: Record {
      if update.turns(before, after) { result.holds_in(before) == guard.holds_in(after) }
    }
  }

  claim every name: Text {
    if result.mentions(name) { may_need(guard, update, name) }
  }

  match guard {
    :all(parts) => all_of(rewind_each(parts, update))
    :any(parts) => any_of(rewind_each(parts, update))
    :check(:field(field, test, wanted)) => as_wanted(rewind_test(field, test, update), wanted)
    :check(:same_text(first, second, wanted)) =>
      as_wanted(rewind_same_text(first, second, update), wanted)
    :check(:not_negative(sum)) => not_negative(rewind_sum(sum, update))
  }
}

fn rewind_each(guards: [Guard], update: Update) -> List<Guard> {
  claim result.size == guards.size
  claim every before: Record {
    every after: Record {
      if update.turns(before, after) {
        every at, guard in guards { result[at].holds_in(before) == guard.holds_in(after) }
      }
    }
  }

  claim every name: Text {
    every at, guard in result {
      if guard.mentions(name) { may_need(guards[at], update, name) }
    }
  }

  guards.map(guard => rewind(guard, update))
}

// Passes on the records where the field's own value fits the change.
pub fn suits_guard(field: Str, change: Change) -> Guard {
  claim every record: Record { result.holds_in(record) == change.suits(record, field) }
  claim every name: Text {
    if result.mentions(name) { name == field and change.builds_on_stored() }
  }

  match change {
    :set(_) | :clear | :default(_) => Guard.constant(true)
    :increment(_) => :any([is_not_so(field, :present), is_so(field, :kind(:number))])
    :append(_) => :any([is_not_so(field, :present), is_so(field, :kind(:list))])
  }
}

fn as_wanted(take guard: Guard, wanted: Bool) -> Guard {
  if wanted { guard } else { guard.negated() }
}

fn rewind_test(field: Str, test: Test, update: Update) -> Guard {
  claim every before: Record {
    every after: Record {
      if update.turns(before, after) { result.holds_in(before) == test.holds_in(after, field) }
    }
  }

  claim every name: Text {
    if result.mentions(name) { update.opens_to(field, name) and not update.overwrites(name) }
  }

  claim every name: Text {
    if result.mentions(name) and not test.needs_whole() {
      name == field or update.defaults_over(name, field)
    }
  }

  if update.find_default_over(field) is some(defaulted) {
    return before_default(field, test, defaulted, test.accepts_field(update.value_given(field)))
  }

  if update.does_overwrite(field) {
    return Guard.constant(test.accepts_field(update.value_given(field)))
  }

  match update.changes.get(field) {
    some(:increment(step)) => return before_increment(field, test, step)
    some(:append(added)) => return before_append(field, test, added)
    else => {}
  }

  if test.needs_whole() { return before_comparison(field, test, update) }

  // No other test can tell one object from another, and a clear leaves an object in its place.
  if update.does_create(field) {
    Guard.constant(test.accepts(:object(Object.empty())))
  } else {
    is_so(field, test)
  }
}

// Rewinds a comparison with an object, where any changes are inside the field.
fn before_comparison(field: Str, test: Test, update: Update) -> Guard {
  proved require test.needs_whole(), not update.changes.has(field), not update.changes_around(field)

  claim every before: Record {
    every after: Record {
      if update.turns(before, after) { result.holds_in(before) == test.holds_in(after, field) }
    }
  }

  claim every name: Text {
    if result.mentions(name) { update.opens_to(field, name) and not update.overwrites(name) }
  }

  children = update.outline.children_of(field)
  if children.is_empty() { return is_so(field, test) }
  parts = opened(field, test, children) else {
    prove every before: Record {
      every after: Record {
        if update.turns(before, after) {
          test.holds_in(before, field) == test.holds_in(after, field)
        }
      }
    } by {
      if test is :other_members(names, others) {
        other_members_stay(update, field, names, others, before, after)
      }
    }

    return is_so(field, test)
  }

  prove every child in children { is_inside(child, field) and update.leads_to_change(child) }

  // allow(may-not-terminate): each part is about a child, or has no children left to open.
  rewind(parts, update)
}

// Rewinds a test of a field that's given a default, or of a path inside that field.
fn before_default(path: Str, test: Test, defaulted: Str, passes_if_filled: Bool) -> Guard {
  proved require is_within(path, defaulted)

  claim every before: Record {
    result.holds_in(before)
      == if held_at(before, defaulted) is none {
        passes_if_filled
      } else {
        test.holds_in(before, path)
      }
  }

  claim every name: Text {
    if result.mentions(name) { name == path or name == defaulted }
  }

  proof nothing_in_absent(path, defaulted)
  stored = is_so(path, test)
  if passes_if_filled == test.accepts_absence() { return stored }
  if not passes_if_filled { return all_of([is_so(defaulted, :present), stored]) }
  if test is :present and path == defaulted { return Guard.constant(true) }
  any_of([is_not_so(defaulted, :present), stored])
}

fn before_increment(field: Str, test: Test, step: Int) -> Guard {
  claim every before: Record {
    every after: Record {
      if Change.increment(step).turns(field, before, after) {
        result.holds_in(before) == test.holds_in(after, field)
      }
    }
  }

  claim every name: Text {
    if result.mentions(name) { name == field }
  }

  if test is :equals(:number(target)) {
    prove every n: big.Integer { (n == target) == (n.value() == target.value()) } by {
      n.equals_by_value(target)
    }

    return is_zero(Sum.of_field(:number, field).plus(target.neg().add_int(step)))
  }

  // No other test can tell one number from another.
  Guard.constant(test.accepts(Value.of_int(0)))
}

fn before_append(field: Str, test: Test, added: [Value]) -> Guard {
  claim every before: Record {
    every after: Record {
      if held_at(after, field) is some(:list(items)) and items == items_in(before, field) + added {
        result.holds_in(before) == test.holds_in(after, field)
      }
    }
  }

  claim every name: Text {
    if result.mentions(name) { name == field }
  }

  added_pass = Guard.constant(test.accepts_list(added))
  match test {
    :present | :kind(_) | :other_members(_, _) => added_pass
    :equals(:list(target)) => becomes_list(field, target, added)
    :equals(_) => Guard.constant(false)
    :contains(_) => any_of([added_pass, is_so(field, test)])
    :distinct => {
      are_new = all_of(added.map(item => is_not_so(field, :contains(item))))
      all_of([added_pass, is_so(field, test), are_new])
    }
    :items_of_kind(_) | :items_among(_) => all_of([added_pass, is_so(field, test)])
  }
}

fn becomes_list(field: Str, target: [Value], added: [Value]) -> Guard {
  claim every before: Record {
    result.holds_in(before) == (items_in(before, field) + added == target)
  }

  claim every name: Text {
    if result.mentions(name) { name == field }
  }

  kept = target.size - added.size
  if kept < 0 or target[kept..] != added { return Guard.constant(false) }

  // An absent field would do as well as an empty list.
  if kept == 0 {
    return not_negative(Sum.of_field(:list_length, field).negated())
  }

  is_so(field, :equals(:list(target[..kept])))
}

fn rewind_same_text(first: Str, second: Str, update: Update) -> Guard {
  claim every before: Record {
    every after: Record {
      if update.turns(before, after) {
        result.holds_in(before) == has_same_text(after, first, second)
      }
    }
  }

  claim every name: Text {
    if result.mentions(name) {
      (name == first
          or name == second
          or update.defaults_over(name, first)
          or update.defaults_over(name, second))
        and not update.overwrites(name)
    }
  }

  if settles_kind_or_absence(first, update) { return matches_change(second, first, update) }
  if settles_kind_or_absence(second, update) { return matches_change(first, second, update) }
  proof text_stays(update, first)
  proof text_stays(update, second)
  stored = Guard.check(:same_text(first, second, true))
  if update.defaulted.is_empty() { return stored }
  any_of([stored, matches_default(second, first, update), matches_default(first, second, update)])
}

// Whether the update alone says what kind of value the field will hold, or that it will be absent.
fn settles_kind_or_absence(field: Str, update: Update) -> Bool {
  (update.changes.has(field) and not update.defaulted.has(field))
    or update.does_overwrite(field)
    or update.does_create(field)
}

// Whether a default will fill in another field, and this one will hold the same text.
fn matches_default(field: Str, other: Str, update: Update) -> Guard {
  claim every before: Record {
    every after: Record {
      if update.turns(before, after) {
        result.holds_in(before)
          == (update.may_fill(other)
            and held_at(before, other) is none
            and has_same_text(after, field, other))
      }
    }
  }

  claim every name: Text {
    if result.mentions(name) {
      (name == field or update.defaults_over(name, field) or update.defaults_over(name, other))
        and not update.overwrites(name)
    }
  }

  defaulted = update.find_default_over(other) else return Guard.constant(false)
  proof nothing_in_absent(other, defaulted)
  all_of([is_not_so(defaulted, :present), matches_change(field, other, update)])
}

// Whether the field will hold the text that the update gives to another.
fn matches_change(field: Str, changed: Str, update: Update) -> Guard {
  some(:text(text)) = update.value_given(changed) else return Guard.constant(false)
  rewind_test(field, :equals(:text(text)), update)
}

fn rewind_sum(sum: Sum, update: Update) -> Sum {
  claim every before: Record {
    every after: Record {
      if update.turns(before, after) { result.value_in(before) == sum.value_in(after) }
    }
  }

  claim every name: Text {
    if result.mentions(name) { may_need(:check(:not_negative(sum)), update, name) }
  }

  var parts = List<Sum>()
  for done, term in sum.terms {
    invariant every before: Record {
      every after: Record {
        if update.turns(before, after) {
          parts.sum(part => part.value_in(before)) == total_of(sum.terms[..done], after)
        }
      }
    }

    invariant every name: Text {
      every part in parts {
        if part.mentions(name) { may_need(:check(:not_negative(sum)), update, name) }
      }
    }

    parts.push(rewind_measure(term.measure, term.field, update).scaled(term.times))
  }

  Sum.of_all(parts).plus(sum.constant)
}

fn rewind_measure(measure: Measure, field: Str, update: Update) -> Sum {
  claim every before: Record {
    every after: Record {
      if update.turns(before, after) {
        result.value_in(before) == measure_in(measure, after, field)
      }
    }
  }

  claim every name: Text {
    if result.mentions(name) { update.opens_to(field, name) and not update.overwrites(name) }
  }

  if update.value_given(field) is some(value) {
    given = measure.of(value)
    defaulted = update.find_default_over(field) else return Sum.of_int(0).plus(given)

    // A default's value counts only where its field is absent, and then the stored measure is 0.
    proof nothing_in_absent(field, defaulted)
    unless_present = Sum.of_field(:presence, defaulted).scaled(given.neg()).plus(given)
    return Sum.of_all([Sum.of_field(measure, field), unless_present])
  }

  stored = Sum.of_field(measure, field)
  if not settles_kind_or_absence(field, update) { return stored }
  if update.does_create(field) {
    return Sum.of_int(0).plus(measure.of(:object(Object.empty())))
  }

  change = update.changes.get(field) else return Sum.of_int(0)
  match (change, measure) {
    (:increment(step), :number) => stored.plus(big.Integer.from_int(step))
    (:append(added), :list_length) => stored.plus(big.Integer.from_int(added.size))
    (:increment(_) | :append(_), :presence) => Sum.of_int(1)
    else => Sum.of_int(0)
  }
}

// Whether the old value at this path could bear on the guard after the update.
pub spec fn may_need(guard: Guard, update: Update, path: Str) -> Bool {
  not update.overwrites(path)
    and any field: Text { guard.mentions(field) and update.opens_to(field, path) }
}

// Unless a change settles its kind or its absence, a path gains a text only from a default, and
// loses none.
proof fn text_stays(update: Update, path: Str) {
  require not update.overwrites(path), not update.creates(path)
  require not update.changes.has(path) or update.defaulted.has(path)

  claim every before: Record {
    every after: Record {
      if update.turns(before, after)
          and (has_kind(before, path, :text) or has_kind(after, path, :text)) {
        held_at(after, path) == held_at(before, path)
          or (update.may_fill(path) and held_at(before, path) is none)
      }
    }
  }

  if update.find_default_over(path) is some(defaulted) { nothing_in_absent(path, defaulted) }
}
