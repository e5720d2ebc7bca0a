// Turns a condition on a record after an update into one on the record before it.

import big
import ./guard { Check, Guard, Test, all_of, any_of, is_not_so, is_so, is_zero, not_negative }
import ./sum { Sum, Term }
import ./update { Change, Update, items_in }
import ./value { Measure, Record, Value, has_same_text, measure_in }

// The result passes on a record that the update fits exactly when `guard` passes after the update.
pub fn rewind(guard: Guard, update: Update) -> Guard {
  claim every before: Record {
    every after: Record {
      if update.turns(before, after) { result.holds_in(before) == guard.holds_in(after) }
    }
  }

  claim every name: Text {
    if result.mentions(name) { guard.mentions(name) and not update.overwrites(name) }
  }

  match guard {
    :all(parts) => all_of(rewind_each(parts, update))
    :any(parts) => any_of(rewind_each(parts, update))
    :check(:field(field, test, wanted)) => as_wanted(rewind_test(field, test, update), wanted)
    :check(:same_text(first, second, wanted)) =>
      as_wanted(rewind_same_text(first, second, update), wanted)
    :check(:not_negative(sum)) => not_negative(rewind_sum(sum, update))
  }
}

fn rewind_each(guards: [Guard], update: Update) -> List<Guard> {
  claim result.size == guards.size
  claim every before: Record {
    every after: Record {
      if update.turns(before, after) {
        every at, guard in guards { result[at].holds_in(before) == guard.holds_in(after) }
      }
    }
  }

  claim every name: Text {
    every at, guard in result {
      if guard.mentions(name) { guards[at].mentions(name) and not update.overwrites(name) }
    }
  }

  guards.map(guard => rewind(guard, update))
}

// Passes on the records that a change to this field fits.
pub fn fits_guard(field: Str, change: Change) -> Guard {
  claim every record: Record { result.holds_in(record) == change.fits(record, field) }
  claim every name: Text {
    if result.mentions(name) { name == field and change.builds_on_stored() }
  }

  match change {
    :set(_) | :clear => Guard.constant(true)
    :increment(_) => :any([is_not_so(field, :present), is_so(field, :kind(:number))])
    :append(_) => :any([is_not_so(field, :present), is_so(field, :kind(:list))])
  }
}

fn as_wanted(take guard: Guard, wanted: Bool) -> Guard {
  if wanted { guard } else { guard.negated() }
}

fn rewind_test(field: Str, test: Test, update: Update) -> Guard {
  claim every before: Record {
    every after: Record {
      if update.turns(before, after) { result.holds_in(before) == test.holds_in(after, field) }
    }
  }

  claim every name: Text {
    if result.mentions(name) { name == field and not update.overwrites(name) }
  }

  change = update.changes.get(field) else return is_so(field, test)
  match change {
    :set(value) => Guard.constant(test.accepts(value))
    :clear => Guard.constant(test.accepts_absence())
    :increment(step) => before_increment(field, test, step)
    :append(added) => before_append(field, test, added)
  }
}

fn before_increment(field: Str, test: Test, step: Int) -> Guard {
  claim every before: Record {
    every after: Record {
      if Change.increment(step).turns(field, before, after) {
        result.holds_in(before) == test.holds_in(after, field)
      }
    }
  }

  claim every name: Text {
    if result.mentions(name) { name == field }
  }

  if test is :equals(:number(target)) {
    prove every n: big.Integer { (n == target) == (n.value() == target.value()) } by {
      n.equals_by_value(target)
    }

    return is_zero(Sum.of_field(:number, field).plus(target.neg().add_int(step)))
  }

  // No other test can tell one number from another.
  Guard.constant(test.accepts(Value.of_int(0)))
}

fn before_append(field: Str, test: Test, added: [Value]) -> Guard {
  claim every before: Record {
    every after: Record {
      if after.get(field) is some(:list(items)) and items == items_in(before, field) + added {
        result.holds_in(before) == test.holds_in(after, field)
      }
    }
  }

  claim every name: Text {
    if result.mentions(name) { name == field }
  }

  added_pass = Guard.constant(test.accepts_list(added))
  match test {
    :present | :kind(_) | :other_members(_, _) => added_pass
    :equals(:list(target)) => becomes_list(field, target, added)
    :equals(_) => Guard.constant(false)
    :contains(_) => any_of([added_pass, is_so(field, test)])
    :distinct => {
      are_new = all_of(added.map(item => is_not_so(field, :contains(item))))
      all_of([added_pass, is_so(field, test), are_new])
    }
    :items_of_kind(_) | :items_among(_) => all_of([added_pass, is_so(field, test)])
  }
}

fn becomes_list(field: Str, target: [Value], added: [Value]) -> Guard {
  claim every before: Record {
    result.holds_in(before) == (items_in(before, field) + added == target)
  }

  claim every name: Text {
    if result.mentions(name) { name == field }
  }

  kept = target.size - added.size
  if kept < 0 or target[kept..] != added { return Guard.constant(false) }

  // An absent field would do as well as an empty list.
  if kept == 0 {
    return not_negative(Sum.of_field(:list_length, field).negated())
  }

  is_so(field, :equals(:list(target[..kept])))
}

fn rewind_same_text(first: Str, second: Str, update: Update) -> Guard {
  claim every before: Record {
    every after: Record {
      if update.turns(before, after) {
        result.holds_in(before) == has_same_text(after, first, second)
      }
    }
  }

  claim every name: Text {
    if result.mentions(name) {
      (name == first or name == second) and not update.overwrites(name)
    }
  }

  if update.changes.get(first) is some(change) { return matches_change(second, change, update) }
  if update.changes.get(second) is some(change) { return matches_change(first, change, update) }
  :check(:same_text(first, second, true))
}

// Whether the field will hold the same text as another field that gets this change.
fn matches_change(field: Str, change: Change, update: Update) -> Guard {
  :set(:text(text)) = change else return Guard.constant(false)
  rewind_test(field, :equals(:text(text)), update)
}

fn rewind_sum(sum: Sum, update: Update) -> Sum {
  claim every before: Record {
    every after: Record {
      if update.turns(before, after) { result.value_in(before) == sum.value_in(after) }
    }
  }

  claim every name: Text {
    if result.mentions(name) { sum.mentions(name) and not update.overwrites(name) }
  }

  parts = sum.terms.map(term => rewind_measure(term.measure, term.field, update).scaled(term.times))
  Sum.of_all(parts).plus(sum.constant)
}

fn rewind_measure(measure: Measure, field: Str, update: Update) -> Sum {
  claim every before: Record {
    every after: Record {
      if update.turns(before, after) {
        result.value_in(before) == measure_in(measure, after, field)
      }
    }
  }

  claim every name: Text {
    if result.mentions(name) { name == field and not update.overwrites(name) }
  }

  stored = Sum.of_field(measure, field)
  change = update.changes.get(field) else return stored
  match (change, measure) {
    (:set(value), _) => Sum.of_int(0).plus(measure.of(value))
    (:increment(step), :number) => stored.plus(big.Integer.from_int(step))
    (:append(added), :list_length) => stored.plus(big.Integer.from_int(added.size))
    else => Sum.of_int(0)
  }
}
