// What follows from a check, or from two. This is how one sort of test bears on another, and on
// sums. A rule that's missing here can cost a read, but can't make a verdict wrong.

import big
import ./guard { Check, Guard, Test, all_of, any_of, is_not_so, is_so, is_zero, not_negative }
import ./items { has_at_most }
import ./object { equal_by_members }
import ./sum { Sum }
import ./value { Measure, Record, Value, has_kind, has_same_text, held_at, measure_in }

// The outcome of a test on a field, if it's settled by the outcome of a known one on that field.
pub fn outcome(test: Test, known: Test, known_outcome: Bool) -> Bool? {
  claim if result is some(found) {
    (if known.accepts_absence() == known_outcome { test.accepts_absence() == found })
      and every value: Value {
        if known.holds_of(value) == known_outcome { test.holds_of(value) == found }
      }
  }

  if test == known { return known_outcome }
  match (known, known_outcome, test) {
    (:present, false, _) => test.accepts_absence()
    (:equals(value), true, _) => test.accepts(value)
    (:kind(_), true, :present) => true
    (:kind(_), true, :kind(_)) => false
    (:kind(kind), _, :equals(value)) if (value.kind() == kind) != known_outcome => false
    (:items_of_kind(kind), true, :contains(item)) if item.kind() != kind => false
    (:items_among(values), true, :contains(item)) if not values.has(item) => false
    (:other_members(names, object), true, :other_members(same_names, other))
        if names == same_names => {
      proof equal_by_members(object, other)
      false
    }
    else => none
  }
}

// A guard that passes wherever the check does.
pub fn consequence(check: Check) -> Guard {
  claim every record: Record {
    if check.holds_in(record) { result.holds_in(record) }
  }

  match check {
    :field(field, :equals(value), true) => measures_as(field, value)
    :field(field, :equals(value), false) =>
      any_of([is_not_so(field, :kind(value.kind())), differs_within_kind(field, value)])
    :field(field, :distinct, false) => is_at_least(:list_length, field, 2)
    :field(field, :other_members(_, others), wanted) if wanted != others.members.is_empty() =>
      is_so(field, :kind(:object))
    :field(_, _, _) => Guard.constant(true)
    :same_text(first, second, true) => {
      gap = Sum.of_all([
        Sum.of_field(:text_length, first),
        Sum.of_field(:text_length, second).negated(),
      ])
      all_of([is_so(first, :kind(:text)), is_so(second, :kind(:text)), is_zero(gap)])
    }
    :same_text(first, second, false) => if first == second {
      is_not_so(first, :kind(:text))
    } else {
      are_not_both_empty(first, second)
    }
    :not_negative(sum) => all_of(sum.terms.map(term => range_of(term.measure, term.field)))
  }
}

// There's only one empty text, so texts that differ can't both be empty.
fn are_not_both_empty(first: Str, second: Str) -> Guard {
  claim every record: Record {
    if not has_same_text(record, first, second) { result.holds_in(record) }
  }

  any_of([is_not_so(first, :equals(:text(""))), is_not_so(second, :equals(:text("")))])
}

fn measures_as(field: Str, value: Value) -> Guard {
  claim every record: Record {
    if held_at(record, field) == value { result.holds_in(record) }
  }

  measure =
    Measure.all.first_where(each => each.kind == value.kind()) else return Guard.constant(true)
  is_zero(Sum.of_field(measure, field).plus(measure.of(value).neg()))
}

// What's known of a field that has this value's kind, but isn't this value.
fn differs_within_kind(field: Str, value: Value) -> Guard {
  claim every record: Record {
    if has_kind(record, field, value.kind()) and held_at(record, field) != value {
      result.holds_in(record)
    }
  }

  match value {
    :null => Guard.constant(false)
    :bool(truth) => is_so(field, :equals(:bool(not truth)))
    :number(n) => {
      prove every other: big.Integer { (other == n) == (other.value() == n.value()) } by {
        other.equals_by_value(n)
      }

      is_zero(Sum.of_field(:number, field).plus(n.neg())).negated()
    }
    :text(text) => {
      prove every other: Text { other.size == 0 or other.char_count() >= 1 }

      if text.is_empty() { is_at_least(:text_length, field, 1) } else { Guard.constant(true) }
    }
    :list(items) => if items.is_empty() {
      is_at_least(:list_length, field, 1)
    } else {
      Guard.constant(true)
    }
    :object(_) => Guard.constant(true)
  }
}

// What's true of a measure in every record.
fn range_of(measure: Measure, field: Str) -> Guard {
  claim every record: Record { result.holds_in(record) }

  kind = measure.kind else return range_of_presence(field)
  kind_or_zero = any_of([is_so(field, :kind(kind)), is_zero(Sum.of_field(measure, field))])
  if measure == :number {
    kind_or_zero
  } else {
    all_of([kind_or_zero, is_at_least(measure, field, 0)])
  }
}

fn range_of_presence(field: Str) -> Guard {
  claim every record: Record { result.holds_in(record) }

  all_of([
    is_at_least(:presence, field, 0),
    is_at_least(:presence, field, 2).negated(),
    any_of([is_not_so(field, :present), is_at_least(:presence, field, 1)]),
    any_of([is_so(field, :present), is_at_least(:presence, field, 1).negated()]),
  ])
}

fn is_at_least(measure: Measure, field: Str, least: u8) -> Guard {
  claim every record: Record {
    result.holds_in(record) == (measure_in(measure, record, field) >= least)
  }

  not_negative(Sum.of_field(measure, field).plus(big.Integer.from_int(-Int(least))))
}

// A guard that passes wherever both checks do. To get all that's known, try them in both orders.
pub fn joint_consequence(known: Check, other: Check) -> Guard? {
  claim every record: Record {
    if result is some(guard) and known.holds_in(record) and other.holds_in(record) {
      guard.holds_in(record)
    }
  }

  match (known, other) {
    (:field(field, known_test, known_outcome), :field(other_field, test, wanted))
      if field == other_field and outcome(test, known_test, known_outcome) == (not wanted) =>
        Guard.constant(false)
    (
      :field(field, :items_of_kind(kind), true),
      :field(other_field, :items_of_kind(other_kind), true),
    ) if field == other_field and kind != other_kind => has_at_most(field, 0)
    (:same_text(a, b, true), :field(_, _, _) | :same_text(_, _, _)) =>
      all_of([:check(moved(other, a, b)), :check(moved(other, b, a))])
    (:same_text(a, b, false), :field(field, :equals(:text(text)), true))
      if field == a or field == b => is_not_so(if field == a { b } else { a }, :equals(:text(text)))
    else => none
  }
}

// The same check, made of another field that's known to hold the same value.
fn moved(check: Check, from: Str, to: Str) -> Check {
  claim every record: Record {
    if has_same_text(record, from, to) { result.holds_in(record) == check.holds_in(record) }
  }

  match check {
    :field(field, test, wanted) if field == from => :field(to, test, wanted)
    :same_text(first, second, wanted) if first == from => :same_text(to, second, wanted)
    :same_text(first, second, wanted) if second == from => :same_text(first, to, wanted)
    else => check
  }
}
