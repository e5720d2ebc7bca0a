// What an object and the fields inside it say about each other.

import ./effort { Effort }
import ./guard { Guard, Test, all_hold, all_of, any_of, is_not_so, is_so }
import ./object { Object, equal_by_members }
import ./path { Outline, is_inside_any, last_step, parent_of }
import ./value { Record, Value, has_other_members, held_at, member_of }

// The solver takes fields to be independent. So this adds to what's known how the paths that it and
// the goal name bear on each other. What it adds is true of every record.
pub fn with_nesting(known: Guard, goal: Guard, steps: Size) -> Guard {
  claim every record: Record { result.holds_in(record) == known.holds_in(record) }

  if is_flat(known) and is_flat(goal) { return known }
  comparisons = comparisons_in(goal) + comparisons_in(known)
  var named = Set.of(goal.paths() + known.paths())
  for (field, test) in comparisons {
    if test is :other_members(names, _) { named.extend(names.map(name => "{field}.{name}")) }
  }

  inner = named.keys().filter(path => is_inside_any(path, named))
  if inner.is_empty() { return known }
  outline = Outline(inner)
  all_of([known, links_to_parents(outline, named), links_to_members(outline, comparisons, steps)])
}

pub fn is_flat(guard: Guard) -> Bool {
  match guard {
    :all(parts) | :any(parts) => parts.all(part => is_flat(part))
    :check(:field(field, test, _)) => not field.has('.') and test is not :other_members(_, _)
    :check(:same_text(first, second, _)) => not first.has('.') and not second.has('.')
    :check(:not_negative(sum)) => sum.terms.all(term => not term.field.has('.'))
  }
}

fn comparisons_in(guard: Guard) -> List<(Text, Test)> {
  match guard {
    :all(parts) | :any(parts) => parts.flat_map(part => comparisons_in(part))
    :check(:field(field, test, _)) if test.needs_whole() => [(field, test)]
    :check(_) => []
  }
}

// A field is only present in an object. That's said of each step between two paths that are named.
fn links_to_parents(outline: Outline, take named: Set<Text>) -> Guard {
  claim every record: Record { result.holds_in(record) }

  var links = List<Guard>()
  for parent in outline.parents().sorted_by(path => path.size) {
    invariant every record: Record { all_hold(links, record) }

    if not named.has(parent) { continue }
    children = outline.children_of(parent)
    named.extend(children)
    are_absent = all_of(children.map(child => is_not_so(child, :present)))
    links.push(any_of([is_so(parent, :kind(:object)), are_absent]))
  }

  all_of(links)
}

// Each comparison passes exactly when its parts do, and so on for the comparisons among those.
fn links_to_members(outline: Outline, take waiting: List<(Text, Test)>, steps: Size) -> Guard {
  claim every record: Record { result.holds_in(record) }

  var links = List<Guard>(), seen = Set<(Text, Test)>(), effort = Effort(steps)
  while not effort.is_spent() and waiting.pop() is some((field, test)) {
    invariant every record: Record { all_hold(links, record) }

    if not seen.add((field, test)) { continue }
    parts = opened(field, test, outline.children_of(field)) else continue
    effort.spend(parts.weight())
    waiting.append(comparisons_in(parts))
    links.push(any_of([is_so(field, test), parts.negated()]))
    links.push(any_of([is_not_so(field, test), parts]))
  }

  all_of(links)
}

// Splits a comparison with an object into tests of some of the field's children, and a test of its
// other members. Returns none if the test doesn't look at those children.
pub fn opened(field: Str, test: Test, children: [Text]) -> Guard? {
  proved require every child in children { parent_of(child) == field }

  claim every record: Record {
    if result is some(guard) { guard.holds_in(record) == test.holds_in(record, field) }
  }

  claim every name: Text {
    if result is some(guard) and guard.mentions(name) { name == field or children.has(name) }
  }

  claim if result is none and test.needs_whole() {
    test is :other_members(names, _) and every child in children { names.has(last_step(child)) }
  }

  match test {
    :equals(:object(object)) => {
      prove every record: Record {
        if held_at(record, field) is some(:object(held)) {
          (held == object) == Test.other_members([], object).holds_in(record, field)
        }
      } by {
        if held_at(record, field) is some(:object(held)) { equal_by_members(held, object) }
      }

      all_of([is_so(field, :kind(:object)), split_by_members(field, [], object, children)])
    }
    :other_members(names, object) => {
      skipped = Set.of(names)
      seen = children.filter(child => not skipped.has(last_step(child)))
      if seen.is_empty() { none } else { split_by_members(field, names, object, seen) }
    }
    else => none
  }
}

// An `:other_members` test, as a test of each child and one of the members that are left.
fn split_by_members(field: Str, skipped: [Text], object: Object, children: [Text]) -> Guard {
  proved require every child in children {
    parent_of(child) == field and not skipped.has(last_step(child))
  }

  claim every record: Record {
    result.holds_in(record) == has_other_members(held_at(record, field), skipped, object)
  }

  claim every name: Text {
    if result.mentions(name) { name == field or children.has(name) }
  }

  names: List<Text> = children.map(child => last_step(child))
  others = object.without(names)
  all_names = (copy skipped + names[..]).sorted()
  prove every record: Record {
    has_other_members(held_at(record, field), skipped, object)
      == (has_other_members(held_at(record, field), all_names, others)
        and every child in children { held_at(record, child) == object.get(last_step(child)) })
  } by {
    prove every name: Text {
      all_names.has(name) == (names.has(name) or skipped.has(name))
    }

    prove every child in children {
      held_at(record, child) == member_of(held_at(record, field), last_step(child))
    }
  }

  all_of([is_so(field, :other_members(all_names, others)), match_members(children, object)])
}

// Passes if each child holds what the object has under its name.
fn match_members(children: [Text], object: Object) -> Guard {
  claim every record: Record {
    result.holds_in(record)
      == every child in children { held_at(record, child) == object.get(last_step(child)) }
  }

  claim every name: Text {
    if result.mentions(name) { children.has(name) }
  }

  all_of(children.map(child => match object.get(last_step(child)) {
    some(value) => is_so(child, :equals(value))
    none => is_not_so(child, :present)
  }))
}
