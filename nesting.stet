// What an object and the fields inside it say about each other.

import ./guard { Guard, Test, all_of, is_not_so, is_so }
import ./object { Object, equal_by_members }
import ./path { last_step, parent_of }
import ./value { Record, Value, has_other_members, held_at, member_of }

// Splits a comparison with an object into tests of some of the field's children, and a test of its
// other members. Returns none if the test doesn't look at those children.
pub fn opened(field: Str, test: Test, children: [Text]) -> Guard? {
  proved require every child in children { parent_of(child) == field }

  claim every record: Record {
    if result is some(guard) { guard.holds_in(record) == test.holds_in(record, field) }
  }

  claim every name: Text {
    if result is some(guard) and guard.mentions(name) { name == field or children.has(name) }
  }

  claim if result is none and test.needs_whole() {
    test is :other_members(names, _) and every child in children { names.has(last_step(child)) }
  }

  match test {
    :equals(:object(object)) => {
      prove every record: Record {
        if held_at(record, field) is some(:object(held)) {
          (held == object) == Test.other_members([], object).holds_in(record, field)
        }
      } by {
        if held_at(record, field) is some(:object(held)) { equal_by_members(held, object) }
      }

      all_of([is_so(field, :kind(:object)), split(field, [], object, children)])
    }
    :other_members(names, object) => {
      skipped = Set.of(names)
      seen = children.filter(child => not skipped.has(last_step(child)))
      if seen.is_empty() { none } else { split(field, names, object, seen) }
    }
    else => none
  }
}

fn split(field: Str, skipped: [Text], object: Object, children: [Text]) -> Guard {
  proved require every child in children {
    parent_of(child) == field and not skipped.has(last_step(child))
  }

  claim every record: Record {
    result.holds_in(record) == has_other_members(held_at(record, field), skipped, object)
  }

  claim every name: Text {
    if result.mentions(name) { name == field or children.has(name) }
  }

  names: List<Text> = children.map(child => last_step(child))
  others = object.without(names)
  all_names = (copy skipped + names[..]).sorted()
  prove every record: Record {
    has_other_members(held_at(record, field), skipped, object)
      == (has_other_members(held_at(record, field), all_names, others)
        and every child in children { held_at(record, child) == object.get(last_step(child)) })
  } by {
    prove every name: Text {
      all_names.has(name) == (names.has(name) or skipped.has(name))
    }

    prove every child in children {
      held_at(record, child) == member_of(held_at(record, field), last_step(child))
    }
  }

  all_of([is_so(field, :other_members(all_names, others)), match_members(children, object)])
}

// Passes if each child holds what the object has under its name.
fn match_members(children: [Text], object: Object) -> Guard {
  claim every record: Record {
    result.holds_in(record)
      == every child in children { held_at(record, child) == object.get(last_step(child)) }
  }

  claim every name: Text {
    if result.mentions(name) { children.has(name) }
  }

  all_of(children.map(child => match object.get(last_step(child)) {
    some(value) => is_so(child, :equals(value))
    none => is_not_so(child, :present)
  }))
}
