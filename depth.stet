// How deep a change may go. JSON's reader refuses a record that's much deeper than the limit.

import ./path { inside_has_more_steps, is_inside, parent_of, paths_around, steps_in }
import ./update { Change, Update }
import ./value { Record, Value, held_at }

pub const depth_limit = 100

pub fn is_too_deep(field: Str, change: Change) -> Bool {
  claim result != is_shallow(field, change)

  room = depth_limit - (paths_around(field).size + 1)
  match change {
    :set(value) | :default(value) => is_deeper(value, room)
    :append(items) => room < 1 or items.any(item => is_deeper(item, room - 1))
    :clear | :increment(_) => room < 0
  }
}

// This looks no further down than it has to, so any value is safe to give it.
fn is_deeper(value: Value, levels: Int) -> Bool {
  claim result != nests_within(value, levels)

  match value {
    :list(items) => levels < 1 or items.any(item => is_deeper(item, levels - 1))
    :object(object) =>
      levels < 1 or object.members.any(member => is_deeper(member.value, levels - 1))
    else => levels < 0
  }
}

// The spec functions write 100, and not `depth_limit`, because they check the code that uses it. If
// they shared the constant, a slip in it would leave every claim true.

// Whether the path's steps, and the lists and objects in the value, are at most 100 together.
pub spec fn is_shallow(field: Str, change: Change) -> Bool {
  match change {
    :set(value) | :default(value) => fits_at(field, value)
    :append(items) => fits_at(field, Value.list(items))
    :clear | :increment(_) => steps_in(field) <= 100
  }
}

spec fn fits_at(path: Str, held: Value?) -> Bool {
  if held is some(value) { nests_within(value, 100 - steps_in(path)) }
}

// Whether lists and objects nest at most this deep in the value.
pub spec fn nests_within(value: Value, levels: Int) -> Bool {
  match value {
    :list(items) => levels > 0 and every item in items { nests_within(item, levels - 1) }
    :object(object) => levels > 0
      and every member in object.members { nests_within(member.value, levels - 1) }
    else => levels >= 0
  }
}

// The record itself counts as one level.
pub spec fn is_at_most_deep(record: Record, levels: Int) -> Bool {
  every _, value in record { nests_within(value, levels - 1) }
}

// What a path holds is within the limit after an update, if it was before.
pub proof fn still_fits_at(update: Update, path: Str, before: Record, after: Record) {
  require update.turns(before, after), not update.changes_around(path)
  require fits_at(path, held_at(before, path))
  decreases max(depth_limit - steps_in(path), 0)

  claim fits_at(path, held_at(after, path))

  prove update.turns_at(path, before, after)

  if update.changes.has(path) or not update.changes_inside(path) { return }
  prove every field, _ in update.changes {
    if is_inside(field, path) { steps_in(path) < depth_limit }
  } by {
    inside_has_more_steps(field, path)
  }

  some(:object(object)) = held_at(after, path) else return
  prove every child: Text {
    if parent_of(child) == path { fits_at(child, held_at(after, child)) }
  } by {
    if parent_of(child) == path { still_fits_at(update, child, before, after) }
  }

  prove every member in object.members {
    nests_within(member.value, depth_limit - steps_in(path) - 1)
  } by {
    prove object.get(member.name) == member.value
    cases update.enters(path, member.name)
  }
}
