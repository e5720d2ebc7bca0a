// How deep a record may become. JSON's reader refuses one that's much deeper than the limit.

import ./value { Record, Value }

// Whether lists and objects nest at most this deep in the value.
pub spec fn nests_within(value: Value, levels: Int) -> Bool {
  match value {
    :list(items) => levels > 0 and every item in items { nests_within(item, levels - 1) }
    :object(object) => levels > 0
      and every member in object.members { nests_within(member.value, levels - 1) }
    else => levels >= 0
  }
}

// The record itself counts as one level.
pub spec fn is_at_most_deep(record: Record, levels: Int) -> Bool {
  every _, value in record { nests_within(value, levels - 1) }
}
