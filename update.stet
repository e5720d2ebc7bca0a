// Partial updates, and how they're made.

part update/apply, update/questions, update/meaning

import json { Json }
import ./depth { depth_limit, is_shallow, is_too_deep }
import ./object { Object }
import ./path {
  Outline, first_step, is_inside, is_within, last_step, one_path_to_a_member, outer_paths_nest,
  parent_of, paths_around, step_toward,
}
import ./value {
  Record, Value, has_kind, has_other_members, held_at, is_object, measure_in, member_of,
  only_objects_hold_fields, same_inside,
}

// An increment treats an absent field as 0, and an append treats one as an empty list. Neither fits
// a field that holds any other kind of value, including :null. A default sets a field that's
// absent, and leaves any other as it is. Every change but a clear creates the absent objects on its
// way, and doesn't fit if a step holds anything else.
pub type Change = set(Value) | clear | increment(Int) | append(List<Value>) | default(Value)

pub Change is Json

// A field that has no change stays as it is.
pub type Update {
  pub readonly changes: Map<Text, Change>,
  internal readonly outline: Outline,

  // The fields that are given a default.
  internal readonly defaulted: Set<Text>,

  // For each object that a change would create if it were absent, the first such change's field.
  creators: Map<Text, Text>,
}
  claim not has_overlap(@changes)
  claim are_shallow(@changes)
  claim every field: Text {
    @defaulted.has(field) == (@changes.get(field) is some(:default(_)))
  }
  claim every parent: Text {
    every child: Text {
      @outline.children_of(parent).has(child)
        == (parent_of(child) == parent and any field, _ in @changes { is_within(field, child) })
    }
  }
  claim every parent: Text { @outline.children_of(parent).all_distinct(child => child) }
  claim every path: Text {
    @creators.has(path) == any field, change in @changes { change.creates(field, path) }
  }

// In JSON, an update is an object with a member for each change.
pub Update is Json

pub Update is StandIn {
  fn stand_in(self) -> Map<Text, Change> { @changes }

  rejection = "can't change both a path and one inside it, nor go more than 100 deep"

  fn from_stand_in(take changes: Map<Text, Change>) -> Update? {
    update_of(changes) catch _ { none }
  }
}

// An update names a field twice, so one of the changes would be lost.
pub data RepeatedField { field: Text }

pub RepeatedField is Shown {
  fn text(self) -> LogLine { "the update changes {@field} twice" }
}

// An update names a path and one inside it, so the result would depend on their order.
pub data OverlappingFields { outer: Text, inner: Text }

pub OverlappingFields is Shown {
  fn text(self) -> LogLine {
    "the update changes both {@outer} and {@inner}, which is inside it"
  }
}

// A change's path and value are too deep together, so its record might not be read back.
pub data TooDeep { field: Text }

pub TooDeep is Shown {
  fn text(self) -> LogLine { "the change to {@field} is more than {depth_limit} deep" }
}

// A change met a value of another kind, in its field or on the way to it.
pub data WrongKind { field: Text }

pub WrongKind is Shown {
  fn text(self) -> LogLine { "{@field} holds the wrong kind of value for its change" }
}

pub fn Update.new(take pairs: List<(Text, Change)>) -> Update
    fails RepeatedField | OverlappingFields | TooDeep {
  // It has each change that was given, a clear included, and no other.
  claim succeeds
    == ((old pairs).all_distinct(pair => pair.0) and every one in old pairs {
      is_shallow(one.0, one.1) and every other in old pairs { not is_inside(one.0, other.0) }
    })

  claim if succeeds {
    every pair in old pairs { result.changes.get(pair.0) == pair.1 }
  }

  claim if succeeds {
    every field, _ in result.changes {
      any pair in old pairs { pair.0 == field }
    }
  }

  var changes = Map<Text, Change>()
  for (field, change) in take pairs {
    if changes.has(field) { fail RepeatedField { field } }
    changes[field] = change
  }

  update_of(changes)
}

// Like `json.decode<Update>`, but it says which paths overlap or are too deep. A json.Error can't,
// since its reason never quotes the input.
pub fn Update.from_json(source: [u8]) -> Update fails json.Error | OverlappingFields | TooDeep {
  update_of(json.decode<Map<Text, Change>>(source))
}

fn update_of(take changes: Map<Text, Change>) -> Update fails OverlappingFields | TooDeep {
  claim fails == (has_overlap(old changes) or not are_shallow(old changes))
  claim if succeeds { identical(result.changes, old changes) }

  // This comes first, since the rest takes time as the square of a path's length.
  refuse_too_deep(changes)
  var creators = Map<Text, Text>()
  for inner, change in changes {
    invariant every path: Text {
      creators.has(path)
        == any field, each in changes { not _rest.has(field) and each.creates(field, path) }
    }

    around = paths_around(inner)
    if around.first_where(path => changes.has(path)) is some(outer) {
      fail OverlappingFields { outer, inner }
    }

    if change is not :clear {
      for path in around { _ = creators.get_or_insert(path, inner) }
    }
  }

  Update { outline: Outline(changes.keys()), defaulted: defaulted_in(changes), creators, changes }
}

fn refuse_too_deep(changes: Map<Text, Change>) fails TooDeep {
  claim succeeds == are_shallow(changes)

  for field, change in changes {
    if is_too_deep(field, change) { fail TooDeep { field } }
  }
}

fn defaulted_in(changes: Map<Text, Change>) -> Set<Text> {
  claim every field: Text {
    result.has(field) == (changes.get(field) is some(:default(_)))
  }

  var defaulted = Set<Text>()
  for field, change in changes {
    if change is :default(_) { defaulted.add(field) }
  }

  defaulted
}

spec fn has_overlap(changes: Map<Text, Change>) -> Bool {
  any inner, _ in changes {
    any outer, _ in changes { is_inside(inner, outer) }
  }
}

spec fn are_shallow(changes: Map<Text, Change>) -> Bool {
  every field, change in changes { is_shallow(field, change) }
}
