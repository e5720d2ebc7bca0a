// What a record holds.

import big
import json { Json }
import ./object { Object }
import ./path { is_inside, is_within, last_step, parent_of }
import ./wording

// Numbers are whole and of any size, so an increment can't overflow.
pub type Value =
  | null
  | bool(Bool)
  | number(big.Integer)
  | text(Text)
  | list(List<Value>)
  | object(Object)

pub type Kind = null | bool | number | text | list | object

// A field that has no entry is absent, which isn't the same as holding :null.
pub type Record = Map<Text, Value>

pub fn Value.of_int(n: Int) -> Value { :number(big.Integer.from_int(n)) }

pub Value is Shown {
  fn text(self) -> Text { wording.value_text(self) }
}

// A value is written as plain JSON.
pub Value is Json

pub Value is StandIn {
  fn stand_in(self) -> json.Tree { tree_of(self) }

  rejection = "must be null, true, false, a whole number, a string, or a list or an object of those"

  fn from_stand_in(take tree: json.Tree) -> Value? { value_of(tree) }
}

fn tree_of(value: Value) -> json.Tree {
  match value {
    :null => :null
    :bool(truth) => :bool(truth)
    :number(n) => :number(json.Number.of(n.decimal()) else panic("digits are a JSON number"))
    :text(text) => :text(text)
    :list(items) => :list(items.map(item => tree_of(item)))
    :object(object) =>
      json.from_members(object.members.map(member => (member.name[..], tree_of(member.value))))
  }
}

fn value_of(tree: json.Tree) -> Value? {
  match tree {
    :null => Value.null
    :bool(truth) => Value.bool(truth)
    :number(number) => Value.number(try big.Integer.parse_decimal(number.source))
    :text(text) => Value.text(text)
    :list(trees) => {
      var items = List<Value>()
      for item in trees { items.push(try value_of(item)) }
      Value.list(items)
    }
    :object(fields) => {
      var values = Record()
      for at, name in fields.names { values[name] = try value_of(fields.values[at]) }
      Value.object(Object(values))
    }
  }
}

pub fn Value.kind(self) -> Kind {
  match self {
    :null => :null
    :bool(_) => :bool
    :number(_) => :number
    :text(_) => :text
    :list(_) => :list
    :object(_) => :object
  }
}

// What a record holds at a path. It's absent if a step on the way is absent or isn't an object.
pub fn value_at(record: Record, path: Str) -> read Value? {
  decreases path.size
  claim result == held_at(record, path)

  parent = parent_of(path) else return record.get(path)

  // allow(deep-input): it's as deep as the path, and only a constraint's can be long.
  :object(object) = try value_at(record, parent) else return none
  object.get(last_step(path))
}

// A number that can be taken from a value of one kind. A text's length counts Unicode code points.
// :presence is 1 for a value of any kind.
pub table Measure | kind: Kind? {
  number          | :number
  text_length     | :text
  list_length     | :list
  presence        | none
}

// Returns 0 for a value of another kind.
pub fn Measure.of(self, value: Value) -> big.Integer {
  claim result.value() == measure_of(self, value)

  match (self, value) {
    (:number, :number(n)) => n
    (:text_length, :text(text)) => big.Integer.from_int(text.char_count())
    (:list_length, :list(items)) => big.Integer.from_int(items.size)
    (:presence, _) => big.Integer.from_int(1)
    else => big.Integer.from_int(0)
  }
}

// Returns 0 for a field that's absent or of another kind.
pub fn Measure.of_field(self, record: Record, field: Str) -> big.Integer {
  claim result.value() == measure_in(self, record, field)

  if value_at(record, field) is some(value) { @of(value) } else { big.Integer.from_int(0) }
}

pub fn is_of_kind(record: Record, field: Str, kind: Kind) -> Bool {
  claim result == has_kind(record, field, kind)

  value_at(record, field) is some(value) and value.kind() == kind
}

pub fn are_same_text(record: Record, first: Str, second: Str) -> Bool {
  claim result == has_same_text(record, first, second)

  value_at(record, first) is some(:text(a))
    and value_at(record, second) is some(:text(b))
    and a == b
}

pub fn has_no_repeats(items: [Value]) -> Bool {
  claim result == are_distinct(items)

  var seen = Set<Value>()
  for at, item in items {
    invariant every other: Value { seen.has(other) == items[..at].has(other) }

    if seen.has(item) { return false }
    seen.add(item)
  }

  true
}

pub fn are_among(items: [Value], values: [Value]) -> Bool {
  claim result == every item in items { values.has(item) }

  allowed = Set.of(values)
  items.all(item => allowed.has(item))
}

// What a path means.
pub spec fn held_at(record: Record, path: Str) -> Value? {
  decreases path.size

  parent = parent_of(path) else return record.get(path)
  member_of(held_at(record, parent), last_step(path))
}

pub spec fn member_of(value: Value?, name: Str) -> Value? {
  if value is some(:object(object)) { object.get(name) } else { none }
}

// Whether the object has just the value's members, leaving out those with these names.
pub spec fn has_other_members(value: Value?, names: [Text], object: Object) -> Bool {
  every name: Text {
    object.get(name) == if names.has(name) { none } else { member_of(value, name) }
  }
}

proof fn only_objects_have_members(value: Value?, names: [Text], object: Object) {
  about has_other_members(value, names, object)

  claim if not is_object(value) {
    has_other_members(value, names, object) == object.members.is_empty()
  }

  if object.members.first() is some(member) { prove object.get(member.name) is not none }
}

pub spec fn is_object(value: Value?) -> Bool { value is some(:object(_)) }

// Whether two records hold the same at a path, if an object's members are left out.
pub spec fn look_alike(one: Record, other: Record, path: Str) -> Bool {
  held_at(one, path) == held_at(other, path)
    or (is_object(held_at(one, path)) and is_object(held_at(other, path)))
}

pub proof fn only_objects_hold_fields(record: Record, inner: Str, outer: Str) {
  decreases inner.size

  claim if is_inside(inner, outer) and held_at(record, inner) is not none {
    is_object(held_at(record, outer))
  }

  if parent_of(inner) is some(parent) { only_objects_hold_fields(record, parent, outer) }
}

pub proof fn nothing_in_absent(inner: Str, outer: Str) {
  require is_within(inner, outer)

  claim every record: Record {
    if held_at(record, outer) is none { held_at(record, inner) is none }
  }

  prove every record: Record {
    if held_at(record, outer) is none { held_at(record, inner) is none }
  } by {
    only_objects_hold_fields(record, inner, outer)
  }
}

pub proof fn same_inside(one: Record, other: Record, inner: Str, outer: Str) {
  about is_inside(inner, outer), held_at(one, outer), held_at(other, outer)

  decreases inner.size

  claim if is_inside(inner, outer) and held_at(one, outer) == held_at(other, outer) {
    held_at(one, inner) == held_at(other, inner)
  }

  if parent_of(inner) is some(parent) { same_inside(one, other, parent, outer) }
}

pub spec fn has_kind(record: Record, field: Str, kind: Kind) -> Bool {
  held_at(record, field) is some(value) and value.kind() == kind
}

pub spec fn has_same_text(record: Record, first: Str, second: Str) -> Bool {
  has_kind(record, first, :text) and held_at(record, first) == held_at(record, second)
}

pub spec fn measure_of(measure: Measure, value: Value) -> Int {
  match (measure, value) {
    (:number, :number(n)) => n.value()
    (:text_length, :text(text)) => text.char_count()
    (:list_length, :list(items)) => items.size
    (:presence, _) => 1
    else => 0
  }
}

pub spec fn measure_in(measure: Measure, record: Record, field: Str) -> Int {
  if held_at(record, field) is some(value) { measure_of(measure, value) } else { 0 }
}

pub spec fn are_distinct(items: [Value]) -> Bool {
  every j in 0..items.size {
    every i in 0..j { items[i] != items[j] }
  }
}
