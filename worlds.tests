// Random records, conditions and updates for tests. They draw on few fields and values, so that
// they often meet.

import random
import ./constraint { Amount, Condition, Relation }
import ./object { Object }
import ./update { Change, Update }
import ./value { Kind, Record, Value }

pub const field_names: List<Text> = ["a", "b", "c"]

pub fn pick<T: Copy + Owned>(edit rng: random.Rng, choices: [T]) -> T {
  choices[rng.below(choices.size)]
}

pub fn some_item(edit rng: random.Rng) -> Value {
  pick(edit rng, [:text("x"), :text("yé"), Value.of_int(1)])
}

pub fn some_items(edit rng: random.Rng) -> List<Value> {
  List.filled_by(rng.below(3), _ => some_item(edit rng))
}

pub fn some_value(edit rng: random.Rng) -> Value {
  match rng.below(9) {
    0 => :null
    1 => :bool(rng.below(2) == 0)
    2 | 3 => :text(pick(edit rng, ["", "x", "yé"]))
    4 | 5 => :list(some_items(edit rng))
    else => Value.of_int(rng.below(6) - 2)
  }
}

pub fn some_record(edit rng: random.Rng) -> Record {
  var record = Record()
  for field in field_names {
    if rng.below(6) > 0 { record[field] = some_value(edit rng) }
  }

  record
}

// Its members are x and y, and now and then one that no path can reach.
pub fn some_object(edit rng: random.Rng, depth: Int) -> Object {
  var values = Record()
  for name in ["x", "y"] {
    if rng.below(3) > 0 { values[name] = some_member(edit rng, depth - 1) }
  }

  if rng.below(12) == 0 { values["x.y"] = Value.of_int(1) }
  Object(values)
}

// It's often 0 or 1, so that objects are often equal.
fn some_member(edit rng: random.Rng, depth: Int) -> Value {
  if depth > 0 and rng.below(3) > 0 { return :object(some_object(edit rng, depth)) }
  if rng.below(3) > 0 { Value.of_int(rng.below(2)) } else { some_value(edit rng) }
}

// :boxed draws what :flat does, but puts all the fields in one object.
pub type Shape = flat | boxed | nested

const boxed_paths: List<Text> = ["box.a", "box.b", "box.c"]
const nested_paths: List<Text> = ["a", "a.x", "a.y", "a.x.x", "a.x.y", "b", "b.x"]

fn Shape.fields(self) -> [Text] {
  match self {
    :flat => field_names
    :boxed => boxed_paths
    :nested => nested_paths
  }
}

fn Shape.some_field(self, edit rng: random.Rng) -> Text { pick(edit rng, @fields()) }

fn Shape.some_value(self, edit rng: random.Rng) -> Value {
  if self is not :nested { some_value(edit rng) } else { some_member(edit rng, rng.below(3)) }
}

pub fn Shape.some_record(self, edit rng: random.Rng) -> Record {
  match self {
    :flat => some_record(edit rng)
    :boxed => Map.of_pairs([("box", Value.object(Object(some_record(edit rng))))])
    :nested => some_nested_record(edit rng)
  }
}

pub fn some_nested_record(edit rng: random.Rng) -> Record {
  var record = Record()
  if rng.below(6) > 0 { record["a"] = some_member(edit rng, 1 + rng.below(2)) }
  if rng.below(6) > 0 { record["b"] = some_member(edit rng, rng.below(2)) }
  record
}

pub fn some_amount(edit rng: random.Rng, depth: Int, shape: Shape = :flat) -> Amount {
  field = shape.some_field(edit rng)
  match rng.below(if depth > 0 { 9 } else { 7 }) {
    0..=2 => :constant(rng.below(6) - 2)
    3 | 4 => :number(field)
    5 => :text_length(field)
    6 => :list_length(field)
    7 => :sum(List.filled_by(rng.below(4), _ => some_amount(edit rng, depth - 1, shape)))
    else => :times(rng.below(6) - 2, some_amount(edit rng, depth - 1, shape))
  }
}

pub fn some_condition(edit rng: random.Rng, depth: Int, shape: Shape = :flat) -> Condition {
  field = shape.some_field(edit rng)
  match rng.below(if depth > 0 { 22 } else { 12 }) {
    0 => :present(field)
    1 => :kind(field, pick(edit rng, Kind.all))
    2 | 3 => :one_of(field, List.filled_by(1 + rng.below(3), _ => shape.some_value(edit rng)))
    4..=6 => :compare(
      some_amount(edit rng, 2, shape),
      pick(edit rng, Relation.all),
      some_amount(edit rng, 1, shape),
    )
    7 => :same_text(field, shape.some_field(edit rng))
    8 => :contains(field, some_item(edit rng))
    9 => :distinct(field)
    10 => :items_of_kind(field, pick(edit rng, [:text, :number]))
    11 => :items_among(field, some_items(edit rng))
    12 | 13 => :all(List.filled_by(rng.below(3), _ => some_condition(edit rng, depth - 1, shape)))
    14..=16 => :any(List.filled_by(rng.below(4), _ => some_condition(edit rng, depth - 1, shape)))
    17 | 18 => :negate(some_condition(edit rng, depth - 1, shape))
    else => :implies(
      some_condition(edit rng, depth - 1, shape),
      some_condition(edit rng, depth - 1, shape),
    )
  }
}

pub fn some_change(edit rng: random.Rng, shape: Shape) -> Change {
  match rng.below(10) {
    0..=2 => :set(shape.some_value(edit rng))
    3 => :clear
    4 | 5 => :increment(rng.below(5) - 2)
    6..=8 => :default(shape.some_value(edit rng))
    else => :append(some_items(edit rng))
  }
}

pub fn some_update(edit rng: random.Rng, shape: Shape = :flat) -> Update {
  var fields = copy shape.fields()
  loop {
    rng.shuffle(edit fields)
    count = 1 + rng.below(if shape is :nested { 3 } else { 2 })
    pairs = fields[..count].map(field => (field, some_change(edit rng, shape)))
    return Update(pairs) catch _ { continue }
  }
}

// The least that a caller may fetch: the fields, with objects emptied unless they're needed whole.
pub fn cut_down(record: Record, fields: [Text], whole: [Text], prefix: Str = "") -> Record {
  var kept = Record()
  for name, value in record {
    path = "{prefix}{name}"
    if name.has('.') { continue }
    if value is :object(object) and not whole.has(path) {
      members = cut_down(object.to_map(), fields, whole, "{path}.")
      if fields.has(path) or not members.is_empty() { kept[name] = :object(Object(members)) }
    } else if fields.has(path) {
      kept[name] = value
    }
  }

  kept
}
