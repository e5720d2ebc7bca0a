// How deep an update may go, through the package's public names.

import json
import random
import ./patchcheck { Change, Constraint, Object, Record, Schema, TooDeep, Update, Value }
import ./worlds { pick }

fn path_of(steps: Size) -> Text { List.filled(steps, "a").join(".") }

fn in_lists(count: Size) -> Value {
  var value = Value.of_int(1)
  for _ in 0..count { value = :list([value]) }
  value
}

test "an update that's 100 deep is allowed, and leaves a record that can be read back" {
  (steps, change) = each(
    (100, Change.set(in_lists(0))),
    (60, Change.set(in_lists(40))),
    (1, Change.set(in_lists(99))),
    (99, Change.append([in_lists(0)])),
  )

  update = Update.from_json(json.encode_deep(Update([(path_of(steps), change)])))
  expect Schema([]).plan(update).decide(Record()) == :accept
  record = update.apply(Record())
  expect json.decode<Record>(json.encode_deep(record)) == record
}

test "a deeper one is refused, and its path is named" {
  (steps, change) = each(
    (101, Change.set(in_lists(0))),
    (102, Change.set(in_lists(0))),
    (101, Change.clear),
    (60, Change.set(in_lists(41))),
    (60, Change.set(in_lists(60))),
    (100, Change.append([in_lists(0)])),
    (30_000, Change.default(:null)),
  )

  field = path_of(steps)
  text = json.encode_deep(Map.of_pairs([(field, change)]))
  expect Update([(field, change)]) fails TooDeep(refusal) and refusal.field == field
  expect Update.from_json(text) fails TooDeep(refusal) and refusal.field == field
  expect json.decode<Update>(text) fails json.Error { .. }
}

expect "{TooDeep { field: "a.b" }}" == "the change to a.b is more than 100 deep"

test "a value that's too deep for JSON's reader is refused by that" {
  change = Change.set(in_lists(101))
  expect Update([("a", change)]) fails TooDeep { field: "a" }
  expect Update.from_json(json.encode_deep(Map.of_pairs([("a", change)]))) fails json.Error { .. }
}

test "a constraint's path may be deeper" {
  schema = Schema([Constraint { name: "rule", condition: :negate(:present(path_of(300))) }])
  expect schema.plan(Update([("a", :set(:null))])).answer == :accept
}

// Lists and objects nest this deep in it, along one branch. The innermost may be empty.
fn some_nest(edit rng: random.Rng, levels: Int) -> Value {
  if levels == 0 { return :null }
  var items = List<Value>()
  if levels > 1 or rng.below(2) == 0 { items = [:null, some_nest(edit rng, levels - 1), :null] }
  if rng.below(2) == 0 { return :list(items) }
  var members = Record()
  for at, item in items { members["m.{at}"] = item }
  :object(Object(members))
}

// A change, and the depth that it adds to its path's.
fn some_deep_change(edit rng: random.Rng, levels: Int) -> (Change, Int) {
  match rng.below(6) {
    0 => (:set(some_nest(edit rng, levels)), levels)
    1 => (:default(some_nest(edit rng, levels)), levels)
    2 => (:append([:null, some_nest(edit rng, levels)]), levels + 1)
    3 => (:append([]), 1)
    4 => (:increment(1), 0)
    else => (:clear, 0)
  }
}

test "an update of any sort is refused just if it's over 100 deep, and else its record reads back" {
  var rng = random.new(each(0..4))
  for _ in 0..100 {
    (change, added) = some_deep_change(edit rng, rng.below(100))
    steps = max(99 + rng.below(5) - added, 1)
    path = List.filled_by(steps, _ => pick(edit rng, ["a", "", "é"])).join(".")
    changes = Map.of_pairs([("z", Change.clear), (path, change)])
    text = json.encode_deep(changes)
    updates: List<Update?> = [
      Update(changes.into_list()) catch _ { none },
      Update.from_json(text) catch _ { none },
      json.try_decode<Update>(text),
    ]

    for made in updates {
      expect (made is none) == (steps + added > 100)
      update = made else continue
      record = update.apply(Record())
      expect json.decode<Record>(json.encode_deep(record)) == record
    }
  }
}
