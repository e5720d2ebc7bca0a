// Compares the fields that a plan reads with what trying every record shows to be needed.

import json
import ./brute_force { World, with_field }
import ./patchcheck { Amount, Change, Condition, Kind, Object, Record, Relation, Update, Value }
import ./test/shorthand { if_present, not_negative, schema_of }

const numbers: List<Text> = ["a", "b", "c"]

fn texts(words: [Text]) -> List<Value> { words.map(word => :text(word)) }

fn up_to_three() -> List<Value> { List.filled_by(4, n => Value.of_int(n)) }

fn or_absent(values: [Value]) -> List<Value?> {
  var choices: List<Value?> = [none]
  for value in values { choices.push(value) }
  choices
}

fn setting(values: [Value]) -> List<Change> { values.map(value => :set(value)) }

// If the amount's field is of the right kind, the amount is from 0 to `most`.
fn bounded(amount: Amount, most: Int) -> Condition {
  :negate(:any([
    :compare(amount, :less, :constant(0)),
    :compare(amount, :greater, :constant(most)),
  ]))
}

fn comparisons(left: Amount, rights: [Amount]) -> List<Condition> {
  rights.flat_map(right => Relation.all.map(relation => Condition.compare(left, relation, right)))
}

// Numbers that are always from 0 to 3, and a state that's one of two texts, or absent.
fn small_numbers() -> World {
  states = texts(["x", "y"])
  var tests = List<Condition>()
  for at, field in numbers {
    (next, last) = (Amount.number(numbers[(at + 1) % 3]), Amount.number(numbers[(at + 2) % 3]))

    // Tests are repeated, so that those with few forms are drawn often enough.
    for n in 0..4 {
      tests.extend(comparisons(:number(field), [:constant(n), next, last]))
      tests.extend(comparisons(:sum([next, last]), [:number(field)]))
      for _ in Relation.all {
        tests.extend([:present("state"), :one_of("state", [states[n % 2]])])
        tests.push(:one_of(field, [Value.of_int(n)]))
      }
    }
  }

  steps: List<Change> = [:increment(-1), :increment(1)]
  var world = World {
    values: Map.of(numbers, field => (field, up_to_three().map(n => some(n)))),
    domains: numbers.map(field => :all([
      not_negative(field),
      :compare(:number(field), :at_most, :constant(3)),
    ])),
    tests,
    changes: Map.of(numbers, field => (field, setting(up_to_three()) + steps + steps)),
  }

  world.values["state"] = or_absent(states)
  world.domains.push(if_present("state", :one_of("state", states)))
  world.changes["state"] = setting(states) + [:clear]
  world
}

// Numbers that may be absent, null or of another kind.
fn loose_numbers() -> World {
  others: List<Value> = [:null, :text("x")]
  steps: List<Change> = [:clear, :increment(-1), :increment(0), :increment(1), :append([])]
  var tests = List<Condition>()
  for at, field in numbers {
    (next, last) = (Amount.number(numbers[(at + 1) % 3]), Amount.number(numbers[(at + 2) % 3]))
    tests.extend(comparisons(:number(field), [:constant(at + 1), next, :sum([next, last])]))
    for kind in [Kind.number, :null, :text] { tests.extend([:present(field), :kind(field, kind)]) }

    tests.extend([:one_of(field, [:null, Value.of_int(0)]), :one_of(field, [Value.of_int(2)])])
  }

  World {
    values: Map.of(
      numbers,
      field => (field, or_absent(up_to_three() + others + [:bool(true), :list([])])),
    ),
    domains: numbers.map(field => bounded(:number(field), 3)),
    tests,
    changes: Map.of(numbers, field => (field, setting(up_to_three() + others) + steps)),
  }
}

// Texts that are compared with each other, with given ones and by length. Each length has as many
// texts that no test names as there are fields.
fn three_texts() -> World {
  named = texts(["", "x", "yé"])
  var tests = List<Condition>()
  for at, field in numbers {
    next = numbers[(at + 1) % 3]
    tests.extend(comparisons(:text_length(field), [:constant(1), :text_length(next)]))
    for text in named {
      tests.extend([:one_of(field, [text]), :same_text(field, next)])
    }

    tests.extend([:present(field), :kind(field, :text), :one_of(field, named[1..])])
  }

  unnamed = texts(["p", "q", "r", "pp", "qq", "rr"])
  World {
    values: Map.of(
      numbers,
      field => (field, or_absent(named + unnamed + [Value.of_int(0)] + [:null])),
    ),
    domains: numbers.map(field => bounded(:text_length(field), 2)),
    tests,
    changes: Map.of(numbers, field => (field, setting(named + [:null]) + [:clear, :increment(1)])),
  }
}

// Each list of up to `most` of the items, in one order.
fn bags(items: [Value], most: Size) -> List<List<Value>> {
  var lists: List<List<Value>> = [[]]
  if most == 0 { return lists }
  for at, item in items {
    lists.extend(bags(items[at..], most - 1).map(rest => [item] + rest))
  }

  lists
}

// Two lists, a text and a number, which are tested only for their sizes.
fn lengths() -> World {
  lists: List<Value> = bags([:null], 3).map(items => :list(items))
  appends: List<Change> = bags([:null], 2).map(items => :append(items))
  words = texts(["", "é", "xy"])
  (a, b) = (Amount.list_length("a"), Amount.list_length("b"))
  (text, count) = (Amount.text_length("text"), Amount.number("count"))
  World {
    values: Map.of_pairs([
      ("a", or_absent(lists + [:null])),
      ("b", or_absent(lists + [:null])),
      ("text", or_absent(words)),
      ("count", or_absent(up_to_three())),
    ]),
    domains: [
      bounded(a, 3),
      bounded(b, 3),
      bounded(text, 2),
      bounded(count, 3),
      :implies(:present("text"), :kind("text", :text)),
      :implies(:present("count"), :kind("count", :number)),
    ],
    tests: comparisons(a, [:constant(1), :constant(2), b, count, text])
      + comparisons(count, [:constant(2), b, text, :sum([a, b])])
      + ["a", "b", "text", "count"].map(field => Condition.present(field))
      + [:kind("a", :list), :one_of("a", [:list([])]), :one_of("text", [:text("")])],
    changes: Map.of_pairs([
      ("a", setting(lists) + appends + appends + [:clear]),
      ("b", setting(lists[..2]) + appends + [:clear]),
      ("text", setting(words) + [:clear]),
      ("count", setting(up_to_three()) + [:increment(1), :increment(2), :increment(-1), :clear]),
    ]),
  }
}

// A list whose items are tested, and a number. There are enough items that no test names to fill a
// list with texts, or with numbers, and have no repeats.
fn items() -> World {
  (x, y, one) = (Value.text("x"), Value.text("y"), Value.of_int(1))
  unnamed = texts(["p", "q", "r"]) + [Value.of_int(2), Value.of_int(3), Value.of_int(4), :null]
  lists: List<Value> = bags([x, y, one] + unnamed, 3).map(items => :list(items))
  given = bags([x, y, one], 2)
  tests: List<Condition> = [
    :present("list"),
    :kind("list", :list),
    :one_of("list", [:list([])]),
    :contains("list", x),
    :contains("list", y),
    :contains("list", one),
    :distinct("list"),
    :items_of_kind("list", :text),
    :items_of_kind("list", :number),
    :items_among("list", [x]),
    :items_among("list", [x, y]),
    :items_among("list", [y, one]),
    :compare(:number("count"), :at_least, :constant(2)),
  ]

  World {
    values: Map.of_pairs([
      ("list", or_absent(lists + [:null])),
      ("count", up_to_three().map(n => some(n))),
    ]),
    domains: [
      bounded(:list_length("list"), 3),
      bounded(:number("count"), 3),
      :kind("count", :number),
    ],
    tests: tests
      + tests
      + comparisons(:list_length("list"), [:constant(1), :constant(2), :number("count")]),
    changes: Map.of_pairs([
      (
        "list",
        given.map(items => Change.append(items)) + setting([:list([]), :list([x, y])]) + [:clear],
      ),
      ("count", setting(up_to_three()) + [:increment(1), :increment(-1)]),
    ]),
  }
}

// Each object that has one of these values, or nothing, under each name.
fn objects(members: [(Text, List<Value?>)]) -> List<Value> {
  var records: List<Record> = [Record()]
  for (name, values) in members {
    records = records.flat_map(record => values.map(value => with_field(record, name, value)))
  }

  records.map(record => :object(Object(record)))
}

// An object with a number and another object in it, and a number beside it. Each object may have a
// member that no test names.
fn nested(compares_objects: Bool) -> World {
  bits = [Value.of_int(0), Value.of_int(1)]
  (leaves, unnamed) =
    (or_absent(bits + [:null]), or_absent(if compares_objects { [:null] } else { [] }))
  inner = or_absent(objects([("z", leaves), ("other", unnamed)]) + bits + [:null])
  outer = objects([("x", leaves), ("y", inner), ("other", unnamed)]) + bits + [:null]
  paths: List<Text> = ["a", "a.x", "a.y", "a.y.z", "b"]
  given =
    json.decode<List<Value>>(`[{},{"x":0},{"x":1},{"x":1,"y":{}},{"x":1,"y":{"z":0}},{"y":1}]`)
  given_inner = json.decode<List<Value>>(`[{},{"z":0},{"z":1}]`)
  var tests = comparisons(:number("a.x"), [:number("a.y.z"), :number("b")])
  for path in paths {
    tests.extend([:present(path), :kind(path, :number), :one_of(path, bits[1..])])
  }

  tests.extend([:kind("a", :object), :kind("a.y", :object)])
  if compares_objects {
    for at in 0..given.size {
      tests.extend([:one_of("a", [given[at]]), :one_of("a", given[at..])])
    }

    for at in 0..given_inner.size {
      tests.extend([:one_of("a.y", [given_inner[at]]), :one_of("a.y", given_inner[at..])])
    }
  }

  steps: List<Change> = setting(bits + [:null]) + [:clear, :increment(1), :increment(0)]
  World {
    values: Map.of_pairs([("a", or_absent(outer)), ("b", leaves)]),
    inner_paths: paths[1..4],
    domains: paths.flat_map(path => {
      is_known = Condition.any([:kind(path, :null), :kind(path, :number), :negate(:present(path))])
      [
        bounded(:number(path), 1),
        if path == "a" or path == "a.y" {
          :any([is_known, :kind(path, :object)])
        } else {
          is_known
        },
      ]
    }),
    tests,
    changes: Map.of_pairs([
      ("a", setting(given) + steps),
      ("a.x", steps),
      ("a.y", setting(given_inner) + steps),
      ("a.y.z", steps),
      ("b", steps),
    ]),
  }
}

test "the fewest fields are read for small numbers and a state" {
  expect small_numbers().misses(each(1, 2, 3), 400) == []
}

test "the fewest paths are read in nested objects" {
  expect nested(false).misses(each(1, 2, 3), 400) == []
}

test "the fewest paths are read where objects are compared" {
  set_time_limit(120s)
  expect nested(true).misses(each(1, 2, 3), 200) == []
}

test "the fewest fields are read for numbers that may be absent, null or of another kind" {
  expect loose_numbers().misses(each(1, 2, 3), 400) == []
}

test "the fewest fields are read for appends and lengths" {
  expect lengths().misses(each(1, 2, 3), 400) == []
}

test "the fewest fields are read for texts that are compared" {
  set_time_limit(120s)
  expect three_texts().misses(each(1, 2), 1500) == []
}

test "the fewest fields are read for tests of a list's items" {
  set_time_limit(120s)
  expect items().misses(each(1, 2), 1500) == []
}

test "so they are with defaults, whose own fields are the last resort" {
  set_time_limit(120s)
  world = match each(0..6) {
    0 => nested(false)
    1 => nested(true)
    2 => loose_numbers()
    3 => lengths()
    4 => three_texts()
    else => items()
  }

  expect world.with_defaults().misses(each(4, 5), 400) == []
}

test "a default's field may be needed along with every other choice" {
  (x, b) = (Amount.number("a.x"), Amount.number("b"))
  rules: List<Condition> = [
    :implies(:one_of("b", [Value.of_int(1)]), :compare(x, :at_most, b)),
    :implies(:compare(x, :equal, b), :one_of("a", [json.decode<Value>(`{"x":1}`)])),
    :negate(:compare(x, :greater, b)),
  ]

  update = Update([("a.x", :default(Value.of_int(1)))])
  plan = schema_of([:all(nested(true).domains + rules)]).plan(update)
  expect plan.fields() == ["a", "a.x", "b"] and plan.whole_fields() == []
}
