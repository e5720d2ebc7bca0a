// Constraints, updates, records and guards as JSON, through the package's public names.

import big
import json
import random
import ./patchcheck {
  Condition, Constraint, Guard, Object, OverlappingFields, Record, Relation, Schema, Sum, Term,
  Test, Update, Value,
}
import ./worlds { Shape, some_condition, some_update }

fn read_update(text: Str) -> Update { json.decode<Update>(text) }

test "a plan goes from JSON to JSON" {
  rules = `[{"name":"no overdraft","condition":{"compare":[{"number":"balance"},"at_least",{"constant":0}]}}]`
  schema = Schema(json.decode_strict<List<Constraint>>(rules))
  plan = schema.plan(read_update(`{"balance":{"increment":-30}}`))
  expect json.encode_deep(plan.guard)
    == `{"check":{"not_negative":{"terms":[{"times":"1","measure":"number","field":"balance"}],"constant":"-30"}}}`
  expect plan.decide(json.decode<Record>(`{"balance":30}`)) == :accept
}

test "a clear, a null and a field that's left out stay apart" {
  update = read_update(`{"a":"clear","b":{"set":null}}`)
  after = update.apply(json.decode<Record>(`{"a":1,"b":2,"c":null}`))
  expect after == Map.of_pairs([("b", Value.null), ("c", Value.null)])
}

test "an update that could be misread is refused" {
  text = each(
    `{"a":null}`,
    `{"a":"set"}`,
    `{"a":{}}`,
    `{"a":{"set":1,"increment":2}}`,
    `{"a":"clear","a":{"set":1}}`,
    `{"a":{"set":1.5}}`,
    `{"a":{"set":{"b":1.5}}}`,
    `{"a":{"increment":0.5}}`,
    `{"a":"default"}`,
    `{"a":{"default":1,"set":2}}`,
  )

  expect read_update(text) fails json.Error { .. }
  expect Update.from_json(text) fails json.Error { .. }
}

test "an update whose paths overlap is refused" {
  text = each(`{"a":"clear","a.b.c":{"set":1}}`, `{"a.b.c":{"set":1},"a":"clear"}`)
  expect Update.from_json(text) fails OverlappingFields { outer: "a", inner: "a.b.c" }
  expect read_update(text) fails json.Error { .. }
  expect json.decode<List<Update>>("[{text}]") fails json.Error { path: "[0]", .. }
  expect Update.from_json(`{"a.b":"clear","a.bc":"clear","ab":"clear"}`).changes.size == 3
}

test "an object is plain JSON, at any depth and inside lists" {
  record = json.decode<Record>(`{"a":{"z":[{"k":{}}],"b.c":null}}`)
  expect json.encode_deep(record) == `{"a":{"b.c":null,"z":[{"k":{}}]}}`
}

test "objects are equal if they have the same members, in any order" {
  given = json.decode<Value>(`[{"w":1,"h":{"x":2,"y":3}}]`)
  expect given == json.decode<Value>(`[{"h":{"y":3,"x":2},"w":1}]`)
  expect given != json.decode<Value>(
    each(`[{"w":1}]`, `[{"w":1,"h":{"x":3,"y":2}}]`, `[{"w":1,"h":{"x":2,"y":3},"d":null}]`)
  )
}

test "of a name that an object repeats, the last is kept, unless the reader is strict" {
  text = `{"a":[{"b":1,"b":2}]}`
  expect json.decode<Record>(text) == json.decode<Record>(`{"a":[{"b":2}]}`)
  expect json.decode_strict<Record>(text) fails json.Error { .. }
}

test "a number keeps all its digits" {
  text = `{"a":-123456789012345678901234567890}`
  expect json.encode_deep(json.decode<Record>(text)) == text
}

test "what's written reads back the same" {
  var rng = random.new(7)
  shape = each(Shape.all)
  for _ in 0..300 {
    constraint = Constraint { name: "rule", condition: some_condition(edit rng, 2, shape) }
    update = some_update(edit rng, shape)
    record = shape.some_record(edit rng)
    guard = Schema([constraint]).plan(update).guard
    expect json.decode<Constraint>(json.encode_deep(constraint)) == constraint
    expect read_update(json.encode_deep(update)).changes == update.changes
    expect json.decode<Record>(json.encode_deep(record)) == record
    expect json.decode<Guard>(json.encode_deep(guard)) == guard
  }
}

// Storage and saved constraints depend on the spellings below. Renaming a case or a field of these
// types changes its JSON, so don't mend these tests to match.
fn expect_guard(guard: Guard, text: Str) {
  expect json.encode_deep(guard) == text
  expect json.decode_strict<Guard>(text) == guard
}

fn expect_test(test: Test, text: Str) {
  for wanted in [true, false] {
    expect_guard(
      :check(:field("a", test, wanted)),
      `{"check":{"field":["a",` + "{text},{wanted}" + "]}}",
    )
  }
}

test "a guard's tree is spelled as storage expects" {
  expect_guard(:all([]), `{"all":[]}`)
  expect_guard(:any([]), `{"any":[]}`)
  expect_guard(
    :all([
      :any([:check(:same_text("a", "b", true)), :check(:same_text("c", "a", false))]),
      :all([]),
    ]),
    `{"all":[{"any":[{"check":{"same_text":["a","b",true]}},{"check":{"same_text":["c","a",false]}}]},{"all":[]}]}`,
  )
}

test "each test of a field is spelled as storage expects" {
  expect_test(:present, `"present"`)
  expect_test(:kind(:null), `{"kind":"null"}`)
  expect_test(:kind(:bool), `{"kind":"bool"}`)
  expect_test(:kind(:number), `{"kind":"number"}`)
  expect_test(:kind(:text), `{"kind":"text"}`)
  expect_test(:kind(:list), `{"kind":"list"}`)
  expect_test(:kind(:object), `{"kind":"object"}`)
  expect_test(:equals(:null), `{"equals":null}`)
  expect_test(:equals(:bool(false)), `{"equals":false}`)
  expect_test(:equals(Value.of_int(-7)), `{"equals":-7}`)
  expect_test(:equals(:text("é\"\n")), `{"equals":"é\"\n"}`)
  expect_test(:equals(:list([:null, :list([])])), `{"equals":[null,[]]}`)
  expect_test(:contains(:text("7")), `{"contains":"7"}`)
  expect_test(:distinct, `"distinct"`)
  expect_test(:items_of_kind(:text), `{"items_of_kind":"text"}`)
  expect_test(:items_among([:bool(true), Value.of_int(1)]), `{"items_among":[true,1]}`)
  object = Object(Map.of_pairs([("h", Value.of_int(2))]))
  expect_test(:equals(:object(object)), `{"equals":{"h":2}}`)
  expect_test(:other_members(["w"], object), `{"other_members":[["w"],{"h":2}]}`)
}

test "a sum is spelled as storage expects, with all of its digits" {
  huge = big.Integer.parse_decimal("-18446744073709551616") else panic("it's a number")
  terms = [
    Term { times: big.Integer.from_int(2), measure: :number, field: "a" },
    Term { times: big.Integer.from_int(-1), measure: :text_length, field: "b" },
    Term { times: huge, measure: :list_length, field: "c" },
  ]

  expect_guard(
    :check(:not_negative(Sum { terms, constant: huge })),
    `{"check":{"not_negative":{"terms":[{"times":"2","measure":"number","field":"a"},`
      + `{"times":"-1","measure":"text_length","field":"b"},`
      + `{"times":"-18446744073709551616","measure":"list_length","field":"c"}],`
      + `"constant":"-18446744073709551616"}}}`,
  )
}

test "a field's presence is spelled as storage expects" {
  terms = [Term { times: big.Integer.from_int(-5), measure: :presence, field: "a" }]
  guard = Guard.check(:not_negative(Sum { terms, constant: big.Integer.from_int(3) }))
  expect "{guard}" == "5 * presence(a) <= 3"
  expect_guard(
    guard,
    `{"check":{"not_negative":{"terms":[{"times":"-5","measure":"presence","field":"a"}],"constant":"3"}}}`,
  )
}

fn expect_condition(condition: Condition, spelling: Str) {
  constraint = Constraint { name: "rule", condition }
  text = `{"name":"rule","condition":` + spelling + "}"
  expect json.encode_deep(constraint) == text
  expect json.decode_strict<Constraint>(text) == constraint
}

test "each condition keeps its spelling" {
  expect_condition(:all([:any([])]), `{"all":[{"any":[]}]}`)
  expect_condition(:negate(:present("a")), `{"negate":{"present":"a"}}`)
  expect_condition(
    :implies(:kind("a", :list), :distinct("a")),
    `{"implies":[{"kind":["a","list"]},{"distinct":"a"}]}`,
  )
  expect_condition(:one_of("a", [:null, :text("x")]), `{"one_of":["a",[null,"x"]]}`)
  expect_condition(:same_text("a", "b"), `{"same_text":["a","b"]}`)
  expect_condition(:contains("a", Value.of_int(1)), `{"contains":["a",1]}`)
  expect_condition(:items_of_kind("a", :text), `{"items_of_kind":["a","text"]}`)
  expect_condition(:items_among("a", [:bool(true)]), `{"items_among":["a",[true]]}`)
  expect_condition(
    :compare(:sum([:times(2, :text_length("a")), :list_length("b")]), :less, :number("c")),
    `{"compare":[{"sum":[{"times":[2,{"text_length":"a"}]},{"list_length":"b"}]},"less",{"number":"c"}]}`,
  )
}

test "each relation keeps its spelling" {
  (relation, word) = each(
    (Relation.less, "less"),
    (Relation.at_most, "at_most"),
    (Relation.equal, "equal"),
    (Relation.at_least, "at_least"),
    (Relation.greater, "greater"),
  )

  expect_condition(
    :compare(:constant(-1), relation, :constant(2)),
    `{"compare":[{"constant":-1},"` + word + `",{"constant":2}]}`,
  )
}

test "each change keeps its spelling" {
  update =
    Update([("a", :set(:null)), ("b", :clear), ("c", :increment(-3)), ("d", :append([:text("x")]))])

  text = `{"a":{"set":null},"b":"clear","c":{"increment":-3},"d":{"append":["x"]}}`
  expect json.encode_deep(update) == text
  expect read_update(text).changes == update.changes
}

test "so does a default, whose value may be null" {
  text = `{"a":{"default":null},"b":{"default":{"c":[1]}}}`
  update = Update([("a", :default(:null)), ("b", :default(json.decode<Value>(`{"c":[1]}`)))])
  expect json.encode_deep(update) == text
  expect read_update(text).changes == update.changes
}
