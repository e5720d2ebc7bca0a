import ./test/shorthand { applied }

fn sample() -> Record {
  Map.of_pairs([("count", Value.of_int(5)), ("note", :null), ("tags", :list([:text("a")]))])
}

fn after(field: Str, change: Change) -> Record { Update([(field, change)]).apply(sample()) }

test "clearing a field, setting it to null and leaving it out all differ" {
  expect after("count", :clear).get("count") is none
  expect after("count", :set(:null)).get("count") == :null
  expect after("note", :clear).get("count") == Value.of_int(5)
}

test "an increment and an append build on what's stored" {
  expect after("count", :increment(-7))["count"] == Value.of_int(-2)
  expect after("tags", :append([:text("b")]))["tags"] == :list([:text("a"), :text("b")])
}

test "an increment and an append start an absent field" {
  expect after("new", :increment(0))["new"] == Value.of_int(0)
  expect after("new", :append([]))["new"] == :list([])
}

test "an increment goes past 64 bits" {
  expect after("count", :increment(Int.max_value()))["count"] is :number(n)
    and "{n}" == "9223372036854775812"
}

test "an increment or an append doesn't fit another kind of value" {
  expect after(each("note", "tags"), :increment(1)) fails WrongKind { .. }
  expect after("count", :append([])) fails WrongKind { field: "count" }
}

test "an update can't name a field twice" {
  expect Update([("a", :clear), ("b", :clear), ("a", :increment(1))]) fails RepeatedField {
    field: "a",
  }
}

test "an update can't name both a path and one inside it" {
  outer = ("a", Change.clear)
  inner = ("a.b.c", Change.set(:null))
  pairs: List<(Text, Change)> = each([outer, inner], [inner, outer])
  expect Update(pairs) fails OverlappingFields { outer: "a", inner: "a.b.c" }
  expect "{OverlappingFields { outer: "a", inner: "a.b.c" }}"
    == "the update changes both a and a.b.c, which is inside it"
}

test "paths that only start alike don't overlap" {
  expect Update([("a.b", :clear), ("a.bc", :clear), ("ab", :clear)]).changes.size == 3
}

test "a set replaces all that was at its path, and a clear removes it all" {
  expect applied(`{"address":{"set":{"city":"Oslo"}}}`, `{"address":{"zip":"1"}}`)
    == `{"address":{"city":"Oslo"}}`
  expect applied(`{"a.b":"clear"}`, `{"a":{"b":{"c":1},"d":2}}`) == `{"a":{"d":2}}`
}

test "a set, an increment or an append creates the objects on its way" {
  expect applied(`{"a.b.c":{"set":1}}`, `{}`) == `{"a":{"b":{"c":1}}}`
  expect applied(`{"a.b.c":{"set":1}}`, `{"a":{"x":2}}`) == `{"a":{"b":{"c":1},"x":2}}`
  expect applied(`{"a.n":{"increment":0},"a.b.l":{"append":[]}}`, `{}`)
    == `{"a":{"b":{"l":[]},"n":0}}`
  expect applied(`{"a.n":{"increment":1},"a.l":{"append":[2]}}`, `{"a":{"l":[1],"n":1}}`)
    == `{"a":{"l":[1,2],"n":2}}`
}

test "it doesn't fit a step that holds anything else" {
  change = each(`{"set":1}`, `{"increment":1}`, `{"append":[]}`)
  record = each(`{"a":null}`, `{"a":{"b":[1]}}`)
  expect applied(`{"a.b.x":"clear","a.b.c":` + change + "}", record) fails WrongKind {
    field: "a.b.c",
  }
}

test "a clear always fits, and creates nothing" {
  expect applied(`{"a.b":"clear"}`, `{"a":{"b":1}}`) == `{"a":{}}`
  record = each(`{}`, `{"a":5}`, `{"a.b":1}`)
  expect applied(`{"a.b":"clear"}`, record) == record
  expect applied(`{"a.b.c":"clear","a.d":{"set":1}}`, `{}`) == `{"a":{"d":1}}`
}

test "a member whose own name has a dot is kept" {
  expect applied(`{"a.b.c":{"set":1}}`, `{"a.b.c":2,"a":{"b.c":3}}`)
    == `{"a.b.c":2,"a":{"b":{"c":1},"b.c":3}}`
}
