import json

fn sample() -> Record {
  Map.of_pairs([
    ("stock", Value.of_int(5)),
    ("largest", Value.of_int(Int.max_value())),
    ("author", :text("Zoë")),
    ("editor", :text("Zoë")),
    ("note", :null),
    ("tags", :list([:text("new"), :text("sale")])),
    ("scores", :list([Value.of_int(1), Value.of_int(1)])),
  ])
}

fn holds(condition: Condition) -> Bool { condition.holds(sample()) }

test "each relation is exact at its boundary" {
  results = Relation.all.map(relation => {
    [4, 5, 6].map(n => holds(:compare(:number("stock"), relation, :constant(n))))
  })

  expect results == [
    [false, false, true],
    [false, true, true],
    [false, true, false],
    [true, true, false],
    [true, false, false],
  ]
}

test "a comparison is false if a field is absent or of another kind" {
  field = each("missing", "author", "note")
  expect not holds(:compare(:times(0, :number(field)), each(Relation.all), :constant(0)))
}

test "arithmetic doesn't overflow" {
  doubled = Amount.sum([:number("largest"), :number("largest")])
  expect holds(:compare(doubled, :greater, :number("largest")))
  expect holds(:compare(doubled, :equal, :times(2, :number("largest"))))
}

test "a length counts characters or items" {
  expect holds(:compare(:text_length("author"), :equal, :constant(3)))
  expect holds(:compare(:list_length("tags"), :equal, :constant(2)))
}

test "a null is present, and an absent field isn't null" {
  expect holds(:present("note")) and holds(:kind("note", :null)) and holds(:one_of("note", [:null]))
  expect not holds(:present("missing")) and not holds(:one_of("missing", [:null]))
}

test "only texts are the same text" {
  expect holds(:same_text("author", "editor"))
  expect not holds(:same_text("stock", "stock")) and not holds(:same_text("missing", "missing"))
}

test "tests of a list look at its items" {
  expect holds(:contains("tags", :text("new"))) and not holds(:contains("tags", :text("old")))
  expect holds(:distinct("tags")) and not holds(:distinct("scores"))
  expect holds(:items_of_kind("tags", :text)) and not holds(:items_of_kind("scores", :text))
  expect holds(:items_among("scores", [Value.of_int(1)]))
  expect not holds(:items_among("tags", [:text("new")]))
  expect not holds(:distinct("missing")) and not holds(:items_among("stock", []))
}

test "conditions combine" {
  expect holds(:all([])) and not holds(:any([]))
  expect holds(:implies(:present("missing"), :any([])))
  expect not holds(:implies(:present("note"), :negate(:all([]))))
}

fn holds_nested(condition: Condition) -> Bool {
  condition.holds(
    json.decode<Record>(
      `{"a":{"b":{"c":2},"name":"x","tags":[{"k":1}],"d.e":1,"":{"":null}},"f.g":1,"h":"x"}`
    )
  )
}

test "each dot steps into an object" {
  expect holds_nested(:kind("a", :object)) and holds_nested(:kind("a.b", :object))
  expect holds_nested(:compare(:number("a.b.c"), :greater, :text_length("a.name")))
  expect holds_nested(:same_text("a.name", "h"))
  expect holds_nested(:items_of_kind("a.tags", :object))
  expect holds_nested(:one_of("a.b", [json.decode<Value>(`{"c":2}`)]))
  expect holds_nested(:kind("a..", :null))
}

test "a path is absent if a step on the way is absent or isn't an object" {
  expect not holds_nested(:present(each("z.b", "a.z.c", "h.b", "a.b.c.d", "a.tags.0", "a.tags.k")))
}

test "no path reaches a member whose own name has a dot" {
  expect not holds_nested(:present(each("f.g", "a.d.e")))
}
