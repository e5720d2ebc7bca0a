import json
import random
import ./constraint { Condition }
import ./rooms { rooms_for }
import ./translate { translate }
import ./worlds { Shape, some_condition, some_update }

fn rewound(condition: Condition, field: Str, change: Change) -> Text {
  "{rewind(translate(condition), Update([(field, change)]))}"
}

test "each change leaves a condition on the old values" {
  in_stock = Condition.compare(:number("reserved"), :at_most, :number("stock"))
  expect rewound(in_stock, "reserved", :set(Value.of_int(4))) == "stock is a number and stock >= 4"
  expect rewound(in_stock, "reserved", :increment(2))
    == "stock is a number and stock >= reserved + 2"
  expect rewound(in_stock, "reserved", :clear) == "never"
  expect rewound(:distinct("tags"), "tags", :append([:text("new")]))
    == `tags has no repeats and tags doesn't have the item "new"`
  expect rewound(:distinct("tags"), "tags", :append([:null, :null])) == "never"
}

test "an append makes a given list only from its start" {
  is_pair = Condition.one_of("a", [:list([:text("x"), :text("y")])])
  expect rewound(is_pair, "a", :append([:text("y")])) == `a is ["x"]`
  expect rewound(is_pair, "a", :append([:text("x"), :text("y")])) == "list_length(a) <= 0"
  expect rewound(is_pair, "a", :append([:text("x")])) == "never"
}

fn is_size(text: Str) -> Condition { :one_of("size", [json.decode<Value>(text)]) }

test "a change settles the paths inside it" {
  in_oslo = Condition.one_of("address.city", [:text("Oslo")])
  expect rewound(in_oslo, "address", :set(json.decode<Value>(`{"city":"Oslo"}`))) == "always"
  expect rewound(in_oslo, "address", each(:clear, :increment(1), :set(:null))) == "never"
}

test "a change leaves an object around it, unless it's a clear" {
  expect rewound(:present("gift"), "gift.note", :set(:null)) == "always"
  expect rewound(:present("gift"), "gift.note", :clear) == "gift is present"
}

test "an object that's changed inside is compared by its other members" {
  expect rewound(is_size(`{"w":1,"h":2}`), "size.w", :set(Value.of_int(1)))
    == `size has just {"h": 2} besides ["w"]`
  expect rewound(is_size(`{"w":1,"h":2}`), "size.w", each(:clear, :set(:null))) == "never"
  expect rewound(is_size(`{}`), "size.w", :clear)
    == `size is an object and size has just {} besides ["w"]`
}

test "a default counts only where its field is absent" {
  five = Change.default(Value.of_int(5))
  expect rewound(:present("a"), "a", five) == "always"
  expect rewound(:kind("a", :text), "a", five) == "a is a text"
  expect rewound(:compare(:number("a"), :at_most, :constant(9)), "a", five)
    == "(a is absent or a is a number) and 5 * presence(a) >= a - 4"
  expect rewound(:same_text("a.b", "c"), "a", :default(json.decode<Value>(`{"b":"x"}`)))
    == `a.b is the same text as c or (a is absent and c is "x")`
}

test "a rewound guard foretells what applying the update gives" {
  var rng = random.new(2)
  shape = each(Shape.all)
  for _ in 0..2000 {
    condition = some_condition(edit rng, 2, shape)
    update = some_update(edit rng, shape)
    guard = rewind(translate(condition), update)
    for _ in 0..10 {
      before = shape.some_record(edit rng)
      fits = update.changes.all((field, change) => suits_guard(field, change).passes(before))
        and rooms_for(update).all(room => room.guard.passes(before))
      if fits {
        expect guard.passes(before) == condition.holds(update.apply(before))
      } else {
        expect update.apply(before) fails _
      }
    }
  }
}

test "so does a rewound count of whether a field is present" {
  var rng = random.new(3)
  count = Sum.of_field(:presence, each("a", "a.x"))
  for _ in 0..2000 {
    (update, before) = (some_update(edit rng, :nested), Shape.nested.some_record(edit rng))
    after = update.apply(before) catch _ { continue }
    expect rewind_sum(count, update).total(before) == count.total(after)
  }
}
