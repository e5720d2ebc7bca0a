import random
import ./constraint { Condition }
import ./translate { translate }
import ./worlds { some_condition, some_record, some_update }

fn rewound(condition: Condition, field: Str, change: Change) -> Text {
  "{rewind(translate(condition), Update([(field, change)]))}"
}

test "each change leaves a condition on the old values" {
  in_stock = Condition.compare(:number("reserved"), :at_most, :number("stock"))
  expect rewound(in_stock, "reserved", :set(Value.of_int(4))) == "stock is a number and stock >= 4"
  expect rewound(in_stock, "reserved", :increment(2))
    == "stock is a number and stock >= reserved + 2"
  expect rewound(in_stock, "reserved", :clear) == "never"
  expect rewound(:distinct("tags"), "tags", :append([:text("new")]))
    == `tags has no repeats and tags doesn't have the item "new"`
  expect rewound(:distinct("tags"), "tags", :append([:null, :null])) == "never"
}

test "an append makes a given list only from its start" {
  is_pair = Condition.one_of("a", [:list([:text("x"), :text("y")])])
  expect rewound(is_pair, "a", :append([:text("y")])) == `a is ["x"]`
  expect rewound(is_pair, "a", :append([:text("x"), :text("y")])) == "list_length(a) <= 0"
  expect rewound(is_pair, "a", :append([:text("x")])) == "never"
}

test "a rewound guard foretells what applying the update gives" {
  var rng = random.new(2)
  for _ in 0..2000 {
    condition = some_condition(edit rng, 2)
    update = some_update(edit rng)
    guard = rewind(translate(condition), update)
    for _ in 0..10 {
      before = some_record(edit rng)
      fits = update.changes.all((field, change) => fits_guard(field, change).passes(before))
      if fits {
        expect guard.passes(before) == condition.holds(update.apply(before))
      } else {
        expect update.apply(before) fails _
      }
    }
  }
}
