// What a guard means to storage, as README.md gives it. The claims share `accepts_absence`,
// `Value.kind` and `has_same_text` with the code, so they wouldn't notice those changing.

import ./value { Measure }

// The field "a" when it's absent, and then with a value of each kind.
fn records() -> List<Record> {
  values: List<Value> = [
    :null,
    :bool(false),
    Value.of_int(2),
    :text("xé"),
    :list([:null, :null]),
    :object(Object(Map.of_pairs([("x", Value.null)]))),
  ]

  [Record()] + values.map(value => Map.of_pairs([("a", value)]))
}

// A letter for each record, which is y if the check passes. Its negation has to do the opposite.
fn outcomes(check: Check) -> Text {
  expect records().all(record => check.negated().passes(record) != check.passes(record))
  records().map(record => if check.passes(record) { "y" } else { "n" }).join("")
}

fn outcomes_of(test: Test) -> Text { outcomes(:field("a", test, true)) }

test "an absent field has no kind and no value" {
  expect outcomes_of(:present) == "nyyyyyy"
  expect Kind.all.map(kind => outcomes_of(:kind(kind)))
    == ["nynnnnn", "nnynnnn", "nnnynnn", "nnnnynn", "nnnnnyn", "nnnnnny"]
  expect outcomes_of(:equals(:null)) == "nynnnnn"
  expect outcomes(:same_text("a", "a", true)) == "nnnnynn"
  expect outcomes(:same_text("a", "b", true)) == "nnnnnnn"
}

test "a field that's absent or isn't a list has no items" {
  expect outcomes_of(:contains(:null)) == "nnnnnyn"
  expect outcomes_of(:distinct) == "yyyyyny"
  expect outcomes_of(:items_of_kind(:text)) == "yyyyyny"
  expect outcomes_of(:items_among([])) == "yyyyyny"
}

test "a field that's absent or isn't an object has no members" {
  x = Object(Map.of_pairs([("x", Value.null)]))
  expect outcomes_of(:other_members([], Object.empty())) == "yyyyyyn"
  expect outcomes_of(:other_members(["x"], Object.empty())) == "yyyyyyy"
  expect outcomes_of(:other_members(["y"], x)) == "nnnnnny"
  expect outcomes_of(:other_members(["x"], x)) == "nnnnnnn"
}

test "a field that's absent or of another kind counts as 0 in a sum" {
  totals = Measure.all.map(measure => {
    records().map(record => "{Sum.of_field(measure, "a").total(record)}").join("")
  })

  expect totals == ["0002000", "0000200", "0000020", "0111111"]
}

test "a list that's searched many times gives the same answers" {
  banned = List.filled_by(each(1, 100), n => Value.of_int(n)) + [:null]
  guard = Guard.all(banned.map(item => is_not_so("a", :contains(item))))
  expect records().map(record => guard.passes(record))
    == [true, true, true, true, true, false, true]
}

test "a guard needs an object whole only to compare it, and then needs nothing inside it" {
  empty = Value.object(Object.empty())
  guard = Guard.all([
    is_so("a", :kind(:object)),
    is_so("a.b", :equals(empty)),
    is_so("a.b.c", :equals(empty)),
    is_so("a.b.d", :present),
    is_so("a.e", :equals(:list([empty]))),
    is_so("f", :other_members(["g"], Object.empty())),
  ])

  expect guard.fields() == ["a", "a.b", "a.e", "f"]
  expect guard.whole_fields() == ["a.b", "f"]
}
