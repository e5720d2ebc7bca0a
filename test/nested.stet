// Plans and applies updates to large nested records, checks the answers and prints the times.

import patchcheck { Object, Record, Schema, Update, Value }
import ./shorthand { change_all, if_present, names, not_negative, schema_of, wide_object }
import ./stopwatch { Stopwatch }

const size = 20_000

fn main() {
  members = names("f", size)
  flat = schema_of(members.map(field => not_negative(field)))
  linear =
    Stopwatch {}.time_reads("every flat field", flat, change_all(members, :increment(-1)), size)
  (short, long) = (Stopwatch { limit: linear / 5 }, Stopwatch { limit: linear * 20 })

  fields = names("data.f", size)
  ranges = fields.map(field => not_negative(field))
  required = schema_of(ranges)
  lower_one = Update([("data.f7", :increment(-1))])
  lower_all = change_all(fields, :increment(-1))
  short.expect_true("one of many fields", () => required.plan(lower_one).fields() == ["data.f7"])
  short.expect_reads("a field beside them", required, Update([("data.note", :set(:null))]), 0)
  long.expect_reads("every field", required, lower_all, size)
  long.expect_reads(
    "their object is set",
    required,
    Update([("data", :set(wide_object(members, 1)))]),
    0,
  )

  named = schema_of(ranges + [:kind("data", :object)])
  short.expect_reads("one, if their object is named", named, lower_one, 1)
  long.expect_reads("every one, if their object is named", named, lower_all, size)

  optional = schema_of(fields.map(field => if_present(field, not_negative(field))))
  short.expect_reads("one optional field", optional, lower_one, 1)
  long.expect_reads(
    "every optional field is set",
    optional,
    change_all(fields, :set(Value.of_int(1))),
    1,
  )

  hanging = schema_of(ranges.map(range => :implies(:present("data"), range)))
  long.expect_reads("one that hangs on its object", hanging, lower_one, 1)
  long.expect_reads("all that hang on their object", hanging, lower_all, size)

  other = schema_of([:negate(:one_of("data", [wide_object(members, 1)]))])
  long.expect_reads("one member of a wide object", other, Update([("data.f7", :increment(1))]), 1)
  long.expect_reads("every member of a wide object", other, lower_all, 1)

  choices: List<Value> = List.filled_by(size, i => {
    :object(Object(Map.of_pairs([("w", Value.of_int(i % 2)), ("h", Value.of_int(i))])))
  })

  long.expect_reads(
    "one of many objects",
    schema_of([:one_of("size", choices)]),
    Update([("size.w", :set(Value.of_int(1)))]),
    1,
  )

  groups = List.filled_by(size, i => "group{i}.n")
  long.expect_reads(
    "a field in each of many objects",
    Schema([]),
    change_all(groups, :set(:null)),
    size,
  )
  long.expect_reads(
    "a path of 100 steps",
    Schema([]),
    Update([("a.".repeat(99) + "a", :set(:null))]),
    99,
  )

  stored: Record = Map.of_pairs([("data", wide_object(members, 1))])
  plan = required.plan(lower_all)
  long.expect_true("deciding on every field", () => plan.decide(stored) is :accept)
  long.expect_true(
    "applying to every field",
    () => lower_all.apply(stored)["data"] == wide_object(members, 0),
  )
}
