// Plans and applies updates to large nested records, checks the answers and prints the times.

import patchcheck { Change, Condition, Constraint, Object, Record, Schema, Update, Value }

const size = 20_000

data WrongAnswer { case_name: Text }
data TooSlow { case_name: Text }

fn schema_of(conditions: [Condition]) -> Schema {
  Schema(conditions.map(condition => Constraint { name: "rule", condition }))
}

fn not_negative(field: Str) -> Condition { :compare(:number(field), :at_least, :constant(0)) }

fn names(prefix: Str) -> List<Text> { List.filled_by(size, i => "{prefix}f{i}") }

fn change_all(fields: [Text], change: Change) -> Update {
  Update(fields.map(field => (field, change)))
}

// An object with a member for each of the names.
fn wide_object(n: Int) -> Value {
  :object(Object(Map.of(names(""), name => (name, Value.of_int(n)))))
}

fn timed<E>(case_name: Str, limit: Duration, is_right: fn() -> Bool fails E) -> Duration {
  start = Clock.monotonic()
  if not is_right() { fail WrongAnswer { case_name } }
  time = Clock.monotonic() - start
  Console.print("{case_name}: {time}")
  if time > limit { fail TooSlow { case_name } }
  time
}

fn expect_reads(case_name: Str, limit: Duration, schema: Schema, update: Update, count: Size) {
  _ = timed(case_name, limit, () => {
    plan = schema.plan(update)
    plan.answer is not :reject(_) and plan.fields().size == count
  })
}

fn main() {
  // The limits are multiples of a flat plan's time, so that they hold on a slow machine too.
  flat = schema_of(names("").map(field => not_negative(field)))
  lower_flat = change_all(names(""), :increment(-1))
  linear = timed("every flat field", 1h, () => flat.plan(lower_flat).fields().size == size)
  (short, long) = (linear / 5, linear * 20)

  fields = names("data.")
  ranges = fields.map(field => not_negative(field))
  required = schema_of(ranges)
  lower_one = Update([("data.f7", :increment(-1))])
  lower_all = change_all(fields, :increment(-1))
  _ = timed("one of many fields", short, () => required.plan(lower_one).fields() == ["data.f7"])
  expect_reads("a field beside them", short, required, Update([("data.note", :set(:null))]), 0)
  expect_reads("every field", long, required, lower_all, size)
  expect_reads("their object is set", long, required, Update([("data", :set(wide_object(1)))]), 0)

  named = schema_of(ranges + [:kind("data", :object)])
  expect_reads("one, if their object is named", short, named, lower_one, 1)
  expect_reads("every one, if their object is named", long, named, lower_all, size)

  optional = schema_of(fields.map(field => :implies(:present(field), not_negative(field))))
  expect_reads("one optional field", short, optional, lower_one, 1)
  expect_reads(
    "every optional field is set",
    long,
    optional,
    change_all(fields, :set(Value.of_int(1))),
    1,
  )

  hanging = schema_of(ranges.map(range => :implies(:present("data"), range)))
  expect_reads("one that hangs on its object", long, hanging, lower_one, 1)
  expect_reads("all that hang on their object", long, hanging, lower_all, size)

  other = schema_of([:negate(:one_of("data", [wide_object(1)]))])
  expect_reads("one member of a wide object", long, other, Update([("data.f7", :increment(1))]), 1)
  expect_reads("every member of a wide object", long, other, lower_all, 1)

  choices: List<Value> = List.filled_by(size, i => {
    :object(Object(Map.of_pairs([("w", Value.of_int(i % 2)), ("h", Value.of_int(i))])))
  })

  expect_reads(
    "one of many objects",
    long,
    schema_of([:one_of("size", choices)]),
    Update([("size.w", :set(Value.of_int(1)))]),
    1,
  )

  groups = List.filled_by(size, i => "group{i}.n")
  expect_reads(
    "a field in each of many objects",
    long,
    Schema([]),
    change_all(groups, :set(:null)),
    size,
  )
  expect_reads(
    "a path of 100 steps",
    long,
    Schema([]),
    Update([("a.".repeat(99) + "a", :set(:null))]),
    99,
  )

  stored: Record = Map.of_pairs([("data", wide_object(1))])
  plan = required.plan(lower_all)
  _ = timed("deciding on every field", long, () => plan.decide(stored) is :accept)
  _ = timed(
    "applying to every field",
    long,
    () => lower_all.apply(stored)["data"] == wide_object(0),
  )
}
