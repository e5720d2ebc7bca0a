// Plans and applies defaults at sizes that the other tests don't reach, checks the answers and
// prints the times.

import patchcheck { Change, Condition, Constraint, Object, Record, Schema, TooDeep, Update, Value }

const size = 20_000

data WrongAnswer { case_name: Text }
data TooSlow { case_name: Text }

fn schema_of(conditions: [Condition]) -> Schema {
  Schema(conditions.map(condition => Constraint { name: "rule", condition }))
}

fn if_present(field: Str, take condition: Condition) -> Condition {
  :implies(:present(field), condition)
}

fn not_negative(field: Str) -> Condition { :compare(:number(field), :at_least, :constant(0)) }

fn names(prefix: Str) -> List<Text> { List.filled_by(size, i => "{prefix}f{i}") }

fn default_all(fields: [Text], take value: Value) -> Update {
  Update(fields.map(field => (field, Change.default(copy value))))
}

fn wide_object(n: Int) -> Value {
  :object(Object(Map.of(names(""), name => (name, Value.of_int(n)))))
}

fn timed<E>(case_name: Str, limit: Duration, is_right: fn() -> Bool fails E) -> Duration {
  start = Clock.monotonic()
  if not is_right() { fail WrongAnswer { case_name } }
  time = Clock.monotonic() - start
  Console.print("{case_name}: {time}")
  if time > limit { fail TooSlow { case_name } }
  time
}

fn expect_reads(case_name: Str, limit: Duration, schema: Schema, update: Update, count: Size) {
  _ = timed(case_name, limit, () => {
    plan = schema.plan(update)
    plan.answer is not :reject(_) and plan.fields().size == count
  })
}

fn main() {
  // The limit is a multiple of a plan's time with no default, so that it holds on a slow machine
  // too.
  fields = names("")
  required = schema_of(fields.map(field => not_negative(field)))
  lower = Update(fields.map(field => (field, Change.increment(-1))))
  limit = timed("no default", 1h, () => required.plan(lower).fields().size == size) * 40

  (good, bad) = (default_all(fields, Value.of_int(1)), default_all(fields, Value.of_int(-1)))
  ranges = fields.map(field => if_present(field, not_negative(field)))
  expect_reads("every optional field", limit, schema_of(ranges), good, 0)
  expect_reads("every one, out of range", limit, schema_of(ranges), bad, size)
  expect_reads("every required one, out of range", limit, required, bad, 0)

  on_web = Condition.one_of("channel", [:text("web")])
  expect_reads("under one condition", limit, schema_of([:implies(on_web, :all(ranges))]), good, 0)
  coupons = schema_of(fields.map(field => if_present(field, :all([not_negative(field), on_web]))))
  expect_reads("each asks for one other field", limit, coupons, good, 1)

  total = Condition.compare(:sum(fields.map(field => :number(field))), :at_most, :constant(9))
  expect_reads("a long sum", limit, schema_of([total]), good, 0)
  once_complete = Condition.implies(:all(fields.map(field => :present(field))), total)
  expect_reads("a long sum of optional parts", limit, schema_of([once_complete]), good, size)

  listed = schema_of([if_present("code", :one_of("code", fields.map(word => :text(word))))])
  expect_reads("a long list of choices", limit, listed, default_all(["code"], :text("f77")), 0)

  inner = names("data.")
  members = schema_of(inner.map(field => if_present(field, not_negative(field))))
  expect_reads("a wide object", limit, members, default_all(["data"], wide_object(1)), 0)
  expect_reads("one that's out of range", limit, members, default_all(["data"], wide_object(-1)), 1)

  fill = default_all(inner, Value.of_int(1))
  expect_reads("each of its members", limit, members, fill, 1)
  stored: Record = Map.of_pairs([("data", wide_object(2))])
  _ = timed("they're applied", limit, () => {
    fill.apply(stored) == stored and fill.apply(Record()).get("data") == wide_object(1)
  })

  deep = List.filled(100, "a").join(".")
  expect_reads("a deep path", limit, schema_of([]), default_all([deep], :null), 99)
  too_deep = List.filled(30_000, "a").join(".")
  _ = timed("one that's too deep", 1s, () => {
    _ = default_all([too_deep], :null) catch TooDeep(refusal) { return refusal.field == too_deep }
    false
  })
}
