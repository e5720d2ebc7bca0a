// Plans and applies defaults at sizes that the other tests don't reach, checks the answers and
// prints the times.

import patchcheck { Condition, Record, TooDeep, Value }
import ./shorthand { change_all, if_present, names, not_negative, schema_of, wide_object }
import ./stopwatch { Stopwatch }

const size = 20_000

fn main() {
  fields = names("f", size)
  required = schema_of(fields.map(field => not_negative(field)))
  linear = Stopwatch {}.time_reads("no default", required, change_all(fields, :increment(-1)), size)
  watch = Stopwatch { limit: linear * 40 }

  good = change_all(fields, :default(Value.of_int(1)))
  bad = change_all(fields, :default(Value.of_int(-1)))
  ranges = fields.map(field => if_present(field, not_negative(field)))
  watch.expect_reads("every optional field", schema_of(ranges), good, 0)
  watch.expect_reads("every one, out of range", schema_of(ranges), bad, size)
  watch.expect_reads("every required one, out of range", required, bad, 0)

  on_web = Condition.one_of("channel", [:text("web")])
  watch.expect_reads("under one condition", schema_of([:implies(on_web, :all(ranges))]), good, 0)
  coupons = schema_of(fields.map(field => if_present(field, :all([not_negative(field), on_web]))))
  watch.expect_reads("each asks for one other field", coupons, good, 1)

  total = Condition.compare(:sum(fields.map(field => :number(field))), :at_most, :constant(9))
  watch.expect_reads("a long sum", schema_of([total]), good, 0)
  once_complete = Condition.implies(:all(fields.map(field => :present(field))), total)
  watch.expect_reads("a long sum of optional parts", schema_of([once_complete]), good, size)

  listed = schema_of([if_present("code", :one_of("code", fields.map(word => :text(word))))])
  watch.expect_reads(
    "a long list of choices",
    listed,
    change_all(["code"], :default(:text("f77"))),
    0,
  )

  inner = names("data.f", size)
  members = schema_of(inner.map(field => if_present(field, not_negative(field))))
  watch.expect_reads(
    "a wide object",
    members,
    change_all(["data"], :default(wide_object(fields, 1))),
    0,
  )
  watch.expect_reads(
    "one that's out of range",
    members,
    change_all(["data"], :default(wide_object(fields, -1))),
    1,
  )

  fill = change_all(inner, :default(Value.of_int(1)))
  watch.expect_reads("each of its members", members, fill, 1)
  stored: Record = Map.of_pairs([("data", wide_object(fields, 2))])
  watch.expect_true("they're applied", () => {
    fill.apply(stored) == stored and fill.apply(Record()).get("data") == wide_object(fields, 1)
  })

  deep = List.filled(100, "a").join(".")
  watch.expect_reads("a deep path", schema_of([]), change_all([deep], :default(:null)), 99)
  too_deep = List.filled(30_000, "a").join(".")
  Stopwatch { limit: 1s }.expect_true("one that's too deep", () => {
    _ = change_all([too_deep], :default(:null)) catch TooDeep(refusal) {
      return refusal.field == too_deep
    }

    false
  })
}
