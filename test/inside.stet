// Times changes inside objects, which a service's own clients can send. Each path that's read
// should cost about what a field outside any object does.

import patchcheck { Change, Condition, Constraint, Schema, Update, Value }
import random

data WrongAnswer { case_name: Text }
data TooSlow { case_name: Text }

fn names(prefix: Str, count: Size) -> List<Text> { List.filled_by(count, i => "{prefix}{i}") }

fn change_all(fields: [Text], change: Change) -> Update {
  Update(fields.map(field => (field, change)))
}

// Returns how many paths are read, and the best of a few times, which a busy machine spoils less.
fn timed(conditions: [Condition], update: Update) -> (Size, Duration) {
  schema = Schema(conditions.map(condition => Constraint { name: "rule", condition }))
  var reads: Size = 0, best = 1h
  for _ in 0..5 {
    start = Clock.monotonic()
    reads = schema.plan(update).fields().size
    best = min(best, Clock.monotonic() - start)
    if best > 200ms { break }
  }

  (reads, best)
}

fn expect_reads(case_name: Str, limit: Duration, update: Update, count: Size) {
  (reads, time) = timed([], update)
  Console.print("{case_name}: {time}")
  if reads != count { fail WrongAnswer { case_name } }
  if time > limit { fail TooSlow { case_name } }
}

fn if_present(field: Str, take condition: Condition) -> Condition {
  :implies(:present(field), condition)
}

fn not_negative(field: Str) -> Condition { :compare(:number(field), :at_least, :constant(0)) }

type ObjectRule = unnamed | required | optional | has_id | has_optional_member | has_id_if_present

fn ObjectRule.about(self, object: Str) -> List<Condition> {
  match self {
    :unnamed => []
    :required => [:kind(object, :object)]
    :optional => [if_present(object, :kind(object, :object))]
    :has_id => [:kind("{object}.id", :text)]
    :has_optional_member => [if_present("{object}.id", :kind("{object}.id", :text))]
    :has_id_if_present => [if_present(object, :kind("{object}.id", :text))]
  }
}

type FieldRule = unnamed | required | optional

fn FieldRule.about(self, field: Str) -> List<Condition> {
  match self {
    :unnamed => []
    :required => [not_negative(field)]
    :optional => [if_present(field, not_negative(field))]
  }
}

// Draws how many objects there are, how wide and deep they are, what's asked of them and of their
// fields, and the change. The limit is a multiple of `per_field` for each path that's involved.
fn time_drawn(edit rng: random.Rng, per_field: Duration) {
  objects = names("o", 1 + rng.below(10))
  (width, depth) = (1 + rng.below(40), if rng.below(2) == 0 { 0 } else { rng.below(20) })
  fields =
    objects.flat_map(object => names("{object}.f", width).map(name => name + ".a".repeat(depth)))
  object_rule = ObjectRule.all[rng.below(ObjectRule.all.size)]
  field_rule = FieldRule.all[rng.below(FieldRule.all.size)]
  changes: List<Change> = [:set(:null), :increment(1), :increment(-1), :default(Value.of_int(-1))]
  change = changes[rng.below(changes.size)]

  rules = objects.flat_map(object => object_rule.about(object))
    + fields.flat_map(field => field_rule.about(field))
  (_, time) = timed(rules, change_all(fields, change))
  paths = objects.size + fields.size * (depth + 1)
  if time > per_field * paths * 20 {
    fail TooSlow {
      case_name: "{objects.size} x {width} x {depth}, {object_rule}, {field_rule}, {change}: {time}",
    }
  }
}

fn main() {
  (_, outside) = timed([], change_all(names("c", 100), :increment(1)))
  Console.print("100 counters: {outside}")
  expect_reads("in an object", outside * 10, change_all(names("stats.c", 100), :increment(1)), 101)

  deep = names("f", 100).map(name => name + ".a".repeat(29))
  expect_reads("100 sets, each 30 deep", 1s, change_all(deep, :set(Value.of_int(1))), 2900)

  flat = names("c", 100)
  (_, checked) =
    timed(flat.flat_map(field => FieldRule.optional.about(field)), change_all(flat, :increment(-1)))
  var rng = random.new(1)
  for _ in 0..100 { time_drawn(edit rng, checked / 100) }
}
