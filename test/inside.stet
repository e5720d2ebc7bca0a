// Times changes inside objects, which a service's own clients can send. Each path that's read
// should cost about what a field outside any object does.

import patchcheck { Change, Condition, Schema, Value }
import random
import ./shorthand { change_all, if_present, names, not_negative, schema_of }
import ./stopwatch { Stopwatch }

const tries = 5

type ObjectRule = unnamed | required | optional | has_id | has_optional_member | has_id_if_present

fn ObjectRule.about(self, object: Str) -> List<Condition> {
  match self {
    :unnamed => []
    :required => [:kind(object, :object)]
    :optional => [if_present(object, :kind(object, :object))]
    :has_id => [:kind("{object}.id", :text)]
    :has_optional_member => [if_present("{object}.id", :kind("{object}.id", :text))]
    :has_id_if_present => [if_present(object, :kind("{object}.id", :text))]
  }
}

type FieldRule = unnamed | required | optional

fn FieldRule.about(self, field: Str) -> List<Condition> {
  match self {
    :unnamed => []
    :required => [not_negative(field)]
    :optional => [if_present(field, not_negative(field))]
  }
}

// Draws how many objects there are, how wide and deep they are, what's asked of them and of their
// fields, and the change. The limit is a multiple of `per_field` for each path that's involved.
fn time_drawn(edit rng: random.Rng, per_field: Duration) {
  objects = names("o", 1 + rng.below(10))
  (width, depth) = (1 + rng.below(40), if rng.below(2) == 0 { 0 } else { rng.below(20) })
  fields =
    objects.flat_map(object => names("{object}.f", width).map(name => name + ".a".repeat(depth)))
  object_rule = ObjectRule.all[rng.below(ObjectRule.all.size)]
  field_rule = FieldRule.all[rng.below(FieldRule.all.size)]
  changes: List<Change> = [:set(:null), :increment(1), :increment(-1), :default(Value.of_int(-1))]
  change = changes[rng.below(changes.size)]

  rules = objects.flat_map(object => object_rule.about(object))
    + fields.flat_map(field => field_rule.about(field))
  (schema, update) = (schema_of(rules), change_all(fields, change))
  paths = objects.size + fields.size * (depth + 1)
  case_name = "{objects.size} x {width} x {depth}, {object_rule}, {field_rule}, {change}"
  watch = Stopwatch { limit: per_field * paths * 20, tries }
  _ = watch.run(case_name, () => schema.plan(update).fields().size)
}

fn main() {
  (no_rules, flat) = (Schema([]), names("c", 100))
  unlimited = Stopwatch { tries }
  outside = unlimited.time_reads("100 counters", no_rules, change_all(flat, :increment(1)), 100)
  inside = change_all(names("stats.c", 100), :increment(1))
  Stopwatch { limit: outside * 10, tries }.expect_reads("in an object", no_rules, inside, 101)

  deep = change_all(names("f", 100).map(name => name + ".a".repeat(29)), :set(Value.of_int(1)))
  Stopwatch { limit: 1s, tries }.expect_reads("100 sets, each 30 deep", no_rules, deep, 2900)

  optional = schema_of(flat.flat_map(field => FieldRule.optional.about(field)))
  checked =
    unlimited.time_reads("100 checked counters", optional, change_all(flat, :increment(-1)), 100)
  var rng = random.new(1)
  for _ in 0..100 { time_drawn(edit rng, checked / 100) }
}
