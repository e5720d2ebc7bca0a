// Times updates that carry a lot of data, which a service's own clients can send. The work should
// grow with the size of the update plus that of the constraints, and not with their product.

import patchcheck { Change, Condition, Constraint, Schema, Update, Value }

const size = 50_000

data TooSlow { case_names: List<Text> }

type Stopwatch { limit: Duration, too_slow: List<Text> = [] }

// The limit is a multiple of some linear work, so that it holds on a slow machine too.
fn Stopwatch.new() -> Stopwatch {
  changes = List.filled_by(size, i => ("f{i}", Change.increment(1)))
  start = Clock.monotonic()
  reads = Schema([]).plan(Update(changes)).fields().size
  time = Clock.monotonic() - start
  Console.print("{reads} increments: {time}")
  Stopwatch { limit: time * 4 }
}

fn Stopwatch.time<R>(edit self, case_name: Str, work: fn() -> R) -> R {
  start = Clock.monotonic()
  outcome = work()
  time = Clock.monotonic() - start
  Console.print("{case_name}: {time}")
  if time > @limit { @too_slow.push(case_name) }
  outcome
}

fn schema_of(conditions: [Condition]) -> Schema {
  Schema(conditions.map(condition => Constraint { name: "rule", condition }))
}

fn words(prefix: Str) -> List<Value> { List.filled_by(size, i => :text("{prefix}{i}")) }

fn main() {
  var watch = Stopwatch()
  choices = schema_of([:one_of("code", words("listed"))])
  append = Update([("code", :append(words("new")))])
  _ = watch.time("a long append to a field with many choices", () => choices.plan(append))

  if not watch.too_slow.is_empty() { fail TooSlow { case_names: watch.too_slow } }
}
