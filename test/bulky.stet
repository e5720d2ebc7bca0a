// Times updates that carry a lot of data, which a service's own clients can send. The work should
// grow with the size of the update plus that of the constraints, and not with their product.

import patchcheck { Change, Condition, Constraint, Record, Schema, Update, Value }

const size = 50_000

data TooSlow { case_names: List<Text> }

type Stopwatch { limit: Duration, too_slow: List<Text> = [] }

// The limit is a multiple of some linear work, so that it holds on a slow machine too.
fn Stopwatch.new() -> Stopwatch {
  increments = List.filled_by(size, i => ("f{i}", Change.increment(1)))
  start = Clock.monotonic()
  reads = Schema([]).plan(Update(increments)).fields().size
  time = Clock.monotonic() - start
  Console.print("{reads} increments: {time}")
  Stopwatch { limit: time * 4 }
}

fn Stopwatch.time<R>(edit self, case_name: Str, work: fn() -> R) -> R {
  start = Clock.monotonic()
  outcome = work()
  time = Clock.monotonic() - start
  Console.print("{case_name}: {time}")
  if time > @limit { @too_slow.push(case_name) }
  outcome
}

fn schema_of(conditions: [Condition]) -> Schema {
  Schema(conditions.map(condition => Constraint { name: "rule", condition }))
}

fn words(prefix: Str) -> List<Value> { List.filled_by(size, i => :text("{prefix}{i}")) }

// Each sort of test of the field "a", and the opposite of each.
fn conditions() -> List<(Text, Condition)> {
  listed = words("new")
  plain: List<(Text, Condition)> = [
    ("present", :any(listed.map(_ => :present("a")))),
    ("kind", :any(listed.map(_ => :kind("a", :list)))),
    ("one_of", :one_of("a", listed)),
    ("one_of lists", :one_of("a", listed.map(word => :list([word])))),
    ("compare", :compare(:list_length("a"), :at_most, :text_length("b"))),
    ("same_text", :same_text("a", "b")),
    ("contains", :contains("a", :null)),
    ("distinct", :distinct("a")),
    ("items_of_kind", :items_of_kind("a", :text)),
    ("items_among", :items_among("a", listed)),
  ]

  plain + plain.map(((name, condition)) => ("not {name}", Condition.negate(condition)))
}

fn changes() -> List<(Text, Change)> {
  [
    ("a long append", :append(words("new"))),
    ("a long list", :set(:list(words("new")))),
    ("a long text", :set(:text("word ".repeat(size)))),
  ]
}

fn time_each_pairing(edit watch: Stopwatch) {
  for (condition_name, condition) in conditions() {
    schema = schema_of([condition])
    for (change_name, change) in changes() {
      update = Update([("a", change)])
      _ = watch.time("plan {change_name} under {condition_name}", () => schema.plan(update))
    }
  }
}

fn main() {
  var watch = Stopwatch()
  time_each_pairing(edit watch)
  plan = schema_of([:distinct("a")]).plan(Update([("a", :append(words("new")))]))
  stored: Record = Map.of_pairs([("a", :list(words("old")))])
  _ = watch.time("decide a long append with no repeats", () => plan.decide(stored))
  if not watch.too_slow.is_empty() { fail TooSlow { case_names: watch.too_slow } }
}
