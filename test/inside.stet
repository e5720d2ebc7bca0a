// Times changes inside objects, which a service's own clients can send. Each path that's read
// should cost about what a field outside any object does.

import patchcheck { Change, Condition, Constraint, Schema, Update, Value }

data WrongAnswer { case_name: Text }
data TooSlow { case_name: Text }

fn names(prefix: Str, count: Size) -> List<Text> { List.filled_by(count, i => "{prefix}{i}") }

fn change_all(fields: [Text], change: Change) -> Update {
  Update(fields.map(field => (field, change)))
}

// Returns how many paths are read, and the best of a few times, which a busy machine spoils less.
fn timed(conditions: [Condition], update: Update) -> (Size, Duration) {
  schema = Schema(conditions.map(condition => Constraint { name: "rule", condition }))
  var reads: Size = 0, best = 1h
  for _ in 0..5 {
    start = Clock.monotonic()
    reads = schema.plan(update).fields().size
    best = min(best, Clock.monotonic() - start)
    if best > 2s { break }
  }

  (reads, best)
}

fn expect_reads(case_name: Str, limit: Duration, update: Update, count: Size) {
  (reads, time) = timed([], update)
  Console.print("{case_name}: {time}")
  if reads != count { fail WrongAnswer { case_name } }
  if time > limit { fail TooSlow { case_name } }
}

fn main() {
  (_, outside) = timed([], change_all(names("c", 100), :increment(1)))
  Console.print("100 counters: {outside}")
  expect_reads("in an object", outside * 10, change_all(names("stats.c", 100), :increment(1)), 101)

  deep = names("f", 100).map(name => name + ".a".repeat(29))
  expect_reads("100 sets, each 30 deep", 1s, change_all(deep, :set(Value.of_int(1))), 2900)
}
