// Times the scripts' cases. Most limits are a multiple of another case's time, so that they hold on
// a slow machine too.

import patchcheck { Schema, Update }

pub data WrongAnswer { case_name: Text }
pub data TooSlow { case_name: Text }

// A quick case may be given several tries, since a busy machine spoils the best of them less.
pub data Stopwatch { limit: Duration = 1h, tries: Size = 1 }

// A case that takes longer than this isn't tried again.
const quick = 200ms

// Prints how long the work took, and fails if that's over the limit.
pub fn Stopwatch.run<R, E>(self, case_name: Str, work: fn() -> R fails E) -> (R, Duration) {
  var best = Duration.from_ms(Int.max_value()), tried = 0
  loop {
    start = Clock.monotonic()
    outcome = work()
    best = min(best, Clock.monotonic() - start)
    tried += 1
    if tried < @tries and best <= quick { continue }
    Console.print("{case_name}: {best}")
    if best > @limit { fail TooSlow { case_name } }
    return (outcome, best)
  }
}

pub fn Stopwatch.expect_true<E>(self, case_name: Str, is_right: fn() -> Bool fails E) {
  if not @run(case_name, () => is_right()).0 { fail WrongAnswer { case_name } }
}

// The plan has to read this many fields, and not reject the update.
pub fn Stopwatch.expect_reads(self, case_name: Str, schema: Schema, update: Update, count: Size) {
  _ = @time_reads(case_name, schema, update, count)
}

// The same, and returns how long the plan took.
pub fn Stopwatch.time_reads(
  self,
  case_name: Str,
  schema: Schema,
  update: Update,
  count: Size,
) -> Duration {
  (is_right, time) = @run(case_name, () => {
    plan = schema.plan(update)
    plan.answer is not :reject(_) and plan.fields().size == count
  })

  if not is_right { fail WrongAnswer { case_name } }
  time
}
