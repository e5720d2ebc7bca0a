// Where a plan stops finding the fewest fields. README.md gives these edges, so if one moves, say
// so there.

import ./patchcheck { Answer, Change, Condition, Constraint, Limits, Schema, Update, Value }

fn schema_of(conditions: [Condition]) -> Schema {
  Schema(conditions.map(condition => Constraint { name: "rule", condition }))
}

fn not_negative(field: Str) -> Condition { :compare(:number(field), :at_least, :constant(0)) }

fn is_status(word: Str) -> Condition { :one_of("status", [:text(word)]) }

// Each status asks the same of every field, so the status can change with no read.
fn reads_to_finish(count: Size, limits: Limits = Limits {}) -> Size {
  var conditions: List<Condition> = [:any([is_status("open"), is_status("done")])]
  for i in 0..count {
    for word in ["open", "done"] {
      conditions.push(:implies(is_status(word), not_negative("f{i}")))
    }
  }

  plan = schema_of(conditions).plan(Update([("status", :set(:text("done")))]), limits)
  expect plan.answer is not :reject(_)
  plan.fields().size
}

test "a status is seen to be safe while its clauses are within the limit" {
  expect reads_to_finish(49) == 0
  expect reads_to_finish(50) > 0
  expect reads_to_finish(50, Limits { clauses: 101 }) == 0
}

test "past the limit on visits, what's said of a status alone still spares reads" {
  // Only the first cluster, which the limit on clauses cuts short, reads anything.
  expect reads_to_finish(300) == reads_to_finish(60)
}
