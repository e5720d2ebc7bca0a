// The package's promises, stated over the calls that a user makes. This file is only here for its
// proofs, and users can't import it.

import ./guard { sees_only_its_fields }
import ./patchcheck { Limits, Problem, Reason, Record, Schema, Update }

// The slow way: apply the update to the whole record, and check every constraint.
fn is_allowed(schema: Schema, update: Update, stored: Record) -> Bool {
  after = update.apply(stored) catch _ { return false }
  schema.broken_by(after).is_empty()
}

// `fetched` is any record that agrees with the stored one on the fields that the plan asks for.
pub fn verdict_is_right(
  schema: Schema,
  update: Update,
  limits: Limits,
  stored: Record,
  fetched: Record,
) -> Bool {
  claim result

  if not schema.broken_by(stored).is_empty() { return true }
  plan = schema.plan(update, limits)
  if plan.fields().any(field => fetched.get(field) != stored.get(field)) { return true }
  proof sees_only_its_fields(plan.guard, stored, fetched)

  allowed = is_allowed(schema, update, stored)
  is_answer_right = match plan.answer {
    :accept => allowed
    :reject(_) => not allowed
    :read(_) => true
  }

  is_answer_right and (plan.decide(fetched) is :accept) == allowed
}

// The slow way to see whether an update has a problem. If it doesn't fit, it breaks no constraint.
fn has_problem(schema: Schema, update: Update, stored: Record, problem: Problem) -> Bool {
  match problem {
    :wrong_kind(field) => {
      value = stored.get(field) else return false
      match update.changes.get(field) {
        some(:increment(_)) => value is not :number(_)
        some(:append(_)) => value is not :list(_)
        else => false
      }
    }
    :broken(name) => {
      after = update.apply(stored) catch _ { return false }
      schema.broken_by(after).has(name)
    }
  }
}

fn is_true(reason: Reason, schema: Schema, update: Update, stored: Record) -> Bool {
  match reason {
    :certain(problems) => not problems.is_empty()
      and problems.all(problem => has_problem(schema, update, stored, problem))
    :one_of(problems) => problems.any(problem => has_problem(schema, update, stored, problem))
  }
}

// A rejection tells the truth, whether it comes before the read or after it.
pub fn reason_is_right(
  schema: Schema,
  update: Update,
  limits: Limits,
  stored: Record,
  fetched: Record,
) -> Bool {
  claim result

  if not schema.broken_by(stored).is_empty() { return true }
  plan = schema.plan(update, limits)
  if plan.answer is :reject(reason) and not is_true(reason, schema, update, stored) { return false }
  if plan.fields().any(field => fetched.get(field) != stored.get(field)) { return true }
  proof sees_only_its_fields(plan.guard, stored, fetched)

  :reject(reason) = plan.decide(fetched) else return true
  is_true(reason, schema, update, stored)
}

// Writers plan without looking at the record, and storage applies each update whose guard passes.
// However many there are, and in whatever order they land, no write fails or spoils the record.
pub fn write_under_guards(schema: Schema, updates: [Update], limits: Limits, edit stored: Record) {
  claim if schema.allows(old stored) { succeeds and schema.allows(stored) }

  for update in updates {
    invariant if schema.allows(old stored) { schema.allows(stored) }

    if schema.plan(update, limits).guard.passes(stored) { stored = update.apply(copy stored) }
  }
}

// Clearing a field removes it, and leaving it out keeps it, so on a record that has the field, the
// two never give the same result.
pub fn clearing_is_not_omitting(update: Update, stored: Record, field: Text) -> Bool {
  claim result

  after = update.apply(stored) catch _ { return true }
  match update.changes.get(field) {
    none => after.get(field) == stored.get(field)
    some(:clear) => not after.has(field)
    some(_) => after.has(field)
  }
}
