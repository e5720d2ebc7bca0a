// The package's promises, stated over the calls that a user makes. This file is only here for its
// proofs, and users can't import it.

import ./guard { sees_only_its_fields }
import ./patchcheck { Limits, Plan, Problem, Reason, Record, Schema, Update }
import ./path { paths_around }
import ./value { value_at }

// The slow way: apply the update to the whole record, and check every constraint.
fn is_allowed(schema: Schema, update: Update, stored: Record) -> Bool {
  after = update.apply(stored) catch _ { return false }
  schema.broken_by(after).is_empty()
}

// Whether `fetched` agrees with the stored record on the fields that the plan asks for. Where one
// holds an object and isn't needed whole, any object will do.
fn has_what_is_asked(plan: Plan, stored: Record, fetched: Record) -> Bool {
  plan.fields().all(field => match (value_at(stored, field), value_at(fetched, field)) {
    (some(:object(_)), some(:object(_))) if not plan.whole_fields().has(field) => true
    (held, given) => held == given
  })
}

pub fn verdict_is_right(
  schema: Schema,
  update: Update,
  limits: Limits,
  stored: Record,
  fetched: Record,
) -> Bool {
  claim result

  if not schema.broken_by(stored).is_empty() { return true }
  plan = schema.plan(update, limits)
  if not has_what_is_asked(plan, stored, fetched) { return true }
  proof sees_only_its_fields(plan.guard, stored, fetched)

  allowed = is_allowed(schema, update, stored)
  is_answer_right = match plan.answer {
    :accept => allowed
    :reject(_) => not allowed
    :read(_) => true
  }

  is_answer_right and (plan.decide(fetched) is :accept) == allowed
}

// The slow way to see whether an update has a problem. If it doesn't fit, it breaks no constraint.
fn has_problem(schema: Schema, update: Update, stored: Record, problem: Problem) -> Bool {
  match problem {
    :wrong_kind(field) => {
      change = update.changes.get(field) else return false
      is_blocked = paths_around(field)
        .any(path => value_at(stored, path) is some(held) and held is not :object(_))
      match (change, value_at(stored, field)) {
        (:clear, _) => false
        (:increment(_), some(value)) => value is not :number(_)
        (:append(_), some(value)) => value is not :list(_)
        else => is_blocked
      }
    }
    :broken(name) => {
      after = update.apply(stored) catch _ { return false }
      schema.broken_by(after).has(name)
    }
  }
}

fn is_true(reason: Reason, schema: Schema, update: Update, stored: Record) -> Bool {
  match reason {
    :certain(problems) => not problems.is_empty()
      and problems.all(problem => has_problem(schema, update, stored, problem))
    :one_of(problems) => problems.any(problem => has_problem(schema, update, stored, problem))
  }
}

// A rejection tells the truth, whether it comes before the read or after it.
pub fn reason_is_right(
  schema: Schema,
  update: Update,
  limits: Limits,
  stored: Record,
  fetched: Record,
) -> Bool {
  claim result

  if not schema.broken_by(stored).is_empty() { return true }
  plan = schema.plan(update, limits)
  if plan.answer is :reject(reason) and not is_true(reason, schema, update, stored) { return false }
  if not has_what_is_asked(plan, stored, fetched) { return true }
  proof sees_only_its_fields(plan.guard, stored, fetched)

  :reject(reason) = plan.decide(fetched) else return true
  is_true(reason, schema, update, stored)
}

// Writers plan without looking at the record, and storage applies each update whose guard passes.
// However many there are, and in whatever order they land, no write fails or spoils the record.
pub fn write_under_guards(schema: Schema, updates: [Update], limits: Limits, edit stored: Record) {
  claim if schema.allows(old stored) { succeeds and schema.allows(stored) }

  for update in updates {
    invariant if schema.allows(old stored) { schema.allows(stored) }

    if schema.plan(update, limits).guard.passes(stored) { stored = update.apply(copy stored) }
  }
}

// Clearing a field removes it, and leaving it out keeps it, so on a record that has the field, the
// two never give the same result.
pub fn clearing_is_not_omitting(update: Update, stored: Record, field: Text) -> Bool {
  claim result

  after = update.apply(stored) catch _ { return true }
  match update.changes.get(field) {
    none => is_touched(field, update) or value_at(after, field) == value_at(stored, field)
    some(:clear) => value_at(after, field) is none
    some(_) => value_at(after, field) is not none
  }
}

fn is_touched(path: Str, update: Update) -> Bool {
  update.changes.any((field, _) => paths_around(field).has(path) or paths_around(path).has(field))
}
