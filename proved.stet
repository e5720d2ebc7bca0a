// The package's promises, stated over the calls that a user makes. This file is only here for its
// proofs, and users can't import it.

import ./depth { is_at_most_deep, nests_within, still_fits_at }
import ./guard { sees_only_its_fields }
import ./patchcheck { Change, Limits, Plan, Problem, Reason, Record, Schema, Update }
import ./path { is_inside, is_within, last_step, parent_of, paths_around }
import ./plan { agree_on, are_avoided, is_borne_out }
import ./value { held_at, member_of, value_at }

// The slow way: apply the update to the whole record, and check every constraint.
fn is_allowed(schema: Schema, update: Update, stored: Record) -> Bool {
  after = update.apply(stored) catch _ { return false }
  schema.broken_by(after).is_empty()
}

// Whether `fetched` agrees with the stored record on the fields that the plan asks for. Where one
// holds an object and isn't needed whole, any object will do.
fn has_what_is_asked(plan: Plan, stored: Record, fetched: Record) -> Bool {
  claim result == agree_on(plan.fields(), plan.whole_fields(), fetched, stored)

  plan.fields().all(field => match (value_at(stored, field), value_at(fetched, field)) {
    (some(:object(_)), some(:object(_))) if not plan.whole_fields().has(field) => true
    (held, given) => held == given
  })
}

pub fn verdict_is_right(
  schema: Schema,
  update: Update,
  limits: Limits,
  stored: Record,
  fetched: Record,
) -> Bool {
  claim result

  if not schema.broken_by(stored).is_empty() { return true }
  plan = schema.plan(update, limits)
  if not has_what_is_asked(plan, stored, fetched) { return true }
  proof sees_only_its_fields(plan.guard, stored, fetched)

  allowed = is_allowed(schema, update, stored)
  is_answer_right = match plan.answer {
    :accept => allowed
    :reject(_) => not allowed
    :read(_) => true
  }

  is_answer_right and (plan.decide(fetched) is :accept) == allowed
}

// The slow way to see whether an update has a problem. If it doesn't fit, it breaks no constraint.
fn has_problem(schema: Schema, update: Update, stored: Record, problem: Problem) -> Bool {
  match problem {
    :wrong_kind(field) =>
      update.changes.get(field) is some(change) and is_misfit(change, field, stored)
    :broken(name) => {
      after = update.apply(stored) catch _ { return false }
      schema.broken_by(after).has(name)
    }
  }
}

fn is_misfit(change: Change, field: Str, stored: Record) -> Bool {
  claim result == not change.fits(stored, field)

  is_blocked =
    paths_around(field).any(path => value_at(stored, path) is some(held) and held is not :object(_))
  match (change, value_at(stored, field)) {
    (:clear, _) => false
    (:increment(_), some(value)) => is_blocked or value is not :number(_)
    (:append(_), some(value)) => is_blocked or value is not :list(_)
    else => is_blocked
  }
}

fn is_true(reason: Reason, schema: Schema, update: Update, stored: Record) -> Bool {
  match reason {
    :certain(problems) => not problems.is_empty()
      and problems.all(problem => has_problem(schema, update, stored, problem))
    :one_of(problems) => problems.any(problem => has_problem(schema, update, stored, problem))
  }
}

// A rejection tells the truth, whether it comes before the read or after it.
pub fn reason_is_right(
  schema: Schema,
  update: Update,
  limits: Limits,
  stored: Record,
  fetched: Record,
) -> Bool {
  claim result

  if not schema.broken_by(stored).is_empty() { return true }
  plan = schema.plan(update, limits)
  if plan.answer is :reject(reason) and not is_true(reason, schema, update, stored) { return false }
  if not has_what_is_asked(plan, stored, fetched) { return true }
  proof sees_only_its_fields(plan.guard, stored, fetched)

  :reject(reason) = plan.decide(fetched) else return true
  prove not are_avoided(plan.all_risks(), stored)
  prove is_borne_out(reason, plan.all_risks(), stored)
  is_true(reason, schema, update, stored)
}

// Writers plan without looking at the record, and storage applies each update whose guard passes.
// However many there are, and in whatever order they land, no write fails or spoils the record.
pub fn write_under_guards(schema: Schema, updates: [Update], limits: Limits, edit stored: Record) {
  claim if schema.allows(old stored) { succeeds and schema.allows(stored) }

  for update in updates {
    invariant if schema.allows(old stored) { schema.allows(stored) }

    if schema.plan(update, limits).guard.passes(stored) { stored = update.apply(copy stored) }
  }
}

// Clearing a field removes it, and leaving it out keeps it, so on a record that has the field, the
// two never give the same result.
pub fn clearing_is_not_omitting(update: Update, stored: Record, field: Text) -> Bool {
  claim result

  after = update.apply(stored) catch _ { return true }
  match update.changes.get(field) {
    none => is_inside_or_around_a_change(field, update)
      or value_at(after, field) == value_at(stored, field)
    some(:clear) => value_at(after, field) is none
    some(_) => value_at(after, field) is not none
  }
}

// A default leaves alone whatever its field holds, whatever else is in the update. Where the field
// is absent, it's given the default's value.
pub fn default_only_fills_a_gap(update: Update, stored: Record, field: Text) -> Bool {
  claim result

  some(:default(value)) = update.changes.get(field) else return true
  after = update.apply(stored) catch _ { return true }
  match value_at(stored, field) {
    some(held) => value_at(after, field) == held
    none => value_at(after, field) == value
  }
}

// What its own field holds never makes a default fail.
pub fn default_fits_any_value(update: Update, stored: Record) -> Bool {
  claim result

  for field, change in update.changes {
    if change is not :default(_) { return true }
    if paths_around(field)
        .any(path => value_at(stored, path) is some(held) and held is not :object(_)) {
      return true
    }
  }

  _ = update.apply(stored) catch _ { return false }
  true
}

// A default's own field is read only for a constraint that names it, or a path inside or around it.
pub fn reads_a_default(schema: Schema, update: Update, limits: Limits, field: Text) -> Bool {
  claim if result {
    any constraint in schema.constraints {
      any path: Text {
        constraint.condition.mentions(path) and (is_within(path, field) or is_inside(field, path))
      }
    }
  }

  update.changes.get(field) is some(:default(_)) and schema.plan(update, limits).fields().has(field)
}

fn is_inside_or_around_a_change(path: Str, update: Update) -> Bool {
  update.changes.any((field, _) => paths_around(field).has(path) or paths_around(path).has(field))
}

// Around a change, an object keeps each member that isn't on the way to one, even if its name has a
// dot. Anything else stays as it is, unless it's absent and a change other than a clear makes it.
pub fn only_the_way_is_changed(update: Update, stored: Record, path: Text, name: Text) -> Bool {
  claim result

  after = update.apply(stored) catch _ { return true }
  if not update.changes.any((field, _) => paths_around(field).has(path)) { return true }
  prove update.turns_at(path, stored, after)
  is_on_the_way = update.outline.children_of(path).any(child => last_step(child) == name)
  prove update.changes_inside(path) and not update.changes.has(path)
  prove is_on_the_way or not update.enters(path, name)
  is_made =
    update.changes.any((field, change) => change is not :clear and paths_around(field).has(path))
  match (value_at(stored, path), value_at(after, path)) {
    (some(:object(was)), some(:object(now))) => is_on_the_way or now.get(name) == was.get(name)
    (none, some(:object(now))) => is_made and (is_on_the_way or now.get(name) is none)
    (was, now) => now == was
  }
}

// An update never makes a record more than 100 deep, unless it already was.
pub fn stays_shallow(update: Update, stored: Record) -> Record {
  claim if succeeds and is_at_most_deep(stored, 100) { is_at_most_deep(result, 100) }

  after = update.apply(stored)
  prove every name, value in after {
    if is_at_most_deep(stored, 100) { nests_within(value, 99) }
  } by {
    if is_at_most_deep(stored, 100) and parent_of(name) is none {
      still_fits_at(update, name, stored, after)
    }
  }

  after
}
