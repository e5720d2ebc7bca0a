import random
import ./constraint { Condition }
import ./plan { Problem }
import ./value { Value }
import ./worlds { Shape, cut_down, some_condition, some_update }

// The constraints are drawn until they hold of one record, so that at least that one is valid.
fn some_constraints(edit rng: random.Rng, valid: Record, shape: Shape) -> List<Constraint> {
  var constraints = List<Constraint>()
  count = 1 + rng.below(4)
  while constraints.size < count {
    condition = some_condition(edit rng, 2, shape)
    if condition.holds(valid) {
      constraints.push(Constraint { name: "{constraints.size}", condition })
    }
  }

  constraints
}

// Some plans run out of effort partway through.
fn some_limits(edit rng: random.Rng) -> Limits {
  if rng.below(3) > 0 {
    Limits {}
  } else {
    Limits { steps: rng.below(400), clauses: rng.below(5), visits: rng.below(3) }
  }
}

// Applies the update and checks everything.
fn real_problems(schema: Schema, update: Update, record: Record) -> List<Problem> {
  misfits = update.changes.filter_map((field, change) => {
    _ = Update([(field, change)]).apply(record) catch _ { return Problem.wrong_kind(field) }
    none
  })

  if not misfits.is_empty() { return misfits }
  schema.broken_by(update.apply(record)).map(name => :broken(name))
}

fn expect_right(plan: Plan, problems: [Problem], record: Record) {
  verdict =
    plan.decide(record.filter((field, _) => plan.fields().any(path => are_related(path, field))))
  expect (verdict == :accept) == problems.is_empty()
  expect plan.decide(record) == verdict
  expect plan.guard.passes(record) == problems.is_empty()
  match plan.answer {
    :accept => expect verdict == :accept
    :reject(reason) => expect verdict == :reject(reason)
    :read(fields) => expect not fields.is_empty()
  }

  match verdict {
    :accept => {}
    :reject(:certain(named)) =>
      expect not named.is_empty() and named.all(each => problems.has(each))
    :reject(:one_of(named)) => expect named.size > 1 and named.any(each => problems.has(each))
  }
}

test "on a valid record, the verdict is that of applying the update and checking everything" {
  var rng = random.new(each(0..4))
  shape = each(Shape.all)
  for _ in 0..250 {
    first = shape.some_record(edit rng)
    schema = Schema(some_constraints(edit rng, first, shape))
    update = some_update(edit rng, shape)
    plan = schema.plan(update, some_limits(edit rng))
    for record in List.filled_by(40, _ => shape.some_record(edit rng)) + [first] {
      if schema.broken_by(record).is_empty() {
        expect_right(plan, real_problems(schema, update, record), record)
      }
    }
  }
}

fn are_related(one: Str, other: Str) -> Bool {
  one == other or one.starts_with("{other}.") or other.starts_with("{one}.")
}

test "taking the untouched constraints away takes no read away" {
  var rng = random.new(each(10..14))
  shape = each(Shape.all)
  for _ in 0..250 {
    schema = Schema(some_constraints(edit rng, shape.some_record(edit rng), shape))
    update = some_update(edit rng, shape)
    limits = some_limits(edit rng)
    touched = schema.constraints.filter(each => {
      translate(each.condition)
        .paths()
        .any(field => update.changes.any((changed, _) => are_related(field, changed)))
    })

    without = Schema(touched).plan(update, limits)
    plan = schema.plan(update, limits)
    expect plan.fields().all(field => without.fields().has(field))
    expect plan.whole_fields().all(field => without.whole_fields().has(field))
  }
}

// The fields that a condition compares with an object.
fn compared_in(condition: Condition) -> List<Text> {
  match condition {
    :all(parts) | :any(parts) => parts.flat_map(part => compared_in(part))
    :negate(inner) => compared_in(inner)
    :implies(premise, conclusion) => compared_in(premise) + compared_in(conclusion)
    :one_of(field, values) if values.any(value => value is :object(_)) => [field]
    else => []
  }
}

test "a field is needed whole only where a constraint compares it, or one around it, with an object" {
  var rng = random.new(each(20..24)), needed = 0
  for _ in 0..250 {
    schema = Schema(some_constraints(edit rng, Shape.nested.some_record(edit rng), :nested))
    plan = schema.plan(some_update(edit rng, :nested), some_limits(edit rng))
    compared = schema.constraints.flat_map(each => compared_in(each.condition))
    for field in plan.whole_fields() {
      needed += 1
      expect compared.any(outer => field == outer or field.starts_with("{outer}."))
      expect plan.fields().filter(other => are_related(field, other) and other >= field) == [field]
    }
  }

  expect needed > 0
}

fn some_plan(seed: u64, shape: Shape) -> Plan {
  var rng = random.new(seed)
  constraints = some_constraints(edit rng, shape.some_record(edit rng), shape)
  has_id = Constraint { name: "id", condition: :present("box.id") }
  Schema(constraints + [has_id]).plan(some_update(edit rng, shape))
}

test "fields that are moved into an object that's always there take no more reads" {
  for seed in 0..1000 {
    expect some_plan(u64(seed), :boxed).fields().size <= some_plan(u64(seed), :flat).fields().size
  }
}
