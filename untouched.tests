// What constraints that mention no changed field can do to the reads that others spare.

import random
import ./patchcheck { Condition, Limits, Update, Value }
import ./test/shorthand { at_most, names, schema_of }
import ./translate { translate }
import ./worlds { some_condition, some_record, some_value }

fn at_most_ten(field: Str) -> Condition { :compare(:number(field), :at_most, :constant(10)) }

fn when_done(condition: Condition) -> Condition {
  :implies(:one_of("status", [:text("done")]), condition)
}

fn set_limit() -> Update { Update([("limit", :set(Value.of_int(20)))]) }

test "many untouched constraints on a status don't cause a read of it" {
  // One of these comes before "status" in order of names, and the other after it.
  field = each("amount", "weight")
  rules = [when_done(at_most(field, "limit")), at_most_ten(field)]
  crowd = List.filled_by(each(0, 100, 500), i => when_done(:present("f{i}")))
  expect schema_of(crowd + rules).plan(set_limit()).answer == :accept
}

test "fields under one limit are each spared by their own range" {
  fields = names("f", each(33, 34, 100))
  shared = fields.map(field => at_most(field, "limit"))
  ranges = fields.map(field => at_most_ten(field))
  expect schema_of(shared + ranges).plan(set_limit()).answer == :accept
}

fn reads_when_joined(count: Size) -> Size {
  fields = names("f", count)
  shared = fields.map(field => when_done(at_most(field, "limit")))
  ranges = fields.map(field => at_most_ten(field))
  plan = schema_of(shared + ranges).plan(set_limit())
  expect plan.answer is not :reject(_)
  plan.fields().size
}

test "so are any number that one status joins into a cluster" {
  expect reads_when_joined(each(400, 600, 3000)) == 0
}

test "a crowd doesn't hide a rule that two clauses break only together" {
  is_small = at_most("weight", "limit")
  is_large = Condition.compare(:times(2, :number("weight")), :at_least, :number("limit"))
  weights = Condition.one_of("weight", [Value.of_int(5), Value.of_int(30)])
  rules = [when_done(:all([is_small, is_large])), :one_of("status", [:text("done")]), weights]
  crowd = List.filled_by(each(0, 100), i => when_done(:present("f{i}")))
  expect schema_of(crowd + rules).plan(set_limit()).answer is :reject(_)
}

// Constraints that say nothing of these fields, since each applies only if a field of its own is
// present. Each field gets more of them than `Limits.clauses`.
fn crowd_around(edit rng: random.Rng, fields: [Text]) -> List<Condition> {
  fields.flat_map(
    field => List.filled_by(
      110,
      i => Condition.implies(:present("{field}{i}"), :one_of(field, [some_value(edit rng)])),
    )
  )
}

// Whether a rule is about just these fields, and is either about one alone or has one that's quiet.
fn is_close(rule: Condition, fields: [Text], crowded: [Text]) -> Bool {
  own = translate(rule).fields()
  own.all(field => fields.has(field))
    and (own.size == 1 or own.any(field => not crowded.has(field)))
}

test "no crowd brings back a read that the rules on a clause's own fields spare" {
  var rng = random.new(each(20, 21, 100)), spared = 0
  update = Update([("go", :set(:null))])
  for _ in 0..1500 {
    touched = Condition.implies(:present("go"), some_condition(edit rng, 2))
    bare = schema_of([touched]).plan(update)
    if bare.answer is not :read(_) or bare.guard.clauses().size > 1 { continue }

    var crowded = copy bare.fields()
    rng.shuffle(edit crowded)
    crowded.truncate(1 + rng.below(crowded.size))
    valid = some_record(edit rng)
    rules = List
      .filled_by(8, _ => some_condition(edit rng, 1))
      .filter(rule => rule.holds(valid) and is_close(rule, bare.fields(), crowded))
    reads = schema_of(rules + [touched]).plan(update).fields().size
    if reads == bare.fields().size { continue }

    spared += 1
    schema = schema_of(crowd_around(edit rng, crowded) + rules + [touched])
    expect schema.plan(update).fields().size <= reads
  }

  expect spared >= 50
}

// In the next two, the read is one that the touched constraint would ask for alone. Rule 4 in
// NOTES.md allows that.
test "a crowd can still hide what spares a read by way of a third field" {
  rules = [when_done(at_most("weight", "limit")), at_most("weight", "cap"), at_most_ten("cap")]

  crowded = schema_of(List.filled_by(100, i => when_done(:present("f{i}"))) + rules)
  expect schema_of(rules).plan(set_limit()).answer == :accept
  expect crowded.plan(set_limit()).answer == :read(["status", "weight"])
  expect crowded.plan(set_limit(), Limits { clauses: 110 }).answer == :accept
}

test "one more untouched constraint can change which field is struck off" {
  (a, b) = (Condition.present("a"), Condition.present("b"))
  rules: List<Condition> = [:implies(:present("limit"), :all([a, b])), :implies(a, b)]
  expect schema_of(rules).plan(set_limit()).answer == :read(["a"])
  expect schema_of(rules + [:implies(b, a)]).plan(set_limit()).answer == :read(["b"])
}
