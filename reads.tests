// Compares the fields that a plan reads with what trying every record shows to be needed.

import random
import ./patchcheck {
  Amount, Change, Condition, Constraint, Record, Relation, Schema, Update, Value,
}
import ./worlds { pick }

const numbers: List<Text> = ["a", "b", "c"]
const fields: List<Text> = ["a", "b", "c", "state"]
const states: List<Text> = ["x", "y"]

// Each number is from 0 to 3, and the state is one of two texts, or absent.
fn all_records() -> List<Record> {
  var records = List<Record>()
  for code in 0..64 {
    var record: Record = Map.of_pairs([
      ("a", Value.of_int(code % 4)),
      ("b", Value.of_int(code / 4 % 4)),
      ("c", Value.of_int(code / 16)),
    ])

    records.push(record)
    for state in states {
      record["state"] = :text(state)
      records.push(record)
    }
  }

  records
}

fn domains() -> List<Condition> {
  ranges: List<Condition> = numbers.map(field => :all([
    :compare(:number(field), :at_least, :constant(0)),
    :compare(:number(field), :at_most, :constant(3)),
  ]))

  ranges + [:implies(:present("state"), :one_of("state", states.map(state => :text(state))))]
}

fn some_test(edit rng: random.Rng) -> Condition {
  var order = copy numbers
  rng.shuffle(edit order)
  relation = pick(edit rng, Relation.all)
  match rng.below(7) {
    0 => :present("state")
    1 => :one_of("state", [:text(pick(edit rng, states))])
    2 => :one_of(order[0], [Value.of_int(rng.below(4))])
    3 => :compare(:number(order[0]), relation, :constant(rng.below(4)))
    4 => :compare(:sum([:number(order[0]), :number(order[1])]), relation, :number(order[2]))
    else => :compare(:number(order[0]), relation, :number(order[1]))
  }
}

fn some_rule(edit rng: random.Rng) -> Condition {
  if rng.below(2) == 0 {
    some_test(edit rng)
  } else {
    :implies(some_test(edit rng), some_test(edit rng))
  }
}

// The spec assumes a valid stored record, so some record has to meet the rules.
fn some_rules(edit rng: random.Rng, records: [Record]) -> List<Condition> {
  loop {
    rules = List.filled_by(1 + rng.below(3), _ => some_rule(edit rng))
    if records.any(record => rules.all(rule => rule.holds(record))) { return rules }
  }
}

fn some_update(edit rng: random.Rng) -> Update {
  var order = copy fields
  rng.shuffle(edit order)
  Update(order[..1 + rng.below(2)].map(field => (field, some_change(edit rng, field))))
}

fn some_change(edit rng: random.Rng, field: Str) -> Change {
  if field == "state" {
    return pick(edit rng, [:clear, :set(:text("x")), :set(:text("y"))])
  }

  if rng.below(2) == 0 {
    :set(Value.of_int(rng.below(4)))
  } else {
    :increment(pick(edit rng, [-1, 1]))
  }
}

fn schema_of(conditions: [Condition]) -> Schema {
  Schema(conditions.map(condition => Constraint { name: "rule", condition }))
}

// The sets of fields on which no two valid records agree while their verdicts differ.
fn sufficient_sets(schema: Schema, update: Update, records: [Record]) -> List<List<Text>> {
  valid = records.filter(record => schema.broken_by(record).is_empty())
  verdicts = valid.map(record => schema.broken_by(update.apply(record)).is_empty())
  var sets = List<List<Text>>()
  for bits in 0..16 {
    chosen = fields.filter(field => (bits >> (fields.find(field) else 0)) & 1 == 1)
    var seen = Map<List<Value?>, Bool>(), suffices = true
    for at, record in valid {
      view: List<Value?> = chosen.map(field => record.get(field))
      if seen.get_or_insert(view, verdicts[at]) != verdicts[at] { suffices = false }
    }

    if suffices { sets.push(chosen) }
  }

  sets
}

test "when every constraint is touched, no smaller set of fields would do" {
  var rng = random.new(each(0..4))
  records = all_records()
  for _ in 0..60 {
    schema = schema_of([:all(domains() + some_rules(edit rng, records))])
    update = some_update(edit rng)
    reads = copy schema.plan(update).fields()
    sets = sufficient_sets(schema, update, records)
    expect sets.has(reads) and sets.all(set => set.size >= reads.size)
  }
}

test "no field that's read could be left out" {
  var rng = random.new(each(10..14))
  records = all_records()
  for _ in 0..60 {
    schema = schema_of(domains() + some_rules(edit rng, records))
    update = some_update(edit rng)
    reads = copy schema.plan(update).fields()
    sets = sufficient_sets(schema, update, records)
    expect sets.filter(set => set.all(field => reads.has(field))) == [reads]
  }
}
