// Constraints, updates, records and guards as JSON, through the package's public names.

import json
import random
import ./patchcheck { Constraint, Guard, Record, Schema, Update, Value }
import ./worlds { some_condition, some_record, some_update }

fn read_update(text: Str) -> Update { json.decode<Update>(text) }

test "a plan goes from JSON to JSON" {
  rules = `[{"name":"no overdraft","condition":{"compare":[{"number":"balance"},"at_least",{"constant":0}]}}]`
  schema = Schema(json.decode_strict<List<Constraint>>(rules))
  plan = schema.plan(read_update(`{"balance":{"increment":-30}}`))
  expect json.encode_deep(plan.guard)
    == `{"check":{"not_negative":{"terms":[{"times":"1","measure":"number","field":"balance"}],"constant":"-30"}}}`
  expect plan.decide(json.decode<Record>(`{"balance":30}`)) == :accept
}

test "a clear, a null and a field that's left out stay apart" {
  update = read_update(`{"a":"clear","b":{"set":null}}`)
  after = update.apply(json.decode<Record>(`{"a":1,"b":2,"c":null}`))
  expect after == Map.of_pairs([("b", Value.null), ("c", Value.null)])
}

test "an update that could be misread is refused" {
  text = each(
    `{"a":null}`,
    `{"a":"set"}`,
    `{"a":{}}`,
    `{"a":{"set":1,"increment":2}}`,
    `{"a":"clear","a":{"set":1}}`,
    `{"a":{"set":1.5}}`,
    `{"a":{"set":{"b":1}}}`,
    `{"a":{"increment":0.5}}`,
  )

  expect read_update(text) fails json.Error { .. }
}

test "a number keeps all its digits" {
  text = `{"a":-123456789012345678901234567890}`
  expect json.encode_deep(json.decode<Record>(text)) == text
}

test "what's written reads back the same" {
  var rng = random.new(7)
  for _ in 0..300 {
    constraint = Constraint { name: "rule", condition: some_condition(edit rng, 2) }
    update = some_update(edit rng)
    record = some_record(edit rng)
    guard = Schema([constraint]).plan(update).guard
    expect json.decode<Constraint>(json.encode_deep(constraint)) == constraint
    expect read_update(json.encode_deep(update)).changes == update.changes
    expect json.decode<Record>(json.encode_deep(record)) == record
    expect json.decode<Guard>(json.encode_deep(guard)) == guard
  }
}
