// Short ways to write schemas, updates and verdicts, for the tests and for the scripts beside this.

import json
import patchcheck {
  Change, Condition, Constraint, Object, Plan, Record, Schema, Update, Value, Verdict,
}

pub fn names(prefix: Str, count: Size) -> List<Text> { List.filled_by(count, i => "{prefix}{i}") }

// An object that holds this number under each of the names.
pub fn wide_object(members: [Text], n: Int) -> Value {
  :object(Object(Map.of(members, name => (name, Value.of_int(n)))))
}

pub fn if_present(field: Str, take condition: Condition) -> Condition {
  :implies(:present(field), condition)
}

pub fn at_most(small: Str, large: Str) -> Condition {
  :compare(:number(small), :at_most, :number(large))
}

pub fn not_negative(field: Str) -> Condition { :compare(:number(field), :at_least, :constant(0)) }

pub fn is_among(field: Str, words: [Text]) -> Condition {
  :one_of(field, words.map(word => :text(word)))
}

pub fn rule(name: Str, take condition: Condition) -> Constraint { Constraint { name, condition } }

// Each of its constraints is named "rule".
pub fn schema_of(conditions: [Condition]) -> Schema {
  Schema(conditions.map(condition => rule("rule", condition)))
}

pub fn change_all(fields: [Text], change: Change) -> Update {
  Update(fields.map(field => (field, change)))
}

pub fn broken(name: Str) -> Verdict { :reject(:certain([:broken(name)])) }

pub fn wrong_kind(field: Str) -> Verdict { :reject(:certain([:wrong_kind(field)])) }

// From here on, values, updates and records are given as JSON.

pub fn one_of(field: Str, values: Str) -> Condition {
  :one_of(field, json.decode<List<Value>>(values))
}

pub fn plan_for(conditions: [Condition], update: Str) -> Plan {
  schema_of(conditions).plan(Update.from_json(update))
}

pub fn plan_under(constraints: List<Constraint>, update: Str) -> Plan {
  Schema(constraints).plan(Update.from_json(update))
}

pub fn verdict(plan: Plan, record: Str) -> Verdict { plan.decide(json.decode<Record>(record)) }

pub fn applied(update: Str, record: Str) -> Text {
  json.encode_deep(Update.from_json(update).apply(json.decode<Record>(record)))
}
