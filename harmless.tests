// Updates that break nothing on any valid record, under conditions about many fields. They need no
// read, whether those conditions share one constraint or have one each.

import json
import ./brute_force { schema_of }
import ./patchcheck { Change, Condition, Plan, Record, Update }

type Grouping = together | apart

// Constraints which say that the conditions all hold where the premise does.
fn Grouping.under(self, premise: Condition, conditions: [Condition]) -> List<Condition> {
  match self {
    :together => [:implies(premise, :all(conditions))]
    :apart => conditions.map(condition => :implies(premise, condition))
  }
}

fn names(prefix: Str, count: Size) -> List<Text> { List.filled_by(count, i => "{prefix}{i}") }

fn one_of(field: Str, words: [Text]) -> Condition { :one_of(field, words.map(word => :text(word))) }

fn is_live() -> Condition { one_of("status", ["live"]) }

fn is_short(field: Str) -> Condition {
  :all([
    :compare(:text_length(field), :at_least, :constant(1)),
    :compare(:text_length(field), :at_most, :constant(100)),
  ])
}

fn optional_shorts(fields: [Text]) -> List<Condition> {
  fields.map(field => :implies(:present(field), is_short(field)))
}

fn plan_for(conditions: [Condition], update: Str) -> Plan {
  schema_of(conditions).plan(Update.from_json(update))
}

fn accepts(plan: Plan, record: Str) -> Bool { plan.decide(json.decode<Record>(record)) is :accept }

test "setting one field to a valid value doesn't read its neighbors" {
  choices = names("f", each(7, 1000)).map(field => one_of(field, ["a", "b", "c", "d", "e"]))
  rules = each(Grouping.all).under(is_live(), choices)
  expect plan_for(rules, `{"f0":{"set":"a"}}`).answer == :accept

  plan = plan_for(rules, `{"f0":{"set":"z"}}`)
  expect plan.answer == :read(["status"])
  expect not accepts(plan, `{"status":"live"}`) and accepts(plan, `{"status":"draft"}`)
}

test "nor does setting or clearing a member of an optional object" {
  rules = each(Grouping.all)
    .under(:present("p"), [:kind("p", :object)] + optional_shorts(names("p.f", 200)))
  expect plan_for(rules, each(`{"p.f0":{"set":"x"}}`, `{"p.f0":"clear"}`)).answer == :accept
}

// Each type has two fields of its own, besides those that they share.
fn one_of_three_types(shared_count: Size) -> Condition {
  :any(["x", "y", "z"].map(name => {
    :all([one_of("type", [name])] + optional_shorts(names("f", shared_count) + names(name, 2)))
  }))
}

test "nor does setting a field that several types of record share" {
  expect plan_for([one_of_three_types(50)], `{"f0":{"set":"x"}}`).answer == :accept
}

test "nor does moving between statuses that ask the same" {
  is_listed = one_of("status", ["live", "sale"])
  rules = each(Grouping.all).under(is_listed, optional_shorts(names("f", 20))) + [is_listed]
  expect plan_for(rules, `{"status":{"set":"sale"}}`).answer == :accept
}

fn at_most_cap(field: Str) -> Condition { :compare(:number(field), :at_most, :number("cap")) }

fn capped_sections(count: Size, grouping: Grouping) -> List<Condition> {
  [Condition.kind("cap", :number)] + names("s", count).flat_map(section => {
    members: List<Condition> =
      names("{section}.f", 20).map(field => :implies(:present(field), at_most_cap(field)))
    grouping.under(:present(section), members)
  })
}

test "raising a cap needs no read, and lowering it is checked" {
  rules = capped_sections(each(1, 30), each(Grouping.all))
  expect plan_for(rules, `{"cap":{"increment":1}}`).answer == :accept

  plan = plan_for(rules, `{"cap":{"increment":-1}}`)
  expect not accepts(plan, `{"cap":5,"s0":{"f3":5}}`) and accepts(plan, `{"cap":5,"s0":{"f3":4}}`)
}

// Makes a record live, and gives each field a default.
fn go_live(fields: [Text], first_default: Str) -> Update {
  var pairs: List<(Text, Change)> = [("status", :set(:text("live")))]
  for at, field in fields {
    pairs.push((field, :default(:text(if at == 0 { first_default } else { "x" }))))
  }

  Update(pairs)
}

test "defaults for all that a live record needs aren't read, but for one that's not valid" {
  fields = names("f", each(6, 50))
  needs = each(Grouping.all).under(is_live(), fields.map(field => is_short(field)))
  schema = schema_of(optional_shorts(fields) + needs)
  expect schema.plan(go_live(fields, "x")).answer == :accept

  plan = schema.plan(go_live(fields, ""))
  expect plan.answer == :read(["f0"])
  expect not accepts(plan, `{}`) and accepts(plan, `{"f0":"y"}`)
}
