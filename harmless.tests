// Updates that break nothing on any valid record, under conditions about many fields. They need no
// read, whether those conditions share one constraint or have one each.

import random
import ./patchcheck { Change, Condition, Plan, Update, Value }
import ./test/shorthand { at_most, is_among, names, not_negative, plan_for, schema_of, verdict }
import ./worlds { pick }

type Grouping = together | apart

// Constraints which say that the conditions all hold where the premise does.
fn Grouping.under(self, premise: Condition, conditions: [Condition]) -> List<Condition> {
  match self {
    :together => [:implies(premise, :all(conditions))]
    :apart => conditions.map(condition => :implies(premise, condition))
  }
}

fn is_live() -> Condition { is_among("status", ["live"]) }

fn is_short(field: Str) -> Condition {
  :all([
    :compare(:text_length(field), :at_least, :constant(1)),
    :compare(:text_length(field), :at_most, :constant(100)),
  ])
}

fn optional_shorts(fields: [Text]) -> List<Condition> {
  fields.map(field => :implies(:present(field), is_short(field)))
}

fn accepts(plan: Plan, record: Str) -> Bool { verdict(plan, record) is :accept }

test "setting one field to a valid value doesn't read its neighbors" {
  choices = names("f", each(7, 1000)).map(field => is_among(field, ["a", "b", "c", "d", "e"]))
  rules = each(Grouping.all).under(is_live(), choices)
  expect plan_for(rules, `{"f0":{"set":"a"}}`).answer == :accept

  plan = plan_for(rules, `{"f0":{"set":"z"}}`)
  expect plan.answer == :read(["status"])
  expect not accepts(plan, `{"status":"live"}`) and accepts(plan, `{"status":"draft"}`)
}

test "nor does setting or clearing a member of an optional object" {
  rules = each(Grouping.all)
    .under(:present("p"), [:kind("p", :object)] + optional_shorts(names("p.f", 200)))
  expect plan_for(rules, each(`{"p.f0":{"set":"x"}}`, `{"p.f0":"clear"}`)).answer == :accept
}

// Each type has two fields of its own, besides those that they share.
fn one_of_three_types(shared_count: Size) -> Condition {
  :any(["x", "y", "z"].map(name => {
    :all([is_among("type", [name])] + optional_shorts(names("f", shared_count) + names(name, 2)))
  }))
}

test "nor does setting a field that several types of record share" {
  expect plan_for([one_of_three_types(50)], `{"f0":{"set":"x"}}`).answer == :accept
}

test "a value that only one type forbids reads the type" {
  plan = plan_for([one_of_three_types(20)], `{"x0":{"set":""}}`)
  expect plan.answer == :read(["type"])
  expect not accepts(plan, `{"type":"x"}`) and accepts(plan, `{"type":"y"}`)
  expect plan_for([one_of_three_types(1000)], `{"f0":{"set":""}}`).answer is :reject(_)
}

test "alternatives needn't have anything in common" {
  rule = Condition.any(["x", "y"].map(name => Condition.all(optional_shorts(names(name, 50)))))
  expect plan_for([rule], `{"x0":{"set":"x"},"y1":{"default":"x"},"y2":"clear"}`).answer == :accept
}

test "a premise may be too long to repeat for each field" {
  rules =
    Grouping.together.under(is_among("status", names("s", 150)), optional_shorts(names("f", 50)))
  expect plan_for(rules, `{"f0":{"set":"x"},"f1":{"default":"x"}}`).answer == :accept
  expect plan_for(rules, `{"f0":{"set":""}}`).answer == :read(["status"])
}

test "moving between statuses that ask the same needs no read" {
  is_listed = is_among("status", ["live", "sale"])
  rules =
    each(Grouping.all).under(is_listed, optional_shorts(names("f", each(20, 1000)))) + [is_listed]
  expect plan_for(rules, `{"status":{"set":"sale"}}`).answer == :accept
}

test "nor does it with a constraint for each status and field, past the limits on clauses and visits" {
  statuses = ["open", "done"].map(word => is_among("status", [word]))
  asked = names("f", each(49, 50, 60, 300))
    .flat_map(field => statuses.map(status => Condition.implies(status, not_negative(field))))
  expect plan_for([Condition.any(statuses)] + asked, `{"status":{"set":"done"}}`).answer == :accept
}

fn capped_sections(count: Size, grouping: Grouping) -> List<Condition> {
  [Condition.kind("cap", :number)] + names("s", count).flat_map(section => {
    members: List<Condition> =
      names("{section}.f", 20).map(field => :implies(:present(field), at_most(field, "cap")))
    grouping.under(:present(section), members)
  })
}

test "raising a cap needs no read, and lowering it is checked" {
  rules = capped_sections(each(1, 30), each(Grouping.all))
  expect plan_for(rules, `{"cap":{"increment":1}}`).answer == :accept

  plan = plan_for(rules, `{"cap":{"increment":-1}}`)
  expect not accepts(plan, `{"cap":5,"s0":{"f3":5}}`) and accepts(plan, `{"cap":5,"s0":{"f3":4}}`)
}

// Makes a record live, and gives each field a default.
fn go_live(fields: [Text], first_default: Str) -> Update {
  var pairs: List<(Text, Change)> = [("status", :set(:text("live")))]
  for at, field in fields {
    pairs.push((field, :default(:text(if at == 0 { first_default } else { "x" }))))
  }

  Update(pairs)
}

test "defaults for all that a live record needs aren't read, but for one that's not valid" {
  fields = names("f", each(6, 50))
  needs = each(Grouping.all).under(is_live(), fields.map(field => is_short(field)))
  schema = schema_of(optional_shorts(fields) + needs)
  expect schema.plan(go_live(fields, "x")).answer == :accept

  plan = schema.plan(go_live(fields, ""))
  expect plan.answer == :read(["f0"])
  expect not accepts(plan, `{}`) and accepts(plan, `{"f0":"y"}`)
}

// The rest draws such schemas and updates. Each update is harmless by the way that it's made.

// What's asked of one field.
type Rule = choice | short | range | tags | capped

fn Rule.condition(self, field: Str) -> Condition {
  match self {
    :choice => is_among(field, ["a", "b", "c", "d", "e"])
    :short => is_short(field)
    :range => :all([not_negative(field), :compare(:number(field), :less, :constant(10))])
    :tags => :items_of_kind(field, :text)
    :capped => at_most(field, "cap")
  }
}

// The cap is never negative.
fn Rule.good_value(self) -> Value {
  match self {
    :choice | :short => :text("a")
    :range | :capped => Value.of_int(0)
    :tags => :list([])
  }
}

data Field { path: Text, rule: Rule, is_optional: Bool }

fn Field.condition(self) -> Condition {
  needed = @rule.condition(@path)
  if @is_optional { :implies(:present(@path), needed) } else { needed }
}

fn Field.some_harmless_change(self, edit rng: random.Rng) -> Change {
  match rng.below(4) {
    0 if @is_optional => :clear
    1 => :default(@rule.good_value())
    else => :set(@rule.good_value())
  }
}

fn some_fields(edit rng: random.Rng, are_optional: Bool) -> List<Field> {
  rules = List.filled_by(1 + rng.below(3), _ => pick(edit rng, Rule.all))
  prefix = if rng.below(2) == 0 { "f" } else { "p.f" }
  names(prefix, pick(edit rng, [3, 8, 15, 60, 130])).map(path => {
    Field { path, rule: pick(edit rng, rules), is_optional: are_optional or rng.below(3) > 0 }
  })
}

// Says in one of several ways that the conditions hold where the premise does.
fn some_spelling(
  edit rng: random.Rng,
  premise: Condition,
  conditions: [Condition],
) -> List<Condition> {
  all = Condition.all(conditions)
  match rng.below(6) {
    0 => Grouping.apart.under(premise, conditions)
    1 => conditions.chunks(10).list().flat_map(chunk => Grouping.together.under(premise, chunk))
    2 => [:any([all, :negate(premise)])]
    3 => [:negate(:all([premise, :negate(all)]))]
    4 => [:all(Grouping.apart.under(premise, conditions))]
    else => [:implies(premise, all)]
  }
}

fn some_premise(edit rng: random.Rng) -> Condition {
  pick(edit rng, [
    is_live(),
    is_among("status", names("s", 150)),
    :all([is_live(), :present("shop")]),
    :any([is_live(), :compare(:number("stock"), :greater, :constant(0))]),
  ])
}

// Each alternative has some conditions of its own too. They may exclude each other, or not.
fn some_alternatives(edit rng: random.Rng, conditions: [Condition]) -> Condition {
  are_typed = rng.below(2) == 0
  :any(names("t", 2 + rng.below(3)).map(name => {
    mark = if are_typed { is_among("type", [name]) } else { :present(name) }
    :all(optional_shorts(names("{name}_", rng.below(12))) + [mark] + conditions)
  }))
}

data Drawn { rules: List<Condition>, changes: List<(Text, Change)> }

// Some fields get values that their conditions allow, and the cap may rise.
fn some_valid_changes(edit rng: random.Rng) -> Drawn {
  layout = rng.below(4)
  fields = some_fields(edit rng, are_optional: layout == 0)
  conditions = fields.map(field => field.condition())
  premise = some_premise(edit rng)
  rules = match layout {
    0 => some_spelling(edit rng, :present("p"), conditions)
    1 => [some_alternatives(edit rng, conditions)]
    2 => [:implies(premise, some_alternatives(edit rng, conditions))]
    else => some_spelling(edit rng, premise, conditions)
  }

  one_in = pick(edit rng, [1, 3, fields.size])
  var changes = fields
    .filter(_ => rng.below(one_in) == 0)
    .map(field => (field.path, field.some_harmless_change(edit rng)))

  // Under a long premise, a default may be read if it takes an untouched constraint to clear it
  // (limits.tests). Raising the cap touches the only such constraint.
  is_past_edge = premise is :one_of(_, choices)
    and choices.size > 60
    and changes.any(((_, change)) => change is :default(_))
  if changes.is_empty() or is_past_edge or rng.below(2) == 0 {
    changes.push(("cap", :increment(1)))
  }

  Drawn { rules, changes }
}

// The status becomes "live". What that asks of the fields held already, or defaults see to it.
fn some_safe_move(edit rng: random.Rng) -> Drawn {
  fields = some_fields(edit rng, are_optional: true)
  held = fields.map(field => field.condition())
  is_listed = is_among("status", ["live", "sale"])
  var changes: List<(Text, Change)> = [("status", :set(:text("live")))], asked = copy held
  if rng.below(2) == 0 {
    asked = fields.map(field => field.rule.condition(field.path))
    changes.extend(fields.map(field => (field.path, Change.default(field.rule.good_value()))))
  }

  before = match rng.below(3) {
    0 => some_spelling(edit rng, is_among("status", ["sale"]), held) + [is_listed]
    1 => some_spelling(edit rng, is_listed, held) + [is_listed]
    else => held
  }

  Drawn { rules: before + some_spelling(edit rng, is_live(), asked), changes }
}

test "no harmless update is read, however its conditions are written" {
  set_time_limit(120s)
  var rng = random.new(each(0..4))
  basics: List<Condition> = [not_negative("cap"), :implies(:present("p"), :kind("p", :object))]
  for _ in 0..40 {
    drawn = if rng.below(2) == 0 { some_valid_changes(edit rng) } else { some_safe_move(edit rng) }
    expect schema_of(basics + drawn.rules).plan(Update(drawn.changes)).answer == :accept
  }
}
