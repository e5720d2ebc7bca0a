// Defaults, through the package's public names.

import json
import ./patchcheck {
  Change, Condition, OverlappingFields, Record, RepeatedField, Update, Value, WrongKind,
}
import ./test/shorthand {
  applied, at_most, broken, change_all, if_present, is_among, names, not_negative, one_of, plan_for,
  plan_under, rule, schema_of, verdict,
}

const euros = `{"currency":{"default":"EUR"}}`

test "a default fills in an absent field, and leaves any other as it is" {
  expect plan_for([], euros).answer == :accept
  expect applied(euros, `{}`) == `{"currency":"EUR"}`
  expect applied(`{"currency":{"default":null}}`, `{}`) == `{"currency":null}`
  record = each(`{"currency":"NOK"}`, `{"currency":null}`, `{"currency":5}`)
  expect applied(euros, record) == record
}

test "a default creates the objects on its way, and reads only those" {
  update = `{"prefs.lang":{"default":"en"}}`
  plan = plan_for([], update)
  expect plan.answer == :read(["prefs"]) and plan.whole_fields() == []
  expect applied(update, `{}`) == `{"prefs":{"lang":"en"}}`
  expect applied(update, `{"prefs":{"tz":"UTC"}}`) == `{"prefs":{"lang":"en","tz":"UTC"}}`
  expect verdict(plan, `{"prefs":null}`) == :reject(:certain([:wrong_kind("prefs.lang")]))
  expect applied(update, `{"prefs":null}`) fails WrongKind { field: "prefs.lang" }
}

test "a default merges nothing into an object that's there" {
  update = `{"prefs":{"default":{"lang":"en"}}}`
  expect plan_for([], update).answer == :accept
  expect applied(update, `{}`) == `{"prefs":{"lang":"en"}}`
  record = each(`{"prefs":{}}`, `{"prefs":{"tz":"UTC"}}`)
  expect applied(update, record) == record
}

fn currency() -> Condition { if_present("currency", one_of("currency", `["EUR","NOK"]`)) }

test "a default that its field's constraint allows needs no read" {
  expect plan_for([currency()], euros).answer == :accept
}

test "a default reads the other fields of a constraint that it touches" {
  coupon = rule("coupon", if_present("coupon", one_of("channel", `["web"]`)))
  plan = plan_under([coupon], `{"coupon":{"default":"WELCOME"}}`)
  expect plan.answer == :read(["channel"])
  expect verdict(plan, `{"channel":"web"}`) == :accept
  expect verdict(plan, `{"channel":"shop"}`) == broken("coupon")
}

test "a default shares an update with other changes" {
  update = `{"currency":{"default":"EUR"},"visits":{"increment":1}}`
  expect json.encode_deep(Update.from_json(update)) == update
  expect plan_for([], update).answer == :read(["visits"])
  expect Update.from_json(update).apply(json.decode<Record>(`{"visits":2}`))
    == json.decode<Record>(`{"currency":"EUR","visits":3}`)
}

test "a default's path can't be repeated, or overlap another" {
  text = each(`{"a":{"default":{}},"a.b":{"set":1}}`, `{"a":"clear","a.b":{"default":1}}`)
  expect Update.from_json(text) fails OverlappingFields { outer: "a", inner: "a.b" }
  expect Update([("a", :default(:null)), ("a", :clear)]) fails RepeatedField { field: "a" }
}

test "a default's own field is read where the verdict hangs on it" {
  plan = plan_for([currency()], `{"currency":{"default":"XXX"}}`)
  expect plan.answer == :read(["currency"])
  expect verdict(plan, `{"currency":"NOK"}`) == :accept
  expect verdict(plan, `{}`) == broken("rule")
}

test "another change is checked against the value that stays" {
  condition = if_present("limit", at_most("spent", "limit"))
  plan = plan_for([condition], `{"limit":{"default":100},"spent":{"set":50}}`)
  expect plan.answer == :read(["limit"])
  expect verdict(plan, each(`{}`, `{"limit":50}`)) == :accept
  expect verdict(plan, `{"limit":49}`) == broken("rule")
}

test "a default for a field that's always present needs no read, whatever its value" {
  expect plan_for([one_of("currency", `["NOK"]`)], euros).answer == :accept
}

test "a default that no record could hold is rejected with no read" {
  expect plan_for([:negate(:present("currency"))], euros).answer is :reject(_)
}

test "a default for an object doesn't fill in what a stored one lacks" {
  condition = Condition.implies(one_of("status", `["live"]`), :kind("prefs.lang", :text))
  plan = plan_for([condition], `{"prefs":{"default":{"lang":"en"}},"status":{"set":"live"}}`)
  expect plan.answer == :read(["prefs", "prefs.lang"]) and plan.whole_fields() == []
  expect verdict(plan, each(`{}`, `{"prefs":{"lang":"no"}}`)) == :accept
  expect verdict(plan, each(`{"prefs":{}}`, `{"prefs":null}`)) == broken("rule")
}

// The field is present just where the condition holds.
fn present_when(field: Str, condition: Condition) -> Condition {
  :all([if_present(field, condition), :implies(condition, :present(field))])
}

const bad_currency = `{"currency":{"default":"XXX"}}`

test "another field is read in place of a default's own, if it tells as much" {
  other = each("amount", "price")
  plan = plan_for([currency(), present_when("currency", :present(other))], bad_currency)
  expect plan.answer == :read([other])
}

test "it isn't if that takes more paths, or a constraint that's untouched" {
  is_priced = Condition.any([:present("amount"), :present("price")])
  touched = [currency(), present_when("currency", is_priced)]
  expect plan_for(touched, bad_currency).answer == :read(["currency"])
  expect plan_for(touched + [present_when("billed", is_priced)], bad_currency).answer
    == :read(["currency"])
}

test "an object isn't loaded whole to spare a default inside it" {
  plan = plan_for([one_of("a", `[{},{"x":1}]`)], `{"a.x":{"default":2}}`)
  expect plan.answer == :read(["a.x"]) and plan.whole_fields() == []
}

fn codes() -> List<Value> { List.filled_by(3000, i => :text("{i}")) }

test "a default is looked up in a long list of choices" {
  rules = [if_present("code", :one_of("code", codes()))]
  expect plan_for(rules, `{"code":{"default":"2999"}}`).answer == :accept
  expect "{plan_for(rules, `{"code":{"default":"x"}}`).guard}" == "code is present"
}

test "so it is where the clause asks for more" {
  rules = [if_present("code", :all([:one_of("code", codes()), one_of("channel", `["web"]`)]))]
  expect plan_for(rules, `{"code":{"default":"2999"}}`).answer == :read(["channel"])
}

test "so it is under a premise, however many choices there are" {
  is_listed = is_among("code", names("", each(700, 800, 20_000)))
  rules = [Condition.implies(is_among("status", ["done"]), is_listed)]
  expect plan_for(rules, `{"code":{"default":"7"}}`).answer == :accept
}

test "an object that a default would spoil isn't read whole, nor member by member" {
  rules = ["prefs.lang", "prefs.tz"].map(field => if_present("prefs", :kind(field, :text)))
    + [if_present("prefs", one_of("prefs", `[{"lang":"en","tz":"UTC"},{"lang":"no","tz":"CET"}]`))]
  plan = plan_for(rules, `{"prefs":{"default":{}}}`)
  expect plan.fields().size == 1 and plan.whole_fields() == []
  expect verdict(plan, `{"prefs":{"lang":"no","tz":"CET"}}`) == :accept
  expect verdict(plan, `{}`) == broken("rule")
}

test "one constraint on many optional fields reads only a default that would break it" {
  fields = names("prefs.f", 40)
  ranges = fields.map(field => if_present(field, not_negative(field)))
  premise = each(Condition.present("prefs"), :kind("prefs", :object), :negate(:present("draft")))
  schema = schema_of([:implies(premise, :all(ranges))])
  var pairs = fields.map(field => (field, Change.default(Value.of_int(1))))
  expect schema.plan(Update(pairs)).answer == :read(["prefs"])

  pairs[7].1 = :default(Value.of_int(-1))
  expect schema.plan(Update(pairs)).fields().filter(field => fields.has(field)) == ["prefs.f7"]
}

fn total_at_most(fields: [Text], most: Int) -> Condition {
  :compare(:sum(fields.map(field => :number(field))), :at_most, :constant(most))
}

fn ones_for(fields: [Text]) -> Update { change_all(fields, :default(Value.of_int(1))) }

test "defaults for the parts of a long sum need no read, if it can't do without them" {
  parts = names("f", 1000)
  total = total_at_most(parts, 9)
  condition = each(total, :implies(:present("final"), total))
  expect schema_of([condition]).plan(ones_for(parts)).answer == :accept
}

test "a sum over many defaults counts those that land, in one check" {
  parts = names("f", 60)
  condition = Condition.implies(:all(parts.map(part => :present(part))), total_at_most(parts, 60))
  plan = schema_of([condition]).plan(ones_for(parts))
  expect plan.guard.checks().count(check => check is :not_negative(_)) == 1
  expect verdict(plan, each(`{}`, `{"f1":2,"f59":0}`)) == :accept
  expect verdict(plan, each(`{"f1":2}`, `{"f1":null}`)) == broken("rule")
}

test "a path inside a default's field isn't read if it only matters where the field is absent" {
  condition = Condition.negate(:compare(:number("a.x"), :equal, :number("b")))
  expect plan_for([condition], `{"a":{"default":{"x":1}}}`).answer == :read(["a", "b"])
}
