// Plans for nested records, through the package's public names.

import ./patchcheck { Constraint, Schema }
import ./test/shorthand {
  at_most, broken, change_all, names, one_of, plan_under, rule, verdict, wrong_kind,
}

fn city() -> List<Constraint> {
  [rule("city", :implies(one_of("status", `["shipped"]`), :kind("address.city", :text)))]
}

test "a change to an object touches the constraints inside it" {
  plan = plan_under(city(), each(`{"address":"clear"}`, `{"address":{"set":{"zip":"1"}}}`))
  expect plan.answer == :read(["status"])
  expect verdict(plan, `{"status":"shipped"}`) == broken("city")
  expect verdict(plan, `{"status":"open"}`) == :accept
  expect plan_under(city(), `{"address":{"set":{"city":"Oslo"}}}`).answer == :accept
}

test "a change doesn't touch the constraints on its siblings" {
  expect plan_under(city(), `{"address.zip":"clear"}`).answer == :accept
  expect plan_under(city(), `{"address.zip":{"set":"1"}}`).answer == :read(["address"])
}

test "a set reads the paths around it, and none whole" {
  plan = plan_under([], `{"a.b.c":{"set":1}}`)
  expect plan.answer == :read(["a", "a.b"]) and plan.whole_fields() == []
  expect verdict(plan, each(`{}`, `{"a":{"x":2}}`, `{"a":{"b":{}}}`)) == :accept
  expect verdict(plan, each(`{"a":null}`, `{"a":{"b":[1]}}`)) == wrong_kind("a.b.c")
}

test "each change that meets the wrong kind on its way is blamed" {
  plan = plan_under([], `{"a.x":{"set":1},"a.y":"clear","a.z":{"append":[]}}`)
  expect verdict(plan, `{"a":5}`) == :reject(:certain([:wrong_kind("a.x"), :wrong_kind("a.z")]))
}

test "a clear needs no read to fit" { expect plan_under([], `{"a.b":"clear"}`).answer == :accept }

fn stock() -> List<Constraint> {
  [rule("within stock", at_most("stock.reserved", "stock.total"))]
}

test "a touched field that's always present is in an object" {
  expect plan_under(stock(), `{"stock.total":{"increment":3}}`).answer == :accept
  plan = plan_under(stock(), `{"stock.reserved":{"set":4}}`)
  expect plan.answer == :read(["stock.total"])
  expect verdict(plan, `{"stock":{"total":3}}`) == broken("within stock")
  expect verdict(plan, `{"stock":{"total":4}}`) == :accept
  expect plan_under(stock(), `{"stock":{"set":{"reserved":5,"total":4}}}`).answer
    == :reject(:certain([:broken("within stock")]))
}

test "so is an untouched one, however many optional fields come before it" {
  optional = List.filled_by(each(0, 500), i => {
    rule("optional", :implies(:present("stock.f{i}"), :kind("stock.f{i}", :text)))
  })

  crowd = List.filled_by(
    each(0, 500),
    i => rule("linked", :implies(:present("stock.f{i}"), :present("g{i}"))),
  )
  expect plan_under(optional + crowd + stock(), `{"stock.note":{"set":"x"}}`).answer == :accept
}

test "a change isn't blamed if an untouched constraint shows that it fits" {
  rules = stock() + [rule("note", :implies(:present("stock.note"), :kind("stock.note", :text)))]
  expect plan_under(rules, `{"stock.note":{"set":1}}`).answer
    == :reject(:certain([:broken("note")]))
}

test "a path around a change isn't read if a field that's read settles it" {
  rules = [rule("named", :implies(:present("a.y"), :kind("a.x", :text)))]
  expect plan_under(rules, `{"a.y":{"set":1}}`).answer == :read(["a.x"])
}

test "an untouched constraint doesn't make a path needed whole" {
  rules = [
    rule("ready", :implies(:present("go"), :all([:present("a"), :present("b")]))),
    rule("tied", :all([
      :implies(one_of("a", `[{"x":1}]`), :present("b")),
      :implies(:present("b"), one_of("a", `[{"x":1}]`)),
    ])),
  ]

  plan = plan_under(rules, `{"go":{"set":true}}`)
  expect plan.answer == :read(["b"]) and plan.whole_fields() == []
}

test "nor does it trade a whole object for the paths inside it" {
  rules = [
    rule("size", :implies(:present("strict"), :negate(one_of("a", `[{"n":1,"m":1}]`)))),
    rule("small", :compare(:sum([:number("a.n"), :number("a.m")]), :at_most, :constant(9))),
  ]

  update = `{"a.n":{"increment":1}}`
  expect plan_under(rules, update).answer == :read(["a", "strict"])
  expect plan_under(rules + [rule("lax", :negate(:present("strict")))], update).answer
    == :read(["a"])
}

test "creating an object can break a constraint on it" {
  gift = rule("gift", :implies(:present("gift"), :kind("gift.to", :text)))
  plan = plan_under([gift], `{"gift.note":{"set":"hi"}}`)
  expect plan.fields().size == 1 and plan.whole_fields() == []
  expect verdict(plan, `{}`) == broken("gift")
  expect verdict(plan, `{"gift":{"to":"Ann"}}`) == :accept
}

test "one path stands for all the fields that an optional object has to have" {
  required = List.filled_by(each(1, 3, 200), i => {
    rule("complete", :implies(:present("a"), :kind("a.f{i}", :text)))
  })

  plan = plan_under(required, `{"a.note":{"set":"hi"}}`)
  expect plan.answer == :read(["a"]) and "{plan.guard}" == "a is an object"
  expect verdict(plan, `{}`) == broken("complete") and verdict(plan, `{"a":{}}`) == :accept
}

fn sizes() -> List<Constraint> {
  [
    rule("size", one_of("size", `[{"w":1,"h":2},{"w":3,"h":2},{"w":3,"h":4}]`)),
    rule("lines", :distinct("lines")),
  ]
}

const order = `{"size":{"h":2,"w":3},"lines":[{"sku":"a","n":1}]}`

test "a change inside an object that's compared needs it whole" {
  plan = plan_under(sizes(), each(`{"size.w":{"set":1}}`, `{"size.w":{"increment":-2}}`))
  expect plan.answer == :read(["size"]) and plan.whole_fields() == ["size"]
  expect verdict(plan, order) == :accept
  expect verdict(plan, `{"size":{"h":4,"w":3}}`) == broken("size")
}

test "the objects that a field may be can settle a change inside it" {
  expect plan_under(sizes(), each(`{"size.w":{"set":3}}`, `{"size.d":"clear"}`)).answer == :accept
  expect plan_under(sizes(), each(`{"size.w":{"set":2}}`, `{"size.w":{"increment":1}}`)).answer
    == :reject(:certain([:broken("size")]))
}

test "objects in a list are compared, and the list needn't be marked as whole" {
  plan = plan_under(sizes(), `{"lines":{"append":[{"n":1,"sku":"a"}]}}`)
  expect plan.answer == :read(["lines"]) and plan.whole_fields() == []
  expect verdict(plan, order) == broken("lines")
  expect verdict(plan_under(sizes(), `{"lines":{"append":[{"n":2,"sku":"a"}]}}`), order) == :accept
}

test "a member whose own name has a dot is compared" {
  plan =
    plan_under([rule("not this", :negate(one_of("a", `[{"x":1,"y.z":2}]`)))], `{"a.x":{"set":1}}`)
  expect verdict(plan, `{"a":{"y.z":2}}`) == broken("not this")
  expect verdict(plan, `{"a":{"y":{"z":2}}}`) == :accept
}

test "an object isn't needed whole if its kind settles the comparison" {
  is_oslo = one_of("address", `[{"city":"Oslo"}]`)
  rules = [
    rule("oslo", :all([:implies(:present("address"), is_oslo), :implies(:present("go"), is_oslo)])),
  ]
  plan = plan_under(rules, `{"go":{"set":true}}`)
  expect plan.answer == :read(["address"]) and plan.whole_fields() == []
}

test "counters in an object read themselves and it, and none whole" {
  counters = names("stats.c", 100)
  plan = Schema([]).plan(change_all(counters, :increment(1)))
  expect plan.fields() == (counters + ["stats"]).sorted() and plan.whole_fields() == []
}

test "paths inside an object aren't read if the update is only allowed where it's absent" {
  rules = [rule("one", :implies(:present("a"), one_of("a.n", `[1]`)))]
  plan = plan_under(rules, `{"a.n":{"increment":1},"a.x.y.z":{"set":1}}`)
  expect plan.fields().size == 1
  expect verdict(plan, `{}`) == :accept and verdict(plan, `{"a":{"n":1}}`) is :reject(_)
}

test "a field isn't read if it matters only where the change doesn't fit" {
  rules = [rule("both", :implies(:present("b"), :present("a.x")))]
  expect plan_under(rules, `{"a":{"increment":1}}`).answer == :read(["a"])
}
