import ./test/shorthand { names, not_negative, rule }

fn numbers(pairs: [(Text, Int)]) -> Record {
  Map.of(pairs, ((field, n)) => (field, Value.of_int(n)))
}

fn shop() -> Schema {
  Schema([
    rule("reserved isn't negative", not_negative("reserved")),
    rule("within stock", :compare(:number("reserved"), :at_most, :number("stock"))),
    rule("has a title", :compare(:text_length("title"), :greater, :constant(0))),
    rule("note is text", :implies(:present("note"), :kind("note", :text))),
    rule("sale has an end", :implies(:one_of("status", [:text("sale")]), :present("ends"))),
    rule("tags differ", :distinct("tags")),
  ])
}

fn shop_plan(field: Str, change: Change) -> Plan { shop().plan(Update([(field, change)])) }

test "an update that settles its constraints needs no read" {
  expect shop_plan("title", :set(:text("Lamp"))).answer == :accept
  expect shop_plan("title", :set(:text(""))).answer == :reject(:certain([:broken("has a title")]))
  expect shop_plan("unconstrained", :clear).answer == :accept
  expect shop().plan(Update([])).answer == :accept
}

test "the guard of a settled update is a constant" {
  expect shop_plan("title", :set(:text("Lamp"))).guard == :all([])
  expect shop_plan("title", :clear).guard == :any([])
}

test "a read settles the rest" {
  plan = shop_plan("reserved", :set(Value.of_int(4)))
  expect plan.answer == :read(["stock"]) and "{plan.guard}" == "stock >= 4"
  expect plan.decide(numbers([("stock", 4)])) == :accept
  expect plan.decide(numbers([("stock", 3)])) == :reject(:certain([:broken("within stock")]))
}

test "clearing a field, setting it to null and leaving it out are different requests" {
  on_sale = ("status", Change.set(:text("sale")))
  expect shop().plan(Update([on_sale])).answer == :read(["ends"])
  expect shop().plan(Update([on_sale, ("ends", :set(:null))])).answer == :accept
  expect shop().plan(Update([on_sale, ("ends", :clear)])).answer
    == :reject(:certain([:broken("sale has an end")]))

  expect shop_plan("note", :clear).answer == :accept
  expect shop_plan("note", :set(:null)).answer == :reject(:certain([:broken("note is text")]))
}

test "a rejection lists each constraint that the update alone breaks" {
  plan = shop().plan(Update([("title", :clear), ("reserved", :set(:null)), ("ends", :clear)]))
  expect plan.answer == :reject(:certain([
    :broken("reserved isn't negative"),
    :broken("within stock"),
    :broken("has a title"),
  ]))
}

test "an increment of a field of unknown kind has to read it" {
  plan = shop_plan("views", :increment(1))
  expect plan.answer == :read(["views"])
  expect plan.decide(Record()) == :accept and plan.decide(numbers([("views", 7)])) == :accept
  expect plan.decide(Map.of_pairs([("views", :null)])) == :reject(:certain([:wrong_kind("views")]))
}

test "an increment in the safe direction needs no read" {
  expect shop_plan("stock", :increment(3)).answer == :accept
  expect "{shop_plan("stock", :increment(-3)).guard}" == "stock >= reserved + 3"
  expect "{shop_plan("reserved", :increment(-3)).guard}" == "reserved >= 3"
}

test "equal increments of both sides of a comparison cancel" {
  expect shop().plan(Update([("stock", :increment(2)), ("reserved", :increment(2))])).answer
    == :accept
}

test "a value that's safe on every valid record needs no read" {
  expect shop_plan("reserved", :set(Value.of_int(0))).answer == :accept
}

test "a change that fits no valid record is rejected with no read" {
  expect shop_plan("title", :increment(1)).answer == :reject(:certain([:wrong_kind("title")]))
}

test "a constraint isn't blamed for certain while a change may not fit" {
  is_short = Condition.compare(:text_length("code"), :at_most, :constant(8))
  schema = Schema([rule("short code", :implies(:present("code"), is_short))])

  // A stored code is a text, which an increment doesn't fit. An absent one would become a number.
  plan = schema.plan(Update([("code", :increment(1))]))
  reason = Reason.one_of([:wrong_kind("code"), :broken("short code")])
  expect plan.answer == :reject(reason)
  expect plan.decide(Map.of_pairs([("code", :text("x"))])) == :reject(reason)
}

test "a constraint is blamed for certain once every change is known to fit" {
  plan = shop().plan(Update([("reserved", :set(Value.of_int(4))), ("views", :increment(1))]))
  expect plan.answer == :read(["stock", "views"])
  expect plan.decide(numbers([("stock", 3)])) == :reject(:certain([:broken("within stock")]))
  expect plan.decide(Map.of_pairs([("stock", Value.of_int(3)), ("views", :null)]))
    == :reject(:certain([:wrong_kind("views")]))
}

test "constraints that can't all be met are rejected together" {
  schema = Schema([
    rule("above", :compare(:number("low"), :at_most, :number("value"))),
    rule("below", :compare(:number("value"), :at_most, :number("high"))),
  ])

  update = Update([("low", :set(Value.of_int(5))), ("high", :set(Value.of_int(4)))])
  expect schema.plan(update).answer == :reject(:one_of([:broken("above"), :broken("below")]))
}

test "with no effort, a plan reads more and still decides" {
  plan = shop().plan(Update([("stock", :increment(3))]), Limits { steps: 0 })
  expect plan.answer == :read(["reserved", "stock"])
  expect plan.decide(numbers([("reserved", 1), ("stock", 1)])) == :accept
}

fn adds_up(parts: [Text], total: Str) -> Constraint {
  rule("{total} adds up", :compare(:sum(parts.map(part => :number(part))), :equal, :number(total)))
}

test "an old total is read in place of its parts" {
  schema = Schema([adds_up(names("part", 10), "total")])
  plan = schema.plan(Update([("part0", :increment(5)), ("total", :set(Value.of_int(100)))]))
  expect plan.answer == :read(["total"])
  expect plan.decide(numbers([("total", 95)])) == :accept
  expect plan.decide(numbers([("total", each(94, 96))]))
    == :reject(:certain([:broken("total adds up")]))
}

test "a field isn't read if another's limit is always as strict" {
  schema = Schema([
    rule("ordered", :all([
      :compare(:number("bid"), :at_most, :number("limit")),
      :compare(:number("limit"), :at_most, :number("credit")),
    ])),
    rule("covered", :compare(:number("bid"), :at_most, :number("credit"))),
  ])

  plan = schema.plan(Update([("bid", :set(Value.of_int(7)))]))
  expect plan.answer == :read(["limit"]) and "{plan.guard}" == "limit >= 7"
  expect plan.decide(numbers([("limit", 6)])) == :reject(:certain([:broken("ordered")]))
}

test "an untouched constraint causes no read, and can spare one" {
  expect shop_plan("status", :set(:text("draft"))).answer == :accept
  expect shop_plan("stock", :set(Value.of_int(-1))).answer
    == :reject(:certain([:broken("within stock")]))

  schema =
    Schema(shop().constraints + [rule("few", :compare(:number("reserved"), :less, :constant(10)))])
  expect schema.plan(Update([("stock", :set(Value.of_int(9)))])).answer == :accept
  expect schema.plan(Update([("stock", :set(Value.of_int(8)))])).answer == :read(["reserved"])
}

test "an untouched constraint doesn't bring in a field of its own" {
  schema = Schema([
    rule("fits", :compare(:sum([:number("a"), :number("b")]), :at_most, :number("limit"))),
    adds_up(["a", "b"], "total"),
  ])

  expect schema.plan(Update([("limit", :set(Value.of_int(9)))])).answer == :read(["a", "b"])
}

test "setting one part of a total reads that part and the total" {
  schema = Schema([adds_up(names("part", 10), "total")])
  plan = schema.plan(Update([("part0", :set(Value.of_int(5))), ("total", :set(Value.of_int(9)))]))
  expect plan.answer == :read(["part0", "total"])
  expect plan.decide(numbers([("part0", 1), ("total", 5)])) == :accept
  expect plan.decide(numbers([("part0", 1), ("total", 6)])) is :reject(_)
}

test "an append reads its list only if the old items matter" {
  schema = Schema([
    rule("texts", :implies(:present("log"), :items_of_kind("log", :text))),
    rule("not empty", :compare(:list_length("lines"), :at_least, :constant(1))),
    rule("counted", :compare(:list_length("lines"), :equal, :number("count"))),
    rule("short", :compare(:list_length("tags"), :at_most, :constant(2))),
  ])

  one = Change.append([:text("x")])
  three = Change.append([:null, :null, :null])
  expect schema.plan(Update([("log", one)])).answer == :accept
  expect schema.plan(Update([("log", three)])).answer == :reject(:certain([:broken("texts")]))
  expect schema.plan(Update([("lines", one), ("count", :increment(1))])).answer == :accept
  expect schema.plan(Update([("lines", one)])).answer == :reject(:certain([:broken("counted")]))
  expect schema.plan(Update([("lines", one), ("count", :set(Value.of_int(4)))])).fields().size == 1
  expect "{schema.plan(Update([("tags", one)])).guard}" == "list_length(tags) <= 1"
  expect schema.plan(Update([("tags", three)])).answer == :reject(:certain([:broken("short")]))
}

test "increments at the ends of an Int are exact" {
  expect shop_plan("stock", :increment(Int.max_value())).answer == :accept
  expect "{shop_plan("stock", :increment(Int.min_value())).guard}"
    == "stock >= reserved + 9223372036854775808"
}

test "an empty schema accepts whatever fits" {
  expect Schema([]).plan(Update([("", :set(:null)), ("a", :clear)])).answer == :accept
}

test "answers and verdicts can be printed" {
  plan = shop_plan("reserved", :increment(1))
  expect "{plan.answer}" == "read reserved, stock"
  expect "{plan.decide(numbers([("reserved", 1), ("stock", 1)]))}"
    == `reject, as it breaks "within stock"`
  expect "{Reason.one_of([:broken("a"), :wrong_kind("b")])}"
    == `it breaks "a" or "b" holds the wrong kind of value`
}
