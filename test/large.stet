// Plans updates at sizes that the other tests don't reach, checks the answers and prints the times.

import patchcheck { Answer, Change, Condition, Constraint, Schema, Update, Value }

const size = 20_000

data WrongAnswer { case_name: Text }
data TooSlow { case_name: Text }

fn schema_of(conditions: [Condition]) -> Schema {
  Schema(conditions.map(condition => Constraint { name: "rule", condition }))
}

fn at_most(small: Str, large: Str) -> Condition {
  :compare(:number(small), :at_most, :number(large))
}

fn not_negative(field: Str) -> Condition { :compare(:number(field), :at_least, :constant(0)) }

fn names(count: Size) -> List<Text> { List.filled_by(count, i => "f{i}") }

// Returns how long the plan took.
fn time_reads(
  case_name: Str,
  schema: Schema,
  changes: List<(Text, Change)>,
  count: Size,
) -> Duration {
  update = Update(changes)
  start = Clock.monotonic()
  plan = schema.plan(update)
  time = Clock.monotonic() - start
  Console.print("{case_name}: {plan.fields().size} to read, in {time}")
  if plan.answer is :reject(_) or plan.fields().size != count { fail WrongAnswer { case_name } }
  time
}

fn expect_reads(case_name: Str, schema: Schema, changes: List<(Text, Change)>, count: Size) {
  _ = time_reads(case_name, schema, changes, count)
}

fn expect_reads_within(
  limit: Duration,
  case_name: Str,
  schema: Schema,
  changes: List<(Text, Change)>,
  count: Size,
) {
  if time_reads(case_name, schema, changes, count) > limit { fail TooSlow { case_name } }
}

fn main() {
  separate = schema_of(names(size).map(field => not_negative(field)))
  expect_reads("two of many fields", separate, [("f1", :increment(1)), ("f2", :increment(-1))], 1)

  // Touching every constraint through one shared field takes about twice as long as this, and took
  // 40 to 170 times as long without `Limits.visits`. A ratio holds on a slow machine too.
  limit = time_reads(
    "every field",
    separate,
    names(size).map(field => (field, :increment(-1))),
    size,
  ) * 20

  chain = schema_of(List.filled_by(size, i => at_most("f{i}", "f{i + 1}")))
  expect_reads("a chain", chain, [("f500", :increment(1)), ("f900", :set(Value.of_int(5)))], 4)
  expect_reads(
    "much of a chain",
    chain,
    List.filled_by(200, i => ("f{i * 90 + 1}", :increment(1))),
    400,
  )

  expect_reads(
    "half of a chain",
    chain,
    List.filled_by(size / 2, i => ("f{i * 2}", :increment(1))),
    size,
  )

  hub = schema_of(names(size).map(field => at_most(field, "limit")))
  expect_reads("under a shared limit", hub, [("f7", :increment(1))], 2)
  expect_reads("a shared limit rises", hub, [("limit", :increment(1))], 0)
  expect_reads("a shared limit falls", hub, [("limit", :increment(-1))], size + 1)
  expect_reads_within(limit, "a shared limit is set", hub, [("limit", :set(Value.of_int(5)))], size)

  var sections: List<Condition> = [:kind("cap", :number)]
  for section in names(1000) {
    members = names(20).map(name => "{section}.{name}")
    rules: List<Condition> = members.map(field => :implies(:present(field), at_most(field, "cap")))
    sections.push(:implies(:present(section), :all(rules)))
  }

  expect_reads_within(
    limit,
    "a cap on sections rises",
    schema_of(sections),
    [("cap", :increment(1))],
    0,
  )

  is_listed = Condition.one_of("status", names(60).map(word => :text(word)))
  long_premise =
    schema_of([:implies(is_listed, :all(names(1000).map(field => at_most(field, "cap"))))])
  expect_reads_within(
    limit / 4,
    "a cap falls under a long premise",
    long_premise,
    [("cap", :increment(-1))],
    1002,
  )

  is_done = Condition.one_of("status", [:text("done")])
  staged = schema_of(names(size).map(field => :implies(is_done, not_negative(field))))
  expect_reads("under a shared status", staged, [("f7", :increment(-1))], 2)
  finish = ("status", Change.set(:text("done")))
  expect_reads_within(limit, "a shared status is set", staged, [finish], size)

  statuses: List<Value> = ["new", "open", "held", "done", "void"].map(word => :text(word))
  listed = Schema(
    staged.constraints + [Constraint { name: "status", condition: :one_of("status", statuses) }]
  )
  expect_reads("one of five statuses is set", listed, [finish], size)

  is_open = Condition.one_of("status", [:text("open")])
  alike = [is_open, is_done].map(status => {
    Condition.implies(status, :all(names(size).map(field => not_negative(field))))
  })

  expect_reads(
    "two statuses ask the same",
    schema_of(alike + [:any([is_open, is_done])]),
    [finish],
    0,
  )

  small: List<Condition> =
    names(size).map(field => :compare(:number(field), :at_most, :constant(10)))
  limited = schema_of(small + names(size).map(field => :implies(is_done, at_most(field, "limit"))))
  expect_reads("a limit that's never reached", limited, [("limit", :set(Value.of_int(20)))], 0)

  whole = schema_of([:implies(is_done, :all(names(size).map(field => :present(field))))])
  expect_reads("one huge constraint", whole, [("f7", :set(:null))], 0)

  total =
    schema_of([:compare(:sum(names(size).map(field => :number(field))), :at_most, :constant(9))])
  expect_reads("a long sum falls", total, [("f7", :increment(-1))], 0)
  expect_reads("a long sum rises", total, [("f7", :increment(1))], size)

  adds_up =
    Condition.compare(:sum(names(size).map(field => :number(field))), :equal, :number("total"))
  parts = schema_of(names(size).map(field => not_negative(field)) + [adds_up])
  expect_reads(
    "a stored total",
    parts,
    [("f7", :increment(1)), ("total", :set(Value.of_int(9)))],
    1,
  )

  // Twelve guests can't leave one of twelve seats free, but the search gives up before it sees
  // that.
  seats: List<Value> = names(12).map(seat => :text(seat))
  var seating: List<Condition> = names(12).map(field => :one_of(field, seats))
  for i in 0..12 {
    for j in 0..i { seating.push(:negate(:same_text("f{i}", "f{j}"))) }
  }

  seating.push(:implies(is_done, :all(names(12).map(field => :negate(:one_of(field, [seats[0]]))))))
  expect_reads("a hard question", schema_of(seating), [finish], 12)

  // These clauses form one cluster, so they share one limit on steps.
  countries: List<Value> = names(2000).map(country => :text(country))
  var caps: List<Condition> = [:one_of("country", countries)]
  for at, country in countries {
    is_within = Condition.compare(:number("amount"), :at_most, :constant(at))
    caps.push(:implies(:one_of("country", [country]), is_within))
  }

  expect_reads_within(
    limit,
    "a cap for each country",
    schema_of(caps),
    [("amount", :increment(1))],
    2,
  )

  banned = schema_of([:negate(:one_of("code", List.filled_by(2000, i => Value.of_int(i * 2))))])
  expect_reads("an increment among banned numbers", banned, [("code", :increment(1))], 1)

  words: List<Value> = names(size).map(word => :text(word))
  lists = schema_of([:distinct("tags"), :one_of("code", words), :items_among("codes", words)])
  expect_reads("a long append", lists, [("tags", :append(words))], 1)
  expect_reads(
    "a long list of choices",
    lists,
    [("code", :set(:text("f77"))), ("codes", :append(words))],
    0,
  )
}
