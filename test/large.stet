// Plans updates at sizes that the other tests don't reach, checks the answers and prints the times.

import patchcheck { Amount, Change, Condition, Schema, Update, Value }
import ./shorthand {
  at_most, change_all, if_present, is_among, names, not_negative, rule, schema_of,
}
import ./stopwatch { Stopwatch }

const size = 20_000

// Most cases have only their answers checked.
const unlimited = Stopwatch {}

fn main() {
  fields = names("f", size)
  separate = schema_of(fields.map(field => not_negative(field)))
  two = Update([("f1", :increment(1)), ("f2", :increment(-1))])
  unlimited.expect_reads("two of many fields", separate, two, 1)

  // Touching every constraint through one shared field takes about twice as long as this, and took
  // 40 to 170 times as long without `Limits.visits`.
  linear = unlimited.time_reads("every field", separate, change_all(fields, :increment(-1)), size)
  limited = Stopwatch { limit: linear * 20 }

  plan_chains()
  plan_shared_limits(fields, limited)
  plan_caps(limited)
  plan_statuses(fields, limited)
  plan_sums(fields)
  plan_seating()
  plan_long_lists(fields)
}

fn change(field: Str, take made: Change) -> Update { Update([(field, made)]) }

fn is_done() -> Condition { is_among("status", ["done"]) }

fn finish() -> Update { change("status", :set(:text("done"))) }

fn plan_chains() {
  chain = schema_of(List.filled_by(size, i => at_most("f{i}", "f{i + 1}")))
  two = Update([("f500", :increment(1)), ("f900", :set(Value.of_int(5)))])
  unlimited.expect_reads("a chain", chain, two, 4)
  much = change_all(List.filled_by(200, i => "f{i * 90 + 1}"), :increment(1))
  unlimited.expect_reads("much of a chain", chain, much, 400)
  half = change_all(List.filled_by(size / 2, i => "f{i * 2}"), :increment(1))
  unlimited.expect_reads("half of a chain", chain, half, size)
}

fn plan_shared_limits(fields: [Text], limited: Stopwatch) {
  hub = schema_of(fields.map(field => at_most(field, "limit")))
  unlimited.expect_reads("under a shared limit", hub, change("f7", :increment(1)), 2)
  unlimited.expect_reads("a shared limit rises", hub, change("limit", :increment(1)), 0)
  unlimited.expect_reads("a shared limit falls", hub, change("limit", :increment(-1)), size + 1)
  limited.expect_reads("a shared limit is set", hub, change("limit", :set(Value.of_int(5))), size)

  small: List<Condition> = fields.map(field => :compare(:number(field), :at_most, :constant(10)))
  slack = schema_of(small + fields.map(field => :implies(is_done(), at_most(field, "limit"))))
  set_high = change("limit", :set(Value.of_int(20)))
  unlimited.expect_reads("a limit that's never reached", slack, set_high, 0)
}

fn plan_caps(limited: Stopwatch) {
  var sections: List<Condition> = [:kind("cap", :number)]
  for section in names("f", 1000) {
    rules = names("{section}.f", 20).map(field => if_present(field, at_most(field, "cap")))
    sections.push(if_present(section, :all(rules)))
  }

  raise = change("cap", :increment(1))
  limited.expect_reads("a cap on sections rises", schema_of(sections), raise, 0)

  are_capped = Condition.all(names("f", 1000).map(field => at_most(field, "cap")))
  long_premise = schema_of([:implies(is_among("status", names("f", 60)), are_capped)])
  (strict, lower) = (Stopwatch { limit: limited.limit / 4 }, change("cap", :increment(-1)))
  strict.expect_reads("a cap falls under a long premise", long_premise, lower, 1002)

  // These clauses form one cluster, so they share one limit on steps.
  countries = names("f", 2000)
  var caps: List<Condition> = [is_among("country", countries)]
  for at, country in countries {
    is_within = Condition.compare(:number("amount"), :at_most, :constant(at))
    caps.push(:implies(is_among("country", [country]), is_within))
  }

  spend = change("amount", :increment(1))
  limited.expect_reads("a cap for each country", schema_of(caps), spend, 2)
}

fn plan_statuses(fields: [Text], limited: Stopwatch) {
  ranges = fields.map(field => not_negative(field))
  staged = schema_of(ranges.map(range => :implies(is_done(), range)))
  unlimited.expect_reads("under a shared status", staged, change("f7", :increment(-1)), 2)
  limited.expect_reads("a shared status is set", staged, finish(), size)

  is_listed = is_among("status", ["new", "open", "held", "done", "void"])
  listed = Schema(staged.constraints + [rule("status", is_listed)])
  unlimited.expect_reads("one of five statuses is set", listed, finish(), size)

  statuses: List<Condition> = [is_among("status", ["open"]), is_done()]
  alike = statuses.map(status => Condition.implies(status, :all(ranges))) + [:any(statuses)]
  unlimited.expect_reads("two statuses ask the same", schema_of(alike), finish(), 0)

  whole = schema_of([:implies(is_done(), :all(fields.map(field => :present(field))))])
  unlimited.expect_reads("one huge constraint", whole, change("f7", :set(:null)), 0)
}

fn plan_sums(fields: [Text]) {
  sum = Amount.sum(fields.map(field => :number(field)))
  small = schema_of([:compare(sum, :at_most, :constant(9))])
  unlimited.expect_reads("a long sum falls", small, change("f7", :increment(-1)), 0)
  unlimited.expect_reads("a long sum rises", small, change("f7", :increment(1)), size)

  adds_up = Condition.compare(sum, :equal, :number("total"))
  parts = schema_of(fields.map(field => not_negative(field)) + [adds_up])
  grow = Update([("f7", :increment(1)), ("total", :set(Value.of_int(9)))])
  unlimited.expect_reads("a stored total", parts, grow, 1)
}

// Twelve guests can't leave one of twelve seats free, but the search gives up before it sees that.
fn plan_seating() {
  (guests, seats) = (names("f", 12), names("f", 12))
  var seating = guests.map(guest => is_among(guest, seats))
  for at, guest in guests {
    for other in guests[..at] { seating.push(:negate(:same_text(guest, other))) }
  }

  seating.push(:implies(is_done(), :all(guests.map(guest => :negate(is_among(guest, seats[..1]))))))
  unlimited.expect_reads("a hard question", schema_of(seating), finish(), 12)
}

fn plan_long_lists(fields: [Text]) {
  banned = schema_of([:negate(:one_of("code", List.filled_by(2000, i => Value.of_int(i * 2))))])
  next_code = change("code", :increment(1))
  unlimited.expect_reads("an increment among banned numbers", banned, next_code, 1)

  words: List<Value> = fields.map(word => :text(word))
  lists = schema_of([:distinct("tags"), :one_of("code", words), :items_among("codes", words)])
  unlimited.expect_reads("a long append", lists, change("tags", :append(words)), 1)
  choose = Update([("code", :set(:text("f77"))), ("codes", :append(words))])
  unlimited.expect_reads("a long list of choices", lists, choose, 0)
}
