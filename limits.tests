// Where a plan stops finding the fewest fields. README.md gives these edges, so if one moves, say
// so there.

import ./patchcheck { Amount, Change, Condition, Limits, Schema, Update, Value }
import ./test/shorthand {
  at_most, if_present, is_among, names, not_negative, schema_of, wide_object,
}

fn is_done() -> Condition { is_among("status", ["done"]) }

fn adds_up(count: Size) -> Condition {
  :compare(:sum(List.filled_by(count, i => :number("f{i}"))), :equal, :number("total"))
}

fn with_parts(count: Size, rule: Condition) -> Schema {
  schema_of(List.filled_by(count, i => not_negative("f{i}")) + [rule])
}

fn grow_total() -> Update {
  Update([("f0", :increment(1)), ("total", :set(Value.of_int(9)))])
}

// This has no edge, unlike the same total under a condition, which comes next.
test "a total that always adds up is read in place of its parts, however many" {
  count: Size = each(2, 30, 35, 150)
  schema = with_parts(count, adds_up(count))
  plan = schema.plan(grow_total())
  expect plan.answer == :read(["total"])
  expect [7, 8, 9].map(n => plan.decide(Map.of_pairs([("total", Value.of_int(n))])) is :accept)
    == [false, true, false]

  if count > 2 {
    set_part = Update([("f0", :set(Value.of_int(1))), ("total", :set(Value.of_int(9)))])
    expect schema.plan(set_part).answer == :read(["f0", "total"])
  }
}

fn reads_when_done(count: Size, limits: Limits = Limits {}) -> Size {
  with_parts(count, :implies(is_done(), adds_up(count))).plan(grow_total(), limits).fields().size
}

test "a total that adds up only under a condition is found while the steps last" {
  expect reads_when_done(each(28, 29)) == 2
  expect reads_when_done(30) == 31
  expect reads_when_done(30, Limits { steps: 2_000_000 }) == 2
}

test "a negative total is refused with no read while its parts' clauses are within the limit" {
  update = Update([("total", :set(Value.of_int(-1)))])
  expect with_parts(48, adds_up(48)).plan(update).answer is :reject(_)
  expect with_parts(49, adds_up(49)).plan(update).answer == :read(["total"])
  expect with_parts(49, adds_up(49)).plan(update, Limits { clauses: 110 }).answer is :reject(_)
}

// The next three updates break their constraint on every valid record, which the solver misses.
test "facts about divisibility cost a read" {
  is_even = Condition.compare(:number("a"), :equal, :times(2, :number("half")))
  is_odd = Condition.compare(:number("a"), :equal, :sum([:times(2, :number("b")), :constant(1)]))
  plan = schema_of([is_even, :implies(is_done(), is_odd)])
    .plan(Update([("status", :set(:text("done")))]))
  expect plan.answer is :read(_)
}

test "a total that only fractions could make costs a read" {
  packs = Amount.sum([:times(3, :number("f0")), :times(5, :number("f1"))])
  schema = with_parts(2, :compare(packs, :equal, :number("total")))
  expect schema.plan(Update([("total", :set(Value.of_int(7)))])).answer == :read(["total"])
}

test "comparing a whole list with one that isn't empty costs a read" {
  is_other = Condition.negate(:one_of("tags", [:list([:null])]))
  plan = schema_of([
    :contains("tags", :null),
    :compare(:list_length("tags"), :equal, :constant(1)),
    :implies(is_done(), is_other),
  ]).plan(Update([("status", :set(:text("done")))]))

  expect plan.answer == :read(["tags"])
  expect plan.decide(Map.of_pairs([("tags", :list([:null]))])) is :reject(_)
}

// Sets a text that's too long for the field that it would have to match.
fn reads_for_text(size: Size, limits: Limits = Limits {}) -> List<Text> {
  is_short = Condition.compare(:text_length("b"), :at_most, :constant(100))
  schema = schema_of([is_short, :implies(is_done(), :same_text("a", "b"))])
  copy schema.plan(Update([("a", :set(:text("x".repeat(size))))]), limits).fields()
}

test "a long value in a guard uses up steps" {
  expect reads_for_text(2_000_000) == ["status"]
  expect reads_for_text(4_000_000) == ["b", "status"]
  expect reads_for_text(4_000_000, Limits { steps: 2_000_000 }) == ["status"]
}

// The parts can't add up to more than their limit, whichever of the defaults land.
fn reads_for_optional_parts(count: Size, limits: Limits = Limits {}) -> Size {
  parts = names("f", count)
  total = Amount.sum(parts.map(part => :number(part)))
  var conditions: List<Condition> =
    parts.map(part => :implies(:present(part), :compare(:number(part), :at_most, :constant(10))))
  is_complete = Condition.all(parts.map(part => :present(part)))
  conditions.push(:implies(is_complete, :compare(total, :at_most, :constant(10 * count))))
  update = Update(parts.map(part => (part, Change.default(Value.of_int(5)))))
  schema_of(conditions).plan(update, limits).fields().size
}

test "defaults for a sum's optional parts are tried case by case while the steps last" {
  expect reads_for_optional_parts(8) == 0
  expect reads_for_optional_parts(9) == 9
  expect reads_for_optional_parts(9, Limits { steps: 4_000_000 }) == 0
}

// A default of 0 is under the cap, but only an untouched constraint says so.
fn reads_under_choices(count: Size, limits: Limits = Limits {}) -> Size {
  is_listed = Condition.one_of("status", List.filled_by(count, i => :text("{i}")))
  capped: List<Condition> = List.filled_by(20, i => {
    :implies(:present("f{i}"), :compare(:number("f{i}"), :at_most, :number("cap")))
  })

  schema = schema_of([not_negative("cap"), :implies(is_listed, :all(capped))])
  schema.plan(Update([("f0", :default(Value.of_int(0)))]), limits).fields().size
}

test "an untouched constraint clears a default under a long premise while the steps last" {
  expect reads_under_choices(60) == 0
  expect reads_under_choices(90) == 3
  expect reads_under_choices(90, Limits { steps: 4_000_000 }) == 0
}

// Just `cap` and `p` would do, since the update is allowed where `p` is present or `cap` is 1 or
// more.
fn reads_for_capped_object(count: Size) -> Size {
  capped = names("p.f", count).map(field => if_present(field, at_most(field, "cap")))
  update = Update([("p", :default(wide_object(names("f", count), 1)))])
  schema_of([if_present("p", :all(capped))]).plan(update).fields().size
}

test "a default for a wide object under a cap reads some of its members" {
  expect reads_for_capped_object(40) == 2
  expect reads_for_capped_object(50) == 21
}

// Any one of the fields would do.
fn reads_for_matching(count: Size, limits: Limits = Limits {}) -> Size {
  schema = schema_of(names("f", count).map(field => :same_text(field, "currency")))
  schema.plan(Update([("currency", :set(:text("EUR")))]), limits).fields().size
}

test "one of the texts that have to match stands for the rest while the steps last" {
  expect reads_for_matching(14) == 1
  expect reads_for_matching(15) == 15
  expect reads_for_matching(15, Limits { steps: 10_000_000 }) == 1
}
