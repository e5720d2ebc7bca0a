import big
import random
import ./constraint { Amount, Condition }
import ./guard { is_zero }
import ./sum { Sum }
import ./translate { translate }
import ./value { Kind, Value }
import ./worlds { some_condition, some_record }

fn finding_for(conditions: [Condition], steps: Size = 100_000) -> Finding {
  var solver = Solver(steps)
  everything = solver.case_of(Guard.constant(true))
  solver.search(everything, translate(:all(conditions)))
}

fn is_impossible(conditions: [Condition]) -> Bool { finding_for(conditions) is :impossible }

fn holds_value(field: Str, value: Value) -> Condition { :one_of(field, [value]) }

test "a value, its kind and its measures bear on each other" {
  expect is_impossible([
    holds_value("a", :text("xy")),
    :compare(:text_length("a"), :less, :constant(2)),
  ])
  expect is_impossible([:contains("a", :null), :compare(:list_length("a"), :less, :constant(1))])
  expect is_impossible([:compare(:list_length("a"), :less, :constant(0))])
  expect is_impossible([:kind("a", :bool), :negate(:one_of("a", [:bool(true), :bool(false)]))])
  expect is_impossible([
    :compare(:number("a"), :equal, :constant(1)),
    :negate(holds_value("a", Value.of_int(1))),
  ])
  expect is_impossible([:items_among("a", [:text("x")]), :contains("a", :text("y"))])
}

test "a field's presence counts as 1 if it's there, and as 0 if it isn't" {
  (count, is_present) = (each(-1..=2), each(true, false))
  counts = is_zero(Sum.of_field(:presence, "a").plus(big.Integer.from_int(-count)))
  var solver = Solver(1000)
  known = solver.case_of(:check(:field("a", :present, is_present)))
  expect solver.rules_out(known, counts) == (count != if is_present { 1 } else { 0 })
}

test "fields that are the same text pass the same tests" {
  chain: List<Condition> = [:same_text("a", "b"), :same_text("c", "b")]
  expect is_impossible(chain + [:negate(:same_text("a", "c"))])
  expect is_impossible(chain + [holds_value("a", :text("x")), holds_value("c", :text("y"))])
  expect is_impossible([
    holds_value("a", :text("x")),
    holds_value("b", :text("x")),
    :negate(:same_text("a", "b")),
  ])
  expect finding_for(chain + [holds_value("a", :text("x"))]) is :possible(_)
}

test "there's only one empty text" {
  lengths = Amount.sum([:text_length("a"), :text_length("b")])
  differ = Condition.negate(:same_text("a", "b"))
  expect is_impossible([differ, :compare(lengths, :equal, :constant(0))])
  expect finding_for([differ, :compare(lengths, :equal, :constant(1))]) is :possible(_)
}

test "a conflict is found behind many choices that have nothing to do with it" {
  choices: List<Condition> = List.filled_by(30, i => :any([:present("x{i}"), :present("y{i}")]))
  conflict: List<Condition> = [
    :one_of("a", [:text("x"), :text("y")]),
    :one_of("a", [:text("z"), :null]),
  ]
  expect is_impossible(choices + conflict)
}

test "a hard search gives up" {
  holes: List<Value> = List.filled_by(11, i => :text("{i}"))
  var pigeons: List<Condition> = List.filled_by(12, i => :one_of("p{i}", holes))
  for i in 0..12 {
    for j in 0..i { pigeons.push(:negate(:same_text("p{i}", "p{j}"))) }
  }

  expect finding_for(pigeons) is :gave_up
}

test "conditions that a record meets are found to be possible" {
  var rng = random.new(5)
  for _ in 0..1000 {
    record = some_record(edit rng)
    drawn = List.filled_by(10, _ => some_condition(edit rng, 2))
    expect finding_for(drawn.filter(condition => condition.holds(record))) is :possible(_)
  }
}

test "a condition and its negation are found to be impossible" {
  var rng = random.new(6)
  for _ in 0..1000 {
    condition = some_condition(edit rng, 2)
    expect is_impossible([condition, :negate(condition)])
  }
}
