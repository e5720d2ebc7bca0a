import random
import ./worlds { some_condition, some_record }

test "a guard passes where its condition holds, and its negation passes elsewhere" {
  var rng = random.new(1)
  for _ in 0..1000 {
    condition = some_condition(edit rng, 2)
    guard = translate(condition)
    for _ in 0..20 {
      record = some_record(edit rng)
      expect guard.passes(record) == condition.holds(record)
      expect guard.negated().passes(record) != condition.holds(record)
    }
  }
}

test "terms that cancel leave only the test of their kind" {
  guard = translate(:compare(:sum([:number("a"), :constant(1)]), :greater, :number("a")))
  expect guard == :all([is_so("a", :kind(:number)), is_so("a", :kind(:number))])
}

test "a guard lists each of its fields once, in order" {
  guard = translate(:any([:same_text("c", "a"), :compare(:number("b"), :less, :number("a"))]))
  expect guard.fields() == ["a", "b", "c"]
}
