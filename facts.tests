import random
import ./translate { translate }
import ./worlds { some_condition, some_record }

// A check that passes on the record.
fn some_fact(edit rng: random.Rng, record: Record) -> Check {
  loop {
    var guard = translate(some_condition(edit rng, 0))
    while guard is :all(parts) | :any(parts) and not parts.is_empty() {
      guard = parts[rng.below(parts.size)]
    }

    if guard is :check(check) {
      return if check.passes(record) { check } else { check.negated() }
    }
  }
}

test "what's concluded from a record's facts is true of it" {
  var rng = random.new(4)
  for _ in 0..1000 {
    record = some_record(edit rng)
    var facts = Facts(), effort = Effort(100_000)
    for _ in 0..8 {
      expect facts.add(some_fact(edit rng, record), edit effort).passes(record)
      guard = translate(some_condition(edit rng, 1))
      expect facts.simplify(guard, edit effort).passes(record) == guard.passes(record)
    }
  }
}

test "a known value settles every test of its field" {
  var facts = Facts(), effort = Effort(1000)
  _ = facts.add(:field("a", :equals(:list([:null])), true), edit effort)
  guard = translate(:all([:distinct("a"), :contains("a", :null), :present("b")]))
  expect "{facts.simplify(guard, edit effort)}" == "b is present"
}

test "a field that's present has to have some kind" {
  var facts = Facts(), effort = Effort(1000)
  for kind in Kind.all { _ = facts.add(:field("a", :kind(kind), false), edit effort) }
  expect facts.add(:field("a", :present, true), edit effort).is_never()
}

test "a field that's known to be present counts as 1 in a sum" {
  var facts = Facts(), effort = Effort(1000)
  _ = facts.add(:field("a", :kind(:text), true), edit effort)
  sum = Sum.of_all([Sum.of_field(:presence, "a"), Sum.of_field(:presence, "b").negated()])
  expect "{facts.simplify(not_negative(sum), edit effort)}" == "presence(b) <= 1"
}
