// A plan shouldn't hold hundreds of copies of something large that it was given.

import big
import tasks
import ./patchcheck { Change, Condition, Object, Update, Value }
import ./test/shorthand { schema_of }

const megabyte = 1_000_000

// Plans a change to the field "a" in limited memory, and counts the fields to read.
fn reads_in_little_memory(conditions: [Condition], change: Change) -> Size {
  (schema, update) = (schema_of(conditions), Update([("a", change)]))
  limits = tasks.Limits { memory: 80 * megabyte }
  tasks.isolated(limits, () => schema.plan(update).fields().size)
}

// The rule applies in some regions, and choices that hang on the region make the search deep.
fn among_choices(rule: Condition) -> List<Condition> {
  regional: List<Condition> =
    List.filled_by(3, i => :implies(:one_of("region", [Value.of_int(i)]), rule))
  choices: List<Condition> = List.filled_by(
    90,
    i => :implies(:present("region"), :any([:present("x{i}"), :present("y{i}")])),
  )

  regional + choices
}

test "a long text isn't copied for each choice that the search makes" {
  change = Change.set(:text("x".repeat(megabyte)))
  expect reads_in_little_memory(among_choices(:same_text("a", "b")), change) == 2
}

test "nor is a large value of any other kind, whichever check it ends up in" {
  name = "x".repeat(megabyte)
  text = Value.text(name)
  number = Value.number(big.Nat.from_u64(1).shl(8 * megabyte).to_integer())
  items = Value.list(List.filled(megabyte / 40, Value.null))
  (rule, change) = each(
    (Condition.distinct("a"), Change.append([text])),
    (Condition.distinct("a"), Change.append([number])),
    (Condition.distinct("a"), Change.append([items])),
    (Condition.distinct("a"), Change.append([:list([:list([text])])])),
    (Condition.distinct("a"), Change.append([:object(Object(Map.of_pairs([("x", text)])))])),
    (Condition.distinct("a"), Change.append([:object(Object(Map.of_pairs([(name, Value.null)])))])),
    (Condition.compare(:number("a"), :at_most, :number("b")), Change.set(number)),
    (Condition.implies(:present("a"), :items_among("b", [text])), Change.set(:null)),
  )

  expect reads_in_little_memory(among_choices(rule), change) == 2
}

test "a field's choices aren't kept once for each constraint that hangs on it" {
  choices = List.filled_by(500, i => Value.text("choice {i}"))
  hanging: List<Condition> =
    List.filled_by(2000, i => :implies(:one_of("a", [choices[0]]), :present("f{i}")))
  expect reads_in_little_memory(hanging + [:one_of("a", choices)], :set(choices[0])) == 2000
}

test "nor is any other large rule about a shared field, touched or not" {
  large = Value.text("x".repeat(megabyte / 10))
  rule = each(
    Condition.one_of("status", [:null, large]),
    Condition.negate(:contains("status", large)),
    Condition.negate(:items_among("status", [large])),
  )

  var conditions: List<Condition> = [rule]
  for i in 0..1200 {
    conditions.push(:implies(:present("a"), :present("f{i}")))
    conditions.push(:implies(:kind("status", :null), :present("f{i}")))
  }

  // As parts of one constraint, they're all touched.
  if each(false, true) { conditions = [:all(conditions)] }
  expect reads_in_little_memory(conditions, :set(:null)) == 1200
}
