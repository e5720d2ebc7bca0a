// Times updates that carry a lot of data, which a service's own clients can send. The work should
// grow with the sizes of the update, the constraints and the record, and not with their product.

import patchcheck { Change, Condition, Record, Schema, Update, Value }
import ./shorthand { names, schema_of }
import ./stopwatch { Stopwatch }

const size = 50_000

fn words(prefix: Str) -> List<Value> { List.filled_by(size, i => :text("{prefix}{i}")) }

// Each sort of test of the field "a", and the opposite of each.
fn conditions() -> List<(Text, Condition)> {
  listed = words("new")
  plain: List<(Text, Condition)> = [
    ("present", :any(listed.map(_ => :present("a")))),
    ("kind", :any(listed.map(_ => :kind("a", :list)))),
    ("one_of", :one_of("a", listed)),
    ("one_of lists", :one_of("a", listed.map(word => :list([word])))),
    ("compare", :compare(:list_length("a"), :at_most, :text_length("b"))),
    ("same_text", :same_text("a", "b")),
    ("contains", :contains("a", :null)),
    ("distinct", :distinct("a")),
    ("items_of_kind", :items_of_kind("a", :text)),
    ("items_among", :items_among("a", listed)),
  ]

  plain + plain.map(((name, condition)) => ("not {name}", Condition.negate(condition)))
}

fn changes() -> List<(Text, Change)> {
  [
    ("a long append", :append(words("new"))),
    ("a long list", :set(:list(words("new")))),
    ("a long text", :set(:text("word ".repeat(size)))),
    ("a long list by default", :default(:list(words("new")))),
    ("a long text by default", :default(:text("word ".repeat(size)))),
  ]
}

// The second list ends with the last item that's appended, so that a rejection is timed too.
fn stored_records() -> List<Record> {
  lists = [words("old"), words("old") + [:text("new{size - 1}")]]
  lists.map(items => Map.of_pairs([("a", Value.list(items)), ("b", :text("word ".repeat(size)))]))
}

fn time_each_pairing(watch: Stopwatch) {
  records = stored_records()
  for (condition_name, condition) in conditions() {
    schema = schema_of([condition])
    for (change_name, change) in changes() {
      update = Update([("a", change)])
      pairing = "{change_name} under {condition_name}"
      (plan, _) = watch.run("plan {pairing}", () => schema.plan(update))
      _ = watch.run("decide {pairing}", () => records.map(record => plan.decide(record)))
    }
  }
}

fn main() {
  increments = names("f", size).map(field => (field, Change.increment(1)))
  (_, linear) =
    Stopwatch {}.run("increments", () => Schema([]).plan(Update(increments)).fields().size)
  time_each_pairing(Stopwatch { limit: linear * 4 })
}
