// A program that uses the package. It checks updates to a product's record, reading only the fields
// that a plan asks for, and writes each under its guard.

import patchcheck { Change, Constraint, Guard, Record, Schema, Update, Value }

// Stands in for a database that can read some fields of a record, and write on a condition.
type Storage { record: Record }

// A field may be a path into an object, so this fetches the outermost member that each is in,
// nested as it's stored. That's always enough. README.md says what may be left out of a large
// object.
fn Storage.read(self, fields: [Text]) -> Record {
  @record.filter((name, _) => fields.any(field => field.cut('.').0 == name))
}

// A real database would test the guard and write in one step, as in UPDATE … WHERE.
fn Storage.write_if(edit self, guard: Guard, update: Update) -> Bool {
  if not guard.passes(@record) { return false }
  @record = update.apply(copy @record)
  true
}

fn product_schema() -> Schema {
  Schema([
    Constraint {
      name: "within stock",
      condition: :compare(:number("reserved"), :at_most, :number("stock")),
    },
    Constraint { name: "tags are text", condition: :items_of_kind("tags", :text) },
    Constraint {
      name: "a sale has an end",
      condition: :implies(:one_of("status", [:text("sale")]), :present("ends")),
    },
  ])
}

fn submit(title: Str, take changes: List<(Text, Change)>, schema: Schema, edit storage: Storage) {
  update = Update(changes)
  plan = schema.plan(update)
  match plan.decide(storage.read(plan.fields())) {
    :reject(reason) => Console.print("{title}: read {plan.fields()}, rejected as {reason}")
    :accept => {
      outcome = if storage.write_if(plan.guard, update) { "written" } else { "overtaken" }
      Console.print("{title}: read {plan.fields()}, {outcome} under the guard {plan.guard}")
    }
  }
}

// Two buyers both read before either writes, and there's only enough stock for one.
fn race(schema: Schema, edit storage: Storage) {
  update = Update([("reserved", :increment(4))])
  plan = schema.plan(update)
  verdicts = ["Ann", "Bo"].map(buyer => (buyer, plan.decide(storage.read(plan.fields()))))
  for (buyer, verdict) in verdicts {
    Console.print("{buyer} reserves 4: {verdict}, written: {storage.write_if(plan.guard, update)}")
  }
}

fn main() {
  schema = product_schema()
  var storage = Storage {
    record: Map.of_pairs([
      ("stock", Value.of_int(5)),
      ("reserved", Value.of_int(1)),
      ("tags", :list([])),
    ]),
  }

  submit(
    "Restock",
    [("stock", :increment(3)), ("tags", :append([:text("new")]))],
    schema,
    edit storage,
  )
  submit("Reserve 2", [("reserved", :increment(2))], schema, edit storage)
  submit("Start a sale", [("status", :set(:text("sale")))], schema, edit storage)
  submit(
    "Start an endless sale",
    [("status", :set(:text("sale"))), ("ends", :clear)],
    schema,
    edit storage,
  )
  race(schema, edit storage)
}
