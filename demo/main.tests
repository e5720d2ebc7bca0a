import json
import patchcheck { Condition }
import system { FakeLog, FakeStdout }

test "each update reads what it needs, and only the first of two racing buyers gets to write" {
  var stdout = FakeStdout.new()
  code = with Console = edit stdout, Log = FakeLog.new() { main() }
  expect code == 0
  expect stdout.out.utf8_lossy().lines() == [
    `Restock: read [], written under the guard always`,
    `Reserve 2: read ["reserved", "stock"], written under the guard stock >= reserved + 2`,
    `Start a sale: read ["ends"], rejected as it breaks "a sale has an end"`,
    `Start an endless sale: read [], rejected as it breaks "a sale has an end"`,
    `Ann reserves 4: accept, written: true`,
    `Bo reserves 4: accept, written: false`,
  ]
}

test "a path into an object is read" {
  under_limit = Condition.compare(:number("spent"), :at_most, :number("card.limit"))
  schema =
    Schema([Constraint { name: "limit", condition: :implies(:present("card.limit"), under_limit) }])
  plan = schema.plan(Update([("spent", :set(Value.of_int(50)))]))
  storage = Storage { record: json.decode<Record>(`{"card":{"limit":10},"spent":0}`) }
  expect plan.fields() == ["card.limit"]
  expect storage.read(plan.fields()) == json.decode<Record>(`{"card":{"limit":10}}`)
  expect plan.decide(storage.read(plan.fields())) is :reject(_)
}
