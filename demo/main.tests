import system { FakeLog, FakeStdout }

test "each update reads what it needs, and only the first of two racing buyers gets to write" {
  var stdout = FakeStdout.new()
  code = with Console = edit stdout, Log = FakeLog.new() { main() }
  expect code == 0
  expect stdout.out.utf8_lossy().lines() == [
    `Restock: read [], written under the guard always`,
    `Reserve 2: read ["reserved", "stock"], written under the guard stock >= reserved + 2`,
    `Start a sale: read ["ends"], rejected as it breaks "a sale has an end"`,
    `Start an endless sale: read [], rejected as it breaks "a sale has an end"`,
    `Ann reserves 4: accept, written: true`,
    `Bo reserves 4: accept, written: false`,
  ]
}
