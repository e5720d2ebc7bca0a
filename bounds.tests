import random
import ./value { Value }

// The bound that a * x + b * y + c * z + constant isn't negative.
fn bound(a: Int, b: Int, c: Int, constant: Int) -> Sum {
  parts = [(a, "x"), (b, "y"), (c, "z")].map(((times, field)) => {
    Sum.of_field(:number, field).scaled(big.Integer.from_int(times))
  })

  Sum.of_all(parts + [Sum.of_int(constant)])
}

fn conflict(bounds: [Sum], steps: Size = 100_000) -> Bool {
  var effort = Effort(steps)
  are_in_conflict(bounds, edit effort)
}

test "a cycle of bounds conflicts only if one is strict" {
  expect conflict([bound(1, -1, 0, 0), bound(0, 1, -1, 0), bound(-1, 0, 1, -1)])
  expect not conflict([bound(1, -1, 0, 0), bound(0, 1, -1, 0), bound(-1, 0, 1, 0)])
}

test "no whole number is a half" { expect conflict([bound(2, 0, 0, -1), bound(-2, 0, 0, 1)]) }

test "with no effort, no conflict is found" {
  expect not conflict([bound(1, 0, 0, -1), bound(-1, 0, 0, 0)], 0)
}

test "eliminating a field leaves what it implied about the others" {
  var effort = Effort(1000)
  bounds = [bound(1, -1, 0, -1), bound(0, 1, -1, -2), bound(1, 0, -1, 0)]
  expect eliminate(bounds, Set.of(["x", "z"]), edit effort) == [bound(1, 0, -1, -3)]
}

test "bounds that a record meets never conflict" {
  var rng = random.new(3)
  for _ in 0..500 {
    record: Record = Map.of(["x", "y", "z"], field => (field, Value.of_int(rng.below(7) - 3)))
    drawn = List.filled_by(12, _ => {
      bound(rng.below(7) - 3, rng.below(7) - 3, rng.below(7) - 3, rng.below(9) - 4)
    })

    expect not conflict(drawn.filter(each => not each.total(record).negative))
  }
}
