import ./constraint { Amount, Condition }
import ./translate { translate }

fn sum_of(fields: [Text]) -> Amount { :sum(fields.map(field => :number(field))) }

// The part of a comparison's guard that isn't about kinds.
fn at_most(amount: Amount, limit: Int) -> Guard {
  translate(:compare(amount, :at_most, :constant(limit))).clauses().last() else panic("it has one")
}

fn rewritten(goal: Guard, choices: [Text], steps: Size = 1000) -> Text {
  known = translate(:compare(sum_of(["a", "b", "c"]), :equal, :number("total")))
  "{with_totals(goal, known, choices, steps)}"
}

const every_field: List<Text> = ["a", "b", "c", "d", "total"]

test "a total stands in for its parts, or for a multiple of them" {
  parts = sum_of(["a", "b", "c"])
  expect rewritten(at_most(parts, 9), every_field) == "total <= 9"
  expect rewritten(at_most(:sum([:times(3, parts), :number("a"), :number("d")]), 9), every_field)
    == "a + d + 3 * total <= 9"
}

test "a total isn't used unless it spares a field, and may be read" {
  expect rewritten(at_most(sum_of(["a", "b"]), 9), every_field) == "a + b <= 9"
  expect rewritten(at_most(sum_of(["a", "b", "c"]), 9), ["a", "b", "c"]) == "a + b + c <= 9"
  expect rewritten(at_most(sum_of(["a", "b", "c"]), 9), every_field, 0) == "a + b + c <= 9"
}

test "a limit on a sum isn't taken for a total" {
  known = translate(:compare(sum_of(["a", "b", "c"]), :at_most, :number("total")))
  goal = at_most(sum_of(["a", "b", "c"]), 9)
  expect with_totals(goal, known, every_field, 1000) == goal
}
