import ./constraint { Condition }
import ./solver { Solver }
import ./translate { translate }

// The lengths from 0 to 5 that the solver thinks a list could have.
fn lengths_under(conditions: [Condition]) -> List<Int> {
  List.filled_by(6, n => Int(n)).filter(n => {
    has_length = Condition.compare(:list_length("a"), :equal, :constant(n))
    var solver = Solver(100_000)
    everything = solver.case_of(Guard.constant(true))
    not solver.rules_out(everything, translate(:all(conditions + [has_length])))
  })
}

fn has(word: Str) -> Condition { :contains("a", :text(word)) }

fn among(words: [Text]) -> Condition { :items_among("a", words.map(word => :text(word))) }

test "a list is long enough for its items, a stray and a repeat" {
  both = [has("x"), has("y")]
  expect lengths_under(both) == [2, 3, 4, 5]
  expect lengths_under(both + [:negate(among(["x"]))]) == [2, 3, 4, 5]
  expect lengths_under(both + [:negate(among(["x", "y"]))]) == [3, 4, 5]
  expect lengths_under(both + [:negate(:items_of_kind("a", :text)), :negate(:distinct("a"))])
    == [4, 5]
}

test "a list with no repeats is no longer than its choices" {
  distinct = Condition.distinct("a")
  expect lengths_under([distinct, among(["x", "y", "z", "x"])]) == [0, 1, 2, 3]
  expect lengths_under([distinct, among(["x", "y", "z"]), :negate(has("y"))]) == [0, 1, 2]
  expect lengths_under([distinct, among(["x", "y"]), among(["y", "z"])]) == [0, 1]
  expect lengths_under([distinct, :items_of_kind("a", :bool)]) == [0, 1, 2]
  expect lengths_under([distinct, :items_of_kind("a", :null)]) == [0, 1]
}

test "a list that can hold nothing is empty" {
  expect lengths_under([among([])]) == [0]
  expect lengths_under([among(["x"]), :items_of_kind("a", :number)]) == [0]
  expect lengths_under([:items_of_kind("a", :text), :items_of_kind("a", :number)]) == [0]
}

test "a test that fails has to fail on an item that the list may hold" {
  expect lengths_under([among(["x"]), :negate(among(["x", "y"]))]) == []
  expect lengths_under([among(["x"]), :negate(:items_of_kind("a", :text))]) == []
  expect lengths_under([among(["x", "y"]), :negate(among(["x"])), :negate(among(["y"]))])
    == [2, 3, 4, 5]
}
