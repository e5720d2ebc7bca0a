import json
import ./constraint { Condition }
import ./translate { translate }

fn worded(condition: Condition) -> Text { "{translate(condition)}" }

test "an inequality has its terms on the side where they're positive" {
  expect worded(:compare(:number("a"), :greater, :constant(3))) == "a is a number and a >= 4"
  expect worded(:compare(:times(2, :list_length("a")), :at_most, :constant(3)))
    == "a is a list and 2 * list_length(a) <= 3"
  expect worded(:compare(:number("a"), :less, :sum([:text_length("b"), :constant(3)])))
    == "a is a number and b is a text and text_length(b) >= a - 2"
}

test "nested parts are in parentheses" {
  expect worded(:implies(:present("a"), :distinct("a")))
    == "a is absent or (a is a list and a has no repeats)"
}

test "values are written as in JSON" {
  expect worded(:negate(:one_of("a", [:list([:null, :bool(true), Value.of_int(-1), :text("\"")])])))
    == `a isn't [null, true, -1, "\""]`
}

test "so are objects" {
  size = json.decode<Value>(`{"w":1,"h":{}}`)
  expect worded(:any([:one_of("a", [size]), :kind("b", :object)]))
    == `a is {"h": {}, "w": 1} or b is an object`
}

expect worded(:all([])) == "always" and worded(:any([])) == "never"
