import json
import random
import ./worlds { pick, some_nested_record, some_object }

fn equals(text: Str) -> Test { :equals(json.decode<Value>(text)) }

test "a comparison with an object is split at the given children" {
  guard = opened("a", equals(`{"w":1,"h":2,"h.x":3}`), ["a.w", "a.d"]) else panic("it has children")
  expect "{guard}"
    == `a is an object and a has just {"h": 2, "h.x": 3} besides ["d", "w"]`
      + " and a.w is 1 and a.d is absent"
}

test "no other test looks at children" {
  test = each(Test.present, equals(`[{"w":1}]`), Test.other_members(["w"], Object.empty()))
  expect opened("a", test, ["a.w"]) is none
}

test "a test passes on the same records once it's split" {
  var rng = random.new(8)
  for _ in 0..2000 {
    object = some_object(edit rng, 1)
    test: Test = pick(edit rng, [:equals(:object(object)), :other_members(["x"], object)])
    guard = opened("a", test, ["a.y", if rng.below(2) == 0 { "a.x" } else { "a.z" }])
      else panic("y is seen")
    for _ in 0..10 {
      record = some_nested_record(edit rng)
      expect guard.passes(record) == is_so("a", test).passes(record)
    }
  }
}
