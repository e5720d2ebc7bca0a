// How deep an update may go, through the package's public names.

import json
import ./patchcheck { Change, Record, Schema, Update, Value }

fn path_of(steps: Size) -> Text { List.filled(steps, "a").join(".") }

fn in_lists(count: Size) -> Value {
  var value = Value.of_int(1)
  for _ in 0..count { value = :list([value]) }
  value
}

test "an update that's allowed leaves a record that can be read back" {
  (steps, lists) = each((100, 0), (102, 0), (60, 40), (60, 60))
  update = Update([(path_of(steps), Change.set(in_lists(lists)))]) catch _ { return }
  expect Schema([]).plan(update).decide(Record()) == :accept
  record = update.apply(Record())
  expect json.decode<Record>(json.encode_deep(record)) == record
}
