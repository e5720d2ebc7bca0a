// What constraints that mention no changed field can do to the reads that others spare.

import ./brute_force { schema_of }
import ./patchcheck { Amount, Condition, Update, Value }

fn at_most(field: Str, limit: Amount) -> Condition { :compare(:number(field), :at_most, limit) }

fn when_done(condition: Condition) -> Condition {
  :implies(:one_of("status", [:text("done")]), condition)
}

fn set_limit() -> Update { Update([("limit", :set(Value.of_int(20)))]) }

test "many untouched constraints on a status don't cause a read of it" {
  // One of these comes before "status" in order of names, and the other after it.
  field = each("amount", "weight")
  rules = [when_done(at_most(field, :number("limit"))), at_most(field, :constant(10))]
  crowd = List.filled_by(each(0, 100, 500), i => when_done(:present("f{i}")))
  expect schema_of(crowd + rules).plan(set_limit()).answer == :accept
}

test "fields under one limit are each spared by their own range" {
  fields = List.filled_by(each(33, 34, 100), i => "f{i}")
  shared = fields.map(field => at_most(field, :number("limit")))
  ranges = fields.map(field => at_most(field, :constant(10)))
  expect schema_of(shared + ranges).plan(set_limit()).answer == :accept
}
