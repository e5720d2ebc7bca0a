// Partial updates, and what they do to a record.

import json { Json }
import ./path { is_inside, paths_around }
import ./value { Record, Value, has_kind, held_at, measure_in }

// An increment treats an absent field as 0, and an append treats one as an empty list. Neither fits
// a field that holds any other kind of value, including :null.
pub type Change = set(Value) | clear | increment(Int) | append(List<Value>)

pub Change is Json

// A field that has no change stays as it is.
pub type Update { pub readonly changes: Map<Text, Change> }
  claim not has_overlap(@changes)

// In JSON, an update is an object with a member for each change.
pub Update is Json

pub Update is StandIn {
  fn stand_in(self) -> Map<Text, Change> { @changes }

  rejection = "can't change both a path and one inside it"

  fn from_stand_in(take changes: Map<Text, Change>) -> Update? {
    update_of(changes) catch _ { none }
  }
}

// An update names a field twice, so one of the changes would be lost.
pub data RepeatedField { field: Text }

pub RepeatedField is Shown {
  fn text(self) -> LogLine { "the update changes {@field} twice" }
}

// An update names a path and one inside it, so the result would depend on their order.
pub data OverlappingFields { outer: Text, inner: Text }

pub OverlappingFields is Shown {
  fn text(self) -> LogLine {
    "the update changes both {@outer} and {@inner}, which is inside it"
  }
}

// An increment or an append met a value of another kind.
pub data WrongKind { field: Text }

pub WrongKind is Shown {
  fn text(self) -> LogLine { "{@field} holds the wrong kind of value for its change" }
}

pub fn Update.new(take pairs: List<(Text, Change)>) -> Update
    fails RepeatedField | OverlappingFields {
  // It has each change that was given, a clear included, and no other.
  claim succeeds
    == ((old pairs).all_distinct(pair => pair.0) and every one in old pairs {
      every other in old pairs { not is_inside(one.0, other.0) }
    })

  claim if succeeds {
    every pair in old pairs { result.changes.get(pair.0) == pair.1 }
  }

  claim if succeeds {
    every field, _ in result.changes {
      any pair in old pairs { pair.0 == field }
    }
  }

  var changes = Map<Text, Change>()
  for at, (field, change) in take pairs {
    invariant every name, _ in changes {
      any i in 0..at { (old pairs)[i].0 == name }
    }

    if changes.has(field) { fail RepeatedField { field } }
    changes[field] = change
  }

  update_of(changes)
}

// Like `json.decode<Update>`, but it says which paths overlap. A json.Error can't, since its reason
// never quotes the input.
pub fn Update.from_json(source: [u8]) -> Update fails json.Error | OverlappingFields {
  update_of(json.decode<Map<Text, Change>>(source))
}

fn update_of(take changes: Map<Text, Change>) -> Update fails OverlappingFields {
  claim fails == has_overlap(old changes)
  claim if succeeds { identical(result.changes, old changes) }

  for inner, _ in changes {
    for outer in paths_around(inner) {
      if changes.has(outer) { fail OverlappingFields { outer, inner } }
    }
  }

  Update { changes }
}

// Returns the record as it is after the update. This checks no constraints.
pub fn Update.apply(self, take record: Record) -> Record fails WrongKind {
  claim succeeds == @fits(old record)
  claim if succeeds { @turns(old record, result) }

  var after = record
  for field, change in @changes {
    invariant every other: Text {
      if _rest.has(other) or not @changes.has(other) {
        after.get(other) == (old record).get(other)
      } else {
        @changes[other].fits(old record, other) and @changes[other].turns(other, old record, after)
      }
    }

    match change {
      :set(value) => after[field] = value
      :clear => after.swap_remove(field)
      :increment(step) => after[field] = match after.get(field) {
        none => Value.of_int(step)
        some(:number(n)) => :number(n.add_int(step))
        else => fail WrongKind { field }
      }
      :append(added) => after[field] = match after.get(field) {
        none => :list(added)
        some(:list(items)) => :list(copy items + added)
        else => fail WrongKind { field }
      }
    }
  }

  after
}

spec fn has_overlap(changes: Map<Text, Change>) -> Bool {
  any inner, _ in changes {
    any outer, _ in changes { is_inside(inner, outer) }
  }
}

pub spec fn Change.builds_on_stored(self) -> Bool { self is :increment(_) | :append(_) }

// Whether the field's new state is known without its old one.
pub spec fn Update.overwrites(self, field: Str) -> Bool {
  @changes.get(field) is some(change) and not change.builds_on_stored()
}

pub spec fn Update.fits(self, record: Record) -> Bool {
  every field, change in @changes { change.fits(record, field) }
}

pub spec fn Change.fits(self, record: Record, field: Str) -> Bool {
  match self {
    :set(_) | :clear => true
    :increment(_) => not record.has(field) or has_kind(record, field, :number)
    :append(_) => not record.has(field) or has_kind(record, field, :list)
  }
}

// What an update means: it fits the record `before`, and leaves the record `after`.
pub spec fn Update.turns(self, before: Record, after: Record) -> Bool {
  every field: Text {
    match @changes.get(field) {
      some(change) => change.fits(before, field) and change.turns(field, before, after)
      none => after.get(field) == before.get(field)
    }
  }
}

pub spec fn Change.turns(self, field: Str, before: Record, after: Record) -> Bool {
  match self {
    :set(value) => after.get(field) == value
    :clear => not after.has(field)
    :increment(step) => after.get(field) is some(:number(n))
      and n.value() == measure_in(:number, before, field) + step
    :append(added) =>
      after.get(field) is some(:list(items)) and items == items_in(before, field) + added
  }
}

pub spec fn items_in(record: Record, field: Str) -> [Value] {
  if held_at(record, field) is some(:list(items)) { items } else { [] }
}
