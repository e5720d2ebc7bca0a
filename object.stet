// An object's members. A Map can't be a key, and values have to be, so this is a sorted list.

import json { Json }
import ./value { Record, Value }

pub data Member { name: Text, value: Value }

// The members are in order of their names, so `==` ignores the order in which they were given.
pub type Object { pub readonly members: List<Member> }
  claim every j in 0..@members.size {
    every i in 0..j { @members[i].name < @members[j].name }
  }

pub Object is Equal, Json

pub Object is StandIn {
  fn stand_in(self) -> Record { @to_map() }

  fn from_stand_in(take values: Record) -> Object? { Object(values) }
}

pub fn Object.empty() -> Object {
  claim result.members.size == 0

  Object { members: [] }
}

pub fn Object.new(take values: Record) -> Object {
  claim every name: Text { result.get(name) == (old values).get(name) }

  var members = List<Member>()
  for (name, value) in take values.into_list() { members.push(Member { name, value }) }
  members.sort_by(member => member.name[..])
  Object { members }
}

pub fn Object.get(self, name: Str) -> read Value? {
  claim every member in @members {
    if member.name == name { result == member.value }
  }

  claim result is none or any member in @members { member.name == name }

  member = try @members.get(@members.partition_point(each => each.name < name))
  if member.name == name { member.value } else { none }
}

pub fn Object.to_map(self) -> Record {
  claim every name: Text { result.get(name) == @get(name) }

  Map.of(@members, member => (member.name, member.value))
}

pub fn Object.without(self, names: [Text]) -> Object {
  claim every name: Text {
    result.get(name) == if names.has(name) { none } else { @get(name) }
  }

  dropped = Set.of(names)
  Object { members: @members.filter(member => not dropped.has(member.name)) }
}

// Whether `without(names)` would equal the other object. This copies nothing.
pub fn Object.equals_without(self, names: [Text], other: Object) -> Bool {
  claim result == every name: Text {
    other.get(name) == if names.has(name) { none } else { @get(name) }
  }

  dropped = Set.of(names)
  other.members.all(member => not dropped.has(member.name) and @get(member.name) == member.value)
    and @members.all(member => dropped.has(member.name) or other.get(member.name) is not none)
}

// Objects are equal if they have the same members with equal values.
pub proof fn equal_by_members(one: Object, other: Object) {
  claim (one == other) == every name: Text { one.get(name) == other.get(name) }

  if not (every name: Text { one.get(name) == other.get(name) }) { return }
  prove every member in one.members { other.members.has(member) } by {
    prove other.get(member.name) == member.value
  }

  prove every member in other.members { one.members.has(member) } by {
    prove one.get(member.name) == member.value
  }

  same_members_sorted(one.members, other.members, (a, b) => a.name < b.name)
}
