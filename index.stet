// Finds the guards in a list by the paths that they look at. A path's users are their positions.

import ./guard { Guard, all_hold, all_of, any_mentions }
import ./path { is_inside, paths_around }
import ./value { Record }

// For each path, the guards that look at it, and those that look at a field inside it.
pub type PathIndex { pub readonly users: Users, pub readonly inner_users: Users }

pub fn PathIndex.new(guards: [Guard]) -> PathIndex {
  claim result.is_index_of(guards)

  users = Users(guards)
  PathIndex { inner_users: users.moved_outward(), users }
}

// Whether one path that's looked at is inside another.
pub fn PathIndex.has_nesting(self) -> Bool {
  @inner_users.positions.any((path, _) => @users.has(path))
}

pub fn PathIndex.sort_users(edit self, key: fn(Size) -> Int) {
  for _, edit positions in @users.positions { positions.sort_by_int(at => key(at)) }
}

// Lets the caller reorder or drop each path's inner users.
pub fn PathIndex.edit_inner_users(edit self, change: fn(Str, edit List<Size>)) {
  for path, edit positions in @inner_users.positions { change(path, edit positions) }
}

// Half of an index, which is enough where nesting isn't followed.
pub type Users { positions: Map<Text, List<Size>> }

pub fn Users.new(guards: [Guard]) -> Users {
  claim result.are_users_in(guards)

  var users = Users { positions: Map() }
  for at, guard in guards {
    invariant every field: Text {
      every i: Size {
        users.of(field).has(i) == (i < at and guards[i].mentions(field))
      }
    }

    fields = guard.paths()
    for done, name in fields {
      invariant every field: Text {
        every i: Size {
          users.of(field).has(i)
            == ((i < at and guards[i].mentions(field)) or (i == at and fields[..done].has(field)))
        }
      }

      users.positions.get_or_insert(name, []).push(at)
    }
  }

  users
}

pub fn Users.of(self, path: Str) -> [Size] {
  if @positions.get(path) is some(positions) { positions } else { [] }
}

// Whether the path was given any users, even if they've since been dropped.
pub fn Users.has(self, path: Str) -> Bool { @positions.has(path) }

pub fn Users.is_empty(self) -> Bool { @positions.is_empty() }

// Lists each field's users under the paths around it.
fn Users.moved_outward(self) -> Users {
  claim every outer: Text {
    every at: Size {
      result.of(outer).has(at)
        == any field, positions in @positions { is_inside(field, outer) and positions.has(at) }
    }
  }

  var inner_users = Users { positions: Map() }
  for field, positions in @positions {
    invariant every outer: Text {
      every at: Size {
        inner_users.of(outer).has(at) == any name, each in @positions {
          not _rest.has(name) and is_inside(name, outer) and each.has(at)
        }
      }
    }

    inner_users.add_around(field, positions)
  }

  inner_users
}

fn Users.add_around(edit self, field: Str, added: [Size]) {
  claim every outer: Text {
    every at: Size {
      @of(outer).has(at)
        == ((old self).of(outer).has(at) or (is_inside(field, outer) and added.has(at)))
    }
  }

  around = paths_around(field)
  for done, path in around {
    invariant every outer: Text {
      every at: Size {
        @of(outer).has(at)
          == ((old self).of(outer).has(at) or (around[..done].has(outer) and added.has(at)))
      }
    }

    @positions.get_or_insert(path, []).extend(added)
  }
}

// Passes where the guards at these positions all do.
pub fn all_at(guards: [Guard], positions: [Size]) -> Guard {
  claim every at in positions { at < guards.size }
  claim every record: Record {
    result.holds_in(record) == every at in positions { guards[at].holds_in(record) }
  }

  claim every name: Text {
    if result.mentions(name) { any_mentions(guards, name) }
  }

  var parts = List<Guard>()
  for done, at in positions {
    invariant every name: Text {
      if any_mentions(parts, name) { any_mentions(guards, name) }
    }

    invariant every record: Record {
      all_hold(parts, record) == every each in positions[..done] { guards[each].holds_in(record) }
    }

    parts.push(guards[at])
  }

  all_of(parts)
}

pub spec fn PathIndex.is_index_of(self, guards: [Guard]) -> Bool {
  @users.are_users_in(guards) and every outer: Text {
    every at: Size {
      @inner_users.of(outer).has(at)
        == (at < guards.size
          and any field: Text { guards[at].mentions(field) and is_inside(field, outer) })
    }
  }
}

pub spec fn Users.are_users_in(self, guards: [Guard]) -> Bool {
  every field: Text {
    every at: Size {
      @of(field).has(at) == (at < guards.size and guards[at].mentions(field))
    }
  }
}
