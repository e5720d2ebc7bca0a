// Whether there's room for an update: each step on the way to a change is absent or is an object.

import ./assumptions { Assumptions }
import ./effort { Limits }
import ./guard { Guard, all_of, is_not_so, is_so }
import ./path { is_inside, paths_around }
import ./plan { Risk, are_avoided }
import ./shrink { pruned }
import ./update { Update, has_room_inside }
import ./value { Record }

// A path that a change steps into, and a guard that passes on a valid record if it can.
pub data Room { path: Text, guard: Guard }

pub fn rooms_for(update: Update) -> List<Room> {
  claim every record: Record { stand_for(result, update, record) }
  claim stay_on_the_way(result, update)

  update.list_created().map(path => {
    Room { path, guard: :any([is_not_so(path, :present), is_so(path, :kind(:object))]) }
  })
}

// Simplifies each room's guard, and leaves out those that always pass.
pub fn rooms_in_doubt(rooms: [Room], assumptions: Assumptions, limits: Limits) -> List<Room> {
  claim every update: Update {
    every record: Record {
      if assumptions.hold_in(record) and stand_for(rooms, update, record) {
        stand_for(result, update, record)
      }
    }
  }

  claim every update: Update {
    if stay_on_the_way(rooms, update) { stay_on_the_way(result, update) }
  }

  simpler = rooms.map(room => room.simplified(assumptions, limits))
  simpler.filter(room => not room.guard.is_always())
}

fn Room.simplified(self, assumptions: Assumptions, limits: Limits) -> Room {
  claim result.path == @path
  claim every record: Record {
    if assumptions.hold_in(record) { result.guard.holds_in(record) == @guard.holds_in(record) }
  }

  claim every name: Text {
    if result.guard.mentions(name) { @guard.mentions(name) }
  }

  known = assumptions.about_each([@path], limits.clauses)
  Room { path: @path, guard: pruned(@guard, known, limits.steps) }
}

pub fn room_in_all(rooms: [Room]) -> Guard {
  claim every update: Update {
    every record: Record {
      if stand_for(rooms, update, record) { result.holds_in(record) == update.has_room_in(record) }
    }
  }

  claim every update: Update {
    every name: Text {
      if stay_on_the_way(rooms, update) and result.mentions(name) { update.creates(name) }
    }
  }

  all_of(rooms.map(room => room.guard))
}

// A room is a risk for each change that steps into it.
pub fn risks_of_no_room(update: Update, rooms: [Room]) -> List<Risk> {
  claim every risk in result { risk.problem is :wrong_kind(_) }
  claim every record: Record {
    if stand_for(rooms, update, record) {
      are_avoided(result, record) == update.has_room_in(record)
        and show_only_real_misfits(result, update, record)
    }
  }

  if rooms.is_empty() { return [] }
  guards = Map.of(rooms, room => (room.path, room.guard))
  prove every path, guard in guards {
    any room in rooms { room.path == path and room.guard == guard }
  }

  prove every room in rooms { guards.has(room.path) }
  var risks = List<Risk>()
  for field, change in update.changes {
    invariant every risk in risks {
      risk.problem is :wrong_kind(name)
        and update.changes.get(name) is some(each)
        and any path, guard in guards { each.creates(name, path) and risk.guard == guard }
    }

    invariant every name, each in update.changes {
      every path, guard in guards {
        if not _rest.has(name) and each.creates(name, path) {
          any risk in risks { risk.guard == guard }
        }
      }
    }

    if change is not :clear { risks.append(risks_on_the_way(field, guards)) }
  }

  risks
}

fn risks_on_the_way(field: Str, guards: Map<Text, Guard>) -> List<Risk> {
  claim every risk in result {
    risk.problem is :wrong_kind(name)
      and name == field
      and any path, guard in guards { is_inside(field, path) and risk.guard == guard }
  }

  claim every path, guard in guards {
    if is_inside(field, path) {
      any risk in result { risk.guard == guard }
    }
  }

  paths_around(field)
    .filter_map(path => Risk { problem: :wrong_kind(field), guard: try guards.get(path) })
}

// Whether the rooms tell just which of the update's steps are blocked in this record.
pub spec fn stand_for(rooms: [Room], update: Update, record: Record) -> Bool {
  (every room in rooms {
    update.creates(room.path) and room.guard.holds_in(record) == has_room_inside(record, room.path)
  })
    and every path: Text {
      if update.creates(path) and not has_room_inside(record, path) {
        any room in rooms { room.path == path }
      }
    }
}

pub spec fn stay_on_the_way(rooms: [Room], update: Update) -> Bool {
  every name: Text {
    every room in rooms {
      if room.guard.mentions(name) { update.creates(name) }
    }
  }
}

pub spec fn show_only_real_misfits(risks: [Risk], update: Update, record: Record) -> Bool {
  every risk in risks {
    if risk.problem is :wrong_kind(field) and not risk.guard.holds_in(record) {
      update.changes.get(field) is some(change) and not change.fits(record, field)
    }
  }
}
