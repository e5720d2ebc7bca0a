// A record's constraints, prepared so that many updates can be checked against them.

import ./assumptions { Assumptions }
import ./constraint { Constraint, meets }
import ./effort { Limits }
import ./guard { Guard, all_hold, all_of, sees_only_its_paths }
import ./index { PathIndex }
import ./plan {
  Plan, Risk, all_avoided, are_avoided, depend_on, has_no_misfit, has_sure_risk, plan_of,
}
import ./rewind { may_need }
import ./risks { is_built_on, risks_of_breaking, risks_of_misfit, sees_only_new_values }
import ./rooms {
  risks_of_no_room, room_in_all, rooms_for, rooms_in_doubt, show_only_real_misfits, stand_for,
}
import ./search { minimize_reads }
import ./translate { translate }
import ./update { Update, turns_only_what_fits }
import ./value { Record }

pub type Schema {
  pub readonly constraints: List<Constraint>,

  // Each constraint's guard.
  guards: List<Guard>,
  index: PathIndex,
  assumptions: Assumptions,
}
  claim @guards.size == @constraints.size
  claim every record: Record {
    every at, guard in @guards {
      guard.holds_in(record) == meets(record, @constraints[at].condition)
    }
  }
  claim every name: Text {
    every at, guard in @guards {
      if guard.mentions(name) { @constraints[at].condition.mentions(name) }
    }
  }
  claim @index.is_index_of(@guards)
  claim every record: Record {
    if all_hold(@guards, record) { @assumptions.hold_in(record) }
  }

pub fn Schema.new(take constraints: List<Constraint>) -> Schema {
  claim result.constraints == old constraints

  guards = constraints.map(constraint => translate(constraint.condition))
  Schema { constraints, index: PathIndex(guards), assumptions: Assumptions(guards), guards }
}

// The names of the constraints that a whole record breaks. It's valid if there are none.
pub fn Schema.broken_by(self, record: Record) -> List<Text> {
  claim result.is_empty() == @allows(record)
  claim every name: Text { result.has(name) == @has_broken(name, record) }

  var names = List<Text>()
  for constraint in @constraints {
    if not constraint.condition.holds(record) { names.push(constraint.name) }
  }

  names
}

// Works out what has to be read to validate an update, assuming that the stored record is valid.
pub fn Schema.plan(self, update: Update, limits: Limits = Limits {}) -> Plan {
  // On a valid record, the guard passes exactly when the update fits and leaves the record valid.
  claim every before: Record {
    if @allows(before) and not update.fits(before) { not result.guard.holds_in(before) }
  }

  claim every before: Record {
    every after: Record {
      if @allows(before) and update.turns(before, after) {
        result.guard.holds_in(before) == @allows(after)
      }
    }
  }

  // The risks, from which a rejection takes its reason, show only problems that the update has.
  claim every before: Record {
    if @allows(before) {
      result.guard.holds_in(before) == are_avoided(result.all_risks(), before)
    }
  }

  claim every before: Record {
    if @allows(before) { show_misfits(result.all_risks(), update, before) }
  }

  claim every before: Record {
    every after: Record {
      if @allows(before) and update.turns(before, after) {
        @is_broken_as_shown(result.all_risks(), before, after)
      }
    }
  }

  // A field is read only to see that a change fits, or for a constraint that names it and mentions
  // a changed field. If such a constraint names an object, that covers the way to each change in
  // it.
  claim every name in result.fields() {
    is_needed_to_fit(name, update) or @links_to_change(name, update)
  }

  // It reads no more fields than the update leaves open. So if it leaves none, it reads none.
  claim every names: List<Text> {
    if @leaves_open_only(names, update) { result.fields().size <= names.size }
  }

  // If the new values break a constraint by themselves, that's settled with no read.
  claim every before: Record {
    every after: Record {
      every constraint in @constraints {
        if @allows(before)
            and update.turns(before, after)
            and is_overwritten(constraint, update)
            and not meets(after, constraint.condition) {
          result.answer is :reject(_)
        }
      }
    }
  }

  touched = @touched_by(update)
  nearby = Assumptions(touched.map(at => @guards[at]), limits)
  risks = @risks_of(update, touched, nearby, limits)
  prove every before: Record {
    every after: Record {
      every at, constraint in @constraints {
        if @allows(before)
            and update.turns(before, after)
            and is_overwritten(constraint, update)
            and not meets(after, constraint.condition) {
          has_sure_risk(risks)
        }
      }
    }
  } by {
    prove sees_only_new_values(@guards[at], update)
    prove is_touched(@guards[at], update)
    prove touched.has(at)
  }

  rooms = rooms_in_doubt(rooms_for(update), nearby, limits)
  goal = goal_of(room_in_all(rooms), risks, update)
  guard = minimize_reads(goal, @assumptions, nearby, update.defaulted, limits)

  // Untouched constraints have no say in the goal, but can show that a change isn't to blame.
  steps = risks_of_no_room(update, rooms_in_doubt(rooms, @assumptions, limits))
  prove every before: Record {
    if @allows(before) {
      nearby.hold_in(before)
        and @assumptions.hold_in(before)
        and stand_for(rooms, update, before)
        and are_avoided(steps, before) == update.has_room_in(before)
        and guard.holds_in(before) == (update.has_room_in(before) and are_avoided(risks, before))
    }
  }

  prove every before: Record {
    update.fits(before) == (update.suits(before) and update.has_room_in(before))
  }

  prove every before: Record {
    every after: Record {
      if @allows(before) and update.turns(before, after) {
        update.has_room_in(before) and are_avoided(risks, before) == @allows(after)
      }
    }
  } by {
    turns_only_what_fits(update, before, after)
  }

  prove every name: Text {
    if goal.mentions(name) {
      is_needed_to_fit(name, update)
        or (not update.overwrites(name) and @links_to_change(name, update))
    }
  }

  prove every name: Text {
    if nearby.mentions(name) { @links_to_change(name, update) }
  }

  plan_of(guard, steps + risks)
}

// Passes where there's room and all the risks are avoided.
fn goal_of(room: Guard, risks: [Risk], update: Update) -> Guard {
  claim every record: Record {
    result.holds_in(record) == (room.holds_in(record) and are_avoided(risks, record))
  }

  claim if has_sure_risk(risks) { result.is_never() }
  claim every name: Text {
    if result.mentions(name) { room.mentions(name) or depend_on(risks, name) }
  }

  goal = all_of([room, all_avoided(risks)])
  if (update.outline.is_empty() and update.defaulted.is_empty()) or goal.is_never() { return goal }

  // Thousands of clauses can come down to the same test of an object, or of a default's field.
  all_of(Set.of(goal.clauses()).keys())
}

// The positions of the constraints that look at a changed path, or inside or around one, in order.
fn Schema.touched_by(self, update: Update) -> List<Size> {
  claim every at: Size {
    result.has(at) == (at < @guards.size and is_touched(@guards[at], update))
  }

  var touched = Set<Size>()
  for field, _ in update.changes {
    invariant every at: Size {
      touched.has(at) == any name, _ in update.changes {
        not _rest.has(name)
          and (@index.users.of(name).has(at) or @index.inner_users.of(name).has(at))
      }
    }

    touched.extend(@index.users.of(field))
    touched.extend(@index.inner_users.of(field))
  }

  spec so_far = touched
  parents = update.outline.parents()
  prove every path: Text { parents.has(path) == update.changes_inside(path) }
  for done, path in parents {
    invariant every at: Size {
      touched.has(at)
        == (so_far.has(at) or any each in parents[..done] { @index.users.of(each).has(at) })
    }

    touched.extend(@index.users.of(path))
  }

  touched.keys().sorted()
}

// Each way in which the update might be refused, if there's room for it.
fn Schema.risks_of(
  self,
  update: Update,
  touched: [Size],
  nearby: Assumptions,
  limits: Limits,
) -> List<Risk> {
  proved require every at in touched { at < @guards.size }

  claim every before: Record {
    if nearby.hold_in(before) and not update.suits(before) { not has_no_misfit(result, before) }
  }

  claim every before: Record {
    every after: Record {
      if all_hold(@guards, before) and nearby.hold_in(before) and update.turns(before, after) {
        are_avoided(result, before) == every at in touched { @guards[at].holds_in(after) }
      }
    }
  }

  claim every before: Record {
    if nearby.hold_in(before) { show_only_real_misfits(result, update, before) }
  }

  claim every before: Record {
    every after: Record {
      if all_hold(@guards, before) and nearby.hold_in(before) and update.turns(before, after) {
        @is_broken_as_shown(result, before, after)
      }
    }
  }

  claim every name: Text {
    if depend_on(result, name) {
      is_built_on(name, update) or any each in touched { may_need(@guards[each], update, name) }
    }
  }

  claim every before: Record {
    every after: Record {
      if all_hold(@guards, before) and nearby.hold_in(before) and update.turns(before, after) {
        every at in touched {
          if sees_only_new_values(@guards[at], update) and not @guards[at].holds_in(after) {
            has_sure_risk(result)
          }
        }
      }
    }
  }

  var risks = risks_of_misfit(update, nearby, limits)
  for at in touched {
    risks.append(risks_of_breaking(@constraints[at].name, @guards[at], update, nearby, limits))
  }

  risks
}

// Whether a record is valid.
pub spec fn Schema.allows(self, record: Record) -> Bool {
  every constraint in @constraints { meets(record, constraint.condition) }
}

pub spec fn Schema.has_broken(self, name: Str, record: Record) -> Bool {
  any constraint in @constraints {
    constraint.name == name and not meets(record, constraint.condition)
  }
}

// Each risk of breaking a constraint that's met before the update names one that's broken after it.
spec fn Schema.is_broken_as_shown(self, risks: [Risk], before: Record, after: Record) -> Bool {
  every risk in risks {
    if risk.problem is :broken(name) and not risk.guard.holds_in(before) {
      @has_broken(name, after)
    }
  }
}

// Some risk of a wrong kind is met if the update doesn't fit, and each that's met is real.
spec fn show_misfits(risks: [Risk], update: Update, record: Record) -> Bool {
  (update.fits(record) or not has_no_misfit(risks, record))
    and show_only_real_misfits(risks, update, record)
}

// Whether these names include each field whose old value could matter. Those are the ones that a
// change has to fit, and those that are linked to a change and aren't replaced by one.
spec fn Schema.leaves_open_only(self, names: [Text], update: Update) -> Bool {
  every name: Text {
    if is_needed_to_fit(name, update)
        or (not update.overwrites(name) and @links_to_change(name, update)) {
      names.has(name)
    }
  }
}

spec fn Schema.links_to_change(self, name: Str, update: Update) -> Bool {
  any constraint in @constraints {
    (any field: Text {
      constraint.condition.mentions(field) and update.opens_to(field, name)
    })
      and any field: Text {
        constraint.condition.mentions(field) and update.touches(field)
      }
  }
}

// Whether the update sets or clears each field of the constraint.
spec fn is_overwritten(constraint: Constraint, update: Update) -> Bool {
  every name: Text {
    if constraint.condition.mentions(name) { update.overwrites(name) }
  }
}

spec fn is_needed_to_fit(path: Str, update: Update) -> Bool {
  is_built_on(path, update) or update.creates(path)
}

spec fn is_touched(guard: Guard, update: Update) -> Bool {
  any field: Text { guard.mentions(field) and update.touches(field) }
}

proof fn untouched_is_unmoved(guard: Guard, update: Update, before: Record, after: Record) {
  about is_touched(guard, update), update.turns(before, after)

  claim if update.turns(before, after) and not is_touched(guard, update) {
    guard.holds_in(before) == guard.holds_in(after)
  }

  if update.turns(before, after) and not is_touched(guard, update) {
    sees_only_its_paths(guard, before, after)
  }
}
