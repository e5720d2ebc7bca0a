// Applies an update to a record.

part of update

// Returns the record as it is after the update. This checks no constraints.
pub fn Update.apply(self, take record: Record) -> Record fails WrongKind {
  claim succeeds == @fits(old record)
  claim if succeeds { @turns(old record, result) }

  // No path reaches a member whose name has a dot, so `turns` leaves these out.
  claim if succeeds {
    every name: Text {
      if parent_of(name) is not none { result.get(name) == (old record).get(name) }
    }
  }

  spec before = record
  outermost = @outermost_paths()
  after = @applied_among(outermost, record)
  prove every path: Text { @turns_at(path, before, after) } by {
    root = first_step(path)
    if outermost.has(root) {
      prove has_members(before, outermost, before) and has_members(after, outermost, after)
    } else {
      // A path under any other member keeps its value, since that member does.
      prove held_at(before, root) == held_at(after, root)
    }
  }

  after
}

// The record's own members that are changed, or have a change inside them.
fn Update.outermost_paths(self) -> List<Text> {
  claim every path: Text {
    result.has(path) == (parent_of(path) is none and @leads_to_change(path))
  }

  claim result.all_distinct(path => path)

  var paths = Set.of(@changes.keys())
  paths.extend(@outline.parents())
  paths.keys().filter(path => parent_of(path) is none)
}

// Updates some members of one object, or of the record itself, which are given by their paths.
fn Update.applied_among(self, paths: [Text], take members: Record) -> Record fails WrongKind {
  proved require paths.all_distinct(path => last_step(path))
  proved require every path in paths { @leads_to_change(path) }

  claim every before: Record {
    if fails and has_members(before, paths, old members) { not @fits(before) }
  }

  claim every before: Record {
    every after: Record {
      if succeeds
          and has_members(before, paths, old members)
          and has_members(after, paths, result) {
        every path in paths { @turns_within(path, before, after) }
      }
    }
  }

  claim every name: Text {
    if succeeds and every path in paths { last_step(path) != name } {
      result.get(name) == (old members).get(name)
    }
  }

  for done, path in paths {
    invariant every name: Text {
      if every each in paths[..done] { last_step(each) != name } {
        members.get(name) == (old members).get(name)
      }
    }

    invariant every before: Record {
      every after: Record {
        every each in paths[..done] {
          if held_at(before, each) == (old members).get(last_step(each))
              and held_at(after, each) == members.get(last_step(each)) {
            @turns_within(each, before, after)
          }
        }
      }
    }

    name = last_step(path)
    match @applied_at(path, members.get(name)) {
      some(value) => members[name] = value
      none => members.swap_remove(name)
    }
  }

  members
}

// What a path holds after the update, given what it held before.
fn Update.applied_at(self, path: Str, stored: read Value?) -> Value? fails WrongKind {
  proved require @leads_to_change(path)

  claim every before: Record {
    if fails and held_at(before, path) == stored { not @fits(before) }
  }

  claim every before: Record {
    every after: Record {
      if succeeds and held_at(before, path) == stored and held_at(after, path) == result {
        @turns_within(path, before, after)
      }
    }
  }

  if @changes.get(path) is some(change) { return change.applied_to(path, stored) }
  members = match (stored, @creators.get(path)) {
    (some(:object(object)), _) => object.to_map()
    (none, some(_)) => Record()
    (some(_), some(field)) => fail WrongKind { field }
    (_, none) => {
      prove every before: Record {
        every after: Record {
          if held_at(before, path) == stored and held_at(after, path) == stored {
            @turns_within(path, before, after)
          }
        }
      } by {
        nothing_to_clear(self, path, before, after)
      }

      return stored
    }
  }

  spec old_members = members
  children = @outline.children_of(path)
  proof siblings_differ(children, path)

  // allow(may-not-terminate): it walks down the outline.
  updated = @applied_among(children, members)
  spec new_members = updated
  object = Object(updated)
  prove every before: Record {
    every after: Record {
      if held_at(before, path) == stored and held_at(after, path) == Value.object(object) {
        @turns_within(path, before, after)
      }
    }
  } by {
    prove has_members(before, children, old_members) and has_members(after, children, new_members)
    turns_through_children(self, path, before, after)
  }

  :object(object)
}

fn Change.applied_to(self, field: Str, stored: read Value?) -> Value? fails WrongKind {
  claim every before: Record {
    if held_at(before, field) == stored { succeeds == @suits(before, field) }
  }

  claim every before: Record {
    every after: Record {
      if succeeds and held_at(before, field) == stored and held_at(after, field) == result {
        @turns(field, before, after)
      }
    }
  }

  match (self, stored) {
    (:set(value), _) => value
    (:clear, _) => none
    (:increment(step), none) => Value.of_int(step)
    (:increment(step), some(:number(n))) => :number(n.add_int(step))
    (:append(added), none) => :list(added)
    (:append(added), some(:list(items))) => :list(copy items + added)
    (:default(value), none) => value
    (:default(_), some(held)) => held
    else => fail WrongKind { field }
  }
}

spec fn Update.turns_within(self, outer: Str, before: Record, after: Record) -> Bool {
  every path: Text {
    if is_within(path, outer) { @turns_at(path, before, after) }
  }
}

// Whether the record has what these members say at each of the paths.
spec fn has_members(record: Record, paths: [Text], members: Record) -> Bool {
  every path in paths { held_at(record, path) == members.get(last_step(path)) }
}

proof fn siblings_differ(paths: [Text], parent: Str) {
  require paths.all_distinct(path => path), every path in paths { parent_of(path) == parent }

  claim paths.all_distinct(path => last_step(path))
}

proof fn untouched_stays(update: Update, outer: Str, before: Record, after: Record) {
  claim if not update.leads_to_change(outer) and held_at(before, outer) == held_at(after, outer) {
    update.turns_within(outer, before, after)
  }
}

proof fn turns_through_children(update: Update, outer: Str, before: Record, after: Record) {
  require update.changes_inside(outer), is_object(held_at(after, outer))
  require is_object(held_at(before, outer))
    or (update.creates(outer) and held_at(before, outer) is none)
  require every child in update.outline.children_of(outer) {
    update.turns_within(child, before, after)
  }

  require every name: Text {
    if every child in update.outline.children_of(outer) { last_step(child) != name } {
      member_of(held_at(after, outer), name) == member_of(held_at(before, outer), name)
    }
  }

  claim update.turns_within(outer, before, after)

  prove update.turns_at(outer, before, after)
  prove every path: Text {
    if is_inside(path, outer) { update.turns_at(path, before, after) }
  } by {
    child = step_toward(outer, path)
    if not update.outline.children_of(outer).has(child) {
      prove every other in update.outline.children_of(outer) {
        last_step(other) != last_step(child)
      } by {
        one_path_to_a_member(other, child)
      }

      untouched_stays(update, child, before, after)
    }
  }
}

proof fn nothing_to_clear(update: Update, outer: Str, before: Record, after: Record) {
  require update.changes_inside(outer), not update.creates(outer)
  require not is_object(held_at(before, outer)), held_at(after, outer) == held_at(before, outer)

  claim update.turns_within(outer, before, after)

  prove every path: Text {
    if is_inside(path, outer) { update.turns_at(path, before, after) }
  } by {
    only_objects_hold_fields(before, path, outer)
  }
}
