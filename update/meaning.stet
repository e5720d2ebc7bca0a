// What an update means, for the claims. None of this runs.

part of update

pub spec fn Change.builds_on_stored(self) -> Bool { self is :increment(_) | :append(_) }

// Whether the field is set or cleared, or is inside one that's changed other than by a default.
pub spec fn Update.overwrites(self, field: Str) -> Bool {
  @changes.get(field) is some(:set(_) | :clear) or (@changes_around(field) and not @may_fill(field))
}

// Whether the field is given a default, and the path is that field or is inside it.
pub spec fn Update.defaults_over(self, field: Str, path: Str) -> Bool {
  @changes.get(field) is some(:default(_)) and is_within(path, field)
}

pub spec fn Update.may_fill(self, path: Str) -> Bool {
  any field, _ in @changes { @defaults_over(field, path) }
}

// Whether the path is a changed one, or is inside or around one.
pub spec fn Update.touches(self, path: Str) -> Bool {
  @leads_to_change(path) or @changes_around(path)
}

// Whether the path is the field itself, is inside it and on the way to a change, or is around it
// and is given a default.
pub spec fn Update.opens_to(self, field: Str, path: Str) -> Bool {
  path == field
    or (is_inside(path, field) and @leads_to_change(path))
    or @defaults_over(path, field)
}

pub spec fn Update.suits(self, record: Record) -> Bool {
  every field, change in @changes { change.suits(record, field) }
}

pub spec fn Update.has_room_in(self, record: Record) -> Bool {
  every path: Text {
    if @creates(path) { has_room_inside(record, path) }
  }
}

pub spec fn Update.fits(self, record: Record) -> Bool {
  every field, change in @changes { change.fits(record, field) }
}

pub spec fn Change.fits(self, record: Record, field: Str) -> Bool {
  @suits(record, field) and every path: Text {
    if @creates(field, path) { has_room_inside(record, path) }
  }
}

// Whether the change fits what its own field holds.
pub spec fn Change.suits(self, record: Record, field: Str) -> Bool {
  match self {
    :set(_) | :clear | :default(_) => true
    :increment(_) => held_at(record, field) is none or has_kind(record, field, :number)
    :append(_) => held_at(record, field) is none or has_kind(record, field, :list)
  }
}

pub spec fn has_room_inside(record: Record, path: Str) -> Bool {
  held_at(record, path) is none or has_kind(record, path, :object)
}

// Whether this change to a field needs an object at the path, and makes one if it's absent.
pub spec fn Change.creates(self, field: Str, path: Str) -> Bool {
  self is not :clear and is_inside(field, path)
}

pub spec fn Update.creates(self, path: Str) -> Bool {
  any field, change in @changes { change.creates(field, path) }
}

pub spec fn Update.changes_inside(self, path: Str) -> Bool {
  any field, _ in @changes { is_inside(field, path) }
}

pub spec fn Update.leads_to_change(self, path: Str) -> Bool {
  @changes.has(path) or @changes_inside(path)
}

pub spec fn Update.changes_around(self, path: Str) -> Bool {
  any field, _ in @changes { is_inside(path, field) }
}

// Whether a member of the object at this path is changed, or is on the way to a change.
pub spec fn Update.enters(self, path: Str, name: Str) -> Bool {
  any child: Text {
    parent_of(child) == path and last_step(child) == name and @leads_to_change(child)
  }
}

// What an update means: it fits the record `before`, and leaves the record `after`.
pub spec fn Update.turns(self, before: Record, after: Record) -> Bool {
  every path: Text { @turns_at(path, before, after) }
}

pub spec fn Update.turns_at(self, path: Str, before: Record, after: Record) -> Bool {
  if @changes.get(path) is some(change) {
    return change.suits(before, path) and change.turns(path, before, after)
  }

  (was, now) = (held_at(before, path), held_at(after, path))
  if not @changes_inside(path) { return now == was or @changes_around(path) }
  (if @creates(path) { has_room_inside(before, path) })
    and (if @creates(path) or is_object(was) { is_object(now) } else { now == was })
    and every name: Text {
      @enters(path, name) or member_of(now, name) == member_of(was, name)
    }
}

pub spec fn Change.turns(self, field: Str, before: Record, after: Record) -> Bool {
  match self {
    :set(value) => held_at(after, field) == value
    :clear => held_at(after, field) is none
    :increment(step) => held_at(after, field) is some(:number(n))
      and n.value() == measure_in(:number, before, field) + step
    :append(added) =>
      held_at(after, field) is some(:list(items)) and items == items_in(before, field) + added
    :default(value) => held_at(after, field) == (held_at(before, field) else value)
  }
}

pub spec fn items_in(record: Record, field: Str) -> [Value] {
  if held_at(record, field) is some(:list(items)) { items } else { [] }
}

pub proof fn turns_only_what_fits(update: Update, before: Record, after: Record) {
  claim if update.turns(before, after) { update.fits(before) }
}

pub proof fn has_children(update: Update, path: Str) {
  about update.changes_inside(path)

  claim update.changes_inside(path) == not update.outline.children_of(path).is_empty()

  prove every field, _ in update.changes {
    if is_inside(field, path) {
      update.outline.children_of(path).has(step_toward(path, field))
    }
  }

  if update.outline.children_of(path).first() is some(child) { prove is_inside(child, path) }
}

pub proof fn other_members_stay(
  update: Update,
  path: Str,
  names: [Text],
  others: Object,
  before: Record,
  after: Record,
) {
  require update.turns(before, after), update.changes_inside(path)
  require every child in update.outline.children_of(path) { names.has(last_step(child)) }

  claim has_other_members(held_at(before, path), names, others)
    == has_other_members(held_at(after, path), names, others)

  prove every name: Text { names.has(name) or not update.enters(path, name) }
}
