// Partial updates, and what they do to a record.

import json { Json }
import ./depth { depth_limit, is_shallow, is_too_deep }
import ./object { Object }
import ./path {
  Outline, first_step, is_inside, is_within, last_step, one_path_to_a_member, outer_paths_nest,
  parent_of, paths_around, step_toward,
}
import ./value {
  Record, Value, has_kind, has_other_members, held_at, is_object, measure_in, member_of,
  only_objects_hold_fields, same_inside,
}

// An increment treats an absent field as 0, and an append treats one as an empty list. Neither fits
// a field that holds any other kind of value, including :null. A default sets a field that's
// absent, and leaves any other as it is. Every change but a clear creates the absent objects on its
// way, and doesn't fit if a step holds anything else.
pub type Change = set(Value) | clear | increment(Int) | append(List<Value>) | default(Value)

pub Change is Json

// A field that has no change stays as it is.
pub type Update {
  pub readonly changes: Map<Text, Change>,
  internal readonly outline: Outline,

  // The fields that are given a default.
  internal readonly defaulted: Set<Text>,

  // For each object that a change would create if it were absent, the first such change's field.
  creators: Map<Text, Text>,
}
  claim not has_overlap(@changes)
  claim are_shallow(@changes)
  claim every field: Text {
    @defaulted.has(field) == (@changes.get(field) is some(:default(_)))
  }
  claim every parent: Text {
    every child: Text {
      @outline.children_of(parent).has(child)
        == (parent_of(child) == parent and any field, _ in @changes { is_within(field, child) })
    }
  }
  claim every parent: Text { @outline.children_of(parent).all_distinct(child => child) }
  claim every path: Text {
    @creators.has(path) == any field, change in @changes { change.creates(field, path) }
  }

// In JSON, an update is an object with a member for each change.
pub Update is Json

pub Update is StandIn {
  fn stand_in(self) -> Map<Text, Change> { @changes }

  rejection = "can't change both a path and one inside it, nor go more than 100 deep"

  fn from_stand_in(take changes: Map<Text, Change>) -> Update? {
    update_of(changes) catch _ { none }
  }
}

// An update names a field twice, so one of the changes would be lost.
pub data RepeatedField { field: Text }

pub RepeatedField is Shown {
  fn text(self) -> LogLine { "the update changes {@field} twice" }
}

// An update names a path and one inside it, so the result would depend on their order.
pub data OverlappingFields { outer: Text, inner: Text }

pub OverlappingFields is Shown {
  fn text(self) -> LogLine {
    "the update changes both {@outer} and {@inner}, which is inside it"
  }
}

// A change's path and value are too deep together, so its record might not be read back.
pub data TooDeep { field: Text }

pub TooDeep is Shown {
  fn text(self) -> LogLine { "the change to {@field} is more than {depth_limit} deep" }
}

// A change met a value of another kind, in its field or on the way to it.
pub data WrongKind { field: Text }

pub WrongKind is Shown {
  fn text(self) -> LogLine { "{@field} holds the wrong kind of value for its change" }
}

pub fn Update.new(take pairs: List<(Text, Change)>) -> Update
    fails RepeatedField | OverlappingFields | TooDeep {
  // It has each change that was given, a clear included, and no other.
  claim succeeds
    == ((old pairs).all_distinct(pair => pair.0) and every one in old pairs {
      is_shallow(one.0, one.1) and every other in old pairs { not is_inside(one.0, other.0) }
    })

  claim if succeeds {
    every pair in old pairs { result.changes.get(pair.0) == pair.1 }
  }

  claim if succeeds {
    every field, _ in result.changes {
      any pair in old pairs { pair.0 == field }
    }
  }

  var changes = Map<Text, Change>()
  for (field, change) in take pairs {
    if changes.has(field) { fail RepeatedField { field } }
    changes[field] = change
  }

  update_of(changes)
}

// Like `json.decode<Update>`, but it says which paths overlap or are too deep. A json.Error can't,
// since its reason never quotes the input.
pub fn Update.from_json(source: [u8]) -> Update fails json.Error | OverlappingFields | TooDeep {
  update_of(json.decode<Map<Text, Change>>(source))
}

fn update_of(take changes: Map<Text, Change>) -> Update fails OverlappingFields | TooDeep {
  claim fails == (has_overlap(old changes) or not are_shallow(old changes))
  claim if succeeds { identical(result.changes, old changes) }

  // This comes first, since the rest takes time as the square of a path's length.
  refuse_too_deep(changes)
  var creators = Map<Text, Text>()
  for inner, change in changes {
    invariant every path: Text {
      creators.has(path)
        == any field, each in changes { not _rest.has(field) and each.creates(field, path) }
    }

    around = paths_around(inner)
    if around.first_where(path => changes.has(path)) is some(outer) {
      fail OverlappingFields { outer, inner }
    }

    if change is not :clear {
      for path in around { _ = creators.get_or_insert(path, inner) }
    }
  }

  Update { outline: Outline(changes.keys()), defaulted: defaulted_in(changes), creators, changes }
}

fn refuse_too_deep(changes: Map<Text, Change>) fails TooDeep {
  claim succeeds == are_shallow(changes)

  for field, change in changes {
    if is_too_deep(field, change) { fail TooDeep { field } }
  }
}

fn defaulted_in(changes: Map<Text, Change>) -> Set<Text> {
  claim every field: Text {
    result.has(field) == (changes.get(field) is some(:default(_)))
  }

  var defaulted = Set<Text>()
  for field, change in changes {
    if change is :default(_) { defaulted.add(field) }
  }

  defaulted
}

// Returns the record as it is after the update. This checks no constraints.
pub fn Update.apply(self, take record: Record) -> Record fails WrongKind {
  claim succeeds == @fits(old record)
  claim if succeeds { @turns(old record, result) }

  // No path reaches a member whose name has a dot, so `turns` leaves these out.
  claim if succeeds {
    every name: Text {
      if parent_of(name) is not none { result.get(name) == (old record).get(name) }
    }
  }

  spec before = record
  outermost = @outermost_paths()
  after = @applied_among(outermost, record)
  prove every path: Text { @turns_at(path, before, after) } by {
    root = first_step(path)
    if outermost.has(root) {
      prove has_members(before, outermost, before) and has_members(after, outermost, after)
    } else {
      // A path under any other member keeps its value, since that member does.
      prove held_at(before, root) == held_at(after, root)
    }
  }

  after
}

// The record's own members that are changed, or have a change inside them.
fn Update.outermost_paths(self) -> List<Text> {
  claim every path: Text {
    result.has(path) == (parent_of(path) is none and @leads_to_change(path))
  }

  claim result.all_distinct(path => path)

  var paths = Set.of(@changes.keys())
  paths.extend(@outline.parents())
  paths.keys().filter(path => parent_of(path) is none)
}

// Updates some members of one object, or of the record itself, which are given by their paths.
fn Update.applied_among(self, paths: [Text], take members: Record) -> Record fails WrongKind {
  proved require paths.all_distinct(path => last_step(path))
  proved require every path in paths { @leads_to_change(path) }

  claim every before: Record {
    if fails and has_members(before, paths, old members) { not @fits(before) }
  }

  claim every before: Record {
    every after: Record {
      if succeeds
          and has_members(before, paths, old members)
          and has_members(after, paths, result) {
        every path in paths { @turns_within(path, before, after) }
      }
    }
  }

  claim every name: Text {
    if succeeds and every path in paths { last_step(path) != name } {
      result.get(name) == (old members).get(name)
    }
  }

  for done, path in paths {
    invariant every name: Text {
      if every each in paths[..done] { last_step(each) != name } {
        members.get(name) == (old members).get(name)
      }
    }

    invariant every before: Record {
      every after: Record {
        every each in paths[..done] {
          if held_at(before, each) == (old members).get(last_step(each))
              and held_at(after, each) == members.get(last_step(each)) {
            @turns_within(each, before, after)
          }
        }
      }
    }

    name = last_step(path)
    match @applied_at(path, members.get(name)) {
      some(value) => members[name] = value
      none => members.swap_remove(name)
    }
  }

  members
}

// What a path holds after the update, given what it held before.
fn Update.applied_at(self, path: Str, stored: read Value?) -> Value? fails WrongKind {
  proved require @leads_to_change(path)

  claim every before: Record {
    if fails and held_at(before, path) == stored { not @fits(before) }
  }

  claim every before: Record {
    every after: Record {
      if succeeds and held_at(before, path) == stored and held_at(after, path) == result {
        @turns_within(path, before, after)
      }
    }
  }

  if @changes.get(path) is some(change) { return change.applied_to(path, stored) }
  members = match (stored, @creators.get(path)) {
    (some(:object(object)), _) => object.to_map()
    (none, some(_)) => Record()
    (some(_), some(field)) => fail WrongKind { field }
    (_, none) => {
      prove every before: Record {
        every after: Record {
          if held_at(before, path) == stored and held_at(after, path) == stored {
            @turns_within(path, before, after)
          }
        }
      } by {
        nothing_to_clear(self, path, before, after)
      }

      return stored
    }
  }

  spec old_members = members
  children = @outline.children_of(path)
  proof siblings_differ(children, path)

  // allow(may-not-terminate): it walks down the outline.
  updated = @applied_among(children, members)
  spec new_members = updated
  object = Object(updated)
  prove every before: Record {
    every after: Record {
      if held_at(before, path) == stored and held_at(after, path) == Value.object(object) {
        @turns_within(path, before, after)
      }
    }
  } by {
    prove has_members(before, children, old_members) and has_members(after, children, new_members)
    turns_through_children(self, path, before, after)
  }

  :object(object)
}

fn Change.applied_to(self, field: Str, stored: read Value?) -> Value? fails WrongKind {
  claim every before: Record {
    if held_at(before, field) == stored { succeeds == @suits(before, field) }
  }

  claim every before: Record {
    every after: Record {
      if succeeds and held_at(before, field) == stored and held_at(after, field) == result {
        @turns(field, before, after)
      }
    }
  }

  match (self, stored) {
    (:set(value), _) => value
    (:clear, _) => none
    (:increment(step), none) => Value.of_int(step)
    (:increment(step), some(:number(n))) => :number(n.add_int(step))
    (:append(added), none) => :list(added)
    (:append(added), some(:list(items))) => :list(copy items + added)
    (:default(value), none) => value
    (:default(_), some(held)) => held
    else => fail WrongKind { field }
  }
}

// Whether the field's new state is known without its old one.
internal fn Update.replaces(self, field: Str) -> Bool {
  claim result == @overwrites(field)

  proof one_change_over(self, field)
  if @changes.get(field) is some(change) { return change is :set(_) | :clear }
  paths_around(field).any(outer => @changes.has(outer) and not @defaulted.has(outer))
}

// The field that's given a default, if the path is that field or is inside it.
internal fn Update.default_over(self, path: Str) -> Text? {
  claim every field: Text { (result == field) == @defaults_over(field, path) }

  proof one_change_over(self, path)
  if @defaulted.is_empty() { return none }
  if @defaulted.has(path) { return path }
  try paths_around(path).first_where(outer => @defaulted.has(outer))
}

// What a set puts at this path, whether it's the set's own or one inside it, or what a default does
// if its field is absent.
internal fn Update.value_given(self, path: Str) -> read Value? {
  decreases path.size
  claim @overwrites(path) or @may_fill(path) or result is none
  claim every before: Record {
    every after: Record {
      if @turns(before, after) and @overwrites(path) { held_at(after, path) == result }
    }
  }

  claim every before: Record {
    every after: Record {
      every field: Text {
        if @turns(before, after) and @defaults_over(field, path) {
          held_at(after, path)
            == if held_at(before, field) is none { result } else { held_at(before, path) }
        }
      }
    }
  }

  if @changes.get(path) is some(change) {
    return if change is :set(value) | :default(value) { value } else { none }
  }

  // allow(deep-input): it's as deep as a constraint's path, which no client chooses.
  :object(object) = try @value_given(try parent_of(path)) else return none
  object.get(last_step(path))
}

// Whether the path is sure to hold an object afterward, because of a change inside it.
internal fn Update.makes_object(self, path: Str) -> Bool {
  claim result == @creates(path)

  @creators.has(path)
}

internal fn Update.objects_made(self) -> List<Text> {
  claim every path: Text { result.has(path) == @creates(path) }

  @creators.keys()
}

spec fn has_overlap(changes: Map<Text, Change>) -> Bool {
  any inner, _ in changes {
    any outer, _ in changes { is_inside(inner, outer) }
  }
}

spec fn are_shallow(changes: Map<Text, Change>) -> Bool {
  every field, change in changes { is_shallow(field, change) }
}

pub spec fn Change.builds_on_stored(self) -> Bool { self is :increment(_) | :append(_) }

// Whether the field is set or cleared, or is inside one that's changed other than by a default.
pub spec fn Update.overwrites(self, field: Str) -> Bool {
  @changes.get(field) is some(:set(_) | :clear) or (@changes_around(field) and not @may_fill(field))
}

// Whether the field is given a default, and the path is that field or is inside it.
pub spec fn Update.defaults_over(self, field: Str, path: Str) -> Bool {
  @changes.get(field) is some(:default(_)) and is_within(path, field)
}

pub spec fn Update.may_fill(self, path: Str) -> Bool {
  any field, _ in @changes { @defaults_over(field, path) }
}

// Whether the path is a changed one, or is inside or around one.
pub spec fn Update.touches(self, path: Str) -> Bool {
  @leads_to_change(path) or @changes_around(path)
}

// Whether the path is the field itself, is inside it and on the way to a change, or is around it
// and is given a default.
pub spec fn Update.opens_to(self, field: Str, path: Str) -> Bool {
  path == field
    or (is_inside(path, field) and @leads_to_change(path))
    or @defaults_over(path, field)
}

pub spec fn Update.suits(self, record: Record) -> Bool {
  every field, change in @changes { change.suits(record, field) }
}

pub spec fn Update.has_room_in(self, record: Record) -> Bool {
  every path: Text {
    if @creates(path) { has_room_inside(record, path) }
  }
}

pub spec fn Update.fits(self, record: Record) -> Bool {
  every field, change in @changes { change.fits(record, field) }
}

pub spec fn Change.fits(self, record: Record, field: Str) -> Bool {
  @suits(record, field) and every path: Text {
    if @creates(field, path) { has_room_inside(record, path) }
  }
}

// Whether the change fits what its own field holds.
pub spec fn Change.suits(self, record: Record, field: Str) -> Bool {
  match self {
    :set(_) | :clear | :default(_) => true
    :increment(_) => held_at(record, field) is none or has_kind(record, field, :number)
    :append(_) => held_at(record, field) is none or has_kind(record, field, :list)
  }
}

pub spec fn has_room_inside(record: Record, path: Str) -> Bool {
  held_at(record, path) is none or has_kind(record, path, :object)
}

// Whether this change to a field needs an object at the path, and makes one if it's absent.
pub spec fn Change.creates(self, field: Str, path: Str) -> Bool {
  self is not :clear and is_inside(field, path)
}

pub spec fn Update.creates(self, path: Str) -> Bool {
  any field, change in @changes { change.creates(field, path) }
}

pub spec fn Update.changes_inside(self, path: Str) -> Bool {
  any field, _ in @changes { is_inside(field, path) }
}

pub spec fn Update.leads_to_change(self, path: Str) -> Bool {
  @changes.has(path) or @changes_inside(path)
}

pub spec fn Update.changes_around(self, path: Str) -> Bool {
  any field, _ in @changes { is_inside(path, field) }
}

// Whether a member of the object at this path is changed, or is on the way to a change.
pub spec fn Update.enters(self, path: Str, name: Str) -> Bool {
  any child: Text {
    parent_of(child) == path and last_step(child) == name and @leads_to_change(child)
  }
}

// What an update means: it fits the record `before`, and leaves the record `after`.
pub spec fn Update.turns(self, before: Record, after: Record) -> Bool {
  every path: Text { @turns_at(path, before, after) }
}

pub spec fn Update.turns_at(self, path: Str, before: Record, after: Record) -> Bool {
  if @changes.get(path) is some(change) {
    return change.suits(before, path) and change.turns(path, before, after)
  }

  (was, now) = (held_at(before, path), held_at(after, path))
  if not @changes_inside(path) { return now == was or @changes_around(path) }
  (if @creates(path) { has_room_inside(before, path) })
    and (if @creates(path) or is_object(was) { is_object(now) } else { now == was })
    and every name: Text {
      @enters(path, name) or member_of(now, name) == member_of(was, name)
    }
}

pub spec fn Change.turns(self, field: Str, before: Record, after: Record) -> Bool {
  match self {
    :set(value) => held_at(after, field) == value
    :clear => held_at(after, field) is none
    :increment(step) => held_at(after, field) is some(:number(n))
      and n.value() == measure_in(:number, before, field) + step
    :append(added) =>
      held_at(after, field) is some(:list(items)) and items == items_in(before, field) + added
    :default(value) => held_at(after, field) == (held_at(before, field) else value)
  }
}

pub spec fn items_in(record: Record, field: Str) -> [Value] {
  if held_at(record, field) is some(:list(items)) { items } else { [] }
}

spec fn Update.turns_within(self, outer: Str, before: Record, after: Record) -> Bool {
  every path: Text {
    if is_within(path, outer) { @turns_at(path, before, after) }
  }
}

// Whether the record has what these members say at each of the paths.
spec fn has_members(record: Record, paths: [Text], members: Record) -> Bool {
  every path in paths { held_at(record, path) == members.get(last_step(path)) }
}

pub proof fn turns_only_what_fits(update: Update, before: Record, after: Record) {
  claim if update.turns(before, after) { update.fits(before) }
}

proof fn one_change_over(update: Update, path: Str) {
  claim every one, _ in update.changes {
    every other, _ in update.changes {
      if is_within(path, one) and is_within(path, other) { one == other }
    }
  }

  prove every one, _ in update.changes {
    every other, _ in update.changes {
      if is_within(path, one) and is_within(path, other) { one == other }
    }
  } by {
    outer_paths_nest(path, one, other)
  }
}

pub proof fn has_children(update: Update, path: Str) {
  about update.changes_inside(path)

  claim update.changes_inside(path) == not update.outline.children_of(path).is_empty()

  prove every field, _ in update.changes {
    if is_inside(field, path) {
      update.outline.children_of(path).has(step_toward(path, field))
    }
  }

  if update.outline.children_of(path).first() is some(child) { prove is_inside(child, path) }
}

pub proof fn other_members_stay(
  update: Update,
  path: Str,
  names: [Text],
  others: Object,
  before: Record,
  after: Record,
) {
  require update.turns(before, after), update.changes_inside(path)
  require every child in update.outline.children_of(path) { names.has(last_step(child)) }

  claim has_other_members(held_at(before, path), names, others)
    == has_other_members(held_at(after, path), names, others)

  prove every name: Text { names.has(name) or not update.enters(path, name) }
}

proof fn siblings_differ(paths: [Text], parent: Str) {
  require paths.all_distinct(path => path), every path in paths { parent_of(path) == parent }

  claim paths.all_distinct(path => last_step(path))
}

proof fn untouched_stays(update: Update, outer: Str, before: Record, after: Record) {
  claim if not update.leads_to_change(outer) and held_at(before, outer) == held_at(after, outer) {
    update.turns_within(outer, before, after)
  }
}

proof fn turns_through_children(update: Update, outer: Str, before: Record, after: Record) {
  require update.changes_inside(outer), is_object(held_at(after, outer))
  require is_object(held_at(before, outer))
    or (update.creates(outer) and held_at(before, outer) is none)
  require every child in update.outline.children_of(outer) {
    update.turns_within(child, before, after)
  }

  require every name: Text {
    if every child in update.outline.children_of(outer) { last_step(child) != name } {
      member_of(held_at(after, outer), name) == member_of(held_at(before, outer), name)
    }
  }

  claim update.turns_within(outer, before, after)

  prove update.turns_at(outer, before, after)
  prove every path: Text {
    if is_inside(path, outer) { update.turns_at(path, before, after) }
  } by {
    child = step_toward(outer, path)
    if not update.outline.children_of(outer).has(child) {
      prove every other in update.outline.children_of(outer) {
        last_step(other) != last_step(child)
      } by {
        one_path_to_a_member(other, child)
      }

      untouched_stays(update, child, before, after)
    }
  }
}

proof fn nothing_to_clear(update: Update, outer: Str, before: Record, after: Record) {
  require update.changes_inside(outer), not update.creates(outer)
  require not is_object(held_at(before, outer)), held_at(after, outer) == held_at(before, outer)

  claim update.turns_within(outer, before, after)

  prove every path: Text {
    if is_inside(path, outer) { update.turns_at(path, before, after) }
  } by {
    only_objects_hold_fields(before, path, outer)
  }
}
