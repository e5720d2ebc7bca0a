// Conditions on a stored record, in a form that's simple for storage to test and for this package
// to reason about.

import big
import json { Json }
import ./object { Object }
import ./path { is_inside, is_inside_any, parent_of }
import ./sum { Sum, is_negative }
import ./value {
  Kind, Record, Value, are_among, are_distinct, has_no_repeats, has_other_members, has_same_text,
  are_same_text, held_at, look_alike, value_at,
}
import ./wording

// An empty :all always passes, and an empty :any never does.
pub type Guard = all(List<Guard>) | any(List<Guard>) | check(Check)

// In :field and :same_text, the Bool is the answer that's wanted.
pub type Check = field(Text, Test, Bool) | same_text(Text, Text, Bool) | not_negative(Sum)

// Four of these look at a list's items. A field that's absent or isn't a list has no items.
// :other_members leaves out the members with some names, and compares the rest with an object. A
// field that's absent or isn't an object has no members.
pub type Test =
  | present
  | kind(Kind)
  | equals(Value)
  | contains(Value)
  | distinct
  | items_of_kind(Kind)
  | items_among(List<Value>)
  | other_members(List<Text>, Object)

pub Guard is Json

pub Guard is Shown {
  fn text(self) -> Text { wording.guard_text(self) }
}

pub fn Guard.passes(self, record: Record) -> Bool {
  claim result == @holds_in(record)

  // An append to a list that can't have repeats searches it once for each new item.
  var searches = Map<Text, Int>(), item_sets = Map<Text, Set<Value>>()
  @count_searches(edit searches)
  for field, count in searches {
    if count >= searches_worth_a_set and value_at(record, field) is some(:list(items)) {
      item_sets[field] = Set.of(items)
    }
  }

  @passes_given(record, item_sets)
}

// Making a Set of a list takes about as long as searching the list this many times.
const searches_worth_a_set = 32

fn Guard.count_searches(self, edit searches: Map<Text, Int>) {
  match self {
    :all(parts) | :any(parts) => for part in parts { part.count_searches(edit searches) }
    :check(:field(field, :contains(_), _)) => searches.increment(field)
    :check(_) => {}
  }
}

// `item_sets` has the items of some of the record's lists.
fn Guard.passes_given(self, record: Record, item_sets: Map<Text, Set<Value>>) -> Bool {
  proved require every field, items in item_sets {
    every item: Value {
      items.has(item) == Test.contains(item).holds_in(record, field)
    }
  }

  claim result == @holds_in(record)

  match self {
    :all(parts) => parts.all(part => part.passes_given(record, item_sets))
    :any(parts) => parts.any(part => part.passes_given(record, item_sets))
    :check(:field(field, :contains(item), wanted)) if item_sets.get(field) is some(items) =>
      items.has(item) == wanted
    :check(check) => check.passes(record)
  }
}

pub fn Check.passes(self, record: Record) -> Bool {
  claim result == @holds_in(record)

  match self {
    :field(field, test, wanted) => wanted == test.accepts_field(value_at(record, field))
    :same_text(first, second, wanted) => wanted == are_same_text(record, first, second)
    :not_negative(sum) => not is_negative(sum.total(record))
  }
}

internal fn Test.accepts_field(self, held: read Value?) -> Bool {
  if held is some(value) { @accepts(value) } else { @accepts_absence() }
}

pub fn Test.accepts(self, value: Value) -> Bool {
  claim result == @holds_of(value)

  if value is :list(items) { return @accepts_list(items) }
  match self {
    :present => true
    :kind(kind) => value.kind() == kind
    :equals(other) => value == other
    :contains(_) => false
    :distinct | :items_of_kind(_) | :items_among(_) => true
    :other_members(names, others) => if value is :object(object) {
      object.equals_without(names, others)
    } else {
      @accepts_absence()
    }
  }
}

// Tests a list by its items, which needn't be copied into a Value.
internal fn Test.accepts_list(self, items: [Value]) -> Bool {
  claim result == @holds_of(:list(items))

  match self {
    :present => true
    :kind(kind) => kind == :list
    :equals(other) => other is :list(others) and items == others
    :contains(item) => items.has(item)
    :distinct => has_no_repeats(items)
    :items_of_kind(kind) => items.all(item => item.kind() == kind)
    :items_among(values) => are_among(items, values)
    :other_members(_, _) => @accepts_absence()
  }
}

pub fn Test.accepts_absence(self) -> Bool {
  match self {
    :present | :kind(_) | :equals(_) | :contains(_) => false
    :distinct | :items_of_kind(_) | :items_among(_) => true
    :other_members(_, others) => others.members.is_empty()
  }
}

// Whether the test can tell one object from another.
pub fn Test.needs_whole(self) -> Bool { self is :equals(:object(_)) | :other_members(_, _) }

internal fn Guard.constant(passes: Bool) -> Guard {
  claim every record: Record { result.holds_in(record) == passes }
  claim every name: Text { not result.mentions(name) }
  claim result.is_always() or result.is_never()

  if passes { :all([]) } else { :any([]) }
}

pub fn Guard.is_always(self) -> Bool { self is :all(parts) and parts.is_empty() }

pub fn Guard.is_never(self) -> Bool { self is :any(parts) and parts.is_empty() }

pub fn is_so(field: Str, take test: Test) -> Guard { :check(:field(field, test, true)) }

pub fn is_not_so(field: Str, take test: Test) -> Guard { :check(:field(field, test, false)) }

pub fn not_negative(take sum: Sum) -> Guard {
  claim every record: Record { result.holds_in(record) == ((old sum).value_in(record) >= 0) }
  claim every name: Text {
    if result.mentions(name) { (old sum).mentions(name) }
  }

  if sum.terms.is_empty() {
    Guard.constant(not is_negative(sum.constant))
  } else {
    :check(:not_negative(sum))
  }
}

pub fn is_zero(sum: Sum) -> Guard {
  claim every record: Record { result.holds_in(record) == (sum.value_in(record) == 0) }
  claim every name: Text {
    if result.mentions(name) { sum.mentions(name) }
  }

  all_of([not_negative(sum), not_negative(sum.negated())])
}

// Like :all, but it folds constants away and flattens what's nested.
pub fn all_of(take parts: List<Guard>) -> Guard {
  claim every record: Record { result.holds_in(record) == all_hold(old parts, record) }
  claim if any part in old parts { part.is_never() } { result.is_never() }
  claim every name: Text {
    if result.mentions(name) { any_mentions(old parts, name) }
  }

  var kept = List<Guard>()
  for part in take parts {
    if part.is_never() { return part }
    match take part {
      :all(inner) => kept.append(inner)
      other => kept.push(other)
    }
  }

  if kept.size == 1 { kept.remove(0) } else { :all(kept) }
}

pub fn any_of(take parts: List<Guard>) -> Guard {
  claim every record: Record {
    result.holds_in(record) == any part in old parts { part.holds_in(record) }
  }

  claim every name: Text {
    if result.mentions(name) { any_mentions(old parts, name) }
  }

  var kept = List<Guard>()
  for part in take parts {
    if part.is_always() { return part }
    match take part {
      :any(inner) => kept.append(inner)
      other => kept.push(other)
    }
  }

  if kept.size == 1 { kept.remove(0) } else { :any(kept) }
}

internal fn Guard.negated(self) -> Guard {
  claim every record: Record { result.holds_in(record) != @holds_in(record) }
  claim every name: Text {
    if result.mentions(name) { @mentions(name) }
  }

  match self {
    :all(parts) => :any(parts.map(part => part.negated()))
    :any(parts) => :all(parts.map(part => part.negated()))
    :check(check) => :check(check.negated())
  }
}

internal fn Check.negated(self) -> Check {
  claim every record: Record { result.holds_in(record) != @holds_in(record) }
  claim every name: Text {
    if result.mentions(name) { @mentions(name) }
  }

  match self {
    :field(field, test, wanted) => :field(field, test, not wanted)
    :same_text(first, second, wanted) => :same_text(first, second, not wanted)
    :not_negative(sum) => :not_negative(sum.negated().plus(big.Integer.from_int(-1)))
  }
}

// Roughly how much work it takes to copy or compare the guard.
internal fn Guard.weight(self) -> Size {
  match self {
    :all(parts) | :any(parts) => parts.sum(part => part.weight())
    :check(check) => check.weight()
  }
}

internal fn Check.weight(self) -> Size {
  match self {
    :field(_, :equals(value) | :contains(value), _) => weight_of(value)
    :field(_, :items_among(values), _) => weight_of_list(values)
    :field(_, :other_members(names, others), _) =>
      names.sum(name => 1 + name.size / bytes_per_step) + weight_of_object(others)
    :field(_, _, _) | :same_text(_, _, _) => 1
    :not_negative(sum) => max(sum.terms.size, 1) + weight_of_digits(sum.constant)
  }
}

// A small check takes about this much memory.
const bytes_per_step = 64

fn weight_of(value: Value) -> Size {
  match value {
    :null | :bool(_) => 1
    :number(n) => 1 + weight_of_digits(n)
    :text(text) => 1 + text.size / bytes_per_step
    :list(items) => weight_of_list(items)
    :object(object) => weight_of_object(object)
  }
}

fn weight_of_object(object: Object) -> Size {
  1 + object.members.sum(member => member.name.size / bytes_per_step + weight_of(member.value))
}

fn weight_of_list(items: [Value]) -> Size { 1 + items.sum(item => weight_of(item)) }

fn weight_of_digits(n: big.Integer) -> Size { n.magnitude.bit_length() / 8 / bytes_per_step }

// The fields that it takes to test the guard, in order of their names. Those are all that it looks
// at, but for any inside one that it needs whole.
pub fn Guard.fields(self) -> List<Text> {
  claim every field: Text { result.has(field) == @needs(field) }
  claim result.all_distinct(field => field)

  compared = @compared_paths()
  if compared.is_empty() { return @paths() }
  @paths().filter(path => not is_inside_any(path, compared))
}

// Those of `fields()` that the guard compares with an object. If any other field holds an object,
// its members make no difference.
pub fn Guard.whole_fields(self) -> List<Text> {
  claim every field: Text { result.has(field) == (@needs(field) and @compares(field)) }

  compared = @compared_paths()
  compared.keys().sorted().filter(path => not is_inside_any(path, compared))
}

// Whether the other guard needs each field that this one does, and whole if this one does.
internal fn Guard.reads_within(self, other: Guard) -> Bool {
  claim result == every name: Text {
    if @needs(name) {
      other.needs(name) and (other.compares(name) or not @compares(name))
    }
  }

  (fields, whole) = (Set.of(other.fields()), Set.of(other.whole_fields()))
  @fields().all(field => fields.has(field)) and @whole_fields().all(field => whole.has(field))
}

internal fn Guard.compared_paths(self) -> Set<Text> {
  claim every path: Text { result.has(path) == @compares(path) }

  var found = Set<Text>()
  @add_compared(edit found)
  found
}

fn Guard.add_compared(self, edit found: Set<Text>) {
  claim every path: Text {
    found.has(path) == ((old found).has(path) or @compares(path))
  }

  match self {
    :all(parts) | :any(parts) => for part in parts { part.add_compared(edit found) }
    :check(:field(field, test, _)) if test.needs_whole() => found.add(field)
    :check(_) => {}
  }
}

// Every path that the guard names, in order.
internal fn Guard.paths(self) -> List<Text> {
  claim every field: Text { result.has(field) == @mentions(field) }
  claim result.all_distinct(field => field)

  var found = Set<Text>()
  @add_paths(edit found)
  found.keys().sorted()
}

fn Guard.add_paths(self, edit found: Set<Text>) {
  claim every field: Text {
    found.has(field) == ((old found).has(field) or @mentions(field))
  }

  match self {
    :all(parts) | :any(parts) => for part in parts { part.add_paths(edit found) }
    :check(:field(field, _, _)) => found.add(field)
    :check(:same_text(first, second, _)) => {
      found.add(first)
      found.add(second)
    }
    :check(:not_negative(sum)) => for term in sum.terms { found.add(term.field) }
  }
}

// The parts that all have to pass for this guard to.
internal fn Guard.clauses(self) -> List<Guard> {
  claim every record: Record { @holds_in(record) == all_hold(result, record) }
  claim every name: Text {
    if any_mentions(result, name) { @mentions(name) }
  }

  if self is :all(parts) { parts.flat_map(part => part.clauses()) } else { [self] }
}

internal fn Guard.checks(self) -> List<Check> {
  match self {
    :all(parts) | :any(parts) => parts.flat_map(part => part.checks())
    :check(check) => [check]
  }
}

// What a guard means.
pub spec fn Guard.holds_in(self, record: Record) -> Bool {
  match self {
    :all(parts) => every part in parts { part.holds_in(record) }
    :any(parts) => any part in parts { part.holds_in(record) }
    :check(check) => check.holds_in(record)
  }
}

pub spec fn all_hold(guards: [Guard], record: Record) -> Bool {
  every guard in guards { guard.holds_in(record) }
}

pub spec fn Check.holds_in(self, record: Record) -> Bool {
  match self {
    :field(field, test, wanted) => wanted == test.holds_in(record, field)
    :same_text(first, second, wanted) => wanted == has_same_text(record, first, second)
    :not_negative(sum) => sum.value_in(record) >= 0
  }
}

pub spec fn Test.holds_in(self, record: Record, field: Str) -> Bool {
  if held_at(record, field) is some(value) { @holds_of(value) } else { @accepts_absence() }
}

pub spec fn Test.holds_of(self, value: Value) -> Bool {
  match self {
    :present => true
    :kind(kind) => value.kind() == kind
    :equals(other) => value == other
    :contains(item) => value is :list(items) and items.has(item)
    :distinct => if value is :list(items) { are_distinct(items) }
    :items_of_kind(kind) => if value is :list(items) {
      every item in items { item.kind() == kind }
    }
    :items_among(values) => if value is :list(items) {
      every item in items { values.has(item) }
    }
    :other_members(names, others) => has_other_members(value, names, others)
  }
}

pub spec fn Guard.mentions(self, field: Str) -> Bool {
  match self {
    :all(parts) | :any(parts) => any part in parts { part.mentions(field) }
    :check(check) => check.mentions(field)
  }
}

pub spec fn Check.mentions(self, field: Str) -> Bool {
  match self {
    :field(name, _, _) => name == field
    :same_text(first, second, _) => first == field or second == field
    :not_negative(sum) => sum.mentions(field)
  }
}

// Whether the guard compares the field with an object.
pub spec fn Guard.compares(self, field: Str) -> Bool {
  claim if result { @mentions(field) }

  match self {
    :all(parts) | :any(parts) => any part in parts { part.compares(field) }
    :check(check) => check is :field(name, test, _) and name == field and test.needs_whole()
  }
}

pub spec fn Guard.compares_around(self, field: Str) -> Bool {
  any outer: Text { @compares(outer) and is_inside(field, outer) }
}

pub spec fn Guard.needs(self, field: Str) -> Bool {
  @mentions(field) and not @compares_around(field)
}

// Whether two records are the same to a check of this field.
pub spec fn Guard.sees_same(self, field: Str, one: Record, other: Record) -> Bool {
  if @compares(field) {
    held_at(one, field) == held_at(other, field)
  } else {
    look_alike(one, other, field)
  }
}

pub spec fn any_mentions(guards: [Guard], field: Str) -> Bool {
  any guard in guards { guard.mentions(field) }
}

// A guard can't tell apart two records that agree on its fields.
pub proof fn sees_only_its_fields(guard: Guard, one: Record, other: Record) {
  require every field: Text {
    if guard.needs(field) { guard.sees_same(field, one, other) }
  }

  claim guard.holds_in(one) == guard.holds_in(other)

  prove every path: Text {
    if guard.mentions(path) { guard.sees_same(path, one, other) }
  } by {
    same_in_whole_fields(guard, one, other, path)
  }

  sees_only_its_paths(guard, one, other)
}

proof fn same_in_whole_fields(guard: Guard, one: Record, other: Record, path: Str) {
  decreases path.size
  require every field: Text {
    if guard.needs(field) { guard.sees_same(field, one, other) }
  }

  claim if guard.compares(path) or guard.compares_around(path) {
    held_at(one, path) == held_at(other, path)
  }

  if parent_of(path) is some(parent) { same_in_whole_fields(guard, one, other, parent) }
}

pub proof fn sees_only_its_paths(guard: Guard, one: Record, other: Record) {
  require every path: Text {
    if guard.mentions(path) { guard.sees_same(path, one, other) }
  }

  claim guard.holds_in(one) == guard.holds_in(other)

  match guard {
    :all(parts) | :any(parts) => prove every part in parts {
      part.holds_in(one) == part.holds_in(other)
    } by {
      sees_only_its_paths(part, one, other)
    }
    :check(:not_negative(sum)) => prove every term in sum.terms {
      term.value_in(one) == term.value_in(other)
    }
    :check(_) => {}
  }
}
