// What follows from all that's known of one list's items, such as how many there can be. As in
// consequences.stet, a rule that's missing here can cost a read, but can't make a verdict wrong.

import big
import ./guard { Check, Guard, Test, all_of, any_of, is_so, not_negative }
import ./sum { Sum }
import ./update { items_in }
import ./value { Record, Value, are_distinct }

pub fn is_about_items(check: Check) -> Bool {
  check is :field(_, :contains(_) | :distinct | :items_of_kind(_) | :items_among(_), _)
}

// A guard that passes wherever all of the checks do.
pub fn consequence_for_items(known: [Check], field: Str) -> Guard {
  claim every record: Record {
    if every check in known { check.holds_in(record) } { result.holds_in(record) }
  }

  clues = clues_about(field, known)
  at_least = has_at_least(field, clues.fewest_items())
  candidates = clues.candidates() else return at_least
  all_of([at_least, clues.longest(field, candidates), clues.culprits(field, candidates)])
}

type Clues {
  required: Set<Value> = Set(),
  banned: Set<Value> = Set(),

  // Tests that every item passes, and tests that some item fails.
  passed: List<Test> = [],
  failed: List<Test> = [],
  is_distinct: Bool = false,
  has_repeats: Bool = false,
}

fn clues_about(field: Str, known: [Check]) -> Clues {
  claim every record: Record {
    if every check in known { check.holds_in(record) } { result.describe(items_in(record, field)) }
  }

  var clues = Clues {}
  for check in known {
    if check is :field(name, test, outcome) and name == field { clues.add(test, outcome) }
  }

  clues
}

fn Clues.add(edit self, test: Test, outcome: Bool) {
  claim every record: Record {
    every field: Text {
      if (old self).describe(items_in(record, field)) and test.holds_in(record, field) == outcome {
        @describe(items_in(record, field))
      }
    }
  }

  match test {
    :contains(item) => if outcome { @required.add(item) } else { @banned.add(item) }
    :distinct => if outcome { @is_distinct = true } else { @has_repeats = true }
    :items_of_kind(_) | :items_among(_) => if outcome {
      @passed.push(test)
    } else {
      @failed.push(test)
    }
    :present | :kind(_) | :equals(_) | :other_members(_, _) => {}
  }
}

// The failed tests that no required item fails.
fn Clues.unexplained(self) -> List<Test> {
  claim every test in result {
    @failed.has(test) and every item in @required { admits(test, item) }
  }

  required = @required.keys()
  @failed.filter(test => sifted(required, test, false).is_empty())
}

// Besides the required items, it may take one to fail a test, and one more to be a repeat.
fn Clues.fewest_items(self) -> Int {
  claim every record: Record {
    every field: Text {
      if @describe(items_in(record, field)) { items_in(record, field).size >= result }
    }
  }

  unexplained = @unexplained()
  count = @required.size + min(unexplained.size, 1) + if @has_repeats { 1 } else { 0 }
  prove every record: Record {
    every field: Text {
      if @describe(items_in(record, field)) { items_in(record, field).size >= count }
    }
  } by {
    items = items_in(record, field)
    if unexplained.first() is some(test)
        and items.first_where(item => not admits(test, item)) is some(stray) {
      has_room_for(@required.keys() + [stray], items)
    } else {
      has_room_for(@required.keys(), items)
    }
  }

  count
}

// A list is at least as long as some different values that it has, and longer if it has repeats.
proof fn has_room_for(values: [Value], items: [Value]) {
  require values.all_distinct(value => value), every value in values { items.has(value) }

  claim values.size <= items.size
  claim values.size < items.size or are_distinct(items)

  pigeonhole(values, value => value, items)
}

fn Clues.longest(self, field: Str, candidates: [Value]) -> Guard {
  claim every record: Record {
    if @describe(items_in(record, field)) and are_drawn_from(items_in(record, field), candidates) {
      result.holds_in(record)
    }
  }

  if not @is_distinct and not candidates.is_empty() { return Guard.constant(true) }
  prove every record: Record {
    if @describe(items_in(record, field)) and are_drawn_from(items_in(record, field), candidates) {
      items_in(record, field).size <= candidates.size
    }
  } by {
    if @is_distinct { has_room_for(items_in(record, field), candidates) }
  }

  has_at_most(field, candidates.size)
}

// A test that fails has to fail on one of the candidates.
fn Clues.culprits(self, field: Str, candidates: [Value]) -> Guard {
  claim every record: Record {
    if @describe(items_in(record, field)) and are_drawn_from(items_in(record, field), candidates) {
      result.holds_in(record)
    }
  }

  var guards = List<Guard>()
  for test in @unexplained() {
    invariant every record: Record {
      if @describe(items_in(record, field))
          and are_drawn_from(items_in(record, field), candidates) {
        every guard in guards { guard.holds_in(record) }
      }
    }

    guards.push(has_one_of(field, sifted(candidates, test, false)))
  }

  all_of(guards)
}

// The values that an item could be, if they can be listed.
fn Clues.candidates(self) -> List<Value>? {
  claim every item: Value {
    if result is some(values) and @allow(item) { values.has(item) }
  }

  var values = try @passed.filter_map(test => all_admitted_by(test)).first()
  for test in @passed { values = sifted(values, test, true) }
  Set.of(values).difference(@banned).keys()
}

fn all_admitted_by(test: Test) -> List<Value>? {
  claim every item: Value {
    if result is some(values) and admits(test, item) { values.has(item) }
  }

  match test {
    :items_among(values) => values
    :items_of_kind(:null) => [:null]
    :items_of_kind(:bool) => [:bool(false), :bool(true)]
    else => none
  }
}

// The items that pass a test, or that fail it.
fn sifted(items: [Value], test: Test, wanted: Bool) -> List<Value> {
  claim every item: Value {
    result.has(item) == (items.has(item) and admits(test, item) == wanted)
  }

  match test {
    :items_of_kind(kind) => items.filter(item => (item.kind() == kind) == wanted)
    :items_among(values) => {
      allowed = Set.of(values)
      items.filter(item => allowed.has(item) == wanted)
    }
    else => items.filter(_ => wanted)
  }
}

fn has_one_of(field: Str, items: [Value]) -> Guard {
  claim every record: Record {
    if any item in items { items_in(record, field).has(item) } { result.holds_in(record) }
  }

  any_of(items.map(item => is_so(field, :contains(item))))
}

fn has_at_least(field: Str, count: Int) -> Guard {
  claim every record: Record {
    if items_in(record, field).size >= count { result.holds_in(record) }
  }

  if count <= 0 { return Guard.constant(true) }
  not_negative(Sum.of_field(:list_length, field).plus(big.Integer.from_int(-count)))
}

pub fn has_at_most(field: Str, count: Size) -> Guard {
  claim every record: Record {
    if items_in(record, field).size <= count { result.holds_in(record) }
  }

  not_negative(Sum.of_field(:list_length, field).negated().plus(big.Integer.from_int(count)))
}

spec fn admits(test: Test, item: Value) -> Bool {
  match test {
    :items_of_kind(kind) => item.kind() == kind
    :items_among(values) => values.has(item)
    else => true
  }
}

spec fn are_drawn_from(items: [Value], values: [Value]) -> Bool {
  every item in items { values.has(item) }
}

spec fn Clues.allow(self, item: Value) -> Bool {
  not @banned.has(item) and every test in @passed { admits(test, item) }
}

spec fn Clues.describe(self, items: [Value]) -> Bool {
  (every item in @required { items.has(item) })
    and (every item in items { @allow(item) })
    and (every test in @failed {
      any item in items { not admits(test, item) }
    })
    and (if @is_distinct { are_distinct(items) })
    and if @has_repeats { not are_distinct(items) }
}
