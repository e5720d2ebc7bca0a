// What may be assumed of a valid record, and which of that bears on a guard.

import ./effort { Limits }
import ./guard { Guard, all_hold, any_mentions }
import ./index { PathIndex, all_at }
import ./nesting { is_flat }
import ./object { Object }
import ./path { is_inside_any, paths_around }
import ./pieces { is_wide, pieces_of }
import ./value { Record }

pub type Assumptions {
  pub readonly clauses: List<Guard>,
  distinct: Set<Guard>,
  clause_fields: List<List<Text>>,
  weights: List<Size>,

  // Of a path's users, those that look at the fewest other fields come first. Of its inner users,
  // the best witnesses come first, and the useless ones are left out, unless it's compared.
  pub readonly index: PathIndex,
  has_nesting: Bool,

  // The paths that a clause compares with an object.
  compared: Set<Text>,

  // The same assumptions with their wide clauses split, if they have any.
  pieces: Box<Assumptions>?,
}
  claim every record: Record {
    if @pieces is some(pieces) and all_hold(@clauses, record) { all_hold(pieces.clauses, record) }
  }

pub fn Assumptions.new(guards: [Guard], limits: Limits = Limits {}) -> Assumptions {
  claim every record: Record {
    if all_hold(guards, record) { result.hold_in(record) }
  }

  claim every name: Text {
    if result.mentions(name) { any_mentions(guards, name) }
  }

  var whole = indexed(guards)
  if whole.clauses.any(clause => is_wide(clause)) {
    pieces = pieces_of(whole.clauses, limits.clauses)
    if pieces.size > whole.clauses.size { whole.pieces = Box.of(indexed(pieces)) }
  }

  whole
}

// These tell what's known of a few fields without bringing in all their neighbors.
pub fn Assumptions.in_pieces(self) -> read Assumptions {
  claim every record: Record {
    if @hold_in(record) { result.hold_in(record) }
  }

  if @pieces is some(pieces) { pieces } else { self }
}

fn indexed(guards: [Guard]) -> Assumptions {
  claim every record: Record {
    if all_hold(guards, record) { result.hold_in(record) }
  }

  claim every name: Text {
    if result.mentions(name) { any_mentions(guards, name) }
  }

  var distinct = Set<Guard>()
  for guard in guards { distinct.extend(guard.clauses()) }

  clauses = distinct.keys()
  clause_fields = clauses.map(clause => clause.paths())
  compared = Set.of(clauses.flat_map(clause => clause.compared_paths().keys()))
  var index = PathIndex(clauses)
  index.sort_users(at => clause_fields[at].size)
  if not index.inner_users.is_empty() {
    witnesses = clauses.map(clause => as_witness(clause))
    index.edit_inner_users((path, edit positions) => {
      if not compared.has(path) { positions.retain(at => witnesses[at] is not :useless) }
      positions.sort_by(at => (Int(witnesses[at]), clause_fields[at].size, at))
      positions.dedup()
    })
  }

  has_nesting = index.has_nesting()
  weights = clauses.map(clause => clause.weight())
  Assumptions {
    clauses,
    distinct,
    clause_fields,
    weights,
    index,
    has_nesting,
    compared,
    pieces: none,
  }
}

// How much a clause can show about the objects around its fields, from most to least.
type Witness = strong | weak | useless

// A clause shows most if its fields can't all be absent, and nothing if it has one, which can be.
fn as_witness(clause: Guard) -> Witness {
  if not clause.passes(Record()) { return :strong }
  if clause.paths().size > 1 { :weak } else { :useless }
}

pub fn Assumptions.size(self) -> Size { @clauses.size }

pub fn Assumptions.has_clause_on(self, path: Str) -> Bool { @index.users.has(path) }

// Whether a clause names this path along with another.
pub fn Assumptions.has_link_from(self, path: Str) -> Bool {
  @index.users.of(path).size > @only_about(path).size
}

// Whether a clause inside this path could tell of it, or a comparison around it could.
pub fn Assumptions.can_tell_by_nesting(self, path: Str) -> Bool {
  not @index.inner_users.of(path).is_empty() or is_inside_any(path, @compared)
}

pub fn Assumptions.has_all_of(self, guard: Guard) -> Bool {
  guard.clauses().all(clause => @distinct.has(clause))
}

// What's assumed of each of the fields by itself, and of the paths inside and around it, up to a
// number of clauses for each.
pub fn Assumptions.about_each(self, fields: [Text], max_clauses: Size) -> Guard {
  claim every record: Record {
    if @hold_in(record) { result.holds_in(record) }
  }

  var chosen = List<Size>()
  for field in fields { chosen.extend(@only_about(field).first_items(max_clauses)) }
  all_at(@clauses, chosen + @inside_and_around(fields, max_clauses))
}

// The positions of the first clauses that look inside each field, or at just a path around it. Each
// of an object's thousands of fields may ask for the latter, so `max_clauses` bounds their weight
// too. For the same reason, an object that's named along with one of its members doesn't bring in
// the others, unless it's compared.
fn Assumptions.inside_and_around(self, fields: [Text], max_clauses: Size) -> List<Size> {
  var chosen = Set<Size>()
  entered = Set.of(fields.flat_map(field => paths_around(field)))
  for field in fields {
    if not entered.has(field) or @compared.has(field) {
      chosen.extend(@index.inner_users.of(field).first_items(max_clauses))
    }

    for outer in paths_around(field) {
      for at in @only_about(outer).first_items(max_clauses) {
        if @weights[at] <= max_clauses and not allows_any_object(@clauses[at]) { chosen.add(at) }
      }
    }
  }

  chosen.keys()
}

// Such a clause about one path says nothing of the paths inside it.
fn allows_any_object(clause: Guard) -> Bool {
  match clause {
    :all(parts) => parts.all(part => allows_any_object(part))
    :any(parts) => parts.any(part => allows_any_object(part))
    :check(:field(_, test, wanted)) =>
      not test.needs_whole() and test.accepts(:object(Object.empty())) == wanted
    :check(_) => false
  }
}

// What's assumed of these fields that looks at no others, among the first clauses of each.
pub fn Assumptions.confined_to(self, fields: [Text], max_clauses: Size) -> Guard {
  claim every record: Record {
    if @hold_in(record) { result.holds_in(record) }
  }

  all_at(@clauses, @only_among(fields, max_clauses))
}

// The same, along with the first clauses inside and around them.
pub fn Assumptions.confined_with_nesting(self, fields: [Text], max_clauses: Size) -> Guard {
  claim every record: Record {
    if @hold_in(record) { result.holds_in(record) }
  }

  all_at(@clauses, @only_among(fields, max_clauses) + @inside_and_around(fields, max_clauses))
}

// The positions of those of each field's first clauses that look only at these fields.
fn Assumptions.only_among(self, fields: [Text], max_clauses: Size) -> List<Size> {
  allowed = Set.of(fields)
  var nearest = Set<Size>()
  for field in fields {
    nearest.extend(@index.users.of(field).first_items(max_clauses))
  }

  nearest.keys().filter(at => @clause_fields[at].all(field => allowed.has(field)))
}

// The clauses that link these fields to each other or to busier ones, such as a status that many
// hang on, and what's assumed of those busier ones alone. A field with over `max_clauses` clauses
// is skipped, and so is a clause with over that many fields.
pub fn Assumptions.linked_to(self, fields: [Text], max_clauses: Size) -> Guard {
  claim every record: Record {
    if @hold_in(record) { result.holds_in(record) }
  }

  own = Set.of(fields)
  var chosen = Set<Size>(), named = Set<Text>()
  for field in fields {
    users = @index.users.of(field)
    if users.size > max_clauses { continue }
    for at in users {
      others = @clause_fields[at]
      if 1 < others.size <= max_clauses
          and others.all(other => own.has(other) or @index.users.of(other).size > users.size) {
        chosen.add(at)
        named.extend(others)
      }
    }
  }

  for field in named.difference(own) { chosen.extend(@only_about(field).first_items(max_clauses)) }
  all_at(@clauses, chosen.keys())
}

// The positions of the clauses that look at this field and no other.
pub fn Assumptions.only_about(self, field: Str) -> [Size] {
  positions = @index.users.of(field)
  positions[..positions.partition_point(at => @clause_fields[at].size == 1)]
}

// Whether any path that the goal or a clause names is inside another of those.
pub fn Assumptions.has_nesting_with(self, goal: Guard) -> Bool {
  if @has_nesting { return true }
  if @index.inner_users.is_empty() and is_flat(goal) { return false }
  named = Set.of(goal.paths())
  named.any(path => {
    @index.inner_users.has(path)
      or paths_around(path).any(outer => named.has(outer) or @index.users.has(outer))
  })
}

pub spec fn Assumptions.hold_in(self, record: Record) -> Bool { all_hold(@clauses, record) }

pub spec fn Assumptions.mentions(self, field: Str) -> Bool { any_mentions(@clauses, field) }
