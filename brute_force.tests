// Finds out which fields an update needs read, by trying every record of a small world.

import json
import random
import ./patchcheck { Change, Condition, Object, Record, Schema, Update, Value }
import ./test/shorthand { schema_of }
import ./value { value_at }
import ./worlds { pick }

// A world has to have a record for each case that its tests can tell apart and its domains allow.
// Otherwise trying its records shows too little to be needed.
pub data World {
  // The values of each field, where none means that it's absent.
  values: Map<Text, List<Value?>>,

  // These are in every schema. Rules are made of the tests, and updates of the changes.
  domains: List<Condition>,
  tests: List<Condition>,
  changes: Map<Text, List<Change>>,

  // The paths inside those fields that could be read.
  inner_paths: List<Text> = [],
}

// The same world, where each value that can be set can also be given as a default.
pub fn World.with_defaults(take self) -> World {
  for _, edit changes in @changes {
    changes.append(changes.filter_map(change => if change is :set(value) {
      Change.default(value)
    } else {
      none
    }))
  }

  self
}

fn World.records(self) -> List<Record> {
  var records: List<Record> = [Record()]
  for field, values in @values {
    records = records.flat_map(record => values.map(value => with_field(record, field, value)))
  }

  records
}

pub fn with_field(take record: Record, field: Str, take value: Value?) -> Record {
  if value is some(present) { record[field] = present }
  record
}

fn World.some_rule(self, edit rng: random.Rng) -> Condition {
  (first, second) = (pick(edit rng, @tests), pick(edit rng, @tests))
  match rng.below(8) {
    0..=2 => first
    3 => :negate(first)
    4 => :any([first, second])
    else => :implies(first, second)
  }
}

// The spec assumes a valid stored record, so some record has to meet the rules.
fn World.some_rules(self, edit rng: random.Rng, records: [Record]) -> List<Condition> {
  loop {
    rules = List.filled_by(1 + rng.below(3), _ => @some_rule(edit rng))
    if records.any(record => rules.all(rule => rule.holds(record))) { return rules }
  }
}

fn World.some_update(self, edit rng: random.Rng) -> Update {
  var order = @changes.keys()
  loop {
    rng.shuffle(edit order)
    pairs = order[..1 + rng.below(2)].map(field => (field, pick(edit rng, @changes[field])))
    return Update(pairs) catch _ { continue }
  }
}

fn is_allowed(schema: Schema, update: Update, record: Record) -> Bool {
  after = update.apply(record) catch _ { return false }
  schema.broken_by(after).is_empty()
}

// What's seen of a field. An object's members only show if it's read whole.
fn seen_at(record: Record, field: Str, whole: [Text]) -> Value? {
  value = try value_at(record, field)
  if value is :object(_) and not whole.has(field) { :object(Object.empty()) } else { value }
}

// The sets of fields on which no two valid records agree while their verdicts differ.
fn sufficient_sets(
  schema: Schema,
  update: Update,
  fields: [Text],
  records: [Record],
  whole: [Text],
) -> List<List<Text>> {
  valid = records.filter(record => schema.broken_by(record).is_empty())
  verdicts = valid.map(record => is_allowed(schema, update, record))
  var sets = List<List<Text>>()
  for bits in 0..(1 << fields.size) {
    chosen = fields.filter(field => (bits >> (fields.find(field) else 0)) & 1 == 1)
    var seen = Map<List<Value?>, Bool>(), suffices = true
    for at, record in valid {
      view: List<Value?> = chosen.map(field => seen_at(record, field, whole))
      if seen.get_or_insert(view, verdicts[at]) != verdicts[at] {
        suffices = false
        break
      }
    }

    if suffices { sets.push(chosen) }
  }

  sets
}

// Whether one of the sets is as small as the fields that are read, and has just some of the
// defaults' fields among those.
fn could_spare_a_default(reads: [Text], sets: [List<Text>], update: Update) -> Bool {
  asked = reads.filter(field => update.changes.get(field) is some(:default(_)))
  sets.any(set => {
    own = set.filter(field => update.changes.get(field) is some(:default(_)))
    set.size <= reads.size and own.size < asked.size and own.all(field => asked.has(field))
  })
}

// Draws some schemas and updates, and describes each plan that doesn't read the fewest fields.
// Where the update alone decides, that's none. A default's own field has to be the last resort.
pub fn World.misses(self, seed: u64, count: Size) -> List<Text> {
  var rng = random.new(seed), misses = List<Text>()
  records = @records()
  fields = (@values.keys() + @inner_paths).sorted()
  for _ in 0..count {
    rules = @some_rules(edit rng, records)
    update = @some_update(edit rng)
    schema = schema_of(@domains + rules)

    // As one constraint, all the rules are touched, so any field may be chosen. As several, an
    // untouched one can only strike fields off.
    plans = [schema_of([:all(@domains + rules)]).plan(update), schema.plan(update)]
    (joined, apart) = (copy plans[0].fields(), copy plans[1].fields())
    sets = sufficient_sets(schema, update, fields, records, plans[0].whole_fields())
    is_smallest = sets.has(joined) and sets.all(set => set.size >= joined.size)
    sets_apart = if plans[1].whole_fields() == plans[0].whole_fields() {
      copy sets
    } else {
      sufficient_sets(schema, update, fields, records, plans[1].whole_fields())
    }

    is_minimal = sets_apart.filter(set => set.all(field => apart.has(field))) == [apart]
    if not is_smallest or not is_minimal or could_spare_a_default(joined, sets, update) {
      misses.push("{rules} {json.encode_deep(update)}: {joined}, {apart}, {sets}")
    }
  }

  misses
}
