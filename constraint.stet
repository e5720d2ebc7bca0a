// Constraints as their authors write them, and how to check one against a whole record.

import big
import json { Json }
import ./value {
  Kind, Measure, Record, Value, are_among, are_distinct, has_kind, has_no_repeats, has_same_text,
  are_same_text, held_at, is_of_kind, measure_in, value_at,
}

pub data Constraint is Json { name: Text, condition: Condition }

// A test of a field is false if the field is absent or of another kind than the test is about. So
// for a field that's optional, write `:implies(:present(field), …)`.
pub type Condition =
  | all(List<Condition>)
  | any(List<Condition>)
  | negate(Condition)
  | implies(Condition, Condition)
  | present(Text)
  | kind(Text, Kind)
  | one_of(Text, List<Value>)
  | compare(Amount, Relation, Amount)
  | same_text(Text, Text)
  | contains(Text, Value)
  | distinct(Text)
  | items_of_kind(Text, Kind)
  | items_among(Text, List<Value>)

pub type Amount =
  | constant(Int)
  | number(Text)
  | text_length(Text)
  | list_length(Text)
  | sum(List<Amount>)
  | times(Int, Amount)

pub type Relation = less | at_most | equal | at_least | greater

pub fn Condition.holds(self, record: Record) -> Bool {
  claim result == meets(record, self)

  match self {
    :all(parts) => parts.all(part => part.holds(record))
    :any(parts) => parts.any(part => part.holds(record))
    :negate(inner) => not inner.holds(record)
    :implies(premise, conclusion) => not premise.holds(record) or conclusion.holds(record)
    :present(field) => value_at(record, field) is not none
    :kind(field, kind) => is_of_kind(record, field, kind)
    :one_of(field, values) => value_at(record, field) is some(value) and values.has(value)
    :compare(left, relation, right) => left.is_known_in(record)
      and right.is_known_in(record)
      and relation.admits(left.total(record).compare(right.total(record)))
    :same_text(first, second) => are_same_text(record, first, second)
    :contains(field, value) => value_at(record, field) is some(:list(items)) and items.has(value)
    :distinct(field) => value_at(record, field) is some(:list(items)) and has_no_repeats(items)
    :items_of_kind(field, kind) =>
      value_at(record, field) is some(:list(items)) and items.all(item => item.kind() == kind)
    :items_among(field, values) =>
      value_at(record, field) is some(:list(items)) and are_among(items, values)
  }
}

// Whether each field in the amount is of the kind that's measured.
fn Amount.is_known_in(self, record: Record) -> Bool {
  claim result == is_defined(self, record)

  match self {
    :constant(_) => true
    :number(field) => is_of_kind(record, field, :number)
    :text_length(field) => is_of_kind(record, field, :text)
    :list_length(field) => is_of_kind(record, field, :list)
    :sum(parts) => parts.all(part => part.is_known_in(record))
    :times(_, inner) => inner.is_known_in(record)
  }
}

fn Amount.total(self, record: Record) -> big.Integer {
  claim result.value() == amount_in(self, record)

  match self {
    :constant(n) => big.Integer.from_int(n)
    :number(field) => Measure.number.of_field(record, field)
    :text_length(field) => Measure.text_length.of_field(record, field)
    :list_length(field) => Measure.list_length.of_field(record, field)
    :sum(parts) => {
      var total = big.Integer.from_int(0)
      for at, part in parts {
        invariant total.value() == parts[..at].sum(each => amount_in(each, record))

        total = total.add(part.total(record))
      }

      total
    }
    :times(factor, inner) => inner.total(record).mul_int(factor)
  }
}

// The order is negative if the left side is the smaller, and positive if it's the larger.
fn Relation.admits(self, order: Int) -> Bool {
  match self {
    :less => order < 0
    :at_most => order <= 0
    :equal => order == 0
    :at_least => order >= 0
    :greater => order > 0
  }
}

// What a condition means. The package's claims are all stated in terms of this.
pub spec fn meets(record: Record, condition: Condition) -> Bool {
  match condition {
    :all(parts) => every part in parts { meets(record, part) }
    :any(parts) => any part in parts { meets(record, part) }
    :negate(inner) => not meets(record, inner)
    :implies(premise, conclusion) => not meets(record, premise) or meets(record, conclusion)
    :present(field) => held_at(record, field) is not none
    :kind(field, kind) => has_kind(record, field, kind)
    :one_of(field, values) => held_at(record, field) is some(value) and values.has(value)
    :compare(left, relation, right) => is_defined(left, record)
      and is_defined(right, record)
      and are_related(amount_in(left, record), relation, amount_in(right, record))
    :same_text(first, second) => has_same_text(record, first, second)
    :contains(field, value) => held_at(record, field) is some(:list(items)) and items.has(value)
    :distinct(field) => held_at(record, field) is some(:list(items)) and are_distinct(items)
    :items_of_kind(field, kind) => held_at(record, field) is some(:list(items))
      and every item in items { item.kind() == kind }
    :items_among(field, values) => held_at(record, field) is some(:list(items))
      and every item in items { values.has(item) }
  }
}

pub spec fn is_defined(amount: Amount, record: Record) -> Bool {
  match amount {
    :constant(_) => true
    :number(field) => has_kind(record, field, :number)
    :text_length(field) => has_kind(record, field, :text)
    :list_length(field) => has_kind(record, field, :list)
    :sum(parts) => every part in parts { is_defined(part, record) }
    :times(_, inner) => is_defined(inner, record)
  }
}

pub spec fn amount_in(amount: Amount, record: Record) -> Int {
  match amount {
    :constant(n) => n
    :number(field) => measure_in(:number, record, field)
    :text_length(field) => measure_in(:text_length, record, field)
    :list_length(field) => measure_in(:list_length, record, field)
    :sum(parts) => parts.sum(part => amount_in(part, record))
    :times(factor, inner) => factor * amount_in(inner, record)
  }
}

pub spec fn are_related(left: Int, relation: Relation, right: Int) -> Bool {
  match relation {
    :less => left < right
    :at_most => left <= right
    :equal => left == right
    :at_least => left >= right
    :greater => left > right
  }
}

pub spec fn Condition.mentions(self, field: Str) -> Bool {
  match self {
    :all(parts) | :any(parts) => any part in parts { part.mentions(field) }
    :negate(inner) => inner.mentions(field)
    :implies(premise, conclusion) => premise.mentions(field) or conclusion.mentions(field)
    :compare(left, _, right) => left.mentions(field) or right.mentions(field)
    :same_text(first, second) => first == field or second == field
    :present(name) | :kind(name, _) | :one_of(name, _) | :contains(name, _) => name == field
    :distinct(name) | :items_of_kind(name, _) | :items_among(name, _) => name == field
  }
}

pub spec fn Amount.mentions(self, field: Str) -> Bool {
  match self {
    :constant(_) => false
    :number(name) | :text_length(name) | :list_length(name) => name == field
    :sum(parts) => any part in parts { part.mentions(field) }
    :times(_, inner) => inner.mentions(field)
  }
}
