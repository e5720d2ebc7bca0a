// Turns a condition into a guard that passes on the same records.

import big
import ./constraint { Amount, Condition, Relation, amount_in, are_related, is_defined, meets }
import ./value { Record }
import ./guard { Guard, Test, all_of, any_of, is_so, is_zero, not_negative }
import ./sum { Sum }

pub fn translate(condition: Condition) -> Guard {
  claim every record: Record { result.holds_in(record) == meets(record, condition) }
  claim every name: Text {
    if result.mentions(name) { condition.mentions(name) }
  }

  match condition {
    :all(parts) => all_of(translate_each(parts))
    :any(parts) => any_of(translate_each(parts))
    :negate(inner) => translate(inner).negated()
    :implies(premise, conclusion) => any_of([translate(premise).negated(), translate(conclusion)])
    :present(field) => is_so(field, :present)
    :kind(field, kind) => is_so(field, :kind(kind))
    :one_of(field, values) => any_of(values.map(value => is_so(field, :equals(value))))
    :compare(left, relation, right) => {
      difference = Sum.of_all([sum_of(left), sum_of(right).negated()])
      all_of([kinds_in(left), kinds_in(right), relates_to_zero(difference, relation)])
    }
    :same_text(first, second) => :check(:same_text(first, second, true))
    :contains(field, value) => is_so(field, :contains(value))
    :distinct(field) => is_list_with(field, :distinct)
    :items_of_kind(field, kind) => is_list_with(field, :items_of_kind(kind))
    :items_among(field, values) => is_list_with(field, :items_among(values))
  }
}

fn translate_each(conditions: [Condition]) -> List<Guard> {
  claim result.size == conditions.size
  claim every record: Record {
    every at, condition in conditions { result[at].holds_in(record) == meets(record, condition) }
  }

  claim every name: Text {
    every at, guard in result {
      if guard.mentions(name) { conditions[at].mentions(name) }
    }
  }

  conditions.map(condition => translate(condition))
}

fn is_list_with(field: Str, take test: Test) -> Guard {
  :all([is_so(field, :kind(:list)), is_so(field, test)])
}

fn kinds_in(amount: Amount) -> Guard {
  claim every record: Record { result.holds_in(record) == is_defined(amount, record) }
  claim every name: Text {
    if result.mentions(name) { amount.mentions(name) }
  }

  match amount {
    :constant(_) => Guard.constant(true)
    :number(field) => is_so(field, :kind(:number))
    :text_length(field) => is_so(field, :kind(:text))
    :list_length(field) => is_so(field, :kind(:list))
    :sum(parts) => all_of(parts.map(part => kinds_in(part)))
    :times(_, inner) => kinds_in(inner)
  }
}

fn sum_of(amount: Amount) -> Sum {
  claim every record: Record { result.value_in(record) == amount_in(amount, record) }
  claim every name: Text {
    if result.mentions(name) { amount.mentions(name) }
  }

  match amount {
    :constant(n) => Sum.of_int(n)
    :number(field) => Sum.of_field(:number, field)
    :text_length(field) => Sum.of_field(:text_length, field)
    :list_length(field) => Sum.of_field(:list_length, field)
    :sum(parts) => Sum.of_all(parts.map(part => sum_of(part)))
    :times(factor, inner) => sum_of(inner).scaled(big.Integer.from_int(factor))
  }
}

fn relates_to_zero(sum: Sum, relation: Relation) -> Guard {
  claim every record: Record {
    result.holds_in(record) == are_related(sum.value_in(record), relation, 0)
  }

  claim every name: Text {
    if result.mentions(name) { sum.mentions(name) }
  }

  match relation {
    :less => not_negative(sum).negated()
    :at_most => not_negative(sum.negated())
    :equal => is_zero(sum)
    :at_least => not_negative(sum)
    :greater => not_negative(sum.negated()).negated()
  }
}
