// Writes values and guards for people to read.

import big
import json
import ./guard { Check, Guard, Test }
import ./object { Object }
import ./sum { Sum, Term }
import ./value { Value }

pub fn value_text(value: Value) -> Text {
  match value {
    :null => "null"
    :bool(truth) => "{truth}"
    :number(n) => "{n}"
    :text(text) => json.quote(text)
    :list(items) => list_text(items)
    :object(object) => object_text(object)
  }
}

fn object_text(object: Object) -> Text {
  members = object.members.map(member => "{json.quote(member.name)}: {value_text(member.value)}")
  "\{{members.join(", ")}}"
}

fn list_text(items: [Value]) -> Text { "[{items.map(item => value_text(item)).join(", ")}]" }

pub fn guard_text(guard: Guard) -> Text {
  match guard {
    :all(parts) => if parts.is_empty() { "always" } else { joined(parts, " and ") }
    :any(parts) => if parts.is_empty() { "never" } else { joined(parts, " or ") }
    :check(check) => check_text(check)
  }
}

fn joined(parts: [Guard], separator: Str) -> Text {
  parts
    .map(part => if part is :check(_) { guard_text(part) } else { "({guard_text(part)})" })
    .join(separator)
}

fn check_text(check: Check) -> Text {
  match check {
    :field(field, test, wanted) => "{field} {test_text(test, wanted)}"
    :same_text(first, second, wanted) => "{first} {is_or_not(wanted)} the same text as {second}"
    :not_negative(sum) => inequality_text(sum)
  }
}

fn test_text(test: Test, wanted: Bool) -> Text {
  has = if wanted { "has" } else { "doesn't have" }
  match test {
    :present => if wanted { "is present" } else { "is absent" }
    :kind(:object) => "{is_or_not(wanted)} an object"
    :kind(kind) => "{is_or_not(wanted)} a {kind.name}"
    :equals(value) => "{is_or_not(wanted)} {value_text(value)}"
    :contains(item) => "{has} the item {value_text(item)}"
    :distinct => if wanted { "has no repeats" } else { "has repeats" }
    :items_of_kind(kind) => "{has} only {kind.name} items"
    :items_among(values) => "{has} only items in {list_text(values)}"
    :other_members(names, others) =>
      "{has} just {object_text(others)} besides {list_text(names.map(name => :text(name)))}"
  }
}

fn is_or_not(wanted: Bool) -> Str {
  if wanted { "is" } else { "isn't" }
}

// Puts each term on the side where it's positive, as in "stock >= reserved + 2".
fn inequality_text(sum: Sum) -> Text {
  larger =
    sum.terms.filter(term => not term.times.negative).map(term => term_text(term)).join(" + ")
  smaller = sum.terms.filter(term => term.times.negative).map(term => term_text(term)).join(" + ")
  gap = sum.constant.neg()
  if smaller.is_empty() {
    return "{if larger.is_empty() { "0" } else { larger }} >= {gap}"
  }

  if larger.is_empty() { return "{smaller} <= {sum.constant}" }
  if gap.is_zero() { return "{larger} >= {smaller}" }
  "{larger} >= {smaller} {if gap.negative { "-" } else { "+" }} {gap.abs()}"
}

fn term_text(term: Term) -> Text {
  measured = match term.measure {
    :number => term.field
    :text_length | :list_length | :presence => "{term.measure.name}({term.field})"
  }

  times = term.times.abs()
  if times == big.Integer.from_int(1) { measured } else { "{times} * {measured}" }
}
