// A set of checks that are supposed to pass.

import ./bounds { eliminate }
import ./consequences { consequence, joint_consequence, outcome }
import ./effort { Effort }
import ./guard { Check, Guard, all_of, any_of }
import ./sum { Sum }
import ./value { Kind }

pub type Facts {
  // The checks that aren't sums, under each field that they look at.
  by_field: Map<Text, List<Check>>,
  pub readonly bounds: List<Sum>,

  // Roughly how much work it takes to copy the facts.
  pub readonly weight: Size,
}

pub fn Facts.new() -> Facts { Facts { by_field: Map(), bounds: [], weight: 0 } }

// Replaces each check that the facts settle with its answer.
pub fn Facts.simplify(self, guard: Guard, edit effort: Effort) -> Guard {
  match guard {
    :all(parts) => all_of(parts.map(part => @simplify(part, edit effort)))
    :any(parts) => any_of(parts.map(part => @simplify(part, edit effort)))
    :check(check) => if @answer(check, edit effort) is some(passes) {
      Guard.constant(passes)
    } else {
      guard
    }
  }
}

// Whether the check passes, if one fact is enough to tell.
pub fn Facts.answer(self, check: Check, edit effort: Effort) -> Bool? {
  effort.spend(check.weight())
  if effort.is_spent() { return none }
  match check {
    :field(field, _, _) | :same_text(field, _, _) => {
      known = try @by_field.get(field)
      effort.spend(known.size)
      for fact in known {
        if answer_from(fact, check) is some(passes) { return passes }
      }
    }
    :not_negative(sum) => {
      effort.spend(@bounds.size)
      for bound in @bounds {
        if bound.terms == sum.terms and bound.constant.compare(sum.constant) <= 0 { return true }
        if bound.has_opposite_terms(sum) and bound.constant.add(sum.constant).negative {
          return false
        }
      }
    }
  }

  none
}

fn answer_from(fact: Check, check: Check) -> Bool? {
  match (fact, check) {
    (:field(known_field, known, known_outcome), :field(field, test, wanted))
      if known_field == field => (try outcome(test, known, known_outcome)) == wanted
    (:same_text(a, b, are_same), :same_text(c, d, wanted))
      if (a == c and b == d) or (a == d and b == c) => are_same == wanted
    else => none
  }
}

// Adds a fact, and returns what else then has to pass.
pub fn Facts.add(edit self, check: Check, edit effort: Effort) -> Guard {
  @weight += check.weight()
  var follows: List<Guard> = [consequence(check)]
  match check {
    :field(field, _, _) => follows.push(@add_under(field, check, edit effort))
    :same_text(first, second, _) => {
      follows.push(@add_under(first, check, edit effort))
      follows.push(@add_under(second, check, edit effort))
    }
    :not_negative(sum) => @bounds.push(sum)
  }

  all_of(follows)
}

fn Facts.add_under(edit self, field: Str, check: Check, edit effort: Effort) -> Guard {
  edit known = @by_field.get_or_insert(field, [])
  effort.spend(known.size)
  var follows = List<Guard>()
  for fact in known {
    if joint_consequence(fact, check) is some(guard) { follows.push(guard) }
    if joint_consequence(check, fact) is some(guard) { follows.push(guard) }
  }

  known.push(check)
  if leaves_no_kind(known, field) { Guard.constant(false) } else { all_of(follows) }
}

fn leaves_no_kind(known: [Check], field: Str) -> Bool {
  known.size > Kind.all.size
    and known.has(:field(field, :present, true))
    and Kind.all.all(kind => known.has(:field(field, :kind(kind), false)))
}

// What the facts say about just these fields. Sums come first, since they tend to say the most.
pub fn Facts.about(self, fields: Set<Text>, edit effort: Effort) -> List<Check> {
  var checks = Set<Check>()
  for bound in eliminate(@bounds, fields, edit effort) { checks.add(:not_negative(bound)) }
  for _, known in @by_field { checks.extend(known) }
  checks.keys().filter(check => Guard.check(check).fields().all(field => fields.has(field)))
}
