// A set of checks that are supposed to pass.

import ./bounds { are_met, eliminate }
import ./consequences { consequence, joint_consequence, outcome }
import ./effort { Effort }
import ./guard { Check, Guard, all_of, any_mentions, any_of, not_negative }
import ./items { consequence_for_items, is_about_items }
import ./sum { Sum, Term, is_negative, total_of }
import ./value { Kind, Record }

pub type Facts {
  // The checks that aren't sums, under each field that they look at.
  by_field: Map<Text, List<Check>>,
  pub readonly bounds: List<Sum>,

  // Roughly how much work it takes to copy the facts.
  pub readonly weight: Size,
}

pub fn Facts.new() -> Facts {
  claim every record: Record { result.holds_in(record) }

  Facts { by_field: Map(), bounds: [], weight: 0 }
}

// Replaces each check that the facts settle with its answer.
pub fn Facts.simplify(self, guard: Guard, edit effort: Effort) -> Guard {
  claim every record: Record {
    if @holds_in(record) { result.holds_in(record) == guard.holds_in(record) }
  }

  claim every name: Text {
    if result.mentions(name) { guard.mentions(name) }
  }

  match guard {
    :all(parts) => all_of(@simplify_each(parts, edit effort))
    :any(parts) => any_of(@simplify_each(parts, edit effort))

    // A bound on one presence alone is kept, since earlier facts may have that presence as a term.
    :check(:not_negative(sum))
        if sum.terms.size > 1 and sum.terms.any(term => term.measure is :presence) => {
      shorter = not_negative(@with_presence_counted(sum, edit effort))
      if shorter is :check(check) and @answer(check, edit effort) is some(passes) {
        Guard.constant(passes)
      } else {
        shorter
      }
    }
    :check(check) => if @answer(check, edit effort) is some(passes) {
      Guard.constant(passes)
    } else {
      guard
    }
  }
}

// Turns the presence of each field that's known to be there into a constant. Eliminating those as
// unknowns would work too, but only for a hundred or so.
fn Facts.with_presence_counted(self, sum: Sum, edit effort: Effort) -> Sum {
  claim every record: Record {
    if @holds_in(record) { result.value_in(record) == sum.value_in(record) }
  }

  claim every name: Text {
    if result.mentions(name) { sum.mentions(name) }
  }

  var terms = List<Term>(), constant = copy sum.constant
  for at, term in sum.terms {
    invariant every record: Record {
      if @holds_in(record) {
        total_of(terms, record) + constant.value()
          == total_of(sum.terms[..at], record) + sum.constant.value()
      }
    }

    if term.measure is :presence
        and @answer(:field(term.field, :present, true), edit effort) == true {
      constant = constant.add(term.times)
    } else {
      terms.push(term)
    }
  }

  Sum { terms, constant }
}

fn Facts.simplify_each(self, guards: [Guard], edit effort: Effort) -> List<Guard> {
  claim result.size == guards.size
  claim every record: Record {
    if @holds_in(record) {
      every at, guard in guards { result[at].holds_in(record) == guard.holds_in(record) }
    }
  }

  claim every name: Text {
    if any_mentions(result, name) { any_mentions(guards, name) }
  }

  var simpler = List<Guard>()
  simpler.reserve(guards.size)
  for done, guard in guards {
    invariant simpler.size == done

    simpler.push(@simplify(guard, edit effort))
  }

  simpler
}

// Whether the check passes, if one fact is enough to tell.
pub fn Facts.answer(self, check: Check, edit effort: Effort) -> Bool? {
  claim every record: Record {
    if result is some(passes) and @holds_in(record) { check.holds_in(record) == passes }
  }

  effort.spend(check.weight())
  if effort.is_spent() { return none }
  match check {
    :field(field, _, _) | :same_text(field, _, _) => {
      known = try @by_field.get(field)
      effort.spend(known.size)
      for fact in known {
        if answer_from(fact, check) is some(passes) { return passes }
      }
    }
    :not_negative(sum) => {
      effort.spend(@bounds.size)
      for bound in @bounds {
        if bound.terms == sum.terms and bound.constant.compare(sum.constant) <= 0 { return true }
        if bound.has_opposite_terms(sum) and is_negative(bound.constant.add(sum.constant)) {
          return false
        }
      }
    }
  }

  none
}

fn answer_from(fact: Check, check: Check) -> Bool? {
  claim every record: Record {
    if result is some(passes) and fact.holds_in(record) { check.holds_in(record) == passes }
  }

  match (fact, check) {
    (:field(known_field, known, known_outcome), :field(field, test, wanted))
      if known_field == field => (try outcome(test, known, known_outcome)) == wanted
    (:same_text(a, b, are_same), :same_text(c, d, wanted))
      if (a == c and b == d) or (a == d and b == c) => are_same == wanted
    else => none
  }
}

// Adds a fact, and returns what else then has to pass.
pub fn Facts.add(edit self, check: Check, edit effort: Effort) -> Guard {
  claim every record: Record {
    if (old self).holds_in(record) and check.holds_in(record) {
      @holds_in(record) and result.holds_in(record)
    }
  }

  @weight += check.weight()
  var follows: List<Guard> = [consequence(check)]
  match check {
    :field(field, _, _) => follows.push(@add_under(field, check, edit effort))
    :same_text(first, second, _) => {
      follows.push(@add_under(first, check, edit effort))
      follows.push(@add_under(second, check, edit effort))
    }
    :not_negative(sum) => @bounds.push(sum)
  }

  all_of(follows)
}

fn Facts.add_under(edit self, field: Str, check: Check, edit effort: Effort) -> Guard {
  claim every record: Record {
    if (old self).holds_in(record) and check.holds_in(record) {
      @holds_in(record) and result.holds_in(record)
    }
  }

  edit known = @by_field.get_or_insert(field, [])
  effort.spend(known.size)
  var follows = List<Guard>()
  for fact in known {
    invariant every record: Record {
      if (old self).holds_in(record) and check.holds_in(record) {
        every guard in follows { guard.holds_in(record) }
      }
    }

    if joint_consequence(fact, check) is some(guard) { follows.push(guard) }
    if joint_consequence(check, fact) is some(guard) { follows.push(guard) }
  }

  known.push(check)
  if is_about_items(check) {
    for fact in known { effort.spend(fact.weight()) }
    follows.push(consequence_for_items(known, field))
  }

  if leaves_no_kind(known, field) { Guard.constant(false) } else { all_of(follows) }
}

fn leaves_no_kind(known: [Check], field: Str) -> Bool {
  claim every record: Record {
    if result {
      any check in known { not check.holds_in(record) }
    }
  }

  known.size > Kind.all.size
    and known.has(:field(field, :present, true))
    and Kind.all.all(kind => known.has(:field(field, :kind(kind), false)))
}

// What the facts say about just these fields. Sums come first, since they tend to say the most.
pub fn Facts.about(self, fields: Set<Text>, edit effort: Effort) -> List<Guard> {
  claim every name: Text {
    if any_mentions(result, name) { fields.has(name) }
  }

  var checks = Set<Check>()
  for bound in eliminate(@bounds, fields, edit effort) { checks.add(:not_negative(bound)) }
  for _, known in @by_field { checks.extend(known) }
  checks
    .map(check => Guard.check(check))
    .filter(guard => guard.paths().all(field => fields.has(field)))
}

pub spec fn Facts.holds_in(self, record: Record) -> Bool {
  are_met(@bounds, record) and every _, checks in @by_field {
    every check in checks { check.holds_in(record) }
  }
}
