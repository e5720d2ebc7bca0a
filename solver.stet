// Searches for a way in which a guard could pass, by trying each check both ways.

import ./bounds { are_in_conflict }
import ./effort { Effort }
import ./facts { Facts }
import ./guard { Check, Guard, all_of }
import ./value { Record }

// The records on which some facts and a guard all pass.
pub type Case { pub readonly facts: Facts, rest: Guard }

// Only :impossible is certain. :possible has facts that make the guard pass, among which no
// conflict was found.
pub type Finding = impossible | possible(Facts) | gave_up

pub type Solver {
  pub effort: Effort,

  // How often supposing each check has led nowhere. Trying those checks first keeps the search from
  // meeting one conflict again under every choice that has nothing to do with it.
  dead_ends: Map<Check, Int>,
}

pub fn Solver.new(steps: Size) -> Solver { Solver { effort: Effort(steps), dead_ends: Map() } }

pub fn Solver.case_of(edit self, take guard: Guard) -> Case {
  claim every record: Record {
    if (old guard).holds_in(record) { result.holds_in(record) }
  }

  @narrowed(Case { facts: Facts(), rest: Guard.constant(true) }, guard)
}

pub fn Solver.rules_out(edit self, case: Case, take guard: Guard) -> Bool {
  claim every record: Record {
    if result and case.holds_in(record) { not (old guard).holds_in(record) }
  }

  @search(case, guard) is :impossible
}

// Looks for a record in the case on which the guard passes.
pub fn Solver.search(edit self, case: Case, take guard: Guard) -> Finding {
  claim every record: Record {
    if result is :impossible and case.holds_in(record) { not (old guard).holds_in(record) }
  }

  if @effort.is_spent() { return :gave_up }
  @effort.spend(case.facts.weight)
  var left = @narrowed(case, guard)
  loop {
    invariant every record: Record {
      if case.holds_in(record) and (old guard).holds_in(record) { left.holds_in(record) }
    }

    if left.rest.is_never() { return :impossible }
    if @effort.is_spent() { return :gave_up }
    check = @best_check(left.rest) else return :possible(left.facts)

    // allow(may-not-terminate): each level spends effort, and as many steps as there are facts.
    finding = @search(left, :check(check))
    if finding is not :impossible { return finding }
    @dead_ends.increment(check)
    left = @narrowed(left, :check(check.negated()))
  }
}

// Adds a guard to a case, and turns each check that then has to pass into a fact.
fn Solver.narrowed(edit self, take case: Case, take guard: Guard) -> Case {
  claim every record: Record {
    if (old case).holds_in(record) and (old guard).holds_in(record) { result.holds_in(record) }
  }

  var facts = take case.facts, rest = all_of([guard, take case.rest])
  old_bounds = facts.bounds.size
  loop {
    rest = facts.simplify(rest, edit @effort)
    if @effort.is_spent() or not has_bare_check(rest) { break }
    rest = absorb(edit facts, rest, edit @effort)
  }

  is_impossible = facts.bounds.size > old_bounds
    and not rest.is_never()
    and are_in_conflict(facts.bounds, edit @effort)
  Case { facts, rest: if is_impossible { Guard.constant(false) } else { rest } }
}

fn has_bare_check(guard: Guard) -> Bool {
  match guard {
    :all(parts) => parts.any(part => part is :check(_))
    :any(_) => false
    :check(_) => true
  }
}

// Adds the checks that the guard insists on to the facts, and returns what else has to pass.
fn absorb(edit facts: Facts, take guard: Guard, edit effort: Effort) -> Guard {
  claim every record: Record {
    if (old facts).holds_in(record) and (old guard).holds_in(record) {
      facts.holds_in(record) and result.holds_in(record)
    }
  }

  match take guard {
    :all(parts) => {
      var left = List<Guard>()

      for part in take parts {
        invariant every record: Record {
          if (old facts).holds_in(record) and (old guard).holds_in(record) {
            facts.holds_in(record) and every each in left { each.holds_in(record) }
          }
        }

        // allow(may-not-terminate): it walks down the guard.
        left.push(absorb(edit facts, part, edit effort))
      }

      all_of(left)
    }
    :any(parts) => :any(parts)
    :check(check) => match facts.answer(check, edit effort) {
      some(passes) => Guard.constant(passes)
      none => if effort.is_spent() { :check(check) } else { facts.add(check, edit effort) }
    }
  }
}

// The check that has led to the most dead ends, or else the first.
fn Solver.best_check(self, guard: Guard) -> Check? {
  if @dead_ends.is_empty() { return first_check(guard) }
  guard.checks().max_by(check => @dead_ends.get(check) else 0)
}

fn first_check(guard: Guard) -> Check? {
  match guard {
    :all(parts) | :any(parts) => first_check(try parts.first())
    :check(check) => check
  }
}

pub spec fn Case.holds_in(self, record: Record) -> Bool {
  @facts.holds_in(record) and @rest.holds_in(record)
}
