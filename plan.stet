// What's left to do about an update, once all that can be settled without a read has been.

import json
import ./guard { Guard, all_of, sees_only_its_fields }
import ./value { Record }

// :broken names a constraint. :wrong_kind names a field that an increment or an append doesn't fit.
pub type Problem = broken(Text) | wrong_kind(Text)

// Fewer fields can show that an update is refused than it takes to say why. So :certain lists
// problems that the update does have, perhaps among others, and :one_of has at least one of them.
pub type Reason = certain(List<Problem>) | one_of(List<Problem>)

pub type Verdict = accept | reject(Reason)

pub type Answer = accept | reject(Reason) | read(List<Text>)

pub Problem is Shown {
  fn text(self) -> Text {
    match self {
      :broken(name) => "it breaks {json.quote(name)}"
      :wrong_kind(field) => "{json.quote(field)} holds the wrong kind of value"
    }
  }
}

pub Reason is Shown {
  fn text(self) -> Text {
    match self {
      :certain(problems) => problems.map(problem => "{problem}").join(" and ")
      :one_of(problems) => problems.map(problem => "{problem}").join(" or ")
    }
  }
}

pub Verdict is Shown {
  fn text(self) -> Text {
    match self {
      :accept => "accept"
      :reject(reason) => "reject, as {reason}"
    }
  }
}

pub Answer is Shown {
  fn text(self) -> Text {
    match self {
      :accept => "accept"
      :reject(reason) => "reject, as {reason}"
      :read(fields) => "read {fields.join(", ")}"
    }
  }
}

// The update has this problem on a valid record unless the guard passes on it.
pub data Risk { problem: Problem, guard: Guard }

pub type Plan {
  pub readonly answer: Answer,

  // Passes on a valid record exactly when the update is allowed on it.
  pub readonly guard: Guard,
  risks: List<Risk>,
}
  // An answer that asks for no read is the guard's answer on every record. Otherwise it asks for
  // just the guard's fields.
  claim match @answer {
    :accept => every record: Record { @guard.holds_in(record) }
    :reject(_) => every record: Record { not @guard.holds_in(record) }
    :read(fields) => fields.size > 0
  }

  claim every field: Text {
    @guard.mentions(field) == (@answer is :read(fields) and fields.has(field))
  }

pub fn all_avoided(risks: [Risk]) -> Guard {
  claim every record: Record { result.holds_in(record) == are_avoided(risks, record) }
  claim every name: Text {
    if result.mentions(name) { depend_on(risks, name) }
  }

  guards = risks.map(risk => risk.guard)
  all_of(guards)
}

// On a valid record, the guard has to pass exactly when all of the risks' guards do.
pub fn plan_of(take guard: Guard, take risks: List<Risk>) -> Plan {
  claim result.guard == old guard

  fields = guard.fields()
  prove every record: Record {
    if fields.is_empty() { guard.holds_in(record) == guard.holds_in(Record()) }
  } by {
    sees_only_its_fields(guard, record, Record())
  }

  answer: Answer = if not fields.is_empty() {
    :read(fields)
  } else if guard.passes(Record()) {
    :accept
  } else {
    :reject(blame(risks, [], Record()))
  }

  Plan { answer, guard, risks }
}

// The fields to read before calling `decide`, in order of their names.
pub fn Plan.fields(self) -> [Text] {
  if @answer is :read(fields) { fields } else { [] }
}

// Gives the final verdict. `stored` has to have each of `fields()` that the stored record has,
// since one that's left out counts as absent. Other fields are ignored.
pub fn Plan.decide(self, stored: Record) -> Verdict {
  claim (result is :accept) == @guard.holds_in(stored)

  if @guard.passes(stored) { :accept } else { :reject(blame(@risks, @fields(), stored)) }
}

// Says why an update is refused, going only by the fields that were read.
fn blame(risks: [Risk], fields: [Text], stored: Record) -> Reason {
  were_read = Set.of(fields)
  var met = Set<Problem>(), unknown = Set<Problem>()
  for risk in risks {
    if not risk.guard.fields().all(field => were_read.has(field)) {
      unknown.add(risk.problem)
    } else if not risk.guard.passes(stored) {
      met.add(risk.problem)
    }
  }

  if met.is_empty() { return at_least_one_of(unknown.keys()) }

  // If a change doesn't fit, there's no new record for a constraint to judge. So a constraint is
  // only certain to be broken if every change is known to fit.
  misfits = met.keys().filter(problem => problem is :wrong_kind(_))
  if not misfits.is_empty() { return :certain(misfits) }
  doubts = unknown.keys().filter(problem => problem is :wrong_kind(_))
  if doubts.is_empty() { :certain(met.keys()) } else { :one_of(doubts + met.keys()) }
}

fn at_least_one_of(take problems: List<Problem>) -> Reason {
  if problems.size == 1 { :certain(problems) } else { :one_of(problems) }
}

pub spec fn are_avoided(risks: [Risk], record: Record) -> Bool {
  every risk in risks { risk.guard.holds_in(record) }
}

pub spec fn depend_on(risks: [Risk], field: Str) -> Bool {
  any risk in risks { risk.guard.mentions(field) }
}
