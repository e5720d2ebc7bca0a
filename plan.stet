// What's left to do about an update, once all that can be settled without a read has been.

import json
import ./guard { Guard, all_of, sees_only_its_fields, sees_only_its_paths }
import ./path { is_inside_any }
import ./value { Record, held_at, look_alike }

// :broken names a constraint. :wrong_kind names the field of a change that doesn't fit.
pub type Problem = broken(Text) | wrong_kind(Text)

// Fewer fields can show that an update is refused than it takes to say why. So :certain lists
// problems that the update does have, perhaps among others, and :one_of has at least one of them.
pub type Reason = certain(List<Problem>) | one_of(List<Problem>)

pub type Verdict = accept | reject(Reason)

pub type Answer = accept | reject(Reason) | read(List<Text>)

pub Problem is Shown {
  fn text(self) -> Text {
    match self {
      :broken(name) => "it breaks {json.quote(name)}"
      :wrong_kind(field) => "{json.quote(field)} holds the wrong kind of value"
    }
  }
}

pub Reason is Shown {
  fn text(self) -> Text {
    match self {
      :certain(problems) => problems.map(problem => "{problem}").join(" and ")
      :one_of(problems) => problems.map(problem => "{problem}").join(" or ")
    }
  }
}

pub Verdict is Shown {
  fn text(self) -> Text {
    match self {
      :accept => "accept"
      :reject(reason) => "reject, as {reason}"
    }
  }
}

pub Answer is Shown {
  fn text(self) -> Text {
    match self {
      :accept => "accept"
      :reject(reason) => "reject, as {reason}"
      :read(fields) => "read {fields.join(", ")}"
    }
  }
}

// The update has this problem on a valid record unless the guard passes on it.
pub data Risk { problem: Problem, guard: Guard }

pub type Plan {
  pub readonly answer: Answer,

  // Passes on a valid record exactly when the update is allowed on it.
  pub readonly guard: Guard,
  whole: List<Text>,
  risks: List<Risk>,
}
  // An answer that asks for no read is the guard's answer on every record. Otherwise it asks for
  // just the guard's fields.
  claim match @answer {
    :accept => every record: Record { @guard.holds_in(record) }
    :reject(_) => every record: Record { not @guard.holds_in(record) }
    :read(fields) => fields.size > 0
  }

  claim every field: Text {
    @guard.needs(field) == (@answer is :read(fields) and fields.has(field))
  }

  claim every field: Text {
    @whole.has(field) == (@guard.needs(field) and @guard.compares(field))
  }

  // A rejection that needs no read gives a reason that the risks bear out on every record.
  claim every record: Record {
    if @answer is :reject(reason) and not are_avoided(@risks, record) {
      is_borne_out(reason, @risks, record)
    }
  }

pub fn all_avoided(risks: [Risk]) -> Guard {
  claim every record: Record { result.holds_in(record) == are_avoided(risks, record) }
  claim if has_sure_risk(risks) { result.is_never() }
  claim every name: Text {
    if result.mentions(name) { depend_on(risks, name) }
  }

  guards = risks.map(risk => risk.guard)
  all_of(guards)
}

// On a valid record, the guard has to pass exactly when all of the risks' guards do.
pub fn plan_of(take guard: Guard, take risks: List<Risk>) -> Plan {
  claim result.guard == old guard
  claim result.fields() == (old guard).fields()
  claim if (old guard).is_never() { result.answer is :reject(_) }
  claim result.all_risks() == old risks

  fields = guard.fields()
  prove every record: Record {
    if fields.is_empty() { guard.holds_in(record) == guard.holds_in(Record()) }
  } by {
    sees_only_its_fields(guard, record, Record())
  }

  answer: Answer = if not fields.is_empty() {
    :read(fields)
  } else if guard.passes(Record()) {
    :accept
  } else {
    :reject(blame(risks, [], [], Record()))
  }

  Plan { answer, whole: guard.whole_fields(), guard, risks }
}

// The fields to read before calling `decide`, in order of their names.
pub fn Plan.fields(self) -> [Text] {
  if @answer is :read(fields) { fields } else { [] }
}

// Those of `fields()` that are needed whole. Where any other holds an object, its members may be
// left out, except those that are asked for or are on the way to one.
pub fn Plan.whole_fields(self) -> [Text] { @whole }

// Gives the final verdict. `stored` is nested as the stored record is, and has to have each of
// `fields()` that it has, since one that's left out counts as absent. Other fields are ignored.
pub fn Plan.decide(self, stored: Record) -> Verdict {
  claim (result is :accept) == @guard.holds_in(stored)
  claim every record: Record {
    if result is :reject(reason)
        and agree_on(@fields(), @whole, stored, record)
        and not are_avoided(@risks, record) {
      is_borne_out(reason, @risks, record)
    }
  }

  if @guard.passes(stored) { :accept } else { :reject(blame(@risks, @fields(), @whole, stored)) }
}

// Says why an update is refused, going only by the fields that were read.
fn blame(risks: [Risk], fields: [Text], whole: [Text], stored: Record) -> Reason {
  claim every record: Record {
    if agree_on(fields, whole, stored, record) and not are_avoided(risks, record) {
      is_borne_out(result, risks, record)
    }
  }

  (met, unknown) = sort_out(risks, fields, whole, stored)
  if met.is_empty() { return at_least_one_of(unknown) }

  // If a change doesn't fit, there's no new record for a constraint to judge. So a constraint is
  // only certain to be broken if every change is known to fit.
  misfits = met.filter(problem => problem is :wrong_kind(_))
  if not misfits.is_empty() { return :certain(misfits) }
  doubts = unknown.filter(problem => problem is :wrong_kind(_))
  if doubts.is_empty() { :certain(met) } else { :one_of(doubts + met) }
}

// The problems whose risks the fields show to be met, and those whose risks look at other fields.
fn sort_out(
  risks: [Risk],
  fields: [Text],
  whole: [Text],
  stored: Record,
) -> (List<Problem>, List<Problem>) {
  claim every record: Record {
    if agree_on(fields, whole, stored, record) {
      (every problem in result.0 { is_met(problem, risks, record) }) and every risk in risks {
        risk.guard.holds_in(record) or result.0.has(risk.problem) or result.1.has(risk.problem)
      }
    }
  }

  view = View { fields: Set.of(fields), whole: Set.of(whole) }
  var met = Set<Problem>(), unknown = Set<Problem>()
  for done, risk in risks {
    invariant every record: Record {
      if agree_on(fields, whole, stored, record) {
        (every problem in met { is_met(problem, risks, record) }) and every each in risks[..done] {
          each.guard.holds_in(record) or met.has(each.problem) or unknown.has(each.problem)
        }
      }
    }

    match outcome_on(risk.guard, view, stored) {
      none => unknown.add(risk.problem)
      some(passes) => if not passes { met.add(risk.problem) }
    }
  }

  (met.keys(), unknown.keys())
}

// The fields that were read, and those of them that were read whole.
type View { fields: Set<Text>, whole: Set<Text> }

fn View.shows(self, path: Str, is_compared: Bool) -> Bool {
  claim every one: Record {
    every other: Record {
      if result and @agrees_on(one, other) {
        if is_compared {
          held_at(one, path) == held_at(other, path)
        } else {
          look_alike(one, other, path)
        }
      }
    }
  }

  (@fields.has(path) and not is_compared) or @whole.has(path) or is_inside_any(path, @whole)
}

// Whether the guard passes, if it looks only at what was read.
fn outcome_on(guard: Guard, view: View, stored: Record) -> Bool? {
  claim every record: Record {
    if result is some(passes) and view.agrees_on(stored, record) {
      guard.holds_in(record) == passes
    }
  }

  compared = guard.compared_paths()
  if not guard.paths().all(path => view.shows(path, compared.has(path))) { return none }
  prove every record: Record {
    if view.agrees_on(stored, record) { guard.holds_in(record) == guard.holds_in(stored) }
  } by {
    sees_only_its_paths(guard, stored, record)
  }

  guard.passes(stored)
}

fn at_least_one_of(take problems: List<Problem>) -> Reason {
  if problems.size == 1 { :certain(problems) } else { :one_of(problems) }
}

pub spec fn are_avoided(risks: [Risk], record: Record) -> Bool {
  every risk in risks { risk.guard.holds_in(record) }
}

pub spec fn has_sure_risk(risks: [Risk]) -> Bool {
  any risk in risks { risk.guard.is_never() }
}

pub spec fn depend_on(risks: [Risk], field: Str) -> Bool {
  any risk in risks { risk.guard.mentions(field) }
}

internal spec fn Plan.all_risks(self) -> [Risk] { @risks }

pub spec fn agree_on(fields: [Text], whole: [Text], one: Record, other: Record) -> Bool {
  (every field in fields { look_alike(one, other, field) })
    and every field in whole { held_at(one, field) == held_at(other, field) }
}

spec fn View.agrees_on(self, one: Record, other: Record) -> Bool {
  (every field in @fields { look_alike(one, other, field) })
    and every field in @whole { held_at(one, field) == held_at(other, field) }
}

pub spec fn is_met(problem: Problem, risks: [Risk], record: Record) -> Bool {
  any risk in risks { risk.problem == problem and not risk.guard.holds_in(record) }
}

pub spec fn has_no_misfit(risks: [Risk], record: Record) -> Bool {
  every risk in risks {
    if risk.problem is :wrong_kind(_) { risk.guard.holds_in(record) }
  }
}

// The risk of breaking a constraint means nothing on a record that the update doesn't fit.
pub spec fn is_shown(problem: Problem, risks: [Risk], record: Record) -> Bool {
  is_met(problem, risks, record) and (problem is :wrong_kind(_) or has_no_misfit(risks, record))
}

pub spec fn is_borne_out(reason: Reason, risks: [Risk], record: Record) -> Bool {
  match reason {
    :certain(problems) => problems.size > 0
      and every problem in problems { is_shown(problem, risks, record) }
    :one_of(problems) => any problem in problems { is_shown(problem, risks, record) }
  }
}
