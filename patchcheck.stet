// Checks a partial update against a record's constraints, reading as few stored fields as it can.

pub module

import ./constraint
import ./effort
import ./guard
import ./object
import ./plan
import ./schema
import ./sum
import ./update
import ./value

pub type Value = value.Value
pub type Kind = value.Kind
pub type Record = value.Record
pub type Object = object.Object
pub type Member = object.Member

pub type Constraint = constraint.Constraint
pub type Condition = constraint.Condition
pub type Amount = constraint.Amount
pub type Relation = constraint.Relation

pub type Update = update.Update
pub type Change = update.Change
pub type RepeatedField = update.RepeatedField
pub type OverlappingFields = update.OverlappingFields
pub type TooDeep = update.TooDeep
pub type WrongKind = update.WrongKind

pub type Schema = schema.Schema
pub type Limits = effort.Limits
pub type Plan = plan.Plan
pub type Answer = plan.Answer
pub type Verdict = plan.Verdict
pub type Reason = plan.Reason
pub type Problem = plan.Problem

pub type Guard = guard.Guard
pub type Check = guard.Check
pub type Test = guard.Test
pub type Sum = sum.Sum
pub type Term = sum.Term
pub type Measure = value.Measure
