// Checks a partial update against a record's constraints, reading as few stored fields as it can.

pub module

import ./constraint
import ./update
import ./value

pub type Value = value.Value
pub type Kind = value.Kind
pub type Record = value.Record

pub type Constraint = constraint.Constraint
pub type Condition = constraint.Condition
pub type Amount = constraint.Amount
pub type Relation = constraint.Relation

pub type Update = update.Update
pub type Change = update.Change
pub type RepeatedField = update.RepeatedField
pub type WrongKind = update.WrongKind
