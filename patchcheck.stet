// Checks a partial update against a record's constraints, reading as few stored fields as it can.

pub module

import ./constraint
import ./value

pub type Value = value.Value
pub type Kind = value.Kind
pub type Record = value.Record

pub type Constraint = constraint.Constraint
pub type Condition = constraint.Condition
pub type Amount = constraint.Amount
pub type Relation = constraint.Relation
