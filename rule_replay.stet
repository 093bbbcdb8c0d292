// Estimates how a proposed rule table would have performed, from logged decisions and their
// probabilities.

pub module

import ./src/cases
import ./src/rules

pub type RuleTable = rules.RuleTable
pub type Row = rules.Row
pub type Condition = rules.Condition
pub type Facts = rules.Facts
pub type Value = rules.Value

pub type Case = cases.Case
pub type InvalidCase = cases.InvalidCase
pub type CaseFault = cases.CaseFault
