// Factors a nonnegative table into a few additive parts and their amounts.

pub module

import ./src/input

pub type Table = input.Table
pub type Row = input.Row
pub type Pattern = input.Pattern
pub type Problem = input.Problem
