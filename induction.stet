// Proves equations about recursive functions by induction.

pub module

import ./src/term

pub type Symbol = term.Symbol
pub type Term = term.Term
pub type Variable = term.Variable
pub type Equation = term.Equation
