// Solves differential equations whose rates depend on earlier states.

pub module

import ./src/fraction
import ./src/history
import ./src/problem

pub type Fraction = fraction.Fraction
pub type History = history.History
pub type Problem = problem.Problem
pub type Sizes = problem.Sizes
pub type Span = problem.Span
