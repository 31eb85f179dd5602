// Solves differential equations whose rates depend on earlier states.

pub module

import ./src/fraction

pub type Fraction = fraction.Fraction
