// Solves differential equations whose rates depend on earlier states.

pub module
