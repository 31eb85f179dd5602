// The rational numbers that claims are stated in. They share no code with a Fraction's arithmetic,
// and needn't be in lowest terms.

pub spec data Exact { numerator: Int, denominator: Int } where denominator > 0

pub spec fn Exact.minus(self, other: Exact) -> Exact {
  opaque
  Exact {
    numerator: @numerator * other.denominator - other.numerator * @denominator,
    denominator: @denominator * other.denominator,
  }
}

pub spec fn Exact.times(self, count: Int) -> Exact {
  opaque
  Exact { numerator: @numerator * count, denominator: @denominator }
}

pub spec fn Exact.is_below(self, other: Exact) -> Bool {
  opaque
  @numerator * other.denominator < other.numerator * @denominator
}

pub spec fn Exact.is_positive(self) -> Bool { @numerator > 0 }

pub spec fn Exact.is_at_most(self, other: Exact) -> Bool { not other.is_below(self) }

pub spec fn Exact.is_same(self, other: Exact) -> Bool {
  @is_at_most(other) and other.is_at_most(self)
}

// Leaves out `from` and includes `to`, as a run's echoes do.
pub spec fn Exact.is_within(self, from: Exact, to: Exact) -> Bool {
  from.is_below(self) and @is_at_most(to)
}

pub proof fn order_chains(a: Exact, b: Exact, c: Exact) {
  claim if a.is_at_most(b) and b.is_at_most(c) { a.is_at_most(c) }
  claim if a.is_below(b) and b.is_at_most(c) { a.is_below(c) }
  claim if a.is_at_most(b) and b.is_below(c) { a.is_below(c) }
}

// Two ways of writing one number compare alike with any other.
pub proof fn same_compares_alike(a: Exact, b: Exact) {
  require a.is_same(b)

  claim every c: Exact {
    a.is_below(c) == b.is_below(c) and c.is_below(a) == c.is_below(b)
  }
}

pub proof fn minus_keeps_order(a: Exact, b: Exact, c: Exact) {
  claim a.minus(c).is_below(b.minus(c)) == a.is_below(b)
  claim c.minus(b).is_below(c.minus(a)) == a.is_below(b)
}

pub proof fn minus_goes_back(a: Exact, b: Exact) {
  claim a.minus(b).is_below(a) == b.is_positive()
  claim if b.is_positive() { a.minus(b).is_at_most(a) }
}
