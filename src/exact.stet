// The rational numbers that claims are stated in. They share no code with a Fraction's arithmetic,
// and needn't be in lowest terms.

pub spec data Exact { numerator: Int, denominator: Int } where denominator > 0

pub spec fn Exact.minus(self, other: Exact) -> Exact {
  opaque
  Exact {
    numerator: @numerator * other.denominator - other.numerator * @denominator,
    denominator: @denominator * other.denominator,
  }
}

pub spec fn Exact.times(self, count: Int) -> Exact {
  opaque
  Exact { numerator: @numerator * count, denominator: @denominator }
}

pub spec fn Exact.is_below(self, other: Exact) -> Bool {
  opaque
  @numerator * other.denominator < other.numerator * @denominator
}

pub spec fn Exact.is_positive(self) -> Bool { @numerator > 0 }

pub spec fn Exact.is_at_most(self, other: Exact) -> Bool { not other.is_below(self) }

pub spec fn Exact.is_same(self, other: Exact) -> Bool {
  @is_at_most(other) and other.is_at_most(self)
}

// Leaves out `from` and includes `to`, as a run's echoes do.
pub spec fn Exact.is_within(self, from: Exact, to: Exact) -> Bool {
  from.is_below(self) and @is_at_most(to)
}

pub proof fn order_chains(a: Exact, b: Exact, c: Exact) {
  claim if a.is_at_most(b) and b.is_at_most(c) { a.is_at_most(c) }
  claim if a.is_below(b) and b.is_at_most(c) { a.is_below(c) }
  claim if a.is_at_most(b) and b.is_below(c) { a.is_below(c) }
}

// Two ways of writing one number compare alike with any other.
pub proof fn same_compares_alike(a: Exact, b: Exact) {
  require a.is_same(b)

  claim every c: Exact {
    a.is_below(c) == b.is_below(c) and c.is_below(a) == c.is_below(b)
  }
}

pub proof fn minus_keeps_order(a: Exact, b: Exact, c: Exact) {
  claim a.minus(c).is_below(b.minus(c)) == a.is_below(b)
  claim c.minus(b).is_below(c.minus(a)) == a.is_below(b)
}

pub proof fn minus_goes_back(a: Exact, b: Exact) {
  claim a.minus(b).is_below(a) == b.is_positive()
  claim if b.is_positive() { a.minus(b).is_at_most(a) }
}

pub proof fn more_go_further_back(now: Exact, length: Exact, count: Int, more: Int, time: Exact) {
  require length.numerator >= 0, count <= more, now.minus(length.times(count)).is_below(time)

  claim now.minus(length.times(more)).is_below(time)
}

pub proof fn one_more_back(now: Exact, length: Exact, count: Int, time: Exact, shorter: Exact) {
  require shorter.is_at_most(length), now.minus(length.times(count)).is_below(time)

  claim now.minus(length.times(count + 1)).is_below(time.minus(shorter))

  back = now.minus(length.times(count))
  same_compares_alike(back.minus(length), now.minus(length.times(count + 1)))
  minus_keeps_order(back, time, length)
  minus_keeps_order(length, shorter, time)
  order_chains(back.minus(length), time.minus(length), time.minus(shorter))
}

pub proof fn one_fewer_back(start: Exact, length: Exact, count: Int, time: Exact, longer: Exact) {
  require length.is_at_most(longer), time.minus(length.times(count)).is_at_most(start)
  require start.is_below(time)

  claim count != 0 and time.minus(longer).minus(length.times(count - 1)).is_at_most(start)

  rest = length.times(count - 1)
  same_compares_alike(time.minus(length).minus(rest), time.minus(length.times(count)))
  minus_keeps_order(longer, length, time)
  minus_keeps_order(time.minus(length), time.minus(longer), rest)
  order_chains(time.minus(longer).minus(rest), time.minus(length).minus(rest), start)
}
