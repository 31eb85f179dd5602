// How much error is allowed in each variable.

import ./problem { Problem }

// A value may be off by `absolute`, plus `relative` times its size.
pub data Tolerance { relative: F64 = 1e-6, absolute: F64 = 1e-9 }

// Rounding alone would exceed a relative tolerance below a float's precision, and steps would
// shrink without ever meeting it.
internal fn Tolerance.is_usable(self) -> Bool {
  F64.epsilon() <= @relative < F64.infinity() and 0.0 <= @absolute < F64.infinity()
}

internal fn Tolerance.verify(self) fails Problem {
  if not @is_usable() { fail :bad_tolerance }
}

// Returns the error as a multiple of what's allowed for a value of this size. Floats lose their
// precision below the smallest normal one, so no size counts as less than that.
internal fn Tolerance.weigh(self, error: F64, size: F64) -> F64 {
  if error == 0.0 { return 0.0 }
  error.abs() / (@absolute + @relative * max(size, F64.smallest_normal()))
}
