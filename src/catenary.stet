// The chain curve of a wire that hangs between two points. Lengths are in meters, and are measured
// from the wire's left end.

// The slope at x is sinh(start + x / parameter).
pub type Catenary { parameter: F64, start: F64 }

// Hangs a wire whose right end is `run` further along and `rise` higher than its left. `parameter`
// is its horizontal tension divided by its weight per meter.
pub fn Catenary.new(run: F64, rise: F64, parameter: F64) -> Catenary {
  require run > 0.0, parameter > 0.0

  half = run / (2.0 * parameter)
  middle = (rise / (2.0 * parameter * half.sinh())).asinh()
  Catenary { parameter, start: middle - half }
}

pub fn Catenary.height_at(self, x: F64) -> F64 {
  // The textbook's difference of two cosh terms loses its digits on a tight wire. This product is
  // the same curve, and keeps them.
  half = x / (2.0 * @parameter)
  2.0 * @parameter * half.sinh() * (@start + half).sinh()
}

pub fn Catenary.slope_at(self, x: F64) -> F64 { (@start + x / @parameter).sinh() }

// Returns where the curve has this slope, which may be beyond either end of the wire.
pub fn Catenary.where_slope_is(self, slope: F64) -> F64 { (slope.asinh() - @start) * @parameter }

// Returns where two curves that start at the same station have the same slope. There's only one
// such place, and the answer isn't finite if their parameters are equal.
pub fn Catenary.where_parallel_to(self, other: Catenary) -> F64 {
  (other.start - @start) / (1.0 / @parameter - 1.0 / other.parameter)
}
