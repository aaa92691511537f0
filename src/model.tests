// A slow model, which shares no arithmetic with the program. It finds the textbook curve by
// bisection, and walks under it in steps that land on every ground point and edge of a crossing.
import ./job { Job, Stock, Tension, Weather, Wire }
import ./requirements { Clearance }

pub const step = 0.25

pub fn ground(job: Job, x: F64) -> F64 {
  points = job.ground.points.map(point => (F64(point.station), F64(point.elevation)))
  after = points[1..].find_where(point => x <= point.0) else panic("x is on the ground")
  ((x0, y0), (x1, y1)) = (points[after], points[after + 1])
  (y0 * (x1 - x) + y1 * (x - x0)) / (x1 - x0)
}

fn weight(wire: Wire) -> F64 {
  F64(wire.weight.amount) * if wire.weight.unit is :kilograms_per_meter { 9.80665 } else { 1.0 }
}

pub fn newtons(tension: Tension) -> F64 {
  F64(tension.amount.units) / if tension.unit is :kilonewtons { 1e3 } else { 1e6 }
}

// The length of this wire that weighs as much as a tension, rounded up to whole meters.
pub fn meters_of_wire(wire: Wire, tension: Tension) -> i128 {
  var pull = i128(tension.amount.units), meter = i128(wire.weight.amount.units)
  if tension.unit is :kilonewtons { pull *= 1000 }
  if wire.weight.unit is :kilograms_per_meter {
    pull *= 100_000
    meter *= 980_665
  }

  (pull + meter - 1) / meter
}

// The elevation at which a pole holds a wire.
pub fn head(job: Job, wire: Wire, pole: Size, stock: Stock) -> F64 {
  foot = ground(job, F64(job.poles[pole].station))
  if wire.fixed_heights.get(pole) is some(fixed) { return foot + F64(fixed) }
  foot + F64(job.poles[pole].height else stock.height) - F64(wire.below)
}

// y = base + parameter * cosh((x - vertex) / parameter), between the stations `from` and `to`.
pub data Curve { from: F64, to: F64, parameter: F64, vertex: F64, base: F64 }

pub fn Curve.at(self, x: F64) -> F64 { @base + @parameter * ((x - @vertex) / @parameter).cosh() }

fn Curve.slope(self, x: F64) -> F64 { ((x - @vertex) / @parameter).sinh() }

fn Curve.length_from_vertex(self, x: F64) -> F64 { @parameter * @slope(x) }

pub fn curve(job: Job, wire: Wire, span: Size, stock: Stock, weather: Weather) -> Curve {
  (from, to) = (F64(job.poles[span].station), F64(job.poles[span + 1].station))
  (start, end) = (head(job, wire, span, stock), head(job, wire, span + 1, stock))
  parameter = newtons(if weather is :hot { wire.hot } else { wire.cold }) / weight(wire)
  var hung = Curve { from, to, parameter, vertex: 0.0, base: 0.0 }
  var low = from - 10.0 * parameter, high = to + 10.0 * parameter
  for _ in 0..80 {
    hung.vertex = (low + high) / 2.0
    if hung.at(to) - hung.at(from) > end - start { low = hung.vertex } else { high = hung.vertex }
  }

  hung.base = start - hung.at(from)
  hung
}

pub fn required(job: Job, wire: Wire, under: Curve, x: F64) -> F64 {
  var greatest = F64(wire.clearance)
  for crossing in job.crossings {
    (from, to) = (F64(crossing.from), F64(crossing.to))
    var figure = crossing.required
    for stations, own in wire.own_figures {
      if stations == (crossing.from, crossing.to) { figure = own }
    }

    is_under_span = from < under.to and to > under.from
    if is_under_span and from <= x <= to { greatest = max(greatest, F64(figure)) }
  }

  greatest
}

pub fn margin_at(job: Job, wire: Wire, hung: Curve, x: F64) -> F64 {
  hung.at(x) - ground(job, x) - required(job, wire, hung, x)
}

pub fn least_margin(job: Job, wire: Wire, hung: Curve) -> F64 {
  var least = F64.infinity(), x = hung.from
  while x <= hung.to {
    least = min(least, margin_at(job, wire, hung, x))
    x += step
  }

  least
}

pub fn least_gap(upper: Curve, lower: Curve) -> F64 {
  var least = F64.infinity(), x = upper.from
  while x <= upper.to {
    least = min(least, upper.at(x) - lower.at(x))
    x += step
  }

  least
}

pub data Approach { station: F64, rounded_down: Clearance }

// Finds the least gap even between the steps, knowing only that a gap turns at most once. At a pole
// it's whole millimeters, and in between it loses a micrometer.
pub fn closest_approach(upper: Curve, lower: Curve) -> Approach {
  (from, to) = (upper.from, upper.to)

  // Unless it narrows away from both poles, it's least at one. Parallel slopes differ by rounding.
  if upper.slope(from) > lower.slope(from) - 1e-11 or upper.slope(to) < lower.slope(to) + 1e-11 {
    (left, right) = (upper.at(from) - lower.at(from), upper.at(to) - lower.at(to))
    return approach(if left < right + 1e-6 { from } else { to }, min(left, right) + 1e-6)
  }

  var low = from, high = to
  for _ in 0..60 {
    x = (low + high) / 2.0
    if upper.slope(x) < lower.slope(x) { low = x } else { high = x }
  }

  approach(low, upper.at(low) - lower.at(low) - 1e-6)
}

fn approach(station: F64, gap: F64) -> Approach {
  centimeters = (gap * 100.0).floor().to_int() else panic("a gap is finite")
  Approach { station, rounded_down: Clearance.units(centimeters) }
}

// The weight of cold wire that hangs on a pole, from the vertex on one side to that on the other.
pub fn load(job: Job, wire: Wire, pole: Size, stock: Stock) -> F64 {
  x = F64(job.poles[pole].station)
  var length = 0.0
  if pole > 0 {
    length += curve(job, wire, pole - 1, stock, :cold).length_from_vertex(x)
  }

  if pole + 1 < job.poles.size {
    length -= curve(job, wire, pole, stock, :cold).length_from_vertex(x)
  }

  length * weight(wire)
}
