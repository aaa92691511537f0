// A wire between two poles on one day, and the spots where it has least to spare over the ground
// and under the wire above.
part proofs/span

import ./catenary { Catenary }
import ./ground { Ground, Meters, Station }
import ./requirements { Clearance, Required, Stretch }

pub type Height = Meters where 0 < it <= 1000

// Where a pole holds the wire. `height` is above the ground at its foot.
pub data Support { station: Station, height: Height }

pub fn Support.elevation(self, ground: Ground) -> F64 {
  ground.elevation_at(@station) + F64(@height)
}

pub type Curve {
  pub readonly left: Support,
  pub readonly right: Support,
  left_elevation: F64,
  catenary: Catenary,
}

// `parameter` is the horizontal tension divided by the weight per meter.
pub fn Curve.new(ground: Ground, left: Support, right: Support, parameter: F64) -> Curve {
  left_elevation = left.elevation(ground)
  rise = right.elevation(ground) - left_elevation
  curve = Catenary(F64(right.station - left.station), rise, parameter)
  Curve { left, right, left_elevation, catenary: curve }
}

// `along` is the horizontal distance from the left pole.
pub fn Curve.elevation_at(self, along: F64) -> F64 { @left_elevation + @catenary.height_at(along) }

// How steeply the wire climbs as it leaves each pole. It's negative where the wire hangs down.
pub fn Curve.climb_from_left(self) -> F64 { @catenary.slope_at(0.0) }

pub fn Curve.climb_from_right(self) -> F64 {
  -@catenary.slope_at(F64(@right.station - @left.station))
}

// A place where a wire passes over something. `lower` and `upper` are their elevations.
pub data Spot { station: F64, lower: F64, upper: F64, clearance: Clearance, required: Required }

// What there is to spare, which is negative if the wire is too low.
pub fn Spot.margin(self) -> Clearance {
  claim result.units == @clearance.units - @required.units

  @clearance - @required
}

// The clearance is the upper elevation less the lower, rounded down. The 10 nanometers by which it
// may be over are the rounding of those two at a pole.
pub spec fn Spot.is_rounded_down(self) -> Bool {
  centimeters = (@upper - @lower) * 100.0
  centimeters - 1.0002 <= F64(@clearance.units) <= centimeters + 1e-6
}

// It's between the two stations, to a micrometer.
pub spec fn Spot.lies_between(self, from: Station, to: Station) -> Bool {
  F64(from) - 1e-6 <= @station <= F64(to) + 1e-6
}

// The spot is at a pole, and its clearance is the pole's height, rounded down.
spec fn Spot.is_at(self, pole: Support, ground: Ground) -> Bool {
  ground.covers(pole.station)
    and @station == F64(pole.station)
    and @lower == ground.elevation_at(pole.station)
    and @upper == @lower + F64(pole.height)
    and @clearance.units * 10 <= pole.height.units < @clearance.units * 10 + 10
}

// A micrometer, in centimeters. It's taken off before rounding, so that floating-point error can't
// lift a clearance that's just short of a whole centimeter.
const error_allowance = 1e-4

fn rounded_down(meters: F64) -> Clearance {
  require meters.abs() <= 1e7

  // It's never too much, even if `meters` is half a micrometer over, and it loses about a
  // centimeter at most.
  claim F64(result.units) <= meters * 100.0 - 0.00005
  claim F64(result.units) >= meters * 100.0 - 1.0002

  centimeters = (meters * 100.0 - error_allowance).floor()
  Clearance.units(centimeters.to_int() else panic("it's in range"))
}

// At a pole the clearance is a figure from the job, so it needs no allowance for error.
fn Support.spot(self, ground: Ground, required: Required) -> Spot {
  claim result.is_at(self, ground) and result.is_rounded_down()

  foot = ground.elevation_at(@station)
  proof height_survives(foot, @height)
  Spot {
    station: F64(@station),
    lower: foot,
    upper: @elevation(ground),
    clearance: Clearance.units(@height.units / 10),
    required,
  }
}

// `below` is the elevation of what's under the wire, at the horizontal distance `along` from the
// left pole.
fn Curve.spot_at(self, along: F64, below: F64, required: Required) -> Spot {
  require not along.is_nan()

  // A spot at a pole would lose a centimeter here to the allowance for error, and a pole that holds
  // the wire at just the required height would fail.
  proved require along != 0.0 and along != F64(@right.station - @left.station)

  claim identical(result.station, F64(@left.station) + along)
  claim identical(result.upper, @elevation_at(along)) and identical(result.lower, below)
  claim result.is_rounded_down()
  claim F64(result.clearance.units) <= (result.upper - result.lower) * 100.0 - 0.00005

  above = @elevation_at(along)
  Spot {
    station: F64(@left.station) + along,
    lower: below,
    upper: above,
    clearance: rounded_down(above - below),
    required,
  }
}

// The elevation of a straight line between the ground at a stretch's ends.
spec fn Curve.straight_ground(self, ground: Ground, stretch: Stretch, along: F64) -> F64 {
  (start, end) = (F64(stretch.from - @left.station), F64(stretch.to - @left.station))
  (first, last) = (ground.elevation_at(stretch.from), ground.elevation_at(stretch.to))
  first + (last - first) * ((along - start) / (end - start))
}

// The wire curves upward and the ground is straight, so they're closest where they're parallel, or
// else at the end of the stretch that's nearest to there.
pub fn Curve.closest_spot(self, ground: Ground, stretch: Stretch) -> Spot {
  require @left.station <= stretch.from, stretch.to <= @right.station

  claim result.required == stretch.required
  claim result.lies_between(stretch.from, stretch.to)
  claim result.is_rounded_down()

  // Only a pole's own height goes without the allowance for error.
  spec is_at_pole = result.is_at(@left, ground) or result.is_at(@right, ground)
  claim is_at_pole or F64(result.clearance.units) <= (result.upper - result.lower) * 100.0 - 0.00005

  // The wire and the ground are both taken at the spot's own station.
  claim is_at_pole or any along: F64 {
    identical(result.station, F64(@left.station) + along)
      and identical(result.upper, @elevation_at(along))
      and (result.lower - @straight_ground(ground, stretch, along)).abs() <= 1e-6
  }

  start = F64(stretch.from - @left.station)
  end = F64(stretch.to - @left.station)
  ground_at_start = ground.elevation_at(stretch.from)
  ground_at_end = ground.elevation_at(stretch.to)
  slope = (ground_at_end - ground_at_start) / (end - start)
  parallel = @catenary.where_slope_is(slope)
  if parallel <= start and stretch.from == @left.station {
    return @left.spot(ground, stretch.required)
  }

  if parallel >= end and stretch.to == @right.station {
    return @right.spot(ground, stretch.required)
  }

  along = parallel.clamp(start, end)
  proof misses_the_poles(@left.station, @right.station, stretch, parallel)
  below = ground_at_start + slope * (along - start)
  spot = @spot_at(along, below, stretch.required)
  prove end - start >= 0.0009
  prove start <= along <= end
  prove 0.0 <= along - start <= end - start
  proof stays_between(@left.station, stretch, along)
  proof slope_gives_share(ground_at_start, ground_at_end, along - start, end - start)
  prove (below - @straight_ground(ground, stretch, along)).abs() <= 1e-6
  spot
}

// Spots with the same margin in centimeters are told apart by what was rounded away.
fn Spot.is_tighter_than(self, other: Spot) -> Bool {
  if @margin() != other.margin() { return @margin() < other.margin() }
  @upper - @lower - F64(@required) < other.upper - other.lower - F64(other.required)
}

// Returns the spot with the least margin. `stretches` have to run from one pole to the other.
pub fn Curve.tightest_spot(self, ground: Ground, stretches: [Stretch]) -> Spot {
  require stretches.size > 0

  claim every stretch in stretches { result.margin() <= @closest_spot(ground, stretch).margin() }
  claim any stretch in stretches { identical(result, @closest_spot(ground, stretch)) }
  claim result.is_rounded_down()
  claim if every stretch in stretches {
    @left.station <= stretch.from and stretch.to <= @right.station
  } {
    result.lies_between(@left.station, @right.station)
  }

  var tightest = @closest_spot(ground, stretches[0])
  for index in 1..stretches.size {
    spot = @closest_spot(ground, stretches[index])
    if spot.is_tighter_than(tightest) { tightest = spot }
  }

  prove every stretch in stretches {
    if @left.station <= stretch.from
        and stretch.to <= @right.station
        and tightest.lies_between(stretch.from, stretch.to) {
      tightest.lies_between(@left.station, @right.station)
    }
  } by {
    lies_in_span(tightest, stretch, @left.station, @right.station)
  }

  tightest
}

// The spot is at a pole, and its gap is the difference of the wires' heights there, rounded down.
spec fn Spot.is_gap_at(self, lower: Support, upper: Support) -> Bool {
  millimeters = upper.height.units - lower.height.units
  @station == F64(lower.station)
    and @clearance.units * 10 <= millimeters < @clearance.units * 10 + 10
}

// Both heights are figures from the job, so their gap needs no allowance for error.
fn Support.gap(self, above: Support, ground: Ground, required: Required) -> Spot {
  require above.station == @station, ground.covers(@station)

  claim result.is_gap_at(self, above) and result.is_rounded_down()

  proof gap_survives(ground.elevation_at(@station), @height, above.height)
  Spot {
    station: F64(@station),
    lower: @elevation(ground),
    upper: above.elevation(ground),
    clearance: Clearance.units((above.height - @height).units.floor_div(10)),
    required,
  }
}

// Returns where this wire is least far below the one above, and the lowest station in a tie.
//
// If the upper wire is the slacker, they're closest where they're parallel, or else at a pole.
// Otherwise they're closest at a pole, and that covers wires that are parallel all along. Floats
// can't tell those from wires that very nearly are, so the caller has to say which it is.
pub fn Curve.least_gap(
  self,
  above: Curve,
  is_above_slacker: Bool,
  ground: Ground,
  required: Required,
) -> Spot {
  require @left.station < @right.station
  require above.left.station == @left.station, above.right.station == @right.station

  claim result.required == required
  claim result.lies_between(@left.station, @right.station)
  claim result.is_rounded_down()

  // It's never more than there is at either pole.
  spec at_left = above.left.height.units - @left.height.units
  spec at_right = above.right.height.units - @right.height.units
  claim result.clearance.units * 10 <= min(at_left, at_right)

  // Only a gap at a pole goes without the allowance for error, and a tie goes to the left one.
  spec is_at_pole = if at_left <= at_right {
    result.is_gap_at(@left, above.left)
  } else {
    result.is_gap_at(@right, above.right)
  }

  claim is_at_pole or is_above_slacker
  claim is_at_pole or F64(result.clearance.units) <= (result.upper - result.lower) * 100.0 - 0.00005

  // Both wires are taken at the spot's own station.
  claim is_at_pole or any along: F64 {
    identical(result.station, F64(@left.station) + along)
      and identical(result.upper, above.elevation_at(along))
      and identical(result.lower, @elevation_at(along))
  }

  (left, right) = (above.left.height - @left.height, above.right.height - @right.height)
  at_pole = if left <= right {
    @left.gap(above.left, ground, required)
  } else {
    @right.gap(above.right, ground, required)
  }

  if not is_above_slacker { return at_pole }

  run = F64(@right.station - @left.station)
  var along = above.catenary.where_parallel_to(@catenary)
  if not (0.0 < along < run) {
    if left != right { return at_pole }

    // Wires that are equally far apart at both poles have to be closer in between. These are so
    // nearly parallel that rounding has lost the place, and the middle is as close as any.
    along = run / 2.0
  }

  between = above.spot_at(along, @elevation_at(along), required)
  if between.clearance <= at_pole.clearance { between } else { at_pole }
}
