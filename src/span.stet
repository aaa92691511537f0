// The wire between two poles on one day, and the spot where it has least to spare.
import ./catenary { Catenary }
import ./ground { Ground, Meters, Station }
import ./requirements { Clearance, Required, Stretch }

pub type Height = Meters where 0 < it <= 1000

// Where a pole holds the wire. `height` is above the ground at its foot.
pub data Support { station: Station, height: Height }

pub fn Support.elevation(self, ground: Ground) -> F64 {
  ground.elevation_at(@station) + F64(@height)
}

pub type Wire { left: Support, right: Support, left_elevation: F64, curve: Catenary }

// `parameter` is the horizontal tension divided by the weight per meter.
pub fn Wire.new(ground: Ground, left: Support, right: Support, parameter: F64) -> Wire {
  left_elevation = left.elevation(ground)
  rise = right.elevation(ground) - left_elevation
  curve = Catenary(F64(right.station - left.station), rise, parameter)
  Wire { left, right, left_elevation, curve }
}

// `along` is the horizontal distance from the left pole.
pub fn Wire.elevation_at(self, along: F64) -> F64 { @left_elevation + @curve.height_at(along) }

// How steeply the wire climbs as it leaves each pole. It's negative where the wire hangs down.
pub fn Wire.climb_from_left(self) -> F64 { @curve.slope_at(0.0) }
pub fn Wire.climb_from_right(self) -> F64 { -@curve.slope_at(F64(@right.station - @left.station)) }

// A place under the wire. `ground` and `wire` are elevations.
pub data Spot { station: F64, ground: F64, wire: F64, clearance: Clearance, required: Required }

// What there is to spare, which is negative if the wire is too low.
pub fn Spot.margin(self) -> Clearance { @clearance - @required }

// A micrometer, in centimeters. It's taken off before rounding, so that floating-point error can't
// lift a clearance that's just short of a whole centimeter.
const error_allowance = 1e-4

fn rounded_down(meters: F64) -> Clearance {
  require meters.abs() <= 1e7

  // It's never too much, even if `meters` is half a micrometer over, and it loses about a
  // centimeter at most.
  claim F64(result.units) <= meters * 100.0 - 0.00005
  claim F64(result.units) >= meters * 100.0 - 1.0002

  centimeters = (meters * 100.0 - error_allowance).floor()
  Clearance.units(centimeters.to_int() else panic("it's in range"))
}

// At a pole the clearance is a figure from the job, so it needs no allowance for error.
fn Support.spot(self, ground: Ground, required: Required) -> Spot {
  claim result.clearance.units * 10 <= @height.units < result.clearance.units * 10 + 10

  Spot {
    station: F64(@station),
    ground: ground.elevation_at(@station),
    wire: @elevation(ground),
    clearance: Clearance.units(@height.units / 10),
    required,
  }
}

// The wire curves upward and the ground is straight, so they're closest where they're parallel, or
// else at the end of the stretch that's nearest to there.
pub fn Wire.closest_spot(self, ground: Ground, stretch: Stretch) -> Spot {
  claim result.required == stretch.required

  start = F64(stretch.from - @left.station)
  end = F64(stretch.to - @left.station)
  ground_at_start = ground.elevation_at(stretch.from)
  slope = (ground.elevation_at(stretch.to) - ground_at_start) / (end - start)
  parallel = @curve.where_slope_is(slope)
  if parallel <= start and stretch.from == @left.station {
    return @left.spot(ground, stretch.required)
  }

  if parallel >= end and stretch.to == @right.station {
    return @right.spot(ground, stretch.required)
  }

  along = parallel.clamp(start, end)
  below = ground_at_start + slope * (along - start)
  above = @elevation_at(along)
  Spot {
    station: F64(@left.station) + along,
    ground: below,
    wire: above,
    clearance: rounded_down(above - below),
    required: stretch.required,
  }
}

// Spots with the same margin in centimeters are told apart by what was rounded away.
fn Spot.is_tighter_than(self, other: Spot) -> Bool {
  if @margin() != other.margin() { return @margin() < other.margin() }
  @wire - @ground - F64(@required) < other.wire - other.ground - F64(other.required)
}

// Returns the spot with the least margin. `stretches` have to run from one pole to the other.
pub fn Wire.tightest_spot(self, ground: Ground, stretches: [Stretch]) -> Spot {
  require stretches.size > 0

  claim every stretch in stretches { result.margin() <= @closest_spot(ground, stretch).margin() }
  claim any stretch in stretches { identical(result, @closest_spot(ground, stretch)) }

  var tightest = @closest_spot(ground, stretches[0])
  for index in 1..stretches.size {
    spot = @closest_spot(ground, stretches[index])
    if spot.is_tighter_than(tightest) { tightest = spot }
  }

  tightest
}
