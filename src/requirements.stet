// How far above the ground the crew requires the wire to be.
import ./ground { Ground, Station }

pub type Clearance = Decimal(2)  // Meters, to a whole centimeter.
pub type Required = Clearance where 0 <= it <= 1000

// A road, or another part of the line that has its own clearance. It includes both of its edges.
pub data Crossing { name: Text, from: Station, to: Station, required: Required } where from < to

pub data Requirements { everywhere: Required, crossings: List<Crossing> = [] }

// A part of the line over which the ground is straight, and the required clearance doesn't change.
pub data Stretch { from: Station, to: Station, required: Required } where from < to

// Returns the greatest clearance that's required anywhere strictly between two stations.
fn Requirements.greatest_between(self, from: Station, to: Station) -> Required {
  var greatest = @everywhere
  for crossing in @crossings {
    if crossing.from < to and from < crossing.to { greatest = max(greatest, crossing.required) }
  }

  greatest
}

// Returns the longest stretch that starts at `from`, and ends no later than `limit`.
fn Requirements.stretch_from(self, ground: Ground, from: Station, limit: Station) -> Stretch {
  require from < limit

  var to = limit
  if ground.next_station(from) is some(next) { to = min(to, next) }
  for crossing in @crossings {
    if from < crossing.from < to { to = crossing.from }
    if from < crossing.to < to { to = crossing.to }
  }

  Stretch { from, to, required: @greatest_between(from, to) }
}

// Cuts the line between two stations at each ground point, and at each edge of a crossing.
pub fn Requirements.stretches(self, ground: Ground, from: Station, to: Station) -> List<Stretch> {
  require from < to

  var stretches = List<Stretch>(), reached = from
  while reached < to {
    stretch = @stretch_from(ground, reached, to)
    stretches.push(stretch)
    reached = stretch.to
  }

  stretches
}
