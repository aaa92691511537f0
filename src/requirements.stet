// How far above the ground the crew requires the wire to be.
import ./ground { Ground, Station }

pub type Clearance = Decimal(2)  // Meters, to a whole centimeter.
pub type Required = Clearance where 0 <= it <= 1000

// A road, or another part of the line that has its own clearance. It includes both of its edges.
pub data Crossing { name: Text, from: Station, to: Station, required: Required } where from < to

pub data Requirements { everywhere: Required, crossings: List<Crossing> = [] }

// A part of the line over which the ground is straight, and the required clearance doesn't change.
pub data Stretch { from: Station, to: Station, required: Required } where from < to

// Nobody asked for more anywhere inside the stretch, and somebody asked for this much over all of
// it.
spec fn Requirements.is_exact_for(self, stretch: Stretch) -> Bool {
  stretch.required >= @everywhere
    and (every crossing in @crossings {
      if crossing.from < stretch.to and stretch.from < crossing.to {
        stretch.required >= crossing.required
      }
    })
    and (stretch.required == @everywhere or any crossing in @crossings {
      crossing.required == stretch.required
        and crossing.from <= stretch.from
        and stretch.to <= crossing.to
    })
}

spec fn is_straight(ground: Ground, stretch: Stretch) -> Bool {
  every point in ground.points { point.station <= stretch.from or point.station >= stretch.to }
}

// Returns the greatest clearance that's required anywhere strictly between two stations.
fn Requirements.greatest_between(self, from: Station, to: Station) -> Required {
  claim result >= @everywhere
  claim every crossing in @crossings {
    if crossing.from < to and from < crossing.to { result >= crossing.required }
  }

  claim result == @everywhere or any crossing in @crossings {
    crossing.from < to and from < crossing.to and result == crossing.required
  }

  var greatest = @everywhere
  for crossing in @crossings {
    if crossing.from < to and from < crossing.to { greatest = max(greatest, crossing.required) }
  }

  greatest
}

// Returns the longest stretch that starts at `from`, and ends no later than `limit`.
fn Requirements.stretch_from(self, ground: Ground, from: Station, limit: Station) -> Stretch {
  require from < limit

  claim result.from == from and result.to <= limit
  claim @is_exact_for(result) and is_straight(ground, result)

  var to = limit
  if ground.next_station(from) is some(next) { to = min(to, next) }
  for index, crossing in @crossings {
    invariant every done in @crossings[..index] {
      not (from < done.from < to) and not (from < done.to < to)
    }

    if from < crossing.from < to { to = crossing.from }
    if from < crossing.to < to { to = crossing.to }
  }

  Stretch { from, to, required: @greatest_between(from, to) }
}

// Cuts the line between two stations at each ground point, and at each edge of a crossing.
pub fn Requirements.stretches(self, ground: Ground, from: Station, to: Station) -> List<Stretch> {
  require from < to

  // No part of the line is left out.
  claim result.size > 0 and result[0].from == from and result[result.size - 1].to == to
  claim every i in 1..result.size { result[i - 1].to == result[i].from }
  claim every stretch in result { from <= stretch.from and stretch.to <= to }
  claim every stretch in result { @is_exact_for(stretch) and is_straight(ground, stretch) }

  var stretches = List<Stretch>(), reached = from
  while reached < to {
    stretch = @stretch_from(ground, reached, to)
    stretches.push(stretch)
    reached = stretch.to
  }

  stretches
}
