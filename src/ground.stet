// The measured ground, which is taken to run straight from each point to the next.

pub type Meters = Decimal(3)

// These ranges hold any real line, and keep floating-point error far below a micrometer.
pub type Station = Meters where -1_000_000 <= it <= 1_000_000  // A distance along the line.
pub type Elevation = Meters where -10_000 <= it <= 10_000

pub data Point { station: Station, elevation: Elevation }

pub data Ground { points: List<Point> }
  where points.size >= 2, every i in 1..points.size { points[i - 1].station < points[i].station }

pub fn Ground.covers(self, station: Station) -> Bool {
  @points[0].station <= station <= @points[@points.size - 1].station
}

pub fn Ground.elevation_at(self, station: Station) -> F64 {
  require @covers(station)

  claim -10_001.0 <= result <= 10_001.0
  claim every point in @points {
    if point.station == station { result == F64(point.elevation) }
  }

  after = @points.partition_point(point => point.station < station)
  right = @points[after]
  if right.station == station { return F64(right.elevation) }

  left = @points[after - 1]
  share = F64(station - left.station) / F64(right.station - left.station)
  F64(left.elevation) + share * F64(right.elevation - left.elevation)
}

// Returns the first measured station after this one.
pub fn Ground.next_station(self, station: Station) -> Station? {
  claim if result is some(next) { next > station }
  claim every point in @points {
    if point.station > station { result is some(next) and next <= point.station }
  }

  next = try @points.get(@points.partition_point(point => point.station <= station))
  next.station
}
