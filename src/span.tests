import ./ground { Elevation, Point }
import ./requirements { Crossing, Requirements }

// A span from 0 to 100, whose wire sags 1.25026 m if it's level.
fn tightest(
  points: [(Station, Elevation)],
  heights: (Height, Height) = (8, 8),
  crossings: List<Crossing> = [],
) -> Spot {
  ground = Ground { points: points.map(((station, elevation)) => Point { station, elevation }) }
  left = Support { station: 0, height: heights.0 }
  right = Support { station: 100, height: heights.1 }
  stretches = Requirements { everywhere: 5, crossings }.stretches(ground, 0, 100)
  Curve(ground, left, right, 1000.0).tightest_spot(ground, stretches)
}

test "over level ground the tightest spot is halfway, where nothing was measured" {
  spot = tightest([(0, 20), (100, 20)])
  expect spot.station.is_near(50.0, 1e-6)
  expect spot.clearance == 6.74  // It's 6.7497.
  expect spot.margin() == 1.74
}

test "on a slope it isn't the wire's lowest point" {
  expect tightest([(0, 0), (100, 20)]).station.is_near(50.1, 0.1)
}

test "a narrow bank isn't missed" {
  spot = tightest([(0, 0), (9.999, 0), (10, 3), (10.001, 0), (100, 0)])
  expect spot.station == 10.0 and spot.clearance == 4.54
}

test "the edge of a road can be tighter than a spot where the wire is lower" {
  road = Crossing { name: "road", from: 80, to: 90, required: 7 }
  spot = tightest([(0, 0), (100, 0)], crossings: [road])
  expect spot.station == 80.0 and spot.clearance == 7.19 and spot.required == 7
}

test "at a pole the clearance is exact" {
  gorge: List<(Station, Elevation)> = [(0, 0.1), (50, -30), (100, 0.7)]
  left = tightest(gorge, heights: (5, 9))
  expect left.station == 0.0 and left.clearance == 5
  right = tightest(gorge, heights: (9, 5.009))
  expect right.station == 100.0 and right.clearance == 5
}

test "a wire that would reach the ground has a negative clearance" {
  expect tightest([(0, 0), (100, 0)], heights: (1, 1)).clearance == -0.26
}

expect rounded_down(6.999) == 6.99
expect rounded_down(7.00001) == 7
expect rounded_down(7.000000000001) == 6.99
expect rounded_down(-0.001) == -0.01
