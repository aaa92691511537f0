import ./ground { Point }

fn level_ground(stations: [Station]) -> Ground {
  Ground { points: stations.map(station => Point { station, elevation: 0 }) }
}

fn crossing(from: Station, to: Station, required: Required) -> Crossing {
  Crossing { name: "", from, to, required }
}

fn cut(crossings: List<Crossing>, from: Station, to: Station) -> Text {
  Requirements { everywhere: 5, crossings }.stretches(level_ground([0, 50, 100]), from, to)
    .map(stretch => "{F64(stretch.from)}-{F64(stretch.to)}:{F64(stretch.required)}")
    .join(" ")
}

test "a span is cut at ground points and at the edges of crossings" {
  expect cut([], 10, 40) == "10-40:5"
  expect cut([], 0, 100) == "0-50:5 50-100:5"
  expect cut([crossing(40, 60, 7)], 0, 100) == "0-40:5 40-50:7 50-60:7 60-100:5"
}

test "where requirements overlap, the greatest applies" {
  expect cut([crossing(20, 40, 6), crossing(10, 30, 8)], 0, 50)
    == "0-10:5 10-20:8 20-30:8 30-40:6 40-50:5"
  expect cut([crossing(10, 20, 3)], 0, 50) == "0-10:5 10-20:5 20-50:5"
}

test "a crossing may run past a pole, or end at one" {
  expect cut([crossing(0, 20, 7)], 10, 40) == "10-20:7 20-40:5"
  expect cut([crossing(0, 10, 7), crossing(40, 45, 7)], 10, 40) == "10-40:5"
}
