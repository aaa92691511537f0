// Facts about rounding that the proofs about spots need.
part of span

proof fn height_survives(foot: F64, height: Height) {
  require foot.abs() <= 10_001.0

  spec centimeters = (foot + F64(height) - foot) * 100.0
  claim centimeters - 1.0002 <= F64(height.units / 10) <= centimeters + 1e-6
}

proof fn gap_survives(foot: F64, lower: Height, upper: Height) {
  require foot.abs() <= 10_001.0

  spec centimeters = (foot + F64(upper) - (foot + F64(lower))) * 100.0
  claim centimeters - 1.0002 <= F64((upper - lower).units.floor_div(10)) <= centimeters + 1e-6
}

proof fn stays_between(origin: Station, stretch: Stretch, along: F64) {
  require F64(stretch.from - origin) <= along <= F64(stretch.to - origin)

  claim F64(stretch.from) - 1e-6 <= F64(origin) + along <= F64(stretch.to) + 1e-6
}

proof fn slope_gives_share(first: F64, last: F64, part: F64, whole: F64) {
  claim if first.abs() <= 10_001.0
      and last.abs() <= 10_001.0
      and 0.0009 <= whole <= 5e6
      and 0.0 <= part <= whole {
    (first + (last - first) / whole * part - (first + (last - first) * (part / whole))).abs()
      <= 1e-6
  }
}

proof fn lies_in_span(spot: Spot, stretch: Stretch, from: Station, to: Station) {
  claim if from <= stretch.from
      and stretch.to <= to
      and spot.lies_between(stretch.from, stretch.to) {
    spot.lies_between(from, to)
  }
}

proof fn misses_the_poles(left: Station, right: Station, stretch: Stretch, parallel: F64) {
  require left <= stretch.from, stretch.to <= right

  spec start = F64(stretch.from - left)
  spec end = F64(stretch.to - left)
  claim (parallel <= start and stretch.from == left) or parallel.clamp(start, end) != 0.0
  claim (parallel >= end and stretch.to == right) or parallel.clamp(start, end) != F64(right - left)
}
