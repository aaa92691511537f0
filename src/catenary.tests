type Run = Int where 1 <= it <= 500
type Rise = Int where -200 <= it <= 200
type Parameter = Int where 100 <= it <= 100_000

test "a level span sags as the textbook says" {
  // 100 * (cosh(0.5) - 1), where a parabola would give 12.5.
  wire = Catenary(100.0, 0.0, 100.0)
  expect wire.height_at(50.0).is_near(-12.762596520638, 1e-9)
  expect wire.where_slope_is(0.0).is_near(50.0, 1e-9)
}

test "a very tight wire keeps its small sag" {
  expect Catenary(100.0, 0.0, 1e9).height_at(50.0).is_near(-1.25e-6, 1e-15)
}

test "the wire meets both of its ends" (run: Run, rise: Rise, parameter: Parameter) {
  wire = Catenary(F64(run), F64(rise), F64(parameter))
  expect wire.height_at(0.0) == 0.0
  expect wire.height_at(F64(run)).is_near(F64(rise), 1e-9)
}

test "the ends carry the weight of the wire between them" (
  run: Run,
  rise: Rise,
  parameter: Parameter,
) {
  wire = Catenary(F64(run), F64(rise), F64(parameter))
  step = F64(run) / 1000.0
  var length = 0.0
  for i in 0..1000 {
    length += step.hypot(wire.height_at(F64(i + 1) * step) - wire.height_at(F64(i) * step))
  }

  carried = (wire.slope_at(F64(run)) - wire.slope_at(0.0)) * F64(parameter)
  expect carried.is_near(length, 1e-3)
}

test "a slope is found where the wire has it" (run: Run, rise: Rise, parameter: Parameter) {
  wire = Catenary(F64(run), F64(rise), F64(parameter))
  x = F64(run) / 3.0
  expect wire.where_slope_is(wire.slope_at(x)).is_near(x, 1e-6)
}

test "two curves are parallel where they're said to be" (
  run: Run,
  rise: Rise,
  parameter: Parameter,
) {
  slack = Catenary(F64(run), F64(rise), F64(parameter))
  taut = Catenary(F64(run), F64(rise), 2.0 * F64(parameter))
  x = slack.where_parallel_to(taut)
  expect 0.0 < x < F64(run) and slack.slope_at(x).is_near(taut.slope_at(x), 1e-9)
}
