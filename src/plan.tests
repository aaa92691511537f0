import sim
import ./ground { Elevation, Ground, Point, Station }
import ./job { Amount, Pole, Tension, Weight }
import ./requirements { Crossing, Required, Requirements }
import ./span { Height }

// Three level spans of 100 m, with the second pole missing, and 7 m required over a road halfway
// along the first. The hot wire sags 1.25 m, and the cold one 0.25 m.
fn level_job(lengths: [Height]) -> Job {
  Job {
    title: "",
    weight: Weight { amount: 1, unit: :newtons_per_meter },
    hot: newtons(1000),
    cold: newtons(5000),
    ground: Ground {
      points: [Point { station: 0, elevation: 0 }, Point { station: 300, elevation: 0 }],
    },
    requirements: Requirements {
      everywhere: 5,
      crossings: [Crossing { name: "road", from: 45, to: 55, required: 7 }],
    },
    poles: [
      Pole { name: "A", station: 0, height: 8 },
      Pole { name: "B", station: 100, height: none },
      Pole { name: "C", station: 200, height: 8 },
      Pole { name: "D", station: 300, height: 8 },
    ],
    stock: lengths.map(length => Stock { length, buried: 2, height: length - 2 }),
  }
}

fn newtons(amount: Amount) -> Tension { Tension { amount, unit: :newtons } }

test "the shortest pole that passes is chosen, in whatever order the stock is listed" {
  plan = Plan(level_job([13, 9, 11, 10, 12]))
  expect plan.trials.map(trial => trial.passes()) == [true, false, true, false, true]
  expect plan.chosen == 2
}

test "of two equal poles, the first is chosen" { expect Plan(level_job([9, 11, 11])).chosen == 1 }

test "no pole is chosen if all are too short" { expect Plan(level_job([9, 10])).chosen is none }

test "a pole has to pass on the cold day too" {
  plan = Plan(Job { ..level_job([10, 11]), hot: newtons(5000), cold: newtons(1000) })
  expect plan.trials[0].spans[0].tighter_day() == :cold
  expect plan.chosen == 1
}

test "exactly the required clearance passes, and a centimeter less doesn't" {
  var job = level_job([10])
  job.requirements.crossings[0].required = 6.74
  expect Plan(job).chosen == 0
  job.requirements.crossings[0].required = 6.75
  expect Plan(job).chosen is none
}

test "no pole is chosen if a span further along is too low" {
  var job = level_job([11, 20])
  job.requirements.crossings.push(Crossing { name: "track", from: 240, to: 260, required: 7 })
  expect Plan(job).chosen is none
}

fn lifted(trial: Trial) -> List<Bool> { trial.uplifts.map(uplift => uplift is not none) }

test "a short pole between two taller ones is pulled upward" {
  // Each span weighs down on it with 50 N, and lifts it by 5000 N * 2 m / 100 m.
  trial = try_pole(level_job([8]), Stock { length: 8, buried: 2, height: 6 })
  expect lifted(trial) == [false, true, false, false]
  expect trial.uplifts[1] is some(newtons) and newtons.is_near(100.0, 0.1)
}

test "a tall pole lifts an end pole first, as that has no other span to hold it down" {
  trials = Plan(level_job([10.9, 11.1, 12.1])).trials
  expect lifted(trials[0]) == [false, false, false, false]
  expect lifted(trials[1]) == [true, false, false, false]
  expect lifted(trials[2]) == [true, false, true, false]
}

test "uplift doesn't rule a pole out" { expect Plan(level_job([15])).chosen == 0 }

// A slow model, which shares no arithmetic with the program. It finds the textbook curve by
// bisection, and walks under it in steps that land on every ground point and edge of a crossing.

const model_step = 0.25

fn model_ground(job: Job, x: F64) -> F64 {
  points = job.ground.points.map(point => (F64(point.station), F64(point.elevation)))
  after = points[1..].find_where(point => x <= point.0) else panic("x is on the ground")
  ((x0, y0), (x1, y1)) = (points[after], points[after + 1])
  (y0 * (x1 - x) + y1 * (x - x0)) / (x1 - x0)
}

// y = base + parameter * cosh((x - vertex) / parameter), between the stations `from` and `to`.
data ModelWire { from: F64, to: F64, parameter: F64, vertex: F64, base: F64 }

fn ModelWire.at(self, x: F64) -> F64 { @base + @parameter * ((x - @vertex) / @parameter).cosh() }

// The model's wire weighs 1 N/m, so a length of it is also its weight.
fn ModelWire.length_from_vertex(self, x: F64) -> F64 {
  @parameter * ((x - @vertex) / @parameter).sinh()
}

fn model_wire(job: Job, span: Size, stock: Stock, tension: Tension) -> ModelWire {
  (left, right) = (job.poles[span], job.poles[span + 1])
  (from, to, parameter) = (F64(left.station), F64(right.station), F64(tension.amount))
  start = model_ground(job, from) + F64(left.height else stock.height)
  end = model_ground(job, to) + F64(right.height else stock.height)
  var wire = ModelWire { from, to, parameter, vertex: 0.0, base: 0.0 }
  var low = from - 10.0 * parameter, high = to + 10.0 * parameter
  for _ in 0..80 {
    wire.vertex = (low + high) / 2.0
    if wire.at(to) - wire.at(from) > end - start { low = wire.vertex } else { high = wire.vertex }
  }

  wire.base = start - wire.at(from)
  wire
}

fn model_margin_at(job: Job, wire: ModelWire, x: F64) -> F64 {
  var required = F64(job.requirements.everywhere)
  for crossing in job.requirements.crossings {
    (from, to) = (F64(crossing.from), F64(crossing.to))
    is_under_span = from < wire.to and to > wire.from
    if is_under_span and from <= x <= to { required = max(required, F64(crossing.required)) }
  }

  wire.at(x) - model_ground(job, x) - required
}

fn model_margin(job: Job, wire: ModelWire) -> F64 {
  var least = F64.infinity(), x = wire.from
  while x <= wire.to {
    least = min(least, model_margin_at(job, wire, x))
    x += model_step
  }

  least
}

// The weight of cold wire that hangs on a pole, from the vertex on one side to that on the other.
fn model_load(job: Job, pole: Size, stock: Stock) -> F64 {
  x = F64(job.poles[pole].station)
  var load = 0.0
  if pole > 0 {
    load += model_wire(job, pole - 1, stock, job.cold).length_from_vertex(x)
  }

  if pole + 1 < job.poles.size {
    load -= model_wire(job, pole, stock, job.cold).length_from_vertex(x)
  }

  load
}

fn draw(low: Int, high: Int) -> Int { low + Sim.below(high - low + 1) }

fn drawn_job() -> Job {
  count = draw(2, 4)
  replaced = draw(0, count - 1)
  var poles = List<Pole>(), end = 0
  for index in 0..count {
    if index > 0 { end += draw(10, 70) }
    height: Height? = if index == replaced { none } else { Height.units(draw(7000, 11_000)) }
    poles.push(Pole { name: "{index}", station: Station(end), height })
  }

  var points = List<Point>(), station = -draw(0, 5)
  while points.last() is not some(last) or last.station < Station(end) {
    points.push(Point { station: Station(station), elevation: Elevation.units(draw(-1500, 1500)) })
    station += draw(1, 40)
  }

  crossings = List.filled_by(draw(0, 3), _ => {
    from = draw(0, end - 1)
    required = Required.units(draw(300, 800))
    Crossing { name: "", from: Station(from), to: Station(from + draw(1, 30)), required }
  })

  lengths = List.filled_by(draw(1, 4), _ => Height(draw(7, 16)))
  Job {
    ..level_job(lengths),
    hot: newtons(Amount(draw(100, 1000))),
    cold: newtons(Amount(draw(100, 3000))),
    ground: Ground { points },
    requirements: Requirements { everywhere: Required.units(draw(300, 600)), crossings },
    poles,
  }
}

// Returns the least margin in the whole line, by the model.
fn expect_trial_matches_model(job: Job, trial: Trial) -> F64 {
  var least = F64.infinity()
  for span, check in trial.spans {
    for (spot, tension) in [(check.hot, job.hot), (check.cold, job.cold)] {
      wire = model_wire(job, span, trial.stock, tension)
      margin = model_margin(job, wire)
      expect -1e-7 <= margin - F64(spot.margin()) < 0.0102
      expect model_margin_at(job, wire, spot.station) <= margin + 1e-7
      least = min(least, margin)
    }
  }

  for pole, uplift in trial.uplifts {
    expect (uplift else 0.0).is_near(max(-model_load(job, pole, trial.stock), 0.0), 1e-5)
  }

  least
}

test "clearances, uplift and the choice match the model" (_run: u32) {
  job = drawn_job()
  plan = Plan(job)
  chosen_length = plan.chosen.map(index => job.stock[index].length)
  for index, trial in plan.trials {
    least = expect_trial_matches_model(job, trial)
    if plan.chosen == index { expect least >= -1e-7 }

    // The model's steps can miss up to 0.2 mm of sag.
    if least > 0.0002 {
      expect chosen_length is some(length) and length <= trial.stock.length
    }
  }
}
