import ./ground { Ground, Point }
import ./job { Amount, Pole, Tension, Weight }
import ./model
import ./random_job
import ./requirements { Clearance, Crossing }
import ./span { Height }

// Three level spans of 100 m, with the second pole missing, and 7 m required over a road halfway
// along the first. The hot wire sags 1.25 m, and the cold one 0.25 m.
fn level_job(lengths: [Height], hot: Amount = 1000, cold: Amount = 5000) -> Job {
  weight = Weight { amount: 1, unit: :newtons_per_meter }
  Job {
    title: "",
    wires: [Wire { name: "Top", weight, hot: newtons(hot), cold: newtons(cold), clearance: 5 }],
    ground: Ground {
      points: [Point { station: 0, elevation: 0 }, Point { station: 300, elevation: 0 }],
    },
    crossings: [Crossing { name: "road", from: 45, to: 55, required: 7 }],
    poles: [
      Pole { name: "A", station: 0, height: 8 },
      Pole { name: "B", station: 100, height: none },
      Pole { name: "C", station: 200, height: 8 },
      Pole { name: "D", station: 300, height: 8 },
    ],
    stock: lengths.map(length => Stock { length, buried: 2, height: length - 2 }),
  }
}

fn newtons(amount: Amount) -> Tension { Tension { amount, unit: :newtons } }

test "the shortest pole that passes is chosen, in whatever order the stock is listed" {
  plan = Plan(level_job([13, 9, 11, 10, 12]))
  expect plan.trials.map(trial => trial.passes()) == [true, false, true, false, true]
  expect plan.chosen == 2
}

test "of two equal poles, the first is chosen" { expect Plan(level_job([9, 11, 11])).chosen == 1 }

test "no pole is chosen if all are too short" { expect Plan(level_job([9, 10])).chosen is none }

test "if none passes, the one that holds the wire highest is shown, and not the longest" {
  var job = level_job([9, 10, 8])
  job.stock.push(Stock { length: 12, buried: 5, height: 7 })
  expect Plan(job).chosen is none and Plan(job).shown() == 1
}

test "the shortest pole that passes is chosen, and not the lowest" {
  var job = level_job([12, 13])
  job.stock[1] = Stock { length: 13, buried: 4, height: 9 }
  expect Plan(job).trials.all(trial => trial.passes())
  expect Plan(job).chosen == 0 and Plan(job).shown() == 0
}

test "a span's mark is for the hot day if both have the same centimeters to spare" {
  // With 1001 N hot and 1000 N cold, the wire sags 1.249 m and 1.2503 m.
  for (hot, day) in [(999, Weather.hot), (1000, :hot), (1001, :cold)] {
    job = level_job([10], hot: Amount(hot), cold: 1000)
    expect Plan(job).trials[0].wires[0].spans[0].tighter_day() == day
  }

  // The cold wire sags 1.249 m, and the hot one 1.244 m.
  job = level_job([10], hot: 1005, cold: 1001)
  expect Plan(job).trials[0].wires[0].spans[0].tighter_day() == :hot
}

test "a pole has to pass on the cold day too" {
  plan = Plan(level_job([10, 11], hot: 5000, cold: 1000))
  expect plan.trials[0].wires[0].spans[0].tighter_day() == :cold
  expect plan.chosen == 1
}

test "exactly the required clearance passes, and a centimeter less doesn't" {
  var job = level_job([10])
  job.crossings[0].required = 6.74
  expect Plan(job).chosen == 0
  job.crossings[0].required = 6.75
  expect Plan(job).chosen is none
}

test "no pole is chosen if a span further along is too low" {
  var job = level_job([11, 20])
  job.crossings.push(Crossing { name: "track", from: 240, to: 260, required: 7 })
  expect Plan(job).chosen is none
}

fn lifted(trial: Trial) -> List<Bool> { trial.wires[0].uplifts.map(uplift => uplift is not none) }

test "a short pole between two taller ones is pulled upward" {
  // Each span weighs down on it with 50 N, and lifts it by 5000 N * 2 m / 100 m.
  trial = try_pole(level_job([8]), Stock { length: 8, buried: 2, height: 6 })
  expect lifted(trial) == [false, true, false, false]
  expect trial.wires[0].uplifts[1] is some(newtons) and newtons.is_near(100.0, 0.1)
}

test "a tall pole lifts an end pole first, as that has no other span to hold it down" {
  trials = Plan(level_job([10.9, 11.1, 12.1])).trials
  expect lifted(trials[0]) == [false, false, false, false]
  expect lifted(trials[1]) == [true, false, false, false]
  expect lifted(trials[2]) == [true, false, true, false]
}

test "uplift doesn't rule a pole out" { expect Plan(level_job([15])).chosen == 0 }

// The same line, with a wire like the top one hung 1 m under it. It needs 4 m everywhere.
fn two_wire_job(lengths: [Height]) -> Job {
  var job = level_job(lengths)
  job.wires.push(Wire { ..job.wires[0], name: "Phone", clearance: 4, below: 1 })
  job
}

test "a crossing binds a lower wire, unless that has its own figure" {
  var job = two_wire_job([11, 12, 13])
  expect Plan(job).chosen == 2
  job.wires[1].own_figures[(45, 55)] = 6.5
  expect Plan(job).chosen == 1
  job.wires[1].own_figures[(45, 55)] = 7.5
  expect Plan(job).chosen is none
}

test "a wire's own figure is for it alone, and can't be less than its general clearance" {
  var job = two_wire_job([10, 11])
  job.wires[1].own_figures[(45, 55)] = 1
  expect Plan(job).chosen == 1
  expect Plan(job).trials[0].wires.map(wire => wire.spans[0].hot.required) == [7, 4]
}

test "a wire that's fixed on the new pole doesn't rise with it, and can pull it up alone" {
  var job = two_wire_job([10, 10.5])
  job.wires[1].fixed_heights[1] = 5
  trials = Plan(job).trials
  expect trials[0].wires[1] == trials[1].wires[1]
  expect trials[0].wires.map(wire => wire.uplifts[1] is not none) == [false, true]
}

// The first span's gap on the hot day, with a new pole that holds the top wire at 8 m.
fn first_gap(job: Job) -> Spot {
  try_pole(job, Stock { length: 10, buried: 2, height: 8 }).wires[1].gaps[0].hot
}

test "a pole has to keep the gap, and exactly enough passes" {
  var job = two_wire_job([13])
  job.wires[1].gap = 1
  expect Plan(job).chosen == 0
  job.wires[1].gap = 1.01
  expect Plan(job).chosen is none
}

test "a gap has to be kept on each day, with both wires at that day's tension" {
  var job = two_wire_job([13])
  job.wires[1].gap = 1
  day = each(Weather.all)
  if day is :hot { job.wires[1].hot = newtons(1100) } else { job.wires[1].cold = newtons(5500) }
  expect Plan(job).chosen is none
  expect Plan(job).trials[0].wires[1].gaps.all(gap => gap.tighter_day() == day)
}

test "a taller pole can fail, by lifting a wire up to one that's fixed" {
  var job = two_wire_job([12, 11, 10])
  job.crossings = []
  job.wires[1].fixed_heights[1] = 7
  job.wires.push(Wire { ..job.wires[0], name: "Fiber", clearance: 3, below: 2, gap: 0.5 })
  expect Plan(job).trials.map(trial => trial.passes()) == [false, false, true]
}

test "the gap between parallel wires is exact, whatever their weights and units" {
  var job = two_wire_job([10])
  times = Amount(each(1..=40))
  job.wires[0].weight = Weight { amount: 0.1, unit: :kilograms_per_meter }
  job.wires[0].hot = Tension { amount: 0.3, unit: :kilonewtons }
  job.wires[1].weight = each(
    Weight { amount: Amount.units(times.units / 10), unit: :kilograms_per_meter },
    Weight {
      amount: times.mul(Amount(0.980665), :floor) else panic("it fits"),
      unit: :newtons_per_meter,
    },
  )
  job.wires[1].hot = newtons(times * 300)
  job.ground.points[1].elevation = 37.123
  expect first_gap(job).clearance == 1 and first_gap(job).station == 0.0
}

test "wires that are very nearly parallel don't get the benefit of it" {
  var job = two_wire_job([10])
  job.ground.points[1].elevation = each(0, 37.123, -9000)
  tension = each(Amount(1), 1000, 999_999)
  job.wires[0].hot = Tension { amount: tension, unit: :kilonewtons }
  job.wires[1].hot = Tension { amount: tension + 0.000001, unit: :kilonewtons }
  expect first_gap(job).clearance == 0.99 and 0.0 < first_gap(job).station < 100.0

  job.wires[1].hot.amount = tension - 0.000001
  expect first_gap(job).clearance == 1 and first_gap(job).station == 0.0
}

test "at a pole a gap is exact, and is rounded down even if the wires cross" {
  (height, gap) =
    each((Height(7.1), Clearance(0.9)), (7.001, 0.99), (8, 0), (8.001, -0.01), (9, -1))
  var job = two_wire_job([10])
  job.wires[1].fixed_heights[1] = height
  expect first_gap(job).clearance == gap and first_gap(job).station == 100.0
}

test "wires can cross in the middle of a span" {
  // The top one sags 1.25026 m, and the lower one 0.125 m.
  var job = two_wire_job([10])
  job.wires[1].hot = newtons(10_000)
  expect first_gap(job).clearance == -0.13 and first_gap(job).station.is_near(50.0, 1e-6)
}

// Returns the least that a lower wire has to spare under the one above, by the model.
fn expect_gaps_match_model(job: Job, level: Size, stock: Stock, gaps: [SpanCheck]) -> F64 {
  var least = F64.infinity()
  wire = job.wires[level]
  expect gaps.size == job.poles.size - 1
  for span, spots in gaps {
    for (spot, weather) in [(spots.hot, Weather.hot), (spots.cold, Weather.cold)] {
      upper = model.curve(job, job.wires[level - 1], span, stock, weather)
      lower = model.curve(job, wire, span, stock, weather)
      gap = model.least_gap(upper, lower)
      expect -1e-7 <= gap - F64(spot.clearance) < 0.0102
      expect spot.upper - spot.lower <= gap + 1e-7
      expect upper.from - 1e-9 <= spot.station <= upper.to + 1e-9
      expect spot.upper.is_near(upper.at(spot.station), 1e-7)
      expect spot.lower.is_near(lower.at(spot.station), 1e-7)
      expect spot.required == wire.gap
      least = min(least, gap - F64(wire.gap))
    }
  }

  least
}

// Returns the wire's least margin in the whole line, by the model.
fn expect_wire_matches_model(job: Job, wire: Wire, stock: Stock, check: WireCheck) -> F64 {
  var least = F64.infinity()
  expect check.spans.size == job.poles.size - 1
  for span, spots in check.spans {
    for (spot, weather) in [(spots.hot, Weather.hot), (spots.cold, Weather.cold)] {
      curve = model.curve(job, wire, span, stock, weather)
      margin = model.least_margin(job, wire, curve)
      expect -1e-7 <= margin - F64(spot.margin()) < 0.0102
      expect model.margin_at(job, wire, curve, spot.station) <= margin + 1e-7
      expect curve.from - 1e-9 <= spot.station <= curve.to + 1e-9
      expect spot.upper.is_near(curve.at(spot.station), 1e-7)
      expect spot.lower.is_near(model.ground(job, spot.station), 1e-7)
      expect F64(spot.required) == model.required(job, wire, curve, spot.station)
      least = min(least, margin)
    }
  }

  expect check.uplifts.size == job.poles.size
  for pole, uplift in check.uplifts {
    expect (uplift else 0.0).is_near(max(-model.load(job, wire, pole, stock), 0.0), 1e-5)
  }

  least
}

test "clearances, gaps, uplift and the choice match the model" (_run: u32) {
  job = random_job.with_lower_wires()
  plan = Plan(job)
  chosen_length = plan.chosen.map(index => job.stock[index].length)
  for index, trial in plan.trials {
    var least = F64.infinity()
    for level, wire in job.wires {
      least = min(least, expect_wire_matches_model(job, wire, trial.stock, trial.wires[level]))
      if level == 0 { continue }
      least = min(least, expect_gaps_match_model(job, level, trial.stock, trial.wires[level].gaps))
    }

    if plan.chosen == index { expect least >= -1e-7 }

    // The model's steps can miss up to 0.2 mm of sag.
    if least > 0.0002 {
      expect chosen_length is some(length) and length <= trial.stock.length
    }
  }
}
