import ./ground { Ground, Point }
import ./job { Amount, Pole, Tension, Weight }
import ./requirements { Crossing, Requirements }
import ./span { Height }

// Three level spans of 100 m, with the second pole missing, and 7 m required over a road halfway
// along the first. The hot wire sags 1.25 m, and the cold one 0.25 m.
fn level_job(lengths: [Height]) -> Job {
  Job {
    title: "",
    weight: Weight { amount: 1, unit: :newtons_per_meter },
    hot: newtons(1000),
    cold: newtons(5000),
    ground: Ground {
      points: [Point { station: 0, elevation: 0 }, Point { station: 300, elevation: 0 }],
    },
    requirements: Requirements {
      everywhere: 5,
      crossings: [Crossing { name: "road", from: 45, to: 55, required: 7 }],
    },
    poles: [
      Pole { name: "A", station: 0, height: 8 },
      Pole { name: "B", station: 100, height: none },
      Pole { name: "C", station: 200, height: 8 },
      Pole { name: "D", station: 300, height: 8 },
    ],
    stock: lengths.map(length => Stock { length, buried: 2, height: length - 2 }),
  }
}

fn newtons(amount: Amount) -> Tension { Tension { amount, unit: :newtons } }

test "the shortest pole that passes is chosen, in whatever order the stock is listed" {
  plan = Plan(level_job([13, 9, 11, 10, 12]))
  expect plan.trials.map(trial => trial.passes()) == [true, false, true, false, true]
  expect plan.chosen == 2
}

test "of two equal poles, the first is chosen" { expect Plan(level_job([9, 11, 11])).chosen == 1 }

test "no pole is chosen if all are too short" { expect Plan(level_job([9, 10])).chosen is none }

test "a pole has to pass on the cold day too" {
  plan = Plan(Job { ..level_job([10, 11]), hot: newtons(5000), cold: newtons(1000) })
  expect plan.trials[0].spans[0].tighter_day() == :cold
  expect plan.chosen == 1
}

test "exactly the required clearance passes, and a centimeter less doesn't" {
  var job = level_job([10])
  job.requirements.crossings[0].required = 6.74
  expect Plan(job).chosen == 0
  job.requirements.crossings[0].required = 6.75
  expect Plan(job).chosen is none
}

test "no pole is chosen if a span further along is too low" {
  var job = level_job([11, 20])
  job.requirements.crossings.push(Crossing { name: "track", from: 240, to: 260, required: 7 })
  expect Plan(job).chosen is none
}

fn lifted(trial: Trial) -> List<Bool> { trial.uplifts.map(uplift => uplift is not none) }

test "a short pole between two taller ones is pulled upward" {
  // Each span weighs down on it with 50 N, and lifts it by 5000 N * 2 m / 100 m.
  trial = try_pole(level_job([8]), Stock { length: 8, buried: 2, height: 6 })
  expect lifted(trial) == [false, true, false, false]
  expect trial.uplifts[1] is some(newtons) and newtons.is_near(100.0, 0.1)
}

test "a tall pole lifts an end pole first, as that has no other span to hold it down" {
  trials = Plan(level_job([10.9, 11.1, 12.1])).trials
  expect lifted(trials[0]) == [false, false, false, false]
  expect lifted(trials[1]) == [true, false, false, false]
  expect lifted(trials[2]) == [true, false, true, false]
}

test "uplift doesn't rule a pole out" { expect Plan(level_job([15])).chosen == 0 }
