import sim
import ./examples { mill_road, report_after, report_for }
import ./expectations { choice, is_raised, shows_station, spare }
import ./job { Amount, TensionUnit, WeightUnit }
import ./job_file
import ./model
import ./random_job
import ./report { Report }

fn stock_results(report: Report) -> List<Text> { report.tables[1].rows.map(row => row.cells[5]) }

test "if no pole passes, it says so, and by how much the highest misses" {
  report = report_after("clearance 6.5", "clearance 8.5")
  expect report.findings() == """
    No pole in stock passes at P3. The highest, 14 m, is shown.
    P3 to P4 is 0.46 m too low at station 176.0 on the hot day.
    """
  expect stock_results(report).all(result => result == "too low")
}

test "a low span that the new pole can't raise is explained" {
  report = report_after("clearance 5.8", "clearance 6.1")
  expect report.notes[0].text
    == "P4 to P5 is 0.03 m too low at station 262.0 on the hot day. A longer pole at P3 wouldn't help."
  expect stock_results(report)[1..3] == ["too low", "too low elsewhere"]
}

test "a longer pole isn't ruled out for the span on either side of the new one" {
  crossings = "clearance 9 from 90 to 100\nclearance 9 from 170 to 180"
  expect report_after("clearance 5.2", "clearance 5.2\n{crossings}").findings() == """
    No pole in stock passes at P3. The highest, 14 m, is shown.
    P2 to P3 is 1.57 m too low at station 90.0 on the hot day.
    P3 to P4 is 0.96 m too low at station 176.0 on the hot day.
    """
}

// Two level spans of 100 m, under a hot wire that sags 1.25026 m in each. Phone hangs 1.5 m lower.
fn level_findings(gap: Str, cold: Str, more: Str = "") -> Text {
  report_for("""
    weight 1 N/m
    hot 1 kN
    cold 2 kN
    clearance 1
    pole A at 0 wire 8
    replace B at 100
    pole C at 200 wire 8
    attach 0 below top
    stock 10 buried 2
    ground 0 0
    ground 200 0
    wire Phone below 1.5
    wire Phone gap {gap}
    wire Phone weight 3 N/m
    wire Phone hot 2 kN
    wire Phone cold {cold} N
    wire Phone clearance 1
    {more}
    """)
    .findings()
}

test "a cold wire with just enough under a hot one isn't warned of, and a centimeter less is" {
  // It's slacker than the hot one, parallel to it, very nearly parallel, or sags 0.62502 m.
  (cold, enough, more, station) = each(
    ("2500", "1.50", "1.51", "0.0"),
    ("3000", "1.50", "1.51", "0.0"),
    ("3000.001", "1.49", "1.50", "50.0"),
    ("6000", "0.87", "0.88", "50.0"),
  )
  expect not level_findings(enough, cold).contains("With Top hot")
  expect level_findings(more, cold).ends_with(" the gap is only {enough} m at station {station}.")
}

test "of spans with the same whole centimeters under a hot wire, the first is warned of" {
  // These leave 0.8728 m and 0.8698 m in the second span, and the first has 0.8748 m.
  expect level_findings("1", "6000", "wire Phone at 6.504 on C")
    .ends_with("0.87 m at station 50.0.")
  expect level_findings("1", "6000", "wire Phone at 6.51 on C")
    .ends_with("0.86 m at station 150.2.")
}

test "a gap that dips by nanometers just beside a pole is warned of" {
  // Phone drops 2.5 m across the first span, so it leaves A very nearly parallel to the hot wire.
  expect level_findings("1.5", "6000", "wire Phone at 4 on B\nwire Phone at 4 on C")
    .contains(" the gap is only 1.49 m at station 0.0.")
}

test "uplift at an end pole comes with a caution" {
  expect report_after("P1 at 0 wire 8.1", "P1 at 0 wire 4").notes[1].text
    .ends_with("N. That leaves out any span beyond it.")
}

test "tensions that look swapped are questioned" {
  expect report_after("hot 1.3", "hot 4").findings().ends_with("Are they swapped?")
}

test "equal tensions in different units aren't questioned" {
  report = report_after("hot 1.3 kN\ncold 3.6 kN", "hot 16.1 kN\ncold 16100 N")
  expect not report.findings().contains("swapped")
}

fn in_both_units(newtons: Int) -> List<Tension> {
  [
    Tension { amount: Amount(newtons), unit: :newtons },
    Tension { amount: Amount.units(newtons * 1000), unit: :kilonewtons },
  ]
}

test "tensions are questioned just when the hot one is greater, in any units" {
  var job = job_file.parse(mill_road)
  plan = Plan(job)
  for hot in 1000..20_000 {
    for cold in hot - 1..=hot + 1 {
      for hot_tension in in_both_units(hot) {
        for cold_tension in in_both_units(cold) {
          job.wires[0].hot = hot_tension
          job.wires[0].cold = cold_tension
          expect notes(job, plan).any(note => note.text.ends_with("swapped?")) == (hot > cold)
        }
      }
    }
  }
}

test "a slip of units is questioned once and last, and doesn't change the choice" {
  (from, to, uplift, swapped) = each(
    ("0.43 kg/m", "0.43 N/m", 503, ""),
    (
      "hot 1.3 kN",
      "hot 1300 kN",
      215,
      "The hot tension is above the cold one. Are they swapped?\n",
    ),
  )
  expect report_after(from, to).findings() == """
    Set the 9 m pole at P3, 1.5 m deep. It's the shortest in stock that passes hot and cold.
    The cold wire would pull P3 upward with {uplift} N.
    {swapped}{units_warning}
    """
}

test "the weight of exactly 5 km of wire isn't questioned, and a micronewton more is" {
  expect not report_after("cold 3.6 kN", "cold 21084.2975 N").findings().contains(units_warning)
  expect report_after("cold 3.6 kN", "cold 21084.297501 N").findings().ends_with(units_warning)
}

test "the heaviest and the lightest wire are judged against the greatest tension" {
  (weight, is_questioned) = each(("1000000 kg/m", false), ("0.000001 N/m", true))
  entered = "{weight}\nhot 1000000 kN\ncold 1000000 kN"
  report = report_after("0.43 kg/m\nhot 1.3 kN\ncold 3.6 kN", entered)
  expect report.findings().contains(units_warning) == is_questioned
}

test "units are questioned from one step over the limit, on either day, in any units" (_run: u32) {
  var job = job_file.parse(mill_road)
  plan = Plan(job)
  job.wires[0].hot = Tension { amount: 0.000001, unit: :newtons }
  job.wires[0].cold = job.wires[0].hot

  // In millionths of their units. A round weight makes a limit that a tension can equal exactly.
  weight = (1 + Sim.below(2000)) * sim.one_of([1, 4, 1000, 10_000])
  job.wires[0].weight = Weight { amount: Amount.units(weight), unit: sim.one_of(WeightUnit.all) }
  unit = sim.one_of(TensionUnit.all)
  is_mass = job.wires[0].weight.unit is :kilograms_per_meter
  micronewtons = if is_mass { weight * 4_903_325 / 100 } else { weight * 5000 }
  limit = micronewtons / if unit is :newtons { 1 } else { 1000 }

  is_hot = sim.one_of([true, false])
  for amount in limit - 1..=limit + 1 {
    tension = Tension { amount: Amount.units(amount), unit }
    if is_hot { job.wires[0].hot = tension } else { job.wires[0].cold = tension }
    expect notes(job, plan).any(note => note.text == units_warning) == (amount > limit)
  }
}

// The tests below compare a random job's findings with what they should be.

test "the verdict names the shortest pole that passes, or else the highest" (_run: u32) {
  job = random_job.with_lower_wires()
  plan = Plan(job)
  verdict = Report(job, plan).verdict
  name = job.poles.filter(pole => pole.height is none)[0].name
  stock = job.stock[plan.shown()]
  if choice(plan) is some(chosen) {
    expect plan.shown() == chosen and verdict.tone == :good
    expect verdict.text.starts_with(
      "Set the {F64(stock.length)} m pole at {name}, {F64(stock.buried)} m deep. "
    )
  } else {
    expect job.stock.all(other => other.height <= stock.height) and verdict.tone == :bad
    expect verdict.text
      == "No pole in stock passes at {name}. The highest, {F64(stock.length)} m, is shown."
  }
}

fn expected_shortfalls(job: Job, wires: [Wire], checks: [SpanCheck], fault: Str) -> List<Note> {
  var expected = List<Note>()
  for span, check in checks {
    (day, spot) = if spare(check.hot) <= spare(check.cold) {
      ("hot", check.hot)
    } else {
      ("cold", check.cold)
    }

    if spare(spot) >= 0 { continue }
    expect shows_station(station(spot.station), spot)
    advice = if wires.any(wire => is_raised(job, wire, span)) {
      ""
    } else {
      " A longer pole at P{job.replaced()} wouldn't help."
    }

    text = "P{span} to P{span + 1} is {-spare(spot)} m {fault} at station {station(spot.station)} "
      + "on the {day} day.{advice}"
    expected.push(Note { text, tone: :bad })
  }

  expected
}

// The warning about a lower wire that's cold while the one above is hot, by the model.
fn expected_hot_over_cold(job: Job, plan: Plan, level: Size) -> List<Note> {
  (above, wire, stock) = (job.wires[level - 1], job.wires[level], job.stock[plan.shown()])
  gaps = List.filled_by(job.poles.size - 1, span => {
    upper = model.curve(job, above, span, stock, :hot)
    model.closest_approach(upper, model.curve(job, wire, span, stock, :cold))
  })

  least = gaps.min_by(gap => gap.rounded_down) else panic("a line has a span")
  if least.rounded_down >= wire.gap { return [] }

  // The middle of a level span can be at 5.25, which either may round up or down.
  spot = plan.hot_over_cold[level] else panic("the plan missed a gap")
  expect spot.station.is_near(least.station, 0.001)
  text = "With {above.name} hot and this wire cold, the gap is only {least.rounded_down} m "
    + "at station {station(spot.station)}."
  [Note { text, tone: :warning }]
}

fn expected_warnings(job: Job, wire: Wire, stock: Stock) -> List<Note> {
  var expected = List<Text>()
  for pole in 0..job.poles.size {
    pull = -model.load(job, wire, pole, stock)
    if pull <= 0.0 { continue }
    caution = if 0 < pole < job.poles.size - 1 {
      ""
    } else {
      " That leaves out any span beyond it."
    }

    expected.push("The cold wire would pull P{pole} upward with {pull.ceil()} N.{caution}")
  }

  if model.newtons(wire.hot) > model.newtons(wire.cold) {
    expected.push("The hot tension is above the cold one. Are they swapped?")
  }

  if [wire.hot, wire.cold].any(tension => model.meters_of_wire(wire, tension) > 5000) {
    expected.push(units_warning)
  }

  expected.map(text => Note { text, tone: :warning })
}

test "the notes give each wire's low spans, gaps and warnings, and nothing else" (_run: u32) {
  job = random_job.with_lower_wires()
  plan = Plan(job)
  trial = plan.trials[plan.shown()]
  var expected = List<Note>()
  for level, wire in job.wires {
    var own = expected_shortfalls(job, [wire], trial.wires[level].spans, "too low")
    if job.wires.get(level - 1) is some(above) {
      gaps = trial.wires[level].gaps
      own += expected_shortfalls(job, [above, wire], gaps, "too close to {above.name}")
      own += expected_hot_over_cold(job, plan, level)
    }

    for note in own + expected_warnings(job, wire, trial.stock) {
      expected.push(
        if job.wires.size == 1 { note } else { Note { ..note, text: "{wire.name}: {note.text}" } }
      )
    }
  }

  expect Report(job, plan).notes == expected
}
