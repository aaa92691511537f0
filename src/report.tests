import sim
import ./job { Amount, TensionUnit, WeightUnit }
import ./job_file
import ./model
import ./random_job
import ./span { Spot }

const mill_road: Str = embed "../examples/mill-road.txt"

fn report_for(text: Str) -> Report {
  job = job_file.parse(text)
  Report(job, Plan(job))
}

fn report_after(from: Str, to: Str) -> Report { report_for(mill_road.replace(from, to)) }

fn stock_results(report: Report) -> List<Text> { report.tables[1].rows.map(row => row.cells[5]) }

test "if no pole passes, it says so, and by how much the highest misses" {
  report = report_after("clearance 6.5", "clearance 8.5")
  expect report.findings() == """
    No pole in stock passes at P3. The highest, 14 m, is shown.
    P3 to P4 is 0.46 m too low at station 176.0 on the hot day.
    """
  expect stock_results(report).all(result => result == "too low")
}

test "a low span that the new pole can't raise is explained" {
  report = report_after("clearance 5.8", "clearance 6.1")
  expect report.notes[0].text
    == "P4 to P5 is 0.03 m too low at station 262.0 on the hot day. A longer pole at P3 wouldn't help."
  expect stock_results(report)[1..3] == ["too low", "too low elsewhere"]
}

test "a longer pole isn't ruled out for the span on either side of the new one" {
  crossings = "clearance 9 from 90 to 100\nclearance 9 from 170 to 180"
  expect report_after("clearance 5.2", "clearance 5.2\n{crossings}").findings() == """
    No pole in stock passes at P3. The highest, 14 m, is shown.
    P2 to P3 is 1.57 m too low at station 90.0 on the hot day.
    P3 to P4 is 0.96 m too low at station 176.0 on the hot day.
    """
}

test "the stock table gives the uplift of the new pole's neighbors too" {
  rows = report_after("stock 14 ", "stock 22 ").tables[1].rows
  expect rows[4].cells[6] == "79 N at P2, 58 N at P4"
}

test "a pole that's named by a number is kept apart from its uplift" {
  report = report_for("""
    weight 0.216 kg/m
    hot 0.75 kN
    cold 4.2 kN
    clearance 5.2
    pole 4472 at 0 wire 8.2
    replace 4473 at 60
    pole 4474 at 125 wire 8.2
    attach 0.2 below top
    stock 9 buried 1.5
    stock 14 buried 2
    ground 0 60
    ground 60 58.5
    ground 125 60.5
    """)
  expect report.tables[1].rows.map(row => row.cells[6])
    == ["223 N at 4473", "84 N at 4472, 35 N at 4474"]
}

test "uplift at an end pole comes with a caution" {
  expect report_after("P1 at 0 wire 8.1", "P1 at 0 wire 4").notes[1].text
    .ends_with("N. That leaves out any span beyond it.")
}

test "tensions that look swapped are questioned" {
  expect report_after("hot 1.3", "hot 4").findings().ends_with("Are they swapped?")
}

test "equal tensions in different units aren't questioned" {
  report = report_after("hot 1.3 kN\ncold 3.6 kN", "hot 16.1 kN\ncold 16100 N")
  expect not report.findings().contains("swapped")
}

fn in_both_units(newtons: Int) -> List<Tension> {
  [
    Tension { amount: Amount(newtons), unit: :newtons },
    Tension { amount: Amount.units(newtons * 1000), unit: :kilonewtons },
  ]
}

test "tensions are questioned just when the hot one is greater, in any units" {
  var job = job_file.parse(mill_road)
  trial = Plan(job).trials[0]
  for hot in 1000..20_000 {
    for cold in hot - 1..=hot + 1 {
      for hot_tension in in_both_units(hot) {
        for cold_tension in in_both_units(cold) {
          job.wires[0].hot = hot_tension
          job.wires[0].cold = cold_tension
          expect notes(job, trial).any(note => note.text.ends_with("swapped?")) == (hot > cold)
        }
      }
    }
  }
}

test "a slip of units is questioned once and last, and doesn't change the choice" {
  (from, to, uplift, swapped) = each(
    ("0.43 kg/m", "0.43 N/m", 503, ""),
    (
      "hot 1.3 kN",
      "hot 1300 kN",
      215,
      "The hot tension is above the cold one. Are they swapped?\n",
    ),
  )
  expect report_after(from, to).findings() == """
    Set the 9 m pole at P3, 1.5 m deep. It's the shortest in stock that passes hot and cold.
    The cold wire would pull P3 upward with {uplift} N.
    {swapped}{units_warning}
    """
}

test "the weight of exactly 5 km of wire isn't questioned, and a micronewton more is" {
  expect not report_after("cold 3.6 kN", "cold 21084.2975 N").findings().contains(units_warning)
  expect report_after("cold 3.6 kN", "cold 21084.297501 N").findings().ends_with(units_warning)
}

test "the heaviest and the lightest wire are judged against the greatest tension" {
  (weight, is_questioned) = each(("1000000 kg/m", false), ("0.000001 N/m", true))
  entered = "{weight}\nhot 1000000 kN\ncold 1000000 kN"
  report = report_after("0.43 kg/m\nhot 1.3 kN\ncold 3.6 kN", entered)
  expect report.findings().contains(units_warning) == is_questioned
}

test "units are questioned from one step over the limit, on either day, in any units" (_run: u32) {
  var job = job_file.parse(mill_road)
  trial = Plan(job).trials[0]
  job.wires[0].hot = Tension { amount: 0.000001, unit: :newtons }
  job.wires[0].cold = job.wires[0].hot

  // In millionths of their units. A round weight makes a limit that a tension can equal exactly.
  weight = (1 + Sim.below(2000)) * sim.one_of([1, 4, 1000, 10_000])
  job.wires[0].weight = Weight { amount: Amount.units(weight), unit: sim.one_of(WeightUnit.all) }
  unit = sim.one_of(TensionUnit.all)
  is_mass = job.wires[0].weight.unit is :kilograms_per_meter
  micronewtons = if is_mass { weight * 4_903_325 / 100 } else { weight * 5000 }
  limit = micronewtons / if unit is :newtons { 1 } else { 1000 }

  is_hot = sim.one_of([true, false])
  for amount in limit - 1..=limit + 1 {
    tension = Tension { amount: Amount.units(amount), unit }
    if is_hot { job.wires[0].hot = tension } else { job.wires[0].cold = tension }
    expect notes(job, trial).any(note => note.text == units_warning) == (amount > limit)
  }
}

// Returns the lines of a plain report that follow the one about the wire.
fn what_was_read(report: Report) -> List<Text> {
  after = report.plain_text().cut_text("whole centimeters.\n").1 else panic("it gives the wire")
  after.lines().map(line => copy line)
}

test "a crossing that's run into a comment is seen to be missing" {
  report = report_after("5.2\nclearance 6.5", "5.2 # fieldsclearance 6.5")
  expect report.verdict.text.starts_with("Set the 9 m pole")
  expect what_was_read(report) == [
    "Read from the job: poles 5, stock 5, ground points 21, crossings 1.",
    "From 262 to 268, needs 5.80: Farm track",
  ]
}

const lane = """
  weight 0.43 kg/m
  hot 1.3 kN
  cold 3.6 kN
  clearance 5.2
  pole A at 0 wire 8.1
  replace B at 70
  pole C at 135 wire 8.1
  attach 0.3 below top
  stock 10 buried 1.6
  stock 12 buried 1.8
  ground 0 104.1
  ground 36 104.4
  ground 135 103.2
  """

// Two level spans of 100 m, under a hot wire that sags 1.25026 m in each. Phone hangs 1.5 m lower.
fn level_findings(gap: Str, cold: Str, more: Str = "") -> Text {
  report_for("""
    weight 1 N/m
    hot 1 kN
    cold 2 kN
    clearance 1
    pole A at 0 wire 8
    replace B at 100
    pole C at 200 wire 8
    attach 0 below top
    stock 10 buried 2
    ground 0 0
    ground 200 0
    wire Phone below 1.5
    wire Phone gap {gap}
    wire Phone weight 3 N/m
    wire Phone hot 2 kN
    wire Phone cold {cold} N
    wire Phone clearance 1
    {more}
    """)
    .findings()
}

test "a cold wire with just enough under a hot one isn't warned of, and a centimeter less is" {
  // It's slacker than the hot one, parallel to it, very nearly parallel, or sags 0.62502 m.
  (cold, enough, more, station) = each(
    ("2500", "1.50", "1.51", "0.0"),
    ("3000", "1.50", "1.51", "0.0"),
    ("3000.001", "1.49", "1.50", "50.0"),
    ("6000", "0.87", "0.88", "50.0"),
  )
  expect not level_findings(enough, cold).contains("With Top hot")
  expect level_findings(more, cold).ends_with(" the gap is only {enough} m at station {station}.")
}

test "of spans with the same whole centimeters under a hot wire, the first is warned of" {
  // These leave 0.8728 m and 0.8698 m in the second span, and the first has 0.8748 m.
  expect level_findings("1", "6000", "wire Phone at 6.504 on C")
    .ends_with("0.87 m at station 50.0.")
  expect level_findings("1", "6000", "wire Phone at 6.51 on C")
    .ends_with("0.86 m at station 150.2.")
}

test "a gap that dips by nanometers just beside a pole is warned of" {
  report = report_for("""
    weight 1 N/m
    hot 1 kN
    cold 2 kN
    clearance 1
    pole A at 0 wire 10
    replace B at 100
    attach 0 below top
    stock 12 buried 2
    ground 0 0
    ground 100 0
    wire Phone below 1.5
    wire Phone at 6 on B
    wire Phone gap 1.5
    wire Phone weight 1 N/m
    wire Phone hot 1 kN
    wire Phone cold 2 kN
    wire Phone clearance 1
    """)
  expect report.findings().contains(" the gap is only 1.49 m at station 0.0.")
}

test "a job with no crossings says so" {
  expect what_was_read(report_for(lane))
    == ["Read from the job: poles 3, stock 2, ground points 3, crossings 0."]
}

test "crossings are listed in the file's order, with their own stations and clearances" {
  report = report_for("""
    {lane}
    clearance 5.8 from 120.240 to 150 Yard
    clearance 6.5 from 30 to 42.5 Lane
    clearance 4 from -5 to 3
    """)
  expect what_was_read(report) == [
    "Read from the job: poles 3, stock 2, ground points 3, crossings 3.",
    "From 120.24 to 150, needs 5.80: Yard",
    "From 30 to 42.5, needs 6.50: Lane",
    "From -5 to 3, needs 4.00: Crossing",
  ]
}

test "a crossing's own figures are listed from the top down, on that crossing alone" {
  wires = [("Phone", 2, "5.5"), ("Fiber", 3, "6.5"), ("Neutral", 1, "1")].map(
    ((name, below, own)) => """
      wire {name} below {below}
      wire {name} gap 0.5
      wire {name} weight 0.43 kg/m
      wire {name} hot 1.3 kN
      wire {name} cold 3.6 kN
      wire {name} clearance 4
      wire {name} clearance {own} from 30 to 42
      wire {name} at {8 - below} on A
      """
  )
  report = report_for("""
    {lane}
    {wires.join("\n")}
    clearance 6.5 from 30 to 42 Lane
    clearance 6 from 30 to 50 Yard
    clearance 7 from 35 to 42 Gate
    """)
  own = "1.00 for Neutral, 5.50 for Phone, 6.50 for Fiber"
  expect what_was_read(report) == [
    "Read from the job: poles 3, stock 2, ground points 3, crossings 3, lower wires 3, fixed heights 3.",
    "From 30 to 42, needs 6.50, {own}: Lane",
    "From 30 to 50, needs 6.00: Yard",
    "From 35 to 42, needs 7.00: Gate",
  ]
}

test "stock is listed by length" {
  rows = report_after("stock 9 ", "stock 13 ").tables[1].rows
  expect rows.map(row => row.cells[0]) == ["10 m", "11 m", "12 m", "13 m", "14 m"]
}

expect force(0.001) == "1 N"
expect signed(0) == "0.00"
expect meters(10) == "10 m"
expect station(-0.04) == "0.0" and station(-0.06) == "-0.1"

// The tests below work out what a random job's report should say, from the model and from the spots
// that plan.tests checks against it.

fn spare(spot: Spot) -> Clearance { spot.clearance - spot.required }

fn with_sign(margin: Clearance) -> Text {
  (if margin > 0 { "+" } else { "" }) + "{margin}"
}

fn passes(spans: [SpanCheck]) -> Bool {
  spans.all(span => spare(span.hot) >= 0 and spare(span.cold) >= 0)
}

fn trial_passes(trial: Trial) -> Bool { trial.wires.all(wire => passes(wire.spans + wire.gaps)) }

fn shows_station(text: Str, spot: Spot) -> Bool {
  text.to_float() is some(number) and number.is_near(spot.station, 0.0501)
}

// The first of the shortest that pass.
fn choice(plan: Plan) -> Int? {
  List
    .filled_by(plan.trials.size, index => index)
    .filter(index => trial_passes(plan.trials[index]))
    .min_by(index => (plan.trials[index].stock.length, index))
}

// Whether the model's wire would hang any higher in a span if the new pole were taller.
fn is_raised(job: Job, wire: Wire, span: Size) -> Bool {
  [low, high] = [8, 9].map(height => {
    stock = Stock { length: 12, buried: 2, height: Meters(height) }
    curve = model.curve(job, wire, span, stock, :hot)
    curve.at((curve.from + curve.to) / 2.0)
  }) else panic("there are two heights")

  high > low
}

test "the verdict names the shortest pole that passes, or else the highest" (_run: u32) {
  job = random_job.with_lower_wires()
  plan = Plan(job)
  verdict = Report(job, plan).verdict
  name = job.poles.filter(pole => pole.height is none)[0].name
  stock = job.stock[plan.shown()]
  if choice(plan) is some(chosen) {
    expect plan.shown() == chosen and verdict.tone == :good
    expect verdict.text.starts_with(
      "Set the {F64(stock.length)} m pole at {name}, {F64(stock.buried)} m deep. "
    )
  } else {
    expect job.stock.all(other => other.height <= stock.height) and verdict.tone == :bad
    expect verdict.text
      == "No pole in stock passes at {name}. The highest, {F64(stock.length)} m, is shown."
  }
}

fn expected_shortfalls(job: Job, wires: [Wire], checks: [SpanCheck], fault: Str) -> List<Note> {
  var expected = List<Note>()
  for span, check in checks {
    (day, spot) = if spare(check.hot) <= spare(check.cold) {
      ("hot", check.hot)
    } else {
      ("cold", check.cold)
    }

    if spare(spot) >= 0 { continue }
    expect shows_station(station(spot.station), spot)
    advice = if wires.any(wire => is_raised(job, wire, span)) {
      ""
    } else {
      " A longer pole at P{job.replaced()} wouldn't help."
    }

    text = "P{span} to P{span + 1} is {-spare(spot)} m {fault} at station {station(spot.station)} "
      + "on the {day} day.{advice}"
    expected.push(Note { text, tone: :bad })
  }

  expected
}

// The warning about a lower wire that's cold while the one above is hot, by the model.
fn expected_mixed_gap(job: Job, above: Wire, wire: Wire, stock: Stock) -> List<Note> {
  gaps = List.filled_by(job.poles.size - 1, span => {
    upper = model.curve(job, above, span, stock, :hot)
    model.closest_approach(upper, model.curve(job, wire, span, stock, :cold))
  })

  span = gaps.find_min_by(gap => gap.rounded_down) else panic("a line has a span")
  least = gaps[span]
  if least.rounded_down >= wire.gap { return [] }

  // The middle of a level span can be at 5.25, which either may round up or down.
  spot = mixed_gap(job, above, wire, span, stock)
  expect spot.station.is_near(least.station, 0.001)
  text = "With {above.name} hot and this wire cold, the gap is only {least.rounded_down} m "
    + "at station {station(spot.station)}."
  [Note { text, tone: :warning }]
}

fn expected_warnings(job: Job, wire: Wire, stock: Stock) -> List<Note> {
  var expected = List<Text>()
  for pole in 0..job.poles.size {
    pull = -model.load(job, wire, pole, stock)
    if pull <= 0.0 { continue }
    caution = if 0 < pole < job.poles.size - 1 {
      ""
    } else {
      " That leaves out any span beyond it."
    }

    expected.push("The cold wire would pull P{pole} upward with {pull.ceil()} N.{caution}")
  }

  if model.newtons(wire.hot) > model.newtons(wire.cold) {
    expected.push("The hot tension is above the cold one. Are they swapped?")
  }

  if [wire.hot, wire.cold].any(tension => model.meters_of_wire(wire, tension) > 5000) {
    expected.push(units_warning)
  }

  expected.map(text => Note { text, tone: :warning })
}

test "the notes give each wire's low spans, gaps and warnings, and nothing else" (_run: u32) {
  job = random_job.with_lower_wires()
  plan = Plan(job)
  trial = plan.trials[plan.shown()]
  var expected = List<Note>()
  for level, wire in job.wires {
    var own = expected_shortfalls(job, [wire], trial.wires[level].spans, "too low")
    if job.wires.get(level - 1) is some(above) {
      gaps = trial.wires[level].gaps
      own += expected_shortfalls(job, [above, wire], gaps, "too close to {above.name}")
      own += expected_mixed_gap(job, above, wire, trial.stock)
    }

    for note in own + expected_warnings(job, wire, trial.stock) {
      expected.push(
        if job.wires.size == 1 { note } else { Note { ..note, text: "{wire.name}: {note.text}" } }
      )
    }
  }

  expect Report(job, plan).notes == expected
}

// `checks` has each span of the wire, and `rows` should have both days of each.
fn expect_spot_rows(job: Job, wire: Wire, rows: [Row], checks: [SpanCheck], fault: Str) {
  expect rows.size == 2 * (job.poles.size - 1)
  for index, row in rows {
    span = index / 2
    (day, spot) = if index % 2 == 0 {
      ("hot", checks[span].hot)
    } else {
      ("cold", checks[span].cold)
    }

    if job.wires.size > 1 { expect row.cells[0] == wire.name }
    cells = row.cells[if job.wires.size > 1 { 1 } else { 0 }..]
    expect cells[..2] == ["P{span} to P{span + 1}", day] and shows_station(cells[2], spot)
    expect cells[3..6] == ["{spot.clearance}", "{spot.required}", with_sign(spare(spot))]
    expect cells[6..] == [if spare(spot) < 0 { fault } else { "clear" }]
    expect row.tone == if spare(spot) < 0 { :bad } else { :plain }
  }
}

test "the span table gives both days of every span, for every wire" (_run: u32) {
  job = random_job.with_lower_wires()
  plan = Plan(job)
  trial = plan.trials[plan.shown()]
  table = Report(job, plan).tables[0]
  expect table.caption.ends_with(" the {F64(trial.stock.length)} m pole")
  per_wire = 2 * (job.poles.size - 1)
  expect table.rows.size == per_wire * job.wires.size
  for level, wire in job.wires {
    rows = table.rows[level * per_wire..][..per_wire]
    expect_spot_rows(job, wire, rows, trial.wires[level].spans, "too low")
  }
}

test "the gap table gives both days of every span, and is there just for lower wires" (_run: u32) {
  job = random_job.with_lower_wires()
  plan = Plan(job)
  trial = plan.trials[plan.shown()]
  tables = Report(job, plan).tables
  expect tables.size == if job.wires.size > 1 { 3 } else { 2 }
  [_, table, _] = tables else return
  expect table.caption.ends_with(" the {F64(trial.stock.length)} m pole")
  per_wire = 2 * (job.poles.size - 1)
  expect table.rows.size == per_wire * (job.wires.size - 1)
  for level in 1..job.wires.size {
    rows = table.rows[(level - 1) * per_wire..][..per_wire]
    expect_spot_rows(job, job.wires[level], rows, trial.wires[level].gaps, "too close")
  }
}

fn expected_stock_row(job: Job, trial: Trial, level: Size, is_chosen: Bool) -> Row {
  (wire, check) = (job.wires[level], trial.wires[level])
  raised = List
    .filled_by(job.poles.size - 1, span => span)
    .filter(span => is_raised(job, job.wires[0], span))
  beside = raised.map(span => check.spans[span])
  gaps = raised.filter(_ => level > 0).map(span => check.gaps[span])
  var lifted = List<Text>()
  for pole in 0..job.poles.size {
    pull = -model.load(job, wire, pole, trial.stock)
    if pull > 0.0 and (raised.has(pole - 1) or raised.has(pole)) {
      lifted.push("{pull.ceil()} N at P{pole}")
    }
  }

  (result, tone) = match (passes(beside), passes(gaps), passes(check.spans), passes(check.gaps)) {
    _ if is_chosen => ("chosen", Tone.good)
    _ if trial_passes(trial) => ("passes", :plain)
    (false, _, _, _) => ("too low", :bad)
    (_, false, _, _) => ("too close", :bad)
    (_, _, false, _) => ("too low elsewhere", :bad)
    (_, _, _, false) => ("too close elsewhere", :bad)
    else => ("clear", :plain)
  }

  height = wire.fixed_heights.get(job.replaced()) else (trial.stock.height - wire.below)
  var cells: List<Text> = [
    "{F64(trial.stock.length)} m",
    "{F64(trial.stock.buried)} m",
    "{F64(height)} m",
    with_sign(beside.map(span => spare(span.hot)).sorted()[0]),
    with_sign(beside.map(span => spare(span.cold)).sorted()[0]),
    result,
    if lifted.is_empty() { "none" } else { lifted.join(", ") },
  ]
  if job.wires.size > 1 {
    spares = gaps.map(span => spare(span.hot)) + gaps.map(span => spare(span.cold))
    cells.insert(5, if level == 0 { "" } else { with_sign(spares.sorted()[0]) })
    cells.insert(2, wire.name)
  }

  Row { cells, tone }
}

test "the stock table gives all that each pole would change, for every wire" (_run: u32) {
  job = random_job.with_lower_wires()
  plan = Plan(job)
  order = List.filled_by(job.stock.size, index => index).sorted_by(index => job.stock[index].length)
  [.., table] = Report(job, plan).tables else panic("a report has tables")
  expect table.rows == order.flat_map(index => {
    List.filled_by(
      job.wires.size,
      level => expected_stock_row(job, plan.trials[index], level, choice(plan) == index),
    )
  })
}

const stops = ascii_set(",.")

fn is_number(word: Str) -> Bool { word.to_float() is not none }

test "no name stands beside a number with only a space between them" (_run: u32) {
  var job = random_job.with_lower_wires()
  for level in 1..job.wires.size { job.wires[level].name = "{level}" }
  for index in 0..job.poles.size { job.poles[index].name = "{4470 + index}" }
  for edit crossing in job.crossings { crossing.name = "66" }

  // Two spaces part the columns of a table.
  for line in Report(job, Plan(job)).plain_text().lines() {
    words = line.split(' ').list()
    for index in 1..words.size {
      expect not (is_number(words[index - 1]) and is_number(words[index].trim_chars(stops)))
    }
  }
}
