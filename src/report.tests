import ./examples { report_after, report_for }
import ./expectations { choice, is_raised, passes, shows_station, spare, trial_passes }
import ./model
import ./random_job

test "the stock table gives the uplift of the new pole's neighbors too" {
  rows = report_after("stock 14 ", "stock 22 ").tables[1].rows
  expect rows[4].cells[6] == "79 N at P2, 58 N at P4"
}

test "a pole that's named by a number is kept apart from its uplift" {
  report = report_for("""
    weight 0.216 kg/m
    hot 0.75 kN
    cold 4.2 kN
    clearance 5.2
    pole 4472 at 0 wire 8.2
    replace 4473 at 60
    pole 4474 at 125 wire 8.2
    attach 0.2 below top
    stock 9 buried 1.5
    stock 14 buried 2
    ground 0 60
    ground 60 58.5
    ground 125 60.5
    """)
  expect report.tables[1].rows.map(row => row.cells[6])
    == ["223 N at 4473", "84 N at 4472, 35 N at 4474"]
}

// Returns the lines of a plain report that follow the one about the wire.
fn what_was_read(report: Report) -> List<Text> {
  after = report.plain_text().cut_text("whole centimeters.\n").1 else panic("it gives the wire")
  after.lines().map(line => copy line)
}

test "a crossing that's run into a comment is seen to be missing" {
  report = report_after("5.2\nclearance 6.5", "5.2 # fieldsclearance 6.5")
  expect report.verdict.text.starts_with("Set the 9 m pole")
  expect what_was_read(report) == [
    "Read from the job: poles 5, stock 5, ground points 21, crossings 1.",
    "From 262 to 268, needs 5.80: Farm track",
  ]
}

const lane = """
  weight 0.43 kg/m
  hot 1.3 kN
  cold 3.6 kN
  clearance 5.2
  pole A at 0 wire 8.1
  replace B at 70
  pole C at 135 wire 8.1
  attach 0.3 below top
  stock 10 buried 1.6
  stock 12 buried 1.8
  ground 0 104.1
  ground 36 104.4
  ground 135 103.2
  """

test "a job with no crossings says so" {
  expect what_was_read(report_for(lane))
    == ["Read from the job: poles 3, stock 2, ground points 3, crossings 0."]
}

test "crossings are listed in the file's order, with their own stations and clearances" {
  report = report_for("""
    {lane}
    clearance 5.8 from 120.240 to 150 Yard
    clearance 6.5 from 30 to 42.5 Lane
    clearance 4 from -5 to 3
    """)
  expect what_was_read(report) == [
    "Read from the job: poles 3, stock 2, ground points 3, crossings 3.",
    "From 120.24 to 150, needs 5.80: Yard",
    "From 30 to 42.5, needs 6.50: Lane",
    "From -5 to 3, needs 4.00: Crossing",
  ]
}

test "a crossing's own figures are listed from the top down, on that crossing alone" {
  wires = [("Phone", 2, "5.5"), ("Fiber", 3, "6.5"), ("Neutral", 1, "1")].map(
    ((name, below, own)) => """
      wire {name} below {below}
      wire {name} gap 0.5
      wire {name} weight 0.43 kg/m
      wire {name} hot 1.3 kN
      wire {name} cold 3.6 kN
      wire {name} clearance 4
      wire {name} clearance {own} from 30 to 42
      wire {name} at {8 - below} on A
      """
  )
  report = report_for("""
    {lane}
    {wires.join("\n")}
    clearance 6.5 from 30 to 42 Lane
    clearance 6 from 30 to 50 Yard
    clearance 7 from 35 to 42 Gate
    """)
  own = "1.00 for Neutral, 5.50 for Phone, 6.50 for Fiber"
  expect what_was_read(report) == [
    "Read from the job: poles 3, stock 2, ground points 3, crossings 3, lower wires 3, fixed heights 3.",
    "From 30 to 42, needs 6.50, {own}: Lane",
    "From 30 to 50, needs 6.00: Yard",
    "From 35 to 42, needs 7.00: Gate",
  ]
}

test "stock is listed by length" {
  rows = report_after("stock 9 ", "stock 13 ").tables[1].rows
  expect rows.map(row => row.cells[0]) == ["10 m", "11 m", "12 m", "13 m", "14 m"]
}

fn with_sign(margin: Clearance) -> Text {
  (if margin > 0 { "+" } else { "" }) + "{margin}"
}

// `checks` has each span of the wire, and `rows` should have both days of each.
fn expect_spot_rows(job: Job, wire: Wire, rows: [Row], checks: [SpanCheck], fault: Str) {
  expect rows.size == 2 * (job.poles.size - 1)
  for index, row in rows {
    span = index / 2
    (day, spot) = if index % 2 == 0 {
      ("hot", checks[span].hot)
    } else {
      ("cold", checks[span].cold)
    }

    if job.wires.size > 1 { expect row.cells[0] == wire.name }
    cells = row.cells[if job.wires.size > 1 { 1 } else { 0 }..]
    expect cells[..2] == ["P{span} to P{span + 1}", day] and shows_station(cells[2], spot)
    expect cells[3..6] == ["{spot.clearance}", "{spot.required}", with_sign(spare(spot))]
    expect cells[6..] == [if spare(spot) < 0 { fault } else { "clear" }]
    expect row.tone == if spare(spot) < 0 { :bad } else { :plain }
  }
}

test "the span table gives both days of every span, for every wire" (_run: u32) {
  job = random_job.with_lower_wires()
  plan = Plan(job)
  trial = plan.trials[plan.shown()]
  table = Report(job, plan).tables[0]
  expect table.caption.ends_with(" the {F64(trial.stock.length)} m pole")
  per_wire = 2 * (job.poles.size - 1)
  expect table.rows.size == per_wire * job.wires.size
  for level, wire in job.wires {
    rows = table.rows[level * per_wire..][..per_wire]
    expect_spot_rows(job, wire, rows, trial.wires[level].spans, "too low")
  }
}

test "the gap table gives both days of every span, and is there just for lower wires" (_run: u32) {
  job = random_job.with_lower_wires()
  plan = Plan(job)
  trial = plan.trials[plan.shown()]
  tables = Report(job, plan).tables
  expect tables.size == if job.wires.size > 1 { 3 } else { 2 }
  [_, table, _] = tables else return
  expect table.caption.ends_with(" the {F64(trial.stock.length)} m pole")
  per_wire = 2 * (job.poles.size - 1)
  expect table.rows.size == per_wire * (job.wires.size - 1)
  for level in 1..job.wires.size {
    rows = table.rows[(level - 1) * per_wire..][..per_wire]
    expect_spot_rows(job, job.wires[level], rows, trial.wires[level].gaps, "too close")
  }
}

fn expected_stock_row(job: Job, trial: Trial, level: Size, is_chosen: Bool) -> Row {
  (wire, check) = (job.wires[level], trial.wires[level])
  raised = List
    .filled_by(job.poles.size - 1, span => span)
    .filter(span => is_raised(job, job.wires[0], span))
  beside = raised.map(span => check.spans[span])
  gaps = raised.filter(_ => level > 0).map(span => check.gaps[span])
  var lifted = List<Text>()
  for pole in 0..job.poles.size {
    pull = -model.load(job, wire, pole, trial.stock)
    if pull > 0.0 and (raised.has(pole - 1) or raised.has(pole)) {
      lifted.push("{pull.ceil()} N at P{pole}")
    }
  }

  (result, tone) = match (passes(beside), passes(gaps), passes(check.spans), passes(check.gaps)) {
    _ if is_chosen => ("chosen", Tone.good)
    _ if trial_passes(trial) => ("passes", :plain)
    (false, _, _, _) => ("too low", :bad)
    (_, false, _, _) => ("too close", :bad)
    (_, _, false, _) => ("too low elsewhere", :bad)
    (_, _, _, false) => ("too close elsewhere", :bad)
    else => ("clear", :plain)
  }

  height = wire.fixed_heights.get(job.replaced()) else (trial.stock.height - wire.below)
  var cells: List<Text> = [
    "{F64(trial.stock.length)} m",
    "{F64(trial.stock.buried)} m",
    "{F64(height)} m",
    with_sign(beside.map(span => spare(span.hot)).sorted()[0]),
    with_sign(beside.map(span => spare(span.cold)).sorted()[0]),
    result,
    if lifted.is_empty() { "none" } else { lifted.join(", ") },
  ]
  if job.wires.size > 1 {
    spares = gaps.map(span => spare(span.hot)) + gaps.map(span => spare(span.cold))
    cells.insert(5, if level == 0 { "" } else { with_sign(spares.sorted()[0]) })
    cells.insert(2, wire.name)
  }

  Row { cells, tone }
}

test "the stock table gives all that each pole would change, for every wire" (_run: u32) {
  job = random_job.with_lower_wires()
  plan = Plan(job)
  order = List.filled_by(job.stock.size, index => index).sorted_by(index => job.stock[index].length)
  [.., table] = Report(job, plan).tables else panic("a report has tables")
  expect table.rows == order.flat_map(index => {
    List.filled_by(
      job.wires.size,
      level => expected_stock_row(job, plan.trials[index], level, choice(plan) == index),
    )
  })
}

const stops = ascii_set(",.")

fn is_number(word: Str) -> Bool { word.to_float() is not none }

test "no name stands beside a number with only a space between them" (_run: u32) {
  var job = random_job.with_lower_wires()
  for level in 1..job.wires.size { job.wires[level].name = "{level}" }
  for index in 0..job.poles.size { job.poles[index].name = "{4470 + index}" }
  for edit crossing in job.crossings { crossing.name = "66" }

  // Two spaces part the columns of a table.
  for line in Report(job, Plan(job)).plain_text().lines() {
    words = line.split(' ').list()
    for index in 1..words.size {
      expect not (is_number(words[index - 1]) and is_number(words[index].trim_chars(stops)))
    }
  }
}
