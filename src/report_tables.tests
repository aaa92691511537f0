import ./examples { report_after, report_for }
import ./expectations { choice, is_raised, passes, shows_station, spare, trial_passes }
import ./model
import ./random_job
import ./report { Report }

test "the stock table gives the uplift of the new pole's neighbors too" {
  rows = report_after("stock 14 ", "stock 22 ").tables[1].rows
  expect rows[4].cells[6] == "79 N at P2, 58 N at P4"
}

test "a pole that's named by a number is kept apart from its uplift" {
  report = report_for("""
    weight 0.216 kg/m
    hot 0.75 kN
    cold 4.2 kN
    clearance 5.2
    pole 4472 at 0 wire 8.2
    replace 4473 at 60
    pole 4474 at 125 wire 8.2
    attach 0.2 below top
    stock 9 buried 1.5
    stock 14 buried 2
    ground 0 60
    ground 60 58.5
    ground 125 60.5
    """)
  expect report.tables[1].rows.map(row => row.cells[6])
    == ["223 N at 4473", "84 N at 4472, 35 N at 4474"]
}

test "stock is listed by length" {
  rows = report_after("stock 9 ", "stock 13 ").tables[1].rows
  expect rows.map(row => row.cells[0]) == ["10 m", "11 m", "12 m", "13 m", "14 m"]
}

// The tests below compare a random job's tables with what they should be.

fn with_sign(margin: Clearance) -> Text {
  (if margin > 0 { "+" } else { "" }) + "{margin}"
}

// `checks` has each span of the wire, and `rows` should have both days of each.
fn expect_spot_rows(job: Job, wire: Wire, rows: [Row], checks: [SpanCheck], fault: Str) {
  expect rows.size == 2 * (job.poles.size - 1)
  for index, row in rows {
    span = index / 2
    (day, spot) = if index % 2 == 0 {
      ("hot", checks[span].hot)
    } else {
      ("cold", checks[span].cold)
    }

    if job.wires.size > 1 { expect row.cells[0] == wire.name }
    cells = row.cells[if job.wires.size > 1 { 1 } else { 0 }..]
    expect cells[..2] == ["P{span} to P{span + 1}", day] and shows_station(cells[2], spot)
    expect cells[3..6] == ["{spot.clearance}", "{spot.required}", with_sign(spare(spot))]
    expect cells[6..] == [if spare(spot) < 0 { fault } else { "clear" }]
    expect row.tone == if spare(spot) < 0 { :bad } else { :plain }
  }
}

test "the span table gives both days of every span, for every wire" (_run: u32) {
  job = random_job.with_lower_wires()
  plan = Plan(job)
  trial = plan.trials[plan.shown()]
  table = Report(job, plan).tables[0]
  expect table.caption.ends_with(" the {F64(trial.stock.length)} m pole")
  per_wire = 2 * (job.poles.size - 1)
  expect table.rows.size == per_wire * job.wires.size
  for level, wire in job.wires {
    rows = table.rows[level * per_wire..][..per_wire]
    expect_spot_rows(job, wire, rows, trial.wires[level].spans, "too low")
  }
}

test "the gap table gives both days of every span, and is there just for lower wires" (_run: u32) {
  job = random_job.with_lower_wires()
  plan = Plan(job)
  trial = plan.trials[plan.shown()]
  tables = Report(job, plan).tables
  expect tables.size == if job.wires.size > 1 { 3 } else { 2 }
  [_, table, _] = tables else return
  expect table.caption.ends_with(" the {F64(trial.stock.length)} m pole")
  per_wire = 2 * (job.poles.size - 1)
  expect table.rows.size == per_wire * (job.wires.size - 1)
  for level in 1..job.wires.size {
    rows = table.rows[(level - 1) * per_wire..][..per_wire]
    expect_spot_rows(job, job.wires[level], rows, trial.wires[level].gaps, "too close")
  }
}

fn expected_stock_row(job: Job, trial: Trial, level: Size, is_chosen: Bool) -> Row {
  (wire, check) = (job.wires[level], trial.wires[level])
  raised = List
    .filled_by(job.poles.size - 1, span => span)
    .filter(span => is_raised(job, job.wires[0], span))
  beside = raised.map(span => check.spans[span])
  gaps = raised.filter(_ => level > 0).map(span => check.gaps[span])
  var lifted = List<Text>()
  for pole in 0..job.poles.size {
    pull = -model.load(job, wire, pole, trial.stock)
    if pull > 0.0 and (raised.has(pole - 1) or raised.has(pole)) {
      lifted.push("{pull.ceil()} N at P{pole}")
    }
  }

  (result, tone) = match (passes(beside), passes(gaps), passes(check.spans), passes(check.gaps)) {
    _ if is_chosen => ("chosen", Tone.good)
    _ if trial_passes(trial) => ("passes", :plain)
    (false, _, _, _) => ("too low", :bad)
    (_, false, _, _) => ("too close", :bad)
    (_, _, false, _) => ("too low elsewhere", :bad)
    (_, _, _, false) => ("too close elsewhere", :bad)
    else => ("clear", :plain)
  }

  height = wire.fixed_heights.get(job.replaced()) else (trial.stock.height - wire.below)
  var cells: List<Text> = [
    "{F64(trial.stock.length)} m",
    "{F64(trial.stock.buried)} m",
    "{F64(height)} m",
    with_sign(beside.map(span => spare(span.hot)).sorted()[0]),
    with_sign(beside.map(span => spare(span.cold)).sorted()[0]),
    result,
    if lifted.is_empty() { "none" } else { lifted.join(", ") },
  ]
  if job.wires.size > 1 {
    spares = gaps.map(span => spare(span.hot)) + gaps.map(span => spare(span.cold))
    cells.insert(5, if level == 0 { "" } else { with_sign(spares.sorted()[0]) })
    cells.insert(2, wire.name)
  }

  Row { cells, tone }
}

test "the stock table gives all that each pole would change, for every wire" (_run: u32) {
  job = random_job.with_lower_wires()
  plan = Plan(job)
  order = List.filled_by(job.stock.size, index => index).sorted_by(index => job.stock[index].length)
  [.., table] = Report(job, plan).tables else panic("a report has tables")
  expect table.rows == order.flat_map(index => {
    List.filled_by(
      job.wires.size,
      level => expected_stock_row(job, plan.trials[index], level, choice(plan) == index),
    )
  })
}
