// Puts a plan into words and tables, for the sheet or for plain text.
import unicode
import ./direction
import ./findings { Note, notes, verdict }
import ./job { Job, Weather, Wire }
import ./plan { Plan, SpanCheck, Trial, WireCheck, are_clear }
import ./requirements { Clearance, Crossing }
import ./wording {
  Tone, bare_meters, figure, force, meters, pole_name, signed, span_name, station, whose, wire_name,
}

pub data Column { heading: Text, align: unicode.Align }
pub data Row { cells: List<Text>, tone: Tone }
pub data Table { caption: Text, columns: List<Column>, rows: List<Row> }

// `counts` and `crossings` say what was read, for the crew to check against their field notes.
pub data Report {
  title: Text,
  verdict: Note,
  notes: List<Note>,
  basis: List<Text>,
  counts: Text,
  crossings: List<Text>,
  tables: List<Table>,
}

fn left(heading: Str) -> Column { Column { heading, align: :left } }
fn right(heading: Str) -> Column { Column { heading, align: :right } }

fn wire_basis(job: Job, wire: Wire) -> Text {
  "{whose(job, wire)}Wire {figure(wire.weight.amount)} {wire.weight.unit.symbol}. "
    + "Horizontal tension {figure(wire.hot.amount)} {wire.hot.unit.symbol} hot, "
    + "{figure(wire.cold.amount)} {wire.cold.unit.symbol} cold."
}

fn basis(job: Job) -> List<Text> {
  lines = job.wires.map(wire => wire_basis(job, wire))
    + ["Lengths are in meters, and clearances are rounded down to whole centimeters."]
  if job.has_lower_wires() { lines } else { [lines.join(" ")] }
}

// Every sheet and report has these words, and they're how --out knows an earlier one.
pub const counts_heading = "Read from the job:"

fn counts(job: Job) -> Text {
  var text = "{counts_heading} poles {job.poles.size}, stock {job.stock.size}, "
    + "ground points {job.ground.points.size}, crossings {job.crossings.size}"
  if job.has_lower_wires() {
    fixed = job.wires.sum(wire => wire.fixed_heights.size)
    text += ", lower wires {job.wires.size - 1}, fixed heights {fixed}"
  }

  text + "."
}

// This is only for plain text, so its names have no marks.
fn crossing_line(job: Job, crossing: Crossing) -> Text {
  own = job.wires.filter_map(
    wire => wire.own_figure(crossing).map(least => ", {least} for {wire.name}")
  )
  "From {bare_meters(crossing.from)} to {bare_meters(crossing.to)}, "
    + "needs {crossing.required}{own.join("")}: {crossing.name}"
}

// For a column, or its cell in a row, that's left out if there's only the top wire.
fn if_lower_wires<T>(job: Job, take item: T) -> List<T> {
  if job.has_lower_wires() { [item] } else { [] }
}

// Returns a row for each span and day. `fault` is the result of one that has too little.
fn spot_rows(job: Job, wire: Wire, checks: [SpanCheck], fault: Str) -> List<Row> {
  var rows = List<Row>()
  for span, check in checks {
    for weather in Weather.all {
      spot = check.spot(weather)
      is_clear = spot.margin() >= 0
      cells = if_lower_wires(job, wire_name(wire)) + [
        span_name(job, span),
        weather.name,
        station(spot.station),
        "{spot.clearance}",
        "{spot.required}",
        signed(spot.margin()),
        if is_clear { "clear" } else { fault },
      ]
      rows.push(Row { cells, tone: if is_clear { :plain } else { :bad } })
    }
  }

  rows
}

fn spot_columns(job: Job, measured: Str) -> List<Column> {
  if_lower_wires(job, left("Wire")) + [
    left("Span"),
    left("Day"),
    right("Station"),
    right(measured),
    right("Required"),
    right("To spare"),
    left("Result"),
  ]
}

fn span_table(job: Job, trial: Trial) -> Table {
  var rows = List<Row>()
  for level, wire in job.wires {
    rows += spot_rows(job, wire, trial.wires[level].spans, "too low")
  }

  Table {
    caption: "Tightest spot in each span, with the {meters(trial.stock.length)} pole",
    columns: spot_columns(job, "Clearance"),
    rows,
  }
}

fn gap_table(job: Job, trial: Trial) -> Table {
  var rows = List<Row>()
  for level, wire in job.wires {
    rows += spot_rows(job, wire, trial.wires[level].gaps, "too close")
  }

  Table {
    caption: "Least gap to the wire above, with the {meters(trial.stock.length)} pole",
    columns: spot_columns(job, "Gap"),
    rows,
  }
}

fn least_margin(spans: [SpanCheck], weather: Weather) -> Clearance {
  spans.map(span => span.spot(weather).margin()).min() else panic("a pole has a span")
}

// Returns the part of a wire that the new pole can change: the spans beside it, and the poles at
// their ends. The first of those poles comes with it.
fn beside_new_pole(job: Job, check: WireCheck) -> (Size, WireCheck) {
  first = max(job.replaced() - 1, 0)
  last = min(job.replaced() + 1, job.span_count())
  gaps: List<SpanCheck> = if check.gaps.is_empty() { [] } else { check.gaps[first..last] }
  (first, WireCheck { spans: check.spans[first..last], gaps, uplifts: check.uplifts[first..=last] })
}

// Only a row's result covers the whole line.
fn stock_row(job: Job, trial: Trial, level: Size, is_chosen: Bool) -> Row {
  wire = job.wires[level]
  (first, beside) = beside_new_pole(job, trial.wires[level])
  var lifted = List<Text>()
  for index, uplift in beside.uplifts {
    if uplift is some(newtons) {
      lifted.push("{force(newtons)} at {pole_name(job, first + index)}")
    }
  }

  spare_gap = beside.gaps.map(gap => gap.tightest().margin()).min().map(signed) else ""
  (result, tone) = outcome(trial, trial.wires[level], beside, is_chosen)
  var cells: List<Text> = [meters(trial.stock.length), meters(trial.stock.buried)]
  cells += if_lower_wires(job, wire_name(wire))
  cells += [
    meters(job.height(wire, job.replaced(), trial.stock)),
    signed(least_margin(beside.spans, :hot)),
    signed(least_margin(beside.spans, :cold)),
  ]
  cells += if_lower_wires(job, spare_gap)
  cells += [result, if lifted.is_empty() { "none" } else { lifted.join(", ") }]
  Row { cells, tone }
}

fn outcome(trial: Trial, whole: WireCheck, beside: WireCheck, is_chosen: Bool) -> (Text, Tone) {
  if is_chosen { return ("chosen", :good) }
  if trial.passes() { return ("passes", :plain) }
  if not are_clear(beside.spans) { return ("too low", :bad) }
  if not are_clear(beside.gaps) { return ("too close", :bad) }
  if not are_clear(whole.spans) { return ("too low elsewhere", :bad) }
  if not are_clear(whole.gaps) { return ("too close elsewhere", :bad) }
  ("clear", :plain)
}

fn stock_table(job: Job, plan: Plan) -> Table {
  var order = List.filled_by(plan.trials.size, index => index)
  order.sort_by(index => plan.trials[index].stock.length)
  var rows = List<Row>()
  for index in order {
    for level in 0..job.wires.size {
      rows.push(stock_row(job, plan.trials[index], level, plan.chosen == index))
    }
  }

  var columns: List<Column> = [right("Pole"), right("Buried")]
  columns += if_lower_wires(job, left("Wire"))
  columns += [right("Wire at"), right("Spare, hot"), right("Spare, cold")]
  columns += if_lower_wires(job, right("Spare, gap"))
  columns += [left("Result"), left("Uplift")]
  Table {
    caption: "Poles in stock, and the spans beside {pole_name(job, job.replaced())} with each",
    columns,
    rows,
  }
}

pub fn Report.new(job: Job, plan: Plan) -> Report {
  claim result.verdict == verdict(job, plan)
  claim result.notes == notes(job, plan.trials[plan.shown()])
  spec shown = plan.trials[plan.shown()]
  claim if job.has_lower_wires() {
    result.tables == [span_table(job, shown), gap_table(job, shown), stock_table(job, plan)]
  } else {
    result.tables == [span_table(job, shown), stock_table(job, plan)]
  }

  // It has a line for each crossing that the poles are judged by, in order, and for no other.
  claim result.crossings.size == job.crossings.size
  claim every index, crossing in job.crossings {
    result.crossings[index] == crossing_line(job, crossing)
  }

  trial = plan.trials[plan.shown()]
  var tables: List<Table> = [span_table(job, trial)]
  if job.has_lower_wires() { tables.push(gap_table(job, trial)) }
  tables.push(stock_table(job, plan))
  Report {
    title: job.title,
    verdict: verdict(job, plan),
    notes: notes(job, trial),
    basis: basis(job),
    counts: counts(job),
    crossings: job.crossings.map(crossing => crossing_line(job, crossing)),
    tables,
  }
}

// The verdict and the notes, with one on each line.
pub fn Report.findings(self) -> Text {
  direction.without_marks(([@verdict] + @notes).map(note => note.text).join("\n"))
}

fn Table.plain_text(self) -> Text {
  rows = [@columns.map(column => column.heading)] + @rows.map(row => row.cells)
  body = unicode.format_table(rows, @columns.map(column => column.align))
  direction.without_marks("{@caption}\n{body}")
}

pub fn Report.plain_text(self) -> Text {
  // It ends with the counts and then the crossings, each on its own line.
  claim result.ends_with("\n" + ([@counts] + @crossings).join("\n") + "\n")

  tables = @tables.map(table => table.plain_text()).join("\n")
  wires = direction.without_marks(@basis.join("\n"))
  what_was_read = ([@counts] + @crossings).join("\n")
  "{@title}\n\n{@findings()}\n\n{tables}\n{wires}\n{what_was_read}\n"
}
