// Fills in a report's tables: the tightest spots, the least gaps and the poles in stock.
import unicode
import ./job { Job, Weather, Wire }
import ./plan { Plan, SpanCheck, Trial, WireCheck, are_clear }
import ./requirements { Clearance }
import ./wording { Tone, force, meters, pole_name, signed, span_name, station, wire_name }

pub data Column { heading: Text, align: unicode.Align }
pub data Row { cells: List<Text>, tone: Tone }
pub data Table { caption: Text, columns: List<Column>, rows: List<Row> }

// What a table of spots measures, from each wire. `fault` is the result of one that has too little.
pub table Measure | caption: Str                  | heading: Str | fault: Str {
  clearance       | "Tightest spot in each span"  | "Clearance"  | "too low"
  gap             | "Least gap to the wire above" | "Gap"        | "too close"
}

fn Measure.checks(self, wire: WireCheck) -> [SpanCheck] {
  match self {
    :clearance => wire.spans[..]
    :gap => wire.gaps[..]
  }
}

fn left(heading: Str) -> Column { Column { heading, align: :left } }
fn right(heading: Str) -> Column { Column { heading, align: :right } }

// Rows begin with the wire's name, unless there's only the top wire.
fn if_lower_wires<T>(job: Job, take item: T) -> List<T> {
  if job.has_lower_wires() { [item] } else { [] }
}

fn spot_columns(job: Job, measure: Measure) -> List<Column> {
  if_lower_wires(job, left("Wire")) + [
    left("Span"),
    left("Day"),
    right("Station"),
    right(measure.heading),
    right("Required"),
    right("To spare"),
    left("Result"),
  ]
}

// Returns a row for each span and day.
fn spot_rows(job: Job, wire: Wire, checks: [SpanCheck], fault: Str) -> List<Row> {
  var rows = List<Row>()
  for span, check in checks {
    for weather in Weather.all {
      spot = check.spot(weather)
      is_clear = spot.margin() >= 0
      cells = if_lower_wires(job, wire_name(wire)) + [
        span_name(job, span),
        weather.name,
        station(spot.station),
        "{spot.clearance}",
        "{spot.required}",
        signed(spot.margin()),
        if is_clear { "clear" } else { fault },
      ]
      rows.push(Row { cells, tone: if is_clear { :plain } else { :bad } })
    }
  }

  rows
}

pub fn spot_table(job: Job, trial: Trial, measure: Measure) -> Table {
  var rows = List<Row>()
  for level, wire in job.wires {
    rows += spot_rows(job, wire, measure.checks(trial.wires[level]), measure.fault)
  }

  Table {
    caption: "{measure.caption}, with the {meters(trial.stock.length)} pole",
    columns: spot_columns(job, measure),
    rows,
  }
}

// In order. A job with only the top wire leaves out those that are for lower wires.
table StockColumn | heading: Str  | align: unicode.Align | is_for_lower_wires: Bool {
  pole            | "Pole"        | :right               | false
  buried          | "Buried"      | :right               | false
  wire            | "Wire"        | :left                | true
  wire_at         | "Wire at"     | :right               | false
  spare_hot       | "Spare, hot"  | :right               | false
  spare_cold      | "Spare, cold" | :right               | false
  spare_gap       | "Spare, gap"  | :right               | true
  result          | "Result"      | :left                | false
  uplift          | "Uplift"      | :left                | false
}

fn stock_columns(job: Job) -> List<StockColumn> {
  StockColumn.all.filter(column => job.has_lower_wires() or not column.is_for_lower_wires)
}

fn least_margin(spans: [SpanCheck], weather: Weather) -> Clearance {
  spans.map(span => span.spot(weather).margin()).min() else panic("a pole has a span")
}

// Returns the part of a wire that the new pole can change: the spans beside it, and the poles at
// their ends. The first of those poles comes with it.
fn beside_new_pole(job: Job, check: WireCheck) -> (Size, WireCheck) {
  first = max(job.replaced() - 1, 0)
  last = min(job.replaced() + 1, job.span_count())
  gaps: List<SpanCheck> = if check.gaps.is_empty() { [] } else { check.gaps[first..last] }
  (first, WireCheck { spans: check.spans[first..last], gaps, uplifts: check.uplifts[first..=last] })
}

// `uplifts` start at the pole `first`.
fn uplift_cell(job: Job, first: Size, uplifts: [F64?]) -> Text {
  var lifted = List<Text>()
  for index, uplift in uplifts {
    if uplift is some(newtons) {
      lifted.push("{force(newtons)} at {pole_name(job, first + index)}")
    }
  }

  if lifted.is_empty() { "none" } else { lifted.join(", ") }
}

// Only a row's result covers the whole line.
fn stock_row(job: Job, trial: Trial, level: Size, is_chosen: Bool) -> Row {
  wire = job.wires[level]
  (first, beside) = beside_new_pole(job, trial.wires[level])
  (result, tone) = outcome(trial, trial.wires[level], beside, is_chosen)
  cells = stock_columns(job).map(column => match column {
    :pole => meters(trial.stock.length)
    :buried => meters(trial.stock.buried)
    :wire => wire_name(wire)
    :wire_at => meters(job.height(wire, job.replaced(), trial.stock))
    :spare_hot => signed(least_margin(beside.spans, :hot))
    :spare_cold => signed(least_margin(beside.spans, :cold))
    :spare_gap => beside.gaps.map(gap => gap.tightest().margin()).min().map(signed) else ""
    :result => copy result
    :uplift => uplift_cell(job, first, beside.uplifts)
  })

  Row { cells, tone }
}

fn outcome(trial: Trial, whole: WireCheck, beside: WireCheck, is_chosen: Bool) -> (Str, Tone) {
  if is_chosen { return ("chosen", :good) }
  if trial.passes() { return ("passes", :plain) }
  if not are_clear(beside.spans) { return ("too low", :bad) }
  if not are_clear(beside.gaps) { return ("too close", :bad) }
  if not are_clear(whole.spans) { return ("too low elsewhere", :bad) }
  if not are_clear(whole.gaps) { return ("too close elsewhere", :bad) }
  ("clear", :plain)
}

pub fn stock_table(job: Job, plan: Plan) -> Table {
  var order = List.filled_by(plan.trials.size, index => index)
  order.sort_by(index => plan.trials[index].stock.length)
  var rows = List<Row>()
  for index in order {
    for level in 0..job.wires.size {
      rows.push(stock_row(job, plan.trials[index], level, plan.chosen == index))
    }
  }

  Table {
    caption: "Poles in stock, and the spans beside {pole_name(job, job.replaced())} with each",
    columns: stock_columns(job).map(each => Column { heading: each.heading, align: each.align }),
    rows,
  }
}
