// Puts a plan into words and tables, for the sheet or for plain text.
import unicode
import ./direction
import ./ground { Meters }
import ./job { Figure, Job, Stock, Tension, Weather, Weight, Wire }
import ./plan { Plan, SpanCheck, Trial, WireCheck, are_clear, mixed_gap }
import ./requirements { Clearance, Crossing }

pub type Tone = plain | strong | good | bad | warning

pub data Note { text: Text, tone: Tone }
pub data Column { heading: Text, align: unicode.Align }
pub data Row { cells: List<Text>, tone: Tone }
pub data Table { caption: Text, columns: List<Column>, rows: List<Row> }

// `counts` and `crossings` say what was read, for the crew to check against their field notes.
pub data Report {
  title: Text,
  verdict: Note,
  notes: List<Note>,
  basis: List<Text>,
  counts: Text,
  crossings: List<Text>,
  tables: List<Table>,
}

fn bare_meters(length: Meters) -> Text { length.text().without_trailing_zeros() }

pub fn meters(length: Meters) -> Text { "{bare_meters(length)} m" }

pub fn signed(margin: Clearance) -> Text {
  if margin > 0 { "+{margin}" } else { "{margin}" }
}

// It's rounded up, so that it never looks smaller than it is.
pub fn force(newtons: F64) -> Text { "{newtons.ceil().to_fixed(0)} N" }

fn figure(number: Figure) -> Text { number.text().without_trailing_zeros() }

fn station(meters: F64) -> Text {
  if meters.abs() < 0.05 { "0.0" } else { meters.to_fixed(1) }  // This avoids -0.0.
}

// A name that stands among other words has to come from here. Plain text leaves its marks out.
fn pole_name(job: Job, pole: Size) -> Text { direction.marked(job.poles[pole].name) }

pub fn wire_name(wire: Wire) -> Text { direction.marked(wire.name) }

// What's said about one wire begins with this.
pub fn whose(job: Job, wire: Wire) -> Text {
  if job.has_lower_wires() { "{wire_name(wire)}: " } else { "" }
}

fn span_name(job: Job, span: Size) -> Text {
  "{pole_name(job, span)} to {pole_name(job, span + 1)}"
}

fn left(heading: Str) -> Column { Column { heading, align: :left } }
fn right(heading: Str) -> Column { Column { heading, align: :right } }

fn verdict(job: Job, plan: Plan) -> Note {
  // It tells the crew to set the pole that was chosen, in the gap and at that pole's depth, or else
  // says that none passes.
  spec gap = direction.marked(job.poles[job.replaced()].name)
  claim if plan.chosen is some(chosen) {
    pole = plan.trials[chosen].stock
    result.tone == :good
      and result.text.starts_with(
        "Set the {meters(pole.length)} pole at {gap}, {meters(pole.buried)} deep. "
      )
  } else {
    result.tone == :bad and result.text.starts_with("No pole in stock passes at ")
  }

  name = pole_name(job, job.replaced())
  stock = plan.trials[plan.shown()].stock
  length = meters(stock.length)
  if plan.chosen is none {
    return Note {
      text: "No pole in stock passes at {name}. The highest, {length}, is shown.",
      tone: :bad,
    }
  }

  Note {
    text: "Set the {length} pole at {name}, {meters(stock.buried)} deep. "
      + "It's the shortest in stock that passes hot and cold.",
    tone: :good,
  }
}

// No pole in stock can move the wire here, since the pole is standing or the height is fixed.
spec fn is_held(job: Job, wire: Wire, pole: Size) -> Bool {
  pole < job.poles.size and (job.poles[pole].height is not none or wire.fixed_heights.has(pole))
}

fn moves_with_new_pole(job: Job, wire: Wire, span: Size) -> Bool {
  require span < job.poles.size - 1

  claim result == not (is_held(job, wire, span) and is_held(job, wire, span + 1))
  claim every one: Stock, other: Stock, weather: Weather {
    if job.curve(wire, span, one, weather) returns first
        and job.curve(wire, span, other, weather) returns second {
      result or identical(first, second)
    }
  }

  replaced = job.replaced()
  (span == replaced or span + 1 == replaced) and not wire.fixed_heights.has(replaced)
}

// `wires` are the ones that the note is about.
fn advice(job: Job, wires: [Wire], span: Size) -> Text {
  require span < job.poles.size - 1

  // It's said just when no stock can move any of them in this span.
  claim (result != "") == every wire in wires { not moves_with_new_pole(job, wire, span) }

  if wires.any(wire => moves_with_new_pole(job, wire, span)) { return "" }
  " A longer pole at {pole_name(job, job.replaced())} wouldn't help."
}

// Returns a note for each span that has too little, in which `fault` says of what.
fn shortfall_notes(job: Job, wires: [Wire], checks: [SpanCheck], fault: Str) -> List<Note> {
  claim every note in result { note.tone == :bad }

  var notes = List<Note>()
  for span, check in checks {
    if check.is_clear() { continue }
    spot = check.tightest()
    text = "{span_name(job, span)} is {-spot.margin()} m {fault} at station "
      + "{station(spot.station)} on the {check.tighter_day().name} day.{advice(job, wires, span)}"
    notes.push(Note { text, tone: :bad })
  }

  notes
}

// A loaded wire may run hot while the one under it stays cold. The warning is for the line's least
// gap, in the first span that has it.
fn mixed_gap_note(job: Job, above: Wire, wire: Wire, stock: Stock) -> Note? {
  // There's a warning just if some span has less than the wire's gap.
  claim (result is none) == every span in 0..job.poles.size - 1 {
    mixed_gap(job, above, wire, span, stock).clearance >= wire.gap
  }

  claim if result is some(note) { note.tone == :warning and note.text.starts_with("With ") }

  gaps = List.filled_by(job.span_count(), span => mixed_gap(job, above, wire, span, stock))
  least = gaps.min_by(gap => gap.clearance) else panic("a line has a span")
  if least.clearance >= wire.gap { return none }
  Note {
    text: "With {wire_name(above)} hot and this wire cold, the gap is only {least.clearance} m "
      + "at station {station(least.station)}.",
    tone: :warning,
  }
}

fn uplift_notes(job: Job, check: WireCheck) -> List<Note> {
  claim every note in result { note.text.starts_with("The cold wire ") }

  var notes = List<Note>()
  for pole, uplift in check.uplifts {
    newtons = uplift else continue
    var text = "The cold wire would pull {pole_name(job, pole)} upward with {force(newtons)}."
    if pole == 0 or pole == job.span_count() { text += " That leaves out any span beyond it." }
    notes.push(Note { text, tone: :warning })
  }

  notes
}

const units_warning = "A tension is more than the weight of 5 km of this wire. Check the units."

// A kilogram weighs 9.80665 N. Both sides are exact, and in the same small fraction of a newton.
spec fn is_over_5_km(tension: Tension, weight: Weight) -> Bool {
  pull = tension.amount.units * 100_000 * if tension.unit is :kilonewtons { 1000 } else { 1 }
  meter = weight.amount.units * if weight.unit is :kilograms_per_meter { 980_665 } else { 100_000 }
  pull > 5000 * meter
}

// `level` is the wire's position, from the top. These don't have its name yet.
fn wire_notes(job: Job, trial: Trial, level: Size) -> List<Note> {
  require level < job.wires.size

  // The units are questioned, once and last, just if either day's tension is over the limit.
  spec entered = job.wires[level]
  spec is_over =
    is_over_5_km(entered.hot, entered.weight) or is_over_5_km(entered.cold, entered.weight)
  spec warning = Note { text: units_warning, tone: :warning }
  claim if is_over { result.last() == warning }
  claim every index, note in result {
    if note == warning { is_over and index == result.size - 1 }
  }

  // A lower wire has its warning about the next one above, if that's due, and no other like it.
  claim if level > 0
      and mixed_gap_note(job, job.wires[level - 1], entered, trial.stock) is some(note) {
    result.has(note)
  }

  claim every note in result {
    if note.tone == :warning and note.text.starts_with("With ") {
      level > 0 and mixed_gap_note(job, job.wires[level - 1], entered, trial.stock) == note
    }
  }

  (wire, check) = (job.wires[level], trial.wires[level])
  var all = shortfall_notes(job, job.wires[level..=level], check.spans, "too low")
  if level > 0 {
    above = job.wires[level - 1]
    fault = "too close to {wire_name(above)}"
    all += shortfall_notes(job, job.wires[level - 1..=level], check.gaps, fault)
    if mixed_gap_note(job, above, wire, trial.stock) is some(note) { all.push(note) }
  }

  all += uplift_notes(job, check)
  if wire.hot.newtons() > wire.cold.newtons() {
    all.push(Note {
      text: "The hot tension is above the cold one. Are they swapped?",
      tone: :warning,
    })
  }

  if Weather.all.any(weather => wire.tension(weather).exceeds_weight_of(5000, wire.weight)) {
    all.push(Note { text: units_warning, tone: :warning })
  }

  all
}

fn named_notes(job: Job, trial: Trial, level: Size) -> List<Note> {
  // Each of the wire's notes is kept, in order, with only its name put before it.
  spec bare = wire_notes(job, trial, level)
  claim result.size == bare.size
  claim every index, note in bare {
    result[index].tone == note.tone
      and result[index].text == whose(job, job.wires[level]) + note.text
  }

  name = whose(job, job.wires[level])
  wire_notes(job, trial, level).map(note => Note { ..note, text: name + note.text })
}

// They go wire by wire, from the top.
fn notes(job: Job, trial: Trial) -> List<Note> {
  // No wire's note is lost, and there are no others.
  claim every level in 0..job.wires.size {
    every note in named_notes(job, trial, level) { result.has(note) }
  }

  claim every note in result {
    any level in 0..job.wires.size { named_notes(job, trial, level).has(note) }
  }

  claim if job.wires.size == 1 { result == wire_notes(job, trial, 0) }

  List.filled_by(job.wires.size, level => named_notes(job, trial, level)).flat_map(each => each)
}

fn wire_basis(job: Job, wire: Wire) -> Text {
  "{whose(job, wire)}Wire {figure(wire.weight.amount)} {wire.weight.unit.symbol}. "
    + "Horizontal tension {figure(wire.hot.amount)} {wire.hot.unit.symbol} hot, "
    + "{figure(wire.cold.amount)} {wire.cold.unit.symbol} cold."
}

fn basis(job: Job) -> List<Text> {
  lines = job.wires.map(wire => wire_basis(job, wire))
    + ["Lengths are in meters, and clearances are rounded down to whole centimeters."]
  if job.has_lower_wires() { lines } else { [lines.join(" ")] }
}

// Every sheet and report has these words, and they're how --out knows an earlier one.
pub const counts_heading = "Read from the job:"

fn counts(job: Job) -> Text {
  var text = "{counts_heading} poles {job.poles.size}, stock {job.stock.size}, "
    + "ground points {job.ground.points.size}, crossings {job.crossings.size}"
  if job.has_lower_wires() {
    fixed = job.wires.sum(wire => wire.fixed_heights.size)
    text += ", lower wires {job.wires.size - 1}, fixed heights {fixed}"
  }

  text + "."
}

// This is only for plain text, so its names have no marks.
fn crossing_line(job: Job, crossing: Crossing) -> Text {
  own = job.wires.filter_map(
    wire => wire.own_figure(crossing).map(least => ", {least} for {wire.name}")
  )
  "From {bare_meters(crossing.from)} to {bare_meters(crossing.to)}, "
    + "needs {crossing.required}{own.join("")}: {crossing.name}"
}

// For a column, or its cell in a row, that's left out if there's only the top wire.
fn if_lower_wires<T>(job: Job, take item: T) -> List<T> {
  if job.has_lower_wires() { [item] } else { [] }
}

// Returns a row for each span and day. `fault` is the result of one that has too little.
fn spot_rows(job: Job, wire: Wire, checks: [SpanCheck], fault: Str) -> List<Row> {
  var rows = List<Row>()
  for span, check in checks {
    for weather in Weather.all {
      spot = check.spot(weather)
      is_clear = spot.margin() >= 0
      cells = if_lower_wires(job, wire_name(wire)) + [
        span_name(job, span),
        weather.name,
        station(spot.station),
        "{spot.clearance}",
        "{spot.required}",
        signed(spot.margin()),
        if is_clear { "clear" } else { fault },
      ]
      rows.push(Row { cells, tone: if is_clear { :plain } else { :bad } })
    }
  }

  rows
}

fn spot_columns(job: Job, measured: Str) -> List<Column> {
  if_lower_wires(job, left("Wire")) + [
    left("Span"),
    left("Day"),
    right("Station"),
    right(measured),
    right("Required"),
    right("To spare"),
    left("Result"),
  ]
}

fn span_table(job: Job, trial: Trial) -> Table {
  var rows = List<Row>()
  for level, wire in job.wires {
    rows += spot_rows(job, wire, trial.wires[level].spans, "too low")
  }

  Table {
    caption: "Tightest spot in each span, with the {meters(trial.stock.length)} pole",
    columns: spot_columns(job, "Clearance"),
    rows,
  }
}

fn gap_table(job: Job, trial: Trial) -> Table {
  var rows = List<Row>()
  for level, wire in job.wires {
    rows += spot_rows(job, wire, trial.wires[level].gaps, "too close")
  }

  Table {
    caption: "Least gap to the wire above, with the {meters(trial.stock.length)} pole",
    columns: spot_columns(job, "Gap"),
    rows,
  }
}

fn least_margin(spans: [SpanCheck], weather: Weather) -> Clearance {
  spans.map(span => span.spot(weather).margin()).min() else panic("a pole has a span")
}

// Returns the part of a wire that the new pole can change: the spans beside it, and the poles at
// their ends. The first of those poles comes with it.
fn beside_new_pole(job: Job, check: WireCheck) -> (Size, WireCheck) {
  first = max(job.replaced() - 1, 0)
  last = min(job.replaced() + 1, job.span_count())
  gaps: List<SpanCheck> = if check.gaps.is_empty() { [] } else { check.gaps[first..last] }
  (first, WireCheck { spans: check.spans[first..last], gaps, uplifts: check.uplifts[first..=last] })
}

// Only a row's result covers the whole line.
fn stock_row(job: Job, trial: Trial, level: Size, is_chosen: Bool) -> Row {
  wire = job.wires[level]
  (first, beside) = beside_new_pole(job, trial.wires[level])
  var lifted = List<Text>()
  for index, uplift in beside.uplifts {
    if uplift is some(newtons) {
      lifted.push("{force(newtons)} at {pole_name(job, first + index)}")
    }
  }

  spare_gap = beside.gaps.map(gap => gap.tightest().margin()).min().map(signed) else ""
  (result, tone) = outcome(trial, trial.wires[level], beside, is_chosen)
  var cells: List<Text> = [meters(trial.stock.length), meters(trial.stock.buried)]
  cells += if_lower_wires(job, wire_name(wire))
  cells += [
    meters(job.height(wire, job.replaced(), trial.stock)),
    signed(least_margin(beside.spans, :hot)),
    signed(least_margin(beside.spans, :cold)),
  ]
  cells += if_lower_wires(job, spare_gap)
  cells += [result, if lifted.is_empty() { "none" } else { lifted.join(", ") }]
  Row { cells, tone }
}

fn outcome(trial: Trial, whole: WireCheck, beside: WireCheck, is_chosen: Bool) -> (Text, Tone) {
  if is_chosen { return ("chosen", :good) }
  if trial.passes() { return ("passes", :plain) }
  if not are_clear(beside.spans) { return ("too low", :bad) }
  if not are_clear(beside.gaps) { return ("too close", :bad) }
  if not are_clear(whole.spans) { return ("too low elsewhere", :bad) }
  if not are_clear(whole.gaps) { return ("too close elsewhere", :bad) }
  ("clear", :plain)
}

fn stock_table(job: Job, plan: Plan) -> Table {
  var order = List.filled_by(plan.trials.size, index => index)
  order.sort_by(index => plan.trials[index].stock.length)
  var rows = List<Row>()
  for index in order {
    for level in 0..job.wires.size {
      rows.push(stock_row(job, plan.trials[index], level, plan.chosen == index))
    }
  }

  var columns: List<Column> = [right("Pole"), right("Buried")]
  columns += if_lower_wires(job, left("Wire"))
  columns += [right("Wire at"), right("Spare, hot"), right("Spare, cold")]
  columns += if_lower_wires(job, right("Spare, gap"))
  columns += [left("Result"), left("Uplift")]
  Table {
    caption: "Poles in stock, and the spans beside {pole_name(job, job.replaced())} with each",
    columns,
    rows,
  }
}

pub fn Report.new(job: Job, plan: Plan) -> Report {
  claim result.verdict == verdict(job, plan)
  claim result.notes == notes(job, plan.trials[plan.shown()])
  spec shown = plan.trials[plan.shown()]
  claim if job.has_lower_wires() {
    result.tables == [span_table(job, shown), gap_table(job, shown), stock_table(job, plan)]
  } else {
    result.tables == [span_table(job, shown), stock_table(job, plan)]
  }

  // It has a line for each crossing that the poles are judged by, in order, and for no other.
  claim result.crossings.size == job.crossings.size
  claim every index, crossing in job.crossings {
    result.crossings[index] == crossing_line(job, crossing)
  }

  trial = plan.trials[plan.shown()]
  var tables: List<Table> = [span_table(job, trial)]
  if job.has_lower_wires() { tables.push(gap_table(job, trial)) }
  tables.push(stock_table(job, plan))
  Report {
    title: job.title,
    verdict: verdict(job, plan),
    notes: notes(job, trial),
    basis: basis(job),
    counts: counts(job),
    crossings: job.crossings.map(crossing => crossing_line(job, crossing)),
    tables,
  }
}

// The verdict and the notes, with one on each line.
pub fn Report.findings(self) -> Text {
  direction.without_marks(([@verdict] + @notes).map(note => note.text).join("\n"))
}

fn Table.plain_text(self) -> Text {
  rows = [@columns.map(column => column.heading)] + @rows.map(row => row.cells)
  body = unicode.format_table(rows, @columns.map(column => column.align))
  direction.without_marks("{@caption}\n{body}")
}

pub fn Report.plain_text(self) -> Text {
  // It ends with the counts and then the crossings, each on its own line.
  claim result.ends_with("\n" + ([@counts] + @crossings).join("\n") + "\n")

  tables = @tables.map(table => table.plain_text()).join("\n")
  wires = direction.without_marks(@basis.join("\n"))
  what_was_read = ([@counts] + @crossings).join("\n")
  "{@title}\n\n{@findings()}\n\n{tables}\n{wires}\n{what_was_read}\n"
}
