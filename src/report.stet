// Gathers all that's said about a plan, for the sheet or for plain text.
part plain_text

import unicode
import ./direction
import ./findings { Note, notes, verdict }
import ./job { Job, Wire }
import ./plan { Plan }
import ./report_tables { Table, spot_table, stock_table }
import ./requirements { Crossing }
import ./wording { bare_meters, figure, whose }

// `counts` and `crossings` say what was read, for the crew to check against their field notes.
pub data Report {
  title: Text,
  verdict: Note,
  notes: List<Note>,
  basis: List<Text>,
  counts: Text,
  crossings: List<Text>,
  tables: List<Table>,
}

fn wire_basis(job: Job, wire: Wire) -> Text {
  "{whose(job, wire)}Wire {figure(wire.weight.amount)} {wire.weight.unit.symbol}. "
    + "Horizontal tension {figure(wire.hot.amount)} {wire.hot.unit.symbol} hot, "
    + "{figure(wire.cold.amount)} {wire.cold.unit.symbol} cold."
}

fn basis(job: Job) -> List<Text> {
  lines = job.wires.map(wire => wire_basis(job, wire))
    + ["Lengths are in meters, and clearances are rounded down to whole centimeters."]
  if job.has_lower_wires() { lines } else { [lines.join(" ")] }
}

// Every sheet and report has these words, and they're how --out knows an earlier one.
pub const counts_heading = "Read from the job:"

fn counts(job: Job) -> Text {
  var text = "{counts_heading} poles {job.poles.size}, stock {job.stock.size}, "
    + "ground points {job.ground.points.size}, crossings {job.crossings.size}"
  if job.has_lower_wires() {
    fixed = job.wires.sum(wire => wire.fixed_heights.size)
    text += ", lower wires {job.wires.size - 1}, fixed heights {fixed}"
  }

  text + "."
}

// This is only for plain text, so its names have no marks.
fn crossing_line(job: Job, crossing: Crossing) -> Text {
  own = job.wires.filter_map(
    wire => wire.own_figure(crossing).map(least => ", {least} for {wire.name}")
  )
  "From {bare_meters(crossing.from)} to {bare_meters(crossing.to)}, "
    + "needs {crossing.required}{own.join("")}: {crossing.name}"
}

pub fn Report.new(job: Job, plan: Plan) -> Report {
  claim result.verdict == verdict(job, plan)
  claim result.notes == notes(job, plan)
  spec shown = plan.trials[plan.shown()]
  claim if job.has_lower_wires() {
    result.tables
      == [spot_table(job, shown, :clearance), spot_table(job, shown, :gap), stock_table(job, plan)]
  } else {
    result.tables == [spot_table(job, shown, :clearance), stock_table(job, plan)]
  }

  // It has a line for each crossing that the poles are judged by, in order, and for no other.
  claim result.crossings.size == job.crossings.size
  claim every index, crossing in job.crossings {
    result.crossings[index] == crossing_line(job, crossing)
  }

  trial = plan.trials[plan.shown()]
  var tables: List<Table> = [spot_table(job, trial, :clearance)]
  if job.has_lower_wires() { tables.push(spot_table(job, trial, :gap)) }
  tables.push(stock_table(job, plan))
  Report {
    title: job.title,
    verdict: verdict(job, plan),
    notes: notes(job, plan),
    basis: basis(job),
    counts: counts(job),
    crossings: job.crossings.map(crossing => crossing_line(job, crossing)),
    tables,
  }
}
