// Measures the sheet and places its parts, in millimeters at its full size. From the top, they're
// the title and the findings, a side view for each wire, the scales and the key, the tables, and
// the foot.
import ./job { Job }
import ./key
import ./marks
import ./plan { Trial }
import ./profile
import ./report { Report }
import ./svg { Place }
import ./tables
import ./view { Axis, View }
import ./wording { wire_name }

// A3, on its side. A sheet is larger only if what's on it needs more room.
const least_width = 420.0
const least_height = 297.0

pub const margin = 14.0

// Beside a side view, for its elevations.
const gutter = 10.0

// The key starts on the right of the scales.
const scales_width = 135.0

// The room between one part and the next, on the way down. A view's stations are written under its
// frame, and the key is placed by its baselines.
const head_to_view = 2.0
const view_to_view = 12.0
const view_to_key = 17.0
const key_to_tables = 7.0
const tables_to_foot = 3.0

// A line of text across the sheet.
pub data Line { class: Text, size: F64, words: Text }

pub fn Line.height(self) -> F64 { @size * 1.55 }

// Lines that go one under another, at the left margin.
pub data Block { top: F64, lines: List<Line> }

fn Block.bottom(self) -> F64 { @top + @lines.sum(line => line.height()) }

// One wire's side view, under its heading.
pub data Panel { heading: Block, view: View }

// The axes that all the side views share, and the width that a view takes with its labels.
pub data Frame { along: Axis, up: Axis, width: F64 }

// `scales` and `key` start on their first baselines, and `tables` has each one's top left corner.
pub data Layout {
  width: Int,
  height: Int,
  frame: Frame,
  head: Block,
  panels: List<Panel>,
  scales: Place,
  key: Place,
  tables: List<Place>,
  foot: Block,
}

fn head_lines(report: Report) -> List<Line> {
  title = Line { class: "strong", size: 6.5, words: report.title }
  verdict = Line {
    class: "strong {report.verdict.tone.name}",
    size: 4.6,
    words: report.verdict.text,
  }

  [title, verdict]
    + report.notes.map(note => Line { class: note.tone.name, size: 3.4, words: note.text })
}

// It says whose clearance the view shows, since a gray wire may well hang lower than that. A wire
// that's alone needs no heading.
fn view_heading(job: Job, level: Size) -> List<Line> {
  if not job.has_lower_wires() { return [] }
  words = "{wire_name(job.wires[level])}, and the clearance that it needs"
  [Line { class: "strong", size: 4.2, words }]
}

fn foot_lines(report: Report) -> List<Line> {
  (report.basis + [report.counts]).map(words => Line { class: "faint", size: 3.0, words })
}

fn Frame.new(job: Job, trial: Trial) -> Frame {
  labels = marks.width_needed(job, trial)

  // Long names widen the sheet, and don't squeeze the drawing.
  names = marks.names_width(job)
  room = least_width - 2.0 * (margin + names.clamp(gutter, 3.0 * gutter))
  along = profile.horizontal_axis(job, room, labels)
  up = profile.vertical_axis(job, trial.stock, marks.names_height(job))

  // The drawing is centered, so labels that run past its right end need as much room on its left.
  beside = max(max(gutter, names), labels - along.length())
  Frame { along, up, width: along.length() + 2.0 * beside }
}

fn whole_mm(length: F64) -> Int { length.ceil().to_int() else panic("a sheet is finite") }

fn sheet_width(lines: [Line], frame: Frame, report: Report) -> Int {
  var widest = max(frame.width, tables.total_width(report.tables))
  for line in lines { widest = max(widest, svg.text_width(line.words, line.size)) }
  whole_mm(max(least_width, widest + 2.0 * margin))
}

// Each wire has a side view of its own, since the marks of several would fall on one another.
// They're centered in `width`, and the first one's heading starts at `top`.
fn stack_panels(
  job: Job,
  headings: [List<Line>],
  frame: Frame,
  width: Int,
  top: F64,
) -> List<Panel> {
  left = (F64(width) - frame.along.length()) / 2.0
  var panels = List<Panel>(), y = top
  for lines in headings {
    heading = Block { top: y, lines }
    view = View {
      left,
      top: heading.bottom() + marks.headroom(job),
      along: frame.along,
      up: frame.up,
    }

    panels.push(Panel { heading, view })
    y = view.bottom() + view_to_view
  }

  panels
}

pub fn Layout.new(job: Job, trial: Trial, report: Report) -> Layout {
  // Every wire's view has the same axes, so one pair of scales does for them all.
  claim result.panels.size == job.wires.size
  claim every panel in result.panels {
    identical(panel.view.along, result.frame.along) and identical(panel.view.up, result.frame.up)
  }

  frame = Frame(job, trial)
  head = Block { top: margin, lines: head_lines(report) }
  headings = List.filled_by(job.wires.size, level => view_heading(job, level))
  footing = foot_lines(report)
  width = sheet_width(head.lines + headings.flat_map(each => each) + footing, frame, report)

  panels = stack_panels(job, headings, frame, width, head.bottom() + head_to_view)
  key_top = panels[panels.size - 1].view.bottom() + view_to_key
  (corners, tables_bottom) =
    tables.arrange(report.tables, (margin, key_top + key.depth(job) + key_to_tables))
  foot = Block { top: tables_bottom + tables_to_foot, lines: footing }
  Layout {
    width,
    height: whole_mm(max(least_height, foot.bottom() + margin)),
    frame,
    head,
    panels,
    scales: (margin, key_top),
    key: (margin + scales_width, key_top),
    tables: corners,
    foot,
  }
}
