// Lays out the sheet, in millimeters at its full size.
import markup
import ./job { Job }
import ./key
import ./marks
import ./paper { Page, Paper, Reduction }
import ./plan { Plan }
import ./profile
import ./report { Report, Table, wire_name }
import ./svg { Place }
import ./tables
import ./view { Scale, View, shrinking_step }

// A3, on its side. A sheet is larger only if what's on it needs more room.
const paper_width = 420.0
const paper_height = 297.0
const margin = 14.0

// Beside the drawing, for its elevations.
const gutter = 10.0

// The key starts on the right of the scales.
const scales_width = 135.0
const under_key = 7.0

const table_gap = 14.0
const stacked_table_gap = 6.0

// A line of text across the sheet.
data Line { class: Text, size: F64, words: Text }

fn Line.height(self) -> F64 { @size * 1.55 }

fn height_of(lines: [Line]) -> F64 { lines.sum(line => line.height()) }

fn heading(report: Report) -> List<Line> {
  title = Line { class: "strong", size: 6.5, words: report.title }
  verdict = Line {
    class: "strong {report.verdict.tone.name}",
    size: 4.6,
    words: report.verdict.text,
  }

  [title, verdict]
    + report.notes.map(note => Line { class: note.tone.name, size: 3.4, words: note.text })
}

fn draw_lines(lines: [Line], top: F64) -> List<Html> {
  var shapes = List<Html>(), y = top
  for line in lines {
    shapes.push(svg.text(line.class, (margin, y + line.size), line.size, line.words))
    y += line.height()
  }

  shapes
}

// The bar stays true if the sheet is printed at another size, which the ratio doesn't.
fn draw_scale(name: Str, scale: Scale, reduction: Reduction, place: Place) -> List<Html> {
  proved require scale.denominator * reduction % 100 == 0

  (x, y) = place
  meters = scale.round_step(20.0)
  (start, end) = (x + 50.0, x + 50.0 + scale.on_paper(F64(meters)))
  [
    svg.text("strong", place, 3.2, "{name} scale {scale.ratio(reduction)}"),
    svg.line("rule", [(start, y - 2.0), (start, y), (end, y), (end, y - 2.0)]),
    svg.text("faint", (end + 2.0, y), 2.8, "{meters} m"),
  ]
}

// The table of spans is about as long as the others together, so those share a column.
fn table_columns(report: Report) -> List<List<Table>> { [report.tables[..1], report.tables[1..]] }

fn column_width(column: [Table]) -> F64 {
  var widest = 0.0
  for table in column { widest = max(widest, tables.width(table)) }
  widest
}

// Returns the shapes, and where they end on the way down.
fn draw_tables(report: Report, top: F64) -> (List<Html>, F64) {
  var shapes = List<Html>(), left = margin, bottom = top
  for column in table_columns(report) {
    var y = top
    for table in column {
      shapes += tables.draw(table, (left, y))
      bottom = max(bottom, y + tables.height(table))
      y += tables.height(table) + stacked_table_gap
    }

    left += column_width(column) + table_gap
  }

  (shapes, bottom)
}

fn sheet_width(lines: [Line], report: Report, side_view: F64) -> F64 {
  columns = table_columns(report).sum(column => column_width(column) + table_gap) - table_gap
  var widest = max(side_view, columns)
  for line in lines { widest = max(widest, svg.text_width(line.words, line.size)) }
  max(paper_width, widest + 2.0 * margin).ceil()
}

fn whole_mm(length: F64) -> Int { length.ceil().to_int() else panic("a sheet is finite") }

// It says whose clearance the view shows, since a gray wire may well hang lower than that. A wire
// that's alone needs no heading.
fn view_heading(job: Job, level: Size) -> List<Line> {
  if not job.has_lower_wires() { return [] }
  words = "{wire_name(job.wires[level])}, and the clearance that it needs"
  [Line { class: "strong", size: 4.2, words }]
}

// Each wire has a side view of its own, since the marks of several would fall on one another.
// Without a paper, the page is as large as the sheet.
pub fn draw(job: Job, plan: Plan, report: Report, paper: Paper? = none) -> Text {
  // The side views, their marks and the key are all for the pole that the plan shows.
  claim before profile.draw(_, trial, _, _) { identical(trial, plan.trials[plan.shown()]) }
  claim before marks.draw(_, trial, _, _, _, _) { identical(trial, plan.trials[plan.shown()]) }
  claim before key.draw(_, trial, _) { identical(trial, plan.trials[plan.shown()]) }

  // Every wire is drawn and marked, once.
  claim profile.draw.calls.size == job.wires.size and marks.draw.calls.size == job.wires.size
  claim every level in 0..job.wires.size { marks.draw(level: level) called }

  // Both scales are drawn, and are the ones that each side view and its marks were drawn to.
  claim before marks.draw(_, _, level, view, _, _) { profile.draw(level: level, view: view) called }

  // They're shrunk as much as the page is.
  claim if succeeds { svg.document returned result }
  claim before svg.document(_, page, _) {
    every profile.draw(_, _, _, view) returned _ {
      draw_scale("Horizontal", view.along.scale, page.reduction) called
        and draw_scale("Vertical", view.up.scale, page.reduction) called
    }
  }

  // Only a paper can shrink the sheet or refuse it, and then the page is the one that was fitted.
  claim if paper is none { succeeds }
  claim before svg.document(_, page, _) {
    if paper is some(asked) { Paper.fit(asked) returned page } else { page.reduction == 100 }
  }

  trial = plan.trials[plan.shown()]
  head = heading(report)
  view_heads = List.filled_by(job.wires.size, level => view_heading(job, level))
  foot = (report.basis + [report.counts]).map(words => Line { class: "faint", size: 3.0, words })
  labels = marks.width_needed(job, trial)

  // Long names widen the sheet, and don't squeeze the drawing.
  names = marks.names_width(job)
  room = paper_width - 2.0 * (margin + names.clamp(gutter, 3.0 * gutter))
  along = profile.horizontal_axis(job, room, labels)
  up = profile.vertical_axis(job, trial.stock, marks.names_height(job))

  // The drawing is centered, so labels that run past its right end need as much room on its left.
  beside = max(max(gutter, names), labels - along.length())
  lines = head + view_heads.flat_map(each => each) + foot
  width = sheet_width(lines, report, along.length() + 2.0 * beside)
  var shapes = draw_lines(head, margin)
  if job.has_lower_wires() { shapes.push(svg.lower_wires_style) }

  var y = margin + height_of(head) + 2.0, key_top = y
  for level in 0..job.wires.size {
    invariant every profile.draw(_, _, _, view) returned _ {
      identical(view.along, along) and identical(view.up, up)
    }

    shapes += draw_lines(view_heads[level], y)
    top = y + height_of(view_heads[level]) + marks.headroom(job)
    view = View { left: (width - along.length()) / 2.0, top, along, up }
    side_view = profile.draw(job, trial, level, view)
      + marks.draw(job, trial, level, view, margin, width - margin)
    shapes.push(svg.group("side-view", side_view))
    y = view.bottom() + 12.0
    key_top = view.bottom() + 17.0
  }

  tables_top = key_top + key.depth(job) + under_key
  (drawn_tables, bottom) = draw_tables(report, tables_top)
  foot_top = bottom + 3.0
  height = max(paper_height, foot_top + height_of(foot) + margin)
  (across, down) = (whole_mm(width), whole_mm(height))
  page = match paper {
    some(asked) => asked.fit(across, down, shrinking_step(along.scale, up.scale))
    none => Page { width: across, height: down }
  }

  shapes.push(svg.text("strong", (margin, key_top - 6.0), 3.2, "Print at 100%"))
  shapes += draw_scale("Horizontal", along.scale, page.reduction, (margin, key_top))
  shapes += draw_scale("Vertical", up.scale, page.reduction, (margin, key_top + 6.0))
  shapes += key.draw(job, trial, (margin + scales_width, key_top))
  shapes += drawn_tables + draw_lines(foot, foot_top)
  svg.document(report.title, page, shapes)
}
