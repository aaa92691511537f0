// Lays out the sheet, in millimeters.
import markup
import ./job { Job }
import ./marks
import ./plan { Plan, Trial }
import ./profile
import ./report { Report }
import ./svg { Place }
import ./tables
import ./view { Scale, View }

// A3, on its side. A sheet is larger only if what's on it needs more room.
const paper_width = 420.0
const paper_height = 297.0
const margin = 14.0

// Beside the drawing, for its elevations.
const gutter = 10.0

const table_gap = 14.0

// A line of text across the sheet.
data Line { class: Text, size: F64, words: Text }

fn Line.height(self) -> F64 { @size * 1.55 }

fn heading(report: Report) -> List<Line> {
  title = Line { class: "strong", size: 6.5, words: report.title }
  verdict = Line {
    class: "strong {report.verdict.tone.name}",
    size: 4.6,
    words: report.verdict.text,
  }

  [title, verdict]
    + report.notes.map(note => Line { class: note.tone.name, size: 3.4, words: note.text })
}

fn draw_lines(lines: [Line], top: F64) -> List<Html> {
  var shapes = List<Html>(), y = top
  for line in lines {
    shapes.push(svg.text(line.class, (margin, y + line.size), line.size, line.words))
    y += line.height()
  }

  shapes
}

// The bar stays true if the sheet is printed at another size, which the ratio doesn't.
fn draw_scale(name: Str, scale: Scale, place: Place) -> List<Html> {
  (x, y) = place
  meters = scale.round_step(20.0)
  (start, end) = (x + 50.0, x + 50.0 + scale.on_paper(F64(meters)))
  [
    svg.text("strong", place, 3.2, "{name} scale {scale.ratio()}"),
    svg.line("rule", [(start, y - 2.0), (start, y), (end, y), (end, y - 2.0)]),
    svg.text("faint", (end + 2.0, y), 2.8, "{meters} m"),
  ]
}

// Two rows of three entries, the first of which has its baseline at `place`.
fn draw_key(trial: Trial, place: Place) -> List<Html> {
  (left, upper) = place
  (middle, right, lower) = (left + 45.0, left + 100.0, upper + 6.0)
  new_pole = if trial.passes() { "New pole" } else { "Pole tried" }
  [
    line_sample("hot", (left, upper)),
    key_text("Wire on the hot day", (left, upper)),
    line_sample("cold", (left, lower)),
    key_text("Wire on the cold day", (left, lower)),
    line_sample("required", (middle, upper)),
    key_text("Required clearance", (middle, upper)),
    line_sample(profile.new_pole_class(trial), (middle, lower)),
    key_text("{new_pole}, up to the wire", (middle, lower)),
    svg.dot("spot", (right + 4.0, upper - 1.0), 1.2),
    key_text("Tightest spot: least to spare in the span", (right, upper)),
    marks.uplift_arrow((right + 4.0, lower + 1.2), 5.0),
    key_text("Pulled upward by the cold wire", (right, lower)),
  ]
}

fn line_sample(class: Str, place: Place) -> Html {
  (x, y) = place
  svg.line(class, [(x, y - 1.0), (x + 8.0, y - 1.0)])
}

fn key_text(words: Str, place: Place) -> Html {
  svg.text("plain", (place.0 + 10.0, place.1), 2.9, words)
}

fn sheet_width(lines: [Line], report: Report, side_view: F64) -> F64 {
  var widest =
    max(side_view, report.tables.sum(table => tables.width(table) + table_gap) - table_gap)
  for line in lines { widest = max(widest, svg.text_width(line.words, line.size)) }
  max(paper_width, widest + 2.0 * margin).ceil()
}

pub fn draw(job: Job, plan: Plan, report: Report) -> Text {
  // The side view, its marks and the key are all for the pole that the plan shows.
  claim before profile.draw(_, trial, _) { identical(trial, plan.trials[plan.shown()]) }
  claim before marks.draw(_, trial, _, _, _) { identical(trial, plan.trials[plan.shown()]) }
  claim before draw_key(trial, _) { identical(trial, plan.trials[plan.shown()]) }

  // Both scales are drawn, and are the ones that the side view and its marks were drawn to.
  claim profile.draw.calls.size == 1 and marks.draw.calls.size == 1
  claim before marks.draw(_, _, view, _, _) { profile.draw(view: view) called }
  claim after profile.draw(_, _, view) returned _ {
    draw_scale("Horizontal", view.along.scale) called
      and draw_scale("Vertical", view.up.scale) called
  }

  trial = plan.trials[plan.shown()]
  head = heading(report)
  foot = (report.basis + [report.counts]).map(words => Line { class: "faint", size: 3.0, words })
  labels = marks.width_needed(job, trial)
  along = profile.horizontal_axis(job, paper_width - 2.0 * (margin + gutter), labels)

  // The drawing is centered, so labels that run past its right end need as much room on its left.
  beside = max(gutter, labels - along.length())
  width = sheet_width(head + foot, report, along.length() + 2.0 * beside)
  var shapes = draw_lines(head, margin)

  top = margin + head.sum(line => line.height()) + 2.0 + marks.headroom
  up = profile.vertical_axis(job, trial.stock)
  view = View { left: (width - along.length()) / 2.0, top, along, up }
  side_view = profile.draw(job, trial, view) + marks.draw(job, trial, view, margin, width - margin)
  shapes.push(svg.group("side-view", side_view))

  key_top = view.bottom() + 17.0
  shapes += draw_scale("Horizontal", view.along.scale, (margin, key_top))
  shapes += draw_scale("Vertical", view.up.scale, (margin, key_top + 6.0))
  shapes += draw_key(trial, (margin + 135.0, key_top))

  tables_top = key_top + 13.0
  var left = margin, bottom = tables_top
  for table in report.tables {
    shapes += tables.draw(table, (left, tables_top))
    left += tables.width(table) + table_gap
    bottom = max(bottom, tables_top + tables.height(table))
  }

  foot_top = bottom + 3.0
  shapes += draw_lines(foot, foot_top)
  height = max(paper_height, foot_top + foot.sum(line => line.height()) + margin).ceil()
  svg.document(report.title, width, height, shapes)
}
