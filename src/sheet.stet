// Lays out the sheet, in millimeters.
import markup
import ./job { Job }
import ./marks
import ./plan { Plan }
import ./profile
import ./svg { Place }
import ./view { Scale }

// A3, on its side. A sheet is larger only if what's on it needs more room.
const paper_width = 420.0
const paper_height = 297.0
const margin = 14.0

// Beside the drawing, for its elevations.
const gutter = 10.0

// The bar stays true if the sheet is printed at another size, which the ratio doesn't.
fn draw_scale(name: Str, scale: Scale, place: Place) -> List<Html> {
  (x, y) = place
  meters = scale.round_step(20.0)
  (start, end) = (x + 50.0, x + 50.0 + scale.on_paper(F64(meters)))
  [
    svg.text("strong", place, 3.2, "{name} scale {scale.ratio()}"),
    svg.line("rule", [(start, y - 2.0), (start, y), (end, y), (end, y - 2.0)]),
    svg.text("faint", (end + 2.0, y), 2.8, "{meters} m"),
  ]
}

pub fn draw(job: Job, plan: Plan) -> Text {
  trial = plan.trials[plan.shown()]
  width = max(paper_width, marks.width_needed(job, trial) + 2.0 * margin).ceil()
  room = width - 2.0 * (margin + gutter)
  view = profile.fit_view(job, trial.stock, margin + gutter, margin + marks.headroom, room)
  shapes = profile.draw(job, trial, view)
    + marks.draw(job, trial, view, margin, width - margin)
    + draw_scale("Horizontal", view.along.scale, (margin, view.bottom() + 17.0))
    + draw_scale("Vertical", view.up.scale, (margin, view.bottom() + 23.0))
  svg.document(job.title, width, paper_height, shapes)
}
