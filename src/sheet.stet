// Draws the sheet, with each part where the layout puts it.
import markup
import ./job { Job }
import ./key
import ./layout { Block, Frame, Layout, margin }
import ./marks
import ./paper { Page, Paper, Reduction }
import ./plan { Plan, Trial }
import ./profile
import ./report { Report }
import ./svg { Place }
import ./tables
import ./view { Scale, View, shrinking_step }

fn draw_block(block: Block) -> List<Html> {
  var shapes = List<Html>(), y = block.top
  for line in block.lines {
    shapes.push(svg.text(line.class, (margin, y + line.size), line.size, line.words))
    y += line.height()
  }

  shapes
}

fn draw_side_view(job: Job, trial: Trial, level: Size, view: View, sheet_width: Int) -> Html {
  shapes = profile.draw(job, trial, level, view)
    + marks.draw(job, trial, level, view, margin, F64(sheet_width) - margin)
  svg.group("side-view", shapes)
}

// The bar stays true if the sheet is printed at another size, which the ratio doesn't.
fn draw_scale(name: Str, scale: Scale, reduction: Reduction, place: Place) -> List<Html> {
  proved require scale.denominator * reduction % 100 == 0

  (x, y) = place
  meters = scale.round_step(20.0)
  (start, end) = (x + 50.0, x + 50.0 + scale.on_paper(F64(meters)))
  [
    svg.text("strong", place, 3.2, "{name} scale {scale.ratio(reduction)}"),
    svg.line("rule", [(start, y - 2.0), (start, y), (end, y), (end, y - 2.0)]),
    svg.text("faint", (end + 2.0, y), 2.8, "{meters} m"),
  ]
}

// They line up with the key's first two rows. `start` is on the first one's baseline.
fn draw_scales(frame: Frame, reduction: Reduction, start: Place) -> List<Html> {
  proved require frame.along.scale.denominator * reduction % 100 == 0
  proved require frame.up.scale.denominator * reduction % 100 == 0

  (x, y) = start
  [svg.text("strong", (x, y - key.row_height), 3.2, "Print at 100%")]
    + draw_scale("Horizontal", frame.along.scale, reduction, start)
    + draw_scale("Vertical", frame.up.scale, reduction, (x, y + key.row_height))
}

// Without a paper, the page is as large as the sheet.
fn page_for(layout: Layout, paper: Paper?) -> Page {
  asked = paper else return Page { width: layout.width, height: layout.height }
  step = shrinking_step(layout.frame.along.scale, layout.frame.up.scale)
  asked.fit(layout.width, layout.height, step)
}

pub fn draw(job: Job, plan: Plan, report: Report, paper: Paper? = none) -> Text {
  // The side views, their marks and the key are all for the pole that the plan shows.
  claim before profile.draw(_, trial, _, _) { identical(trial, plan.trials[plan.shown()]) }
  claim before marks.draw(_, trial, _, _, _, _) { identical(trial, plan.trials[plan.shown()]) }
  claim before key.draw(_, trial, _) { identical(trial, plan.trials[plan.shown()]) }

  // Every wire is drawn and marked, once.
  claim profile.draw.calls.size == job.wires.size and marks.draw.calls.size == job.wires.size
  claim every level in 0..job.wires.size { marks.draw(level: level) called }

  // Both scales are drawn, and are the ones that each side view and its marks were drawn to.
  claim before marks.draw(_, _, level, view, _, _) { profile.draw(level: level, view: view) called }

  // They're shrunk as much as the page is.
  claim if succeeds { svg.document returned result }
  claim before svg.document(_, page, _) {
    every profile.draw(_, _, _, view) returned _ {
      draw_scale("Horizontal", view.along.scale, page.reduction) called
        and draw_scale("Vertical", view.up.scale, page.reduction) called
    }
  }

  // Only a paper can shrink the sheet or refuse it, and then the page is the one that was fitted.
  claim if paper is none { succeeds }
  claim before svg.document(_, page, _) {
    if paper is some(asked) { Paper.fit(asked) returned page } else { page.reduction == 100 }
  }

  trial = plan.trials[plan.shown()]
  layout = Layout(job, trial, report)
  var shapes = draw_block(layout.head)
  if job.has_lower_wires() { shapes.push(svg.lower_wires_style) }
  for level, panel in layout.panels {
    invariant every profile.draw(_, _, _, view) returned _ {
      identical(view.along, layout.frame.along) and identical(view.up, layout.frame.up)
    }

    shapes += draw_block(panel.heading)
    shapes.push(draw_side_view(job, trial, level, panel.view, layout.width))
  }

  page = page_for(layout, paper)
  shapes += draw_scales(layout.frame, page.reduction, layout.scales)
  shapes += key.draw(job, trial, layout.key)
  for index, table in report.tables { shapes += tables.draw(table, layout.tables[index]) }
  shapes += draw_block(layout.foot)
  svg.document(report.title, page, shapes)
}
