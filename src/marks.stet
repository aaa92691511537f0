// Marks tightest spots and uplift on the side view, and labels them, the poles and the crossings.
import markup
import ./job { Job }
import ./plan { SpanCheck, Trial }
import ./report { Note, Tone }
import ./spread { Wish }
import ./svg { Place }
import ./view { View }

const text_size = 2.9
const line_height = 3.7
const label_gap = 2.5
const leader_drop = 6.0
const arrow_length = 9.0

// What the labels need above the view.
pub const headroom = 3.0 * line_height + leader_drop + 1.0

// Its leader ends `standoff` millimeters above the place that it's about.
data Label { lines: List<Note>, station: F64, elevation: F64, standoff: F64 }

fn Label.width(self) -> F64 {
  var widest = 0.0
  for line in @lines { widest = max(widest, svg.text_width(line.text, text_size)) }
  widest + label_gap
}

fn pole_label(job: Job, trial: Trial, index: Size) -> Label {
  pole = job.poles[index]
  var lines: List<Note> = [Note { text: pole.name, tone: :strong }]
  if pole.height is none {
    length = report.meters(trial.stock.length)
    lines.push(
      if trial.passes() {
        Note { text: "new {length} pole", tone: :good }
      } else {
        Note { text: "{length} pole tried", tone: :bad }
      }
    )
  }

  var standoff = 1.5
  if trial.wires[0].uplifts[index] is some(newtons) {
    lines.push(Note { text: "uplift {report.force(newtons)}", tone: :warning })
    standoff += arrow_length
  }

  elevation = job.support(job.wires[0], index, trial.stock).elevation(job.ground)
  Label { lines, station: F64(pole.station), elevation, standoff }
}

fn spot_label(check: SpanCheck) -> Label {
  spot = check.tightest()
  tone: Tone = if check.is_clear() { :plain } else { :bad }
  margin = if check.is_clear() { "{spot.margin()} to spare" } else { "{-spot.margin()} TOO LOW" }
  Label {
    lines: [
      Note { text: "{spot.clearance} m {check.tighter_day().name}", tone },
      Note { text: "needs {spot.required}", tone },
      Note { text: margin, tone },
    ],
    station: spot.station,
    elevation: spot.upper,
    standoff: 1.5,
  }
}

// Poles and tightest spots alternate along the line.
fn upper_labels(job: Job, trial: Trial) -> List<Label> {
  var labels: List<Label> = [pole_label(job, trial, 0)]
  for span, check in trial.wires[0].spans {
    labels.push(spot_label(check))
    labels.push(pole_label(job, trial, span + 1))
  }

  labels
}

fn crossing_labels(job: Job) -> List<Label> {
  labels = job.crossings.map(crossing => {
    (from, to) = (max(crossing.from, job.start()), min(crossing.to, job.end()))
    middle = from + (to - from).div(2, :floor)
    Label {
      lines: [
        Note { text: crossing.name, tone: :strong },
        Note { text: "needs {max(crossing.required, job.wires[0].clearance)}", tone: :plain },
      ],
      station: F64(middle),
      elevation: job.ground.elevation_at(middle),
      standoff: -1.2,
    }
  })

  labels.sorted_by(label => label.station)
}

fn row_width(labels: [Label]) -> F64 { labels.sum(label => label.width()) }

// The least width in which no labels overlap.
pub fn width_needed(job: Job, trial: Trial) -> F64 {
  max(row_width(upper_labels(job, trial)), row_width(crossing_labels(job)))
}

// Where a row of labels goes. Its text ends at `baseline`. Leaders leave it at `edge`, and run
// straight up or down from `elbow`.
data Row { left: F64, right: F64, baseline: F64, edge: F64, elbow: F64 }

fn Row.draw(self, labels: [Label], view: View) -> List<Html> {
  wishes = labels.map(label => Wish { center: view.x(label.station), width: label.width() })
  var shapes = List<Html>()
  for index, center in spread.centers(wishes, @left, @right) {
    label = labels[index]
    (x, y) = view.place(label.station, label.elevation)
    shapes.push(svg.line("leader", [(center, @edge), (x, @elbow), (x, y - label.standoff)]))
    for number, line in label.lines {
      baseline = @baseline - line_height * F64(label.lines.size - 1 - number)
      shapes.push(svg.text(line.tone.name, (center, baseline), text_size, line.text, :middle))
    }
  }

  shapes
}

pub fn spot_mark(ground: Place, wire: Place, is_clear: Bool) -> List<Html> {
  (gauge, ring) = if is_clear { ("gauge", "spot") } else { ("gauge low", "spot low") }
  (x, y) = ground
  [svg.line(gauge, [(x - 1.2, y), (x + 1.2, y), ground, wire]), svg.dot(ring, wire, 1.2)]
}

pub fn uplift_arrow(foot: Place, length: F64) -> Html {
  (x, y) = foot
  (tip, neck) = (y - length, y - length + 3.0)
  svg.area("uplift", [
    (x, tip),
    (x + 1.9, neck),
    (x + 0.5, neck),
    (x + 0.5, y),
    (x - 0.5, y),
    (x - 0.5, neck),
    (x - 1.9, neck),
  ])
}

// Labels stay between `left` and `right`. Those of crossings also stay clear of the elevations
// beside the view, so `right` has to be at least `width_needed` from the view's left edge.
pub fn draw(job: Job, trial: Trial, view: View, left: F64, right: F64) -> List<Html> {
  edge = view.top - leader_drop
  upper = Row { left, right, baseline: edge - 1.2, edge, elbow: view.top }
  bottom = view.bottom()
  lower = Row {
    left: view.left,
    right,
    baseline: bottom - 2.0,
    edge: bottom - 9.0,
    elbow: bottom - 12.0,
  }

  var shapes = upper.draw(upper_labels(job, trial), view) + lower.draw(crossing_labels(job), view)
  for check in trial.wires[0].spans {
    spot = check.tightest()
    shapes += spot_mark(
      view.place(spot.station, spot.lower),
      view.place(spot.station, spot.upper),
      check.is_clear(),
    )
  }

  for index, uplift in trial.wires[0].uplifts {
    if uplift is none { continue }
    support = job.support(job.wires[0], index, trial.stock)
    (x, y) = view.place(F64(support.station), support.elevation(job.ground))
    shapes.push(uplift_arrow((x, y - 1.5), arrow_length - 0.5))
  }

  shapes
}
