// Marks a wire's tightest spots, least gaps and uplift on its side view, and labels them, the poles
// and the crossings. A `level` is the wire's position, from the top.
import markup
import ./findings { Note }
import ./job { Job, Wire }
import ./plan { SpanCheck, Trial }
import ./profile
import ./spread { Wish }
import ./svg { Place }
import ./view { View }
import ./wording { Tone }

const text_size = 2.9
const line_height = 3.7
const label_gap = 2.5
const leader_drop = 6.0
const arrow_length = 9.0

// From the last pole to the wires' names.
const name_offset = 9.0

// The labels of crossings take this much of the bottom of the view.
const crossing_room = 12.0

// What the labels need above the view. With lower wires, they have a line that says whose they are.
pub fn headroom(job: Job) -> F64 {
  lines = if job.has_lower_wires() { 4.0 } else { 3.0 }
  lines * line_height + leader_drop + 1.0
}

// Its leader ends `standoff` millimeters above the place that it's about.
data Label { lines: List<Note>, station: F64, elevation: F64, standoff: F64 }

fn Label.width(self) -> F64 {
  var widest = 0.0
  for line in @lines { widest = max(widest, svg.text_width(line.text, text_size)) }
  widest + label_gap
}

fn pole_label(job: Job, trial: Trial, level: Size, index: Size) -> Label {
  pole = job.poles[index]
  var lines: List<Note> = [Note { text: pole.name, tone: :strong }]
  if pole.height is none {
    length = wording.meters(trial.stock.length)
    lines.push(
      if trial.passes() {
        Note { text: "new {length} pole", tone: :good }
      } else {
        Note { text: "{length} pole tried", tone: :bad }
      }
    )
  }

  // Its leader ends at the wire's arrow if there is one, and otherwise at the top of the pole.
  var standoff = 1.5, wire = job.wires[0]
  if trial.wires[level].uplifts[index] is some(newtons) {
    wire = job.wires[level]
    standoff += arrow_length
    text = "{wording.whose(job, wire)}uplift {wording.force(newtons)}"
    lines.push(Note { text, tone: :warning })
  }

  elevation = job.support(wire, index, trial.stock).elevation(job.ground)
  Label { lines, station: F64(pole.station), elevation, standoff }
}

// Its first line is `heading`, if there is one. `fault` follows the amount that's lacking.
fn spot_label(check: SpanCheck, heading: Text?, fault: Str) -> Label {
  spot = check.tightest()
  tone: Tone = if check.is_clear() { :plain } else { :bad }
  margin = if check.is_clear() { "{spot.margin()} to spare" } else { "{-spot.margin()} {fault}" }
  var lines: List<Text> = [
    "{spot.clearance} m {check.tighter_day().name}",
    "needs {spot.required}",
    margin,
  ]
  if heading is some(text) { lines.insert(0, text) }
  Label {
    lines: lines.map(text => Note { text, tone }),
    station: spot.station,
    elevation: spot.upper,
    standoff: 1.5,
  }
}

// Returns the labels of a span's tightest spot and its least gap, from left to right.
fn span_labels(job: Job, trial: Trial, level: Size, span: Size) -> List<Label> {
  (wire, check) = (job.wires[level], trial.wires[level])
  name: Text? = if job.has_lower_wires() { wire.name } else { none }
  spot = spot_label(check.spans[span], name, "TOO LOW")
  above = job.wires.get(level - 1) else return [spot]

  heading = "{wording.wire_name(wire)}, gap to {wording.wire_name(above)}"
  gap = spot_label(check.gaps[span], heading, "TOO CLOSE")
  if gap.station < spot.station { [gap, spot] } else { [spot, gap] }
}

// Poles and spans alternate along the line.
fn upper_labels(job: Job, trial: Trial, level: Size) -> List<Label> {
  var labels: List<Label> = [pole_label(job, trial, level, 0)]
  for span in 0..job.span_count() {
    labels += span_labels(job, trial, level, span)
    labels.push(pole_label(job, trial, level, span + 1))
  }

  labels
}

fn crossing_labels(job: Job, wire: Wire) -> List<Label> {
  labels = job.requirements(wire).crossings.map(crossing => {
    (from, to) = (max(crossing.from, job.start()), min(crossing.to, job.end()))
    middle = from + (to - from).div(2, :floor)
    Label {
      lines: [
        Note { text: crossing.name, tone: :strong },
        Note { text: "needs {max(crossing.required, wire.clearance)}", tone: :plain },
      ],
      station: F64(middle),
      elevation: job.ground.elevation_at(middle),
      standoff: -1.2,
    }
  })

  labels.sorted_by(label => label.station)
}

fn row_width(labels: [Label]) -> F64 { labels.sum(label => label.width()) }

// The least width in which no labels overlap, in any wire's view.
pub fn width_needed(job: Job, trial: Trial) -> F64 {
  var widest = 0.0
  for level, wire in job.wires {
    widest = max(widest, row_width(upper_labels(job, trial, level)))
    widest = max(widest, row_width(crossing_labels(job, wire)))
  }

  widest
}

// What the wires' names need on the right of the view.
pub fn names_width(job: Job) -> F64 {
  if not job.has_lower_wires() { return 0.0 }
  var widest = 0.0
  for wire in job.wires { widest = max(widest, svg.text_width(wire.name, text_size)) }
  name_offset + widest
}

pub fn names_height(job: Job) -> F64 { line_height * F64(job.wires.size) + crossing_room }

// Names each wire at the last pole, where its two days meet. If that's the new pole, the wires may
// be in another order there.
fn draw_names(job: Job, trial: Trial, level: Size, view: View) -> List<Html> {
  var ends = profile.wires_in_view(job, level).map(
    wire => (profile.attachment(job, wire, job.span_count(), trial.stock, view), copy wire.name)
  )
  ends.sort_by(((place, _)) => place.1)
  wishes = ends.map(((place, _)) => Wish { center: place.1, width: line_height })
  var shapes = List<Html>()
  for index, center in spread.centers(wishes, view.top, view.bottom() - crossing_room) {
    ((x, y), name) = ends[index]
    class = if name == job.wires[level].name { "strong" } else { "faint" }
    shapes.push(svg.line("pointer", [(x + 1.5, y), (x + 4.0, y), (x + name_offset - 1.0, center)]))
    shapes.push(svg.text(class, (x + name_offset, center + 1.0), text_size, name))
  }

  shapes
}

// Where a row of labels goes. Its text ends at `baseline`. Leaders leave it at `edge`, and run
// straight up or down from `elbow`.
data Row { left: F64, right: F64, baseline: F64, edge: F64, elbow: F64 }

fn Row.draw(self, labels: [Label], view: View) -> List<Html> {
  wishes = labels.map(label => Wish { center: view.x(label.station), width: label.width() })
  var shapes = List<Html>()
  for index, center in spread.centers(wishes, @left, @right) {
    label = labels[index]
    (x, y) = view.place(label.station, label.elevation)
    shapes.push(svg.line("leader", [(center, @edge), (x, @elbow), (x, y - label.standoff)]))
    for number, line in label.lines {
      baseline = @baseline - line_height * F64(label.lines.size - 1 - number)
      shapes.push(svg.text(line.tone.name, (center, baseline), text_size, line.text, :middle))
    }
  }

  shapes
}

pub fn spot_mark(ground: Place, wire: Place, is_clear: Bool) -> List<Html> {
  (gauge, ring) = if is_clear { ("gauge", "spot") } else { ("gauge low", "spot low") }
  (x, y) = ground
  [svg.line(gauge, [(x - 1.2, y), (x + 1.2, y), ground, wire]), svg.dot(ring, wire, 1.2)]
}

// Its ticks are wider than a pole or an arrow, since a gap is often least at a pole.
pub fn gap_mark(lower: Place, upper: Place, is_clear: Bool) -> Html {
  (left, right) = (lower.0 - 2.4, lower.0 + 2.4)
  class = if is_clear { "gap" } else { "gap close" }
  svg.line(class, [
    (left, lower.1),
    (right, lower.1),
    lower,
    upper,
    (left, upper.1),
    (right, upper.1),
  ])
}

pub fn uplift_arrow(foot: Place, length: F64) -> Html {
  (x, y) = foot
  (tip, neck) = (y - length, y - length + 3.0)
  svg.area("uplift", [
    (x, tip),
    (x + 1.9, neck),
    (x + 0.5, neck),
    (x + 0.5, y),
    (x - 0.5, y),
    (x - 0.5, neck),
    (x - 1.9, neck),
  ])
}

// Labels stay between `left` and `right`. Those of crossings also stay clear of the elevations
// beside the view, so `right` has to be at least `width_needed` from the view's left edge.
pub fn draw(job: Job, trial: Trial, level: Size, view: View, left: F64, right: F64) -> List<Html> {
  wire = job.wires[level]
  edge = view.top - leader_drop
  upper = Row { left, right, baseline: edge - 1.2, edge, elbow: view.top }
  bottom = view.bottom()
  lower = Row {
    left: view.left,
    right,
    baseline: bottom - 2.0,
    edge: bottom - 9.0,
    elbow: bottom - crossing_room,
  }

  var shapes = upper.draw(upper_labels(job, trial, level), view)
  shapes += lower.draw(crossing_labels(job, wire), view)
  for check in trial.wires[level].spans {
    spot = check.tightest()
    shapes += spot_mark(
      view.place(spot.station, spot.lower),
      view.place(spot.station, spot.upper),
      check.is_clear(),
    )
  }

  for index, uplift in trial.wires[level].uplifts {
    if uplift is none { continue }
    (x, y) = profile.attachment(job, wire, index, trial.stock, view)
    shapes.push(uplift_arrow((x, y - 1.5), arrow_length - 0.5))
  }

  for check in trial.wires[level].gaps {
    gap = check.tightest()
    shapes.push(
      gap_mark(
        view.place(gap.station, gap.lower),
        view.place(gap.station, gap.upper),
        check.is_clear(),
      )
    )
  }

  if job.has_lower_wires() { shapes += draw_names(job, trial, level, view) }
  shapes
}
