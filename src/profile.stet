// Draws one wire's side view: the ground, the clearance that it needs, the poles and the wire.
import markup
import ./ground { Station }
import ./job { Job, Stock, Weather, Wire }
import ./plan { Trial }
import ./svg { Place }
import ./view { Axis, View }

const frame_height = 130.0

// With this many straight pieces, a wire is drawn within about 1/4000 of its sag.
const pieces_per_wire = 64

// A station and an elevation, in meters.
type Position = (F64, F64)

fn ground_line(job: Job, from: Station, to: Station) -> List<Position> {
  var positions: List<Position> = [(F64(from), job.ground.elevation_at(from))]
  for point in job.ground.points {
    if from < point.station < to { positions.push((F64(point.station), F64(point.elevation))) }
  }

  positions + [(F64(to), job.ground.elevation_at(to))]
}

// The lowest that the wire may hang.
fn required_line(job: Job, wire: Wire) -> List<Position> {
  var positions = List<Position>()
  for stretch in job.requirements(wire).stretches(job.ground, job.start(), job.end()) {
    for station in [stretch.from, stretch.to] {
      positions.push((F64(station), job.ground.elevation_at(station) + F64(stretch.required)))
    }
  }

  positions.dedup()
  positions
}

fn wire_line(job: Job, wire: Wire, stock: Stock, weather: Weather) -> List<Position> {
  var positions = List<Position>()
  for span in 0..job.span_count() {
    curve = job.curve(wire, span, stock, weather)
    start = job.poles[span].station
    run = F64(job.poles[span + 1].station - start)
    for piece in 0..=pieces_per_wire {
      along = run * F64(piece) / F64(pieces_per_wire)
      positions.push((F64(start) + along, curve.elevation_at(along)))
    }
  }

  positions
}

// Returns an axis that holds everything between the end poles, for all the wires. It's at least as
// long as the list of their names beside it.
pub fn vertical_axis(job: Job, stock: Stock, names_height: F64) -> Axis {
  var positions = ground_line(job, job.start(), job.end())
  for wire in job.wires {
    positions += required_line(job, wire)
    for weather in Weather.all { positions += wire_line(job, wire, stock, weather) }
  }

  var low = positions[0].1, high = low
  for (_, elevation) in positions {
    low = min(low, elevation)
    high = max(high, elevation)
  }

  // There's room below for the names of crossings, and above for an uplift arrow.
  Axis.fitting(low, high, frame_height, before: 14.0, after: 12.0).lengthened_to(names_height)
}

// Fits the line in `room`, unless it would then be narrower than its labels, which would fan out
// far from the places that they name.
pub fn horizontal_axis(job: Job, room: F64, labels_width: F64) -> Axis {
  var widened = room
  loop {
    axis = Axis.fitting(F64(job.start()), F64(job.end()), widened)
    if axis.length() >= labels_width or axis.scale.is_largest() { return axis }
    widened *= 1.05
  }
}

fn on_sheet(view: View, positions: [Position]) -> List<Place> {
  positions.map(((station, elevation)) => view.place(station, elevation))
}

fn draw_ground(job: Job, wire: Wire, view: View) -> List<Html> {
  ground = on_sheet(view, ground_line(job, job.start(), job.end()))
  required = on_sheet(view, required_line(job, wire))
  base: List<Place> = [(view.right(), view.bottom()), (view.left, view.bottom())]
  var shapes: List<Html> = [
    svg.area("keep-out", required + base),
    svg.area("earth", ground + base),
    svg.line("required", required),
    svg.line("ground", ground),
  ]
  for crossing in job.crossings {
    surface = ground_line(job, max(crossing.from, job.start()), min(crossing.to, job.end()))
    shapes.push(svg.line("crossing", on_sheet(view, surface)))
  }

  shapes
}

fn draw_grid(view: View) -> List<Html> {
  var shapes = List<Html>()
  for station in view.along.ticks(18.0) {
    x = view.x(F64(station))
    shapes.push(svg.line("grid", [(x, view.top), (x, view.bottom())]))
    shapes.push(svg.text("faint", (x, view.bottom() + 4.5), 2.8, "{station}", :middle))
  }

  for elevation in view.up.ticks(8.0) {
    y = view.y(F64(elevation))
    shapes.push(svg.line("grid", [(view.left, y), (view.right(), y)]))
    shapes.push(svg.text("faint", (view.left - 3.0, y + 1.0), 2.8, "{elevation}", :end))
  }

  middle = (view.left + view.right()) / 2.0
  caption = "Station along the line, and elevation, in meters"
  shapes.push(svg.text("faint", (middle, view.bottom() + 9.0), 2.8, caption, :middle))
  shapes
}

pub fn new_pole_class(trial: Trial) -> Str {
  if trial.passes() { "new-pole" } else { "failed-pole" }
}

// Where a pole holds a wire.
pub fn attachment(job: Job, wire: Wire, pole: Size, stock: Stock, view: View) -> Place {
  support = job.support(wire, pole, stock)
  view.place(F64(support.station), support.elevation(job.ground))
}

// A pole is drawn up to where it holds the top wire, since that's all that the job says of most.
// Its dot is where it holds this one.
fn draw_poles(job: Job, trial: Trial, wire: Wire, view: View) -> List<Html> {
  var shapes = List<Html>()
  for index, pole in job.poles {
    foot = view.place(F64(pole.station), job.ground.elevation_at(pole.station))
    head = attachment(job, job.wires[0], index, trial.stock, view)
    class = if pole.height is none { new_pole_class(trial) } else { "pole" }
    shapes.push(svg.line(class, [foot, head]))
    shapes.push(svg.dot("ink", attachment(job, wire, index, trial.stock, view), 0.9))
  }

  shapes
}

// Returns the wires in one wire's view, from the top down. A lower wire has the one that it keeps
// its gap from, and the top one has them all. `level` is the wire's position, from the top.
pub fn wires_in_view(job: Job, level: Size) -> [Wire] {
  if level == 0 { job.wires[..] } else { job.wires[level - 1..=level] }
}

fn draw_wire(job: Job, wire: Wire, stock: Stock, view: View, prefix: Str) -> List<Html> {
  Weather.all.map(weather => {
    svg.line(prefix + weather.name, on_sheet(view, wire_line(job, wire, stock, weather)))
  })
}

pub fn draw(job: Job, trial: Trial, level: Size, view: View) -> List<Html> {
  wire = job.wires[level]
  var shapes = draw_ground(job, wire, view) + draw_grid(view)
  for other in wires_in_view(job, level) {
    if other.below != wire.below { shapes += draw_wire(job, other, trial.stock, view, "other-") }
  }

  shapes + draw_wire(job, wire, trial.stock, view, "") + draw_poles(job, trial, wire, view)
}
