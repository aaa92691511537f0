import codec
import sha256
import sim
import ./examples { mill_road, mill_road_phone }
import ./job { Weather, Wire }
import ./job_file
import ./model
import ./plan { SpanCheck, WireCheck }
import ./random_job
import ./ruler { Box, Ruler, Sheet }
import ./span { Spot }

const style: Str = embed "style.html"
const lower_wires_style: Str = embed "lower_wires.html"

fn sheet_for(text: Str, paper: Paper? = none) -> Text {
  job = job_file.parse(text)
  plan = Plan(job)
  draw(job, plan, Report(job, plan), paper)
}

// Leaves out the key, which has a sample of each mark.
fn side_view_for(text: Str) -> Text {
  sheet = sheet_for(text)
  from_start = sheet.cut_text("<g class='side-view'>").1 else panic("a sheet has a side view")
  from_start.cut_text("</g>").0
}

// The tests below look for the marks, words and sizes that given jobs should have.

test "each span's tightest spot is marked and labeled" {
  view = side_view_for(mill_road)
  expect view.count("<circle class='spot'") == 4 and not view.contains("TOO LOW")
  expect view.contains(each(">6.51 m hot<", ">needs 6.50<", ">0.01 to spare<", ">new 11 m pole<"))
}

test "a spot that's too low stands out" {
  view = side_view_for(mill_road.replace("clearance 6.5", "clearance 8.5"))
  expect view.count("<circle class='spot low'") == 1
  expect view.contains(each(">0.46 TOO LOW<", ">14 m pole tried<", "class='failed-pole'"))
}

test "a pole has an arrow only if it's pulled upward" {
  expect side_view_for(mill_road).count("<polygon class='uplift'") == 1
  expect side_view_for(mill_road).contains(">uplift 45 N<")
  expect side_view_for(mill_road.replace("cold 3.6", "cold 2")).count("<polygon class='uplift'")
    == 0
}

test "a crossing's label gives the general clearance if that's greater" {
  expect not sheet_for(mill_road.replace("clearance 5.8", "clearance 3")).contains("needs 3.00")
}

test "the sheet has the verdict, the warnings, both tables and the inputs" {
  expect sheet_for(mill_road).contains(
    each(
      ">Mill Road crossing</text>",
      ">Set the 11 m pole at P3, 1.7 m deep.",
      ">The cold wire would pull P3 upward with 45 N.<",
      ">Tightest spot in each span, with the 11 m pole<",
      ">chosen<",
      ">Wire 0.43 kg/m. Horizontal tension 1.3 kN hot, 3.6 kN cold.",
    )
  )
}

test "the sheet counts what was read, under the wire, and doesn't list the crossings again" {
  [.., wire, counts] = Sheet(sheet_for(mill_road)).rest else panic("a sheet has a foot")
  expect counts.words == "Read from the job: poles 5, stock 5, ground points 21, crossings 2."
  expect wire.words.starts_with("Wire ") and wire.places[0].1 < counts.places[0].1
  expect not sheet_for(mill_road).contains("From 168")
}

test "a sheet has the style and the key for lower wires only if it has lower wires" {
  extra = each(".other-hot \{", ">Another wire, hot<", ">Another wire, cold<", ">Least gap")
  expect sheet_for(mill_road_phone).contains(extra) and not sheet_for(mill_road).contains(extra)
}

test "the key names each line by the class that it's drawn in" {
  (class, words) = each(
    ("hot", "Wire on the hot day"),
    ("cold", "Wire on the cold day"),
    ("required", "Required clearance"),
    ("new-pole", "New pole, up to the wire"),
    ("spot", "Tightest spot: least to spare in the span"),
    ("uplift", "Pulled upward by the cold wire"),
  )
  key = Sheet(sheet_for(mill_road)).rest
  index = key.find_where(shape => shape.words == words) else panic("an entry is missing")
  ((sample_x, sample_y), (x, y)) = (key[index - 1].places[0], key[index].places[0])
  expect key[index - 1].class == class and 0.0 < x - sample_x < 11.0 and 0.0 < y - sample_y < 4.0
}

test "names can't become markup" {
  sheet = sheet_for(mill_road.replace("Mill Road", "<b>A&B").replace("P2", "<i>"))
  expect not sheet.contains(each("<b>", "<i>", "A&B"))
}

test "a wire's name can't become markup" {
  expect not sheet_for(mill_road_phone.replace("Phone", "<b>A&B")).contains(each("<b>", "A&B"))
}

test "a short line fits on A3, and a sheet grows for what doesn't" {
  expect sheet_for(mill_road).contains("width='420.00mm' height='297.00mm'")
  expect not sheet_for(mill_road.replace("P2", "P2".repeat(100))).contains("width='420.00mm'")
  expect not sheet_for(mill_road + "stock 20 buried 2\n".repeat(30)).contains("height='297.00mm'")
}

test "a line with many labels is drawn at least as wide as they are" {
  expect sheet_for(mill_road).contains("Horizontal scale 1:1000")
  expect sheet_for(mill_road.replace("P2", "P2".repeat(60))).contains("Horizontal scale 1:750")
}

test "a sheet prints the scales that it has on its paper" {
  expect sheet_for(mill_road, :a3) == sheet_for(mill_road)
  (paper, along, up) = each((Paper.a1, 1000, 150), (Paper.a4, 1500, 225))
  sheet = sheet_for(mill_road, paper)
  expect sheet.contains(">Horizontal scale 1:{along}<")
    and sheet.contains(">Vertical scale 1:{up}<")
}

test "a title of wide letters or dashes is whole on the paper" {
  // These are their widths in Liberation Sans Bold, as shares of its size.
  (char, share) = each(("Щ", 1.019), ("—", 1.0))
  sheet = Sheet(sheet_for(mill_road.replace("Mill Road crossing", char.repeat(90)), :a3))
  title = sheet.rest[0]
  expect title.words == char.repeat(90)
  expect title.places[0].0 + 90.0 * share * title.size < sheet.right
}

test "a job without lower wires has the very sheet that was last looked over" {
  expect codec.hex(sha256.sha256(sheet_for(mill_road)))
    == "e508ad883b15f7d59565b94a1e3dec22c32432bffecc762565908a3940aa4775"
}

test "without a paper, a job with lower wires has the very sheet that was last looked over" {
  expect codec.hex(sha256.sha256(sheet_for(mill_road_phone)))
    == "eb9ded03dbed64c63ff8b0ec80002cb20521106470baba5ede65c50cbb9423be"
}

// The tests below lay a ruler on a random job's sheet, and compare what it reads with the model.

// `trial` is the one that the sheet should show, and `level` is the wire whose view is measured.
data Drawing { job: Job, trial: Trial, level: Size, report: Report, sheet: Sheet, ruler: Ruler }

fn random_drawing() -> Drawing {
  job = random_job.with_lower_wires()
  plan = Plan(job)
  report = Report(job, plan)
  level = Sim.below(job.wires.size)
  sheet = Sheet(draw(job, plan, report), level)
  expect sheet.is_full_size() and sheet.views.size == job.wires.size
  start = F64(job.poles[0].station)
  ruler = Ruler(sheet, start, model.ground(job, start))
  Drawing { job, trial: plan.trials[plan.shown()], level, report, sheet, ruler }
}

fn Drawing.wire(self) -> Wire { @job.wires[@level] }
fn Drawing.check(self) -> WireCheck { @trial.wires[@level] }
fn Drawing.station(self, pole: Size) -> F64 { F64(@job.poles[pole].station) }
fn Drawing.start(self) -> F64 { @station(0) }
fn Drawing.end(self) -> F64 { @station(@job.poles.size - 1) }

// The measured wire in each span, on one day.
fn Drawing.curves(self, weather: Weather) -> List<model.Curve> {
  List.filled_by(
    @job.poles.size - 1,
    span => model.curve(@job, @wire(), span, @trial.stock, weather),
  )
}

// Expects a line to run between two stations, with its corners on the model's steps, and to be at
// the right elevation in the middle of every step.
fn Drawing.expect_line(self, places: [Place], from: F64, to: F64, elevation_at: fn(F64) -> F64) {
  corners = places.map(place => {
    station = (@ruler.station_of(place) / model.step).round() * model.step
    expect @ruler.is_at_station(place, station)
    (station, @ruler.elevation_of(place))
  })

  expect corners[0].0 == from and corners[corners.size - 1].0 == to
  for index in 1..corners.size {
    ((x0, y0), (x1, y1)) = (corners[index - 1], corners[index])
    expect x0 <= x1
    var x = x0 + model.step / 2.0
    while x < x1 {
      drawn = y0 + (y1 - y0) * (x - x0) / (x1 - x0)
      expect (drawn - elevation_at(x)).abs() <= ruler.accuracy * @ruler.up
      x += model.step
    }
  }
}

test "each scale's bar is as long as its label says" (_run: u32) {
  sheet = random_drawing().sheet
  for name in ["Horizontal", "Vertical"] {
    [ratio, bar, label, ..] = sheet.rest[sheet.find_scale(name)..] else panic("a scale has a bar")
    meters = label.words.strip_suffix(" m")?.to_float() else panic("a bar has a length")
    [(start, _), (left, y), (right, _), (end, _)] = bar.places else panic("a bar has two ticks")
    expect start == left and end == right and y == ratio.places[0].1 and y == label.places[0].1
    expect (end - start - meters / sheet.meters_per_unit(name)).abs() <= ruler.accuracy
  }
}

test "on any paper, the whole sheet is there, and a ruler agrees with its scales" (_run: u32) {
  job = random_job.with_lower_wires()
  plan = Plan(job)
  report = Report(job, plan)
  whole = draw(job, plan, report)
  full_size = Sheet(whole)
  expect full_size.is_full_size()
  for paper in Paper.all {
    fitted = draw(job, plan, report, paper) catch _ {
      (short, long) =
        (min(full_size.width, full_size.height), max(full_size.width, full_size.height))
      expect short > F64(2 * paper.short) or long > F64(2 * paper.long)
      continue
    }

    page = Sheet(fitted)
    expect [page.width, page.height].sorted() == [F64(paper.short), F64(paper.long)]
    expect page.right >= full_size.width and page.bottom >= full_size.height

    for name in ["Horizontal", "Vertical"] {
      expect (page.meters_per_unit(name) - full_size.meters_per_unit(name)).abs() < 1e-10
    }

    // Nothing differs but the page, its white background and the scales.
    (before, after) = (whole.lines(), fitted.lines())
    expect before.size == after.size
    for index in 1..after.size {
      line = after[index]
      if line.starts_with("<rect class='paper'") {
        expect line.contains("width='{page.right.to_fixed(2)}' height='{page.bottom.to_fixed(2)}'")
      } else if line.starts_with("<style>@page ") {
        expect line.contains(" size: {page.width}mm {page.height}mm;")
      } else if line.cut_text(" scale 1:") is (start, some(_)) {
        expect before[index].starts_with(start)
      } else {
        expect line == before[index]
      }
    }
  }
}

test "every sheet gives the printer its own size, and says by its scales to print at 100%" (
  _run: u32,
) {
  job = random_job.with_lower_wires()
  plan = Plan(job)
  paper: Paper? = if Sim.below(2) == 0 { none } else { sim.one_of(Paper.all) }
  drawn = draw(job, plan, Report(job, plan), paper) catch _ { return }
  sheet = Sheet(drawn)
  expect drawn.count("@page") == 1
  expect drawn.contains("@page \{ size: {sheet.width}mm {sheet.height}mm; margin: 0 }")

  [advice] = sheet.rest.filter(text => text.words == "Print at 100%") else panic("it's said once")
  expect drawn.count("Print at 100%") == 1
  scale = sheet.rest[sheet.find_scale("Horizontal")]
  ((x, y), (scale_x, scale_y)) = (advice.places[0], scale.places[0])
  expect x == scale_x and (y - scale_y).abs() < 7.0
}

test "each grid line is where its number says" (_run: u32) {
  drawing = random_drawing()
  var stations = 0, elevations = 0
  for index, line in drawing.sheet.view {
    if line.class != "grid" { continue }
    label = drawing.sheet.view[index + 1]
    meters = label.words.to_float() else panic("a grid line has a number")
    if line.places[0].0 == line.places[1].0 {
      expect (line.places + label.places).all(place => drawing.ruler.is_at_station(place, meters))
      stations += 1
    } else {
      // A number's baseline is a millimeter below its middle.
      (x, y) = label.places[0]
      expect (line.places + [(x, y - 1.0)]).all(
        place => drawing.ruler.is_at_elevation(place, meters)
      )
      elevations += 1
    }
  }

  expect stations >= 2 and elevations >= 2
}

test "the ground and each crossing are drawn where they were measured" (_run: u32) {
  drawing = random_drawing()
  (job, start, end) = (drawing.job, drawing.start(), drawing.end())
  surface = drawing.sheet.only("ground").places
  drawing.expect_line(surface, start, end, x => model.ground(job, x))
  expect drawing.sheet.only("earth").places[..surface.size] == surface

  crossings = drawing.sheet.drawn(["crossing"])
  expect crossings.size == job.crossings.size
  for index, crossing in job.crossings {
    (from, to) = (max(F64(crossing.from), start), min(F64(crossing.to), end))
    drawing.expect_line(crossings[index].places, from, to, x => model.ground(job, x))
  }
}

test "the required clearance is drawn with a step up over each crossing" (_run: u32) {
  drawing = random_drawing()
  curves = drawing.curves(:hot)
  required = drawing.sheet.only("required").places
  drawing.expect_line(required, drawing.start(), drawing.end(), x => {
    curve = curves.first_where(each => x < each.to) else panic("x is in a span")
    model.ground(drawing.job, x) + model.required(drawing.job, drawing.wire(), curve, x)
  })

  expect drawing.sheet.only("keep-out").places[..required.size] == required
}

test "the poles, and the wire on both days, are drawn with the pole that's shown" (_run: u32) {
  drawing = random_drawing()
  Drawing { job, trial, sheet, .. } = drawing
  poles = sheet.drawn(["pole", "new-pole", "failed-pole"])
  new_pole = if drawing.report.verdict.tone is :good { "new-pole" } else { "failed-pole" }
  expect poles.size == job.poles.size
  dots = sheet.drawn(["ink"])
  expect dots.size == poles.size
  for index, pole in poles {
    station = drawing.station(index)
    expect pole.class == if job.poles[index].height is none { new_pole } else { "pole" }
    held = model.head(job, drawing.wire(), index, trial.stock)
    expect drawing.ruler.is_at(dots[index].places[0], station, held)
    if drawing.level == 0 { expect dots[index].places[0] == pole.places[1] }
    expect drawing.ruler.is_at(pole.places[0], station, model.ground(job, station))
    expect drawing.ruler.is_at(
      pole.places[1],
      station,
      model.head(job, job.wires[0], index, trial.stock),
    )
  }

  for weather in Weather.all {
    curves = drawing.curves(weather)
    places = sheet.only(weather.name).places
    expect places.size == 65 * curves.size
    for index, place in places {
      curve = curves[index / 65]
      station = curve.from + (curve.to - curve.from) * F64(index % 65) / 64.0
      expect drawing.ruler.is_at(place, station, curve.at(station))
    }
  }
}

// The positions of the wires that should be in the view, from the top down.
fn Drawing.levels(self) -> List<Int> {
  List
    .filled_by(@job.wires.size, level => level)
    .filter(level => @level == 0 or @level - 1 <= level <= @level)
}

test "the top wire's view has all the others in gray, and a lower one's has the one above" (
  _run: u32,
) {
  drawing = random_drawing()
  Drawing { job, trial, sheet, .. } = drawing
  others = drawing.levels().filter(level => level != drawing.level)
  for weather in Weather.all {
    lines = sheet.drawn(["other-{weather.name}"])
    expect lines.size == others.size
    for index, level in others {
      expect lines[index].places.size == 65 * (job.poles.size - 1)
      for span in 0..job.poles.size - 1 {
        curve = model.curve(job, job.wires[level], span, trial.stock, weather)
        for piece, place in lines[index].places[65 * span..][..65] {
          station = curve.from + (curve.to - curve.from) * F64(piece) / 64.0
          expect drawing.ruler.is_at(place, station, curve.at(station))
        }
      }
    }
  }
}

test "with lower wires, each one in a view is named where it meets the last pole" (_run: u32) {
  drawing = random_drawing()
  Drawing { job, trial, sheet, .. } = drawing
  var named = List<Int>()
  for index, pointer in sheet.view {
    if pointer.class != "pointer" { continue }
    name = sheet.view[index + 1]
    level = job.wires.find_where(wire => wire.name == name.words) else panic("it names no wire")
    [(x, y), .., (_, end)] = pointer.places else panic("a pointer is a line")
    held = model.head(job, job.wires[level], job.poles.size - 1, trial.stock)
    expect drawing.ruler.is_at((x - 1.5, y), drawing.end(), held)
    expect name.box().top < end < name.box().bottom
    expect name.class == if level == drawing.level { "strong" } else { "faint" }
    named.push(level)
  }

  expect named.sorted() == if job.wires.size == 1 { [] } else { drawing.levels() }
}

// The day and the spot that a span's mark should be for.
fn tightest(check: SpanCheck) -> (Weather, Spot) {
  SpanCheck { hot, cold } = check
  if cold.clearance - cold.required < hot.clearance - hot.required {
    (:cold, cold)
  } else {
    (:hot, hot)
  }
}

test "each ring and gauge is at its span's tightest spot" (_run: u32) {
  drawing = random_drawing()
  rings = drawing.sheet.drawn(["spot", "spot low"])
  gauges = drawing.sheet.drawn(["gauge", "gauge low"])
  expect rings.size == drawing.job.poles.size - 1 and gauges.size == rings.size
  for span, ring in rings {
    (day, spot) = tightest(drawing.check().spans[span])
    [.., foot, top] = gauges[span].places else panic("a gauge is a line")
    expect drawing.ruler.is_at(foot, spot.station, model.ground(drawing.job, spot.station))
    expect drawing.ruler.is_at(top, spot.station, drawing.curves(day)[span].at(spot.station))
    expect ring.places == [top]

    suffix = if spot.clearance < spot.required { " low" } else { "" }
    expect ring.class == "spot{suffix}" and gauges[span].class == "gauge{suffix}"
  }
}

test "each span's least gap is marked from the wire up to the one above" (_run: u32) {
  drawing = random_drawing()
  Drawing { job, trial, level, .. } = drawing
  gaps = drawing.sheet.drawn(["gap", "gap close"])
  expect gaps.size == if level == 0 { 0 } else { job.poles.size - 1 }
  for span, mark in gaps {
    (day, spot) = tightest(drawing.check().gaps[span])
    above = model.curve(job, job.wires[level - 1], span, trial.stock, day)
    [_, _, lower, upper, _, _] = mark.places else panic("a gap has two ticks")
    expect drawing.ruler.is_at(lower, spot.station, drawing.curves(day)[span].at(spot.station))
    expect drawing.ruler.is_at(upper, spot.station, above.at(spot.station))
    expect mark.class == if spot.clearance < spot.required { "gap close" } else { "gap" }
  }
}

fn Drawing.pull(self, pole: Size) -> F64 { -model.load(@job, @wire(), pole, @trial.stock) }

test "an arrow points up from each pole that the cold wire would lift, and no other" (_run: u32) {
  drawing = random_drawing()
  lifted =
    List.filled_by(drawing.job.poles.size, pole => pole).filter(pole => drawing.pull(pole) > 0.0)
  arrows = drawing.sheet.drawn(["uplift"])
  expect arrows.size == lifted.size
  for index, pole in lifted {
    (x, y) = arrows[index].places[0]
    head = model.head(drawing.job, drawing.wire(), pole, drawing.trial.stock)
    expect drawing.ruler.is_at((x, y + 10.0), drawing.station(pole), head)
    expect arrows[index].places[1..].all(corner => y < corner.1 < y + 10.0)
  }
}

// `tip` is where its leader ends.
data Label { tip: Place, lines: List<Text> }

fn Label.is_for_gap(self) -> Bool { @lines[0].contains(", gap to ") }

// Returns the labels above the drawing, from left to right, and then those below it.
fn Drawing.labels(self) -> List<Label> {
  var labels = List<Label>()
  for index, leader in @sheet.view {
    if leader.class != "leader" { continue }
    after = @sheet.view[index + 1..]
    lines = after[..after.find_where(shape => shape.tag != "text") else after.size]
    expect lines.all(line => line.places[0].0 == leader.places[0].0)
    expect lines.map(line => line.places[0].1).is_sorted()
    labels.push(Label { tip: leader.places[2], lines: lines.map(line => line.words) })
  }

  labels
}

// Whether a leader ends `gap` millimeters above a place.
fn Drawing.points_to(self, label: Label, gap: F64, station: F64, elevation: F64) -> Bool {
  @ruler.is_at((label.tip.0, label.tip.1 + gap), station, elevation)
}

test "each pole, spot and crossing has a label that points to it" (_run: u32) {
  drawing = random_drawing()
  Drawing { job, trial, .. } = drawing
  labels = drawing.labels().filter(label => not label.is_for_gap())
  below = labels[2 * job.poles.size - 1..]
  expect below.size == job.crossings.size

  length = F64(trial.stock.length)
  is_chosen = drawing.report.verdict.tone is :good
  (wire, is_alone) = (drawing.wire(), job.wires.size == 1)
  whose = if is_alone { "" } else { "{wire.name}: " }
  for index, pole in job.poles {
    pull = drawing.pull(index)
    var lines: List<Text> = [pole.name]
    if pole.height is none and is_chosen { lines.push("new {length} m pole") }
    if pole.height is none and not is_chosen { lines.push("{length} m pole tried") }
    if pull > 0.0 { lines.push("{whose}uplift {pull.ceil()} N") }

    label = labels[2 * index]
    (gap, target) = if pull > 0.0 { (10.5, wire) } else { (1.5, job.wires[0]) }
    expect label.lines == lines
    expect drawing.points_to(
      label,
      gap,
      F64(pole.station),
      model.head(job, target, index, trial.stock),
    )
  }

  for span in 0..job.poles.size - 1 {
    (day, spot) = tightest(drawing.check().spans[span])
    spare = spot.clearance - spot.required
    last_line = if spare < 0 { "{-spare} TOO LOW" } else { "{spare} to spare" }
    label = labels[2 * span + 1]
    if not is_alone { expect label.lines[0] == wire.name }
    expect label.lines[if is_alone { 0 } else { 1 }..]
      == ["{spot.clearance} m {day.name}", "needs {spot.required}", last_line]
    expect drawing.points_to(label, 1.5, spot.station, spot.upper)
  }

  for crossing in job.crossings {
    (from, to) = (max(F64(crossing.from), drawing.start()), min(F64(crossing.to), drawing.end()))
    middle = (from + to) / 2.0
    label = below.first_where(each => each.lines[0] == crossing.name) else panic("it has no label")
    figure = wire.own_figures.get((crossing.from, crossing.to)) else crossing.required
    expect label.lines[1..] == ["needs {max(figure, wire.clearance)}"]
    expect drawing.points_to(label, -1.2, middle, model.ground(job, middle))
  }
}

test "each gap has a label that names both wires, and no two leaders cross" (_run: u32) {
  drawing = random_drawing()
  Drawing { job, level, .. } = drawing
  labels = drawing.labels()
  expect labels[..labels.size - job.crossings.size].map(label => label.tip.0).is_sorted()

  gaps = labels.filter(label => label.is_for_gap())
  expect gaps.size == if level == 0 { 0 } else { job.poles.size - 1 }
  for span, label in gaps {
    (day, spot) = tightest(drawing.check().gaps[span])
    spare = spot.clearance - spot.required
    expect label.lines == [
      "{job.wires[level].name}, gap to {job.wires[level - 1].name}",
      "{spot.clearance} m {day.name}",
      "needs {spot.required}",
      if spare < 0 { "{-spare} TOO CLOSE" } else { "{spare} to spare" },
    ]
    expect drawing.points_to(label, 1.5, spot.station, spot.upper)
  }
}

test "with lower wires, each side view is under its wire's name, from the top down" (_run: u32) {
  Drawing { job, level, sheet, .. } = random_drawing()
  headings = sheet.rest.filter(shape => shape.size == 4.2)
  if job.wires.size == 1 {
    expect headings.is_empty()
    return
  }

  expect headings.map(text => text.words)
    == job.wires.map(wire => "{wire.name}, and the clearance that it needs")
  next = headings.get(level + 1)?.box().top else sheet.height
  for (_, y) in sheet.view.flat_map(shape => shape.places) {
    expect headings[level].box().bottom < y < next
  }
}

test "the sheet has the whole report, with each cell under its heading" (_run: u32) {
  Drawing { report, sheet, .. } = random_drawing()
  texts = sheet.rest.filter(shape => shape.tag == "text")
  for index, note in [report.verdict] + report.notes {
    expect texts[1 + index].words == note.text and texts[1 + index].class.ends_with(note.tone.name)
  }

  for table in report.tables {
    caption = texts.find_where(text => text.words == table.caption) else panic("a table is missing")
    width = table.columns.size
    headings = texts[caption + 1..][..width]
    expect headings.map(text => text.words) == table.columns.map(column => column.heading)

    var above = headings[0].places[0].1, next = caption + 1 + width
    for row in table.rows {
      y = texts[next].places[0].1
      expect y > above + 3.0
      for column, words in row.cells {
        if words.is_empty() { continue }  // Nothing is drawn for a blank cell.
        cell = texts[next]
        expect cell.words == words and cell.places[0] == (headings[column].places[0].0, y)
        expect cell.anchor == headings[column].anchor and cell.class == row.tone.name
        next += 1
      }

      above = y
    }
  }
}

test "everything is on the paper, and every line has a stroke to show it" (_run: u32) {
  sheet = random_drawing().sheet
  styles = if sheet.views.size == 1 { style } else { style + lower_wires_style }
  for shape in sheet.views.flat_map(view => view) + sheet.rest {
    expect shape.places.all(((x, y)) => 0.0 < x < sheet.width and 0.0 < y < sheet.height)
    if shape.tag == "polyline" or shape.class.starts_with("spot") {
      rule = styles.cut_text("\n.{shape.class.cut(' ').0} \{").1 else panic("a class has no style")
      expect rule.cut('}').0.contains("stroke: #")
    }
  }
}

fn expect_legible(sheet: Sheet) {
  expect sheet.is_full_size()
  grid = sheet.drawn(["grid"])
  (upright, level) = (grid[0].places, grid[grid.size - 1].places)
  frame = Box { left: level[0].0, top: upright[0].1, right: level[1].0, bottom: upright[1].1 }

  // The names of crossings are inside the frame, in the room that's left below the ground.
  var lowest = frame.top
  for (x, y) in sheet.drawn(["ground", "required", "hot", "cold", "other-hot", "other-cold"])
      .flat_map(line => line.places) {
    expect frame.left <= x <= frame.right and frame.top <= y <= frame.bottom
    lowest = max(lowest, y)
  }

  boxes = (sheet.views.flat_map(view => view) + sheet.rest)
    .filter(shape => shape.tag == "text")
    .map(text => text.box())
  for index, box in boxes {
    expect not box.overlaps(Box { ..frame, bottom: lowest })
    expect boxes[..index].all(other => not box.overlaps(other))
    expect 0.0 < box.left and box.right < sheet.width
  }
}

test "no text is printed over another, or over the drawing" (_run: u32) {
  expect_legible(random_drawing().sheet)
}

test "a crossing at the first pole doesn't cover the elevations, however long its name" {
  crossing = "clearance 5 from 0 to 1 " + "Lane ".repeat(each(2, 30, 100))
  short_line = """
    weight 5 N/m
    hot 2 kN
    cold 8 kN
    clearance 5
    attach 0 below top
    stock 11 buried 2
    pole A at 0 wire 9
    replace B at 10
    ground 0 0
    ground 10 0
    """
  expect_legible(Sheet(sheet_for(each(mill_road, short_line) + "\n{crossing}")))
}

test "the names of many wires fit beside the drawing, however long they are" {
  name = each("W", "Wire".repeat(40))
  wires = List.filled_by(30, index => """
    wire {name}{index} below 0.{(index + 1).zero_pad(3)}
    wire {name}{index} gap 0
    wire {name}{index} weight 0.43 kg/m
    wire {name}{index} hot 1.3 kN
    wire {name}{index} cold 3.6 kN
    wire {name}{index} clearance 4
    """)
  line = """
    weight 0.43 kg/m
    hot 1.3 kN
    cold 3.6 kN
    clearance 1
    clearance 1 from 9 to 10 A lane with a long name
    attach 0 below top
    stock 4 buried 2
    pole A at 0 wire 2
    replace B at 10
    ground 0 0
    ground 10 0
    """
  expect_legible(Sheet(sheet_for(([line] + wires).join("\n"))))
}
