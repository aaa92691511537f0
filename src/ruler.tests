// Reads a finished sheet as someone with a ruler would, by the scales that it prints.

// In the shapes' units. A sheet's numbers are rounded to 0.01, and a measurement takes two of them.
pub const accuracy = 0.011

pub type Place = (F64, F64)

// A circle or a text has one place.
pub data Shape { tag: Text, class: Text, places: List<Place>, words: Text, anchor: Text, size: F64 }

pub data Box { left: F64, top: F64, right: F64, bottom: F64 }

pub fn Box.overlaps(self, other: Box) -> Bool {
  @left < other.right and other.left < @right and @top < other.bottom and other.top < @bottom
}

// The room that a text takes, in a font whose characters are 0.45 of its size wide.
pub fn Shape.box(self) -> Box {
  (x, y) = @places[0]
  width = 0.45 * @size * F64(@words.char_count())
  left = match @anchor {
    "end" => x - width
    "middle" => x - width / 2.0
    else => x
  }

  Box { left, top: y - 0.8 * @size, right: left + width, bottom: y + 0.2 * @size }
}

fn between(text: Str, before: Str, after: Str) -> Text? {
  rest = try text.cut_text(before).1
  rest.cut_text(after).0
}

fn attribute(line: Str, name: Str) -> Text? { between(line, " {name}='", "'") }

fn number(word: Str?) -> F64 { word?.to_float() else panic("a sheet has a bad number") }

fn shape(line: Str) -> Shape? {
  tag = try between(line, "<", " ")
  places: List<Place> = match tag {
    "text" => [(number(attribute(line, "x")), number(attribute(line, "y")))]
    "circle" => [(number(attribute(line, "cx")), number(attribute(line, "cy")))]
    "polyline" | "polygon" => (try attribute(line, "points")).words()
      .map(pair => (number(pair.cut(',').0), number(pair.cut(',').1)))
    else => return none
  }

  words = (between(line, ">", "<") else "").replace("&#39;", "'")
  Shape {
    tag,
    class: try attribute(line, "class"),
    places,
    words,
    anchor: attribute(line, "text-anchor") else "",
    size: number(attribute(line, "font-size") else "0"),
  }
}

// `width` and `height` are on paper. `right` and `bottom` are those edges in the shapes' own units,
// which are millimeters unless the sheet was shrunk. `views` has the shapes of each wire's side
// view, and `rest` has the others, in the order drawn. `view` is the one that's being measured.
pub data Sheet {
  width: F64,
  height: F64,
  right: F64,
  bottom: F64,
  views: List<List<Shape>>,
  view: List<Shape>,
  rest: List<Shape>,
}

pub fn Sheet.new(svg: Str, level: Size = 0) -> Sheet {
  // Nothing but the view box may stretch or shift a shape.
  expect not svg.contains("transform") and svg.count("<svg") == 1
  ["0", "0", across, down] =
    (attribute(svg, "viewBox") else "").words().list() else panic("a sheet has a view box")
  (right, bottom) = (number(across), number(down))
  width = number(attribute(svg, "width")?.strip_suffix("mm"))
  height = number(attribute(svg, "height")?.strip_suffix("mm"))

  // Otherwise a viewer would center the sheet.
  expect (right / width - bottom / height).abs() < 1e-12

  parts = svg.split_text("<g class='side-view'>").list()
  var views = List<List<Shape>>(), rest = parts[0].lines().filter_map(shape)
  for part in parts[1..] {
    (view, some(below)) = part.cut_text("</g>") else panic("a side view ends")
    views.push(view.lines().filter_map(shape))
    rest += below.lines().filter_map(shape)
  }

  Sheet { width, height, right, bottom, view: views[level], views, rest }
}

pub fn Sheet.is_full_size(self) -> Bool { @right == @width and @bottom == @height }

// Returns the side view's shapes that have any of these classes.
pub fn Sheet.drawn(self, classes: [Str]) -> List<Shape> {
  @view.filter(each => classes.has(each.class))
}

pub fn Sheet.only(self, class: Str) -> Shape {
  shapes = @drawn([class])
  expect shapes.size == 1
  shapes[0]
}

// Returns the position in `rest` of the text that gives the "Horizontal" or the "Vertical" scale.
pub fn Sheet.find_scale(self, name: Str) -> Int {
  expect @rest.count(each => each.words.starts_with("{name} scale ")) == 1
  @rest.find_where(each => each.words.starts_with("{name} scale ")) else panic("it was counted")
}

// What one of the shapes' units stands for, going by the printed scale.
pub fn Sheet.meters_per_unit(self, name: Str) -> F64 {
  ratio = @rest[@find_scale(name)].words.strip_prefix("{name} scale 1:")?.to_int()
    else panic("a scale is a whole number")
  F64(ratio) / 1000.0 * (@width / @right)
}

// Measures from the foot of the first pole, which is at `origin` on the sheet. `across` and `up`
// are meters per unit.
pub type Ruler { origin: Place, station: F64, elevation: F64, pub across: F64, pub up: F64 }

pub fn Ruler.new(sheet: Sheet, station: F64, elevation: F64) -> Ruler {
  origin = sheet.drawn(["pole", "new-pole", "failed-pole"])[0].places[0]
  Ruler {
    origin,
    station,
    elevation,
    across: sheet.meters_per_unit("Horizontal"),
    up: sheet.meters_per_unit("Vertical"),
  }
}

pub fn Ruler.station_of(self, place: Place) -> F64 { @station + (place.0 - @origin.0) * @across }
pub fn Ruler.elevation_of(self, place: Place) -> F64 { @elevation + (@origin.1 - place.1) * @up }

pub fn Ruler.is_at_station(self, place: Place, station: F64) -> Bool {
  (@station_of(place) - station).abs() <= accuracy * @across
}

pub fn Ruler.is_at_elevation(self, place: Place, elevation: F64) -> Bool {
  (@elevation_of(place) - elevation).abs() <= accuracy * @up
}

pub fn Ruler.is_at(self, place: Place, station: F64, elevation: F64) -> Bool {
  @is_at_station(place, station) and @is_at_elevation(place, elevation)
}
