// Reads a job file, which has one fact on each line. README.md describes the format.
part wire_lines

import unicode
import ./ground { Elevation, Ground, Meters, Point, Station }
import ./job {
  Amount, Distance, Figure, Job, Pole, Stock, Tension, TensionUnit, Weather, Weight, WeightUnit,
  Wire, top_name,
}
import ./requirements { Clearance, Crossing, Required }
import ./span { Height }

// `line` is none if no one line is at fault.
pub data Mistake { line: Int? = none, message: Text }

pub fn Mistake.describe(self) -> Text {
  if @line is some(line) { "line {line}: {@message}" } else { @message }
}

table Keyword | form: Str {
  title       | "title TEXT"
  weight      | "weight NUMBER kg/m, or weight NUMBER N/m"
  hot         | "hot NUMBER N, or hot NUMBER kN"
  cold        | "cold NUMBER N, or cold NUMBER kN"
  clearance   | "clearance METERS, or clearance METERS from STATION to STATION NAME"
  ground      | "ground STATION ELEVATION"
  pole        | "pole NAME at STATION wire HEIGHT"
  replace     | "replace NAME at STATION"
  attach      | "attach METERS below top"
  stock       | "stock LENGTH buried DEPTH"
  wire        | "wire NAME, and then below, gap, weight, hot, cold, clearance or at"
}

// A `form` says how a line is written.
fn misused(form: Str) -> Mistake { Mistake { message: "expected: {form}" } }
fn missing(form: Str) -> Mistake { Mistake { message: "a line is missing: {form}" } }

data StockEntry { length: Height, buried: Distance }

// A value keeps its line, in case it's refused once the whole file is read.
data OnLine<T> { line: Int, value: T }

// What the lines so far have said. The lower wires go by their names.
type Draft {
  title: Text? = none,
  top: WireDraft = WireDraft { name: top_name },
  below_top: Distance? = none,
  points: List<Point> = [],
  crossings: List<OnLine<Crossing>> = [],
  poles: List<OnLine<Pole>> = [],
  stock: List<OnLine<StockEntry>> = [],
  lower_wires: Map<Text, WireDraft> = Map(),
}

fn not_a(word: Str, expected: Str) -> Mistake { Mistake { message: "'{word}' isn't {expected}" } }

fn not_one_of(word: Str, names: [Str]) -> Mistake { not_a(word, "one of: " + names.join(", ")) }

fn meters(word: Str) -> Meters {
  Meters.read(word) else fail not_a(word, "a number of meters with at most 3 decimals")
}

fn station(word: Str) -> Station {
  Station.of(meters(word)) else fail not_a(word, "a station from -1000000 to 1000000")
}

fn elevation(word: Str) -> Elevation {
  Elevation.of(meters(word)) else fail not_a(word, "an elevation from -10000 to 10000")
}

fn height(word: Str) -> Height {
  Height.of(meters(word)) else fail not_a(word, "a length above 0 and up to 1000")
}

fn distance(word: Str) -> Distance {
  Distance.of(meters(word)) else fail not_a(word, "a length from 0 to 1000")
}

fn required(word: Str) -> Required {
  number = Clearance.read(word) else fail not_a(word, "a number of meters with at most 2 decimals")
  Required.of(number) else fail not_a(word, "a clearance from 0 to 1000")
}

fn amount(word: Str) -> Amount {
  number = Figure.read(word) else fail not_a(word, "a number with at most 6 decimals")
  Amount.of(number) else fail not_a(word, "a number above 0 and up to 1000000")
}

fn weight(number: Str, symbol: Str) -> Weight {
  unit =
    WeightUnit.all.first_where(unit => unit.symbol == symbol) else fail not_a(symbol, "kg/m or N/m")
  Weight { amount: amount(number), unit }
}

fn tension(number: Str, symbol: Str) -> Tension {
  unit =
    TensionUnit.all.first_where(unit => unit.symbol == symbol) else fail not_a(symbol, "N or kN")
  Tension { amount: amount(number), unit }
}

fn repeated(what: Str) -> Mistake { Mistake { message: "{what} is already given" } }

fn set_once<T>(edit slot: T?, take value: T, what: Str) {
  if slot is not none { fail repeated(what) }
  slot = value
}

fn Draft.add_point(edit self, point: Point) {
  if @points.last() is some(last) and point.station <= last.station {
    fail Mistake { message: "each ground point needs a greater station than the one before" }
  }

  @points.push(point)
}

fn Draft.add_pole(edit self, line: Int, take pole: Pole) {
  if @poles.last() is some(last) and pole.station <= last.value.station {
    fail Mistake { message: "each pole needs a greater station than the one before" }
  }

  if @poles.any(other => other.value.name == pole.name) {
    fail Mistake { message: "there's already a pole named {pole.name}" }
  }

  if pole.height is none and @poles.any(other => other.value.height is none) {
    fail Mistake { message: "only one pole can be replaced" }
  }

  @poles.push(OnLine { line, value: pole })
}

const punctuation = ascii_set("(),;:.")

fn is_figure(word: Str) -> Bool { Meters.read(word.trim_chars(punctuation)) is not none }

// A name takes the rest of its line, so a second range of stations there would go unchecked.
fn crossing_name(words: [Str]) -> Text {
  for index in 2..words.size {
    if is_figure(words[index - 2]) and words[index - 1] == "to" and is_figure(words[index]) {
      range = words[index - 2..=index].join(" ")
      fail Mistake {
        message: "'{range}' looks like a second crossing, which needs a line of its own",
      }
    }
  }

  if words.is_empty() { "Crossing" } else { words.join(" ") }
}

fn Draft.add_crossing(edit self, line: Int, words: [Str]) {
  [clearance, "from", start, "to", end, ..] = words else fail misused(Keyword.clearance.form)
  from = station(start)
  to = station(end)
  if to <= from {
    fail Mistake { message: "a crossing has to end after it starts" }
  }

  name = crossing_name(words[5..])
  @crossings.push(OnLine {
    line,
    value: Crossing { name, from, to, required: required(clearance) },
  })
}

fn Draft.add(edit self, line: Int, keyword: Keyword, words: [Str]) {
  match (keyword, words) {
    (:title, [_, ..]) => set_once(edit @title, words.join(" "), "the title")
    (:weight, [_, _]) => @top.add(line, :weight, words, "the weight")
    (:hot, [_, _]) => @top.add(line, :hot, words, "the hot tension")
    (:cold, [_, _]) => @top.add(line, :cold, words, "the cold tension")
    (:clearance, [_]) => @top.add(line, :clearance, words, "the general clearance")
    (:clearance, _) => @add_crossing(line, words)
    (:ground, [at, up]) => @add_point(Point { station: station(at), elevation: elevation(up) })
    (:pole, [name, "at", at, "wire", up]) =>
      @add_pole(line, Pole { name, station: station(at), height: height(up) })
    (:replace, [name, "at", at]) =>
      @add_pole(line, Pole { name, station: station(at), height: none })
    (:attach, [down, "below", "top"]) => set_once(edit @below_top, distance(down), "the attachment")
    (:stock, [length, "buried", depth]) => {
      entry = StockEntry { length: height(length), buried: distance(depth) }
      @stock.push(OnLine { line, value: entry })
    }
    (:wire, [name, fact, ..]) => @add_wire_line(line, name, fact, words[2..])
    else => fail misused(keyword.form)
  }
}

fn Draft.checked_poles(self, ground: Ground) -> List<Pole> {
  if @poles.all(pole => pole.value.height is not none) { fail missing(Keyword.replace.form) }
  if @poles.size < 2 { fail missing(Keyword.pole.form) }
  if @poles.first_where(pole => not ground.covers(pole.value.station)) is some(pole) {
    fail Mistake { line: pole.line, message: "{pole.value.name} is beyond the measured ground" }
  }

  @poles.map(pole => pole.value)
}

// A crossing that no wire passes over is probably mistyped, and would go unchecked.
fn Draft.checked_crossings(self, start: Station, end: Station) -> List<Crossing> {
  if @crossings.first_where(each => each.value.to <= start or each.value.from >= end)
      is some(stray) {
    fail Mistake { line: stray.line, message: "the wire doesn't pass over this crossing" }
  }

  @crossings.map(crossing => crossing.value)
}

fn Draft.checked_stock(self) -> List<Stock> {
  below_top = @below_top else fail missing(Keyword.attach.form)
  if @stock.is_empty() { fail missing(Keyword.stock.form) }
  @stock.map(entry => {
    wire = Height.of(entry.value.length - entry.value.buried - below_top) else fail Mistake {
      line: entry.line,
      message: "this pole wouldn't hold the wire above ground",
    }

    Stock { length: entry.value.length, buried: entry.value.buried, height: wire }
  })
}

fn Draft.finish(self) -> Job {
  if @points.size < 2 {
    fail Mistake { message: "at least two ground points are needed" }
  }

  ground = Ground { points: @points }
  poles = @checked_poles(ground)

  // A job with no general clearance is told so before its crossings are looked at.
  if @top.clearance is none { fail missing("clearance METERS") }
  crossings = @checked_crossings(poles[0].station, poles[poles.size - 1].station)
  job = Job {
    title: @title else "Overhead line sag profile",
    wires: [@top.finish()] + @checked_lower_wires(poles, crossings),
    ground,
    crossings,
    poles,
    stock: @checked_stock(),
  }

  @refuse_impossible_wires(job)
  job
}

// A comment starts at a # that begins the line or stands alone, so a pole can be named #12.
fn words_before_comment(line: Str) -> List<Str> {
  var words = unicode.words(line)
  if words.first() is some(first) and first.starts_with("#") { return [] }
  if words.find("#") is some(comment) { words.truncate(comment) }
  words
}

fn Draft.read_line(edit self, line: Int, text: Str) {
  // This covers comments and spaces too. An editor may show a lone carriage return as a line break,
  // and what follows it would be lost in a comment or a name.
  if text.char_list().any(char => char != '\t' and char.is_unsafe_to_print()) {
    fail Mistake { message: "there's a control character in this line" }
  }

  words = words_before_comment(text)
  first = words.first() else return
  keyword = Keyword.from_name(first) else fail not_one_of(first, Keyword.all.map(each => each.name))
  @add(line, keyword, words[1..])
}

pub fn parse(text: Str) -> Job {
  var draft = Draft {}
  for index, line in text.trim_prefix("\u{feff}").lines() {
    draft.read_line(index + 1, line) catch mistake { fail Mistake { ..mistake, line: index + 1 } }
  }

  draft.finish()
}
