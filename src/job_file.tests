import sim
import ./plan { Plan }
import ./random_job
import ./report { Report }

const valid: Str = """
  weight 0.5 kg/m
  hot 1500 N
  cold 4.2 kN
  clearance 5.5
  ground 0 10
  ground 100 12.345
  pole #1 at 0 wire 8  # by the gate
  replace B at 100
  attach 0.3 below top
  stock 10 buried 1.6
  """

fn refusal(text: Str) -> Text {
  _ = parse(text) catch mistake { return mistake.describe().trim_prefix("line ") }
  "accepted"
}

fn adding(line: Str) -> Text { refusal("{valid}\n{line}") }
fn changing(from: Str, to: Str) -> Text { refusal(valid.replace(from, to)) }

test "a job is read" {
  job = parse("{valid}\n\n#note\n\ttitle  Job #7\nclearance 7 from 40 to 52.5 Mill Road")
  expect job.title == "Job #7"
  expect job.wires[0].weight.newtons_per_meter() == 4.903325
  expect job.wires[0].hot.newtons() == 1500.0 and job.wires[0].cold.newtons() == 4200.0
  expect job.ground.points[1] == Point { station: 100, elevation: 12.345 }
  expect job.poles[0] == Pole { name: "#1", station: 0, height: 8 }
  expect job.poles[1] == Pole { name: "B", station: 100, height: none }
  expect job.stock == [Stock { length: 10, buried: 1.6, height: 8.1 }]
  road = Crossing { name: "Mill Road", from: 40, to: 52.5, required: 7 }
  expect job.wires[0].clearance == 5.5 and job.crossings == [road]
}

test "a file from Windows reads the same" {
  expect parse("\u{feff}" + valid.replace("\n", "\r\n")) == parse(valid)
}

test "every line is needed, as nothing has a default" {
  var lines = valid.lines()
  _ = lines.remove(each(0..10))
  expect parse(lines.join("\n")) fails Mistake { line: none, .. }
}

test "no line but one of stock can be repeated" {
  expect parse("{valid}\n{valid.lines()[each(0..9)]}") fails Mistake { line: 11, .. }
}

test "a crossing can't be lost behind something that only looks like a line break" {
  before = each("# a note", "ground 200 5 # a note", "title Job", "clearance 6 from 1 to 2 Lane")
  line_break = each("\r", "\u{b}", "\u{c}", "\u{85}", "\u{2028}", "\u{2029}")
  expect adding("{before}{line_break}clearance 9 from 40 to 60 Road")
    == "11: there's a control character in this line"
}

test "a second range on a crossing's line isn't taken for its name" {
  expect adding("clearance 7 from 10 to 14 and 40 to 60 Mill Road")
    == "11: '40 to 60' looks like a second crossing, which needs a line of its own"
}

expect adding("span 3").starts_with("11: 'span' isn't one of: title, weight, hot")
expect adding("title a\u{1b}b") == "11: there's a control character in this line"
expect adding("ground 200 5 m") == "11: expected: ground STATION ELEVATION"
expect adding("ground 200 5,5") == "11: '5,5' isn't a number of meters with at most 3 decimals"
expect adding("ground 2000000 5") == "11: '2000000' isn't a station from -1000000 to 1000000"
expect adding("ground 50 5") == "11: each ground point needs a greater station than the one before"
expect adding("pole C at 50 wire 8") == "11: each pole needs a greater station than the one before"
expect adding("pole B at 150 wire 8") == "11: there's already a pole named B"
expect adding("pole C at 150 wire 8") == "11: C is beyond the measured ground"
expect adding("replace C at 150") == "11: only one pole can be replaced"
expect adding("clearance 7 from 60 to 40") == "11: a crossing has to end after it starts"
expect adding("clearance 7 from 100 to 140") == "11: the wire doesn't pass over this crossing"
expect adding("stock 2 buried 1.7") == "11: this pole wouldn't hold the wire above ground"
expect changing("5.5", "5.486") == "4: '5.486' isn't a number of meters with at most 2 decimals"
expect changing("5.5", "-1") == "4: '-1' isn't a clearance from 0 to 1000"
expect changing("0.5 kg/m", "0 kg/m") == "1: '0' isn't a number above 0 and up to 1000000"
expect changing("1500 N", "1500 kg") == "2: 'kg' isn't N or kN"
expect changing("1500 N", "1500") == "2: expected: hot NUMBER N, or hot NUMBER kN"
expect changing("4.2 kN", "4.2 N").starts_with("from #1 to B, the cold wire would sag by more")

expect changing("replace B at 100", "pole B at 100 wire 8")
  == "a line is missing: replace NAME at STATION"

expect changing("hot 1500 N", "") == "a line is missing: hot NUMBER N, or hot NUMBER kN"
expect adding("cold 4 kN") == "11: the cold tension is already given"

expect changing("clearance 5.5", "clearance 7 from 100 to 140")
  == "a line is missing: clearance METERS"

expect adding("ground 100 5") == "11: each ground point needs a greater station than the one before"
expect adding("pole C at 100 wire 8") == "11: each pole needs a greater station than the one before"
expect adding("clearance 7 from 40 to 40") == "11: a crossing has to end after it starts"
expect adding("clearance 7 from -40 to 0") == "11: the wire doesn't pass over this crossing"
expect changing("#1 at 0", "#1 at -0.001") == "7: #1 is beyond the measured ground"

expect changing("stock 10 buried 1.6", "stock 10 buried 1000").starts_with("10: this pole wouldn't")
expect changing("1.6", "1000.001") == "10: '1000.001' isn't a length from 0 to 1000"
expect parse("{valid}\nclearance 7 from 40 to 60").crossings[0].name == "Crossing"

test "a wire is too slack once its span is five times its tension over its weight" {
  (tension, day) = each(("1500 N", "hot"), ("4.2 kN", "cold"))
  expect changing(tension, "98.07 N") == "accepted"
  expect changing(tension, "98.06 N").starts_with("from #1 to B, the {day} wire would sag by more")

  long_span = "{valid.replace(tension, "99 N")}\nground 300 0\npole C at 300 wire 8"
  expect refusal(long_span).starts_with("from B to C, the {day} wire would sag by more")
}

test "a number is accepted at its limit, and refused just beyond it" {
  (from, to, limit, beyond) = each(
    ("ground 0 ", "ground X ", "-1000000", "-1000000.001"),
    ("ground 100 ", "ground X ", "1000000", "1000000.001"),
    ("12.345", "X", "-10000", "-10000.001"),
    ("12.345", "X", "10000", "10000.001"),
    ("12.345", "X", "0.001", "0.0001"),
    ("wire 8", "wire X", "0.001", "0"),
    ("wire 8", "wire X", "1000", "1000.001"),
    ("attach 0.3", "attach X", "0", "-0.001"),
    ("buried 1.6", "buried X", "0", "-0.001"),
    ("stock 10", "stock X", "1000", "1000.001"),
    ("clearance 5.5", "clearance X", "0", "-0.01"),
    ("clearance 5.5", "clearance X", "1000", "1000.01"),
    ("weight 0.5", "weight X", "0.000001", "0.0000001"),
    ("cold 4.2", "cold X", "1000000", "1000000.000001"),
  )

  expect changing(from, to.replace("X", limit)) == "accepted"
  expect changing(from, to.replace("X", beyond)).contains(": '{beyond}' isn't ")
}

test "a word that's added, dropped or mistyped is refused at its line" {
  // Without its first word, the line of a pole named #1 would be a comment.
  text = valid.replace("#1 at 0 wire 8  # by the gate", "A at 0 wire 8")
  var lines = "{text}\nclearance 7 from 40 to 60".lines().map(line => copy line)
  index = each(0..lines.size)
  var words = lines[index].words().map(word => copy word)
  at = each(0..words.size)

  // A pole can have any name, and any word after a crossing is its name.
  match each("added", "dropped", "mistyped") {
    "added" => if words[at] == "60" { return } else { words.insert(at + 1, "1") }
    "dropped" => _ = words.remove(at)
    else => if words[at] is "A" | "B" { return } else { words[at] += "x" }
  }

  lines[index] = words.join(" ")
  expect refusal(lines.join("\n")).starts_with("{index + 1}: ")
}

// They're lines 11 to 16 of a job, after the valid ones.
const phone: Str = """
  wire Phone below 1.5
  wire Phone gap 0.6
  wire Phone weight 0.3 kg/m
  wire Phone hot 1100 N
  wire Phone cold 2 kN
  wire Phone clearance 4.4
  """

fn after_phone(lines: Str) -> Text { adding("{phone}\n{lines}") }
fn changing_phone(from: Str, to: Str) -> Text { adding(phone.replace(from, to)) }
fn neutral(below: Str) -> Text { phone.replace("Phone", "Neutral").replace("1.5", below) }

test "lower wires are read from anywhere in the file, and ordered from the top down" {
  job = parse("""
    wire Phone at 6.3 on B
    wire Phone clearance 5.5 from 40.0 to 52.50
    {phone}
    {valid}
    {neutral("0.9")}
    clearance 7 from 40 to 52.5 Mill Road
    """)
  expect job.wires.map(wire => wire.name) == ["Top", "Neutral", "Phone"]
  expect job.wires[2] == Wire {
    name: "Phone",
    weight: Weight { amount: 0.3, unit: :kilograms_per_meter },
    hot: Tension { amount: 1100, unit: :newtons },
    cold: Tension { amount: 2, unit: :kilonewtons },
    clearance: 4.4,
    below: 1.5,
    gap: 0.6,
    fixed_heights: Map.of_pairs([(1, 6.3)]),
    own_figures: Map.of_pairs([((40, 52.5), 5.5)]),
  }
}

test "a lower wire needs each of its six lines, once" {
  line = phone.lines()[each(0..6)]
  fact = line.words().list()[2]
  expect changing_phone(line, "").starts_with("a line is missing: wire Phone {fact} ")
  expect after_phone(line) == "17: '{fact}' for Phone is already given"
}

test "a wire's own figure needs a crossing with both its stations, and is given once" {
  crossing = "clearance 7 from 40 to 60\nclearance 7 from 70 to 80\nwire Phone clearance 5 from"
  expect after_phone("{crossing} 40 to 60") == "accepted"
  expect after_phone("{crossing} " + each("40 to 61", "39 to 60", "60 to 40", "40 to 80"))
    == "19: no crossing has these two stations"
  expect after_phone("{crossing} 40 to 60\nwire Phone clearance 6 from 40.0 to 60")
    == "20: 'clearance' for Phone from 40.0 to 60 is already given"
  expect after_phone("{crossing} 40 to 60 and 70 to 80").starts_with("19: expected: wire NAME ")
}

expect changing_phone("Phone", "Top")
  == "11: Top is the top wire, so a lower one needs another name"

expect adding("wire Phone").starts_with("11: expected: wire NAME, and then below")
expect adding("wire Cable TV below 1").starts_with("11: 'TV' isn't one of: below, gap, weight")
expect after_phone("wire Fone at 6 on B") == "a line is missing: wire Fone below METERS"
expect after_phone("wire Phone at 6 on C") == "17: there's no pole named C"
expect after_phone("wire Phone at 0 on B") == "17: '0' isn't a length above 0 and up to 1000"
expect changing_phone("1.5", "0") == "11: '0' isn't a length above 0 and up to 1000"

expect changing_phone("0.6", "0.605")
  == "12: '0.605' isn't a number of meters with at most 2 decimals"

expect changing_phone("0.6", "-0.01") == "12: '-0.01' isn't a clearance from 0 to 1000"
expect changing_phone("0.6", "0") == "accepted"

expect after_phone("wire Phone at 6 on B\nwire Phone at 6 on B")
  == "18: 'at' for Phone on B is already given"

expect after_phone(neutral("1.50"))
  == "17: Neutral is as far below Top as Phone is (see also line 11)"

test "a wire that's too slack is named" {
  (tension, day, line) = each(("1100 N", "hot", 14), ("2 kN", "cold", 15))
  expect changing_phone(tension, "58.84 N") == "accepted"
  refused = changing_phone(tension, "58.83 N")
  expect refused.starts_with("{line}: Phone: from #1 to B, the {day} wire would sag by more")
  expect refused.ends_with(" (see also line 13)")
  expect refusal("{valid.replace("4.2 kN", "4.2 N")}\n{phone}").starts_with("Top: from #1 to B")
}

test "a wire has to be above ground on every pole, and on all the stock unless it's fixed there" {
  expect changing_phone("1.5", "7.999") == "accepted"
  expect changing_phone("1.5", "8") == "11: Phone wouldn't be above ground on #1 (see also line 7)"
  expect changing_phone("below 1.5", "below 8\nwire Phone at 6 on #1") == "accepted"

  expect after_phone("stock 3 buried 1.199") == "accepted"
  expect after_phone("stock 3 buried 1.2")
    == "11: Phone wouldn't be above ground on a pole in stock (see also line 17)"
  expect after_phone("stock 3 buried 1.2\nwire Phone at 6 on B") == "accepted"
}

test "a wire has to be under the one before it on an old pole, but not on the new one" {
  expect after_phone("wire Phone at 7.999 on #1") == "accepted"
  expect after_phone("wire Phone at 8 on #1") == "17: Phone isn't under Top on #1 (see also line 7)"
  expect after_phone("wire Phone at 20 on B") == "accepted"

  both = neutral("0.9") + "\nwire "
  out_of_order = "Phone isn't under Neutral on #1"
  expect after_phone("{both}Phone at 7.1 on #1") == "23: {out_of_order} (see also line 17)"
  expect after_phone("{both}Neutral at 6.5 on #1") == "23: {out_of_order} (see also line 11)"
  expect after_phone("{both}Neutral at 6 on #1\nwire Phone at 6 on #1")
    == "24: {out_of_order} (see also line 23)"
  expect after_phone("{both}Neutral at 6 on #1\nwire Phone at 5.999 on #1") == "accepted"
}

test "a word that's added to a wire's line, dropped or mistyped is refused at that line" {
  line = each(phone.lines() + ["wire Phone at 6 on B", "wire Phone clearance 5 from 40 to 60"])
  var words = line.words().map(word => copy word)
  at = each(0..words.size)

  // A mistyped name is another wire, whose other lines are missing.
  match each("added", "dropped", "mistyped") {
    "added" => words.insert(at + 1, "1")
    "dropped" => _ = words.remove(at)
    else => if at == 1 { return } else { words[at] += "x" }
  }

  rest = "{valid}\nclearance 7 from 40 to 60\n{phone.replace(line, "")}"
  expect refusal("{words.join(" ")}\n{rest}").starts_with("1: ")
}

fn wire_lines(job: Job, wire: Wire) -> List<Text> {
  facts: List<Text> = [
    "below {wire.below}",
    "gap {wire.gap}",
    "weight {wire.weight.amount} {wire.weight.unit.symbol}",
    "hot {wire.hot.amount} {wire.hot.unit.symbol}",
    "cold {wire.cold.amount} {wire.cold.unit.symbol}",
    "clearance {wire.clearance}",
  ]
  fixed = wire.fixed_heights.map((pole, up) => "at {up} on {job.poles[pole].name}")
  own = wire.own_figures.map((range, least) => "clearance {least} from {range.0} to {range.1}")
  (facts + fixed + own).map(fact => "wire {wire.name} {fact}")
}

// Returns a job's lines. Those in each list have to stay in order.
fn written(job: Job) -> List<List<Text>> {
  [
    ["title {job.title}"],
    ["weight {job.wires[0].weight.amount} {job.wires[0].weight.unit.symbol}"],
    ["hot {job.wires[0].hot.amount} {job.wires[0].hot.unit.symbol}"],
    ["cold {job.wires[0].cold.amount} {job.wires[0].cold.unit.symbol}"],
    ["attach {random_job.below_top} below top"],
    ["clearance {job.wires[0].clearance}"],
    job.crossings.map(
      each => "clearance {each.required} from {each.from} to {each.to} {each.name}"
    ),
    job.ground.points.map(point => "ground {point.station} {point.elevation}"),
    job.stock.map(stock => "stock {stock.length} buried {stock.buried}"),
    job.poles.map(pole => match pole.height {
      some(up) => "pole {pole.name} at {pole.station} wire {up}"
      none => "replace {pole.name} at {pole.station}"
    }),
  ] + job.wires[1..].flat_map(wire => wire_lines(job, wire)).map(line => [line])
}

test "a job reads back whole, however its lines are mixed, spaced and commented" (_run: u32) {
  job = random_job.with_lower_wires()
  var kinds = written(job).filter(lines => not lines.is_empty()), text = ""
  while not kinds.is_empty() {
    line = kinds[Sim.below(kinds.size)].remove(0)
    kinds.retain(lines => not lines.is_empty())
    text += line.replace(" ", sim.one_of([" ", "\t", "  ", "\u{a0}"]))
    text += sim.one_of(["\n", "\r\n", "\n\n ", " # stock 1 buried 0\n", "\n#ground 0 0\n"])
  }

  expect parse(text) == job
}

test "a crossing that's added binds every wire, or a figure that's in doubt is refused" (
  _run: u32,
) {
  job = random_job.with_lower_wires()
  if job.crossings.is_empty() { return }

  // It shares one station or both with another, and may need just as much.
  other = job.crossings[Sim.below(job.crossings.size)]
  from = other.from - sim.one_of([Meters(0), 0, 0.001])
  to = other.to + sim.one_of([Meters(0), 0, 0.001])
  needs = sim.one_of([other.required, 0, 9])
  var lines = written(job).flat_map(kind => kind)
  lines.insert(Sim.below(lines.size + 1), "clearance {needs} from {from} to {to} Railway")
  text = lines.join("\n")

  in_doubt =
    lines.find_where(line => line.starts_with("wire ") and line.ends_with(" {from} to {to}"))
  if in_doubt is some(index) {
    expect refusal(text) == "{index + 1}: more than one crossing has these two stations"
    return
  }

  added = parse(text)
  for wire in added.wires {
    railway = added.requirements(wire).crossings.filter(each => each.name == "Railway")
    expect railway.map(each => each.required) == [needs]
  }
}

// Puts a job's crossings on lines as a person might, with some added to the end of the line before.
// Returns the lines, and the position of the first that has more than one.
fn run_together(crossings: [Crossing]) -> (List<Text>, Int?) {
  var lines = List<Text>(), first_shared: Int? = none
  for crossing in crossings {
    range = "{crossing.from} to {crossing.to}"
    name = sim.one_of(["", " Route 9", " 12 Mill Road", " Lane to 66", " A12 to A14 link"])
    whole = "clearance {crossing.required} from {range}{name}"
    if lines.is_empty() or Sim.below(2) == 0 {
      lines.push(whole)
      continue
    }

    if first_shared is none { first_shared = lines.size - 1 }
    lines[lines.size - 1] += sim.one_of([
      " {whole}",
      whole,
      " {range}",
      " and {range}, Lane",
      " (also from {range})",
    ])
  }

  (lines, first_shared)
}

test "every range that's written is read as a crossing, or its line is refused" (_run: u32) {
  job = random_job.new()
  crossings = job.crossings
  (lines, first_shared) = run_together(crossings)
  rest = written(Job { ..job, crossings: [] })
  text = (lines + rest.flat_map(kind => kind)).join("\n")
  if first_shared is some(index) {
    expect refusal(text).starts_with("{index + 1}: ")
  } else {
    expect parse(text).crossings.map(each => (each.from, each.to, each.required))
      == crossings.map(each => (each.from, each.to, each.required))
  }
}

// What a plain report should end with, going by nothing but the lines of its job.
fn account_of(lines: [Text]) -> Text {
  var crossings = List<Text>()
  for line in lines {
    words = line.words().list()
    ["clearance", needs, "from", from, "to", to, ..] = words else continue
    (start, end) = (F64(station(from)), F64(station(to)))
    var own = ""
    for other in lines {
      ["wire", name, "clearance", least, "from", a, "to", b] = other.words().list() else continue
      if (a, b) == (from, to) { own += ", {least} for {name}" }
    }

    crossings.push("From {start} to {end}, needs {needs}{own}: {words[6..].join(" ")}\n")
  }

  poles = lines.count(line => line.starts_with("pole ") or line.starts_with("replace "))
  stock = lines.count(line => line.starts_with("stock "))
  points = lines.count(line => line.starts_with("ground "))
  wires = lines.count(line => line.starts_with("wire ") and line.contains(" below "))
  fixed = lines.count(line => line.starts_with("wire ") and line.contains(" on "))
  lower = if wires == 0 { "" } else { ", lower wires {wires}, fixed heights {fixed}" }
  "centimeters.\nRead from the job: poles {poles}, stock {stock}, ground points {points}, "
    + "crossings {crossings.size}{lower}.\n{crossings.join("")}"
}

test "the plain report accounts for just the lines that were read, whichever is lost" (_run: u32) {
  lines = written(random_job.with_lower_wires()).flat_map(kind => kind)
  for lost in 0..lines.size {
    (before, after) = (lines[..lost], lines[lost + 1..])
    text = (before + ["# a note{lines[lost]}"] + after).join("\n")

    // A job can do without its title, which comes first, so at least that one is accepted.
    job = parse(text) catch _ {
      expect lost > 0
      continue
    }

    expect Report(job, Plan(job)).plain_text().ends_with(account_of(before + after))
  }
}
