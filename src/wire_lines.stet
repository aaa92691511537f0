// Reads the lines that describe wires, and refuses wires that couldn't hang that way.
part of job_file

table Fact  | form: Str {
  below     | "wire NAME below METERS"
  gap       | "wire NAME gap METERS"
  weight    | "wire NAME weight NUMBER kg/m, or wire NAME weight NUMBER N/m"
  hot       | "wire NAME hot NUMBER N, or wire NAME hot NUMBER kN"
  cold      | "wire NAME cold NUMBER N, or wire NAME cold NUMBER kN"
  clearance | "wire NAME clearance METERS, or wire NAME clearance METERS from STATION to STATION"
  at        | "wire NAME at HEIGHT on POLE"
}

// What the lines so far have said about one wire. Its fixed heights go by the pole's name. Top has
// only a weight, tensions and a clearance, whose lines leave out "wire NAME".
type WireDraft {
  name: Text,
  below: OnLine<Height>? = none,
  gap: OnLine<Required>? = none,
  weight: OnLine<Weight>? = none,
  hot: OnLine<Tension>? = none,
  cold: OnLine<Tension>? = none,
  clearance: OnLine<Required>? = none,
  fixed_heights: Map<Text, OnLine<Height>> = Map(),
  own_figures: Map<(Station, Station), OnLine<Required>> = Map(),
}

// `what` is how a refusal speaks of the fact, if it's given twice.
fn WireDraft.add(edit self, line: Int, fact: Fact, words: [Str], what: Str) {
  match (fact, words) {
    (:below, [down]) => set_once(edit @below, OnLine { line, value: height(down) }, what)
    (:gap, [least]) => set_once(edit @gap, OnLine { line, value: required(least) }, what)
    (:weight, [number, unit]) =>
      set_once(edit @weight, OnLine { line, value: weight(number, unit) }, what)
    (:hot, [number, unit]) =>
      set_once(edit @hot, OnLine { line, value: tension(number, unit) }, what)
    (:cold, [number, unit]) =>
      set_once(edit @cold, OnLine { line, value: tension(number, unit) }, what)
    (:clearance, [least]) =>
      set_once(edit @clearance, OnLine { line, value: required(least) }, what)
    (:clearance, [least, "from", from, "to", to]) => {
      stations = (station(from), station(to))
      if @own_figures.has(stations) { fail repeated("{what} from {from} to {to}") }
      @own_figures[stations] = OnLine { line, value: required(least) }
    }
    (:at, [up, "on", pole]) => {
      if @fixed_heights.has(pole) { fail repeated("{what} on {pole}") }
      @fixed_heights[pole] = OnLine { line, value: height(up) }
    }
    else => fail misused(fact.form)
  }
}

fn Draft.add_wire_line(edit self, line: Int, name: Str, word: Str, rest: [Str]) {
  if name == top_name {
    fail Mistake { message: "{top_name} is the top wire, so a lower one needs another name" }
  }

  fact = Fact.from_name(word) else fail not_one_of(word, Fact.all.map(each => each.name))
  edit draft = @lower_wires.get_or_insert(name, WireDraft { name })
  draft.add(line, fact, rest, "'{fact.name}' for {name}")
}

// Top's line would have the fact for its keyword. A lower wire is shown only the first form.
fn WireDraft.missing(self, fact: Fact) -> Mistake {
  if @name == top_name and Keyword.from_name(fact.name) is some(keyword) {
    return missing(keyword.form)
  }

  missing(fact.form.cut(',').0.replace("NAME", @name))
}

// Returns a wire with the facts that every wire needs, which are all that Top has.
fn WireDraft.finish(self) -> Wire {
  Wire {
    name: @name,
    weight: @weight?.value else fail @missing(:weight),
    hot: @hot?.value else fail @missing(:hot),
    cold: @cold?.value else fail @missing(:cold),
    clearance: @clearance?.value else fail @missing(:clearance),
  }
}

fn WireDraft.finish_lower(self, poles: [Pole], crossings: [Crossing]) -> Wire {
  below = @below?.value else fail @missing(:below)
  gap = @gap?.value else fail @missing(:gap)
  var wire = Wire { ..@finish(), below, gap }
  for name, fixed in @fixed_heights {
    pole = poles.find_where(each => each.name == name)
      else fail Mistake { line: fixed.line, message: "there's no pole named {name}" }
    wire.fixed_heights[pole] = fixed.value
  }

  for stations, own in @own_figures {
    matches = crossings.count(crossing => (crossing.from, crossing.to) == stations)
    if matches != 1 {
      how_many = if matches == 0 { "no crossing" } else { "more than one crossing" }
      fail Mistake { line: own.line, message: "{how_many} has these two stations" }
    }

    wire.own_figures[stations] = own.value
  }

  wire
}

// Returns the draft that a lower wire was made from, for the lines that a refusal points to.
fn Draft.source(self, lower: Wire) -> read WireDraft { @lower_wires[lower.name] }

fn line_of<T>(fact: OnLine<T>?) -> Int { fact?.line else panic("a finished wire has every line") }

fn Draft.below_line(self, lower: Wire) -> Int { line_of(@source(lower).below) }

// It's none unless the wire has a fixed height on that pole.
fn Draft.at_line(self, lower: Wire, pole: Pole) -> Int? {
  @source(lower).fixed_heights.get(pole.name)?.line
}

// The mistake could be in either line, and is more likely in the first.
fn clash(line: Int, other: Int, message: Str) -> Mistake {
  Mistake { line, message: "{message} (see also line {other})" }
}

// Returns them from the top down.
fn Draft.checked_lower_wires(self, poles: [Pole], crossings: [Crossing]) -> List<Wire> {
  var wires = @lower_wires.map((_, draft) => draft.finish_lower(poles, crossings))
  wires.sort_by(wire => (wire.below, @below_line(wire)))
  for index in 1..wires.size {
    (first, second) = (wires[index - 1], wires[index])
    if first.below == second.below {
      message = "{second.name} is as far below {top_name} as {first.name} is"
      fail clash(@below_line(second), @below_line(first), message)
    }
  }

  wires
}

// A span of five times the catenary's parameter sags by more than its own length. No line is strung
// like that, and the sag soon grows past what a float can hold.
fn refuse_slack_wire(job: Job, wire: Wire, weather: Weather) {
  whose = if job.has_lower_wires() { "{wire.name}: " } else { "" }
  for span in 0..job.span_count() {
    (left, right) = (job.poles[span], job.poles[span + 1])
    if F64(right.station - left.station) > 5.0 * wire.parameter(weather) {
      fail Mistake {
        message: "{whose}from {left.name} to {right.name}, the {weather.name} wire would sag by "
          + "more than the span is long, so check the weight, the tension and their units",
      }
    }
  }
}

fn Draft.refuse_slack_lower_wire(self, job: Job, lower: Wire) {
  source = @source(lower)
  for weather in Weather.all {
    refuse_slack_wire(job, lower, weather) catch mistake {
      tension_line = if weather is :hot { line_of(source.hot) } else { line_of(source.cold) }
      fail clash(tension_line, line_of(source.weight), mistake.message)
    }
  }
}

fn Draft.refuse_buried_wire(self, job: Job, lower: Wire) {
  buried = "{lower.name} wouldn't be above ground on"
  for index, pole in job.poles {
    if pole.height is some(top) and lower.height_on(index, top) <= 0 {
      fail clash(@below_line(lower), @poles[index].line, "{buried} {pole.name}")
    }
  }

  replaced = job.replaced()
  for index, stock in job.stock {
    if lower.height_on(replaced, stock.height) <= 0 {
      fail clash(@below_line(lower), @stock[index].line, "{buried} a pole in stock")
    }
  }
}

// On the new pole, a wire that isn't under the one before it has only too small a gap.
fn Draft.refuse_wire_out_of_order(self, job: Job, upper: Wire, lower: Wire) {
  for index, pole in job.poles {
    top = pole.height else continue
    if lower.height_on(index, top) < upper.height_on(index, top) { continue }

    message = "{lower.name} isn't under {upper.name} on {pole.name}"
    upper_line = if upper.name == top_name {
      @poles[index].line
    } else {
      @at_line(upper, pole) else @below_line(upper)
    }

    if @at_line(lower, pole) is some(line) { fail clash(line, upper_line, message) }
    fail clash(upper_line, @below_line(lower), message)
  }
}

fn Draft.refuse_impossible_wires(self, job: Job) {
  for weather in Weather.all { refuse_slack_wire(job, job.wires[0], weather) }
  for level in 1..job.wires.size {
    @refuse_slack_lower_wire(job, job.wires[level])
    @refuse_buried_wire(job, job.wires[level])
    @refuse_wire_out_of_order(job, job.wires[level - 1], job.wires[level])
  }
}
