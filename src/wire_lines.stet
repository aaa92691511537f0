// Reads the lines that describe lower wires.
part of job_file

table Fact  | form: Str {
  below     | "wire NAME below METERS"
  gap       | "wire NAME gap METERS"
  weight    | "wire NAME weight NUMBER kg/m, or wire NAME weight NUMBER N/m"
  hot       | "wire NAME hot NUMBER N, or wire NAME hot NUMBER kN"
  cold      | "wire NAME cold NUMBER N, or wire NAME cold NUMBER kN"
  clearance | "wire NAME clearance METERS, or wire NAME clearance METERS from STATION to STATION"
  at        | "wire NAME at HEIGHT on POLE"
}

// What the lines so far have said about one wire. Its fixed heights go by the pole's name.
type WireDraft {
  name: Text,
  below: OnLine<Height>? = none,
  gap: Required? = none,
  weight: OnLine<Weight>? = none,
  hot: OnLine<Tension>? = none,
  cold: OnLine<Tension>? = none,
  clearance: Required? = none,
  fixed_heights: Map<Text, OnLine<Height>> = Map(),
  own_figures: Map<(Station, Station), OnLine<Required>> = Map(),
}

fn WireDraft.add(edit self, line: Int, fact: Fact, words: [Str]) {
  what = "'{fact.name}' for {@name}"
  match (fact, words) {
    (:below, [down]) => set_once(edit @below, OnLine { line, value: height(down) }, what)
    (:gap, [least]) => set_once(edit @gap, required(least), what)
    (:weight, [number, unit]) =>
      set_once(edit @weight, OnLine { line, value: weight(number, unit) }, what)
    (:hot, [number, unit]) =>
      set_once(edit @hot, OnLine { line, value: tension(number, unit) }, what)
    (:cold, [number, unit]) =>
      set_once(edit @cold, OnLine { line, value: tension(number, unit) }, what)
    (:clearance, [least]) => set_once(edit @clearance, required(least), what)
    (:clearance, [least, "from", from, "to", to]) => {
      stations = (station(from), station(to))
      if @own_figures.has(stations) { fail repeated("{what} from {from} to {to}") }
      @own_figures[stations] = OnLine { line, value: required(least) }
    }
    (:at, [up, "on", pole]) => {
      if @fixed_heights.has(pole) { fail repeated("{what} on {pole}") }
      @fixed_heights[pole] = OnLine { line, value: height(up) }
    }
    else => fail misused(fact.form)
  }
}

fn Draft.add_wire_line(edit self, line: Int, name: Str, word: Str, rest: [Str]) {
  if name == top_name {
    fail Mistake { message: "{top_name} is the top wire, so a lower one needs another name" }
  }

  fact = Fact.from_name(word) else fail not_one_of(word, Fact.all.map(each => each.name))
  @lower_wires.get_or_insert(name, WireDraft { name }).add(line, fact, rest)
}

fn WireDraft.missing(self, fact: Fact) -> Mistake {
  first_form = fact.form.cut(',').0
  missing(first_form.replace("NAME", @name))
}

// A wire that has all its lines, and the numbers of those that a refusal may point to.
data LowerWire {
  wire: Wire,
  below_line: Int,
  weight_line: Int,
  hot_line: Int,
  cold_line: Int,
  at_lines: Map<Size, Int>,
}

fn WireDraft.finish(self, poles: [Pole], crossings: [Crossing]) -> LowerWire {
  below = @below else fail @missing(:below)
  gap = @gap else fail @missing(:gap)
  heft = @weight else fail @missing(:weight)
  hot = @hot else fail @missing(:hot)
  cold = @cold else fail @missing(:cold)
  clearance = @clearance else fail @missing(:clearance)
  var wire = Wire {
    name: @name,
    weight: heft.value,
    hot: hot.value,
    cold: cold.value,
    clearance,
    below: below.value,
    gap,
  }

  var at_lines = Map<Size, Int>()
  for name, fixed in @fixed_heights {
    pole = poles.find_where(each => each.name == name)
      else fail Mistake { line: fixed.line, message: "there's no pole named {name}" }
    wire.fixed_heights[pole] = fixed.value
    at_lines[pole] = fixed.line
  }

  for stations, own in @own_figures {
    matches = crossings.count(crossing => (crossing.from, crossing.to) == stations)
    if matches != 1 {
      how_many = if matches == 0 { "no crossing" } else { "more than one crossing" }
      fail Mistake { line: own.line, message: "{how_many} has these two stations" }
    }

    wire.own_figures[stations] = own.value
  }

  LowerWire {
    wire,
    below_line: below.line,
    weight_line: heft.line,
    hot_line: hot.line,
    cold_line: cold.line,
    at_lines,
  }
}

// The mistake could be in either line, and is more likely in the first.
fn clash(line: Int, other: Int, message: Str) -> Mistake {
  Mistake { line, message: "{message} (see also line {other})" }
}

// Returns them from the top down.
fn Draft.checked_lower_wires(self, poles: [Pole], crossings: [Crossing]) -> List<LowerWire> {
  var lower = @lower_wires.map((_, draft) => draft.finish(poles, crossings))
  lower.sort_by(each => (each.wire.below, each.below_line))
  for index in 1..lower.size {
    (first, second) = (lower[index - 1], lower[index])
    if first.wire.below == second.wire.below {
      fail clash(
        second.below_line,
        first.below_line,
        "{second.wire.name} is as far below {top_name} as {first.wire.name} is",
      )
    }
  }

  lower
}

fn LowerWire.refuse_slack(self, job: Job) {
  for weather in Weather.all {
    refuse_slack_wire(job, @wire, weather) catch mistake {
      fail clash(
        if weather is :hot { @hot_line } else { @cold_line },
        @weight_line,
        mistake.message,
      )
    }
  }
}

fn Draft.refuse_buried_wire(self, job: Job, lower: LowerWire) {
  buried = "{lower.wire.name} wouldn't be above ground on"
  for index, pole in job.poles {
    if pole.height is some(top) and lower.wire.height_on(index, top) <= 0 {
      fail clash(lower.below_line, @poles[index].line, "{buried} {pole.name}")
    }
  }

  replaced = job.replaced()
  for index, stock in job.stock {
    if job.height(lower.wire, replaced, stock) <= 0 {
      fail clash(lower.below_line, @stock[index].line, "{buried} a pole in stock")
    }
  }
}

// `above` is none if the wire before it is the top one. On the new pole, it's only a gap.
fn Draft.refuse_wire_out_of_order(self, job: Job, lower: LowerWire, above: LowerWire?) {
  upper = above?.wire else job.wires[0]
  for index, pole in job.poles {
    top = pole.height else continue
    if lower.wire.height_on(index, top) < upper.height_on(index, top) { continue }

    message = "{lower.wire.name} isn't under {upper.name} on {pole.name}"
    upper_line = match above {
      some(other) => other.at_lines.get(index) else other.below_line
      none => @poles[index].line
    }

    if lower.at_lines.get(index) is some(line) { fail clash(line, upper_line, message) }
    fail clash(upper_line, lower.below_line, message)
  }
}

fn Draft.refuse_impossible_wires(self, job: Job, lower_wires: [LowerWire]) {
  for index, lower in lower_wires {
    lower.refuse_slack(job)
    @refuse_buried_wire(job, lower)
    @refuse_wire_out_of_order(job, lower, lower_wires.get(index - 1))
  }
}
