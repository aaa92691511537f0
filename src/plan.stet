// Tries each pole in stock, and chooses one. A `level` is a wire's position, from the top.
import ./job { Job, Stock, Weather, Wire }
import ./requirements { Requirements }
import ./span { Spot }

// A span's tightest spot on each day, which is either over the ground or between two wires.
pub data SpanCheck { hot: Spot, cold: Spot }

pub fn SpanCheck.spot(self, weather: Weather) -> Spot {
  match weather {
    :hot => @hot
    :cold => @cold
  }
}

pub fn SpanCheck.tighter_day(self) -> Weather {
  if @cold.margin() < @hot.margin() { :cold } else { :hot }
}

pub fn SpanCheck.tightest(self) -> Spot {
  // It's the day with less to spare, or the hot one in a tie.
  claim if @hot.margin() <= @cold.margin() {
    identical(result, @hot)
  } else {
    identical(result, @cold)
  }

  @spot(@tighter_day())
}

pub fn SpanCheck.is_clear(self) -> Bool {
  claim result == (@hot.clearance >= @hot.required and @cold.clearance >= @cold.required)

  @tightest().margin() >= 0
}

// Both spots are in the span, and have clearances that are rounded down.
spec fn SpanCheck.is_sound(self, job: Job, span: Int) -> Bool {
  0 <= span < job.poles.size - 1
    and @hot.lies_between(job.poles[span].station, job.poles[span + 1].station)
    and @cold.lies_between(job.poles[span].station, job.poles[span + 1].station)
    and @hot.is_rounded_down()
    and @cold.is_rounded_down()
}

// One wire along the whole line. `spans` are over the ground, and `gaps` are under the wire above,
// so the top one has none. For each pole, `uplifts` has the newtons with which the cold wire would
// pull it upward, or none if it wouldn't.
pub data WireCheck { spans: List<SpanCheck>, gaps: List<SpanCheck>, uplifts: List<F64?> }

// All the wires, in the job's order, with one of the poles in stock as the new one.
pub data Trial { stock: Stock, wires: List<WireCheck> }

spec fn has_enough(checks: [SpanCheck]) -> Bool {
  every span in checks {
    span.hot.clearance >= span.hot.required and span.cold.clearance >= span.cold.required
  }
}

spec fn keeps_clear(trial: Trial) -> Bool {
  every wire in trial.wires { has_enough(wire.spans) and has_enough(wire.gaps) }
}

pub fn are_clear(checks: [SpanCheck]) -> Bool {
  claim result == has_enough(checks)

  checks.all(span => span.is_clear())
}

pub fn Trial.passes(self) -> Bool {
  claim result == keeps_clear(self)

  @wires.all(wire => are_clear(wire.spans) and are_clear(wire.gaps))
}

// There's a trial for each pole in stock, in the job's order, and `chosen` is a position in them.
// For each wire, `hot_over_cold` has the least gap that it's left when it's cold and the one above
// is hot, if that's too little. No pole is judged by it, so it's found only for the one that's
// shown.
pub type Plan {
  pub readonly trials: List<Trial>,
  pub readonly chosen: Size?,
  pub readonly hot_over_cold: List<Spot?>,
}
  claim is_right_choice(@trials, @chosen)

fn check_span(job: Job, wire: Wire, needs: Requirements, span: Size, stock: Stock) -> SpanCheck {
  // A span is never called clear if the wire comes too close in any stretch of it, on either day.
  spec all = needs.stretches(job.ground, job.poles[span].station, job.poles[span + 1].station)
  spec hot_wire = job.curve(wire, span, stock, :hot)
  spec cold_wire = job.curve(wire, span, stock, :cold)
  claim every stretch in all {
    if hot_wire.closest_spot(job.ground, stretch) returns spot {
      not result.is_clear() or spot.clearance >= stretch.required
    }
  }

  claim every stretch in all {
    if cold_wire.closest_spot(job.ground, stretch) returns spot {
      not result.is_clear() or spot.clearance >= stretch.required
    }
  }

  // Each day's spot is the tightest under that day's wire, so a span is only called too low if the
  // wire does come too close.
  claim identical(result.hot, hot_wire.tightest_spot(job.ground, all))
  claim identical(result.cold, cold_wire.tightest_spot(job.ground, all))
  claim result.is_sound(job, span)

  stretches = needs.stretches(job.ground, job.poles[span].station, job.poles[span + 1].station)
  SpanCheck {
    hot: job.curve(wire, span, stock, :hot).tightest_spot(job.ground, stretches),
    cold: job.curve(wire, span, stock, :cold).tightest_spot(job.ground, stretches),
  }
}

// A wire at its tension for one of the two days.
data Strung { wire: read Wire, weather: Weather }

fn hot(wire: Wire) -> Strung { Strung { wire, weather: :hot } }
fn cold(wire: Wire) -> Strung { Strung { wire, weather: :cold } }

fn least_gap(job: Job, upper: Strung, lower: Strung, span: Size, stock: Stock) -> Spot {
  job.curve(lower.wire, span, stock, lower.weather).least_gap(
    job.curve(upper.wire, span, stock, upper.weather),
    upper.wire.is_slacker_than(upper.weather, lower.wire, lower.weather),
    job.ground,
    lower.wire.gap,
  )
}

spec fn keeps_gap_at_poles(job: Job, above: Wire, wire: Wire, span: Int, stock: Stock) -> Bool {
  0 <= span < job.poles.size - 1 and every pole in span..=span + 1 {
    job.height(above, pole, stock).units - job.height(wire, pole, stock).units
      >= wire.gap.units * 10
  }
}

fn check_gap(job: Job, above: Wire, wire: Wire, span: Size, stock: Stock) -> SpanCheck {
  // Each day's gap is the least between the two wires as they both hang on that day.
  claim every weather: Weather {
    identical(
      result.spot(weather),
      job.curve(wire, span, stock, weather).least_gap(
        job.curve(above, span, stock, weather),
        above.is_slacker_than(weather, wire, weather),
        job.ground,
        wire.gap,
      ),
    )
  }

  claim result.hot.required == wire.gap and result.cold.required == wire.gap
  claim result.is_sound(job, span)

  // Wires that cross or are too close on a pole are never called clear.
  claim if result.is_clear() { keeps_gap_at_poles(job, above, wire, span, stock) }

  SpanCheck {
    hot: least_gap(job, hot(above), hot(wire), span, stock),
    cold: least_gap(job, cold(above), cold(wire), span, stock),
  }
}

// A span's least gap under a hot wire, down to a cold one.
fn hot_over_cold_gap(job: Job, above: Wire, wire: Wire, span: Size, stock: Stock) -> Spot {
  claim identical(
    result,
    job.curve(wire, span, stock, :cold).least_gap(
      job.curve(above, span, stock, :hot),
      above.is_slacker_than(:hot, wire, :cold),
      job.ground,
      wire.gap,
    ),
  )

  least_gap(job, hot(above), cold(wire), span, stock)
}

// A loaded wire may run hot while the one under it stays cold. If that leaves the wire at `level`
// too little, this returns the line's least gap, in the first span that has it.
fn hot_over_cold_shortfall(job: Job, level: Size, stock: Stock) -> Spot? {
  require level < job.wires.size

  // There's one just if some span has less than the wire's gap from the next one above.
  claim (result is none)
    == (level == 0 or every span in 0..job.poles.size - 1 {
      hot_over_cold_gap(job, job.wires[level - 1], job.wires[level], span, stock).clearance
        >= job.wires[level].gap
    })

  if level == 0 { return none }
  (above, wire) = (job.wires[level - 1], job.wires[level])
  gaps = List.filled_by(job.span_count(), span => hot_over_cold_gap(job, above, wire, span, stock))
  least = gaps.min_by(gap => gap.clearance) else panic("a line has a span")
  if least.clearance < wire.gap { least } else { none }
}

// The cold wire's upward pull on a pole, in newtons. An end pole has wire on only one side.
fn upward_pull(job: Job, wire: Wire, pole: Size, stock: Stock) -> F64 {
  var climb = 0.0
  if pole > 0 {
    climb += job.curve(wire, pole - 1, stock, :cold).climb_from_right()
  }

  if pole < job.span_count() {
    climb += job.curve(wire, pole, stock, :cold).climb_from_left()
  }

  climb * wire.cold.newtons()
}

fn uplift(job: Job, wire: Wire, pole: Size, stock: Stock) -> F64? {
  pull = upward_pull(job, wire, pole, stock)
  if pull > 0.0 { pull } else { none }
}

fn check_wire(job: Job, level: Size, stock: Stock) -> WireCheck {
  claim result.spans.size == job.poles.size - 1
  claim every span, check in result.spans {
    identical(
      check,
      check_span(job, job.wires[level], job.requirements(job.wires[level]), span, stock),
    )
  }

  claim every span, check in result.spans { check.is_sound(job, span) }

  // A lower wire is checked against the next one above, in every span.
  claim result.gaps.size == if level == 0 { 0 } else { job.poles.size - 1 }
  claim every span, check in result.gaps {
    identical(check, check_gap(job, job.wires[level - 1], job.wires[level], span, stock))
  }

  claim every span, check in result.gaps { check.is_sound(job, span) }

  wire = job.wires[level]
  gap_count = if level == 0 { 0 } else { job.span_count() }
  needs = job.requirements(wire)
  WireCheck {
    spans: List.filled_by(job.span_count(), span => check_span(job, wire, needs, span, stock)),
    gaps: List.filled_by(
      gap_count,
      span => check_gap(job, job.wires[level - 1], wire, span, stock),
    ),
    uplifts: List.filled_by(job.poles.size, pole => uplift(job, wire, pole, stock)),
  }
}

// It has a sound check for every span of every wire, and for every gap.
spec fn Trial.covers(self, job: Job) -> Bool {
  @wires.size == job.wires.size and every level, wire in @wires {
    wire.spans.size == job.poles.size - 1
      and wire.gaps.size == (if level == 0 { 0 } else { job.poles.size - 1 })
      and (every span, check in wire.spans { check.is_sound(job, span) })
      and (every span, check in wire.gaps { check.is_sound(job, span) })
  }
}

fn try_pole(job: Job, stock: Stock) -> Trial {
  claim result.stock == stock and result.covers(job)
  claim every level, wire in result.wires { identical(wire, check_wire(job, level, stock)) }

  // Plan.new needs this to prove the same of the pole that's chosen.
  claim if keeps_clear(result) {
    every level in 1..job.wires.size {
      every span in 0..job.poles.size - 1 {
        keeps_gap_at_poles(job, job.wires[level - 1], job.wires[level], span, stock)
      }
    }
  }

  Trial { stock, wires: List.filled_by(job.wires.size, level => check_wire(job, level, stock)) }
}

// The chosen trial passes and no shorter one does, or else none is chosen and none passes.
spec fn is_right_choice(trials: [Trial], chosen: Size?) -> Bool {
  index = chosen else return every trial in trials { not keeps_clear(trial) }
  index < trials.size and keeps_clear(trials[index]) and every trial in trials {
    if keeps_clear(trial) { trials[index].stock.length <= trial.stock.length }
  }
}

// Of two that pass and are equally long, it takes the first.
fn shortest_passing(trials: [Trial]) -> Size? {
  claim is_right_choice(trials, result)
  claim if result is some(chosen) {
    every trial in trials[..chosen] {
      not keeps_clear(trial) or trial.stock.length > trials[chosen].stock.length
    }
  }

  var shortest: Size? = none
  for index, trial in trials {
    if not trial.passes() { continue }
    if shortest is some(best) and trials[best].stock.length <= trial.stock.length { continue }
    shortest = index
  }

  shortest
}

fn trial_to_show(trials: [Trial], chosen: Size?) -> Size {
  chosen else trials.find_max_by(trial => trial.stock.height) else panic("a job has stock")
}

pub fn Plan.new(job: Job) -> Plan {
  // Every pole in stock is tried, with every wire in every span.
  claim result.trials.size == job.stock.size
  claim every index, trial in result.trials {
    trial.stock == job.stock[index] and trial.covers(job)
  }

  claim every index, trial in result.trials { identical(trial, try_pole(job, job.stock[index])) }

  // With the chosen pole, no wire is fixed to any pole within its gap of the one above, or over it.
  claim if result.chosen is some(chosen) {
    every level in 1..job.wires.size {
      every span in 0..job.poles.size - 1 {
        keeps_gap_at_poles(job, job.wires[level - 1], job.wires[level], span, job.stock[chosen])
      }
    }
  }

  // Every wire is also tried cold under a hot one, with the pole that's shown.
  claim result.hot_over_cold.size == job.wires.size
  claim every level, shortfall in result.hot_over_cold {
    identical(shortfall, hot_over_cold_shortfall(job, level, result.trials[result.shown()].stock))
  }

  trials = job.stock.map(stock => try_pole(job, stock))
  chosen = shortest_passing(trials)
  stock = trials[trial_to_show(trials, chosen)].stock
  hot_over_cold =
    List.filled_by(job.wires.size, level => hot_over_cold_shortfall(job, level, stock))
  Plan { trials, chosen, hot_over_cold }
}

// The position of the trial to draw. If none passes, it's the one that holds the top wire highest.
pub fn Plan.shown(self) -> Size {
  claim result < @trials.size
  claim if @chosen is some(chosen) {
    result == chosen
  } else {
    every trial in @trials { trial.stock.height <= @trials[result].stock.height }
  }

  // The sheet draws a pole as the new one if it passes, so that has to mean that it was chosen.
  claim keeps_clear(@trials[result]) == (@chosen is not none)

  trial_to_show(@trials, @chosen)
}
