// Tries each pole in stock, and chooses one.
import ./job { Job, Stock, Weather }
import ./span { Spot }

// A span's tightest spot on each day.
pub data SpanCheck { hot: Spot, cold: Spot }

pub fn SpanCheck.spot(self, weather: Weather) -> Spot {
  match weather {
    :hot => @hot
    :cold => @cold
  }
}

pub fn SpanCheck.tighter_day(self) -> Weather {
  if @cold.margin() < @hot.margin() { :cold } else { :hot }
}

pub fn SpanCheck.tightest(self) -> Spot { @spot(@tighter_day()) }

pub fn SpanCheck.is_clear(self) -> Bool { @tightest().margin() >= 0 }

// The whole line, with one of the poles in stock in the gap. For each pole, `uplifts` has the
// newtons with which the cold wire would pull it upward, or none if it wouldn't.
pub data Trial { stock: Stock, spans: List<SpanCheck>, uplifts: List<F64?> }

pub fn Trial.passes(self) -> Bool { @spans.all(span => span.is_clear()) }

// There's a trial for each pole in stock, in the job's order, and `chosen` is a position in them.
pub data Plan { trials: List<Trial>, chosen: Size? }

fn check_span(job: Job, span: Size, stock: Stock) -> SpanCheck {
  stretches =
    job.requirements.stretches(job.ground, job.poles[span].station, job.poles[span + 1].station)
  SpanCheck {
    hot: job.wire(span, stock, :hot).tightest_spot(job.ground, stretches),
    cold: job.wire(span, stock, :cold).tightest_spot(job.ground, stretches),
  }
}

// The cold wire's upward pull on a pole, in newtons. An end pole has wire on only one side.
fn upward_pull(job: Job, pole: Size, stock: Stock) -> F64 {
  var climb = 0.0
  if pole > 0 { climb += job.wire(pole - 1, stock, :cold).climb_from_right() }
  if pole < job.span_count() { climb += job.wire(pole, stock, :cold).climb_from_left() }
  climb * job.cold.newtons()
}

fn uplift(job: Job, pole: Size, stock: Stock) -> F64? {
  pull = upward_pull(job, pole, stock)
  if pull > 0.0 { pull } else { none }
}

fn try_pole(job: Job, stock: Stock) -> Trial {
  Trial {
    stock,
    spans: List.filled_by(job.span_count(), span => check_span(job, span, stock)),
    uplifts: List.filled_by(job.poles.size, pole => uplift(job, pole, stock)),
  }
}

// Of two that pass and are equally long, it takes the first.
fn shortest_passing(trials: [Trial]) -> Size? {
  var shortest: Size? = none
  for index, trial in trials {
    if not trial.passes() { continue }
    if shortest is some(best) and trials[best].stock.length <= trial.stock.length { continue }
    shortest = index
  }

  shortest
}

pub fn Plan.new(job: Job) -> Plan {
  trials = job.stock.map(stock => try_pole(job, stock))
  chosen = shortest_passing(trials)
  Plan { trials, chosen }
}

// The position of the trial to draw. If none passes, it's the one that holds the wire highest,
// since that comes closest everywhere.
pub fn Plan.shown(self) -> Size {
  if @chosen is some(chosen) { return chosen }
  @trials.find_max_by(trial => trial.stock.height) else panic("a job has stock")
}
