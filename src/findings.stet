// Puts what a plan found into sentences: the verdict, and the notes about each wire.
import ./direction
import ./job { Job, Stock, Tension, Weather, Weight, Wire }
import ./plan { Plan, SpanCheck, WireCheck }
import ./span { Spot }
import ./wording { Tone, force, meters, pole_name, span_name, station, whose, wire_name }

pub data Note { text: Text, tone: Tone }

// What a note about a wire can say, in the order that it's said.
type Topic = shortfall | hot_over_cold | uplift | swapped_tensions | units

fn Topic.tone(self) -> Tone {
  // Only a shortfall rules a pole out.
  claim result == if self is :shortfall { Tone.bad } else { Tone.warning }

  match self {
    :shortfall => :bad
    :hot_over_cold | :uplift | :swapped_tensions | :units => :warning
  }
}

// A note that doesn't have its wire's name yet.
data WireNote { topic: Topic, text: Text }

pub fn verdict(job: Job, plan: Plan) -> Note {
  // It tells the crew to set the pole that was chosen, in the broken one's place and at its own
  // depth, or else says that none passes.
  spec new_pole = direction.marked(job.poles[job.replaced()].name)
  claim if plan.chosen is some(chosen) {
    pole = plan.trials[chosen].stock
    result.tone == :good
      and result.text.starts_with(
        "Set the {meters(pole.length)} pole at {new_pole}, {meters(pole.buried)} deep. "
      )
  } else {
    result.tone == :bad and result.text.starts_with("No pole in stock passes at ")
  }

  name = pole_name(job, job.replaced())
  stock = plan.trials[plan.shown()].stock
  length = meters(stock.length)
  if plan.chosen is none {
    return Note {
      text: "No pole in stock passes at {name}. The highest, {length}, is shown.",
      tone: :bad,
    }
  }

  Note {
    text: "Set the {length} pole at {name}, {meters(stock.buried)} deep. "
      + "It's the shortest in stock that passes hot and cold.",
    tone: :good,
  }
}

// No pole in stock can move the wire here, since the pole is standing or the height is fixed.
spec fn is_held(job: Job, wire: Wire, pole: Size) -> Bool {
  pole < job.poles.size and (job.poles[pole].height is not none or wire.fixed_heights.has(pole))
}

fn moves_with_new_pole(job: Job, wire: Wire, span: Size) -> Bool {
  require span < job.poles.size - 1

  claim result == not (is_held(job, wire, span) and is_held(job, wire, span + 1))
  claim every one: Stock, other: Stock, weather: Weather {
    if job.curve(wire, span, one, weather) returns first
        and job.curve(wire, span, other, weather) returns second {
      result or identical(first, second)
    }
  }

  replaced = job.replaced()
  (span == replaced or span + 1 == replaced) and not wire.fixed_heights.has(replaced)
}

// `wires` are the ones that the note is about.
fn advice(job: Job, wires: [Wire], span: Size) -> Text {
  require span < job.poles.size - 1

  // It's said just when no stock can move any of them in this span.
  claim (result != "") == every wire in wires { not moves_with_new_pole(job, wire, span) }

  if wires.any(wire => moves_with_new_pole(job, wire, span)) { return "" }
  " A longer pole at {pole_name(job, job.replaced())} wouldn't help."
}

// Returns a note for each span that has too little, in which `fault` says of what.
fn shortfall_notes(job: Job, wires: [Wire], checks: [SpanCheck], fault: Str) -> List<WireNote> {
  // This lets wire_notes prove that none of these is one of its warnings.
  claim every note in result { note.topic == :shortfall }

  var notes = List<WireNote>()
  for span, check in checks {
    if check.is_clear() { continue }
    spot = check.tightest()
    text = "{span_name(job, span)} is {-spot.margin()} m {fault} at station "
      + "{station(spot.station)} on the {check.tighter_day().name} day.{advice(job, wires, span)}"
    notes.push(WireNote { topic: :shortfall, text })
  }

  notes
}

fn hot_over_cold_note(above: Wire, least: Spot) -> WireNote {
  WireNote {
    topic: :hot_over_cold,
    text: "With {wire_name(above)} hot and this wire cold, the gap is only {least.clearance} m "
      + "at station {station(least.station)}.",
  }
}

fn uplift_notes(job: Job, check: WireCheck) -> List<WireNote> {
  // This lets wire_notes prove that none of these repeats one of its other warnings.
  claim every note in result { note.topic == :uplift and note.text != units_warning }

  var notes = List<WireNote>()
  for pole, uplift in check.uplifts {
    newtons = uplift else continue
    var text = "The cold wire would pull {pole_name(job, pole)} upward with {force(newtons)}."
    if pole == 0 or pole == job.span_count() { text += " That leaves out any span beyond it." }
    notes.push(WireNote { topic: :uplift, text })
  }

  notes
}

const units_warning = "A tension is more than the weight of 5 km of this wire. Check the units."

// A kilogram weighs 9.80665 N. Both sides are exact, and in the same small fraction of a newton.
spec fn is_over_5_km(tension: Tension, weight: Weight) -> Bool {
  pull = tension.amount.units * 100_000 * if tension.unit is :kilonewtons { 1000 } else { 1 }
  meter = weight.amount.units * if weight.unit is :kilograms_per_meter { 980_665 } else { 100_000 }
  pull > 5000 * meter
}

// `level` is the wire's position, from the top.
fn wire_notes(job: Job, plan: Plan, level: Size) -> List<WireNote> {
  require level < job.wires.size

  // Its low spans, small gaps and uplift are those with the pole that's shown.
  spec shown = plan.trials[plan.shown()].wires[level]
  claim before shortfall_notes(_, _, checks, _) {
    identical(checks, shown.spans[..]) or identical(checks, shown.gaps[..])
  }

  claim before uplift_notes(_, check) { identical(check, shown) }

  // The units are questioned, once and last, just if either day's tension is over the limit.
  spec entered = job.wires[level]
  spec is_over =
    is_over_5_km(entered.hot, entered.weight) or is_over_5_km(entered.cold, entered.weight)
  claim if is_over {
    result.last() == WireNote { topic: :units, text: units_warning }
  }

  claim every index, note in result {
    if note.topic != :shortfall and note.text == units_warning {
      is_over and index == result.size - 1
    }
  }

  // A lower wire has its warning about the next one above, if that's due, and no other like it.
  claim if level > 0 and plan.hot_over_cold[level] is some(least) {
    result.has(hot_over_cold_note(job.wires[level - 1], least))
  }

  claim every note in result {
    if note.topic == :hot_over_cold {
      level > 0
        and plan.hot_over_cold[level] is some(least)
        and note == hot_over_cold_note(job.wires[level - 1], least)
    }
  }

  (wire, check) = (job.wires[level], plan.trials[plan.shown()].wires[level])
  var all = shortfall_notes(job, job.wires[level..=level], check.spans, "too low")
  if level > 0 {
    above = job.wires[level - 1]
    fault = "too close to {wire_name(above)}"
    all += shortfall_notes(job, job.wires[level - 1..=level], check.gaps, fault)
    if plan.hot_over_cold[level] is some(least) { all.push(hot_over_cold_note(above, least)) }
  }

  all += uplift_notes(job, check)
  if wire.hot.newtons() > wire.cold.newtons() {
    all.push(WireNote {
      topic: :swapped_tensions,
      text: "The hot tension is above the cold one. Are they swapped?",
    })
  }

  if Weather.all.any(weather => wire.tension(weather).exceeds_weight_of(5000, wire.weight)) {
    all.push(WireNote { topic: :units, text: units_warning })
  }

  all
}

fn named_notes(job: Job, plan: Plan, level: Size) -> List<Note> {
  // Each of the wire's notes is kept, in order, with only its name put before it.
  spec bare = wire_notes(job, plan, level)
  claim result.size == bare.size
  claim every index, note in bare {
    result[index].tone == note.topic.tone()
      and result[index].text == whose(job, job.wires[level]) + note.text
  }

  name = whose(job, job.wires[level])
  wire_notes(job, plan, level).map(note => Note { text: name + note.text, tone: note.topic.tone() })
}

// They're for the pole that's shown, and go wire by wire from the top.
pub fn notes(job: Job, plan: Plan) -> List<Note> {
  // No wire's note is lost, and there are no others.
  claim every level in 0..job.wires.size {
    every note in named_notes(job, plan, level) { result.has(note) }
  }

  claim every note in result {
    any level in 0..job.wires.size { named_notes(job, plan, level).has(note) }
  }

  // A wire that's alone has its notes as they are, with no name.
  claim if job.wires.size == 1 {
    result
      == wire_notes(job, plan, 0).map(note => Note { text: note.text, tone: note.topic.tone() })
  }

  List.filled_by(job.wires.size, level => named_notes(job, plan, level)).flat_map(each => each)
}
