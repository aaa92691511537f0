// Works out what a random job's report should say, from the model and from the spots that
// plan.tests checks against it.
import ./ground { Meters }
import ./job { Job, Stock, Wire }
import ./model
import ./plan { Plan, SpanCheck, Trial }
import ./requirements { Clearance }
import ./span { Spot }

pub fn spare(spot: Spot) -> Clearance { spot.clearance - spot.required }

pub fn passes(spans: [SpanCheck]) -> Bool {
  spans.all(span => spare(span.hot) >= 0 and spare(span.cold) >= 0)
}

pub fn trial_passes(trial: Trial) -> Bool {
  trial.wires.all(wire => passes(wire.spans + wire.gaps))
}

pub fn shows_station(text: Str, spot: Spot) -> Bool {
  text.to_float() is some(number) and number.is_near(spot.station, 0.0501)
}

// The first of the shortest that pass.
pub fn choice(plan: Plan) -> Int? {
  List
    .filled_by(plan.trials.size, index => index)
    .filter(index => trial_passes(plan.trials[index]))
    .min_by(index => (plan.trials[index].stock.length, index))
}

// Whether the model's wire would hang any higher in a span if the new pole were taller.
pub fn is_raised(job: Job, wire: Wire, span: Size) -> Bool {
  [low, high] = [8, 9].map(height => {
    stock = Stock { length: 12, buried: 2, height: Meters(height) }
    curve = model.curve(job, wire, span, stock, :hot)
    curve.at((curve.from + curve.to) / 2.0)
  }) else panic("there are two heights")

  high > low
}
