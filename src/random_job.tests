// Makes jobs for tests. Their stations are whole steps of the model.
import sim
import ./ground { Elevation, Ground, Meters, Point, Station }
import ./job { Amount, Job, Pole, Stock, Tension, TensionUnit, Weight, Wire }
import ./requirements { Crossing, Required }
import ./span { Height }

// In meters. Every job's new pole holds the wire this far below its top.
pub const below_top: Meters = 0.3

fn draw(low: Int, high: Int) -> Int { low + Sim.below(high - low + 1) }

fn station(steps: Int) -> Station { Station.units(steps * 250) }

fn poles(start: Int) -> List<Pole> {
  count = draw(2, 5)
  replaced = draw(0, count - 1)
  var steps = start
  List.filled_by(count, index => {
    if index > 0 { steps += draw(40, 280) }
    height: Height? = if index == replaced { none } else { Height.units(draw(7000, 11_000)) }
    Pole { name: "P{index}", station: station(steps), height }
  })
}

fn ground(start: Int, end: Int) -> Ground {
  level = sim.one_of([0, -20_000, 104_000])
  var points = List<Point>(), steps = start - draw(0, 20)
  while points.last() is not some(last) or last.station < station(end) {
    elevation = Elevation.units(level + draw(-1500, 1500))
    points.push(Point { station: station(steps), elevation })
    steps += draw(1, 160)
  }

  Ground { points }
}

// A crossing may overlap others, and run past either end of the line.
fn crossing(name: Str, start: Int, end: Int) -> Crossing {
  from = draw(start - 20, end - 1)
  to = max(from, start) + draw(1, 120)
  Crossing { name, from: station(from), to: station(to), required: Required.units(draw(300, 800)) }
}

// The depths differ enough that a longer pole may hold the wire lower.
fn stock() -> Stock {
  length = Height(draw(7, 18))
  buried = Meters.units(100 * draw(10, 35))
  Stock { length, buried, height: length - buried - below_top }
}

fn tension(newtons: Int) -> Tension {
  unit = sim.one_of(TensionUnit.all)
  Tension { amount: Amount.units(newtons * if unit is :newtons { 1_000_000 } else { 1000 }), unit }
}

fn wire(name: Str) -> Wire {
  // Each is about `heft` N/m.
  heft = draw(1, 10)
  weight = sim.one_of([
    Weight { amount: Amount(heft), unit: :newtons_per_meter },
    Weight { amount: Amount.units(heft * 100_000), unit: :kilograms_per_meter },
  ])

  // Now and then it's taut enough that its units may be questioned.
  tautest = sim.one_of([3000, 3000, 3000, 9000])
  Wire {
    name,
    weight,
    hot: tension(heft * draw(100, 1000)),
    cold: tension(heft * draw(100, tautest)),
    clearance: Required.units(draw(300, 600)),
  }
}

pub fn new() -> Job {
  start = sim.one_of([0, draw(-2000, 8000)])
  line = poles(start)
  end = line[line.size - 1].station.units / 250
  Job {
    title: "A random job",
    wires: [wire("Top")],
    ground: ground(start, end),
    crossings: List.filled_by(draw(0, 3), index => crossing("Road {index}", start, end)),
    poles: line,
    stock: List.filled_by(draw(1, 4), _ => stock()),
  }
}

// It hangs at least 0.2 m under the last wire, and no fixed height on an old pole is that far under
// its usual one, so there's room for the next.
fn lower_wire(job: Job) -> Wire {
  above = job.wires[job.wires.size - 1]
  var lower = wire("W{job.wires.size}")
  lower.below = above.below + Meters.units(draw(200, 1000))
  lower.clearance = Required.units(draw(100, 450))
  lower.gap = Required.units(draw(0, 40))

  // Two wires that are strung at random nearly always cross, so most are strung alike.
  if Sim.below(4) > 0 {
    lower.weight = above.weight
    lower.hot = tightened(above.hot)
    lower.cold = tightened(above.cold)
  }

  for index, pole in job.poles {
    if Sim.below(4) > 0 { continue }
    lower.fixed_heights[index] = Height.units(match pole.height {
      some(top) => {
        ceiling = above.fixed_heights.get(index) else (top - above.below)
        draw((top - lower.below).units - 199, ceiling.units - 1)
      }
      none => draw(4000, 11_000)
    })
  }

  for crossing in job.crossings {
    stations = (crossing.from, crossing.to)
    is_alone = job.crossings.count(other => (other.from, other.to) == stations) == 1
    if is_alone and Sim.below(3) > 0 {
      lower.own_figures[stations] = Required.units(draw(100, 700))
    }
  }

  lower
}

fn tightened(tension: Tension) -> Tension {
  percent = sim.one_of([100, draw(100, 130)])
  Tension { ..tension, amount: Amount.units(tension.amount.units * percent / 100) }
}

// It has up to three, and sometimes none.
pub fn with_lower_wires() -> Job {
  var job = new()
  for _ in 0..draw(0, 3) { job.wires.push(lower_wire(job)) }
  job
}
