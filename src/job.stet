// All that the crew enters.
import ./ground { Ground, Meters, Station }
import ./requirements { Crossing, Required, Requirements }
import ./span { Height, Support, Curve }

pub type Weather = hot | cold

pub type Distance = Meters where 0 <= it <= 1000

pub type Figure = Decimal(6)
pub type Amount = Figure where 0 < it <= 1_000_000

// A factor converts to newtons per meter, or to newtons.
pub table WeightUnit  | symbol: Str | factor: Figure {
  kilograms_per_meter | "kg/m"      | 9.80665
  newtons_per_meter   | "N/m"       | 1
}

pub table TensionUnit | symbol: Str | factor: Int {
  newtons             | "N"         | 1
  kilonewtons         | "kN"        | 1000
}

// These keep their units, so that the sheet can repeat them as they were entered.
pub data Weight { amount: Amount, unit: WeightUnit }
pub data Tension { amount: Amount, unit: TensionUnit }

pub fn Weight.newtons_per_meter(self) -> F64 { F64(@amount) * F64(@unit.factor) }

// The product is exact, so equal tensions give the same float in either unit.
pub fn Tension.newtons(self) -> F64 { F64(@amount * @unit.factor) }

fn Weight.piconewtons_per_meter(self) -> i128 { i128(@amount.units) * i128(@unit.factor.units) }
fn Tension.micronewtons(self) -> i128 { i128(@amount.units) * i128(@unit.factor) }

// For claims, in the same units. A kilogram weighs 9.80665 N.
spec fn exact_weight(weight: Weight) -> Int {
  weight.amount.units * if weight.unit is :kilograms_per_meter { 9_806_650 } else { 1_000_000 }
}

spec fn exact_pull(tension: Tension) -> Int {
  tension.amount.units * if tension.unit is :kilonewtons { 1000 } else { 1 }
}

// Whether it's more than the weight of this much wire. A tension is a whole number of micronewtons,
// so rounding the weight down to one keeps the answer exact.
pub fn Tension.exceeds_weight_of(self, meters: Int, wire: Weight) -> Bool {
  newtons = (wire.amount * meters).mul(wire.unit.factor, :floor) else panic("a weight fits")
  @amount * @unit.factor > newtons
}

// `height` is the top wire's, above the ground. It's none for the pole that's being replaced.
pub data Pole { name: Text, station: Station, height: Height? }

// A pole of this length, buried this deep, would hold the top wire this high above the ground.
pub data Stock { length: Height, buried: Meters, height: Height }

pub const top_name = "Top"

// One of the wires on the poles. It hangs `below` the top one, except at its fixed heights, which
// go by the pole's position. `clearance` is what it needs everywhere, and each of its own figures
// replaces that of the crossing between the same two stations. `gap` is what it needs under the
// next wire above, if there is one.
pub data Wire {
  name: Text,
  weight: Weight,
  hot: Tension,
  cold: Tension,
  clearance: Required,
  below: Distance = 0,
  gap: Required = 0,
  fixed_heights: Map<Size, Height> = Map(),
  own_figures: Map<(Station, Station), Required> = Map(),
}

pub fn Wire.own_figure(self, crossing: Crossing) -> Required? {
  @own_figures.get((crossing.from, crossing.to))
}

// How far above the ground it is on a pole that holds the top wire at `top`.
pub fn Wire.height_on(self, pole: Size, top: Height) -> Meters {
  if @fixed_heights.get(pole) is some(fixed) { fixed } else { top - @below }
}

pub fn Wire.tension(self, weather: Weather) -> Tension {
  match weather {
    :hot => @hot
    :cold => @cold
  }
}

// The catenary's parameter, in meters.
pub fn Wire.parameter(self, weather: Weather) -> F64 {
  @tension(weather).newtons() / @weight.newtons_per_meter()
}

// Whether its parameter is less than the other's, each in its own weather, in exact arithmetic.
pub fn Wire.is_slacker_than(self, weather: Weather, other: Wire, other_weather: Weather) -> Bool {
  claim result
    == (exact_pull(@tension(weather)) * exact_weight(other.weight)
      < exact_pull(other.tension(other_weather)) * exact_weight(@weight))

  @tension(weather).micronewtons() * other.weight.piconewtons_per_meter()
    < other.tension(other_weather).micronewtons() * @weight.piconewtons_per_meter()
}

// The wires go from the top down. Each of a wire's own figures is for just one crossing.
pub data Job {
  title: Text,
  wires: List<Wire>,
  ground: Ground,
  crossings: List<Crossing>,
  poles: List<Pole>,
  stock: List<Stock>,
}
  where poles.size >= 2,
    every i in 1..poles.size { poles[i - 1].station < poles[i].station },
    every pole in poles { ground.covers(pole.station) },
    poles.count(pole => pole.height is none) == 1,
    stock.size >= 1,
    wires.size >= 1,
    wires[0].below == 0 and wires[0].fixed_heights.is_empty() and wires[0].own_figures.is_empty(),
    every i in 1..wires.size { wires[i - 1].below < wires[i].below },
    every wire in wires {
      every stations, _ in wire.own_figures {
        crossings.count(crossing => (crossing.from, crossing.to) == stations) == 1
      }
    }

pub fn Job.has_lower_wires(self) -> Bool { @wires.size > 1 }

pub fn Job.requirements(self, wire: Wire) -> Requirements {
  // Every crossing binds the wire, with the crossing's figure unless the wire has its own.
  claim result.everywhere == wire.clearance and result.crossings.size == @crossings.size
  claim every index, crossing in @crossings {
    binding = result.crossings[index]
    binding.from == crossing.from
      and binding.to == crossing.to
      and binding.required
        == (wire.own_figures.get((crossing.from, crossing.to)) else crossing.required)
  }

  crossings = @crossings.map(crossing => Crossing {
    ..crossing,
    required: wire.own_figure(crossing) else crossing.required,
  })

  Requirements { everywhere: wire.clearance, crossings }
}

pub fn Job.start(self) -> Station { @poles[0].station }
pub fn Job.end(self) -> Station { @poles[@poles.size - 1].station }

// Span i runs from pole i to pole i + 1.
pub fn Job.span_count(self) -> Size { @poles.size - 1 }

// The position of the pole that's being replaced.
pub fn Job.replaced(self) -> Size {
  claim result < @poles.size and @poles[result].height is none
  claim every index, pole in @poles {
    if pole.height is none { index == result }
  }

  @poles.find_where(pole => pole.height is none) else panic("a job replaces one pole")
}

// How far above the ground a pole holds a wire, if the new pole were `stock`.
pub fn Job.height(self, wire: Wire, pole: Size, stock: Stock) -> Meters {
  // Only the pole that's being replaced takes the stock's height, and a fixed height overrides
  // both.
  claim result.units == match (wire.fixed_heights.get(pole), @poles[pole].height) {
    (some(fixed), _) => fixed.units
    (none, some(top)) => top.units - wire.below.units
    (none, none) => stock.height.units - wire.below.units
  }

  wire.height_on(pole, @poles[pole].height else stock.height)
}

pub fn Job.support(self, wire: Wire, pole: Size, stock: Stock) -> Support {
  Support { station: @poles[pole].station, height: @height(wire, pole, stock) }
}

// Returns a wire across a span, if the new pole were `stock`.
pub fn Job.curve(self, wire: Wire, span: Size, stock: Stock, weather: Weather) -> Curve {
  // It hangs from that span's two poles.
  claim result.left.station == @poles[span].station
    and result.right.station == @poles[span + 1].station
  claim result.left.height == @height(wire, span, stock)
  claim result.right.height == @height(wire, span + 1, stock)

  (left, right) = (@support(wire, span, stock), @support(wire, span + 1, stock))
  Curve(@ground, left, right, wire.parameter(weather))
}
