// Maps stations and elevations, in meters, to millimeters on the sheet, at round scales.
import ./paper { Reduction, Step }

// A scale of 1 to `denominator`.
pub data Scale { denominator: Int } where denominator >= 100 and denominator % 25 == 0

const round_denominators = [100, 125, 150, 200, 250, 300, 400, 500, 750]

// Returns the largest round scale at which `meters` fits in `room` millimeters.
pub fn Scale.fitting(meters: F64, room: F64) -> Scale {
  require 0.0 <= meters <= 1e8, room >= 1.0

  var power = 1
  loop {
    for round in round_denominators {
      scale = Scale { denominator: round * power }
      if scale.on_paper(meters) <= room { return scale }
    }

    power *= 10
  }
}

pub fn Scale.on_paper(self, meters: F64) -> F64 { meters * 1000.0 / F64(@denominator) }

pub fn Scale.is_largest(self) -> Bool { @denominator == round_denominators[0] }

// Returns the step that a sheet may be shrunk by, for both its scales to stay whole numbers.
pub fn shrinking_step(along: Scale, up: Scale) -> Step {
  if along.denominator % 10 == 0 and up.denominator % 10 == 0 { 10 } else { 4 }
}

// What a ruler finds once the sheet has been shrunk. It's never rounded.
pub fn Scale.ratio(self, reduction: Reduction = 100) -> Text {
  proved require @denominator * reduction % 100 == 0

  "1:{@denominator * reduction / 100}"
}

// Returns the least of 1, 2, 5, 10, 20 … meters that takes `at_least` millimeters.
pub fn Scale.round_step(self, at_least: F64) -> Int {
  var power = 1
  loop {
    for digit in [1, 2, 5] {
      if @on_paper(F64(digit * power)) >= at_least { return digit * power }
    }

    power *= 10
  }
}

// One direction of the drawing, which shows from `low` to `high` meters.
pub data Axis { low: F64, high: F64, scale: Scale }

// Fits a range in `room` millimeters, which include the blank ones `before` and `after` it.
pub fn Axis.fitting(low: F64, high: F64, room: F64, before: F64 = 0.0, after: F64 = 0.0) -> Axis {
  scale = Scale.fitting(high - low, room - before - after)
  meter = scale.on_paper(1.0)
  Axis { low: low - before / meter, high: high + after / meter, scale }
}

pub fn Axis.length(self) -> F64 { @scale.on_paper(@high - @low) }

// Adds blank room at the high end, if the axis takes less than `length` millimeters.
pub fn Axis.lengthened_to(self, length: F64) -> Axis {
  if @length() >= length { return self }
  Axis { ..self, high: @low + length / @scale.on_paper(1.0) }
}

// Returns the round numbers of meters to label, at least `apart` millimeters from each other.
pub fn Axis.ticks(self, apart: F64) -> List<Int> {
  step = @scale.round_step(apart)
  var tick = step * ((@low / F64(step)).ceil().to_int() else panic("an axis is finite"))
  var ticks = List<Int>()
  while F64(tick) <= @high {
    ticks.push(tick)
    tick += step
  }

  ticks
}

// The drawing's frame, whose top left corner is at `left` and `top` on the sheet.
pub data View { left: F64, top: F64, along: Axis, up: Axis }

pub fn View.right(self) -> F64 { @left + @along.length() }
pub fn View.bottom(self) -> F64 { @top + @up.length() }

pub fn View.x(self, station: F64) -> F64 { @left + @along.scale.on_paper(station - @along.low) }
pub fn View.y(self, elevation: F64) -> F64 { @top + @up.scale.on_paper(@up.high - elevation) }

pub fn View.place(self, station: F64, elevation: F64) -> (F64, F64) { (@x(station), @y(elevation)) }
