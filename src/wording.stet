// Words numbers and names in the same way for the notes, the tables and the sheet's labels.
import ./direction
import ./ground { Meters }
import ./job { Figure, Job, Wire }
import ./requirements { Clearance }

// On the sheet, each is the class of a text.
pub type Tone = plain | strong | good | bad | warning

pub fn bare_meters(length: Meters) -> Text { length.text().without_trailing_zeros() }

pub fn meters(length: Meters) -> Text { "{bare_meters(length)} m" }

pub fn signed(margin: Clearance) -> Text {
  if margin > 0 { "+{margin}" } else { "{margin}" }
}

// It's rounded up, so that it never looks smaller than it is.
pub fn force(newtons: F64) -> Text { "{newtons.ceil().to_fixed(0)} N" }

pub fn figure(number: Figure) -> Text { number.text().without_trailing_zeros() }

pub fn station(meters: F64) -> Text {
  if meters.abs() < 0.05 { "0.0" } else { meters.to_fixed(1) }  // This avoids -0.0.
}

// A name that stands among other words has to come from here. Plain text leaves its marks out.
pub fn pole_name(job: Job, pole: Size) -> Text { direction.marked(job.poles[pole].name) }

pub fn wire_name(wire: Wire) -> Text { direction.marked(wire.name) }

// What's said about one wire begins with this.
pub fn whose(job: Job, wire: Wire) -> Text {
  if job.has_lower_wires() { "{wire_name(wire)}: " } else { "" }
}

pub fn span_name(job: Job, span: Size) -> Text {
  "{pole_name(job, span)} to {pole_name(job, span + 1)}"
}
