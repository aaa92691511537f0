// Draws the key, which has a sample of each line and mark in the side views.
import markup
import ./job { Job }
import ./marks
import ./plan { Trial }
import ./profile
import ./svg { Place }

pub const row_height = 6.0

// From the key's left edge.
const column_starts = [0.0, 45.0, 100.0]

const sample_width = 8.0
const words_indent = 10.0
const text_size = 2.9

// A line's sample has its class.
type Sample = line(Str) | spot | uplift | gap

data Entry { column: Size, row: Size, sample: Sample, words: Str }

fn entry(column: Size, row: Size, take sample: Sample, words: Str) -> Entry {
  Entry { column, row, sample, words }
}

// The last row is only for a sheet with lower wires.
fn row_count(job: Job) -> Size {
  if job.has_lower_wires() { 3 } else { 2 }
}

fn entries(trial: Trial) -> List<Entry> {
  new_pole = if trial.passes() { "New pole, up to the wire" } else { "Pole tried, up to the wire" }
  [
    entry(0, 0, :line("hot"), "Wire on the hot day"),
    entry(0, 1, :line("cold"), "Wire on the cold day"),
    entry(1, 0, :line("required"), "Required clearance"),
    entry(1, 1, :line(profile.new_pole_class(trial)), new_pole),
    entry(2, 0, :spot, "Tightest spot: least to spare in the span"),
    entry(2, 1, :uplift, "Pulled upward by the cold wire"),
    entry(0, 2, :line("other-hot"), "Another wire, hot"),
    entry(1, 2, :line("other-cold"), "Another wire, cold"),
    entry(2, 2, :gap, "Least gap to the wire above"),
  ]
}

// `place` is where the entry starts, on its baseline.
fn Sample.draw(self, place: Place) -> Html {
  (x, y) = place
  middle = x + sample_width / 2.0
  match self {
    :line(class) => svg.line(class, [(x, y - 1.0), (x + sample_width, y - 1.0)])
    :spot => svg.dot("spot", (middle, y - 1.0), 1.2)
    :uplift => marks.uplift_arrow((middle, y + 1.2), 5.0)
    :gap => marks.gap_mark((middle, y + 1.0), (middle, y - 2.6), true)
  }
}

// From the first row's baseline down to the last one's.
pub fn depth(job: Job) -> F64 { row_height * F64(row_count(job) - 1) }

// `start` is on the first row's baseline.
pub fn draw(job: Job, trial: Trial, start: Place) -> List<Html> {
  var shapes = List<Html>()
  for each in entries(trial) {
    if each.row >= row_count(job) { continue }
    (x, y) = (start.0 + column_starts[each.column], start.1 + row_height * F64(each.row))
    shapes.push(each.sample.draw((x, y)))
    shapes.push(svg.text("plain", (x + words_indent, y), text_size, each.words))
  }

  shapes
}
