# Notes

## Open questions about the spec
None.

## Rules that must always hold
1. The pole that I'm told to set keeps every wire as high as I asked, and its gap from the one
   above, everywhere along the line, on the hot day and on the cold one. Every rule below about a
   wire holds for each wire too.
2. No shorter pole in stock would have done, and I'm told that none will do only if that's so.
3. A clearance or a gap is rounded down to whole centimeters, and is never more than there is.
4. The spot that's marked for a wire in each span is its tightest, even between the points that I
   measured, and the gap that's marked is its least.
5. Every pole that a cold wire would pull upward is marked for that wire, and no other.
6. Every sheet prints both of its scales, and a ruler laid on the drawing agrees with them, even if
   it was shrunk to fit my paper.
7. With `--paper`, the sheet is exactly that paper's size, and nothing is cut off or left out.
   README.md gives the limit for very wide titles and names.
8. A mistake in my job file is refused and pointed out. Nothing is guessed or skipped.
9. Every crossing that the poles were judged by is listed in the plain report, and no other.
10. I'm warned about a wire's units whenever one of its tensions is more than the weight of 5,000 m
    of it, and never otherwise.
11. I'm warned whenever a hot wire would be nearer to a cold one under it than that wire's gap, and
    never otherwise.
12. Saving never replaces anything but an empty file, or an earlier sheet or report.

## Other rules
These are the ones that neither SPEC.md nor README.md gives.

### Judging a pole
- Every span counts, even one that doesn't touch the new pole.
- Tensions are the same in every span and with every pole.
- Where requirements overlap, the greatest applies, so neither a crossing nor a wire's own figure
  can ask for less than the wire's general clearance. An own figure may be more or less than its
  crossing's. A crossing includes its edges, and one that ends at a pole binds only the span that
  it's under.
- Exactly enough clearance or gap passes. A gap is negative where the wires cross.
- Any clearance or gap, even from a hot wire to a cold one, loses a micrometer before it's rounded
  down, except at a pole and between parallel wires. Wires are parallel if tension over weight is
  exactly the same for both, in whatever units, and they're equally far apart at both poles.
- Uplift is the sum of a cold wire's vertical pulls on a pole, rounded up to whole newtons. An end
  pole is judged by its one span, and its warning says so.

### Ties
- Of two equally long poles that pass, the first in the file is chosen.
- A span's mark and note, for a clearance or a gap, are for the hot day if both days have the same
  whole centimeters to spare.
- Where a gap is equally least in a span, before it's rounded, the lowest station is shown.
- The warning about a hot wire over a cold one is for the first span that has the least gap in whole
  centimeters.

### The job file
- A line ends with LF or CR LF. A comment starts at a `#` that begins a line or stands alone, so a
  pole can be named `#12`.
- Lengths have at most 3 decimals, required clearances and gaps 2, and weights and tensions 6.
  Stations are within 1,000 km of zero and elevations within 10 km. Other lengths go up to 1,000 m,
  and weights and tensions up to a million of their unit.
- A crossing's name is the rest of its line, or "Crossing" if there's none. It's refused if it has a
  range such as `40 to 60`, since that's probably a second crossing. A wire's own figure takes no
  name.
- A wire's `below` has to be above 0, and orders the wires even where `at` lines fix their heights.
  Names are compared exactly, so only `Top` itself is taken.
- A job is refused if a wire would sag by more than about its span's length, if the line doesn't
  pass over a crossing, if two poles share a name, or if it has a control character other than a
  tab, even in a comment. A job that's refused gets no warnings.
- A lower wire is refused for a missing or repeated line, the name Top, another wire's `below`, an
  unknown pole, or stations that match no crossing. It's also refused if it isn't above ground on
  some pole or stock, or isn't under the wire before it on an old pole. On the new pole, that's just
  a gap. Where two lines clash, the refusal gives both, but for a wire's own figure it gives just
  that line.

### The report
- Notes go wire by wire from the top. Each wire's are in this order: too low, too close, too near
  the hot wire above (even beside a "too close" note), uplift, tensions that look swapped, and
  units. The last two go by that wire's own figures.
- A hot tension above the cold one is accepted, with the warning that they look swapped.
- A longer pole is said not to help whenever the wires that are too low or too close don't move with
  the new pole in that span, because the span is elsewhere or `at` lines fix them there.
- The stock table has a row for each pole and wire. A row covers only the spans beside the new pole
  and the poles at their ends, apart from its result, which covers the whole line. "Spare, gap" is
  the least on either day. Several uplifts are written as `84 N at 4472, 35 N at 4474`.
- For a pole that fails, a row's result is the first that's true of that wire: "too low", "too
  close", "too low elsewhere", "too close elsewhere" or "clear".
- The last lines give each wire's weight and tensions. The counts are of the job's lines, so they
  include the replaced pole and any ground beyond the end poles. The crossings are in the file's
  order, each with its own stations and its own clearance, even where a greater one applies, and
  with the wires' own figures from the top down.

### The sheet
- A job makes one sheet, which shows the ground between the end poles. At full size, its scales are
  round ones, of 1:100 or smaller. "Print at 100%" stands just above them.
- A pole's or a wire's name in Hebrew, Arabic or another right-to-left script leaves the words and
  numbers around it in their order. That takes an invisible mark on each side of it, which other
  names don't get. The plain report and standard error have no such marks, and a job may not. A
  title or a crossing's name stands alone, so the order of its own words is left to the viewer.
- What has to fit a paper is the whole sheet that's made without `--paper`, with its margins. That's
  at least 420 by 297 mm, so A4 always shrinks it. Exactly half size is allowed.
- So that its scales stay exact and easy to use, a sheet is shrunk by the least of 1.1, 1.2 … 2 that
  fits. If either scale is 1:125, the steps are 1.04, 1.08 … 2, which keep it a whole number.
- The page is turned by the largest size that would fit each way, before those steps. A sheet is
  never enlarged, so one that fits both ways is a tie.

### Output
- Output that can't be written, or is too large for the paper, gets just that message on standard
  error, without the findings. A mistake in the job or the options comes first.
- `--out` goes by what a file holds, so one that's there already has to be readable. One that ends
  with the job that was read is refused as "the job file", and any other that reads as a job as "a
  job file". A file of blank lines isn't empty. `/dev/stdout` is judged as the file that it leads
  to, if any, even with `>>`.
