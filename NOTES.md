# Notes

## Open questions about the spec
None.

## Rules that must always hold
1. The pole that I'm told to set keeps every wire as high as I asked, everywhere along the line, on
   the hot day and on the cold one.
2. No shorter pole in stock would have done, and I'm told that none will do only if that's so.
3. A clearance or a gap on the sheet is rounded down to whole centimeters. It's never more than
   there is.
4. The spot that's marked for a wire in each span is its tightest, even between the points that I
   measured, and the gap that's marked is its least.
5. Every pole that a cold wire would pull upward is marked for that wire, and no other.
6. Every sheet prints both of its scales, and a ruler laid on the drawing agrees with them, even if
   it was shrunk to fit my paper.
7. A mistake in my job file is refused and pointed out. Nothing is guessed or skipped.
8. I'm warned about a wire's units whenever one of its tensions is more than the weight of 5,000 m
   of it, and never otherwise.
9. Every crossing that the poles were judged by is listed in the plain report, and no other.
10. The pole that I'm told to set keeps every wire its gap from the one above, everywhere, on both
    days.
11. Every rule about the wire holds for each wire.
12. A job without lower wires gets a report and a sheet with no trace of them: no wire's name, no
    gaps and no count of lower wires.
13. With `--paper`, the sheet is exactly that paper's size, and nothing is cut off or left out.
14. Without `--paper`, a report or a sheet has no trace of that option.
15. I'm warned whenever a hot wire would be nearer to a cold one under it than that wire's gap, and
    never otherwise.
16. Saving never replaces anything but an empty file, or an earlier sheet or report.

## Other rules
- Uplift alone is a warning, and rules no pole out.
- Every span counts, even one that doesn't touch the new pole. If such a span is too low, no pole
  passes, and the sheet says that a longer pole wouldn't help.
- Tensions are horizontal, and the same in every span and with every pole.
- Clearance is measured straight down.
- A clearance that's exactly what's required passes.
- A micrometer is taken off a clearance before it's rounded down, to cover floating-point error. At
  a pole the clearance is exact, and nothing is taken off.
- Where requirements overlap, the greatest applies, so a crossing can't ask for less than the
  general clearance. A crossing includes its edges, and one that ends at a pole binds only the span
  that it's under.
- Of two equally long poles that pass, the first in the file is chosen.
- If none passes, the sheet shows the one that holds the top wire highest.
- A span's mark is for its tighter day, or the hot one if both have the same whole centimeters to
  spare. The table gives both days.
- Uplift is the sum of the cold wire's vertical pulls on a pole, rounded up to whole newtons. An end
  pole is judged by its one span, and its warning says so.
- A row of the stock table covers only the spans beside the new pole and the poles at their ends,
  apart from its result, which covers the whole line. Its uplift is written as `223 N at 4473`, and
  several as `84 N at 4472, 35 N at 4474`.
- A hot tension above the cold one is accepted, with a warning.
- The warning about units is given once for a wire, after all its other notes. A job that's refused
  gets no warnings.
- A job is refused if a span would sag by more than about its own length, if the wire doesn't pass
  over a crossing, if two poles share a name, or if it has a control character other than a tab,
  even in a comment. A line ends with LF or CR LF.
- A crossing's name is the rest of its line. It's refused if it has a range such as `40 to 60`,
  since that's probably a second crossing.
- The report's counts are of the job's lines, so they include the replaced pole and any ground beyond
  the end poles. Its crossings are in the file's order, each with its own stations and its own
  clearance, even where a greater one applies. One with no name is "Crossing".
- Lengths have at most 3 decimals, required clearances and gaps 2, and weights and tensions 6.
  Stations are within 1,000 km of zero and elevations within 10 km. Other lengths go up to 1,000 m,
  and weights and tensions up to a million of their unit.
- On the sheet, a pole's or a wire's name in Hebrew, Arabic or another right-to-left script leaves
  the words and numbers around it in their order. That takes an invisible mark on each side of it,
  which other names don't get. The plain report and standard error have no such marks, and a job may
  not. A title or a crossing's name stands alone, so the order of its own words is left to the
  viewer.
- A comment starts at a `#` that begins a line or stands alone, so a pole can be named `#12`.
- A job makes one sheet, which shows the ground between the end poles. At full size, its scales are
  round ones, of 1:100 or smaller.
- "Print at 100%" stands just above the two scales.
- `--out` goes by what a file holds, so one that's there already has to be readable. One that ends
  with the job that was read is refused as "the job file", and any other that reads as a job as "a
  job file". A file of blank lines isn't empty. `/dev/stdout` is judged as the file that it leads
  to, if any, even with `>>`.

### With lower wires
- Wires are ordered by `below`, which has to be above 0, even where `at` lines fix their heights.
  Names are compared exactly, so only `Top` itself is taken.
- A wire's own figure for a crossing may be more or less than the crossing's, but can't ask for less
  than that wire's general clearance. Its line takes no name.
- A gap is measured straight down from the next wire above, with both hot and with both cold. It's
  negative where they cross, and exactly enough passes.
- A gap loses the same micrometer as a clearance, except at a pole and between parallel wires, where
  it's exact. Wires are parallel if tension over weight is exactly the same for both, in whatever
  units, and they're equally far apart at both poles.
- Where a gap is equally least, before it's rounded, the lowest station is shown. Its note and its
  mark are for the tighter day, or the hot one if both have the same whole centimeters.
- The gap from a hot wire down to a cold one is measured and rounded in the same way, and only
  from the next wire above. A wire gets one warning at most, for its least such gap, in the first
  span that has those whole centimeters. It's given even beside a "too close" note.
- A job is refused for a missing or repeated line of a wire, the name Top, two wires with one
  `below`, an unknown pole, stations that match no crossing or more than one, and a wire that's too
  slack or isn't above ground on some pole or stock. So is a wire that isn't under the one before it
  on an old pole. On the new pole, that's just a gap. Where two lines clash, the refusal gives both,
  but for a wire's own figure it gives just that line.
- Uplift and the two warnings about tensions are judged for each wire alone. The wires' pulls on a
  pole aren't added up.
- Notes go wire by wire from the top, each beginning with its name: too low, too close, too near the
  hot wire above, uplift, and then the warnings about tensions. A longer pole is said not to help
  whenever the wires that are too low or too close don't move with the new pole in that span,
  because the span is elsewhere or `at` lines fix them there.
- The stock table has a row for each pole and wire. "Spare, gap" is the least beside the new pole,
  on either day. For a pole that fails, a row's result is the first that's true of that wire: "too
  low", "too close", "too low elsewhere", "too close elsewhere" or "clear".
- The report's last lines give each wire's weight and tensions, count lower wires and `at` lines,
  and list a crossing's own figures from the top down.
- The sheet has a side view for each wire, from the top down and all to the same scales, with only
  that wire's marks. Top's also shows all the other wires in gray, and a lower wire's shows the one
  above it.

### With `--paper`
- What has to fit is the whole sheet that's made without `--paper`, with its margins. That's at
  least 420 by 297 mm, so A4 always shrinks it. Exactly half size is allowed.
- A shrunk sheet prints the scales that it has on that paper. So that they're exact and easy to use,
  it's shrunk by the least of 1.1, 1.2 … 2 that fits, and 1:1000 becomes 1:1100, 1:1200 and so on.
  If either scale is 1:125, the steps are 1.04, 1.08 … 2, which keep it a whole number.
- The page is turned by the largest size that would fit each way, before those steps. A sheet is
  never enlarged, so one that fits both ways is a tie.
- A sheet that's too large gets just that message on standard error, without the findings, like any
  other output that can't be written. A mistake in the job or the options comes first.
