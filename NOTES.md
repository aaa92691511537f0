# Notes

## Open questions about the spec
None.

## Rules that must always hold
1. The pole that I'm told to set keeps the wire as high as I asked, everywhere along the line, on
   the hot day and on the cold one.
2. No shorter pole in stock would have done, and I'm told that none will do only if that's so.
3. A clearance on the sheet is rounded down to whole centimeters. It's never more than there is.
4. The spot that's marked in each span is its tightest, even between the points that I measured.
5. Every pole that the cold wire would pull upward is marked, and no other.
6. Every sheet prints both of its scales, and a ruler laid on the drawing agrees with them.
7. A mistake in my job file is refused and pointed out. Nothing is guessed or skipped.
8. I'm warned about units whenever a tension is more than the weight of 5,000 m of the wire, and
   never otherwise.
9. Every crossing that the poles were judged by is listed in the plain report, and no other.

## Other rules
- Uplift alone is a warning, and rules no pole out.
- Every span counts, even one that doesn't touch the new pole. If such a span is too low, no pole
  passes, and the sheet says that a longer pole wouldn't help.
- Tensions are horizontal, and the same in every span and with every pole.
- Clearance is measured straight down.
- A clearance that's exactly what's required passes.
- A micrometer is taken off a clearance before it's rounded down, to cover floating-point error. At
  a pole the clearance is exact, and nothing is taken off.
- Where requirements overlap, the greatest applies, so a crossing can't ask for less than the
  general clearance. A crossing includes its edges, and one that ends at a pole binds only the span
  that it's under.
- Of two equally long poles that pass, the first in the file is chosen.
- If none passes, the sheet shows the one that holds the wire highest.
- A span's mark is for its tighter day, or the hot one if both have the same whole centimeters to
  spare. The table gives both days.
- Uplift is the sum of the cold wire's vertical pulls on a pole, rounded up to whole newtons. An end
  pole is judged by its one span, and its warning says so.
- A row of the stock table covers only the spans beside the new pole and the poles at their ends,
  apart from its result, which covers the whole line. Its uplift is written as `223 N at 4473`, and
  several as `84 N at 4472, 35 N at 4474`.
- A hot tension above the cold one is accepted, with a warning.
- The warning about units is given once, after all the others. A job that's refused gets no warnings.
- A job is refused if a span would sag by more than about its own length, if the wire doesn't pass
  over a crossing, if two poles share a name, or if it has a control character other than a tab,
  even in a comment. A line ends with LF or CR LF.
- A crossing's name is the rest of its line. It's refused if it has a range such as `40 to 60`,
  since that's probably a second crossing.
- The report's counts are of the job's lines, so they include the replaced pole and any ground beyond
  the end poles. Its crossings are in the file's order, each with its own stations and its own
  clearance, even where a greater one applies. One with no name is "Crossing".
- Lengths have at most 3 decimals, required clearances 2, and weights and tensions 6. Stations are
  within 1,000 km of zero and elevations within 10 km. Other lengths go up to 1,000 m, and weights
  and tensions up to a million of their unit.
- On the sheet, a pole's name in Hebrew, Arabic or another right-to-left script leaves the words and
  numbers around it in their order. That takes an invisible mark on each side of it, which other
  names don't get. The plain report and standard error have no such marks, and a job may not.
  A title or a crossing's name stands alone, so the order of its own words is left to the viewer.
- A comment starts at a `#` that begins a line or stands alone, so a pole can be named `#12`.
- A job makes one sheet, which shows the ground between the end poles. Its scales are round ones, of
  1:100 or smaller.
- `--out` may not name a file that reads as a job, or that ends with the one that was read. So a
  file that's there already has to be readable. Any other file is replaced, even one that holds just
  a part of the job.
