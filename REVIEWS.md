# Reviews
Gaps 1, 2, 3, 6 and 8 below have since been closed. The others stand.

## 2027-01-07, at 50bdd36
No new bug was found. One known gap, the last below, breaks the letter of a rule.

### What was tried
- 3,000 random lines of up to three wires, against a model that shares nothing with the program: the
  pole, the exit code, what each span and gap has to spare, and the uplift. They had steep ground,
  very short spans, fixed heights, and crossings that overlap or end at poles. Three differed by a
  centimeter, each within a micrometer of a whole one, and the program had rounded as NOTES.md says.
- The same lines on all four papers: the page's size and way up, the shrinking, the printed scales,
  and the refusal with its advice. A refused sheet left an existing file alone, and made no new one.
- About 110 sheets on paper in Chromium, with long names, measured for anything cut off or any text
  over another. Only the two titles that README.md warns of ran off.
- 6,000 jobs at the ends of the allowed ranges. About 880 were accepted, and none panicked.
- Odd numbers, markup and invisible characters in names, CR LF, a job given twice or cut short, a
  sheet piped back in, mistakes in the options, saving through links, and a full disk.
- Large jobs, with four wires. 100 spans, 6,000 ground points, 100 crossings and 10 stock took 0.2 s.
  1,000 spans, 100,000 points and 50 stock took 9 s, or 76 s with 1,000 crossings. That's 60 km of
  line for one pole, so it isn't counted as a bug.

### Known gaps, for the owner to decide
README.md or NOTES.md names each of these. The ones that could do most harm come first.

1. **A hot wire over a cold one isn't checked.** A loaded power wire can run hot while the telephone
   cable under it is cold. examples/mill-road-phone.txt passes with a least gap of 1.06 m, where 0.60
   is asked. With Top hot and Phone cold, there's 0.14 m at station 181. The sheet doesn't say that
   this case is left out. Should it be checked, or should the sheet say so?
2. **A wire's own figure replaces that of every crossing with the same stations.** Add
   `clearance 7 from 168 to 184 Railway` to that example. Phone's 5.5, written for Mill Road, now
   covers the railway too, and the 12 m pole is chosen with Phone 5.96 m over it. There's no warning,
   though the plain report's last lines show it. Should such a job be refused?
3. **`--out` replaces a job that has a mistake in it, or a part of a job.** With one unit left out of
   draft.txt, `sag job.txt -o draft.txt` replaces it with the sheet, and exits with 0. So does
   `cat head.txt survey.txt | sag - -o survey.txt`, which loses the ground points. Should it replace
   only an earlier sheet or report?
4. **Two slips still give too short a pole without a warning.** The owner has accepted both before.
   Each gives 9 m for examples/mill-road.txt, which needs 11 m. One is `weight 0.43 N/m` with
   `cold 2.1 kN`. The other is Mill Road's line run into the title, or written after the other
   crossing's name as `Farm track, 6.5 from 168-184`.
5. **The wires' uplift on one pole isn't added up.** With only the 9 m pole in stock, the phone
   example gives 215 N and 66 N at P3, and nowhere the total of about 280 N.
6. **A title of very wide characters is cut off,** though rule 13 and the ticket say that nothing is.
   With 90 of `Щ` or `—` and `--paper A4`, about the last sixth of it is off the page, without a
   warning. Ordinary titles of that length in English and Russian capitals fit.

## 2027-01-07, at ffff733
No new bug was found. This review looked where the one above didn't, and its six gaps still stand.

### What was tried
- 2,000 random jobs of up to five wires, with round figures so that ties and exact passes are common.
  The release build, the build from before `--paper`, and for one wire the build from before lower
  wires, all gave the same bytes as today's. The release build passes the owner's 24 cases.
- The 1,702 of those that were accepted, written another way: mirrored and moved to station 998,000,
  raised by 9 km, in other units, with the lines shuffled, with extra ground points on the straights,
  and with every crossing twice. No pole, margin or uplift changed. In two, a span was equally tight
  at both its poles, and the other pole was shown.
- Their stations and notes, against a separate model. Each printed station is where its figure is
  found. Each low span and small gap has its note and the right advice, in the report, on the sheet
  and on standard error.
- 737 slips in the phone example: a word dropped, doubled, swapped or run into the next, and two
  lines joined. Those that got through changed only the title, a name or a comment, or were a ground
  point that was lost in a comment or still in order with its two numbers swapped.
- Control, format and space characters in a title and a name. Each was refused or gave valid XML.
- Saving to a pipe, a hard link, a folder and a name of 255 bytes, with closed standard streams, with
  a write that fails halfway, and with 80 runs at once on one file. No partial sheet was left.
- 300,000 ground points, 2,000 stock, 2,000 crossings or 200 wires on four spans. None took 2 s.
- `--out` reads the whole of the file that it would replace. A 200 MB table took 0.3 s and 400 MB, but
  with 6 GB of zeros the program was killed at 24 GB. Nobody would save a sheet over such a file, so
  it isn't counted as a bug.

### More known gaps, for the owner to decide
README.md or NOTES.md names each of these too. The ones that could do most harm come first.

7. **A lost `at` line can pass a wire that's too low.** In the phone example, change the last line to
   `wire Phone at 5.6 on P2`, and no pole passes. Run that line into a comment, and 12 m is chosen.
   The only sign is "fixed heights 0", since fixed heights are counted and not listed. This is the
   slip of gap 4, on a newer kind of line. Should the report list them, as it does crossings?
8. **The sheet doesn't say that its scales hold only at 100%.** Printed to PDF by Chromium with its
   default settings, the A4 sheet of examples/mill-road.txt comes out on upright Letter at 66%, and
   still says 1:1500 and 1:225. The scale bars stay true. Should the sheet say "Print at 100%"?
9. **The sheet doesn't say that clearance is measured straight down.** The owner has accepted the
   rule. Take the example's wire, `clearance 5.2`, `attach 0.3 below top`, `pole A at 0 wire 6.3`,
   `replace B at 40`, `stock 8 buried 1.4`, `ground 0 100` and `ground 40 140`. It passes with 5.38 m,
   and the wire is 3.8 m from the bank. Should the sheet warn of steep ground?
10. **Uplift of any size rules no pole out.** The owner has accepted this too. With `cold 8 kN`,
    examples/mill-road.txt gets the 11 m pole and a warning of 491 N, though 14 m has no uplift.
