# Notes

## Open questions about the spec
- **Does uplift rule a pole out?** The spec chooses the pole that keeps the wires clear, and only
  asks for uplift to be marked. So a pole passes on clearance alone, and uplift is a warning. The
  stock table gives the uplift with every length, so a crew can pick another.
- **Do spans that don't touch the new pole count?** Here they do, as that's the safer reading. If
  one is too low, no pole passes, and the sheet says that a longer pole wouldn't help.
- **Which tension is meant?** It's taken as the horizontal tension, the same in every span and with
  every pole. The wire weighs the same on both days, so there's no ice or wind.

## Rules that must always hold
1. The pole that I'm told to set keeps the wire as high as I asked, everywhere along the line, on
   the hot day and on the cold one.
2. No shorter pole in stock would have done, and I'm told that none will do only if that's so.
3. A clearance on the sheet is rounded down to whole centimeters. It's never more than there is.
4. The spot that's marked in each span is its tightest, even between the points that I measured.
5. Every pole that the cold wire would pull upward is marked, and no other.
6. Every sheet prints both of its scales, and a ruler laid on the drawing agrees with them.
7. A mistake in my job file is refused and pointed out. Nothing is guessed or skipped.
