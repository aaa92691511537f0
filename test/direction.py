#!/usr/bin/env python3
"""Renders sheets in Chromium, and checks that no name changes the order of the words around it."""
import re
import sys
import unicodedata

import browser
import program

# Each text's visible characters, and the place where each is drawn.
MEASURE = r"""[...document.querySelectorAll("text")].map(text =>
  [...text.textContent.matchAll(/[^\s\p{Default_Ignorable_Code_Point}]/gu)].map(found => {
    const box = text.getExtentOfChar(found.index)
    return [found[0], box.x + box.width / 2]
  }))"""


def sheet_for(names, clearance, wires=()):
    """The second pole is replaced. It and every other one after it stand low, and are pulled up."""
    lines = ["weight 0.43 kg/m", "hot 1.3 kN", "cold 9 kN", f"clearance {clearance}",
             "attach 0.3 below top", "stock 11 buried 1.7", "stock 22 buried 2"]
    for index, name in enumerate(names):
        lines.append(f"replace {name} at 70" if index == 1 else f"pole {name} at {70 * index} wire 9")
        lines.append(f"ground {70 * index} {98 if index % 2 else 100}")
    for index, name in enumerate(wires):
        facts = [f"below {index + 1}", f"gap {clearance - 4.5}", f"clearance {clearance - 3}",
                 "weight 0.43 kg/m", "hot 1.3 kN", "cold 9 kN"]
        lines += [f"wire {name} {fact}" for fact in facts]
    return program.run("\n".join(lines)).stdout


def check_order(names, sheets):
    """Each name is drawn in one piece, and the pieces of every text run from left to right."""
    names = [name.replace("\u200c", "") for name in names]  # It's invisible, so it isn't measured.
    piece = re.compile("|".join(map(re.escape, sorted(names, key=len, reverse=True))) + "|.")
    seen = set()
    for drawn in browser.evaluate(sheets, MEASURE):
        text = "".join(char for char, _ in drawn)
        reached = float("-inf")
        for found in piece.finditer(text):
            places = [x for _, x in drawn[found.start():found.end()]]
            assert min(places) >= reached, f"{found[0]!a} is out of place in {text!a}"
            reached = max(places)
            seen.add(found[0])
    assert seen >= set(names)


browser.skip_if_missing()

names = ["P2", "עמוד", "P4"]
check_order(names, [sheet_for(names, clearance=5)])

# Each kind of name stands before, at and after the gap, both when a pole is chosen and when none is.
names = ["עמוד", "عمود", "עמוד12", "12א", "P-ג", "(ד)", "ה.", "עַמּוּד", "عمود٧", "٤٢", "تیر\u200cبرق", "4473"]
turns = [(names[start:] + names[:start])[:5] for start in range(len(names))]
check_order(names, [sheet_for(turn, clearance) for turn in turns for clearance in (5, 30)])

# Each is also a wire's name, above and under another, and beside the poles' names.
check_order(names, [sheet_for(turn[:3], clearance, turn[3:]) for turn in turns for clearance in (5, 30)])

# A letter or a digit from each run of 16 characters that has any that are written right to left.
samples = {code // 16: chr(code) for code in range(sys.maxunicode)
           if unicodedata.bidirectional(chr(code)) in ("R", "AL", "AN") and chr(code).isalnum()}
names = list(samples.values())
check_order(names, [sheet_for(["P2", name, "P4"], clearance=5) for name in names])
