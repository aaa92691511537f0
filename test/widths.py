#!/usr/bin/env python3
"""Renders sheets in Chromium, and checks that wide words aren't cut off or run into each other."""
import json
import unicodedata

import browser
import program

# README.md's limit, as a share of the font's size.
WIDEST = 1.1

# Each sheet's width, and each of its texts with its baseline and its two ends.
MEASURE = """[...document.querySelectorAll("svg")].map(sheet => [sheet.viewBox.baseVal.width,
  [...sheet.querySelectorAll("text")].map(text => {
    const box = text.getBBox()
    return [text.textContent, text.y.baseVal[0].value, box.x, box.x + box.width]
  })])"""

EXAMPLE = program.example("mill-road-phone")


def sheet_for(name, words):
    return program.run(EXAMPLE.replace(name, words), exit_codes=[0]).stdout


def widest_samples():
    """Of each run of 256 characters, the letter or dash that's widest in a title, within the limit."""
    chars = [char for char in map(chr, range(0x80, 0x2100))
             if char.isalpha() or unicodedata.category(char) == "Pd"]
    widths = browser.evaluate([sheet_for("P1", "P1")], """(chars => {
      const pen = document.createElement("canvas").getContext("2d")
      pen.font = "bold 1000px " + getComputedStyle(document.querySelector("text")).fontFamily
      return chars.map(char => pen.measureText(char).width / 1000)
    })""" + f"({json.dumps(chars)})")
    by_width = sorted(zip(widths, chars, strict=True))
    return {ord(char) // 256: char for width, char in by_width if width <= WIDEST}.values()


browser.skip_if_missing()

# The title, the first, the new and the last pole, a lower wire, and a crossing.
names = ["Mill Road crossing", "P1", "P3", "P5", "Phone", "Farm track"]
cases = [(name, char) for char in "ЩЉ—W" for name in names]
cases += [(names[0], char) for char in widest_samples()]
sheets = [sheet_for(name, char * 120) for name, char in cases]
for case, (width, texts) in zip(cases, browser.evaluate(sheets, MEASURE), strict=True):
    assert any(case[1] * 120 in words for words, *_ in texts), case
    reached = {}
    for words, baseline, left, right in sorted(texts, key=lambda text: text[2]):
        assert reached.get(baseline, 0) <= left and right <= width, (case, words)
        reached[baseline] = right
