#!/usr/bin/env python3
"""Prints sheets to PDF by Chromium with its defaults, and measures what comes out."""
import math
import os
import pathlib
import random
import re
import xml.etree.ElementTree as ET
import zlib

import browser
import program

MM_PER_POINT = 25.4 / 72


def check_print(job, *options):
    done = program.run(job, *options)
    sheet = ET.fromstring(done.stdout)
    size = [float(sheet.get(side).removesuffix("mm")) for side in ("width", "height")]

    browser.load("sheet.svg", done.stdout, "--print-to-pdf=sheet.pdf")
    pdf = pathlib.Path("sheet.pdf").read_bytes()
    os.remove("sheet.pdf")
    pages = [[MM_PER_POINT * float(side) for side in box]
             for box in re.findall(rb"/MediaBox \[0 0 (\S+) (\S+)\]", pdf)]
    assert len(pages) == 1, (size, pages)

    # The first thing that's filled is the sheet's white background, at the scales set before it.
    drawing = zlib.decompress(re.search(rb"stream\n(.*?)\nendstream", pdf, re.S)[1])
    background = re.search(rb"0 0 (\S+) (\S+) re\nf\n", drawing)
    scales = re.findall(rb"(\S+) 0 0 (\S+) \S+ \S+ cm\n", drawing[:background.start()])
    drawn = [MM_PER_POINT * float(background[1 + axis]) * math.prod(abs(float(scale[axis])) for scale in scales)
             for axis in (0, 1)]

    # Chromium rounds lengths to whole points or pixels.
    for wanted, page, measured in zip(size, pages[0], drawn):
        assert abs(page - wanted) < MM_PER_POINT and abs(measured - wanted) < MM_PER_POINT, (size, pages, drawn)


browser.skip_if_missing()
mill_road = program.example("mill-road")
mill_road_phone = program.example("mill-road-phone")

for job in (mill_road, mill_road_phone):
    check_print(job)
    for paper in ("A4", "A3", "A2", "A1"):
        check_print(job, "--paper", paper)

# Without a paper, a sheet can be any size, and a page that's rounded the wrong way would spill over.
rng = random.Random(1)
for _ in range(6):
    title = "W" * rng.randint(60, 600)
    check_print(mill_road_phone.replace("Mill Road crossing", title) + "stock 9 buried 2\n" * rng.randint(0, 200))
