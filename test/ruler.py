#!/usr/bin/env python3
"""Lays a ruler on the built program's sheets, and reads it by the scales that they print."""
import math
import xml.etree.ElementTree as ET

import program


def ground_at(station):
    return 50 + abs(station % 400 - 200) / 20


def check_sheet(span_count, span, ground_every, stock_count, required, exit_code, lower_count=0,
                paper=None, page=None):
    stations = [index * span for index in range(span_count + 1)]
    lines = ["weight 5 N/m", "hot 2000 N", "cold 8000 N", f"clearance {required}", "attach 0 below top"]
    lines += [f"stock {11 + index / 10:.1f} buried 2" for index in range(stock_count)]
    lines += [f"replace P1 at {s}" if s == span else f"pole P{s // span} at {s} wire 9" for s in stations]
    lines += [f"ground {s} {ground_at(s):.3f}" for s in range(0, stations[-1] + 1, ground_every)]
    lines += [f"clearance 5.5 from {s + 20} to {s + 30} Road" for s in stations[:-1:10]]
    for level in range(1, lower_count + 1):
        facts = [f"below {level / 4}", "gap 0.25", "weight 5 N/m", "hot 2 kN", "cold 8 kN", "clearance 4"]
        facts += [f"clearance 4.5 from {s + 20} to {s + 30}" for s in stations[:-1:10]]
        lines += [f"wire W{level} {fact}" for fact in facts]
    options = ["--paper", paper] if paper else []
    done = program.run("\n".join(lines), *options, "-o", "sheet.svg", exit_codes=[exit_code])
    if exit_code == 3:
        assert f"too large for {paper}" in done.stderr
        return

    sheet = ET.parse("sheet.svg").getroot()
    width, height = sheet.get("viewBox").split()[2:]
    size = [f"{side}.00" for side in page] if paper else [width, height]
    assert [sheet.get("width"), sheet.get("height")] == [side + "mm" for side in size]

    # The millimeters of paper that a unit of the drawing takes.
    unit = float(size[0]) / float(width)
    assert math.isclose(unit, float(size[1]) / float(height))
    texts = list(sheet.iterfind(".//{*}text"))
    for text in texts:
        assert 0 < float(text.get("x")) < float(width) and 0 < float(text.get("y")) < float(height)

    def meters_per_mm(name):
        [ratio] = [text.text for text in texts if text.text.startswith(f"{name} scale 1:")]
        return int(ratio.split(":")[1]) / 1000

    views = sheet.findall("{*}g")
    assert len(views) == 1 + lower_count

    def drawn(*classes, level=0):
        return [
            [tuple(unit * float(each) for each in pair.split(",")) for pair in shape.get("points").split()]
            for shape in views[level] if shape.get("class") in classes
        ]

    across, up = meters_per_mm("Horizontal"), meters_per_mm("Vertical")
    poles = drawn("pole", "new-pole", "failed-pole")
    left, level = poles[0][0]

    def measures(place, station, elevation):
        """Whether a place is within 0.02 mm of where it should be."""
        return (abs(place[0] - left - station / across) < 0.02
                and abs(level - place[1] - (elevation - ground_at(0)) / up) < 0.02)

    # Each job either chooses its first pole or has only that one, so every wire is fixed at 9 m.
    assert len(poles) == len(stations)
    for (foot, head), station in zip(poles, stations):
        assert measures(foot, station, ground_at(station)) and measures(head, station, ground_at(station) + 9)

    [ground] = drawn("ground")
    for index, place in enumerate(ground):
        assert measures(place, index * ground_every, ground_at(index * ground_every))

    for day, a in (("hot", 400), ("cold", 1600)):
        [wire] = drawn(day)
        per_span = len(wire) // span_count
        for index, (start, end) in enumerate(zip(stations, stations[1:])):
            low, high = sorted((ground_at(start), ground_at(end)))
            sag = math.hypot(high - low, 2 * a * math.sinh(span / (2 * a))) / 2 * math.tanh(span / (4 * a))
            assert measures(wire[index * per_span + per_span // 2], start + span / 2, (low + high) / 2 + 9 - sag)

    # Each lower wire is parallel to the one above, so its gap is least at the start of each span.
    for lower in range(1, lower_count + 1):
        foot = drawn("pole", level=lower)[0][0]
        gaps = drawn("gap", level=lower)
        assert len(gaps) == span_count
        for (_, _, bottom, top, _, _), station in zip(gaps, stations):
            for (x, y), height in ((bottom, 9 - lower / 4), (top, 9.25 - lower / 4)):
                assert measures((x, y - foot[1] + level), station, ground_at(station) + height)

    labels = [float(text.text.split()[0]) for text in views[0].iterfind("{*}text") if text.text.endswith(" m hot")]
    gauges = drawn("gauge", "gauge low")
    assert len(labels) == len(gauges) == span_count
    for clearance, (*_, bottom, top) in zip(labels, gauges):
        assert -0.02 * up < (bottom[1] - top[1]) * up - clearance < 0.01 + 0.02 * up

    # On these slopes, a pole is pulled upward only if it's lower than each of its neighbors.
    lifted = [s for s in stations
              if all(ground_at(s) < ground_at(n) for n in (s - span, s + span) if 0 <= n <= stations[-1])]
    assert [round((arrow[0][0] - left) * across / span) * span for arrow in drawn("uplift")] == lifted


check_sheet(span_count=1, span=40, ground_every=10, stock_count=1, required=5, exit_code=0)
check_sheet(span_count=4, span=100, ground_every=20, stock_count=3, required=5, exit_code=0)
check_sheet(span_count=4, span=100, ground_every=20, stock_count=1, required=8, exit_code=1)

# On paper: at 1:125 before it's shrunk, shrunk on its side, shrunk upright, and with room to spare.
check_sheet(span_count=1, span=40, ground_every=10, stock_count=1, required=5, exit_code=0,
            paper="A4", page=(297, 210))
check_sheet(span_count=30, span=100, ground_every=20, stock_count=1, required=8, exit_code=1,
            paper="A1", page=(841, 594))
check_sheet(span_count=4, span=100, ground_every=20, stock_count=3, required=5, exit_code=0, lower_count=3,
            paper="A2", page=(420, 594))
check_sheet(span_count=4, span=100, ground_every=20, stock_count=3, required=5, exit_code=0,
            paper="A2", page=(594, 420))

# Far more than a crew would enter: 100 km, measured at every meter.
check_sheet(span_count=1000, span=100, ground_every=1, stock_count=50, required=5, exit_code=0)
check_sheet(span_count=1000, span=100, ground_every=1, stock_count=5, required=5, exit_code=0, lower_count=3)
check_sheet(span_count=1000, span=100, ground_every=1, stock_count=1, required=5, exit_code=3, paper="A1")
