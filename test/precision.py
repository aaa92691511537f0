#!/usr/bin/env python3
"""Compares the built program's clearances with 80-digit arithmetic, out to the ends of the ranges
that a job may use, where floating point is at its worst."""
import os
import random
import subprocess
from decimal import Decimal as D, getcontext

getcontext().prec = 80
rng = random.Random(1)


def cosh(x):
    return (x.exp() + (-x).exp()) / 2


def sinh(x):
    return (x.exp() - (-x).exp()) / 2


def asinh(x):
    return (abs(x) + (x * x + 1).sqrt()).ln().copy_sign(x)


def least_clearance(points, heights, a):
    (x0, y0), (x1, y1) = points[0], points[-1]
    start, end = y0 + heights[0], y1 + heights[1]
    vertex = (x0 + x1) / 2 - a * asinh((end - start) / (2 * a * sinh((x1 - x0) / (2 * a))))
    base = start - a * cosh((x0 - vertex) / a)
    gaps = []
    for (xa, ya), (xb, yb) in zip(points, points[1:]):
        slope = (yb - ya) / (xb - xa)
        x = min(max(vertex + a * asinh(slope), xa), xb)
        gaps.append(base + a * cosh((x - vertex) / a) - ya - slope * (x - xa))
    return round(min(gaps), 40)


def any_size(low, high):
    """A whole number, with each count of digits equally likely."""
    return round(low * (high / low) ** rng.random())


def check_one():
    run = any_size(2, 2_000_000_000)
    first = rng.choice([-10**9, 10**9 - run, -run // 2])
    relief = any_size(1, 10**7)
    base = rng.choice([-1, 0, 1]) * (10**7 - relief)
    stations = sorted({0, run, *(rng.randrange(run) for _ in range(rng.randrange(3)))})
    points = [(D(first + s) / 1000, D(base + rng.randint(-relief, relief)) / 1000) for s in stations]
    heights = [D(any_size(1, 10**6)) / 1000 for _ in range(2)]
    weight = D(any_size(1, 10**9)) / 10**6
    slackest = int(weight * run * 200) + 2  # In micronewtons.
    tensions = [D(t) / 10**6 for t in (slackest, any_size(slackest, 10**15))]
    tensions = [(t / 1000).quantize(D("1e-6"), "ROUND_UP") for t in tensions]

    job = "\n".join([
        f"weight {weight:f} N/m", f"hot {tensions[0]:f} kN", f"cold {tensions[1]:f} kN",
        "clearance 0", "attach 0 below top", f"stock {heights[1]:f} buried 0",
        f"pole A at {points[0][0]:f} wire {heights[0]:f}", f"replace B at {points[-1][0]:f}",
        *(f"ground {x:f} {y:f}" for x, y in points),
    ])
    report = subprocess.run([os.environ["PROGRAM"], "-", "--text"], input=job, capture_output=True, text=True)
    rows = [line.split() for line in report.stdout.splitlines()]
    printed = [D(row[5]) for row in rows if row[:4] in (["A", "to", "B", "hot"], ["A", "to", "B", "cold"])]
    assert len(printed) == 2, (job, report.stderr)
    assert report.returncode == (0 if min(printed) >= 0 else 1), job
    for clearance, tension in zip(printed, tensions):
        exact = least_clearance(points, heights, tension * 1000 / weight)
        assert clearance <= exact < clearance + D("0.010002"), (job, clearance, exact)

    sheet = subprocess.run([os.environ["PROGRAM"], "-"], input=job, capture_output=True, text=True)
    assert sheet.returncode == report.returncode, (job, sheet.stderr)
    assert "Horizontal scale 1:" in sheet.stdout and "Vertical scale 1:" in sheet.stdout, job
    assert "NaN" not in sheet.stdout, job


for _ in range(500):
    check_one()
