#!/usr/bin/env python3
"""Compares the built program's clearances and gaps with 80-digit arithmetic, out to the ends of the
ranges that a job may use, where floating point is at its worst."""
import random
import re
from decimal import Decimal as D, getcontext

import program

getcontext().prec = 80
rng = random.Random(1)


def cosh(x):
    return (x.exp() + (-x).exp()) / 2


def sinh(x):
    return (x.exp() - (-x).exp()) / 2


def asinh(x):
    return (abs(x) + (x * x + 1).sqrt()).ln().copy_sign(x)


def hang(points, heights, a):
    """Returns the vertex and the base of base + a * cosh((x - vertex) / a)."""
    (x0, y0), (x1, y1) = points[0], points[-1]
    start, end = y0 + heights[0], y1 + heights[1]
    vertex = (x0 + x1) / 2 - a * asinh((end - start) / (2 * a * sinh((x1 - x0) / (2 * a))))
    return vertex, start - a * cosh((x0 - vertex) / a)


def least_clearance(points, heights, a):
    vertex, base = hang(points, heights, a)
    gaps = []
    for (xa, ya), (xb, yb) in zip(points, points[1:]):
        slope = (yb - ya) / (xb - xa)
        x = min(max(vertex + a * asinh(slope), xa), xb)
        gaps.append(base + a * cosh((x - vertex) / a) - ya - slope * (x - xa))
    return round(min(gaps), 40)


def least_gap(points, upper_heights, upper_a, lower_heights, lower_a):
    """Searches for it, knowing only that the gap turns at most once."""
    upper, lower = hang(points, upper_heights, upper_a), hang(points, lower_heights, lower_a)

    def gap(x):
        return (upper[1] + upper_a * cosh((x - upper[0]) / upper_a)
                - lower[1] - lower_a * cosh((x - lower[0]) / lower_a))

    low, high = points[0][0], points[-1][0]
    at_poles = min(gap(low), gap(high))
    for _ in range(70):
        third = (high - low) / 3
        low, high = (low, high - third) if gap(low + third) < gap(high - third) else (low + third, high)
    return round(min(at_poles, gap(low)), 40)


def any_size(low, high):
    """A whole number, with each count of digits equally likely."""
    return round(low * (high / low) ** rng.random())


def any_span():
    run = any_size(2, 2_000_000_000)
    first = rng.choice([-10**9, 10**9 - run, -run // 2])
    relief = any_size(1, 10**7)
    base = rng.choice([-1, 0, 1]) * (10**7 - relief)
    stations = sorted({0, run, *(rng.randrange(run) for _ in range(rng.randrange(3)))})
    points = [(D(first + s) / 1000, D(base + rng.randint(-relief, relief)) / 1000) for s in stations]
    return run, points


def check_one():
    run, points = any_span()
    heights = [D(any_size(1, 10**6)) / 1000 for _ in range(2)]
    weight = D(any_size(1, 10**9)) / 10**6
    slackest = int(weight * run * 200) + 2  # In micronewtons.
    tensions = [D(t) / 10**6 for t in (slackest, any_size(slackest, 10**15))]
    tensions = [(t / 1000).quantize(D("1e-6"), "ROUND_UP") for t in tensions]

    job = "\n".join([
        f"weight {weight:f} N/m", f"hot {tensions[0]:f} kN", f"cold {tensions[1]:f} kN",
        "clearance 0", "attach 0 below top", f"stock {heights[1]:f} buried 0",
        f"pole A at {points[0][0]:f} wire {heights[0]:f}", f"replace B at {points[-1][0]:f}",
        *(f"ground {x:f} {y:f}" for x, y in points),
    ])
    report = program.run(job, "--text")
    rows = [line.split() for line in report.stdout.splitlines()]
    printed = [D(row[5]) for row in rows if row[:4] in (["A", "to", "B", "hot"], ["A", "to", "B", "cold"])]
    assert len(printed) == 2, (job, report.stderr)
    assert report.returncode == (0 if min(printed) >= 0 else 1), job
    for clearance, tension in zip(printed, tensions):
        exact = least_clearance(points, heights, tension * 1000 / weight)
        assert clearance <= exact < clearance + D("0.010002"), (job, clearance, exact)

    sheet = program.run(job, exit_codes=[report.returncode])
    assert "Horizontal scale 1:" in sheet.stdout and "Vertical scale 1:" in sheet.stdout, job
    assert "NaN" not in sheet.stdout, job


def check_gap():
    run, points = any_span()
    below = any_size(1, 10**5)
    tops = [below + any_size(1, 9 * 10**5) for _ in range(2)]
    on_new_pole = rng.choice([tops[1] - below, any_size(1, 10**6)])
    upper, lower = [D(h) / 1000 for h in tops], [D(tops[0] - below) / 1000, D(on_new_pole) / 1000]

    # In millionths of a kN. The lower wire is twice as heavy, and often parallel or very nearly so.
    weight = D(any_size(1, 10**8)) / 10**6
    slackest = int(weight * run / 5) + 2
    pulls = [any_size(slackest, 4 * 10**11) for _ in range(2)]
    lower_pulls = [rng.choice([2 * p - 1, 2 * p, 2 * p + 1, 2 * any_size(slackest, 4 * 10**11)]) for p in pulls]
    pulls, lower_pulls = [[D(p) / 10**6 for p in each] for each in (pulls, lower_pulls)]

    job = "\n".join([
        f"weight {weight:f} N/m", f"hot {pulls[0]:f} kN", f"cold {pulls[1]:f} kN",
        "clearance 0", "attach 0 below top", f"stock {upper[1]:f} buried 0",
        f"pole A at {points[0][0]:f} wire {upper[0]:f}", f"replace B at {points[-1][0]:f}",
        *(f"ground {x:f} {y:f}" for x, y in points),
        f"wire L below {D(below) / 1000:f}", f"wire L at {lower[1]:f} on B", "wire L gap 0", "wire L clearance 0",
        f"wire L weight {2 * weight:f} N/m", f"wire L hot {lower_pulls[0]:f} kN", f"wire L cold {lower_pulls[1]:f} kN",
    ])
    report = program.run(job, "--text")
    rows = report.stdout.split("Least gap")[1].splitlines()[2:4]
    for row, pull, lower_pull in zip(rows, pulls, lower_pulls, strict=True):
        printed = D(row.split()[6])
        exact = least_gap(points, upper, pull * 1000 / weight, lower, lower_pull * 500 / weight)
        is_at_pole = exact == min(upper[0] - lower[0], upper[1] - lower[1])
        assert printed <= exact < printed + D("0.01" if is_at_pole else "0.010002"), (job, printed, exact)
        assert printed >= 0 or report.returncode == 1, job

    # The gap that's asked for is 0, so a warning is due just if the hot wire dips under the cold one.
    exact = least_gap(points, upper, pulls[0] * 1000 / weight, lower, lower_pulls[1] * 500 / weight)
    is_at_pole = exact == min(upper[0] - lower[0], upper[1] - lower[1])
    if warning := re.search(r"With Top hot and this wire cold, the gap is only (\S+) m", report.stdout):
        printed = D(warning[1])
        assert printed < 0, job
        assert printed <= exact < printed + D("0.01" if is_at_pole else "0.010002"), (job, printed, exact)
    else:
        assert exact >= 0, (job, exact)

    sheet = program.run(job, exit_codes=[report.returncode])
    assert "NaN" not in sheet.stdout, job


for _ in range(500):
    check_one()
for _ in range(300):
    check_gap()
