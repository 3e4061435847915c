#!/usr/bin/env python3
"""Runs the built program on platforms with far too many combinations to try one by one.

Each platform is a row of stages, so its exact distribution can also be found with no flows or
groups: capacities side by side add up, and the least of those in a row wins.
"""
import operator
import os
import subprocess
from collections import defaultdict
from fractions import Fraction
from functools import reduce

lines = []


def item(name, start, end, capacity, keyword="item"):
    states = {capacity: "90", capacity // 2: "7.5", 0: "2.5"}
    listed = ", ".join(f"{rate} at {percent}%" for rate, percent in states.items())
    lines.append(f"{keyword} {name}: {start} -> {end}: {listed}")
    return {rate: Fraction(percent) / 100 for rate, percent in states.items()}


def combine(operation, parts):
    def pair(left, right):
        chances = defaultdict(Fraction)
        for a, chance_a in left.items():
            for b, chance_b in right.items():
                chances[operation(a, b)] += chance_a * chance_b
        return chances

    return reduce(pair, parts)


def in_stages(stages):
    return combine(min, [combine(operator.add, stage) for stage in stages])


def average(chances):
    return sum(rate * chance for rate, chance in chances.items())


def number(text):
    return Fraction(text.replace(",", "").rstrip("%."))


def on_header(well_rates):
    """Each well has a flowline to a header, and every line is only just wide enough."""
    tees = [f"tee {n}" for n in range(len(well_rates))] + ["manifold"]
    for n, rate in enumerate(well_rates):
        lines.append(f"item F{n}: head {n} -> {tees[n]}: {rate + 1}")
        lines.append(f"item T{n}: {tees[n]} -> {tees[n + 1]}: {sum(well_rates[: n + 1]) + 1}")
    return [item(f"W{n}", "reservoir", f"head {n}", rate) for n, rate in enumerate(well_rates)]


def straight(well_rates):
    return [item(f"W{n}", "reservoir", "manifold", rate) for n, rate in enumerate(well_rates)]


def check(well_rates, gather=straight):
    lines.clear()
    wells = gather(well_rates)
    trains = [
        combine(min, [item(f"H{n}", "manifold", n, 30000), item(f"L{n}", n, "suction", 28000)])
        for n in range(4)
    ]
    pumps = [item(f"P{n}", "suction", "discharge", 24000) for n in range(4)]
    riser = [item("Riser", "discharge", "export", 90000)]
    lines.append("upgrade Spare")
    spare = item("P4", "suction", "discharge", 24000, keyword="add")

    today = in_stages([wells, trains, pumps, riser])
    upgraded = in_stages([wells, trains, pumps + [spare], riser])

    ran = subprocess.run(
        [os.environ["PROGRAM"], "--exact", "--groups", "-"],
        input="\n".join(lines),
        capture_output=True,
        text=True,
        check=True,
        timeout=120,
    )
    report = ran.stdout
    counts, summary, levels, _, upgrades = (
        [row.split() for row in section.splitlines()] for section in report.split("\n\n")
    )

    assert {number(row[0]): number(row[1]) / 100 for row in levels[1:]} == today, report
    assert number(summary[1][2]) == average(today), report
    assert number(upgrades[1][2]) == average(upgraded) - average(today), report

    combinations, groups = number(counts[0][1]), number(ran.stderr.split()[2])
    assert combinations == 3 ** (len(wells) + 13) and groups < combinations / 100, report
    return groups


check([10000 + 2000 * n for n in range(7)])
forty = [1000 + 100 * (n * 17 % 41) for n in range(40)]
assert check(forty, on_header) == check(forty)
