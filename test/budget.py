#!/usr/bin/env python3
"""Runs the built program on budgets that allow thousands of plans, or many more sets than plans."""
import os
import subprocess
from pathlib import Path

cases = Path(__file__).resolve().parent / "cases"


def report(budget, description):
    return subprocess.run(
        [os.environ["PROGRAM"], "--budget", str(budget), "-"],
        input=description,
        capture_output=True,
        text=True,
        check=True,
        timeout=60,
    ).stdout


def last_table(text):
    return [row.split(maxsplit=2) for row in text.split("\n\n")[-1].splitlines()[1:]]


def case(name):
    return (cases / name).read_text()


# Budgets that allow 370 plans of twelve upgrades, and 6,399 of forty, get their whole reports.
assert report(8000, case("twelve-upgrades.platform")) == case("twelve-upgrades.report")
assert report(399, case("forty-upgrades.platform")) == case("forty-upgrades.report")

# Once the booster is required, every plan has it and pays for it.
booster = case("twelve-upgrades.platform").replace("New booster\n", "New booster\n  required\n")
assert report(8000, booster) == case("required-booster.report")

# Each plan has its own wide flowlines, and would be too slow if they weren't merged afresh.
assert report(1000, case("satellite-flowlines.platform")) == case("satellite-flowlines.report")

# Money for everything changes nothing about what less would buy.
for_less = last_table(case("twelve-upgrades.report"))
for_all = last_table(report(30000, case("twelve-upgrades.platform")))
assert for_all[: len(for_less)] == for_less and len(for_all) > len(for_less), for_all

# Each well costs what it yields, and no two sets cost the same, so every plan has a row.
wells = "item Well: reservoir -> export: 1\n" + "".join(
    f"upgrade {n}\ncost {2**n}\nadd {n}: reservoir -> export: {2**n}\n" for n in range(40)
)
budget = 100_000
assert last_table(report(budget, wells)) == [
    [
        f"{cost:,}",
        f"{cost:,}.00",
        ", ".join(f'"{n}"' for n in range(17) if cost >> n & 1) or "nothing",
    ]
    for cost in range(budget + 1)
]

# With all but every fourth well required, money for everything allows just 2^10 of the 2^40 sets.
optional = range(0, 40, 4)
owed = sum(2**n for n in range(40) if n not in optional)
for n in range(40):
    if n not in optional:
        wells = wells.replace(f"upgrade {n}\n", f"upgrade {n}\nrequired\n")
costs = [owed + sum(2**n for n in optional if picks >> n // 4 & 1) for picks in range(2**10)]
assert last_table(report(2**40, wells)) == [
    [f"{cost:,}", f"{cost:,}.00", ", ".join(f'"{n}"' for n in range(40) if cost >> n & 1)]
    for cost in costs
]
