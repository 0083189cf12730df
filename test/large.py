#!/usr/bin/env python3
"""Prices a very long wall, and a wall with a very long list of equipment, with the built program.

Checks the rules on what it prints, both as JSON and as text.
"""
import json
import os
import random
import subprocess
import tempfile
from decimal import Decimal
from pathlib import Path

GROUNDS = ["sidewalk", "pavement", "soil", "slope", "stairs"]
EXAMPLES = Path(__file__).resolve().parent.parent / "examples"


def machine(reach, stands_on):
    return {
        "kind": "lift",
        "reach": reach,
        "stands_on": stands_on,
        "daily_rate": reach * len(stands_on) + random.randint(0, 30),
        "delivery": random.randint(50, 900),
    }


def strip():
    return {
        "width": 5,
        "height": random.randint(1, 100),
        "surface": "brick",
        "detail": "simple",
        "ground": random.choice(GROUNDS),
    }


def run(*options):
    command = [os.environ["PROGRAM"], *options, "rates.json", "wall.json"]
    return subprocess.run(command, check=True, stdout=subprocess.PIPE, text=True).stdout


def check(strip_count, machine_count):
    rates = json.loads((EXAMPLES / "rates.json").read_text())
    equipment = rates["equipment"]
    equipment["crane"] = machine(100, GROUNDS)
    for number in range(machine_count):
        grounds = random.sample(GROUNDS, random.randint(1, 4))
        equipment[f"machine {number}"] = machine(random.randint(8, 100), grounds)

    strips = [strip() for _ in range(strip_count)]
    Path("rates.json").write_text(json.dumps(rates))
    Path("wall.json").write_text(json.dumps({"name": "Flood wall", "strips": strips}))

    [budget] = json.loads(run("--json"), parse_float=Decimal)
    used = set()
    for described, planned in zip(strips, budget["strips"], strict=True):
        if planned["access"] == "on_foot":
            assert described["height"] <= rates["reach_on_foot"]
        else:
            name = planned["access"]["machine"]
            assert described["height"] <= equipment[name]["reach"]
            assert described["ground"] in equipment[name]["stands_on"]
            used.add(name)

    priced = [line.split("$") for line in run().splitlines() if "$" in line]
    deliveries = [label.strip() for label, _ in priced if label.startswith("Delivery")]
    assert sorted(deliveries) == sorted(f"Delivery: {name}" for name in used)

    *items, subtotal, contingency, total = [Decimal(cost.replace(",", "")) for _, cost in priced]
    assert sum(items) == subtotal
    assert subtotal + contingency == total == budget["total"]


random.seed(1)
with tempfile.TemporaryDirectory() as scratch:
    os.chdir(scratch)
    check(strip_count=100_000, machine_count=20)
    check(strip_count=50, machine_count=200)
