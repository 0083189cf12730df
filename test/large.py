#!/usr/bin/env python3
"""Prices a very long wall, and walls with very long lists of equipment, with the built program.

Checks the rules on what it prints, both as JSON and as text, and the refusals of very large walls.
"""
import json
import os
import random
import subprocess
import tempfile
from decimal import Decimal
from pathlib import Path

GROUNDS = ["sidewalk", "pavement", "soil", "slope", "stairs"]
EXAMPLES = Path(__file__).resolve().parent.parent / "examples"


def machine(reach, stands_on):
    daily_rate = reach * len(stands_on) + random.randint(0, 30)
    optional = {
        "weekly_rate": daily_rate * random.randint(2, 6),
        "monthly_rate": daily_rate * random.randint(7, 21),
        "setup_per_sq_ft": random.randint(0, 300) / 100,
    }
    return {
        "kind": "lift",
        "reach": reach,
        "stands_on": stands_on,
        "daily_rate": daily_rate,
        "delivery": random.randint(50, 900),
        **{name: rate for name, rate in optional.items() if random.random() < 0.7},
    }


def strip(height, ground):
    return {
        "width": 5,
        "height": height,
        "surface": "brick",
        "detail": "simple",
        "ground": ground,
    }


def is_safe(listed, described):
    return described["height"] <= listed["reach"] and described["ground"] in listed["stands_on"]


def run(*options):
    command = [os.environ["PROGRAM"], *options, "rates.json", "wall.json"]
    return subprocess.run(command, check=True, stdout=subprocess.PIPE, text=True).stdout


def random_strips(count):
    return [strip(random.randint(1, 100), random.choice(GROUNDS)) for _ in range(count)]


def check(strips, machine_count, more_machines=(), named_count=0):
    rates = json.loads((EXAMPLES / "rates.json").read_text())
    equipment = rates["equipment"]
    equipment.update(more_machines)
    equipment["crane"] = machine(100, GROUNDS)
    for number in range(machine_count):
        grounds = random.sample(GROUNDS, random.randint(1, 4))
        equipment[f"machine {number}"] = machine(random.randint(8, 100), grounds)

    for described in random.sample(strips, named_count):
        safe = [name for name, listed in equipment.items() if is_safe(listed, described)]
        described["machine"] = random.choice(safe)

    Path("rates.json").write_text(json.dumps(rates))
    Path("wall.json").write_text(json.dumps({"name": "Flood wall", "strips": strips}))

    [budget] = json.loads(run("--json"), parse_float=Decimal)
    used = set()
    for described, planned in zip(strips, budget["strips"], strict=True):
        if planned["access"] == "on_foot":
            assert described["height"] <= rates["reach_on_foot"] and "machine" not in described
        else:
            name = planned["access"]["machine"]
            assert is_safe(equipment[name], described)
            assert name == described.get("machine", name)
            used.add(name)

    for name, rental in budget["items"]["rentals"].items():
        booked = rental["booked"]
        assert 20 * booked["months"] + 5 * booked["weeks"] + booked["days"] >= rental["days"]
        assert rental["rent"] <= rental["days"] * equipment[name]["daily_rate"]

    priced = [line.split("$") for line in run().splitlines() if "$" in line]
    deliveries = [label.strip() for label, _ in priced if label.startswith("Delivery")]
    assert sorted(deliveries) == sorted(f"Delivery: {name}" for name in used)

    *items, subtotal, contingency, total = [Decimal(cost.replace(",", "")) for _, cost in priced]
    assert sum(items) == subtotal
    assert subtotal + contingency == total == budget["total"]


def check_refused(strips, message):
    Path("wall.json").write_text(json.dumps({"name": "Flood wall", "strips": strips}))
    command = [os.environ["PROGRAM"], EXAMPLES / "rates.json", "wall.json"]
    ended = subprocess.run(command, capture_output=True, text=True)
    assert (ended.returncode, ended.stdout) == (1, "")
    assert ended.stderr == f"mural: wall.json: {message}\n", ended.stderr


def window(width, height, count=1):
    return {"kind": "window", "width": width, "height": height, "count": count, "painted": False}


random.seed(1)
with tempfile.TemporaryDirectory() as scratch:
    os.chdir(scratch)
    check(random_strips(100_000), machine_count=20)
    check(random_strips(50), machine_count=200)

    # The longest search for 30 strips and 200 machines. The strips are spread evenly over the
    # grounds, and each has a machine that just reaches it, so every fleet takes different ones.
    places = [(height, ground) for height in range(10, 70, 10) for ground in GROUNDS]
    fitted = {f"{height} ft on {ground}": machine(height, [ground]) for height, ground in places}
    for named_count in [0, 1, 5, 15, 30]:
        strips = [strip(*place) for place in places]
        check(strips, machine_count=165, more_machines=fitted, named_count=named_count)

    check(random_strips(100_000), machine_count=20, named_count=50_000)

    # Among 200,000 sizes, only the first and the last openings are alike, and there's room for one.
    specks = [window(w / 100, h / 100) for w in range(1, 1001) for h in range(1, 201)]
    wide = {**strip(30, "pavement"), "width": 1_000_000}
    large = window(500_001, 16)
    check([{**wide, "openings": [large, *specks]}], machine_count=0)
    check_refused(
        [{**wide, "openings": [large, *specks, large]}],
        "strip 1: its windows and doors don't fit in it",
    )

    check_refused(
        [wide] * 100_000 + [{**wide, "openings": [*specks, window(1, 1, count=0)]}],
        'strip 100001, opening 200001: "count": must be at least 1',
    )
