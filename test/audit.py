#!/usr/bin/env python3
"""Runs the built program on a large network, and checks the spec's rules on the files it saves."""
import filecmp
import json
import math
import os
import random
import re
import subprocess
from decimal import Decimal
from fractions import Fraction
from xml.etree import ElementTree

SVG = "{http://www.w3.org/2000/svg}"
DAYS, FLOOR, CEILING, RAMP = 10, 75, 105, Decimal("0.75")


def invent_substation(rng, number):
    return {
        "name": f"<S&{number}>",
        "x_m": rng.randint(-9000, 9000),
        "y_m": rng.randint(-9000, 9000),
        "pipe_m": rng.randint(0, 15000),
        "flow_m_per_s": rng.randint(3, 25) / 10,
        "needs": [
            {"outdoor_c": -30, "supply_c": rng.randint(90, 125)},
            {"outdoor_c": 5, "supply_c": rng.randint(55, 70)},
        ],
    }


def run(folder):
    command = [os.environ["PROGRAM"], "network.json", f"--days={DAYS}", "--seed=3", "--out", folder]
    return subprocess.run(command, check=True, capture_output=True, encoding="utf-8").stdout


def read_map(path):
    """Returns the plant's setting, and each substation's need, water and mark."""
    root = ElementTree.parse(path).getroot()
    setting = re.search(r"plant set to (\S+)", "".join(root.itertext()))[1]
    markers = {}
    for shape in root.iter(SVG + "path"):
        if shape.get("class") in ("supplied", "underheated"):
            tooltip = re.fullmatch(r"(.*): needs (\S+) °C, receives (\S+) °C", shape[0].text)
            name, need, received = tooltip.groups()
            markers[name] = Decimal(need), Decimal(received), shape.get("class") == "underheated"
    return Decimal(setting), markers


rng = random.Random(1)
substations = [invent_substation(rng, number) for number in range(300)]
plant = {"x_m": 0, "y_m": 0, "floor_c": FLOOR, "ceiling_c": CEILING, "ramp_c_per_hour": float(RAMP)}
with open("network.json", "w") as file:
    json.dump({"plant": plant, "substations": substations}, file)

table = run("first")
names = sorted(os.listdir("first"))
assert len(names) == DAYS * 24
assert run("second") == table
assert filecmp.cmpfiles("first", "second", names, shallow=False)[0] == names

settings, markers = zip(*(read_map(f"first/{name}") for name in names))
assert all(FLOOR <= setting <= CEILING for setting in settings)
assert max(abs(a - b) for a, b in zip(settings, settings[1:])) == RAMP

rows = [line.split() for line in table.splitlines()[1:]]
assert len(rows) == len(substations)
assert any(row[2] == "0" for row in rows) and any(row[2] != "0" for row in rows)
for substation, row in zip(substations, rows):
    delay = math.ceil(substation["pipe_m"] / Fraction(str(substation["flow_m_per_s"])) / 60)
    shortfalls = []
    for hour, on_map in enumerate(markers):
        need, received, is_marked = on_map[substation["name"]]
        sent = hour * 60 - delay
        if sent >= 0:  # No map gives a setting from before the trial.
            assert received == min(settings[minute // 60] for minute in range(sent, sent + 60))
        assert is_marked == (received < need) == (need > CEILING)
        if is_marked:
            shortfalls.append(need - received)

    totals = [f"{sum(shortfalls):.2f}", f"{max(shortfalls, default=0):.2f}"]
    assert row[:5] == [substation["name"], str(delay), str(len(shortfalls)), *totals], row
