#!/usr/bin/env python3
"""Runs the longest trial through the built program, $PROGRAM, and checks its table against its maps.

It takes about 20 minutes. The maps would fill 40 GB, so each is removed once it's been read.
Any arguments, such as --forecast 240 --start 70, are passed on.
"""
import json
import os
import subprocess
import sys
import tempfile
import time

DAYS = 100_000
NETWORK = {
    "plant": {"x_m": 0, "y_m": 0, "floor_c": 70, "ceiling_c": 100, "ramp_c_per_hour": 2},
    "substations": [
        {
            "name": "Farm", "x_m": -200, "y_m": 300, "pipe_m": 4500, "flow_m_per_s": 0.5,
            "needs": [{"outdoor_c": -30, "supply_c": 130}, {"outdoor_c": 10, "supply_c": 65}],
        }
    ],
}


def take_map(program, path):
    while program.poll() is None and not os.path.exists(path):
        time.sleep(0.05)
    with open(path, encoding="utf-8") as file:
        svg = file.read()
    os.remove(path)
    return svg


with tempfile.TemporaryDirectory() as folder:
    with open(f"{folder}/network.json", "w") as file:
        json.dump(NETWORK, file)

    command = [os.environ["PROGRAM"], f"{folder}/network.json", f"--days={DAYS}", "--seed=7", f"--out={folder}/maps"]
    with subprocess.Popen(command + sys.argv[1:], stdout=subprocess.PIPE, encoding="utf-8") as program:
        try:
            hours_short = 0
            for day in range(1, DAYS + 1):
                for hour in range(24):
                    svg = take_map(program, f"{folder}/maps/day-{day:06}-hour-{hour:02}.svg")
                    assert f"<title>Cold snap trial, day {day} {hour:02}:00</title>" in svg
                    assert 'class="band"' in svg and "NaN" not in svg
                    hours_short += 'class="underheated"' in svg
            table, _ = program.communicate(timeout=60)
        finally:
            program.kill()

    assert program.returncode == 0 and os.listdir(f"{folder}/maps") == []
    assert hours_short > 0 and table.splitlines()[1].split()[:3] == ["Farm", "150", str(hours_short)], table
