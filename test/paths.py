#!/usr/bin/env python3
"""Runs the built program on a real disk, with its paths spelled and linked in many ways."""
import fcntl
import itertools
import json
import os
import subprocess
import tempfile
import time
from pathlib import Path

NETWORK = json.dumps({
    "plant": {"x_m": 0, "y_m": 0, "floor_c": 60, "ceiling_c": 90, "ramp_c_per_hour": 5},
    "substations": [
        {"name": "Far", "x_m": 5000, "y_m": 0, "pipe_m": 5400, "flow_m_per_s": 1,
         "needs": [{"outdoor_c": -40, "supply_c": 92.5}]}
    ],
})
TOP = os.getcwd()


def enter_new_folder():
    os.chdir(tempfile.mkdtemp(dir=TOP))
    Path("net.json").write_text(NETWORK)


def command(network, out):
    return [os.environ["PROGRAM"], network, "--days=1", "--seed=1", "--out", out]


def run(network, out):
    return subprocess.run(command(network, out), capture_output=True, encoding="utf-8", timeout=60)


def contents(folder):
    return {path.name: path.read_bytes() for path in Path(folder).iterdir()}


def spellings(folder):
    """Each start of a path to this folder, with each ending of up to three slashes and dots."""
    endings = ["".join(parts) for size in range(4) for parts in itertools.product(["/", "/."], repeat=size)]
    return [f"{start}{folder}{ending}" for start in ["", "./", f"{os.getcwd()}/"] for ending in endings]


def check_every_spelling_saves_the_same_maps():
    enter_new_folder()
    table = run("net.json", "plain").stdout
    maps = contents("plain")
    assert len(maps) == 24
    for folder in ["maps", "new/maps"]:
        for out in spellings(folder):
            for _ in ["missing", "there"]:
                done = run("net.json", out)
                assert (done.returncode, done.stdout, done.stderr) == (0, table, ""), (out, done)
                assert contents(folder) == maps, out
                for name in maps:
                    os.remove(f"{folder}/{name}")
            os.removedirs(folder)


def check_every_spelling_waits_its_turn():
    enter_new_folder()
    os.mkdir("maps")
    os.symlink("maps", "link")
    lock = os.open("maps", os.O_RDONLY)
    fcntl.flock(lock, fcntl.LOCK_EX)  # as a run does while it saves
    outs = ["maps", "maps/", "maps/.", "maps/./.", "./maps//.", "maps/../maps/.", "link", "link/."]
    runs = [subprocess.Popen(command("net.json", out), stdout=subprocess.DEVNULL) for out in outs]
    try:
        time.sleep(1)
        assert [each.poll() for each in runs] == [None] * len(outs) and not contents("maps")
    finally:
        os.close(lock)
    assert [each.wait(60) for each in runs] == [0] * len(outs) and len(contents("maps")) == 24


check_every_spelling_saves_the_same_maps()
check_every_spelling_waits_its_turn()
