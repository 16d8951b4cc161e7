#!/usr/bin/env python3
"""Runs the built program on a real disk, with its paths spelled and linked in many ways."""
import fcntl
import itertools
import json
import os
import subprocess
import tempfile
import time
from pathlib import Path

NETWORK = json.dumps({
    "plant": {"x_m": 0, "y_m": 0, "floor_c": 60, "ceiling_c": 90, "ramp_c_per_hour": 5},
    "substations": [
        {"name": "Far", "x_m": 5000, "y_m": 0, "pipe_m": 5400, "flow_m_per_s": 1,
         "needs": [{"outdoor_c": -40, "supply_c": 92.5}]}
    ],
})
TOP = os.getcwd()


def enter_new_folder():
    os.chdir(tempfile.mkdtemp(dir=TOP))
    Path("net.json").write_text(NETWORK)


def command(network, out):
    return [os.environ["PROGRAM"], network, "--days=1", "--seed=1", "--out", out]


def run(network, out):
    return subprocess.run(command(network, out), capture_output=True, encoding="utf-8", timeout=60)


def contents(folder):
    return {path.name: path.read_bytes() for path in Path(folder).iterdir()}


def spellings(folder):
    """Each start of a path to this folder, with each ending of up to three slashes and dots."""
    endings = ["".join(parts) for size in range(4) for parts in itertools.product(["/", "/."], repeat=size)]
    return [f"{start}{folder}{ending}" for start in ["", "./", f"{os.getcwd()}/"] for ending in endings]


def check_every_spelling_saves_the_same_maps():
    enter_new_folder()
    table = run("net.json", "plain").stdout
    maps = contents("plain")
    assert len(maps) == 24
    for folder in ["maps", "new/maps"]:
        for out in spellings(folder):
            for _ in ["missing", "there"]:
                done = run("net.json", out)
                assert (done.returncode, done.stdout, done.stderr) == (0, table, ""), (out, done)
                assert contents(folder) == maps, out
                for name in maps:
                    os.remove(f"{folder}/{name}")
            os.removedirs(folder)


def check_every_spelling_waits_its_turn():
    enter_new_folder()
    os.mkdir("maps")
    os.symlink("maps", "link")
    lock = os.open("maps", os.O_RDONLY)
    fcntl.flock(lock, fcntl.LOCK_EX)  # as a run does while it saves
    outs = ["maps", "maps/", "maps/.", "maps/./.", "./maps//.", "maps/../maps/.", "link", "link/."]
    runs = [subprocess.Popen(command("net.json", out), stdout=subprocess.DEVNULL) for out in outs]
    try:
        time.sleep(1)
        assert [each.poll() for each in runs] == [None] * len(outs) and not contents("maps")
    finally:
        os.close(lock)
    assert [each.wait(60) for each in runs] == [0] * len(outs) and len(contents("maps")) == 24


def layouts(place):
    """Each way to have the network at this place in maps, as the path to give for it."""
    def start():
        enter_new_folder()
        os.mkdir("maps")
        os.symlink("maps", "link")
        Path("maps/day-001-hour-01.svg").write_text("an earlier map")

    for network in [place, f"./maps/../{place}", place.replace("maps", "link"), "soft.json", "hard.json"]:
        start()
        os.rename("net.json", place)
        os.symlink(place, "soft.json")
        os.link(place, "hard.json")
        yield network

    for target in ["../net.json", "../soft.json", "{here}/net.json"]:
        for network in ["net.json", "soft.json"]:
            start()
            os.symlink("net.json", "soft.json")
            os.symlink(target.format(here=os.getcwd()), place)
            yield network

    start()
    os.rename("net.json", "maps/real.json")
    os.symlink("real.json", place)
    yield "maps/real.json"


def check_the_network_is_never_changed():
    """A run that would replace it is refused before any map is written, and any other goes ahead."""
    replaced = ["day-001-hour-00.svg", "day-001-hour-23.svg", ".day-001-hour-00.svg.81f18159b6680b57.saving~"]
    harmless = ["net.json", "day-001-hour-00.json", "day-002-hour-00.svg", "day-0001-hour-00.svg"]
    for name, out in itertools.product(replaced + harmless, ["maps", "link/."]):
        for network in layouts(f"maps/{name}"):
            before = contents("maps")
            done = run(network, out)
            case = (name, network, done)
            assert Path(network).read_text() == NETWORK and contents("maps")[name] == before[name], case
            if name in replaced:
                assert (done.returncode, done.stdout) == (2, "") and name in done.stderr, case
                assert contents("maps") == before, case
            else:
                assert (done.returncode, done.stderr) == (0, "") and done.stdout.startswith("Substation"), case


def check_only_the_network_itself_is_bad_input():
    enter_new_folder()
    os.mkdir("maps")
    Path("maps/day-001-hour-00.svg").write_text(NETWORK)
    assert run("net.json", "maps").returncode == 0

    # No map is saved through a link, wherever it leads.
    Path("copy.json").write_text(NETWORK)
    os.remove("maps/day-001-hour-00.svg")
    os.symlink("../copy.json", "maps/day-001-hour-00.svg")
    done = run("net.json", "maps")
    assert (done.returncode, done.stdout) == (3, "") and "day-001-hour-00.svg" in done.stderr, done
    assert Path("copy.json").read_text() == NETWORK


check_every_spelling_saves_the_same_maps()
check_every_spelling_waits_its_turn()
check_the_network_is_never_changed()
check_only_the_network_itself_is_bad_input()
