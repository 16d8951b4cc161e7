#!/usr/bin/env python3
"""Runs the built program, and checks the spec's rules on the files that it saves.

It knows only the network that it gave, and what a reader can see on the maps and in the table.
"""
import filecmp
import functools
import json
import math
import os
import random
import re
import subprocess
from collections import namedtuple
from decimal import Decimal
from fractions import Fraction
from xml.etree import ElementTree

SVG = "{http://www.w3.org/2000/svg}"
FLOOR, CEILING, RAMP = 75, 105, Decimal("0.75")
PLANT = {"x_m": 1500, "y_m": -700, "floor_c": FLOOR, "ceiling_c": CEILING, "ramp_c_per_hour": float(RAMP)}

# In °C. The city's background is sampled about every 800 m, and is straight in between.
BLUR = 0.2

TOOLTIP = (
    r"(.*): needs (\S+) °C, receives (\S+) °C"
    r"(?:; short by ceiling (\S+) °C, by start (\S+) °C, by forecast (\S+) °C)?"
)

Marker = namedtuple("Marker", "need received is_marked at causes")


def invent_substation(rng, number, reach_east, reach_north):
    # A need stays level below -15 °C on every third curve, so that its worst hours tie.
    cold_end = -15 if number % 3 == 2 else -30
    return {
        "name": f"<S&{number}>",
        "x_m": rng.randint(-reach_east, reach_east),
        "y_m": rng.randint(-reach_north, reach_north),
        "pipe_m": rng.randint(0, 15000),
        "flow_m_per_s": rng.randint(3, 25) / 10,
        "needs": [
            {"outdoor_c": cold_end, "supply_c": rng.randint(90, 125)},
            {"outdoor_c": 5, "supply_c": rng.randint(55, 70)},
        ],
    }


def hour_label(hour):
    return f"day {hour // 24 + 1} {hour % 24:02}:00"


def delay_of(substation):
    return math.ceil(substation["pipe_m"] / Fraction(str(substation["flow_m_per_s"])) / 60)


def numbers(text):
    return [float(number) for number in re.findall(r"-?\d+(?:\.\d+)?", text)]


def points(path):
    values = numbers(path)
    return list(zip(values[::2], values[1::2]))


def is_near(a, b, pixels):
    return all(abs(p - q) <= pixels for p, q in zip(a, b, strict=True))


def center_of(path, is_marked):
    """An underheated substation has a triangle, and any other has a circle."""
    x, y, shape = re.fullmatch(r"M([\d.]+) ([\d.]+)(.*)", path).groups()
    assert shape == ("l-10-17h20z" if is_marked else "a5 5 0 0 0 10 0a5 5 0 0 0-10 0z")
    return (float(x), float(y) - 10) if is_marked else (float(x) + 5, float(y))


class Map:
    """One saved SVG file."""

    def __init__(self, path):
        self.root = ElementTree.parse(path).getroot()
        self.summary = self.find("text", "note")[0].text
        self.setting = Decimal(re.search(r"plant set to (\S+)", self.summary)[1])
        self.markers = {}
        for shape in self.find("path", "supplied") + self.find("path", "underheated"):
            name, need, received, *causes = re.fullmatch(TOOLTIP, shape[0].text).groups()
            assert name not in self.markers
            is_marked = shape.get("class") == "underheated"
            at = center_of(shape.get("d"), is_marked)
            causes = [Decimal(cause) for cause in causes if cause]
            self.markers[name] = Marker(Decimal(need), Decimal(received), is_marked, at, causes)
        square = self.find("rect", "plant")[0]
        self.plant = (float(square.get("x")) + 8, float(square.get("y")) + 8)
        self.highest_need = max(marker.need for marker in self.markers.values())

    def find(self, tag, css_class):
        return [each for each in self.root.iter(SVG + tag) if each.get("class") == css_class]

    def after(self, element):
        elements = list(self.root)
        return elements[elements.index(element) + 1]


def check_schedule(maps):
    settings = [each.setting for each in maps]
    assert all(FLOOR <= setting <= CEILING for setting in settings)
    assert max(abs(a - b) for a, b in zip(settings, settings[1:])) == RAMP


def expected_row(substation, shortfalls, causes=()):
    """A row of the table, from each hour's shortfall, and its three causes if the table shows them."""
    worst = max(shortfalls)
    return [
        substation["name"],
        str(delay_of(substation)),
        str(sum(shortfall > 0 for shortfall in shortfalls)),
        f"{sum(shortfalls):.2f}",
        *(f"{sum(column):.2f}" for column in zip(*causes)),
        f"{worst:.2f}",
        hour_label(shortfalls.index(worst)) if worst else "-",
    ]


def check_marks_and_table(maps, substations, table):
    rows = [line.split(maxsplit=5) for line in table.splitlines()[1:]]
    assert len(rows) == len(substations)
    assert any(row[2] == "0" for row in rows) and any(row[2] != "0" for row in rows)
    ties = 0
    for substation, row in zip(substations, rows):
        delay = delay_of(substation)
        shortfalls = []
        for hour, each in enumerate(maps):
            marker = each.markers[substation["name"]]
            sent = hour * 60 - delay
            if sent >= 0:  # No map gives a setting from before the trial.
                assert marker.received == min(maps[at // 60].setting for at in range(sent, sent + 60))
            assert marker.is_marked == (marker.received < marker.need) == (marker.need > CEILING)
            assert not marker.causes
            shortfalls.append(marker.need - marker.received if marker.is_marked else 0)

        worst = max(shortfalls)
        ties += worst > 0 and shortfalls.count(worst) > 1
        assert row == expected_row(substation, shortfalls), row

    assert ties > 0


def check_heading(each, hour):
    short = [name for name, marker in each.markers.items() if marker.is_marked]
    assert each.find("text", "title")[0].text == f"Cold snap trial, {hour_label(hour)}"
    assert each.summary.endswith(f" · {len(short)} of {len(each.markers)} substations underheated")

    roll = each.find("text", "roll")[0].text or ""
    named = re.findall(r"<S&\d+>", roll)
    more = re.search(r" and (\d+) more$", roll)
    short.sort(key=lambda name: each.markers[name].received - each.markers[name].need)
    assert named == short[: len(named)] and len(named) + (int(more[1]) if more else 0) == len(short)


def check_places(each, substations):
    """North is up, and the scale bar gives the one scale of both axes."""
    plant = each.plant
    offsets = {one["name"]: (one["x_m"] - PLANT["x_m"], one["y_m"] - PLANT["y_m"]) for one in substations}
    assert each.markers.keys() == offsets.keys()

    # Coordinates are rounded to 0.1 pixel: the plant's, the farthest marker's and each other's.
    farthest = max(offsets, key=lambda name: math.hypot(*offsets[name]))
    scale = math.dist(plant, each.markers[farthest].at) / math.hypot(*offsets[farthest])
    for name, (east, north) in offsets.items():
        assert is_near(each.markers[name].at, (plant[0] + east * scale, plant[1] - north * scale), 0.25), name

    pipes = points(each.find("path", "pipe")[0].get("d"))
    for name, start, end in zip(offsets, pipes[::2], pipes[1::2], strict=True):
        assert is_near(start, plant, 0.11) and is_near(end, each.markers[name].at, 0.11), name

    bar = each.find("path", "scale")[0]
    length, unit = each.after(bar).text.split()
    assert abs(numbers(bar.get("d"))[3] - int(length) * {"m": 1, "km": 1000}[unit] * scale) <= 0.15


def curve_of(substation):
    return [(point["outdoor_c"], point["supply_c"]) for point in substation["needs"]]


def need_at(substation, outdoor):
    (cold, most), (warm, least) = curve_of(substation)
    share = (warm - min(max(Fraction(outdoor), cold), warm)) / Fraction(warm - cold)
    return Decimal(math.ceil((least + (most - least) * share) * 100)) / 100


def squared_distance(a, b):
    """In tenths of a pixel, which is exact for a map's coordinates."""
    return sum(round(10 * (p - q)) ** 2 for p, q in zip(a, b))


def check_label_places(maps):
    """A label keeps one place, where every other marker is at least 1.5 times as far away as its own."""
    def middles(each):
        labels = each.find("text", "label") + each.find("text", "label short")
        return {label.text: (float(label.get("x")), float(label.get("y")) + 3) for label in labels}

    first = maps[0]
    assert all(middles(each) == middles(first) for each in maps)
    for name, middle in middles(first).items():
        others = [first.plant] + [marker.at for other, marker in first.markers.items() if other != name]
        nearest = min(squared_distance(middle, at) for at in others)
        assert 4 * nearest >= 9 * squared_distance(middle, first.markers[name].at), name


def check_labels(each, substations):
    """A label is beside its own marker, and gives its shortfall, or the weather that set its need."""
    by_name = {one["name"]: one for one in substations}
    labels = each.find("text", "label") + each.find("text", "label short")
    assert labels
    for label in labels:
        marker = each.markers[label.text]
        middle = (float(label.get("x")), float(label.get("y")) + 3)
        across, down = (abs(a - b) for a, b in zip(middle, marker.at))
        assert is_near((across, down), (0, 26), 0.11) or is_near((across, down), (54, 0), 0.11)

        assert marker.is_marked == (label.get("class") == "label short")
        if marker.is_marked:
            assert label[0].text == f"{marker.need - marker.received} °C short"
        else:
            assert marker.need == need_at(by_name[label.text], label[0].text.removesuffix(" °C out"))


def read_color_key(each):
    """Returns the range of temperatures that each color stands for."""
    marks = [(float(mark.get("x")), int(mark.text)) for mark in each.find("text", "note middle")]
    (first_x, first), (last_x, last) = marks[0], marks[-1]

    def temperature_at(x):
        exact = first + (x - first_x) * (last - first) / (last_x - first_x)
        assert abs(exact - round(exact)) < 0.05
        return round(exact)

    assert all(temperature_at(x) == temperature for x, temperature in marks)
    swatches = [rect for rect in each.root.iter(SVG + "rect") if rect.get("height") == "12"]
    edges = [float(swatch.get("x")) for swatch in swatches]
    edges.append(edges[-1] + float(swatches[-1].get("width")))
    levels = [temperature_at(edge) for edge in edges]
    return {swatch.get("fill"): (low, high) for swatch, low, high in zip(swatches, levels, levels[1:])}


def encloses(outlines, x, y):
    """The even-odd rule."""
    crossings = sum(
        (ay > y) != (by > y) and ax + (y - ay) / (by - ay) * (bx - ax) > x
        for outline in outlines
        for (ax, ay), (bx, by) in zip(outline, outline[1:] + outline[:1])
    )
    return crossings % 2 == 1


def check_background(each, substations):
    """Under each marker is the key's color for the outdoor temperature that its need implies."""
    key = read_color_key(each)
    bands = [
        (band.get("fill"), [points(outline) for outline in band.get("d").split("z")])
        for band in reversed(each.find("path", "band"))
    ]
    seen = set()
    for substation in substations:
        marker = each.markers[substation["name"]]
        (cold, most), (warm, least) = curve_of(substation)
        if not least < marker.need < most:
            continue  # A level curve doesn't tell the temperature.
        outdoor = warm + (cold - warm) * float(marker.need - least) / (most - least)
        fill = next(fill for fill, outlines in bands if encloses(outlines, *marker.at))
        low, high = key[fill]
        assert low - BLUR <= outdoor <= high + BLUR, (substation["name"], outdoor, low, high)
        seen.add(fill)

    return len(seen)


def check_chart(maps, hour, best_case=None):
    """Reads the chart by its own day names and limit lines, and compares it with those hours' maps."""
    each = maps[hour]
    lines = each.find("path", "grid")
    days = [int(each.after(line).text.removeprefix("day ")) for line in lines]
    stretch = hour // 120 * 5
    assert days == list(range(stretch + 1, min(stretch + 5, len(maps) // 24) + 1))

    left, floor_y, width, _, ceiling_y, _ = numbers(each.find("path", "limit")[0].get("d"))
    floor_label, ceiling_label = reversed(each.find("text", "note end")[-2:])
    assert (floor_label.text, ceiling_label.text) == (f"floor {FLOOR}", f"ceiling {CEILING}")
    assert float(ceiling_label.get("y")) < ceiling_y < floor_y < float(floor_label.get("y"))

    first = (days[0] - 1) * 24
    hour_width = width / min(120, len(maps))

    def x_of(when):
        return left + (when - first) * hour_width

    def y_of(temperature):
        return floor_y + (ceiling_y - floor_y) * float(temperature - FLOOR) / (CEILING - FLOOR)

    assert is_near([numbers(line.get("d"))[0] for line in lines], [x_of((day - 1) * 24) for day in days], 0.06)
    now = each.find("rect", "now")[0]
    assert is_near((float(now.get("x")), float(now.get("width"))), (x_of(hour), hour_width), 0.06)

    shown = maps[first : days[-1] * 24]
    curves = {"setting": [other.setting for other in shown], "need": [other.highest_need for other in shown]}
    assert len(each.find("path", "best-case")) == (2 if best_case else 0)
    if best_case:
        curves["best-case"] = [other.setting for other in best_case[first : days[-1] * 24]]
    for css_class, temperatures in curves.items():
        path = each.find("path", css_class)[-1].get("d")  # The first is in the chart's key.
        assert re.fullmatch(r"M[\d.]+ [\d.]+(V[\d.]+H[\d.]+)+", path)
        start, *steps = points(path)
        assert start == (left, steps[0][0])
        for when, (step, temperature) in enumerate(zip(steps, temperatures, strict=True), first):
            # The step and both limit lines are rounded. This is less than 0.1 °C.
            assert is_near(step, (y_of(temperature), x_of(when + 1)), 0.17), (css_class, hour, when)


def model_settings(best_case, substations, forecast, start):
    """The plant's choice for each hour, also before the trial, from the needs that the maps give."""
    hours = len(best_case)
    legs = [
        (travel, [min(each.markers[one["name"]].need, CEILING) for each in best_case])
        for one in substations
        for travel in {delay_of(one) // 60, math.ceil(delay_of(one) / 60)}
    ]
    settings, setting = {}, start
    for now in range(-max(travel for travel, _ in legs), hours):
        if start is None or now >= 0:
            last_known = hours if forecast is None else max(now + forecast, 0)
            reach = int((CEILING - FLOOR) / RAMP) + 1  # Any later need can be met from the floor.
            aim = max([FLOOR] + [
                needs[min(hour, last_known)] - (hour - travel - now) * RAMP
                for travel, needs in legs
                for hour in range(max(now + travel, 0), min(now + travel + reach, hours))
            ])
            setting = aim if setting is None else min(max(aim, setting - RAMP), setting + RAMP)
        settings[now] = setting
    return settings


def model_margin(settings, start, margin):
    """Each choice is hotter by the margin, up to the hottest that the plant could be by that hour."""
    def hottest(now):
        return CEILING if start is None else min(CEILING, start + max(now + 1, 0) * RAMP)

    return {now: min(setting + margin, hottest(now)) for now, setting in settings.items()}


def mean_setting(maps):
    return Decimal(math.floor(sum(Fraction(each.setting) for each in maps) * 100 / len(maps) + Fraction(1, 2))) / 100


def check_causes_and_table(maps, substations, table, schedules):
    """The schedules are those with no option, with the start alone, and with all that was given."""
    rows = [line.split(maxsplit=8) for line in table.splitlines()[1:-2]]
    for substation, row in zip(substations, rows, strict=True):
        delay = delay_of(substation)
        shortfalls, all_causes = [], []
        for hour, each in enumerate(maps):
            marker = each.markers[substation["name"]]
            sent = {(hour * 60 + minute - delay) // 60 for minute in (0, 59)}
            received = [min(settings[at] for at in sent) for settings in schedules]
            at_best, from_start, in_all = (max(marker.need - water, 0) for water in received)
            causes = [at_best, from_start - at_best, in_all - from_start]
            assert marker.received == received[-1] and marker.is_marked == (in_all > 0)
            assert min(causes) >= 0 and marker.causes == (causes if marker.is_marked else [])
            shortfalls.append(in_all)
            all_causes.append(causes)

        assert row == expected_row(substation, shortfalls, all_causes), row

    return [any(row[column] != "0.00" for row in rows) for column in (4, 5, 6)]


def audit_options(best_case, substations, names, model, forecast, start, margin=None, plain_maps=None):
    asked = {"forecast": forecast, "start": start, "margin": margin}
    options = [f"--{name}={value}" for name, value in asked.items() if value is not None]
    folder = f"{len(substations)}{''.join(options)}"
    table = run(len(names) // 24, folder, *options)
    maps = [Map(f"{folder}/{name}") for name in names]
    check_schedule(maps)

    schedules = [model(None, None), model(None, start), model(forecast, start)]
    if margin is not None:
        schedules[2] = model_margin(schedules[2], start, margin)
    for hour, (each, best) in enumerate(zip(maps, best_case)):
        assert (best.setting, each.setting) == (schedules[0][hour], schedules[2][hour])
        assert all(marker.need == best.markers[name].need for name, marker in each.markers.items())
        assert (f" · forecast {forecast} h" in each.summary) == (forecast is not None)
        assert (f" · start {start} °C" in each.summary) == (start is not None)
        assert (f" · margin {margin} °C · plant set" in each.summary) == (margin is not None)
        check_heading(each, hour)
        check_labels(each, substations)
        check_chart(maps, hour, best_case)

    causes_seen = check_causes_and_table(maps, substations, table, schedules)
    assert causes_seen == [True, start is not None, forecast is not None]
    mean, best = mean_setting(maps), mean_setting(best_case)
    without = "" if margin is None else f"without the margin {mean_setting(plain_maps):.2f} °C, "
    assert table.endswith(f"\n\nMean setting: {mean:.2f} °C ({without}best case {best:.2f} °C)\n")
    return maps


def check_margin_does_no_harm(maps, plain_maps):
    """Compares two runs that differ only in the margin, with no model."""
    for each, plain in zip(maps, plain_maps, strict=True):
        for name, marker in each.markers.items():
            assert marker.received >= plain.markers[name].received and marker.need == plain.markers[name].need


def run(days, folder, *options):
    command = [os.environ["PROGRAM"], "network.json", f"--days={days}", "--seed=3", "--out", folder, *options]
    return subprocess.run(command, check=True, capture_output=True, encoding="utf-8").stdout


def audit(folder, count, days, reach_east, reach_north, forecasts_and_starts, margin):
    rng = random.Random(1)
    substations = [invent_substation(rng, number, reach_east, reach_north) for number in range(count)]
    with open("network.json", "w") as file:
        json.dump({"plant": PLANT, "substations": substations}, file)

    table = run(days, folder)
    names = [f"day-{day:03}-hour-{hour:02}.svg" for day in range(1, days + 1) for hour in range(24)]
    assert sorted(os.listdir(folder)) == names
    assert run(days, f"{folder}-again") == table
    assert filecmp.cmpfiles(folder, f"{folder}-again", names, shallow=False)[0] == names

    maps = [Map(f"{folder}/{name}") for name in names]
    check_schedule(maps)
    check_marks_and_table(maps, substations, table)
    check_label_places(maps)
    for hour, each in enumerate(maps):
        check_heading(each, hour)
        check_places(each, substations)
        check_labels(each, substations)
        check_chart(maps, hour)

    # Substations take turns, since a large network would take long.
    turns = math.ceil(count / 30)
    colors = [check_background(each, substations[hour % turns :: turns]) for hour, each in enumerate(maps)]
    assert min(colors) >= 1 and max(colors) >= 3

    model = functools.cache(functools.partial(model_settings, maps, substations))
    maps_with = functools.partial(audit_options, maps, substations, names, model)
    for forecast, start in forecasts_and_starts:
        plain_maps = maps if (forecast, start) == (None, None) else maps_with(forecast, start)
        check_margin_does_no_harm(maps_with(forecast, start, margin, plain_maps), plain_maps)


# The city is crowded, and its last chart is only part full. The valley is wide, and has one chart.
audit("city", count=300, days=12, reach_east=9000, reach_north=9000,
      forecasts_and_starts=[(3, Decimal("81.25"))], margin=Decimal("0.40"))
audit("valley", count=9, days=2, reach_east=4000, reach_north=900,
      forecasts_and_starts=[(None, None), (0, None), (None, Decimal("75.00"))], margin=Decimal("1.25"))
