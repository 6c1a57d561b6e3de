#!/usr/bin/env python3
"""Reads the example's saved picture as a browser would, and checks what it shows."""
import os
import pathlib
import re
import subprocess
import xml.etree.ElementTree as ElementTree

SVG = "{http://www.w3.org/2000/svg}"
EXAMPLE = pathlib.Path(__file__).resolve().parent.parent / "examples" / "grand-meridian.txt"


def keys(group):
    """Returns the (time, numbers) of the transform that animates this group."""
    animation = group.find(SVG + "animateTransform")
    times = map(float, animation.get("keyTimes").split(";"))
    values = [tuple(map(float, value.split())) for value in animation.get("values").split(";")]
    return list(zip(times, values))


def value_at(track, time):
    for (start, before), (end, after) in zip(track, track[1:]):
        if start <= time < end:
            share = (time - start) / (end - start)
            return tuple(a + (b - a) * share for a, b in zip(before, after))


def named(parent, name):
    return parent.findall(f".//*[@class='{name}']")


def check_animations(root):
    """A browser ignores an animation whose keys are malformed."""
    animations = [each for each in root.iter() if each.get("keyTimes")]
    assert len({each.get("dur") for each in animations}) == 1
    for animation in animations:
        times = [float(time) for time in animation.get("keyTimes").split(";")]
        assert times == sorted(times) and times[0] == 0 and times[-1] == 1
        assert len(times) == len(animation.get("values").split(";"))


def check_motion(panel):
    """A car moves only with its doors shut, and nobody goes up or down a shaft without a car."""
    cars = []
    for back, doors in zip(named(panel, "cars")[0], named(panel, "doors")[0]):
        place, door, box = keys(back), keys(doors.find(SVG + "g")), back.find(SVG + "rect")
        assert keys(doors) == place
        for (start, before), (end, after) in zip(place, place[1:]):
            if before != after:
                moments = [start, end] + [time for time, _ in door if start < time < end]
                assert all(value_at(door, time)[0] == 1 for time in moments)
        cars.append((place, float(box.get("width")), float(box.get("height"))))

    def is_inside(point, time, car):
        place, width, height = car
        left, top = value_at(place, time)
        return left < point[0] < left + width and top < point[1] < top + height

    figures = [each for each in named(panel, "guests")[0].iter() if each.find(SVG + "use") is not None]
    assert len(cars) == 3 and len(figures) == 83 + 59
    for figure in figures:
        path = keys(figure)
        rides = [(a, b) for a, b in zip(path, path[1:]) if a[1][0] == b[1][0] and a[1] != b[1]]
        assert len({after[1] > before[1] for (_, before), (_, after) in rides}) == 1
        assert any(
            all(is_inside(point, time, car) for ride in rides for time, point in ride) for car in cars
        )


def check_table(panel, column, printed):
    """The picture's table is the one that was printed."""
    rows = [re.split(r"\s\s+", line.strip()) for line in printed.splitlines()]
    expected = [text for row in rows if len(row) == 4 for text in (row[0], row[1 + column])]
    assert [text.text for text in named(panel, "table")[0].iter(SVG + "text")] == expected


printed = subprocess.check_output([os.environ["PROGRAM"], EXAMPLE, "hotel.svg"], text=True)
root = ElementTree.parse("hotel.svg").getroot()
check_animations(root)
panels = named(root, "panel")
assert len(panels) == 3
for column, panel in enumerate(panels):
    check_motion(panel)
    check_table(panel, column, printed)
