#!/usr/bin/env python3
"""Reads saved pictures as a browser would, and checks what they show.

It tries the example, and then made-up hotels with other heights, cars, times and porters. Every time
here is in the hotel's milliseconds.
"""
import itertools
import os
import pathlib
import random
import re
import subprocess
import xml.etree.ElementTree as ElementTree
from collections import Counter, namedtuple

SVG = "{http://www.w3.org/2000/svg}"
EXAMPLE = pathlib.Path(__file__).resolve().parent.parent / "examples" / "grand-meridian.txt"
EXAMPLE_GUESTS, EXAMPLE_BAGS = 83, 59  # the sums of its lines
LEAD_IN = 3000  # The film starts this long before the first guest arrives.
REASONS = ["going the other way", "car full", "no room for bags", "party won't split", "doors closing", "not their car"]

# `figures` counts each (name, time, from, to, "#guest" or "#bag"). It's none if a seed picks them.
Hotel = namedtuple("Hotel", "text times cars first_arrival figures speed staff", defaults=[None])

# `service` has the service cars' positions among the cars, and `checked` each bag's (time, floor).
Staff = namedtuple("Staff", "count trolley load drop service checked")
Change = namedtuple("Change", "start end before after")
Car = namedtuple("Car", "place door width height")
Ride = namedtuple("Ride", "car start end leaves goal")
Dots = namedtuple("Dots", "floor guests appear vanish reasons")


def named(parent, name):
    return parent.findall(f".//*[@class='{name}']")


def changes(track):
    pairs = zip(track, track[1:])
    return [Change(start, end, a, b) for (start, a), (end, b) in pairs if a != b]


def join_passages(steps, corridor):
    """Makes one step of the three that pass behind the shafts: a walk, a jump and another walk."""
    joined, rest = [], list(steps)
    while rest:
        step = rest.pop(0)
        if joined and (step.before[0] > corridor) != (step.after[0] > corridor):
            assert step.start == step.end
            first, last = joined.pop(), rest.pop(0)
            assert first.end == step.start == last.start
            step = Change(first.start, last.end, first.before, last.after)
        joined.append(step)
    return joined


def value_at(track, time):
    """At a jump, this is the value after it."""
    for (start, before), (end, after) in zip(track, track[1:]):
        if start <= time < end:
            share = (time - start) / (end - start)
            return tuple(a + (b - a) * share for a, b in zip(before, after))


def holds(track, value, start, end):
    """Whether the track has this value, and no other, from the start to the end."""
    since = None
    for time, key in track:
        since = None if key != value else time if since is None else since
        if since is not None and since <= start and end <= time:
            return True
    return False


class Picture:
    def __init__(self, hotel, *options):
        pathlib.Path("hotel.txt").write_text(hotel.text)
        command = [os.environ["PROGRAM"], "hotel.txt", "hotel.svg", "--speed", str(hotel.speed), *options]
        self.hotel = hotel
        self.printed = subprocess.check_output(command, text=True)
        self.root = ElementTree.parse("hotel.svg").getroot()
        self.panels = named(self.root, "panel")
        self.floors = {
            int(label.text): (float(wall.get("y")), float(wall.get("y")) + float(wall.get("height")))
            for label, wall in zip(named(self.root, "floor"), named(self.root, "wall"))
        }
        self.shafts = [(float(each.get("x")), float(each.get("width"))) for each in named(self.root, "shaft")]
        self.corridor = sum(self.shafts[-1])  # where it begins

    def keys(self, group):
        """Returns the (time, numbers) of the transform that animates this group."""
        animation = group.find(SVG + "animateTransform")
        if animation is None:
            numbers = re.search(r"\((.*)\)", group.get("transform"))[1]
            return [(time, tuple(map(float, numbers.split()))) for time in (-10**12, 10**12)]

        values = [tuple(map(float, value.split())) for value in animation.get("values").split(";")]
        return list(zip(self.key_times(animation), values))

    def tracks(self, group, attribute, read):
        """Returns the (time, value) of each animation of this attribute, from the outside in."""
        animations = group.findall(f".//{SVG}animate[@attributeName='{attribute}']")
        return [list(zip(self.key_times(each), map(read, each.get("values").split(";")))) for each in animations]

    def span(self, group):
        """Returns when this group appears, and when it vanishes or the film ends."""
        times = [time for time, value in self.tracks(group, "display", str)[0] if value == "inline"]
        return times[0], times[-1]

    def key_times(self, animation):
        length = float(animation.get("dur").rstrip("s")) * 1000 * self.hotel.speed
        start = self.hotel.first_arrival - LEAD_IN
        return [round(start + float(share) * length) for share in animation.get("keyTimes").split(";")]

    def steps(self, figure):
        return join_passages(changes(self.keys(figure)), self.corridor)

    def floor_of(self, point):
        [number] = [each for each, (top, level) in self.floors.items() if top < point[1] < level]
        return number

    def cars(self, panel):
        cars = []
        for back, doors in zip(named(panel, "cars")[0], named(panel, "doors")[0]):
            left, mirror = doors.findall(SVG + "g")
            place, door, box = self.keys(back), self.keys(left), back.find(SVG + "rect")
            assert self.keys(doors) == place and self.keys(mirror[0]) == door
            cars.append(Car(place, door, float(box.get("width")), float(box.get("height"))))
        return sorted(cars, key=lambda car: car.place[0][1])  # This is the order of their letters.

    def is_service(self, car):
        return self.hotel.staff is not None and car in self.hotel.staff.service

    def porters(self, panel):
        """Returns each porter's figure, and for each of their bags its figure and when it's shown."""
        return [
            (porter[1], [(bag.find(f".//{SVG}use[@href='#checked']/.."), *self.span(bag)) for bag in porter[2:]])
            for porter in named(panel, "porters")[0]
        ]

    def groups(self, panel):
        """Returns each group's story, and the kind and the steps of each of its figures."""
        groups = []
        for group in named(panel, "guests")[0]:
            figures = [each for each in group.iter() if each.find(SVG + "use") is not None]
            paths = [(each.find(SVG + "use").get("href"), self.steps(each)) for each in figures]
            groups.append((group.find(f".//{SVG}title").text, paths))
        return groups


def check_animations(root):
    """A browser ignores an animation whose keys are malformed."""
    animations = [each for each in root.iter() if each.get("keyTimes")]
    assert len({each.get("dur") for each in animations}) == 1
    for animation in animations:
        times = [float(time) for time in animation.get("keyTimes").split(";")]
        assert times == sorted(times) and times[0] == 0 and times[-1] == 1
        assert len(times) == len(animation.get("values").split(";"))


SHUT, OPEN = (1, 1), (0, 1)


def check_cars(picture, panel):
    """A car moves only with its doors shut, and it and its doors take the described times."""
    cars, times = picture.cars(panel), picture.hotel.times
    assert [picture.floor_of(car.place[0][1]) for car in cars] == [at for _, at in picture.hotel.cars]
    for car in cars:
        for move in changes(car.place):
            assert holds(car.door, SHUT, move.start, move.end)
            assert move.end - move.start == times["travel"]
            assert abs(picture.floor_of(move.after) - picture.floor_of(move.before)) == 1
        for swing in changes(car.door):
            assert swing.end - swing.start == times[{OPEN: "open", SHUT: "close"}[swing.after]]


def is_inside(point, time, car):
    left, top = value_at(car.place, time)
    return left < point[0] < left + car.width and top < point[1] < top + car.height


def check_guests(picture, panel):
    """A group steps through one car's open doors, rides in it straight to its floor, and steps out."""
    cars, hotel = picture.cars(panel), picture.hotel
    seen, stays = Counter(), [[] for _ in cars]
    for story, paths in picture.groups(panel):
        name, start, goal = re.match(r"(.*) \(\d+ guest.*\), from floor (\d+) to (\d+),", story).groups()
        start, goal = int(start), int(goal)
        step = 1 if goal > start else -1
        first_ride = paths[0][1][2]
        [number] = [n for n, car in enumerate(cars) if is_inside(first_ride.before, first_ride.start, car)]
        car = cars[number]
        assert not picture.is_service(number)
        for kind, (walk, board, *rides, alight) in paths:
            seen[name, walk.end, start, goal, kind] += 1
            floors = [picture.floor_of(each.after) for each in (walk, board, *rides, alight)]
            assert floors == [start, *range(start, goal + step, step), goal]
            assert not any(is_inside(each.after, each.end, car) for each in (walk, alight))
            for each in board, alight:
                assert holds(car.door, OPEN, each.start, each.end)
                assert each.end - each.start == hotel.times[kind.lstrip("#")]
            for ride in rides:
                assert is_inside(ride.before, ride.start, car) and is_inside(ride.after, ride.end, car)
            stays[number].append((board.start, alight.end))

    for porter, bags in picture.porters(panel):
        for steps in [picture.steps(porter)] + [picture.steps(bag)[:-1] for bag, _, _ in bags]:
            for ride in rides_of(picture, cars, steps):
                stays[ride.car].append((ride.start, ride.end))

    for (spaces, _), stay in zip(hotel.cars, stays):
        assert all(sum(start <= now < end for start, end in stay) <= spaces for now, _ in stay)

    if hotel.figures is None:
        assert seen.total() == EXAMPLE_GUESTS + EXAMPLE_BAGS
    else:
        assert seen == hotel.figures


HALF_WIDTH = 3.7  # of the widest figure


def check_clear_of_shafts(picture, cars, steps):
    """After each of these steps, and all through it, a figure is wholly in a car or in the corridor."""
    for step in steps:
        ends = [(step.after, step.end)] + [(step.before, step.start)] * (step.start < step.end)
        sides = [((x + side, y), time) for (x, y), time in ends for side in (-HALF_WIDTH, HALF_WIDTH)]
        in_corridor = all(x >= picture.corridor for (x, _), _ in sides)
        assert in_corridor or any(all(is_inside(*side, car) for side in sides) for car in cars)


def check_stepping_out(picture, panel):
    """Once a guest or a bag is in a car, it's never seen in a shaft."""
    cars = picture.cars(panel)
    for figure in named(panel, "guests")[0].findall(f".//{SVG}use/.."):
        check_clear_of_shafts(picture, cars, changes(picture.keys(figure))[2:])


def rides_of(picture, cars, steps):
    """Divides a porter's or a checked bag's steps into rides, each straight from corridor to corridor."""
    rides, steps = [], list(steps)
    while steps:
        last = next(at for at, step in enumerate(steps) if step.after[0] > picture.corridor)
        (board, *moves, alight), steps = steps[: last + 1], steps[last + 1 :]
        [number] = [n for n, car in enumerate(cars) if is_inside(moves[0].before, moves[0].start, car)]
        assert all(holds(cars[number].door, OPEN, each.start, each.end) for each in (board, alight))
        assert all(is_inside(move.after, move.end, cars[number]) for move in moves)

        start, goal = picture.floor_of(board.before), picture.floor_of(alight.after)
        way = 1 if goal > start else -1
        assert [picture.floor_of(each.after) for each in (board, *moves)] == [*range(start, goal + way, way)]
        rides.append(Ride(number, board.start, alight.end, moves[0].start, goal))
    return rides


def check_porters(picture, panel):
    """Porters go from the lobby and back in their own cars, with bags that each reach their floor."""
    cars, staff, porters = picture.cars(panel), picture.hotel.staff, picture.porters(panel)
    assert len(porters) == (staff.count if staff else 0)
    assert named(panel, "porters")[0].find(f".//{SVG}animate[@attributeName='fill']") is None
    for porter, bags in porters:
        assert porter.find(SVG + "use").get("href") == "#porter"
        place, rides = picture.keys(porter), rides_of(picture, cars, picture.steps(porter))
        assert picture.floor_of(place[0][1]) == picture.floor_of(place[-1][1]) == 1
        assert all(picture.is_service(ride.car) == bool(staff.service) for ride in rides)
        assert all(ride.end < place[-1][0] for ride in rides)
        check_clear_of_shafts(picture, cars, changes(place))
        assert all(count <= staff.trolley for count in Counter(taken for _, taken, _ in bags).values())
        for bag, taken, delivered in bags:
            *steps, drop = picture.steps(bag)
            assert (drop.start, drop.end) == (delivered - staff.drop, delivered)
            assert picture.floor_of(steps[0].before) == 1 and taken + staff.load <= steps[0].start
            check_clear_of_shafts(picture, cars, changes(picture.keys(bag)))

            # It's on every ride that its porter takes meanwhile, and they stay with it as it's dropped.
            along = [(ride.car, ride.leaves, ride.goal) for ride in rides if taken < ride.leaves < delivered]
            assert [(ride.car, ride.leaves, ride.goal) for ride in rides_of(picture, cars, steps)] == along
            assert holds(place, value_at(place, drop.start), drop.start, drop.end)
            assert picture.floor_of(drop.after) == picture.floor_of(value_at(place, drop.start))

    # No two porters stand in the same place.
    tracks = [picture.keys(porter) for porter, _ in porters]
    for time in {(start + end) / 2 for track in tracks for (start, _), (end, _) in zip(track, track[1:])}:
        still = [value_at(track, time) for track in tracks if holds(track, value_at(track, time), time - 1, time + 1)]
        standing = [point for point in still if point[0] > picture.corridor]
        assert len(set(standing)) == len(standing)


def check_desk(picture, panel):
    """The desk always shows one count: the bags that have come, and aren't yet with a porter."""
    staff, desks = picture.hotel.staff, named(panel, "desk")
    assert len(desks) == (staff is not None)
    for desk in desks:
        piles = [(pile, picture.tracks(pile, "display", str)) for pile in desk.findall(SVG + "g")]
        came = [at for at, _ in staff.checked]
        taken = [time for _, bags in picture.porters(panel) for _, time, _ in bags]
        for now in {time + offset for time in [picture.hotel.first_arrival, *came, *taken] for offset in (-0.5, 0.5)}:
            [pile] = [pile for pile, tracks in piles if not tracks or holds(tracks[0], "inline", now, now)]
            bags = sum(time < now for time in came) - sum(time < now for time in taken)
            assert pile.find(SVG + "text").text == f"{bags} {'bag' if bags == 1 else 'bags'} at the desk"
            assert len(pile.findall(SVG + "use")) == min(bags, 10)


def watch_bags(picture, panel):
    """Works out the table's rows about bags. Those for one floor leave the desk oldest first."""
    bags = [bag for _, own in picture.porters(panel) for bag in own]
    drawn = [(picture.floor_of(picture.keys(bag)[-1][1]), taken, delivered) for bag, taken, delivered in bags]
    checked = sorted((floor, at) for at, floor in picture.hotel.staff.checked) if picture.hotel.staff else []
    waits = []
    for (floor, taken, delivered), (owners, at) in zip(sorted(drawn, key=lambda bag: bag[:2]), checked, strict=True):
        assert floor == owners and at <= taken
        waits.append(delivered - at)

    if not waits:
        return {}
    return {
        "Typical wait for a bag": clock(covering(50, waits)),
        "Worst wait for a bag": clock(max(waits)),
        "Last bag delivered at": clock(max(delivered for _, _, delivered in drawn)),
    }


def shade(wait):
    """Guests go from blue through salmon to red, which they reach after two minutes."""
    stops = [(0, (104, 138, 170)), (60_000, (232, 132, 104)), (120_000, (204, 8, 28))]
    return value_at(stops, wait) or stops[-1][1]


def check_looks(picture, panel):
    """A group can be seen from arriving until it's delivered. It reddens until it boards."""
    for group, (_, paths) in zip(named(panel, "guests")[0], picture.groups(panel)):
        arrives, boards, delivered = milestones(paths)
        display = picture.tracks(group, "display", str)[0]
        [opacity] = picture.tracks(group, "opacity", float)
        assert holds(display, "inline", arrives, delivered) and holds(opacity, 1, arrives, delivered)

        bars = group.findall(f".//{SVG}path[@class='party']/..")
        assert [picture.span(bar) for bar in bars] == [(arrives, boards)] * (count_guests(paths) > 1)

        # One who boards at once has a color that never changes.
        colors = picture.tracks(group, "fill", lambda text: tuple(bytes.fromhex(text[1:])))
        assert len(colors) == (boards > arrives)
        for color in colors:
            for time in [time for time, _ in color] + list(range(arrives, delivered, 5000)):
                shown = value_at(color, time) or color[-1][1]
                expected = shade(min(max(time, arrives), boards) - arrives)
                assert all(abs(a - b) <= 0.51 for a, b in zip(shown, expected))  # Channels are whole.


def milestones(paths):
    """Returns when a group arrives, starts to step in, and has stepped out."""
    return paths[0][1][0].end, paths[0][1][1].start, paths[-1][1][-1].end


def count_guests(paths):
    return sum(kind == "#guest" for kind, _ in paths)


def clock(time):
    minutes, seconds = divmod((time + 500) // 1000, 60)
    return f"{minutes}:{seconds:02}" if minutes < 60 else f"{minutes // 60}:{minutes % 60:02}:{seconds:02}"


def covering(percent, times):
    """Returns the shortest of these times that this share of them don't exceed."""
    return min(time for time in times if 100 * sum(each <= time for each in times) >= percent * len(times))


def watch_times(picture, panel):
    """Works out the table's times with a stopwatch, from the figures' motion alone."""
    waits, totals, ends = [], [], []
    for story, paths in picture.groups(panel):
        arrives, boards, delivered = milestones(paths)
        assert f"waited {clock(boards - arrives)}." in story
        guests = count_guests(paths)
        waits += [boards - arrives] * guests
        totals += [delivered - arrives] * guests
        ends.append(delivered)

    return {
        "Typical wait": clock(covering(50, waits)),
        "9 in 10 wait at most": clock(covering(90, waits)),
        "Worst wait": clock(max(waits)),
        "Typical wait and ride": clock(covering(50, totals)),
        "Worst wait and ride": clock(max(totals)),
        "Last guest delivered at": clock(max(ends)),
    }


def reason_labels(panel):
    """Returns the reason that the table gives for each color."""
    table = list(named(panel, "table")[0].iter())
    return {dot.get("fill"): label.text for dot, label in zip(table, table[1:]) if dot.tag == SVG + "circle"}


def read_dots(picture, panel):
    """Returns the dots over each group that was passed by."""
    labels, result = reason_labels(panel), []
    for dots in named(panel, "dots")[0]:
        colored, circles = dots.find(SVG + "g"), dots.findall(f".//{SVG}circle")
        [reasons] = picture.tracks(dots, "fill", labels.get) or [[(0, labels[colored.get("fill")])]]
        floor = picture.floor_of((0, float(circles[0].get("cy"))))
        result.append(Dots(floor, len(circles), *picture.span(dots), {reason for _, reason in reasons}))
    return result


def count_dots(picture, panel):
    """Counts the guests who get a dot, and those whose dot ever has each color in the table."""
    counts = dict.fromkeys(["Guests passed by", *reason_labels(panel).values()], 0)
    for dots in read_dots(picture, panel):
        for label in ["Guests passed by", *dots.reasons]:
            counts[label] += dots.guests
    return {label: str(count) for label, count in counts.items()}


def check_table(picture, panel, column):
    """The picture's table is the one that was printed, and it says what the picture shows."""
    rows = [re.split(r"\s\s+", line.strip()) for line in picture.printed.splitlines()]
    printed = {row[0]: row[1 + column] for row in rows if len(row) == 4}
    drawn = [text.text for text in named(panel, "table")[0].iter(SVG + "text")]
    assert drawn == [text for row in printed.items() for text in row]
    bag_rows = watch_bags(picture, panel)
    assert printed == watch_times(picture, panel) | count_dots(picture, panel) | bag_rows

    # The report begins with a title, a line about porters if any bag is checked, and a blank line.
    _title, *below = rows
    if bag_rows:
        porters_line, *below = below
        assert porters_line[0] in [note.text for note in named(picture.root, "note")]
    _blank, rule_names, *_ = below
    assert named(panel, "rule")[0].text == rule_names[column]
    who = "Guests" if bag_rows else "All"
    assert named(panel, "cell done")[0].text == f"{who} delivered at {printed['Last guest delivered at']}"

    # The reasons have no best cell, and nor has a row in which the rules are all tied.
    values = [[[int(part) for part in cell.split(":")] for cell in row[1:]] for row in rows if len(row) == 4]
    ranks = [[(len(value), value) for value in row] for row in values]
    best = [
        label not in REASONS and min(row) == row[column] != max(row) for label, row in zip(printed, ranks, strict=True)
    ]
    cells = list(named(panel, "table")[0].iter(SVG + "text"))[1::2]
    assert [cell.get("class") == "cell best" for cell in cells] == best


def check_longest_wait(picture, panel):
    """The printed story of the longest wait is that of a group which waited longest."""
    waits = [(milestones(paths)[1] - milestones(paths)[0], story) for story, paths in picture.groups(panel)]
    rule = named(panel, "rule")[0].text
    longest = [f"  {rule}: {story}" for wait, story in waits if wait == max(waits)[0]]
    assert set(longest) & set(picture.printed.splitlines())


def crowds(picture, panel):
    """Returns each moment at which someone arrives or boards, and how many are then waiting."""
    stays = [(*milestones(paths)[:2], count_guests(paths)) for _, paths in picture.groups(panel)]
    moments = sorted({time for stay in stays for time in stay[:2]})
    return [(now, sum(guests for start, end, guests in stays if start <= now < end)) for now in moments]


def check_charts(picture):
    """The charts count the drawn guests on one scale, and an unanimated film shows the worst crowd."""
    counts = [crowds(picture, panel) for panel in picture.panels]
    most = max(guests for each in counts for _, guests in each)
    for panel, expected in zip(picture.panels, counts):
        steps = re.findall(r"H([\d.]+)V([\d.]+)", named(panel, "area")[0].get("d"))
        playhead = panel.find(f".//{SVG}path[@class='playhead']/..")
        sweep = picture.keys(playhead)
        for (x, y), (time, guests) in zip(steps, expected, strict=True):
            assert abs(float(x) - value_at(sweep, time)[0]) < 0.06  # They have one place.
            assert abs(float(y) - (70 - 50 * guests / max(most, 1))) < 0.06

        poster = float(re.search(r"\((\S+)", playhead.get("transform"))[1])
        worst = [time for each in counts for time, guests in each if guests == most]
        assert any(abs(poster - value_at(sweep, time)[0]) < 0.006 for time in worst)


def departures(picture, panel):
    """Returns the car's name, the floor and the time, for each floor that a guests' car leaves."""
    return {
        (chr(ord("A") + number), picture.floor_of(move.before), move.start)
        for number, car in enumerate(picture.cars(panel))
        for move in changes(car.place)
        if not picture.is_service(number)
    }


def check_passes(picture, panel):
    """A story counts the cars that left while its group waited, and its dots last until it boards."""
    leaving, expected = departures(picture, panel), []
    for story, paths in picture.groups(panel):
        (arrives, boards, _), floor = milestones(paths), picture.floor_of(paths[0][1][0].after)
        counts = re.findall(r"([a-z][a-z' ]+) \((\d+)\)", story.partition("Passed by: ")[2])
        times = sorted(time for _, at, time in leaving if at == floor and arrives <= time <= boards)

        # A car that leaves just as they board another may have been first or second.
        assert len(times) - times.count(boards) <= sum(int(count) for _, count in counts) <= len(times)
        if counts:
            expected.append((floor, count_guests(paths), times[0], boards, sorted(label for label, _ in counts)))

    assert sorted(expected) == sorted((*dots[:4], sorted(dots.reasons)) for dots in read_dots(picture, panel))


def check_captions(picture, panel):
    """A caption names a car as it leaves that floor, and no car leaves a guest without one."""
    leaving, dots, labels = departures(picture, panel), read_dots(picture, panel), reason_labels(panel)
    shown, next_on_floor = set(), {}
    for caption in reversed(named(panel, "captions")[0]):
        text, (appears, vanishes) = caption.find(SVG + "text"), picture.span(caption)
        floor = picture.floor_of((0, float(text.get("y"))))
        shown.add((text.text.split()[0], floor, appears))

        # It can be read for two of the viewer's seconds, unless another takes its place.
        film_end = picture.key_times(caption.find(SVG + "animate"))[-1]
        assert vanishes == min(appears + 2000 * picture.hotel.speed, next_on_floor.get(floor, film_end))
        next_on_floor[floor] = appears

        here = [each for each in dots if each.floor == floor and each.appear <= appears <= each.vanish]
        assert len(text) > 0
        for reason in text:
            assert labels[reason.get("fill")] == reason.text
            assert any(reason.text in each.reasons for each in here)
    assert shown <= leaving

    for _, [(_, (walk, board, *_)), *_] in picture.groups(panel):
        floor = picture.floor_of(walk.after)
        assert shown >= {each for each in leaving if each[1] == floor and walk.end <= each[2] < board.start}


def check_still(picture, moment):
    """A still has the cars and their doors where the film has them at that moment."""
    still = Picture(picture.hotel, "--still", str(moment / 1000))
    for panel, frozen in zip(picture.panels, still.panels):
        for car, stopped in zip(picture.cars(panel), still.cars(frozen), strict=True):
            for track, kept in (car.place, stopped.place), (car.door, stopped.door):
                expected = value_at(track, moment) or track[-1][1]
                assert all(abs(a - b) < 0.006 for a, b in zip(expected, kept[0][1]))  # It has two places.


def example():
    times = dict(travel=2000, open=2000, hold=2000, close=3000, guest=1000, bag=500)
    return Hotel(EXAMPLE.read_text(), times, [(10, 1), (10, 5), (14, 8)], 0, None, 5)


def made_up(seed):
    """Any step but travel may take no time, which puts several keys at one moment."""
    rng = random.Random(seed)
    floors = rng.randint(2, 12)
    times = {step: rng.choice([0, 1, 500, 1000, 3700]) for step in ("open", "hold", "close", "guest", "bag")}
    times["travel"] = rng.choice([1, 500, 1000, 4300])
    cars = [(rng.randint(1, 9), rng.randint(1, floors)) for _ in range(rng.randint(1, 4))]
    room = max(spaces for spaces, _ in cars)

    lines = [f"floors {floors}", "times " + " ".join(f"{step} {ms / 1000}" for step, ms in times.items())]
    lines += [f"car {spaces} floor {floor}" for spaces, floor in cars]
    figures, opening = Counter(), rng.choice([0, 33_300_000])
    for number in range(rng.randint(1, 10)):
        guests, at = rng.randint(1, 6), opening + 500 * rng.randint(0, 60)
        bags = rng.randint(0, guests * min(room - 1, 2))
        start, goal = rng.sample(range(1, floors + 1), 2)
        keyword = rng.choice(["guests", "party"])
        lines.append(f"{keyword} {guests} at {at / 1000} from {start} to {goal} bags {bags} named {number}")
        figures[str(number), at, start, goal, "#guest"] = guests
        figures[str(number), at, start, goal, "#bag"] = bags

    first_arrival = min(at for _, at, *_ in figures)
    return Hotel("\n".join(lines), times, cars, first_arrival, +figures, rng.choice([1, 5, 60]))


def with_porters(seed):
    """Adds porters and their parties to a made-up hotel, and service cars to about half of them."""
    hotel, rng = made_up(seed), random.Random(-seed)
    lines, cars, figures = hotel.text.splitlines(), list(hotel.cars), Counter(hotel.figures)
    floors, trolley = int(lines[0].split()[1]), rng.randint(1, 6)
    kinds = ["car"] * len(cars)
    for kind in rng.choice([["car"], ["car"], ["service"], ["service", "service"]]):
        place = rng.randint(0, len(cars))
        cars.insert(place, (trolley + rng.randint(1, 9), rng.randint(1, floors)))
        kinds.insert(place, kind)

    lines = [line for line in lines if not line.startswith("car ")]
    lines += [f"{kind} {spaces} floor {floor}" for kind, (spaces, floor) in zip(kinds, cars)]
    service = {number for number, kind in enumerate(kinds) if kind == "service"}
    staff = Staff(rng.randint(1, 5), trolley, rng.choice([1, 3000]), rng.choice([1, 500, 20_000]), service, [])
    lines.append(f"porters {staff.count} trolley {trolley} load {staff.load / 1000} drop {staff.drop / 1000}")
    for number in range(rng.randint(0, 6)):
        at, goal, bags = hotel.first_arrival + 500 * rng.randint(0, 20), rng.randint(2, floors), rng.randint(1, 5)
        lines.append(f"guests 1 at {at / 1000} to {goal} checked {bags} named owner {number}")
        figures[f"owner {number}", at, 1, goal, "#guest"] = 1
        staff.checked.extend([(at, goal)] * bags)

    return hotel._replace(text="\n".join(lines), cars=cars, figures=figures, staff=staff)


def with_blocks(seed):
    """Adds buses with blocks to a hotel with porters. Each guest is a party, so the seed picks nothing."""
    hotel, rng = with_porters(seed), random.Random(f"blocks {seed}")
    lines = hotel.text.splitlines()
    floors = int(lines[0].split()[1])
    for name in ["Alpine", "Nordic"]:
        lowest, highest = sorted(rng.choices(range(2, floors + 1), k=2))
        guests, at = rng.randint(1, 7), hotel.first_arrival + 500 * rng.randint(0, 20)
        block = f"{lowest}-{highest}"
        lines.append(f"bus {guests} at {at / 1000} over {guests} parties 1 checked {guests} to {block} named {name}")
        for turn, goal in zip(range(guests), itertools.cycle(range(lowest, highest + 1))):
            hotel.figures[f"{name}, party {turn + 1}", at + 1000 * turn, 1, goal, "#guest"] = 1
            hotel.staff.checked.append((at, goal))

    return hotel._replace(text="\n".join(lines))


def check(hotel):
    picture = Picture(hotel)
    check_animations(picture.root)
    assert len(picture.panels) == 3
    for column, panel in enumerate(picture.panels):
        check_cars(picture, panel)
        check_guests(picture, panel)
        check_stepping_out(picture, panel)
        check_porters(picture, panel)
        check_desk(picture, panel)
        check_looks(picture, panel)
        check_table(picture, panel, column)
        check_longest_wait(picture, panel)
        check_passes(picture, panel)
        check_captions(picture, panel)

    check_charts(picture)
    check_still(picture, hotel.first_arrival + 500 * random.Random(hotel.text).randint(0, 60))


hotels = [example()] + [made_up(seed) for seed in range(150)] + [with_porters(seed) for seed in range(100)]
for hotel in hotels + [with_blocks(seed) for seed in range(20)]:
    try:
        check(hotel)
    except Exception:
        print(f"in the picture of this hotel, at speed {hotel.speed}:\n{hotel.text}")
        raise
