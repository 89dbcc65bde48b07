#!/usr/bin/env python3
# Reads the built program's SVG back, and checks where its dots and its band really are.
import datetime, math, os, random, re, subprocess
import xml.etree.ElementTree as xml

SVG = "{http://www.w3.org/2000/svg}"
CENTER, INNER, OUTER = (470, 550), 78, 362
DAY = 86400


def draw(dropouts, spans):
    with open("dropouts", "w") as file:
        file.writelines(f"{time}\n" for time in dropouts)
    with open("spans", "w") as file:
        file.writelines(f"{first},{last}\n" for first, last in spans)
    command = [os.environ["PROGRAM"], "dropouts", "spans", "--shortest", "30m", "--shuffles", "19"]
    return xml.fromstring(subprocess.run(command, capture_output=True, check=True).stdout)


# Turns a path of M, L, A and Z steps into short straight edges.
def edges_of(path):
    for command, arguments in re.findall(r"([MLAZ])([^MLAZ]*)", path):
        numbers = [float(word) for word in arguments.split()]
        if command == "M":
            start = at = complex(*numbers)
            continue
        to = start if command == "Z" else complex(*numbers[-2:])
        if command == "A" and to != at:
            radius, half = numbers[0], (to - at) / 2
            sweep = 1 if numbers[4] else -1
            pivot = at + half + sweep * 1j * half / abs(half) * math.sqrt(radius**2 - abs(half) ** 2)
            step = ((to - pivot) / (at - pivot)) ** (1 / 12)
            for _ in range(11):
                previous, at = at, pivot + (at - pivot) * step
                yield previous, at
        yield at, to
        at = to


def is_painted(point, edges):
    winding = 0
    for a, b in edges:
        if (a.imag <= point.imag) != (b.imag <= point.imag):
            if a.real + (b.real - a.real) * (point.imag - a.imag) / (b.imag - a.imag) > point.real:
                winding += 1 if b.imag > a.imag else -1
    return winding != 0


# With `late`, it's a log of checks every five minutes, stamped that much early or late.
def check(period, late=0):
    end = 6 * DAY
    spans = [(3 * DAY, end), (0, DAY), (DAY // 2, 2 * DAY), (2 * DAY + 900, 2 * DAY + 1800)]
    is_monitored = lambda time: any(first <= time <= last for first, last in spans)
    repeats = [time for time in range(700, end, period) if is_monitored(time)]
    others = [5000, 5000, 2 * DAY + 40_000, 4 * DAY + 77]
    if late:
        repeats = [time + late * (-1) ** turn for turn, time in enumerate(repeats)]
        others = [time + (700 - time) % 300 for time in others]
    dropouts = repeats + others
    picture = draw(dropouts, spans)

    def place(time):
        radius = INNER + (OUTER - INNER) * time / end
        angle = math.tau * (time - 700) / period
        return complex(*CENTER) + radius * complex(math.sin(angle), -math.cos(angle))

    drawn = []
    for dot in picture.iter(SVG + "circle"):
        stamp = dot.find(SVG + "title").text.replace("Z", "+00:00")
        time = datetime.datetime.fromisoformat(stamp).timestamp()
        drawn.append(time)
        assert abs(complex(float(dot.get("cx")), float(dot.get("cy"))) - place(time)) < 0.02, time
        kind = "repeat" if time in repeats else "other" if is_monitored(time) else "stray"
        assert dot.get("class") == kind, time
    assert sorted(drawn) == sorted(dropouts)

    edges = list(edges_of(picture.find(f"{SVG}g[@id='track']/{SVG}path").get("d")))
    near_ends = [time + side for span in spans for time in span for side in (-30, 30)]
    for time in near_ends + random.Random(1).sample(range(end), 400):
        assert is_painted(place(time), edges) == is_monitored(time), time


check(19_043)  # The turns are drawn apart.
check(2_231)  # They're drawn touching.
check(3_900, late=2)  # The dots aren't moved to the ticks.
