#!/usr/bin/env python3
# Reads the built program's SVG back, and checks where its dots and its band really are.
import cmath, collections, datetime, math, random, re
import xml.etree.ElementTree as xml
from tool import DAY, SVG, dots_of, search

CENTER, INNER, OUTER = (470, 550), 78, 362


def draw(dropouts, spans):
    _, chart = search(dropouts, spans, "--shortest 30m --shuffles 19", start=0)
    return xml.fromstring(chart)


# Turns a path of M, L, A and Z steps into short straight edges.
def edges_of(path):
    for command, arguments in re.findall(r"([MLAZ])([^MLAZ]*)", path):
        numbers = [float(word) for word in arguments.split()]
        if command == "M":
            start = at = complex(*numbers)
            continue
        to = start if command == "Z" else complex(*numbers[-2:])
        if command == "A" and to != at:
            radius, half = numbers[0], (to - at) / 2
            sweep = 1 if numbers[4] else -1
            depth = math.sqrt(radius**2 - abs(half) ** 2)
            pivot = at + half + sweep * 1j * half / abs(half) * depth
            step = ((to - pivot) / (at - pivot)) ** (1 / 12)
            for _ in range(11):
                previous, at = at, pivot + (at - pivot) * step
                yield previous, at
        yield at, to
        at = to


# The edges of the band that cross each row of pixels.
def band_of(picture):
    rows = collections.defaultdict(list)
    for a, b in edges_of(picture.find(f"{SVG}g[@id='track']/{SVG}path").get("d")):
        for row in range(int(min(a.imag, b.imag)), int(max(a.imag, b.imag)) + 1):
            rows[row].append((a, b))
    return rows


def is_painted(point, band):
    winding = 0
    for a, b in band[int(point.imag)]:
        if (a.imag <= point.imag) != (b.imag <= point.imag):
            if a.real + (b.real - a.real) * (point.imag - a.imag) / (b.imag - a.imag) > point.real:
                winding += 1 if b.imag > a.imag else -1
    return winding != 0


def time_of(dot):
    return round(datetime.datetime.fromisoformat(dot.stamp.replace("Z", "+00:00")).timestamp(), 3)


# With `late`, it's a log of checks every five minutes, stamped that much early or late.
def check(period, late=0):
    end = 6 * DAY
    spans = [(3 * DAY, end), (0, DAY), (DAY // 2, 2 * DAY), (2 * DAY + 900, 2 * DAY + 1800)]
    is_monitored = lambda time: any(first <= time <= last for first, last in spans)
    repeats = [time for time in range(700, end, period) if is_monitored(time)]
    others = [5000, 5000, 2 * DAY + 40_000, 4 * DAY + 77]
    if late:
        repeats = [time + late * (-1) ** turn for turn, time in enumerate(repeats)]
        others = [time + (700 - time) % 300 for time in others]
    dropouts = repeats + others
    picture = draw(dropouts, spans)

    def place(time):
        radius = INNER + (OUTER - INNER) * time / end
        angle = math.tau * (time - 700) / period
        return complex(*CENTER) + radius * complex(math.sin(angle), -math.cos(angle))

    drawn = []
    for dot in dots_of(picture):
        time = time_of(dot)
        drawn.append(time)
        assert abs(dot.place - place(time)) < 0.02, time
        kind = "repeat" if time in repeats else "other" if is_monitored(time) else "stray"
        assert dot.kind == kind, time
    assert sorted(drawn) == sorted(dropouts)

    band = band_of(picture)
    near_ends = [time + side for span in spans for time in span for side in (-30, 30)]
    for time in near_ends + random.Random(1).sample(range(end), 400):
        assert is_painted(place(time), band) == is_monitored(time), time


check(19_043)  # The turns are drawn apart.
check(2_231)  # They're drawn touching.
check(3_900, late=2)  # The dots aren't moved to the ticks.


def seconds(text):
    units = {"d": DAY, "h": 3600, "m": 60, "s": 1}
    return sum(float(count) * units[unit] for count, unit in re.findall(r"([\d.]+)([dhms])", text))


# The period and a time that's straight up. The label's period is rounded, so the first and the
# last dot settle it.
def winding_of(picture, dots):
    label = seconds(picture.find(f".//{SVG}text[@class='turn middle']").text)
    turn_of = lambda point: cmath.phase((point - complex(*CENTER)) * 1j) / math.tau
    (first, start, _), (last, end, _) = min(dots, key=lambda d: d[0]), max(dots, key=lambda d: d[0])
    part = turn_of(end) - turn_of(start)
    turns = round((last - first) / label - part) + part
    period = (last - first) / turns

    # The label is rounded to the millisecond, and then to a tenth of a second or a whole one.
    rounding = 0.0005 + (0.05 if label < DAY else 0.5)
    assert abs(period - label) < rounding + 3e-5 * label / turns, label
    return period, first - turn_of(start) * period


# The radius of each time, and whether any is squeezed. The time before monitoring starts gets at
# most half as much room as the spans do, and so does the time after it ends. The nearer half of
# that room is to scale.
def scale_of(first, start, end, last):
    quarter = (end - start) / 4
    start, end = max(start - quarter, first), min(end + quarter, last)
    before, after = min(start - first, quarter), min(last - end, quarter)

    def radius(time):
        if time < start:
            along = before * (time - first) / (start - first)
        elif time > end:
            along = before + end - start + after * (time - end) / (last - end)
        else:
            along = before + time - start
        return INNER + (OUTER - INNER) * along / (before + end - start + after)

    return radius, before < start - first or after < last - end


# Checks the chart of any record, whatever was found in it. Returns whether it has a rhythm.
def read_back(dropouts, spans, winding=None):
    picture = draw(dropouts, spans)
    dots = [(time_of(dot), dot.place, dot.kind) for dot in dots_of(picture)]
    assert sorted(time for time, _, _ in dots) == sorted(dropouts)

    period, top = winding or winding_of(picture, dots)
    ends = [time for span in spans for time in span]
    first, last = min(dropouts + ends), max(dropouts + ends)
    is_monitored = lambda time: any(start <= time <= end for start, end in spans)
    radius, is_squeezed = scale_of(first, min(ends), max(ends), last)
    assert any("squeezed" in text for text in picture.itertext()) == is_squeezed
    angle = lambda time: math.tau * (time - top) / period
    place = lambda time: complex(*CENTER) + cmath.rect(radius(time), angle(time)) / 1j
    for time, point, kind in dots:
        assert abs(point - place(time)) < 0.05, time
        assert kind in (["other", "repeat"] if is_monitored(time) else ["stray"]), time

    # The time that it takes to move a fifth of a pixel along the innermost turn.
    blur = 0.2 / (math.tau * INNER) * period
    rng, band = random.Random(1), band_of(picture)
    near_ends = [time + side * 2 * blur for time in ends for side in (-1, 1)]
    anywhere = [rng.uniform(first, last) for _ in range(400)]
    for time in near_ends + anywhere + [rng.uniform(min(ends), max(ends)) for _ in range(100)]:
        if first <= time <= last and all(abs(time - end) > blur for end in ends):
            assert is_painted(place(time), band) == is_monitored(time), time

    red = [(time - top) / period for time, _, kind in dots if kind == "repeat"]
    headline = picture.find(SVG + "title").text
    if headline == "No rhythm found":
        assert not red
        return False
    assert headline.endswith("every " + picture.find(f".//{SVG}text[@class='turn middle']").text)
    evidence = picture.find(f"{SVG}text[@class='evidence']").text
    hits, chances, margin = re.match(r"(\d+) of (\d+) .* within (.*)\.$", evidence).groups()
    turns = [round(turn) for turn in red]
    assert 3 <= len(red) == len(set(turns)) == int(hits) <= int(chances), evidence
    assert math.gcd(*(turn - turns[0] for turn in turns)) == 1, turns
    assert all(abs(turn - round(turn)) < (seconds(margin) + 0.1) / period + 1e-4 for turn in red)
    return True


def random_record(rng):
    start, days = rng.choice([0, -2 * DAY, 1_772_409_600]), rng.randint(2, 7)
    end = start + days * DAY
    cuts = sorted(rng.sample(range(start, end), 2 * rng.randint(2, 12)))
    spans = rng.choice([
        [(start, end)],
        [(start + day * DAY + 9 * 3600, start + day * DAY + 17 * 3600) for day in range(days)],
        [(time, time + 1500) for time in range(start, end, 3700)],
        list(zip(cuts[::2], cuts[1::2])) + [(cuts[1], cuts[2]), (cuts[0], cuts[0])],
        [(cut, cut + rng.randint(0, DAY)) for cut in cuts],
    ])

    # Some are before the first span or after the last.
    beyond = rng.choice([0, 0, DAY])
    times = [rng.uniform(start - beyond, end + beyond) for _ in range(rng.randint(10, 60))]
    times += rng.choice(spans)
    if rng.random() < 0.6:
        expiries = range(start, end, rng.randint(1800, 15_000))
        times += [time + rng.uniform(0, 20) for time in expiries if rng.random() < 0.9]
    dropouts = rng.choice([
        [round(time, 3) for time in times],
        [int(time) + again for time in times for again in (0, 0, 7)],
        [math.ceil(time / 60) * 60 + rng.randint(0, 4) for time in times],
        [math.ceil(time / 300) * 300 + rng.randint(-2, 2) for time in times],
    ])

    rng.shuffle(dropouts)
    rng.shuffle(spans)
    return dropouts, spans


# Too few dropouts to score are wound at an eighth of the record, from its start.
for few in [[], [DAY], [5000, 5000], [-DAY, 9 * DAY], [700 - 20_000 * DAY, 5000]]:
    assert not read_back(few, [(0, DAY), (3 * DAY, 4 * DAY)], winding=(DAY / 2, 0))

# Records with many kinds of span and logger are drawn right, whatever is found in them.
rhythms = 0
for seed in range(60):
    print("record", seed)
    rhythms += read_back(*random_record(random.Random(seed)))
assert 15 <= rhythms <= 45, "charts with and without a rhythm have to be tried"
