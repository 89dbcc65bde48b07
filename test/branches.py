#!/usr/bin/env python3
# Runs the built program on logs with branches, and reads each panel of the chart back. Times are in
# seconds after START.
import cmath, datetime, math, random, re
import xml.etree.ElementTree as xml
from tool import DAY, START, SVG, dots_of, load, load_rows, run

CENTER, INNER, OUTER = complex(205, 170), 26, 150


def stamp(time):
    return f"{datetime.datetime.fromtimestamp(START + time, datetime.timezone.utc):%FT%TZ}"


# A log has each branch's times. A span is its start, its end and what follows them on its line.
def search_branches(log, spans, *options):
    dropouts = sorted(f"{stamp(time)},{name}" for name in log for time in log[name])
    result = run(dropouts, [f"{stamp(a)},{stamp(b)}{rest}" for a, b, rest in spans], *options)
    assert result.returncode == 0, result.stderr
    return result.stderr, xml.fromstring(result.stdout)


def stamps_by_kind(picture):
    dots, kinds = dots_of(picture), ["other", "stray", "repeat"]
    return {kind: sorted(dot.stamp for dot in dots if dot.kind == kind) for kind in kinds}


def shift_of(group):
    return complex(*map(float, re.findall(r"[\d.]+", group.get("transform"))))


# Checks that the panels have the summary's lines in its order, and that none reaches into another.
def check_layout(summary, picture):
    panels = picture.findall(SVG + "g[@class='panel']")
    lines = [text.text for panel in panels for text in panel.findall(SVG + "text")]
    told = [line.strip() for line in summary.splitlines()]
    assert [picture.find(SVG + "text").text + "."] + lines == told, lines

    width, height = float(picture.get("width")), float(picture.get("height"))
    assert picture.get("viewBox") == f"0 0 {width:g} {height:g}"
    corners = [shift_of(panel) for panel in panels]
    assert corners == sorted(set(corners), key=lambda at: (at.imag, at.real))
    for panel, at in zip(panels, corners):
        right = min([c.real for c in corners if c.real > at.real] + [width])
        bottom = min([c.imag for c in corners if c.imag > at.imag] + [height])
        header, body = panel.findall(SVG + "text"), shift_of(panel.find(SVG + "g"))
        assert float(header[-1].get("y")) + 10 < body.imag and at.imag + body.imag + 380 < bottom

        # A bold W is 14.2 pixels wide.
        assert at.real + max(780, 40 + 14.2 * header[0].text.count("W")) < right
    return panels


# Checks the summary, and that each panel has what its branch gets from files of its own.
def check(log, spans, expected, *options):
    summary, picture = search_branches(log, spans, *options)
    assert summary == expected, summary
    panels = check_layout(summary, picture)
    assert len(dots_of(picture)) == sum(map(len, log.values()))
    for panel in panels:
        name, verdict = panel[0].text.rsplit(": ", 1)
        times, dots = log.get(name, []), stamps_by_kind(panel)
        own = [(a, b) for a, b, rest in spans if rest == "," + name or not rest.startswith(",")]
        seen = [time for time in times if any(a <= time <= b for a, b in own)]
        assert sorted(dots["other"] + dots["repeat"]) == sorted(map(stamp, seen)), name
        assert dots["stray"] == sorted(stamp(time) for time in times if time not in seen), name
        check_places(panel, times, own)

        alone = run(map(stamp, times), [f"{stamp(a)},{stamp(b)}" for a, b in own], *options)
        is_short = verdict == "too short to search."
        assert alone.returncode == is_short == (panel.find(".//*[@class='bar']") is None), name
        found = re.match(r"Dropouts repeat (every .*)\.\n(?:.*\n)*?(.* repeats) had", alone.stderr)
        assert bool(found) == verdict.startswith(("every", "doubtful")), name
        if verdict.startswith("every"):
            assert verdict == f"{found[1]}, {found[2]}."
            assert dots == stamps_by_kind(xml.fromstring(alone.stdout)), name
        else:
            assert not any("repeat" in part.get("class", "") for part in panel.iter()), name


# Time goes outward, the red dots are at the top, and the band has a piece for each joined span.
def check_places(panel, times, spans):
    ends = [time for span in spans for time in span]
    first, last = min(ends + times), max(ends + times)
    radius = lambda time: INNER + (OUTER - INNER) * (time - first) / (last - first)
    by_stamp = {stamp(time): time for time in times}
    is_squeezed = any("squeezed" in text for text in panel.itertext())
    for dot in dots_of(panel):
        at = dot.place - CENTER
        assert INNER - 0.02 < abs(at) < OUTER + 0.02
        assert is_squeezed or abs(abs(at) - radius(by_stamp[dot.stamp])) < 0.02
        assert dot.kind != "repeat" or abs(cmath.phase(at * 1j)) < math.tau / 50

    # A piece's edges are at most 12 pixels from its middle. A parser reads its newline as a space.
    starts = sorted(start for start, _ in spans if not any(a < start <= b for a, b in spans))
    stops = sorted(stop for _, stop in spans if not any(a <= stop < b for a, b in spans))
    pieces = panel.find(".//*[@class='monitored']").get("d").split("Z ")
    assert len(pieces) == len(starts)
    for piece, start, stop in zip(pieces, starts, stops):
        points = re.findall(r"([\d.]+) ([\d.]+)(?=[AZLM]|$)", piece)
        radii = [abs(complex(float(x), float(y)) - CENTER) for x, y in points]
        assert is_squeezed or -0.1 < radius(start) - min(radii) < 12.1
        assert is_squeezed or -0.1 < max(radii) - radius(stop) < 12.1


# Each branch is searched alone, and the rhythms are listed by their period.
log = {
    "York": [*range(600, 3 * DAY, 5820)],
    "Leeds": [time for time in range(3510, 3 * DAY, 5820) if time != 55890],
    "Derby": [*range(4000, 3 * DAY, 11233), 13593, 65287, 122060, 170124, 203412, 247295],
    "Bath": load("three-random-days"),
}
check(log, [(0, 3 * DAY, "")], """\
Branches with a rhythm: 3 of 4.
Leeds: every 1h 37m, 43 of 44 monitored repeats.
York: every 1h 37m, 45 of 45 monitored repeats.
Derby: every 3h 7m 13s, 23 of 23 monitored repeats.
Bath: no rhythm.
""")

# --branch gives one of them in full.
summary, picture = search_branches(log, [(0, 3 * DAY, "")], "--branch", "Leeds")
assert summary == """\
Dropouts repeat every 1h 37m.
43 of 44 monitored repeats had a dropout within 30s.
The best score, 205.94, beats all 99 shuffled records, whose best is 18.96.
Monitoring began at 2026-03-02T00:00:00Z.
43 dropouts in 43 bursts, with 3d monitored out of 3d.
Tried periods from 10m to 1d 12h, with times good to 1m and seed 1.
Branch: Leeds.
""", summary
assert picture[-1].text == "Branch: Leeds."

# A name may hold a # or a comma, and a span may be for one branch or for all.
log = {
    "Branch #12": [*range(900, 3 * DAY, 7411)],
    "Hull, Dock & Quay": [*range(2000, 3 * DAY, 7411)],
    "Branch #13": [14838, 20558, 32318, 48731, 49906, 61481, 71271, 172877],
}
spans = [
    (0, DAY, " # everyone, on the first day"),
    (DAY, 3 * DAY, ",Branch #12"),
    (2 * DAY, 3 * DAY, ",Hull, Dock & Quay"),
    (DAY, 2 * DAY, ",ayr"),
]
check(log, spans, """\
Branches with a rhythm: 2 of 4.
Branch #12: every 2h 3m 31s, 35 of 35 monitored repeats.
Hull, Dock & Quay: every 2h 3m 31s, 23 of 23 monitored repeats.
  Not scored: 12 outside the monitored spans.
Branch #13: no rhythm.
  Not scored: 1 outside the monitored spans.
ayr: no rhythm.
""")

# A branch that's lucky among twenty is doubtful, though it has a rhythm alone.
log = {f"B{at + 1:02}": times for at, times in enumerate(load_rows("19-random-branches"))}
log["B20"] = [*range(5000, 4 * DAY, 16811)]
quiet = "".join(f"{name}: no rhythm.\n" for name in log if name not in ["B07", "B20"])
check(log, [(0, 4 * DAY, "")], """\
Branches with a rhythm: 1 of 20.
B20: every 4h 40m 11s, 21 of 21 monitored repeats.
B07: doubtful, see --branch.
""" + quiet, "--shortest", "1h")

summary, _ = search_branches(log, [(0, 4 * DAY, "")], "--shortest", "1h", "--branch", "B07")
assert summary.startswith("Dropouts repeat every 6h 50m 20.2s.\n"), "--branch has no higher bar"

# Each branch gets its own cautions and its own polling, and one may be too short to search.
flaps = [3437, 26731, 47730, 56814, 65360, 73264, 106994, 150455]
log = {
    "Leeds": [time + again for time in range(400, 2 * DAY, 1800) for again in (0, 21)],
    "York": [time + again for time in flaps for again in (0, 17, 34)],
    "Ely": [700],
    "Bath": load("two-days-of-polls"),
}
spans = [(0, 1500 if name == "Ely" else 2 * DAY, "," + name) for name in log]
check(log, spans, """\
Branches with a rhythm: 1 of 4.
Leeds: every 30m, 96 of 96 monitored repeats.
  If your monitor only checks every 30m, this may be its clock: give --resolution 30m.
  Many dropouts were merged into bursts. To look for a faster timer, lower --burst.
Bath: no rhythm.
Ely: too short to search.
York: no rhythm.
  Many dropouts were merged into bursts. To look for a faster timer, lower --burst.
""", "--shortest", "20m")

# A missing name, a branch with no span and an unknown --branch are each refused.
leeds, york, span = stamp(3600) + ",Leeds", stamp(19800) + ",York", f"{stamp(0)},{stamp(3 * DAY)}"
for result, code, message in [
    (run(["# export", leeds, stamp(7800), york], [span]), 1, "dropouts.txt:3"),
    (run([leeds, york], [span + ",Leeds"]), 1, "York"),
    (run([leeds, york], [span], "--branch", "leeds"), 2, '"leeds"'),
]:
    assert (result.returncode, result.stdout) == (code, "") and message in result.stderr, result

# Sixty branches keep apart, and so do long names. Some dropouts are far outside their spans.
rng = random.Random(1)
for names in [[f"Branch {number}" for number in range(60)], ["W" * 60, "a"], ["W" * 200]]:
    log = {name: rng.sample(range(-DAY, 2 * DAY), 9) for name in names}
    summary, picture = search_branches(log, [(0, DAY, "")], "--shortest", "4h")
    for panel in check_layout(summary, picture):
        check_places(panel, log[panel[0].text.split(":")[0]], [(0, DAY)])
