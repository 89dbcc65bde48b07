#!/usr/bin/env python3
# Runs the built program on logs in local times, and on the same moments in UTC. Times are Unix
# seconds. The offsets are written out here, so they don't come from the program's database.
import datetime, random, re
from tool import DAY, HOUR, run


def at(text):
    return int(datetime.datetime.fromisoformat(text).timestamp())


# Each zone's offset in minutes, in 2026 and outside its summer time, and then what that adds, when
# it begins and when it ends. In the south, it ends first.
ZONES = {
    "Europe/London": (0, 60, at("2026-03-29T01:00:00Z"), at("2026-10-25T01:00:00Z")),
    "America/New_York": (-300, 60, at("2026-03-08T07:00:00Z"), at("2026-11-01T06:00:00Z")),
    "Australia/Lord_Howe": (630, 30, at("2026-10-03T15:30:00Z"), at("2026-04-04T15:00:00Z")),
    "Asia/Kolkata": (330, 0, 0, 0),
    "UTC": (0, 0, 0, 0),
}


def with_offset(time, zone):
    minutes, extra, begins, ends = ZONES[zone]
    is_summer = begins <= time < ends if begins < ends else not ends <= time < begins
    offset = datetime.timedelta(minutes=minutes + extra * is_summer)
    return datetime.datetime.fromtimestamp(time, datetime.timezone(offset)).isoformat()


def local(time, zone, separator=" "):
    return with_offset(time, zone)[:19].replace("T", separator)


def utc(time):
    return local(time, "UTC", "T") + "Z"


# Checks that the summary and the whole chart are those of `in_utc`, but for the times that they
# show. Returns the summary.
def check(zone, written, in_utc, *options):
    result, plain = run(*written, "--zone", zone, *options), run(*in_utc, *options)
    assert result.returncode == plain.returncode == 0, (result.stderr, plain.stderr)
    for got, its in [(result.stderr, plain.stderr), (result.stdout, plain.stdout)]:
        moved = re.sub(r"[\d-]{10}T[\d:]{8}Z", lambda found: with_offset(at(found[0]), zone), its)
        assert got == moved, (zone, options, result.stderr)
    assert len(re.findall(r"[+-]\d\d:\d\d</title></circle>", result.stdout)) > 20
    return result.stderr


# A dropout is its time and what follows that on its line, and a span is likewise.
def lines(dropouts, spans, write, between=","):
    return (
        [write(time) + rest for time, rest in dropouts],
        [write(start) + between + write(end) + rest for start, end, rest in spans],
    )


def check_log(zone, dropouts, spans, *options):
    written = lines(dropouts, spans, lambda time: local(time, zone))
    return check(zone, written, lines(dropouts, spans, utc), *options)


# A log in summer time is shown with that offset.
start = at("2026-07-06T00:00:00+01:00")
times = [start + 1234 + 5820 * turn for turn in range(45) if turn != 7]
times += [start + 40007, start + 150011]
summary = check_log("Europe/London", [(t, "") for t in times], [(start, start + 3 * DAY, "")])
assert summary == """\
Dropouts repeat every 1h 37m.
44 of 45 monitored repeats had a dropout within 0.55s.
The best score, 214.17, beats all 99 shuffled records, whose best is 16.71.
Monitoring began at 2026-07-06T00:00:00+01:00.
46 dropouts in 46 bursts, with 3d monitored out of 3d.
Tried periods from 10m to 1d 12h, with times good to 1s and seed 1.
""", summary

# Summer time begins halfway through, and the span has no comma.
start = at("2026-03-27T00:00:00Z")
log = [(start + 1234 + 11233 * turn, "") for turn in range(31)], [(start, start + 95 * HOUR, "")]
written = lines(*log, lambda time: local(time, "Europe/London", "T"), between=" ")
assert written[1] == ["2026-03-27T00:00:00 2026-03-31T00:00:00"]
summary = check("Europe/London", written, lines(*log, utc))
assert summary == """\
Dropouts repeat every 3h 7m 13s.
31 of 31 monitored repeats had a dropout within 0.54s.
The best score, 159.13, beats all 99 shuffled records, whose best is 19.19.
Monitoring began at 2026-03-27T00:00:00+00:00.
31 dropouts in 31 bursts, with 3d 23h monitored out of 3d 23h.
Tried periods from 10m to 1d 23h 30m, with times good to 1s and seed 1.
""", summary

# One file may mix all the ways to write a time.
start = at("2026-03-02T09:00:00+05:30")
times = [start + 700 + 7411 * turn for turn in range(24)]
ways = [
    lambda time: local(time, "Asia/Kolkata"),
    utc,
    str,
    lambda time: with_offset(time, "America/New_York"),
    lambda time: local(time, "Asia/Kolkata", "T") + ".000",
]
dropouts = [ways[turn % 5](time) for turn, time in enumerate(times)]
written = dropouts + ["2026-03-02 08:59:59 # before monitoring"], ["2026-03-02 09:00:00,1772595000"]
in_utc = lines([(t, "") for t in times + [start - 1]], [(start, start + 2 * DAY, "")], utc)
summary = check("Asia/Kolkata", written, in_utc)
assert summary == """\
Dropouts repeat every 2h 3m 31s.
24 of 24 monitored repeats had a dropout within 0.56s.
The best score, 122.94, beats all 99 shuffled records, whose best is 16.64.
Monitoring began at 2026-03-02T09:00:00+05:30.
25 dropouts in 24 bursts, with 2d monitored out of 2d.
Tried periods from 10m to 1d, with times good to 1s and seed 1.
Not scored: 1 outside the monitored spans.
""", summary

# The zone is for every branch.
start = at("2026-01-12T00:00:00-05:00")
log = {
    "#12": range(900, 3 * DAY, 11233),
    "Albany": [27044, 61878, 79507, 103824, 125535, 189062],
    "Troy": [50, 9000],
}
dropouts = sorted((start + time, "," + name) for name in log for time in log[name])
spans = [(start, start + (100 if name == "Troy" else 3 * DAY), "," + name) for name in log]
summary = check_log("America/New_York", dropouts, spans, "--shortest", "30m")
assert summary == """\
Branches with a rhythm: 1 of 3.
#12: every 3h 7m 13s, 23 of 23 monitored repeats.
Albany: no rhythm.
Troy: too short to search.
  Not scored: 1 outside the monitored spans.
""", summary

# It also holds for the one branch that's asked for.
summary = check_log("America/New_York", dropouts, spans, "--branch", "#12")
assert summary == """\
Dropouts repeat every 3h 7m 13s.
23 of 23 monitored repeats had a dropout within 0.54s.
The best score, 118.55, beats all 99 shuffled records, whose best is 18.82.
Monitoring began at 2026-01-12T00:00:00-05:00.
23 dropouts in 23 bursts, with 3d monitored out of 3d.
Tried periods from 10m to 1d 12h, with times good to 1s and seed 1.
Branch: #12.
""", summary

# These are refused: a local time without a zone, an unknown zone, a date that doesn't exist, a time
# that came twice and one that was skipped.
twice = "so add its offset: +01:00 for the first, or +00:00 for the second"
for dropouts, span, options, code, messages in [
    (
        ["2026-07-06T08:15:00Z", "2026-07-06 10:52:00"],
        "2026-07-06T00:00:00Z,2026-07-09T00:00:00Z",
        [], 1, ["dropouts.txt:2:", "--zone"],
    ),
    (
        ["2026-07-06 09:15:00"],
        "2026-07-06 00:00:00,2026-07-09 00:00:00",
        ["--zone", "Europe/Leeds"], 2, ['"Europe/Leeds"'],
    ),
    (
        ["2026-02-28 09:15:00", "2026-02-30 09:15:00"],
        "2026-02-27 00:00:00,2026-03-04 00:00:00",
        ["--zone", "Europe/London"], 1, ["dropouts.txt:2:"],
    ),
    (
        ["2026-10-24 09:15:00", "2026-10-25 01:30:00"],
        "2026-10-24 00:00:00,2026-10-27 00:00:00",
        ["--zone", "Europe/London"], 1,
        ["dropouts.txt:2: the zone's clocks showed this time twice, " + twice],
    ),
    (
        ["2026-03-28 09:15:00"],
        "2026-03-27 00:00:00,2026-03-29 01:30:00",
        ["--zone", "Europe/London"], 1, ["spans.txt:1: the zone's clocks skipped this time"],
    ),
]:
    result = run(dropouts, [span], *options)
    assert (result.returncode, result.stdout) == (code, ""), result
    assert all(message in result.stderr for message in messages), result

# Shuffled logs across each change of the clocks, with a gap in monitoring that ends at the change.
# A time that came twice is refused until it has one of the offsets that the message gives.
rng = random.Random(1)
for zone, (_, extra, begins, ends) in ZONES.items():
    for change in [begins, ends] if extra else []:
        times = [change + 600 + 5820 * turn for turn in range(-20, 20)] + [change - 1, change]
        times += [change + rng.randrange(-2 * DAY, 2 * DAY) for _ in range(15)]
        rng.shuffle(times)
        spans = [(change - 30 * HOUR, change - 5 * HOUR, ""), (change, change + 33 * HOUR, "")]
        log = [(time, "") for time in times], spans
        came_twice = lambda time: -60 * extra <= time - ends < 60 * extra

        if change == ends:
            result = run(*lines(*log, lambda time: local(time, zone)), "--zone", zone)
            number = 1 + [came_twice(time) for time in times].index(True)
            first, second = with_offset(ends - 1, zone)[19:], with_offset(ends, zone)[19:]
            assert (result.returncode, result.stdout) == (1, ""), result
            assert f"dropouts.txt:{number}: " in result.stderr, result
            assert f"{first} for the first, or {second} for the second" in result.stderr, result

        written = lines(*log, lambda time: (with_offset if came_twice(time) else local)(time, zone))
        summary = check(zone, written, lines(*log, utc), "--shortest", "1h")
        assert summary.startswith("Dropouts repeat every 1h 37m.\n"), summary
