# What the scripts share: running the built program, and reading its summary and its chart back.
import collections, os, subprocess
import xml.etree.ElementTree as xml

PROJECT = os.path.dirname(os.path.dirname(os.path.abspath(__file__)))
SVG = "{http://www.w3.org/2000/svg}"
HOUR, DAY = 3600, 86400

# Most logs count their seconds from here, which is 2026-03-02T00:00:00Z.
START = 1772409600


# The numbers on each line of a file in test/logs. Its comment says what they are.
def load_rows(name):
    with open(os.path.join(PROJECT, "test", "logs", name + ".txt")) as file:
        rows = [line.split() for line in file if not line.startswith("#")]
    return [[float(word) if "." in word else int(word) for word in row] for row in rows]


def load(name):
    return [number for row in load_rows(name) for number in row]


# The computer's own zone is one that no log is in.
def run_program(*arguments):
    command, env = [os.environ["PROGRAM"], *arguments], {**os.environ, "TZ": "JST-9"}
    return subprocess.run(command, capture_output=True, encoding="utf-8", env=env)


# Saves the lines as the two files, and returns their names.
def write_files(dropouts, spans):
    files = {"dropouts.txt": dropouts, "spans.txt": spans}
    for name, lines in files.items():
        with open(name, "w", encoding="utf-8") as file:
            file.writelines(line + "\n" for line in lines)
    return list(files)


def run(dropouts, spans, *options):
    return run_program(*write_files(dropouts, spans), *options)


# Searches a log in Unix seconds, which count from `start`. Returns the summary and the chart.
def search(times, spans, options="", start=START):
    dropouts = [f"{start + time:.3f}" for time in times]
    result = run(dropouts, [f"{start + a},{start + b}" for a, b in spans], *options.split())
    assert result.returncode == 0, result.stderr
    return result.stderr, result.stdout


def nonstop(days):
    return [(0, days * DAY)]


# Each time as it's logged by a monitor that checks every five minutes.
def at_five_minute_polls(times):
    return [time + -time % 300 for time in times]


# The first two lines for a rhythm that may be the monitor's clock.
def with_polling_caution(step):
    caution = f"If your monitor only checks every {step}, this may be its clock: give --resolution"
    return f"Dropouts repeat every {step}.\n{caution} {step}.\n"


# Checks how the summary begins, that it `has` some later words, and that the chart begins the same
# way. Returns the chart, from the spiral on.
def check_summary(times, spans, beginning, options="", has=""):
    summary, chart = search(times, spans, options)
    assert summary.startswith(beginning), f"expected '{beginning}', but got: {summary}"
    assert has in summary, f"expected '{has}', but got: {summary}"

    # The lines don't overlap, and lie between the top edge and the spiral's labels.
    header = [text for text in xml.fromstring(chart).findall(SVG + "text") if text.get("x") == "40"]
    lines, rows = [text.text for text in header], [float(text.get("y")) for text in header]
    assert summary.startswith(lines[0] + ".\n" + "\n".join(lines[1:]) + "\nMonitoring began"), lines
    assert all(b - a >= 21 for a, b in zip(rows, rows[1:])) and rows[0] >= 30 and rows[-1] <= 135
    return chart[chart.index("<g id='track'>") :]


# `stamp` is the time in the dot's tooltip, and `place` is a complex number.
Dot = collections.namedtuple("Dot", "stamp place kind")


def dots_of(picture):
    return [
        Dot(dot[0].text, complex(float(dot.get("cx")), float(dot.get("cy"))), dot.get("class"))
        for dot in picture.iter(SVG + "circle")
    ]
