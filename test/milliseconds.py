#!/usr/bin/env python3
# Checks the built program's hint for a log whose milliseconds follow a comma.
import datetime, os, subprocess
from tool import run_program, write_files

HINT = "spiral: every name is three digits. If those are milliseconds, write a dot for the comma.\n"

start, period = datetime.datetime(2026, 3, 2, 0, 15), datetime.timedelta(minutes=97)
names = ["123", "005", "871", "440", "096", "502", "317", "768"]
dropouts = [f"{start + period * turn},{name}" for turn, name in enumerate(names)]
files = write_files(dropouts, ["2026-03-02 00:00:00,2026-03-02 12:00:00"])
arguments = [*files, "--zone", "Europe/London", "-o", "chart.svg"]

# The milliseconds are read as names, with the hint.
result = run_program(*arguments, "--shuffles", "19")
assert (result.returncode, result.stdout) == (0, ""), result
assert result.stderr.startswith(HINT + "Branches with a rhythm: 0 of 8.\n"), result

# The hint comes before a long search, and before the warning of one.
for options in [[], ["--branch", "123"]]:
    command = [os.environ["PROGRAM"], *arguments, "--shuffles", "9999", "--shortest", "1s"]
    with subprocess.Popen(command + options, stderr=subprocess.PIPE, text=True) as search:
        first, second = search.stderr.readline(), search.stderr.readline()
        search.kill()
    assert first == HINT and "this will take a while" in second, (first, second)
