#!/usr/bin/env python3
# Checks that the examples in README.md run as they're shown.
import os, re, textwrap
from tool import PROJECT, run_program

with open(os.path.join(PROJECT, "README.md"), encoding="utf-8") as file:
    readme = file.read()
os.symlink(os.path.join(PROJECT, "examples"), "examples")
os.mkdir("tmp")


# Runs the first command under the heading, and compares it with the block that follows "prints:".
def check_example(heading):
    section = readme.split(f"## {heading}\n")[1]
    example = re.search(r"tmp/main (.*?)\n.*?prints:\n\n(.*?\n)\n", section, re.S)
    arguments, printed = example.groups()
    result = run_program(*arguments.split())
    assert (result.returncode, result.stderr) == (0, textwrap.dedent(printed)), result


check_example("Local times")
check_example("Branches")
