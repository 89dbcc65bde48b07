#!/usr/bin/env python3
# Checks that the examples in README.md run as they're shown.
import os, re, textwrap
from tool import PROJECT, run_program

with open(os.path.join(PROJECT, "README.md"), encoding="utf-8") as file:
    readme = file.read()
os.symlink(os.path.join(PROJECT, "examples"), "examples")
os.mkdir("tmp")


# Runs the first command under the heading, and compares it with the block that follows "prints:".
def check_example(heading):
    section = readme.split(f"## {heading}\n")[1]
    example = re.search(r"tmp/main (.*?)\n.*?prints:\n\n(.*?\n)\n", section, re.S)
    arguments, printed = example.groups()
    result = run_program(*arguments.split())
    assert (result.returncode, result.stderr) == (0, textwrap.dedent(printed)), result


check_example("Searching a log")
check_example("Local times")
check_example("Branches")

# The log that's said to have no rhythm has none.
result = run_program("examples/random.txt", "examples/spans.txt")
assert result.stderr.startswith("No rhythm found.\n"), result.stderr

# The lines that are shown of each input are its first.
excerpts = re.findall(r"`(examples/\S+)`\sbegins:\n\n(.*?\n)\n", readme, re.S)
assert len(excerpts) == 4, excerpts
for name, lines in excerpts:
    with open(name, encoding="utf-8") as file:
        assert file.read().startswith(textwrap.dedent(lines)), name
