#!/usr/bin/env python3
"""Runs each example in README.md, and checks that it prints just what's shown below it."""
import pathlib
import re
import subprocess
import textwrap

PROJECT = pathlib.Path(__file__).resolve().parent.parent

# A command that begins with $, and then the lines that are blank or indented as far.
EXAMPLE = re.compile(r"^( +)\$ (.*)\n((?:\1.*\n|\n)*)", re.MULTILINE)

examples = EXAMPLE.findall((PROJECT / "README.md").read_text(encoding="utf-8"))
assert examples, "README.md has no examples"
for _, command, shown in examples:
    line = command.replace("tmp/main", '"$PROGRAM"')
    ran = subprocess.run(line, shell=True, cwd=PROJECT, capture_output=True, text=True)
    expected = textwrap.dedent(shown).rstrip("\n") + "\n"
    assert (ran.returncode, ran.stderr, ran.stdout) == (0, "", expected), (command, ran)
