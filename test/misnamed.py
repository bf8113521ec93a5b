#!/usr/bin/env python3
"""Runs a copy of the built program whose Python module returns its averages under the wrong names."""
import pathlib
import random
import subprocess
import sys

sys.dont_write_bytecode = True
from program_copy import ProgramCopy

BENCHES = ["Top", "110", "Low É"]
HOLES = 250
OUTPUTS = [[], ["--density", "2.5"], ["--list", "blocks"], ["--density", "2.5", "--list", "tonnes"]]

RENAMING = """
rightly_named = bench_averages


def bench_averages(collar, samples, benches):
    found = rightly_named(collar, samples, benches)
    return {%s: average for name, average in found.items()}
"""

# Hole i has its collar i millimetres above the top bench, and a sample in each bench.
FILES = {
    "benches.csv": ["bench,crest,floor", *(f"{name},{120 - 10 * i},{110 - 10 * i}" for i, name in enumerate(BENCHES))],
    "holes.csv": ["hole,collar,dip,depth,area", *(f"H{i},120.{i:03},90,30,100" for i in range(HOLES))],
    "samples.csv": [
        "hole,from,to,cao,mgo,sio2",
        *(f"H{i},{top},{top + 10},54,1,1" for i in range(HOLES) for top in (0, 10, 20)),
    ],
}

COPY = ProgramCopy()
for file, rows in FILES.items():
    pathlib.Path(file).write_text("\n".join(rows), encoding="utf-8")


def run(new_name, options):
    """`new_name` is a Python expression for what the module calls the bench `name` at this `collar`."""
    COPY.end_module_with(RENAMING % new_name)
    return subprocess.run([COPY.path, *FILES, *options], capture_output=True, encoding="utf-8")


def check_refused(new_name, named, options):
    ran = run(new_name, options)
    assert (ran.returncode, ran.stdout) == (1, ""), (new_name, options, ran.returncode, ran.stdout[:200])
    assert named in ran.stderr, (new_name, ran.stderr)


for options in OUTPUTS:
    rightly_named = run("name", options)
    assert (rightly_named.returncode, rightly_named.stderr) == (0, ""), rightly_named.stderr
    check_refused("name.upper()", "TOP", options)

# Just one average of the whole quarry is misnamed, at any hole and bench, and in any way.
rng = random.Random(1)
for hole in [0, HOLES - 1, *rng.choices(range(HOLES), k=38)]:
    bench = rng.choice(BENCHES)
    near_misses = [bench.lower(), bench.upper(), f"{bench} ", bench[:-1], f"Bench {bench}"]
    wrong = rng.choice([name for name in [*near_misses, 110, None, (bench,)] if name not in BENCHES])
    new_name = f"({wrong!r} if (collar, name) == (120.{hole:03}, {bench!r}) else name)"
    check_refused(new_name, str(wrong), rng.choice(OUTPUTS))
