#!/usr/bin/env python3
"""Runs the built program on a million samples in short holes, each drilled through one bench.

README.md says that a million samples take about 10 seconds. This allows a minute, for slow machines.
"""
import os
import subprocess

HOLES, BENCHES = 200_001, 20
LIMESTONE, SHALE = "54,1,1", "20,3,45"

# Four short samples of limestone hide one long one of shale from the old average.
THIN_LIMESTONE = [f"{i},{i + 1},{LIMESTONE}" for i in range(4)] + [f"4,10,{SHALE}"]
ALL_LIMESTONE = [f"{i},{i + 2},{LIMESTONE}" for i in range(0, 10, 2)]
MOVED = range(0, HOLES, 64)


def write(path, headings, rows):
    with open(path, "w") as file:
        file.writelines(f"{row}\n" for row in [headings, *rows])


def report(*options):
    command = [os.environ["PROGRAM"], "benches.csv", "holes.csv", "samples.csv", *options]
    return subprocess.run(command, check=True, stdout=subprocess.PIPE, text=True, timeout=60).stdout.splitlines()


def crest(bench):
    return 500 - 10 * bench


write("benches.csv", "bench,crest,floor", (f"B{i},{crest(i)},{crest(i + 1)}" for i in range(BENCHES)))
write("holes.csv", "hole,collar,dip,depth,area", (f"H{i},{crest(i % BENCHES)},90,10,4" for i in range(HOLES)))
write(
    "samples.csv",
    "hole,from,to,cao,mgo,sio2",
    (f"H{i},{row}" for i in range(HOLES) for row in (THIN_LIMESTONE if i in MOVED else ALL_LIMESTONE)),
)

lines = report()
assert lines[2] == f"Saleable to waste: {len(MOVED):,}", lines[2]
for line, i in zip(lines[4 : 4 + len(MOVED)], MOVED, strict=True):
    wanted = f"H{i} B{i % BENCHES} aggregate 47.20 1.40 9.80 waste 33.60 2.20 27.40 100%"
    assert line.split() == wanted.split(), (line, wanted)
assert lines[-1] == f"Unchanged: {HOLES - len(MOVED):,}", lines[-1]

# Each hole stands for 100 t in its own bench, and for 100 t of ungraded stone in each one below.
for bench, line in enumerate(report("--density", "2.5")[-BENCHES:]):
    own = range(bench, HOLES, BENCHES)
    waste, above = sum(i in MOVED for i in own), sum(i % BENCHES < bench for i in range(HOLES))
    counts = [len(own) + above, len(own) - waste, waste, above]
    assert line.split()[:5] == [f"B{bench}", *(f"{100 * count:,}" for count in counts)], line
