#!/usr/bin/env python3
"""Runs the built program on a large random quarry, and checks all three of its outputs.

The expected blocks are worked out here in another way, without cutting any sample, and are graded by
calling the older module directly. The number of holes may be given as an argument.
"""
import collections
import csv
import math
import os
import pathlib
import random
import subprocess
import sys

sys.dont_write_bytecode = True
sys.path.insert(0, str(pathlib.Path(__file__).resolve().parent.parent / "legacy"))
import quarry_grades
from quarry_grades import OXIDES, SALEABLE

# Lengths are in millimetres, and oxides in hundredths of a percent.
Hole = collections.namedtuple("Hole", "name collar dip depth samples")
Sample = collections.namedtuple("Sample", "start end assay")
BENCHES = [{"name": f"B{i}", "crest": 300 - 12 * i, "floor": 288 - 12 * i} for i in range(10)]
MIN_SAMPLED = 75


def random_hole(rng, name):
    samples, depth = [], 0
    for _ in range(50):
        start = depth + (rng.randint(1, 4000) if rng.random() < 0.05 else 0)
        depth = start + rng.randint(1, 5000)
        dirt = int(rng.random() ** 4 * 4000)
        assay = (5500 - dirt, rng.randint(0, 250), dirt + rng.randint(0, 100))
        samples.append(Sample(start, depth, assay if rng.random() > 0.1 else None))
    dip = rng.choice([90, 30, rng.randint(2000, 9000) / 100])
    return Hole(name, rng.randint(270_000, 310_000), dip, depth, samples)


def oxides(assay):
    return dict(zip(OXIDES, [None] * 3 if assay is None else [content / 100 for content in assay]))


def write(path, headings, rows):
    with open(path, "w", newline="") as file:
        csv.writer(file).writerows([headings.split(","), *rows])


def write_inputs(rng, holes):
    samples = [
        [hole.name, s.start / 1000, s.end / 1000, *oxides(s.assay).values()]
        for hole in holes
        for s in hole.samples
    ]
    rng.shuffle(samples)
    write("benches.csv", "bench,crest,floor", [bench.values() for bench in BENCHES])
    write("holes.csv", "hole,collar,dip,depth", [[h.name, h.collar / 1000, h.dip, h.depth / 1000] for h in holes])
    write("samples.csv", "hole,from,to,cao,mgo,sio2", samples)


def run(*options):
    command = [os.environ["PROGRAM"], "benches.csv", "holes.csv", "samples.csv", *options]
    return subprocess.run(command, check=True, stdout=subprocess.PIPE, text=True).stdout.splitlines()


def weighted_average(hole, bench):
    """Returns the average, or None, and whether the hole enters the bench."""
    sine = round(math.sin(math.radians(hole.dip)), 9)
    top, floor = (math.floor((hole.collar - bench[end] * 1000) / sine + 0.5) for end in ("crest", "floor"))
    parts = [(max(min(s.end, floor) - max(s.start, top), 0), s.assay) for s in hole.samples if s.assay]
    sampled = sum(length for length, _ in parts)
    enters = top < hole.depth and floor > 0
    if sampled * 100 < MIN_SAMPLED * (floor - top):
        return None, enters
    amounts = [sum(length * assay[i] for length, assay in parts) for i in range(3)]
    return oxides([math.floor(amount / sampled + 0.5) for amount in amounts]), enters


def grade_cells(average):
    if average is None:
        return ["ungraded", "", "", ""]
    return [quarry_grades.grade(**average), *(f"{average[oxide]:.2f}" for oxide in OXIDES)]


def expected_blocks(holes):
    for hole in holes:
        samples = [{"from": s.start / 1000, "to": s.end / 1000, **oxides(s.assay)} for s in hole.samples]
        old = quarry_grades.bench_averages(hole.collar / 1000, samples, BENCHES)
        for bench in BENCHES:
            new, enters = weighted_average(hole, bench)
            if enters or bench["name"] in old:
                yield [hole.name, bench["name"], *grade_cells(old.get(bench["name"])), *grade_cells(new)]


def check_blocks(expected):
    rows = list(csv.reader(run("--list", "blocks")))[1:]
    for row, block in zip(rows, expected, strict=True):
        assert row[:2] + row[3:11] == block, (row, block)


def check_report(expected):
    report = run()
    for heading, was, now in [("Saleable to waste", SALEABLE, {"waste"}), ("Waste to saleable", {"waste"}, SALEABLE)]:
        moved = [block for block in expected if block[2] in was and block[6] in now]
        assert moved, f"no block goes from {heading}, so this checks nothing"
        first = report.index(f"{heading}: {len(moved):,}") + 2
        assert [line.split()[:-1] for line in report[first : report.index("", first)]] == moved


def check_pieces(holes):
    lengths = collections.Counter()
    for piece in csv.DictReader(run("--list", "pieces")):
        lengths[piece["hole"], round(float(piece["sample_from"]) * 1000)] += round(float(piece["length"]) * 1000)
    assert lengths == {(hole.name, s.start): s.end - s.start for hole in holes for s in hole.samples}


def main():
    rng = random.Random(1)
    holes = [random_hole(rng, f"DH{i}") for i in range(int(sys.argv[1]) if sys.argv[1:] else 2000)]
    write_inputs(rng, holes)
    expected = list(expected_blocks(holes))
    check_blocks(expected)
    check_report(expected)
    check_pieces(holes)


main()
