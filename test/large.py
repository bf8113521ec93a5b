#!/usr/bin/env python3
"""Runs the built program on four random quarries, and checks every cell of all of its outputs.

One quarry is large. Another is a few centimetres deep, so that its samples and holes keep ending
on a boundary or a millimetre from one, and it's graded with several values of --min-sampled. The
third has the heaviest stone that the files allow. The fourth has many benches and few holes, so that
some of its benches are in doubt. Each is run with --density and without, and with several values
of --round.

The expected blocks are worked out here in another way, without cutting any sample, and are graded by
calling the older module directly. The large one's number of holes may be given as an argument.
"""
import collections
import csv
import itertools
import math
import os
import pathlib
import random
import subprocess
import sys
from fractions import Fraction

sys.dont_write_bytecode = True
sys.path.insert(0, str(pathlib.Path(__file__).resolve().parent.parent / "legacy"))
import quarry_grades
from quarry_grades import OXIDES, SALEABLE

# Lengths are in millimetres, and oxides, areas and densities in hundredths.
Hole = collections.namedtuple("Hole", "name collar dip depth samples area")
Sample = collections.namedtuple("Sample", "start end assay")
Bench = collections.namedtuple("Bench", "name crest floor")
Block = collections.namedtuple("Block", "names change grades lengths measured")
Stone = collections.namedtuple("Stone", "tonnes sampled was now average")

DEFAULT_SHARE = 75
HEADINGS = {
    "saleable_to_waste": "Saleable to waste",
    "waste_to_saleable": "Waste to saleable",
    "regraded": "Moved to another grade",
    "now_ungraded": "Now ungraded",
    "newly_graded": "Newly graded",
    "never_graded": "Ungraded both ways",
    "unchanged": "Unchanged",
}


def benches_between(levels):
    return [Bench(f"B{i}", crest, floor) for i, (crest, floor) in enumerate(zip(levels, levels[1:]))]


def random_hole(rng, name):
    samples, depth = [], 0
    for _ in range(50):
        start = depth + (rng.randint(1, 4000) if rng.random() < 0.05 else 0)
        depth = start + rng.randint(1, 30_000 if rng.random() < 0.01 else 5000)
        dirt = int(rng.random() ** 4 * 4000)
        assay = (5500 - dirt, rng.randint(0, 250), dirt + rng.randint(0, 100))
        samples.append(Sample(start, depth, assay if rng.random() > 0.1 else None))
    dip = rng.choice([90, 30, rng.randint(2000, 9000) / 100])
    return Hole(name, rng.randint(270_000, 310_000), dip, depth, samples, rng.randint(1, 250_000))


def tiny_hole(rng, name):
    assays = [(5400, 100, 100), (5000, 0, 500), (4500, 500, 0), (0, 100, 9000), (1, 0, 0), (0, 0, 1), None]
    samples, depth = [], 0
    for _ in range(rng.randint(0, 10)):
        start = depth + (rng.random() < 0.1)
        depth = start + rng.randint(1, 6)
        samples.append(Sample(start, depth, rng.choices(assays, [9, 4, 2, 1, 1, 1, 2])[0]))
    dip = rng.choice([90, 90, 30, rng.randint(1, 9000) / 100])
    return Hole(name, rng.randint(-5, 15), dip, depth + rng.randint(0, 2), samples, rng.randint(1, 200) * 2500)


def huge_hole(rng, name):
    """Returns a hole from one of the others, stretched to 100 km."""
    hole = rng.choice([random_hole, tiny_hole])(rng, name)
    scale = 100_000_000 // max(hole.depth, 1)
    samples = [Sample(s.start * scale, s.end * scale, s.assay) for s in hole.samples]
    collar = rng.choice([100_000_000, rng.randint(-100_000_000, 100_000_000)])
    return Hole(name, collar, hole.dip, hole.depth * scale, samples, 100_000_000)


def oxides(assay):
    return dict(zip(OXIDES, [None] * 3 if assay is None else [content / 100 for content in assay]))


def write(path, headings, rows):
    with open(path, "w", newline="") as file:
        csv.writer(file).writerows([headings.split(","), *rows])


def write_inputs(rng, holes, benches):
    samples = [
        [hole.name, s.start / 1000, s.end / 1000, *oxides(s.assay).values()]
        for hole in holes
        for s in hole.samples
    ]
    rng.shuffle(samples)
    levels = [[b.name, b.crest / 1000, b.floor / 1000] for b in benches]
    rng.shuffle(levels)
    write("benches.csv", "bench,crest,floor", levels)
    drilled = [[h.name, h.collar / 1000, h.dip, h.depth / 1000, h.area / 100] for h in holes]
    write("holes.csv", "hole,collar,dip,depth,area", drilled)
    write("samples.csv", "hole,from,to,cao,mgo,sio2", samples)


def run(*options, warnings=()):
    command = [os.environ["PROGRAM"], "benches.csv", "holes.csv", "samples.csv", *options]
    ran = subprocess.run(command, capture_output=True, text=True)
    assert ran.returncode == 0, ran.stderr
    check_rows(ran.stderr.splitlines(), warnings)
    return ran.stdout.splitlines()


def span(hole, bench):
    """Returns the distances along the hole to the bench's crest and floor."""
    sine = round(math.sin(math.radians(hole.dip)), 9)
    return [math.floor((hole.collar - level) / sine + 0.5) for level in (bench.crest, bench.floor)]


def composite(hole, bench):
    """Returns the average of any core, or None, and the whole, sampled, lost, unlogged and undrilled lengths."""
    top, floor = span(hole, bench)
    parts = [(max(min(s.end, floor) - max(s.start, top), 0), s.assay) for s in hole.samples]
    sampled = sum(length for length, assay in parts if assay)
    lost = sum(length for length, assay in parts if not assay)
    drilled = len(range(max(top, 0), min(floor, hole.depth)))
    whole = floor - top
    if bench.floor < hole.collar < bench.crest:
        whole = max(floor, math.ceil(whole / 4))
    lengths = [whole, sampled, lost, drilled - sampled - lost, whole - drilled]
    if not sampled:
        return None, lengths
    amounts = [sum(length * assay[i] for length, assay in parts if assay) for i in range(3)]
    return [math.floor(amount / sampled + 0.5) for amount in amounts], lengths


def oxide_cells(contents):
    return ["" if contents[oxide] is None else f"{contents[oxide]:.2f}" for oxide in OXIDES]


def grade_cells(average):
    if average is None:
        return ["ungraded", "", "", ""]
    return [quarry_grades.grade(**average), *oxide_cells(average)]


def length_cells(lengths):
    return [f"{length / 1000:.3f}" for length in lengths]


def change_between(was, now):
    if was == "ungraded":
        return "never_graded" if now == "ungraded" else "newly_graded"
    if now == "ungraded":
        return "now_ungraded"
    if (was in SALEABLE) != (now in SALEABLE):
        return "saleable_to_waste" if was in SALEABLE else "waste_to_saleable"
    return "unchanged" if was == now else "regraded"


def expected_blocks(holes, benches, share):
    levels = [{"name": b.name, "crest": b.crest / 1000, "floor": b.floor / 1000} for b in benches]
    for hole in holes:
        samples = [{"from": s.start / 1000, "to": s.end / 1000, **oxides(s.assay)} for s in hole.samples]
        old = quarry_grades.bench_averages(hole.collar / 1000, samples, levels)
        for bench in benches:
            measured, lengths = composite(hole, bench)
            whole, sampled, *_, undrilled = lengths
            new = oxides(measured) if sampled * 100 >= share * whole else None
            if undrilled < whole or bench.name in old:
                was, now = grade_cells(old.get(bench.name)), grade_cells(new)
                yield Block([hole.name, bench.name], change_between(was[0], now[0]), was + now, lengths, measured)


def nearest(fraction):
    return math.floor(fraction + Fraction(1, 2))


def expected_stone(holes, benches, blocks, density):
    """Returns the stone in each bench at each hole, by their names."""
    by_names = {tuple(block.names): block for block in blocks}
    quarry = {bench.name: {} for bench in benches}
    for bench in benches:
        for hole in holes:
            height = len(range(bench.floor, min(bench.crest, hole.collar)))
            tonnes = nearest(Fraction(hole.area, 100) * Fraction(height, 1000) * Fraction(density, 100))
            stone = Stone(tonnes, 0, "ungraded", "ungraded", None)
            if block := by_names.get((hole.name, bench.name)):
                stone = stone._replace(was=block.grades[0], now=block.grades[4], average=block.measured)
            if stone.now != "ungraded":
                whole, sampled, *_ = block.lengths
                stone = stone._replace(sampled=math.ceil(Fraction(tonnes * sampled, whole)))
            quarry[bench.name][hole.name] = stone
    return quarry


def tonnes_of(block, quarry):
    hole, bench = block.names
    return quarry[bench][hole].tonnes


def blend(stone):
    tonnes = sum(s.tonnes for s in stone)
    return oxides([nearest(Fraction(sum(s.tonnes * s.average[i] for s in stone), tonnes)) for i in range(3)])


def shared_out(parts, whole, step):
    """Tries every choice of multiples, and returns the nearest that adds up, with ties to the later part.

    Returns None if no choice adds up.
    """
    choices = itertools.product(*({part // step * step, -(-part // step) * step} for part in parts))
    adding_up = [shown for shown in choices if sum(shown) == whole]
    return min(adding_up, key=lambda shown: (sum(abs(a - b) for a, b in zip(shown, parts)), shown), default=None)


def rounded(parts, step):
    return shared_out(parts, nearest(Fraction(sum(parts), step)) * step, step) if step else parts


def rounded_new(rows, step):
    """Returns each grade's share of the report's saleable, waste or ungraded tonnes."""
    columns = [{}, {}, {}]
    for grade, _, new, _ in rows:
        columns[2 if grade == "ungraded" else 0 if grade in SALEABLE else 1][grade] = new
    shown = {}
    for column, figure in zip(columns, rounded([sum(column.values()) for column in columns], step)):
        shown.update(zip(column, shared_out(column.values(), figure, step)))
    return [shown[grade] for grade, *_ in rows]


def rounded_old(rows, news, step):
    olds = [old for _, old, _, _ in rows]
    kept = {i: news[i] for i, (_, old, new, _) in enumerate(rows) if old == new}
    moved = [i for i in range(len(rows)) if i not in kept]
    rest = shared_out([olds[i] for i in moved], sum(news) - sum(kept.values()), step)
    if rest is None:
        return rounded(olds, step)
    return [tonnes for _, tonnes in sorted([*kept.items(), *zip(moved, rest)])]


def expected_benches(quarry, share, step):
    title = f"Whole benches: {len(quarry):,}" + (f", rounded to {step:,} t" if step else "")
    yield from ["", title, "Bench Tonnes Saleable Waste Ungraded Grade CaO MgO SiO2 Sampled"]
    doubts = []
    for name, by_hole in quarry.items():
        stone = by_hole.values()
        graded = [s for s in stone if s.now != "ungraded"]
        saleable = [s for s in graded if s.now in SALEABLE]
        waste = [s for s in graded if s.now not in SALEABLE]
        ungraded = [s for s in stone if s.now == "ungraded"]
        totals = [sum(s.tonnes for s in part) for part in (stone, saleable, waste, ungraded)]
        percent = Fraction(100 * sum(s.sampled for s in stone), totals[0]) if totals[0] else 0
        grade = grade_cells(blend(graded) if percent >= share else None)
        if percent >= share:
            second = quarry_grades.grade(**blend([s for s in stone if s.average]))
            if second != grade[0]:
                doubts.append(f"{name}: {grade[0]}, or {second} with its ungraded blocks")
                grade = grade_cells(None)
        shown = [*rounded(totals[:1], step), *rounded(totals[1:], step)]
        yield " ".join([name, *(f"{tonnes:,}" for tonnes in shown), *grade, f"{math.floor(percent)}%"])
    if doubts:
        yield from ["", f"Benches in doubt: {len(doubts):,}", *doubts]


def expected_tonnes(quarry, step=1):
    for name, by_hole in quarry.items():
        stone, rows = by_hole.values(), []
        for grade in [*sorted({grade for s in stone for grade in (s.was, s.now)} - {"ungraded"}), "ungraded"]:
            now = [s for s in stone if s.now == grade]
            old, new = sum(s.tonnes for s in stone if s.was == grade), sum(s.tonnes for s in now)
            if old or new:
                average = blend(now) if new and grade != "ungraded" else oxides(None)
                rows.append((grade, old, new, average))
        news = rounded_new(rows, step)
        olds = rounded_old(rows, news, step)
        for (grade, _, _, average), old, new in zip(rows, olds, news):
            yield [name, grade, str(old), str(new), *oxide_cells(average)]


def expected_report(blocks, outside, in_no_bench, share, quarry=None, step=None):
    yield f"Compared {len(blocks):,} blocks. A block needs {share}% of its length sampled to be graded."
    if quarry:
        stone = [s for by_hole in quarry.values() for s in by_hole.values()]
        old, new = sum(s.tonnes for s in stone if s.was in SALEABLE), sum(s.tonnes for s in stone if s.now in SALEABLE)
        yield f"Saleable stone: {old:,} t by the old average, {new:,} t by the new."
    for change, heading in HEADINGS.items():
        listed = [block for block in blocks if block.change == change]
        assert listed, f"no block is {change}, so that isn't checked"
        weight = f" ({sum(tonnes_of(block, quarry) for block in listed):,} t)" if quarry else ""
        yield from ["", f"{heading}: {len(listed):,}{weight}"]
        if change != "unchanged":
            yield "Hole Bench Old grade CaO MgO SiO2 New grade CaO MgO SiO2 Sampled" + (" Tonnes" if quarry else "")
            for block in listed:
                whole, sampled, *_ = block.lengths
                tonnes = [f"{tonnes_of(block, quarry):,}"] if quarry else []
                yield " ".join([*block.names, *block.grades, f"{sampled * 100 // whole}%", *tonnes])
    if quarry:
        yield from expected_benches(quarry, share, step)
    if any(outside):
        above, below = (f"{length // 1000:,}.{length % 1000:03}" for length in outside)
        yield from ["", f"Samples in no bench: {above} m above, {below} m below"]
    if in_no_bench:
        yield from ["", f"Holes in no bench: {len(in_no_bench):,}", *in_no_bench]


def expected_pieces(holes, benches):
    for hole in holes:
        spans = [(bench.name, *span(hole, bench)) for bench in benches]
        zones = [("", -math.inf, spans[0][1]), *spans, ("", spans[-1][2], math.inf)]
        for s in hole.samples:
            for name, top, floor in zones:
                start, end = max(s.start, top), min(s.end, floor)
                if start < end:
                    lengths = length_cells([s.start, s.end, start, end, end - start])
                    yield [hole.name, name, *lengths, *oxide_cells(oxides(s.assay))]


def expected_outside(holes, benches):
    """Returns the lengths of the samples above the benches and below them."""
    above = below = 0
    for hole in holes:
        (top, _), (_, floor) = span(hole, benches[0]), span(hole, benches[-1])
        above += sum(len(range(s.start, min(s.end, top))) for s in hole.samples)
        below += sum(len(range(max(s.start, floor), s.end)) for s in hole.samples)
    return above, below


def check_rows(found, expected):
    for row, wanted in zip(found, expected, strict=True):
        assert row == wanted, (row, wanted)


def check_quarry(rng, holes, benches, shares, density, steps):
    write_inputs(rng, holes, benches)
    check_rows(csv.reader(run("--list", "pieces")[1:]), expected_pieces(holes, benches))
    outside = expected_outside(holes, benches)
    for share in shares:
        options = [] if share == DEFAULT_SHARE else ["--min-sampled", str(share)]
        blocks = list(expected_blocks(holes, benches, share))
        with_block = {block.names[0] for block in blocks}
        in_no_bench = [hole.name for hole in holes if hole.name not in with_block]
        warnings = [f"benches: hole {name} is in no bench" for name in in_no_bench]
        check_rows(
            csv.reader(run("--list", "blocks", *options, warnings=warnings)[1:]),
            ([*b.names, b.change, *b.grades, *length_cells(b.lengths)] for b in blocks),
        )
        check_rows(map(str.split, run(*options)), map(str.split, expected_report(blocks, outside, in_no_bench, share)))

        options += ["--density", str(density / 100)]
        quarry = expected_stone(holes, benches, blocks, density)
        check_rows(
            csv.reader(run("--list", "blocks", *options, warnings=warnings)[1:]),
            ([*b.names, b.change, *b.grades, *length_cells(b.lengths), str(tonnes_of(b, quarry))] for b in blocks),
        )
        check_rows(csv.reader(run("--list", "tonnes", *options, warnings=warnings)[1:]), expected_tonnes(quarry))
        check_rows(map(str.split, run(*options)), map(str.split, expected_report(blocks, outside, in_no_bench, share, quarry)))

        for step in steps:
            stepped = [*options, "--round", str(step)]
            check_rows(csv.reader(run("--list", "tonnes", *stepped, warnings=warnings)[1:]), expected_tonnes(quarry, step))
            check_rows(map(str.split, run(*stepped)), map(str.split, expected_report(blocks, outside, in_no_bench, share, quarry, step)))


def main():
    rng = random.Random(1)
    holes = [random_hole(rng, f"DH{i}") for i in range(int(sys.argv[1]) if sys.argv[1:] else 2000)]
    check_quarry(rng, holes, benches_between(range(300_000, 179_999, -12_000)), [DEFAULT_SHARE], 265, [1000, 1_000_000])

    holes = [tiny_hole(rng, f"DH{i}") for i in range(1000)]
    check_quarry(rng, holes, benches_between([10, 2, 1, -3, -13]), [1, 50, DEFAULT_SHARE, 76, 100], 200, [2, 2500])

    holes = [huge_hole(rng, f"DH{i}") for i in range(2000)]
    check_quarry(rng, holes, benches_between([100_000_000, 90_000_000, -100_000_000]), [10], 500, [7, 1_000_000])

    holes = [random_hole(rng, f"DH{i}") for i in range(12)]
    check_quarry(rng, holes, benches_between(range(300_000, 179_999, -500)), [50, DEFAULT_SHARE], 250, [1000, 5000])
    assert any(line.startswith("Benches in doubt") for line in run("--density", "2.5", "--min-sampled", "50"))


main()
